// The menu of rules that a diner can follow. dinner.stet acts on them.

// A stubborn diner never puts anything down until they have eaten.
pub table Manners | title: Str    | is_stubborn: Bool {
  left_first      | "left first"  | true
  right_first     | "right first" | true
  by_number       | "by number"   | true
  backs_off       | "backs off"   | false
  rolls_dice      | "rolls dice"  | false
  all_or_none     | "all or none" | false
  asks_waiter     | "asks waiter" | false
}

pub fn Manners.rule(self) -> Str {
  match self {
    :left_first => "Take things from left to right. Wait, and never let go."
    :right_first => "Take things from right to left. Wait, and never let go."
    :by_number => "Take the lowest number first. Wait, and never let go."
    :backs_off => "If something is taken, put all down, pause and retry."
    :rolls_dice => "Back off in the same way, but for a random time."
    :all_or_none => "Touch nothing until everything is free at once."
    :asks_waiter => "Be handed everything at once, longest wait first."
  }
}
