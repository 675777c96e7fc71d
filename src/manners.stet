// The menu of rules that a diner can follow. dinner.stet acts on them.

// A stubborn diner never puts anything down until they have eaten.
pub table Manners | title: Str    | is_stubborn: Bool {
  wait            | "left first"  | true
  reversed        | "right first" | true
  ordered         | "by number"   | true
  back_off        | "backs off"   | false
  random_back_off | "rolls dice"  | false
  all_or_none     | "all or none" | false
  waiter          | "asks waiter" | false
}

pub fn Manners.rule(self) -> Str {
  match self {
    :wait => "Take things from left to right. Wait, and never let go."
    :reversed => "Take things from right to left. Wait, and never let go."
    :ordered => "Take the lowest number first. Wait, and never let go."
    :back_off => "If something is taken, put all down, pause and retry."
    :random_back_off => "Back off in the same way, but for a random time."
    :all_or_none => "Touch nothing until everything is free at once."
    :waiter => "Be handed everything at once, longest wait first."
  }
}
