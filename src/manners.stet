// The menu of rules that a diner can follow. `Dinner.reach` acts on them, `Diner.next_utensil` has
// the order that each takes things in, and `Timing.pause` has the length of a polite diner's pause.

pub type Group =
  // They take one thing at a time, and never put anything down until they have eaten.
  | stubborn
  // They take one thing at a time, and put everything down if the next is taken.
  | polite
  // They take everything in one tick, and hold nothing while they wait.
  | all_at_once

// Spec functions and the tests' models have their own lists of who's in each group, so that they
// catch a slip in this table.
pub table Manners | title: Str    | group: Group {
  left_first      | "left first"  | :stubborn
  right_first     | "right first" | :stubborn
  by_number       | "by number"   | :stubborn
  backs_off       | "backs off"   | :polite
  rolls_dice      | "rolls dice"  | :polite
  all_or_none     | "all or none" | :all_at_once
  asks_waiter     | "asks waiter" | :all_at_once
}

pub fn Manners.is_stubborn(self) -> Bool { @group is :stubborn }

pub fn Manners.is_polite(self) -> Bool { @group is :polite }

pub fn Manners.rule(self) -> Str {
  match self {
    :left_first => "Take things from left to right. Wait, and never let go."
    :right_first => "Take things from right to left. Wait, and never let go."
    :by_number => "Take the lowest number first. Wait, and never let go."
    :backs_off => "If something is taken, put all down, pause and retry."
    :rolls_dice => "Back off in the same way, but for a random time."
    :all_or_none => "Touch nothing until everything is free at once."
    :asks_waiter => "Be handed everything at once, longest wait first."
  }
}
