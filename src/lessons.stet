// Tables that are laid to show one thing each.
import ./dinner { Dinner }
import ./manners { Manners }
import ./seating
import ./timing { Pace, Timing }
import ./utensil { Utensil }

// With these dice, the last lesson freezes after a minute or two at the usual speed.
pub const seed = 8

pub table Lesson | title: Str            | manners: Manners | pace: Pace {
  deadlock       | "The frozen circle"   | :left_first      | :lockstep
  livelock       | "After you"           | :backs_off       | :lockstep
  starvation     | "Greedy neighbours"   | :all_or_none     | :lockstep
  odd_one_out    | "The odd one out"     | :left_first      | :lockstep
  dice           | "Courtesy with dice"  | :rolls_dice      | :lockstep
  waiter         | "Ask the waiter"      | :asks_waiter     | :lockstep
  spoon          | "One serving spoon"   | :by_number       | :lockstep
  bad_luck       | "It worked yesterday" | :left_first      | :natural
}

pub fn Lesson.hint(self) -> Str {
  match self {
    :deadlock => "Everyone takes their left fork, and keeps it while they wait for the right."
    :livelock => "Everyone puts their fork back if the other is taken, all at the same moment."
    :starvation => "Erasmus takes both forks or none, but greedy neighbours take turns to eat."
    :odd_one_out => "Erasmus starts with the right fork, so the circle can never close."
    :dice => "Random pauses break up the dance of lesson 2, but an unlucky diner can starve."
    :waiter => "The appetites of lesson 3, but a waiter serves whoever got hungry first."
    :spoon => "Numbered order can't deadlock, but one spoon means one meal at a time."
    :bad_luck => "The manners of lesson 1, at a natural pace. All seems well. Speed up, and wait."
  }
}

pub fn Lesson.digit(self) -> Char { Char(u8('1' + Int(self))) }

pub fn Lesson.dinner(self) -> Dinner {
  // Five diners would take hours to deadlock by chance.
  var guests = seating.round_table(if self is :bad_luck { 3 } else { 5 }, @manners)
  match self {
    :deadlock | :livelock | :dice => {}
    :starvation | :waiter => (guests[0].appetite, guests[3].appetite) = (:greedy, :greedy)
    :odd_one_out => guests[4].manners = :right_first
    :spoon => for edit guest in guests { guest.needs.push(Utensil { kind: :spoon, number: 6 }) }
    :bad_luck => for edit guest in guests { guest.appetite = :light }
  }

  Dinner(guests, Timing(@pace, seed))
}
