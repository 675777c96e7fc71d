// A dinner in progress. Only this module can change who holds what, or count a meal.
part tick, table_changes, snatching, proofs/tick

import ./manners { Manners }
import ./diner {
  Appetite, Diner, are_rivals, has_single_holders, holds_everything, holds_only_what_they_may,
  is_served_before,
}
import ./holders { Holders }
import ./timing { Timing }
import ./utensil { Utensil }
import ./verdict {
  Glance, Sightings, Verdict, counts_courtesies, is_sound, rival_meals_have_rivals,
  rivals_on_last_bite, sightings_are_current,
}
import ./waiting { has_arrow, is_deadlock, is_stuck_on, same_waits_same_lines, stuck_on, waits_for }

pub type Dinner {
  pub readonly diners: List<Diner>,
  pub readonly ticks: Int = 0,
  pub timing: Timing,
}
  // **One holder.** A utensil has at most one holder.
  claim has_single_holders(@diners)
  // **Honest meals.** Whoever is eating holds everything that they need.
  claim eaters_are_equipped(@diners)
  // Nobody holds what they don't need, and those who take all or none never hold just some.
  claim every diner in @diners { holds_only_what_they_may(diner) }
  claim every diner in @diners { acts_by_their_manners(diner) }
  // The longest wait includes one that hasn't ended, and only the hungry are waiting.
  claim every diner in @diners {
    0 <= diner.wait <= diner.longest_wait and (diner.is_hungry() or diner.wait == 0)
  }
  claim sightings_are_current(@diners), rival_meals_have_rivals(@diners)

pub fn Dinner.new(guests: [Diner], take timing: Timing) -> Dinner {
  claim every diner in result.diners { has_no_record(diner) }

  diners = guests.map(guest => guest.newly_seated(edit timing))
  Dinner { diners, timing }
}

spec fn eaters_are_equipped(diners: [Diner]) -> Bool {
  every diner in diners {
    if diner.activity is :eating(_) { holds_everything(diner) }
  }
}

// Those who take all or none hold nothing between meals, and the stubborn never say "after you".
spec fn acts_by_their_manners(diner: Diner) -> Bool {
  match diner.manners {
    :all_or_none | :asks_waiter => diner.held.is_empty() or diner.activity is :eating(_)
    :left_first | :right_first | :by_number => diner.activity is not :yielding
    :backs_off | :rolls_dice => true
  }
}

// Two diners who need the same utensil never eat at the same time.
pub proof fn rivals_never_eat_together(dinner: Dinner, a: Size, b: Size, utensil: Utensil) {
  require a < b < dinner.diners.size
  require dinner.diners[a].needs.has(utensil), dinner.diners[b].needs.has(utensil)

  claim not (dinner.diners[a].activity is :eating(_) and dinner.diners[b].activity is :eating(_))
}

// What Verdict.new claims holds at every dinner.
pub proof fn verdicts_apply(dinner: Dinner) { claim is_sound(dinner.diners) }
