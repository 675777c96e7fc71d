// Tells the three ways of going hungry apart: deadlock, livelock and starvation.
part sightings, livelock, starvation

import ./circles { have_same_seats, is_circle }
import ./diner { Diner, are_rivals, has_single_holders, holds_only_what_they_may }
import ./holders { Holders }
import ./waiting {
  deadlocks, frozen_wait_for_frozen, has_every_deadlock, is_behind_meal_or_deadlock, is_deadlock,
  is_stuck_on, leads_to_meal_or_deadlock, stuck_on,
}

// A deadlock can be seen in one glance, but the other two have to go on for this many rounds.
const patience = 3

// Each circle lists its seats in the order that they wait for each other.
pub data Verdict { deadlocks: List<List<Size>>, livelocks: List<List<Size>>, starving: List<Size> }

// The worst comes first. The title is for its notice, and the heading for the comparison.
pub table Trouble | title: Str   | heading: Str {
  deadlock        | "DEADLOCK"   | "Deadlock"
  livelock        | "LIVELOCK"   | "Livelock"
  starvation      | "STARVATION" | "Starvation"
}

pub fn Verdict.has(self, trouble: Trouble) -> Bool {
  match trouble {
    :deadlock => not @deadlocks.is_empty()
    :livelock => not @livelocks.is_empty()
    :starvation => not @starving.is_empty()
  }
}

// This is all that the claims about a verdict assume. It's proved of every Dinner.
pub spec fn is_sound(diners: [Diner]) -> Bool {
  has_single_holders(diners)
    and (every diner in diners { holds_only_what_they_may(diner) })
    and sightings_are_current(diners)
    and rival_meals_have_rivals(diners)
}

pub fn Verdict.new(diners: [Diner]) -> Verdict {
  claim every circle in result.deadlocks { is_deadlock(diners, circle) }
  claim if has_single_holders(diners) { has_every_deadlock(diners, result.deadlocks) }

  // **Courtesy isn't a deadlock.** Nor is a frozen circle ever passed off as courtesy.
  claim every circle in result.livelocks { not is_deadlock(diners, circle) }
  claim if is_sound(diners) {
    every circle in result.livelocks {
      is_livelock(diners, circle) and has_nobody_frozen(diners, circle)
    }
  }

  claim has_every_polite_circle(diners, result.livelocks)

  // **Who's starving.** It's everyone who's overdue and isn't in a circle, and nobody else.
  claim if is_sound(diners) {
    every seat: Size {
      result.starving.has(seat)
        == (is_overdue(diners, seat)
          and not is_named(result.deadlocks, seat)
          and not is_named(result.livelocks, seat))
    }
  }

  frozen = deadlocks(diners)
  busy = livelocks(diners)
  in_circles = Set.of((frozen + busy).flat_map(circle => circle))
  prove every seat: Size {
    in_circles.has(seat) == (is_named(frozen, seat) or is_named(busy, seat))
  }

  var starving = List<Size>()
  for seat in 0..diners.size {
    invariant if is_sound(diners) {
      every other: Size {
        starving.has(other)
          == (other < seat and not in_circles.has(other) and is_overdue(diners, other))
      }
    }

    if not in_circles.has(seat) and is_passed_over(diners, seat) { starving.push(seat) }
  }

  Verdict { deadlocks: frozen, livelocks: busy, starving }
}

spec fn is_named(found: [List<Size>], seat: Size) -> Bool {
  any circle in found { circle.has(seat) }
}
