// Tells the three ways of going hungry apart: deadlock, livelock and starvation.
import ./circles { have_same_seats, is_circle }
import ./diner { Diner, are_rivals, has_single_holders, holder, holds_only_what_they_may }
import ./waiting {
  deadlocks, frozen_wait_for_frozen, has_every_deadlock, is_deadlock, is_stuck_on, stuck_on,
}

// A deadlock can be seen in one glance, but the other two have to go on for this many rounds.
const patience = 3

// What an onlooker has seen of a diner's present wait. It has no effect on the dinner.
pub data Sightings {
  // How many times running they, or whoever they're stuck on, have said "after you".
  courtesies: Int = 0,
  gave_way_to: Size? = none,
  // The meals finished by rivals, who are those that need any of the same utensils.
  rival_meals: Int = 0,
}

pub fn Sightings.forget_courtesies(edit self) { self = Sightings { rival_meals: @rival_meals } }

// Sightings are only of the hungry, and name only a rival who's still in that seat.
pub spec fn sightings_are_current(diners: [Diner]) -> Bool {
  every seat, diner in diners {
    (diner.is_hungry() or diner.seen == Sightings {})
      and if diner.seen.gave_way_to is some(other) { are_rivals(diners, seat, other) }
  }
}

// Someone with no rivals has no rival's meal held against them.
pub spec fn rival_meals_have_rivals(diners: [Diner]) -> Bool {
  every seat, diner in diners {
    diner.seen.rival_meals == 0 or any other in 0..diners.size { are_rivals(diners, seat, other) }
  }
}

pub spec fn rivals_on_last_bite(diners: [Diner], seat: Int) -> Int {
  range_list(0, diners.size)
    .count(other => are_rivals(diners, seat, other) and diners[other].activity is :eating(1))
}

// This is all that the claims about a verdict assume. It's proved of every Dinner.
pub spec fn is_sound(diners: [Diner]) -> Bool {
  has_single_holders(diners)
    and (every diner in diners { holds_only_what_they_may(diner) })
    and sightings_are_current(diners)
    and rival_meals_have_rivals(diners)
}

// Someone who's willing to let go earns a courtesy just when they say "after you" over a utensil
// that's taken, and loses them all when they stop being hungry or a rival eats.
pub spec fn counts_courtesies(
  diners: [Diner],
  seat: Int,
  before: Sightings,
  after: Sightings,
) -> Bool {
  diner = diners.get(seat) else return false
  if diner.manners is :wait | :reversed | :ordered { return true }
  if not diner.is_hungry()
      or any other in diners { other.activity is :eating(_) and other.shares_with(diner) } {
    after.courtesies == 0
  } else {
    gives_way = diner.activity is :yielding
      and diner.next_utensil() is some(wanted)
      and any other in diners { other.held.has(wanted) }
    after.courtesies == before.courtesies + (if gives_way { 1 } else { 0 })
  }
}

// Returns the diner's sightings, with those of the tick that has just ended added.
pub fn watch(diners: [Diner], seat: Size) -> Sightings {
  claim diners[seat].is_hungry() or result == Sightings {}
  claim if diners[seat].is_hungry() {
    result.rival_meals == diners[seat].seen.rival_meals + rivals_on_last_bite(diners, seat)
  }

  claim counts_courtesies(diners, seat, diners[seat].seen, result)
  claim if is_sound(diners) and result.gave_way_to is some(other) {
    are_rivals(diners, seat, other)
  }

  diner = diners[seat]
  if not diner.is_hungry() { return Sightings {} }

  var seen = diner.seen
  seen.rival_meals += diners.count(other => other.is_on_last_bite() and other.shares_with(diner))

  // Courtesy isn't fruitless if it lets a rival eat.
  if diners.any(other => other.is_eating() and other.shares_with(diner)) {
    seen.forget_courtesies()
    return seen
  }

  wanted = diner.next_utensil() else return seen
  other = holder(diners, wanted) else return seen
  if diner.activity is :yielding {
    seen.courtesies += 1
    seen.gave_way_to = other
  } else if diner.manners.is_stubborn and diners[other].activity is :yielding {
    seen.courtesies += 1
  }

  seen
}

// Each circle lists its seats in the order that they wait for each other.
pub data Verdict { deadlocks: List<List<Size>>, livelocks: List<List<Size>>, starving: List<Size> }

pub fn Verdict.new(diners: [Diner]) -> Verdict {
  claim every circle in result.deadlocks { is_deadlock(diners, circle) }
  claim if has_single_holders(diners) { has_every_deadlock(diners, result.deadlocks) }

  // **Courtesy isn't a deadlock.** Nor is a frozen circle ever passed off as courtesy.
  claim every circle in result.livelocks { not is_deadlock(diners, circle) }
  claim if is_sound(diners) {
    every circle in result.livelocks {
      is_livelock(diners, circle) and has_nobody_frozen(diners, circle)
    }
  }

  claim has_every_polite_circle(diners, result.livelocks)

  // **Who's starving.** It's everyone who's overdue and isn't in a circle, and nobody else.
  claim if is_sound(diners) {
    every seat: Size {
      result.starving.has(seat)
        == (is_overdue(diners, seat)
          and not is_named(result.deadlocks, seat)
          and not is_named(result.livelocks, seat))
    }
  }

  frozen = deadlocks(diners)
  busy = livelocks(diners)
  in_circles = Set.of((frozen + busy).flat_map(circle => circle))
  prove every seat: Size {
    in_circles.has(seat) == (is_named(frozen, seat) or is_named(busy, seat))
  }

  var starving = List<Size>()
  for seat in 0..diners.size {
    invariant if is_sound(diners) {
      every other: Size {
        starving.has(other)
          == (other < seat and not in_circles.has(other) and is_overdue(diners, other))
      }
    }

    if not in_circles.has(seat) and is_passed_over(diners, seat) { starving.push(seat) }
  }

  Verdict { deadlocks: frozen, livelocks: busy, starving }
}

pub spec fn is_named(found: [List<Size>], seat: Size) -> Bool {
  any circle in found { circle.has(seat) }
}

// They're hungry, they have rivals, and this wait has seen three meals for each of those.
spec fn is_overdue(diners: [Diner], seat: Size) -> Bool {
  diner = diners.get(seat) else return false
  rivals = range_list(0, diners.size).count(other => are_rivals(diners, seat, other))
  diner.is_hungry() and rivals >= 1 and diner.seen.rival_meals >= 3 * rivals
}

// They're all hungry, each is a rival of the next, and someone who's willing to let go has said
// "after you" three times.
pub spec fn is_livelock(diners: [Diner], circle: [Size]) -> Bool {
  circle.size >= 2
    and (every seat in circle { seat < diners.size and diners[seat].is_hungry() })
    and (every i in 1..circle.size { are_rivals(diners, circle[i - 1], circle[i]) })
    and are_rivals(diners, circle[circle.size - 1], circle[0])
    and any seat in circle {
      diners[seat].manners is not (:wait | :reversed | :ordered)
        and diners[seat].seen.courtesies >= 3
    }
}

pub spec fn has_nobody_frozen(diners: [Diner], seats: [Size]) -> Bool {
  every frozen: List<Size> {
    if is_deadlock(diners, frozen) {
      every seat in seats { not frozen.has(seat) }
    }
  }
}

// Each circle of polite diners who keep giving way to the next is in the list.
spec fn has_every_polite_circle(diners: [Diner], found: [List<Size>]) -> Bool {
  every circle: List<Size> {
    if is_circle(diners.map(diner => keeps_giving_way_to(diner)), circle) {
      any listed in found { have_same_seats(listed, circle) }
    }
  }
}

spec fn keeps_giving_way_to(diner: Diner) -> Size? {
  if diner.manners is (:back_off | :random_back_off) and diner.seen.courtesies >= 3 {
    diner.seen.gave_way_to
  } else {
    none
  }
}

fn livelocks(diners: [Diner]) -> List<List<Size>> {
  claim every circle in result { not is_deadlock(diners, circle) }
  claim if is_sound(diners) {
    every circle in result { is_livelock(diners, circle) }
  }

  claim if is_sound(diners) {
    every circle in result { has_nobody_frozen(diners, circle) }
  }

  claim has_every_polite_circle(diners, result)

  points_to = List.filled_by(diners.size, seat => thwarted_by(diners, seat))
  found = circles.find(points_to)

  prove every circle in found {
    if is_sound(diners) and any seat in circle { not diners[seat].manners.is_stubborn } {
      is_livelock(diners, circle)
    }
  }

  // A circle that met a frozen one would lie wholly inside it, and so have nobody polite.
  prove every circle in found {
    every frozen: List<Size> {
      every seat in circle {
        if is_sound(diners) and is_deadlock(diners, frozen) and frozen.has(seat) {
          every other in circle { frozen.has(other) and diners[other].manners.is_stubborn }
        }
      }
    }
  } by {
    frozen_wait_for_frozen(diners, frozen)
    circles.stays_inside(points_to, circle, frozen, seat)
  }

  found.filter(circle => circle.any(seat => not diners[seat].manners.is_stubborn))
}

// A stubborn diner can be a link in a livelock too, as when two polite ones keep passing the
// utensil that they want back and forth.
fn thwarted_by(diners: [Diner], seat: Size) -> Size? {
  claim if is_sound(diners) and result is some(other) {
    diners[seat].is_hungry() and are_rivals(diners, seat, other)
  }

  claim if keeps_giving_way_to(diners[seat]) is some(other) { result == some(other) }
  claim result is none or diners[seat].manners.is_stubborn or diners[seat].seen.courtesies >= 3
  claim every other in 0..diners.size {
    if is_sound(diners)
        and is_stuck_on(diners[seat], diners[other])
        and diners[other].manners.is_stubborn {
      result == some(other)
    }
  }

  diner = diners[seat]
  has_gone_on = diner.seen.courtesies >= patience
  if stuck_on(diners, diner) is some(other) {
    if has_gone_on or diners[other].manners.is_stubborn { return other }
  }

  if has_gone_on { diner.seen.gave_way_to } else { none }
}

// The allowance grows with the rivals, so that a long but fair line isn't called starvation.
fn is_passed_over(diners: [Diner], seat: Size) -> Bool {
  claim if is_sound(diners) { result == is_overdue(diners, seat) }

  diner = diners[seat]
  if diner.seen.rival_meals == 0 { return false }
  rivals = diners.count(other => other.shares_with(diner)) - 1
  proof sharers_are_rivals_and_self(diners, seat, diners.size)
  diner.seen.rival_meals >= patience * rivals
}

// Anyone who needs something shares it with themselves, which is why one is taken off above.
proof fn sharers_are_rivals_and_self(diners: [Diner], seat: Size, end: Int) {
  require seat < diners.size, 0 <= end <= diners.size
  claim diners[..end].count(other => other.shares_with(diners[seat]))
    == range_list(0, end).count(other => are_rivals(diners, seat, other))
      + (if seat < end and not diners[seat].needs.is_empty() { 1 } else { 0 })

  if end > 0 { sharers_are_rivals_and_self(diners, seat, end - 1) }
}
