// Tells the three ways of going hungry apart: deadlock, livelock and starvation.
import ./circles
import ./diner { Diner, has_single_holders, holder }
import ./waiting { deadlocks, has_every_deadlock, is_deadlock, stuck_on }

// A deadlock can be seen in one glance, but the other two have to go on for this many rounds.
const patience = 3

// What an onlooker has seen of a diner's present wait. It has no effect on the dinner.
pub data Sightings {
  // How many times running they, or whoever they're stuck on, have said "after you".
  courtesies: Int = 0,
  gave_way_to: Size? = none,
  // The meals finished by rivals, who are those that need any of the same utensils.
  rival_meals: Int = 0,
}

pub fn Sightings.forget_courtesies(edit self) { self = Sightings { rival_meals: @rival_meals } }

// Returns the diner's sightings, with those of the tick that has just ended added.
pub fn watch(diners: [Diner], seat: Size) -> Sightings {
  diner = diners[seat]
  if not diner.is_hungry() { return Sightings {} }

  var seen = diner.seen
  seen.rival_meals += diners.count(other => other.is_on_last_bite() and other.shares_with(diner))

  // Courtesy isn't fruitless if it lets a rival eat.
  if diners.any(other => other.is_eating() and other.shares_with(diner)) {
    seen.forget_courtesies()
    return seen
  }

  wanted = diner.next_utensil() else return seen
  other = holder(diners, wanted) else return seen
  if diner.activity is :yielding {
    seen.courtesies += 1
    seen.gave_way_to = other
  } else if diner.manners.is_stubborn and diners[other].activity is :yielding {
    seen.courtesies += 1
  }

  seen
}

// Each circle lists its seats in the order that they wait for each other.
pub data Verdict { deadlocks: List<List<Size>>, livelocks: List<List<Size>>, starving: List<Size> }

pub fn Verdict.new(diners: [Diner]) -> Verdict {
  claim every circle in result.deadlocks { is_deadlock(diners, circle) }
  claim if has_single_holders(diners) { has_every_deadlock(diners, result.deadlocks) }

  // **Courtesy isn't a deadlock.** Nor is a frozen circle ever passed off as courtesy.
  claim every circle in result.livelocks { not is_deadlock(diners, circle) }

  frozen = deadlocks(diners)
  busy = livelocks(diners)
  in_circles = Set.of((frozen + busy).flat_map(circle => circle))
  var starving = List<Size>()
  for seat in 0..diners.size {
    if not in_circles.has(seat) and is_passed_over(diners, diners[seat]) { starving.push(seat) }
  }

  Verdict { deadlocks: frozen, livelocks: busy, starving }
}

fn livelocks(diners: [Diner]) -> List<List<Size>> {
  claim every circle in result { not is_deadlock(diners, circle) }

  found = circles.find(diners.map(diner => thwarted_by(diners, diner)))
  found.filter(circle => circle.any(seat => not diners[seat].manners.is_stubborn))
}

// A stubborn diner can be a link in a livelock too, as when two polite ones keep passing the
// utensil that they want back and forth.
fn thwarted_by(diners: [Diner], diner: Diner) -> Size? {
  has_gone_on = diner.seen.courtesies >= patience
  if stuck_on(diners, diner) is some(other) {
    if has_gone_on or diners[other].manners.is_stubborn { return other }
  }

  if has_gone_on { diner.seen.gave_way_to } else { none }
}

// The allowance grows with the rivals, so that a long but fair line isn't called starvation.
fn is_passed_over(diners: [Diner], diner: Diner) -> Bool {
  if diner.seen.rival_meals == 0 { return false }
  rivals = diners.count(other => other.shares_with(diner)) - 1
  diner.seen.rival_meals >= patience * rivals
}
