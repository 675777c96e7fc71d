// Finds the circles of busy but fruitless courtesy.
part of verdict

// They're all hungry, each is a rival of the next, and someone who's willing to let go has said
// "after you" three times.
spec fn is_livelock(diners: [Diner], circle: [Size]) -> Bool {
  circle.size >= 2
    and (every seat in circle { seat < diners.size and diners[seat].is_hungry() })
    and (every i in 1..circle.size { are_rivals(diners, circle[i - 1], circle[i]) })
    and are_rivals(diners, circle[circle.size - 1], circle[0])
    and any seat in circle {
      diners[seat].manners is not (:left_first | :right_first | :by_number)
        and diners[seat].seen.courtesies >= 3
    }
}

spec fn has_nobody_frozen(diners: [Diner], seats: [Size]) -> Bool {
  every frozen: List<Size> {
    if is_deadlock(diners, frozen) {
      every seat in seats { not frozen.has(seat) }
    }
  }
}

// Each circle of polite diners who keep giving way to the next is in the list.
spec fn has_every_polite_circle(diners: [Diner], found: [List<Size>]) -> Bool {
  every circle: List<Size> {
    if is_circle(diners.map(diner => keeps_giving_way_to(diner)), circle) {
      any listed in found { have_same_seats(listed, circle) }
    }
  }
}

spec fn keeps_giving_way_to(diner: Diner) -> Size? {
  if diner.manners is (:backs_off | :rolls_dice) and diner.seen.courtesies >= 3 {
    diner.seen.gave_way_to
  } else {
    none
  }
}

fn livelocks(diners: [Diner]) -> List<List<Size>> {
  claim every circle in result { not is_deadlock(diners, circle) }
  claim if is_sound(diners) {
    every circle in result { is_livelock(diners, circle) }
  }

  claim if is_sound(diners) {
    every circle in result { has_nobody_frozen(diners, circle) }
  }

  claim has_every_polite_circle(diners, result)

  holders = Holders(diners)
  points_to = List.filled_by(diners.size, seat => thwarted_by(diners, holders, seat))
  found = circles.find(points_to)

  prove every circle in found {
    if is_sound(diners) and any seat in circle { not diners[seat].manners.is_stubborn() } {
      is_livelock(diners, circle)
    }
  }

  // A circle that met a frozen one would lie wholly inside it, and so have nobody polite.
  prove every circle in found {
    every frozen: List<Size> {
      every seat in circle {
        if is_sound(diners) and is_deadlock(diners, frozen) and frozen.has(seat) {
          every other in circle { frozen.has(other) and diners[other].manners.is_stubborn() }
        }
      }
    }
  } by {
    frozen_wait_for_frozen(diners, frozen)
    circles.stays_inside(points_to, circle, frozen, seat)
  }

  found.filter(circle => circle.any(seat => not diners[seat].manners.is_stubborn()))
}

// A stubborn diner can be a link in a livelock too, as when two polite ones keep passing the
// utensil that they want back and forth.
fn thwarted_by(diners: [Diner], holders: Holders, seat: Size) -> Size? {
  proved require holders.covers(diners)

  claim if is_sound(diners) and result is some(other) {
    diners[seat].is_hungry() and are_rivals(diners, seat, other)
  }

  claim if keeps_giving_way_to(diners[seat]) is some(other) { result == some(other) }
  claim if result is some(other) and diners[seat].seen.courtesies < 3 {
    other < diners.size
      and is_stuck_on(diners[seat], diners[other])
      and diners[other].manners.is_stubborn()
  }

  claim every other in 0..diners.size {
    if is_sound(diners)
        and is_stuck_on(diners[seat], diners[other])
        and diners[other].manners.is_stubborn() {
      result == some(other)
    }
  }

  diner = diners[seat]
  has_gone_on = diner.seen.courtesies >= patience
  if stuck_on(diners, holders, diner) is some(other) {
    if has_gone_on or diners[other].manners.is_stubborn() { return other }
  }

  if has_gone_on { diner.seen.gave_way_to } else { none }
}
