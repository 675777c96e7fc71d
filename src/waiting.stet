// Who waits for whom, and when that's a deadlock.
part proofs/waiting

import ./circles { have_same_seats }
import ./diner { Diner, has_single_holders, is_served_before }
import ./holders { Holders }

// Returns the seats of those who are in this diner's way, which is where their arrows point.
// Someone who's pausing isn't trying to get anything, so they wait for nobody.
pub fn blockers(diners: [Diner], seat: Size) -> List<Size> {
  claim every other in result { other < diners.size }
  claim every other in 0..diners.size { result.has(other) == waits_for(diners, seat, other) }

  var found = List<Size>()
  if diners[seat].activity is not (:reaching | :yielding) { return found }
  for other in 0..diners.size {
    if other != seat
        and (holds_up(diners[other], diners[seat]) or is_served_before(diners, other, seat)) {
      found.push(other)
    }
  }

  found
}

fn holds_up(other: Diner, diner: Diner) -> Bool {
  match diner.manners.group {
    :stubborn | :polite => diner.next_utensil() is some(utensil) and other.held.has(utensil)
    :all_at_once => diner.needs.any(utensil => other.held.has(utensil))
  }
}

// The other holds what the diner is reaching for, or is ahead of them in the waiter's line for it.
pub spec fn waits_for(diners: [Diner], seat: Size, other: Size) -> Bool {
  blocker = diners.get(other) else return false
  diner = diners.get(seat) else return false
  is_ahead = blocker.manners is :asks_waiter
    and diner.manners is :asks_waiter
    and blocker.is_hungry()
    and (blocker.wait > diner.wait or (blocker.wait == diner.wait and other < seat))
  other != seat and diner.activity is (:reaching | :yielding) and any utensil in diner.needs {
    (diner.manners is (:all_or_none | :asks_waiter) or diner.next_utensil() == some(utensil))
      and (blocker.held.has(utensil) or (is_ahead and blocker.needs.has(utensil)))
  }
}

pub spec fn has_arrow(diners: [Diner], seat: Size) -> Bool {
  any other in 0..diners.size { waits_for(diners, seat, other) }
}

// The diner is waiting for something that the other holds, and is unwilling to let go.
pub spec fn is_stuck_on(diner: Diner, other: Diner) -> Bool {
  diner.activity is :reaching
    and diner.manners is (:left_first | :right_first | :by_number)
    and diner.next_utensil() is some(utensil)
    and other.held.has(utensil)
}

pub spec fn is_deadlock(diners: [Diner], circle: [Size]) -> Bool {
  circle.size >= 2
    and (every seat in circle { seat < diners.size })
    and (every i in 1..circle.size { is_stuck_on(diners[circle[i - 1]], diners[circle[i]]) })
    and is_stuck_on(diners[circle[circle.size - 1]], diners[circle[0]])
}

pub proof fn frozen_wait_for_frozen(diners: [Diner], circle: [Size]) {
  require is_deadlock(diners, circle)
  claim every seat in circle {
    any next in circle { is_stuck_on(diners[seat], diners[next]) }
  }
}

// Each frozen circle is in the list, though it may start from another of its seats there.
pub spec fn has_every_deadlock(diners: [Diner], found: [List<Size>]) -> Bool {
  every circle: List<Size> {
    if is_deadlock(diners, circle) and circle.all_distinct(seat => seat) {
      any listed in found { have_same_seats(listed, circle) }
    }
  }
}

// Returns the seats of each frozen circle, in the order that they wait for each other.
pub fn deadlocks(diners: [Diner]) -> List<List<Size>> {
  // **Real deadlock.**
  claim every circle in result { is_deadlock(diners, circle) }

  // **No deadlock is missed.** Every Dinner has single holders.
  claim if has_single_holders(diners) { has_every_deadlock(diners, result) }

  holders = Holders(diners)
  circles.find(diners.map(diner => stuck_on(diners, holders, diner)))
}

// Returns the seat of whoever a stubborn diner is waiting for.
pub fn stuck_on(diners: [Diner], holders: Holders, diner: Diner) -> Size? {
  proved require holders.covers(diners)

  claim if result is some(seat) { seat < diners.size and is_stuck_on(diner, diners[seat]) }
  claim every seat, other in diners {
    if has_single_holders(diners) and is_stuck_on(diner, other) { result == some(seat) }
  }

  if diner.activity is not :reaching or not diner.manners.is_stubborn() { return none }
  holders.find(diners, try diner.next_utensil())
}

// A list in code has a greatest length, and this has none.
spec data Line { seats: List<Size> }

// Each of these diners but the last is stuck on the next.
spec fn is_line(diners: [Diner], seats: [Size]) -> Bool {
  seats.size >= 1
    and (every seat in seats { seat < diners.size })
    and every i in 1..seats.size { is_stuck_on(diners[seats[i - 1]], diners[seats[i]]) }
}

spec fn is_frozen(diners: [Diner], seat: Size) -> Bool {
  any circle: List<Size> { is_deadlock(diners, circle) and circle.has(seat) }
}

spec fn ends_at_meal_or_deadlock(diners: [Diner], line: Line) -> Bool {
  last = line.seats.last() else return false
  is_line(diners, line.seats) and (diners[last].is_eating() or is_frozen(diners, last))
}

// A line of stubborn waits leads from this diner to one who's eating or frozen. It may be of any
// length, and may be just this diner.
pub spec fn is_behind_meal_or_deadlock(diners: [Diner], seat: Int) -> Bool {
  any line: Line {
    ends_at_meal_or_deadlock(diners, line) and line.seats[0] == seat
  }
}

// Returns whether the stubborn waits from this seat lead to someone who's eating, or into a frozen
// circle. If so, nobody's courtesy can make this diner put anything down.
pub fn leads_to_meal_or_deadlock(diners: [Diner], holders: Holders, seat: Size) -> Bool {
  proved require holders.covers(diners)
  require seat < diners.size
  claim if has_single_holders(diners) { result == is_behind_meal_or_deadlock(diners, seat) }
  claim if has_single_holders(diners) and is_frozen(diners, seat) { result } by {
    line_is_behind(diners, Line { seats: [seat] })
  }

  // A line that's longer than the table has come back on itself.
  var end = seat
  spec var line: List<Size> = [seat]
  for steps in 0..diners.size {
    // `line` has the seats that have been passed so far, and is only kept for the proof.
    invariant is_line(diners, line)
    invariant line.size == steps + 1 and line[0] == seat and line[steps] == end
    invariant if has_single_holders(diners) {
      is_behind_meal_or_deadlock(diners, end) == is_behind_meal_or_deadlock(diners, seat)
    }

    proof one_step_along(diners, end)
    end = stuck_on(diners, holders, diners[end]) else return diners[end].is_eating()
    spec line.push(end)
  }

  proof long_line_is_frozen(diners, Line { seats: line })
  true
}
