// Why following the stubborn waits finds a meal or a deadlock just when there's a line to one.
part of waiting

proof fn line_is_behind(diners: [Diner], line: Line) {
  require ends_at_meal_or_deadlock(diners, line)
  claim is_behind_meal_or_deadlock(diners, line.seats[0])
}

// Someone who's stuck is behind the same thing as whoever they're stuck on. For anyone else, the
// line can only be themselves.
proof fn one_step_along(diners: [Diner], seat: Size) {
  claim every next in 0..diners.size {
    if seat < diners.size
        and has_single_holders(diners)
        and is_stuck_on(diners[seat], diners[next]) {
      is_behind_meal_or_deadlock(diners, seat) == is_behind_meal_or_deadlock(diners, next)
    }
  } by {
    extend_line(diners, seat, next)
    shorten_line(diners, seat, next)
  }

  claim if seat < diners.size and not any other in diners { is_stuck_on(diners[seat], other) } {
    is_behind_meal_or_deadlock(diners, seat) == diners[seat].is_eating()
  } by {
    if diners[seat].is_eating() { line_is_behind(diners, Line { seats: [seat] }) }
    prove every circle: List<Size> {
      if is_deadlock(diners, circle) { not circle.has(seat) }
    } by {
      frozen_wait_for_frozen(diners, circle)
    }
  }
}

proof fn extend_line(diners: [Diner], seat: Size, next: Size) {
  require seat < diners.size, next < diners.size, is_stuck_on(diners[seat], diners[next])
  claim if is_behind_meal_or_deadlock(diners, next) { is_behind_meal_or_deadlock(diners, seat) }

  prove every line: Line {
    if ends_at_meal_or_deadlock(diners, line) and line.seats[0] == next {
      is_behind_meal_or_deadlock(diners, seat)
    }
  } by {
    line_is_behind(diners, Line { seats: [seat] + line.seats })
  }
}

proof fn shorten_line(diners: [Diner], seat: Size, next: Size) {
  require seat < diners.size, next < diners.size, is_stuck_on(diners[seat], diners[next])
  require has_single_holders(diners)
  claim if is_behind_meal_or_deadlock(diners, seat) { is_behind_meal_or_deadlock(diners, next) }

  prove every line: Line {
    if ends_at_meal_or_deadlock(diners, line) and line.seats[0] == seat {
      is_behind_meal_or_deadlock(diners, next)
    }
  } by {
    line_is_behind(diners, Line {
      seats: if line.seats.size > 1 { line.seats[1..] } else { [next] },
    })
  }
}

// A line that's longer than the table repeats a seat, and what lies between is a frozen circle.
proof fn long_line_is_frozen(diners: [Diner], line: Line) {
  require is_line(diners, line.seats), line.seats.size == diners.size + 1
  claim is_behind_meal_or_deadlock(diners, line.seats[0])

  seats = line.seats
  if seats.all_distinct(seat => seat) { pigeonhole_in_range(seats, seat => seat, 0, diners.size) }
  prove every again in 0..seats.size {
    every first in 0..again {
      if seats[first] == seats[again] { is_behind_meal_or_deadlock(diners, seats[0]) }
    }
  } by {
    prove is_deadlock(diners, seats[first..again])
    line_is_behind(diners, Line { seats: seats[..first + 1] })
  }
}

// Who's behind what depends only on who's eating, and who's stuck on whom.
pub proof fn same_waits_same_lines(a: [Diner], b: [Diner]) {
  require a.size == b.size, every seat in 0..a.size { a[seat].is_eating() == b[seat].is_eating() }
  require every seat in 0..a.size {
    every other in 0..a.size {
      is_stuck_on(a[seat], a[other]) == is_stuck_on(b[seat], b[other])
    }
  }

  claim every seat in 0..a.size {
    is_behind_meal_or_deadlock(a, seat) == is_behind_meal_or_deadlock(b, seat)
  }

  prove every circle: List<Size> { is_deadlock(a, circle) == is_deadlock(b, circle) }
}
