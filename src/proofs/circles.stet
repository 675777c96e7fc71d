// Why the search misses no circle. A walk can't leave a circle, so the first to enter one goes all
// the way round, and meets its own path there.
part of circles

// The path leads from `start` to `next`, and has no seat twice.
spec fn is_path(points_to: [Size?], path: [Size], start: Size, next: Size?) -> Bool {
  last = path.last() else return next == some(start)
  path[0] == start
    and path.all_distinct(seat => seat)
    and (every seat in path { seat < points_to.size })
    and (every i in 1..path.size { points_to[path[i - 1]] == some(path[i]) })
    and points_to[last] == next
}

spec fn visits(before: [Bool], after: [Bool], path: [Size]) -> Bool {
  after.size == before.size
    and every seat in 0..before.size { after[seat] == (before[seat] or path.has(seat)) }
}

spec fn stays_in_circles(points_to: [Size?], path: [Size], next: Size?) -> Bool {
  every circle: List<Size> {
    every seat in path {
      if is_circle(points_to, circle) and circle.has(seat) { next is some(end) and circle.has(end) }
    }
  }
}

pub spec fn is_closed(points_to: [Size?], seats: [Size]) -> Bool {
  every seat in seats {
    seat < points_to.size and points_to[seat] is some(next) and seats.has(next)
  }
}

proof fn meeting_circles_are_the_same(points_to: [Size?], circle: [Size], shared: Size) {
  require is_circle(points_to, circle), circle.has(shared)
  claim every other: List<Size> {
    if is_circle(points_to, other) and other.has(shared) { have_same_seats(circle, other) }
  } by {
    stays_inside(points_to, circle, other, shared)
    stays_inside(points_to, other, circle, shared)
  }
}

// A circle that meets a closed set of seats, such as another circle, lies wholly inside it.
pub proof fn stays_inside(points_to: [Size?], circle: [Size], seats: [Size], shared: Size) {
  require is_circle(points_to, circle), is_closed(points_to, seats)
  require circle.has(shared), seats.has(shared)
  claim every seat in circle { seats.has(seat) }

  if circle.find(shared) is some(at) { follow(points_to, circle, seats, at) }
}

// Once a circle has entered a closed set of seats, the rest of it stays there.
proof fn follow(points_to: [Size?], circle: [Size], seats: [Size], from: Int) {
  require is_circle(points_to, circle), is_closed(points_to, seats)
  require 0 <= from < circle.size, seats.has(circle[from])
  claim every i in from..circle.size { seats.has(circle[i]) }
  decreases circle.size - from

  if from + 1 < circle.size { follow(points_to, circle, seats, from + 1) }
}
