// Why the search misses no circle. A walk from a circle's lowest seat can't leave the circle, and
// can't meet its own path before it's back at the start.
part of circles

spec fn is_lowest_of(points_to: [Size?], circle: [Size], lowest: Size) -> Bool {
  is_circle(points_to, circle) and circle.has(lowest) and every seat in circle { seat >= lowest }
}

pub spec fn is_closed(points_to: [Size?], seats: [Size]) -> Bool {
  every seat in seats {
    seat < points_to.size and points_to[seat] is some(next) and seats.has(next)
  }
}

spec fn never_merges(points_to: [Size?], seats: [Size]) -> Bool {
  every a in seats {
    every b in seats { a == b or points_to.get(a) != points_to.get(b) }
  }
}

proof fn circle_is_closed(points_to: [Size?], circle: [Size]) {
  require is_circle(points_to, circle)
  claim is_closed(points_to, circle)
}

spec fn after(circle: [Size], i: Int) -> Int {
  if i + 1 < circle.size { i + 1 } else { 0 }
}

proof fn circle_never_merges(points_to: [Size?], circle: [Size]) {
  require is_circle(points_to, circle)
  claim never_merges(points_to, circle)

  prove every i in 0..circle.size { points_to[circle[i]] == some(circle[after(circle, i)]) }
}

// A circle that meets a closed set of seats, such as another circle, lies wholly inside it.
pub proof fn stays_inside(points_to: [Size?], circle: [Size], seats: [Size], shared: Size) {
  require is_circle(points_to, circle), is_closed(points_to, seats)
  require circle.has(shared), seats.has(shared)
  claim every seat in circle { seats.has(seat) }

  if circle.find(shared) is some(at) { follow(points_to, circle, seats, at) }
}

// Once a circle has entered a closed set of seats, the rest of it stays there.
proof fn follow(points_to: [Size?], circle: [Size], seats: [Size], from: Int) {
  require is_circle(points_to, circle), is_closed(points_to, seats)
  require 0 <= from < circle.size, seats.has(circle[from])
  claim every i in from..circle.size { seats.has(circle[i]) }
  decreases circle.size - from

  if from + 1 < circle.size { follow(points_to, circle, seats, from + 1) }
}
