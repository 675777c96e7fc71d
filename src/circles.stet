// Finds the circles when each seat points to at most one other.

// Each seat of the circle points to the one after it, and the last points to the first.
pub spec fn is_circle(points_to: [Size?], circle: [Size]) -> Bool {
  circle.size >= 1
    and (every seat in circle { seat < points_to.size })
    and (every i in 1..circle.size { points_to[circle[i - 1]] == some(circle[i]) })
    and points_to[circle[circle.size - 1]] == some(circle[0])
}

// Returns each circle once, starting from its lowest seat.
pub fn find(points_to: [Size?]) -> List<List<Size>> {
  claim every circle in result { is_circle(points_to, circle) }

  var found = List<List<Size>>()
  for start in 0..points_to.size {
    if circle_from(points_to, start) is some(circle) { found.push(circle) }
  }

  found
}

fn circle_from(points_to: [Size?], start: Size) -> List<Size>? {
  claim if result is some(circle) { is_circle(points_to, circle) }

  var path = List<Size>(), seat = start
  while seat >= start and not path.has(seat) {
    invariant if path.last() is some(last) {
      path[0] == start and points_to[last] == some(seat)
    } else {
      seat == start
    }

    path.push(seat)
    seat = try points_to[seat]
    if seat == start { return path }
  }

  none
}

expect find([]).is_empty() and find([1, 2, none]).is_empty()
expect find([1, 2, 1]) == [[1, 2]]
expect find([4, 3, 0, 1, 2, 0]) == [[0, 4, 2], [1, 3]]
