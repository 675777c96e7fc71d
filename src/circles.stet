// Finds the circles when each seat points to at most one other.
part proofs/circles

// Each seat of the circle points to the one after it, and the last points to the first.
pub spec fn is_circle(points_to: [Size?], circle: [Size]) -> Bool {
  circle.size >= 1
    and circle.all_distinct(seat => seat)
    and (every seat in circle { seat < points_to.size })
    and (every i in 1..circle.size { points_to[circle[i - 1]] == some(circle[i]) })
    and points_to[circle[circle.size - 1]] == some(circle[0])
}

pub spec fn have_same_seats(a: [Size], b: [Size]) -> Bool {
  (every seat in a { b.has(seat) }) and (every seat in b { a.has(seat) })
}

// Returns each circle once, starting from its lowest seat.
pub fn find(points_to: [Size?]) -> List<List<Size>> {
  claim every circle in result { is_circle(points_to, circle) }
  claim every circle: List<Size> {
    if is_circle(points_to, circle) {
      any listed in result { have_same_seats(listed, circle) }
    }
  }

  var found = List<List<Size>>()
  for start in 0..points_to.size {
    invariant every circle in found { is_circle(points_to, circle) }
    invariant every circle: List<Size> {
      every lowest in 0..start {
        if is_lowest_of(points_to, circle, lowest) {
          any listed in found { listed.has(lowest) }
        }
      }
    }

    if circle_from(points_to, start) is some(circle) { found.push(circle) }
  }

  prove every circle: List<Size> {
    if is_circle(points_to, circle) {
      any listed in found { have_same_seats(listed, circle) }
    }
  } by {
    if circle.min() is some(lowest) {
      prove is_lowest_of(points_to, circle, lowest)
      if found.first_where(listed => listed.has(lowest)) is some(listed) {
        stays_inside(points_to, listed, circle, lowest)
        stays_inside(points_to, circle, listed, lowest)
      }
    }
  }

  found
}

fn circle_from(points_to: [Size?], start: Size) -> List<Size>? {
  claim if result is some(circle) { is_circle(points_to, circle) and circle[0] == start }
  claim every circle: List<Size> {
    if is_lowest_of(points_to, circle, start) { result is not none }
  }

  prove every circle: List<Size> {
    if is_circle(points_to, circle) {
      is_closed(points_to, circle) and never_merges(points_to, circle)
    }
  } by {
    circle_is_closed(points_to, circle)
    circle_never_merges(points_to, circle)
  }

  var path = List<Size>(), seat = start
  while seat >= start and not path.has(seat) {
    invariant if path.last() is some(last) {
      path[0] == start and points_to[last] == some(seat)
    } else {
      seat == start
    }

    invariant every i in 1..path.size { points_to[path[i - 1]] == some(path[i]) }
    invariant path.all_distinct(each => each)
    invariant path.is_empty() or seat != start
    invariant every circle: List<Size> {
      if is_lowest_of(points_to, circle, start) {
        circle.has(seat) and not path.has(seat) and every passed in path { circle.has(passed) }
      }
    }

    path.push(seat)
    seat = try points_to[seat]
    if seat == start { return path }
    prove if path.find(seat) is some(at) {
      at > 0 and points_to[path[at - 1]] == some(seat) and path[at - 1] != path[path.size - 1]
    }
  }

  none
}

expect find([]).is_empty() and find([1, 2, none]).is_empty()
expect find([1, 2, 1]) == [[1, 2]]
expect find([4, 3, 0, 1, 2, 0]) == [[0, 4, 2], [1, 3]]
