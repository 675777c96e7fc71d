// Finds the circles when each seat points to at most one other.
part proofs/circles

// Each seat of the circle points to the one after it, and the last points to the first.
pub spec fn is_circle(points_to: [Size?], circle: [Size]) -> Bool {
  circle.size >= 1
    and circle.all_distinct(seat => seat)
    and (every seat in circle { seat < points_to.size })
    and (every i in 1..circle.size { points_to[circle[i - 1]] == some(circle[i]) })
    and points_to[circle[circle.size - 1]] == some(circle[0])
}

pub spec fn have_same_seats(a: [Size], b: [Size]) -> Bool {
  (every seat in a { b.has(seat) }) and (every seat in b { a.has(seat) })
}

// Returns each circle once, starting from its lowest seat, and in the order of those seats.
pub fn find(points_to: [Size?]) -> List<List<Size>> {
  claim every circle in result { is_circle(points_to, circle) }
  claim every circle: List<Size> {
    if is_circle(points_to, circle) {
      any listed in result { have_same_seats(listed, circle) }
    }
  }

  var found = List<List<Size>>()
  var is_visited = List.filled(points_to.size, false), path = List<Size>()
  for start in 0..points_to.size {
    // A circle is found as soon as any of its seats has been visited.
    invariant every circle: List<Size> {
      every seat in circle {
        if is_circle(points_to, circle) and (seat < start or is_visited[seat]) {
          any listed in found { have_same_seats(listed, circle) }
        }
      }
    }

    if points_to[start] is none { continue }
    end = walk(points_to, start, edit is_visited, edit path) else continue

    // If the walk ran into an earlier one, any circle that it leads to has been found already.
    entry = path.find(end) else continue
    closed = from_lowest(points_to, path[entry..])
    proof meeting_circles_are_the_same(points_to, closed, end)
    found.push(closed)
  }

  found.sort_by(circle => circle[0])
  found
}

// Visits the seats from `start` on, and leaves them in `path`. Returns the first that had been
// visited before, or none at a dead end.
fn walk(points_to: [Size?], start: Size, edit is_visited: [Bool], edit path: List<Size>) -> Size? {
  require start < points_to.size, is_visited.size == points_to.size
  claim is_path(points_to, path, start, result), visits(old is_visited, is_visited, path)
  claim if result is some(end) { end < points_to.size and is_visited[end] }
  claim stays_in_circles(points_to, path, result)

  path.clear()
  var next: Size? = start
  while next is some(seat) and not is_visited[seat] {
    invariant stays_in_circles(points_to, path, next)

    is_visited[seat] = true
    path.push(seat)
    next = points_to[seat]
  }

  next
}

fn from_lowest(points_to: [Size?], circle: [Size]) -> List<Size> {
  proved require is_circle(points_to, circle)

  claim is_circle(points_to, result), have_same_seats(result, circle)

  lowest = circle.find_min_by(seat => seat) else panic("a circle is never empty")
  circle[lowest..] + circle[..lowest]
}

expect find([]).is_empty() and find([1, 2, none]).is_empty()
expect find([1, 2, 1]) == [[1, 2]]
expect find([4, 3, 0, 1, 2, 0]) == [[0, 4, 2], [1, 3]]
expect find([4, 2, 1, 4, 3]) == [[1, 2], [3, 4]]
