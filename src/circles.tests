// The model follows the pointers from each seat, and keeps the circles that it's the lowest of.
fn circles_by_hand(points_to: [Size?]) -> List<List<Size>> {
  var found = List<List<Size>>()
  for start in 0..points_to.size {
    var path = List<Size>(), next: Size? = start
    while next is some(seat) and not path.has(seat) {
      path.push(seat)
      next = points_to[seat]
    }

    if next == start and path.min() == start { found.push(path) }
  }

  found
}

test "the circles are the model's, in the same order" (picks: List<u8>) {
  // One pick more than there are seats stands for nobody.
  choices: List<Size?> = List.filled_by(picks.size + 1, seat => Size.of(seat - 1))
  points_to = picks.map(pick => choices[pick % choices.size])
  expect find(points_to) == circles_by_hand(points_to)
}

// This would run out of time if each seat had a walk of its own, or each step searched the path.
test "a very long line is followed just once, whether or not it closes" {
  var points_to: List<Size?> = List.filled_by(300_000, seat => seat + 1)
  is_closed = each(false, true)
  points_to.push(if is_closed { 0 } else { none })
  expect find(points_to).sum(circle => circle.size) == if is_closed { 300_001 } else { 0 }
}
