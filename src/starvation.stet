// When a wait has gone on for unfairly long.
part of verdict

// They're hungry, they have rivals, and this wait has seen three meals for each of those.
spec fn is_overdue(diners: [Diner], seat: Size) -> Bool {
  diner = diners.get(seat) else return false
  rivals = range_list(0, diners.size).count(other => are_rivals(diners, seat, other))
  diner.is_hungry() and rivals >= 1 and diner.seen.rival_meals >= 3 * rivals
}

// The allowance grows with the rivals, so that a long but fair line isn't called starvation.
fn is_passed_over(diners: [Diner], seat: Size) -> Bool {
  claim if is_sound(diners) { result == is_overdue(diners, seat) }

  diner = diners[seat]
  if diner.seen.rival_meals < patience { return false }

  // In a crowd, the first few rivals are usually enough to settle it.
  var rivals = 0
  for other in 0..diners.size {
    invariant rivals == range_list(0, other).count(earlier => are_rivals(diners, seat, earlier))
    invariant diner.seen.rival_meals >= patience * rivals

    if other != seat and diner.shares_with(diners[other]) { rivals += 1 }
    if diner.seen.rival_meals < patience * rivals { return false }
  }

  true
}
