// When a wait has gone on for unfairly long.
part of verdict

// They're hungry, they have rivals, and this wait has seen three meals for each of those.
spec fn is_overdue(diners: [Diner], seat: Size) -> Bool {
  diner = diners.get(seat) else return false
  rivals = range_list(0, diners.size).count(other => are_rivals(diners, seat, other))
  diner.is_hungry() and rivals >= 1 and diner.seen.rival_meals >= 3 * rivals
}

// The allowance grows with the rivals, so that a long but fair line isn't called starvation.
fn is_passed_over(diners: [Diner], seat: Size) -> Bool {
  claim if is_sound(diners) { result == is_overdue(diners, seat) }

  diner = diners[seat]
  if diner.seen.rival_meals == 0 { return false }
  rivals = diners.count(other => other.shares_with(diner)) - 1
  proof sharers_are_rivals_and_self(diners, seat, diners.size)
  diner.seen.rival_meals >= patience * rivals
}

// Anyone who needs something shares it with themselves, which is why one is taken off above.
proof fn sharers_are_rivals_and_self(diners: [Diner], seat: Size, end: Int) {
  require seat < diners.size, 0 <= end <= diners.size
  claim diners[..end].count(other => other.shares_with(diners[seat]))
    == range_list(0, end).count(other => are_rivals(diners, seat, other))
      + (if seat < end and not diners[seat].needs.is_empty() { 1 } else { 0 })

  if end > 0 { sharers_are_rivals_and_self(diners, seat, end - 1) }
}
