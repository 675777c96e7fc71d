// The terms that a tick's claims use, and the lemma that `Dinner.watch` needs.
part of dinner

// A meal is counted just when its last bite ends, and the diner held everything for it.
spec fn counts_meals(before: [Diner], after: [Diner]) -> Bool {
  after.size == before.size and every seat, diner in before {
    if diner.activity is :eating(1) {
      after[seat].meals == diner.meals + 1 and holds_everything(diner)
    } else {
      after[seat].meals == diner.meals
    }
  }
}

// **True waits.** Each tick that begins in hunger lengthens the wait by one. Only a first bite ends
// it, and the longest wait is the greatest length that any has reached.
spec fn counts_waits(before: [Diner], after: [Diner]) -> Bool {
  after.size == before.size and every seat, diner in before {
    waited = if diner.is_hungry() { diner.wait + 1 } else { 0 }
    after[seat].wait == (if after[seat].activity is :eating(_) { 0 } else { waited })
      and after[seat].longest_wait == max(diner.longest_wait, waited)
  }
}

// What counts toward starvation is just the rivals' meals that reach their last bite during a wait.
spec fn counts_sightings(before: [Diner], after: [Diner]) -> Bool {
  after.size == before.size and every seat, diner in after {
    rival_meals = before[seat].seen.rival_meals + rivals_on_last_bite(after, seat)
    diner.seen.rival_meals == (if diner.is_hungry() { rival_meals } else { 0 })
      and counts_courtesies(after, seat, before[seat].seen, diner.seen)
  }
}

spec fn keeps_deadlocks(before: [Diner], after: [Diner]) -> Bool {
  every circle: List<Size> {
    if is_deadlock(before, circle) { is_deadlock(after, circle) }
  }
}

spec fn only_ends_wait(before: Diner, after: Diner) -> Bool {
  after.meals == before.meals
    and after.longest_wait == before.longest_wait
    and (after.activity is :eating(_)
      or (after.wait == before.wait and after.seen == before.seen and not before.is_eating()))
}

spec fn only_sightings_differ(before: [Diner], after: [Diner]) -> Bool {
  after.size == before.size
    and every seat, diner in after { diner == Diner { ..before[seat], seen: diner.seen } }
}

// So it makes no difference whose sightings are brought up to date first.
proof fn courtesies_ignore_sightings(a: [Diner], b: [Diner]) {
  require only_sightings_differ(a, b)
  claim every seat in 0..a.size {
    every after: Sightings {
      counts_courtesies(a, seat, a[seat].seen, after)
        == counts_courtesies(b, seat, a[seat].seen, after)
    }
  }

  same_waits_same_lines(a, b)
}
