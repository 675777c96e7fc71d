import ./diner { holder }
import ./helpers { AnyTable, all_is_well, guest, in_lockstep, ring, run }
import ./manners { Manners }
import ./timing { Pace }
import ./utensil { fork }
import ./waiting

test "a diner picks up one fork in each tick, and the meal counts once it's over" {
  var dinner = in_lockstep([guest([1, 2])])
  run(edit dinner, 3)
  expect dinner.diners[0].held == [fork(1)] and dinner.diners[0].is_hungry()
  run(edit dinner, 1)
  expect dinner.diners[0].held == [fork(1), fork(2)] and dinner.diners[0].is_eating()
  run(edit dinner, 4)
  expect dinner.diners[0].meals == 0
  run(edit dinner, 1)
  expect dinner.diners[0].meals == 1 and dinner.diners[0].held.is_empty()
}

test "the earlier seat wins a tie, and the other waits for the whole meal" {
  var dinner = in_lockstep([guest([1]), guest([1])])
  run(edit dinner, 6)
  expect dinner.diners[0].is_eating() and dinner.diners[1].longest_wait == 3
  run(edit dinner, 2)
  expect dinner.diners[1].is_eating()
  expect dinner.diners.map(diner => (diner.wait, diner.longest_wait)) == [(0, 0), (0, 5)]
}

test "someone who needs nothing eats with their fingers" {
  var dinner = in_lockstep([guest([])])
  run(edit dinner, 8)
  expect dinner.diners[0].meals == 1
}

test "manners decide what's picked up first" {
  (manners, first) =
    each((Manners.wait, 2), (Manners.reversed, 3), (Manners.ordered, 1), (Manners.back_off, 2))
  var dinner = in_lockstep([guest([2, 1, 3], manners)])
  run(edit dinner, 3)
  expect dinner.diners[0].held == [fork(first)]
}

test "a polite diner says after you, puts everything down, pauses and tries again" {
  var dinner = in_lockstep([guest([2]), guest([1, 2], :back_off)])
  run(edit dinner, 4)
  expect dinner.diners[1].activity is :yielding and dinner.diners[1].held == [fork(1)]
  run(edit dinner, 1)
  expect dinner.diners[1].activity is :pausing(2) and dinner.diners[1].held.is_empty()
  run(edit dinner, 2)
  expect dinner.diners[1].held == [fork(1)] and dinner.diners[1].wait == 4
}

test "all or none lets a later diner jump the line, and the waiter doesn't" {
  (manners, jumps) = each((Manners.all_or_none, true), (Manners.waiter, false))
  var dinner = in_lockstep([
    guest([1], manners),
    guest([2, 1], manners),
    guest([2], manners),
    guest([3], manners),
  ])
  run(edit dinner, 3)
  expect dinner.diners.map(diner => diner.is_eating()) == [true, false, jumps, true]
  expect dinner.diners[1].held.is_empty()
}

test "the waiter feeds a round table one diner at a time, but only in lockstep" {
  pace = each(Pace.all)
  var dinner = Dinner(ring(20, :waiter), Timing(pace, seed: 1)), most_at_once = 0
  for _ in 0..1000 {
    dinner.tick()
    most_at_once = max(most_at_once, dinner.diners.count(diner => diner.is_eating()))
  }

  expect if pace is :lockstep { most_at_once == 1 } else { most_at_once > 1 }
}

test "at a natural pace, either diner may win a tie" {
  var winners = Set<Size?>()
  for seed in 0..20 {
    // They sit down in lockstep, so that they get hungry together.
    var dinner = Dinner([guest([1]), guest([1])], Timing(:lockstep, u64(seed)))
    dinner.timing.pace = :natural
    run(edit dinner, 3)
    winners.add(holder(dinner.diners, fork(1)))
  }

  expect winners.size == 2 and winners.has(0) and winners.has(1)
}

test "a meal doesn't count if something more becomes required in the middle of it" {
  var dinner = in_lockstep([guest([1]), guest([2], :wait, :greedy)])
  run(edit dinner, 7)
  expect dinner.diners[0].is_on_last_bite()
  dinner.set_needs(0, [fork(1), fork(2)])
  run(edit dinner, 3)
  expect dinner.diners[0].meals == 0 and dinner.diners[0].is_hungry()
}

test "a diner snatches what their manners reach for, and eats at their next turn" {
  (manners, snatched) = each((Manners.wait, 2), (Manners.reversed, 3), (Manners.ordered, 1))
  var dinner = in_lockstep([guest([1, 4]), guest([2, 4]), guest([3, 4]), guest([4])])
  dinner.welcome(4, guest([2, 1, 3], manners))
  run(edit dinner, 3)
  expect dinner.snatch(4) and dinner.diners[4].held == [fork(snatched)]

  expect dinner.snatch(4) and dinner.snatch(4) and not dinner.snatch(4)
  expect dinner.diners[4].is_hungry() and dinner.ticks == 3
  dinner.tick()
  expect dinner.diners[4].is_eating()
}

test "nothing is snatched from a diner who's eating, and their meal counts" {
  var dinner = in_lockstep([guest([1], each(Manners.all)), guest([1])])
  run(edit dinner, 3)
  for _ in 0..5 {
    before = copy dinner.diners
    expect waiting.blockers(before, 1) == [0] and not dinner.snatch(1) and dinner.diners == before
    dinner.tick()
  }

  expect dinner.diners[0].meals == 1
}

test "a snatch can freeze diners who all go by number" {
  var dinner = in_lockstep(List.filled(2, guest([1, 2, 3], :ordered)))
  run(edit dinner, 4)
  expect Verdict(dinner.diners) == all_is_well and dinner.snatch(1)
  expect dinner.diners.map(diner => copy diner.held) == [[fork(2)], [fork(1)]]
  expect Verdict(dinner.diners).deadlocks == [[0, 1]]
}

test "after a snatch elsewhere at the table, a livelock has to show itself again" {
  var dinner = in_lockstep(ring(2, :back_off) + [guest([3, 4]), guest([4, 3])])
  run(edit dinner, 12)
  expect Verdict(dinner.diners).livelocks == [[0, 1]] and dinner.snatch(2)

  // Their next three retreats take as long as the first three did.
  for _ in 0..12 {
    expect Verdict(dinner.diners).livelocks.is_empty()
    dinner.tick()
  }

  expect Verdict(dinner.diners).livelocks == [[0, 1]]
}

// The model of a snatch follows the diner's arrow. It returns none if there's nothing to snatch.
fn after_snatch(take diners: List<Diner>, seat: Size) -> List<Diner>? {
  snatcher = copy diners[seat]
  in_order = match snatcher.manners {
    :wait => snatcher.needs
    :reversed => snatcher.needs.reversed()
    :ordered => snatcher.needs.sorted_by(utensil => utensil.number)
    else => return none
  }

  [other] = waiting.blockers(diners, seat) else return none
  if diners[other].activity is :eating(_) { return none }
  utensil = try in_order.first_where(needed => diners[other].held.has(needed))
  diners[other].held = diners[other].held.filter(kept => kept != utensil)
  diners[seat].held += [utensil]
  for edit diner in diners {
    diner.seen = Sightings { rival_meals: diner.seen.rival_meals }
  }

  diners
}

fn next_rolls(take timing: Timing) -> List<Size> {
  timing.pace = :natural
  timing.turn_order(12)
}

test "every snatch is the model's, and takes no tick and no dice" (
  drawn: AnyTable,
  everyone: Manners?,
  snatchers: [u8; 40],
) {
  var dinner = drawn.dinner(everyone)
  for snatcher in snatchers {
    dinner.tick()

    // Everyone tries it on a copy, and dinner may go on from one of those.
    before = copy dinner
    for seat in 0..before.diners.size {
      var tried = copy before
      expected = after_snatch(before.diners, seat)
      expect tried.snatch(seat) == (expected is not none)
      expect tried.diners == (expected else before.diners)
      expect tried.ticks == before.ticks and next_rolls(tried.timing) == next_rolls(before.timing)
      if seat == snatcher % 8 { dinner = tried }
    }
  }
}
