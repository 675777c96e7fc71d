import ./helpers { guest, in_lockstep, ring, run }
import ./manners { Manners }
import ./timing { Pace }
import ./utensil { fork }

test "a diner picks up one fork in each tick, and the meal counts once it's over" {
  var dinner = in_lockstep([guest([1, 2])])
  run(edit dinner, 3)
  expect dinner.diners[0].held == [fork(1)] and dinner.diners[0].is_hungry()
  run(edit dinner, 1)
  expect dinner.diners[0].held == [fork(1), fork(2)] and dinner.diners[0].is_eating()
  run(edit dinner, 4)
  expect dinner.diners[0].meals == 0
  run(edit dinner, 1)
  expect dinner.diners[0].meals == 1 and dinner.diners[0].held.is_empty()
}

test "the earlier seat wins a tie, and the other waits for the whole meal" {
  var dinner = in_lockstep([guest([1]), guest([1])])
  run(edit dinner, 6)
  expect dinner.diners[0].is_eating() and dinner.diners[1].longest_wait == 3
  run(edit dinner, 2)
  expect dinner.diners[1].is_eating()
  expect dinner.diners.map(diner => (diner.wait, diner.longest_wait)) == [(0, 0), (0, 5)]
}

test "someone who needs nothing eats with their fingers" {
  var dinner = in_lockstep([guest([])])
  run(edit dinner, 8)
  expect dinner.diners[0].meals == 1
}

test "manners decide what's picked up first" {
  (manners, first) = each(
    (Manners.left_first, 2),
    (Manners.right_first, 3),
    (Manners.by_number, 1),
    (Manners.backs_off, 2),
  )
  var dinner = in_lockstep([guest([2, 1, 3], manners)])
  run(edit dinner, 3)
  expect dinner.diners[0].held == [fork(first)]
}

test "a polite diner says after you, puts everything down, pauses and tries again" {
  var dinner = in_lockstep([guest([2]), guest([1, 2], :backs_off)])
  run(edit dinner, 4)
  expect dinner.diners[1].activity is :yielding and dinner.diners[1].held == [fork(1)]
  run(edit dinner, 1)
  expect dinner.diners[1].activity is :pausing(2) and dinner.diners[1].held.is_empty()
  run(edit dinner, 2)
  expect dinner.diners[1].held == [fork(1)] and dinner.diners[1].wait == 4
}

test "all or none lets a later diner jump the line, and the waiter doesn't" {
  (manners, jumps) = each((Manners.all_or_none, true), (Manners.asks_waiter, false))
  var dinner = in_lockstep([
    guest([1], manners),
    guest([2, 1], manners),
    guest([2], manners),
    guest([3], manners),
  ])
  run(edit dinner, 3)
  expect dinner.diners.map(diner => diner.is_eating()) == [true, false, jumps, true]
  expect dinner.diners[1].held.is_empty()
}

test "the waiter feeds a round table one diner at a time, but only in lockstep" {
  pace = each(Pace.all)
  var dinner = Dinner(ring(20, :asks_waiter), Timing(pace, seed: 1)), most_at_once = 0
  for _ in 0..1000 {
    dinner.tick()
    most_at_once = max(most_at_once, dinner.diners.count(diner => diner.is_eating()))
  }

  expect if pace is :lockstep { most_at_once == 1 } else { most_at_once > 1 }
}

test "at a natural pace, either diner may win a tie" {
  var winners = Set<Size?>()
  for seed in 0..20 {
    // They sit down in lockstep, so that they get hungry together.
    var dinner = Dinner([guest([1]), guest([1])], Timing(:lockstep, u64(seed)))
    dinner.timing.pace = :natural
    run(edit dinner, 3)
    winners.add(dinner.diners.find_where(diner => diner.held.has(fork(1))))
  }

  expect winners.size == 2 and winners.has(0) and winners.has(1)
}

test "a meal doesn't count if something more becomes required in the middle of it" {
  var dinner = in_lockstep([guest([1]), guest([2], :left_first, :greedy)])
  run(edit dinner, 7)
  expect dinner.diners[0].is_on_last_bite()
  dinner.set_needs(0, [fork(1), fork(2)])
  run(edit dinner, 3)
  expect dinner.diners[0].meals == 0 and dinner.diners[0].is_hungry()
}
