import ./utensil { fork }

fn guest(forks: [Int]) -> Diner {
  Diner { name: "Guest", needs: forks.map(number => fork(number)) }
}

fn Dinner.run(edit self, ticks: Size) {
  for _ in 0..ticks { @tick() }
}

test "a diner picks up one fork in each tick, and the meal counts once it's over" {
  var dinner = Dinner([guest([1, 2])])
  dinner.run(3)
  expect dinner.diners[0].held == [fork(1)] and dinner.diners[0].is_hungry()
  dinner.run(1)
  expect dinner.diners[0].held == [fork(1), fork(2)] and dinner.diners[0].is_eating()
  dinner.run(4)
  expect dinner.diners[0].meals == 0
  dinner.run(1)
  expect dinner.diners[0].meals == 1 and dinner.diners[0].held.is_empty()
}

test "the earlier seat wins a tie, and the other waits for the whole meal" {
  var dinner = Dinner([guest([1]), guest([1])])
  dinner.run(6)
  expect dinner.diners[0].is_eating() and dinner.diners[1].longest_wait == 3
  dinner.run(2)
  expect dinner.diners[1].is_eating()
  expect dinner.diners.map(diner => (diner.wait, diner.longest_wait)) == [(0, 0), (0, 5)]
}

test "someone who needs nothing eats with their fingers" {
  var dinner = Dinner([guest([])])
  dinner.run(8)
  expect dinner.diners[0].meals == 1
}
