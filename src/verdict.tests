import ./diner { Appetite, Diner }
import ./dinner { Dinner }
import ./evening { AnyEvening }
import ./helpers {
  AnyGuests, AnyTable, ForkNumber, all_is_well, dancing_pair, frozen_pair, guest, guests_from,
  in_lockstep, meals, ring, run, starving_trio,
}
import ./manners { Manners }
import ./onlooker { Onlooker, rivals_of }
import ./player { Player }
import ./seating
import ./utensil { Utensil, fork }

test "a frozen circle is a deadlock and nothing else" {
  var dinner = in_lockstep(ring(5, :left_first))
  run(edit dinner, 100)
  expect Verdict(dinner.diners) == Verdict { ..all_is_well, deadlocks: [[0, 1, 2, 3, 4]] }
}

test "polite diners in lockstep are in a livelock from their third retreat on" {
  var dinner = in_lockstep(ring(5, :backs_off))
  run(edit dinner, 11)
  expect Verdict(dinner.diners) == all_is_well
  for _ in 0..100 {
    dinner.tick()
    expect Verdict(dinner.diners) == Verdict { ..all_is_well, livelocks: [[0, 1, 2, 3, 4]] }
  }
}

test "a stubborn diner is in a livelock if two polite ones keep picking up their fork" {
  var dinner = in_lockstep([
    guest([2, 1, 3], :backs_off),
    guest([1, 4, 3], :backs_off, :greedy),
    guest([3, 1], :left_first, :light),
    guest([2, 3], :backs_off),
  ])

  run(edit dinner, 150)
  expect Verdict(dinner.diners) == Verdict { ..all_is_well, livelocks: [[1, 2]] }
}

test "a livelock isn't hidden by a rival who eats with something that it never gets to" {
  var dinner = in_lockstep([
    guest([1, 2, 3], :backs_off),
    guest([2, 1], :backs_off),
    guest([3], :left_first, each(Appetite.all)),
  ])

  run(edit dinner, 11)
  for _ in 0..100 {
    dinner.tick()
    expect Verdict(dinner.diners) == Verdict { ..all_is_well, livelocks: [[0, 1]] }
  }
}

type Dance = pair | ring | one_stubborn | three_stubborn

// In lockstep, none of them ever holds all of their forks.
fn Dance.dancers(self) -> List<Diner> {
  match self {
    :pair => dancing_pair()
    :ring => ring(5, :backs_off)
    :one_stubborn => [guest([1, 2, 3], :backs_off), guest([1, 2, 4], :backs_off), guest([3, 2, 1])]
    :three_stubborn => [
      guest([5, 1]),
      guest([3, 2, 4], :backs_off),
      guest([1, 2, 4]),
      guest([3, 5], :backs_off),
      guest([4, 3]),
    ]
  }
}

test "a dance that never ends stays announced, whatever goes on at the rest of the table" (
  dance: Dance,
  others: AnyGuests,
  last_needs: [ForkNumber?; 5],
) {
  // The others have forks of their own, which a dancer may need too, after all of the rest.
  var guests = dance.dancers()
  for seat, edit dancer in guests {
    if last_needs[seat] is some(number) { dancer.needs.push(fork(10 + number)) }
  }

  for other in guests_from(others) {
    guests.push(Diner { ..other, needs: other.needs.map(utensil => fork(10 + utensil.number)) })
  }

  var alone = in_lockstep(dance.dancers()), dinner = in_lockstep(guests)
  run(edit alone, 30)
  run(edit dinner, 30)
  for _ in 0..60 {
    alone.tick()
    dinner.tick()
    expected = Verdict(alone.diners).livelocks
    expect not expected.is_empty() and alone.diners.all(diner => diner.meals == 0)

    verdict = Verdict(dinner.diners)
    expect verdict.livelocks.filter(circle => circle[0] < alone.diners.size) == expected
  }
}

test "backing off for a random time ends the dance" {
  var dinner = in_lockstep(ring(5, :rolls_dice))
  for _ in 0..500 {
    dinner.tick()
    expect Verdict(dinner.diners).livelocks.is_empty()
  }

  expect dinner.diners.all(diner => diner.meals > 0)
}

test "backing off from a frozen circle isn't a livelock" {
  var dinner = in_lockstep(frozen_pair() + [guest([3, 1], :backs_off)])
  run(edit dinner, 100)
  expect Verdict(dinner.diners) == Verdict { ..all_is_well, deadlocks: [[0, 1]] }
}

test "two who take turns at backing off from a frozen circle aren't in a livelock" {
  var dinner = in_lockstep(frozen_pair() + List.filled(2, guest([3, 1], :backs_off)))
  run(edit dinner, 2)
  for _ in 0..100 {
    dinner.tick()
    expect Verdict(dinner.diners) == Verdict { ..all_is_well, deadlocks: [[0, 1]] }
  }
}

// Two greedy eaters take turns with one fork, or else freeze. Behind them is a line of stubborn
// diners, and two polite ones keep backing off from the last of those, who holds fork 2.
fn behind_a_line(length: Size, is_frozen: Bool = false) -> Dinner {
  head = length + 2
  var guests: List<Diner> = if is_frozen {
    frozen_pair(first: head)
  } else {
    List.filled(2, guest([head], :left_first, :greedy))
  }

  for held in reverse 2..head { guests.push(guest([held, held + 1])) }
  guests += List.filled(2, guest([1, 2], :backs_off))
  in_lockstep(guests)
}

test "backing off from the second in a line behind a meal is never shown as a livelock" {
  var player = Player.at_table(behind_a_line(2), " ")
  for _ in 0..100 {
    player.press(".")
    expect not player.sees("LIVELOCK")
  }

  expect player.meals()[..2] == [5, 5]
  expect player.sees("tick 100 ") and player.sees("STARVATION  Cicero\n")
}

test "nor is it a livelock however long the line is, behind a meal or a deadlock" {
  var dinner = behind_a_line(each(1..=12), is_frozen: each(false, true))
  for _ in 0..100 {
    dinner.tick()
    expect Verdict(dinner.diners).livelocks.is_empty()
  }
}

test "a diner starves once their two rivals have finished six meals" {
  var dinner = in_lockstep(starving_trio())

  for _ in 0..100 {
    dinner.tick()

    // A meal is seen to finish on its last bite, a tick before it's counted.
    finished = dinner.diners.sum(diner => diner.meals)
      + dinner.diners.count(diner => diner.activity is :eating(1))
    expected: List<Size> = if finished >= 6 { [2] } else { [] }
    expect Verdict(dinner.diners) == Verdict { ..all_is_well, starving: expected }
  }

  expect meals(dinner) == [9, 8, 0]
}

test "nothing goes wrong if everyone asks the waiter" (drawn: AnyTable) {
  var dinner = drawn.dinner(everyone: :asks_waiter)
  for _ in 0..150 {
    dinner.tick()
    expect Verdict(dinner.diners) == all_is_well
  }

  expect dinner.diners.all(diner => diner.meals > 0)
}

test "a long famine always has a name, and only the hungry are named" (
  drawn: AnyTable,
  everyone: Manners?,
) {
  var dinner = drawn.dinner(everyone)
  for _ in 0..120 {
    dinner.tick()
    verdict = Verdict(dinner.diners)
    in_circles = (verdict.deadlocks + verdict.livelocks).flat_map(circle => circle)
    expect (in_circles + verdict.starving).all(seat => dinner.diners[seat].is_hungry())
    if dinner.diners.map(diner => diner.wait).min() is some(shortest) and shortest >= 50 {
      expect not in_circles.is_empty()
    }
  }
}

test "only the hungry are named, each just once, however the table changes" (evening: AnyEvening) {
  evening.play((_, _, diners) => {
    verdict = Verdict(diners)
    in_circles = (verdict.deadlocks + verdict.livelocks).flat_map(circle => circle)
    named = in_circles + verdict.starving
    expect named.all(seat => diners[seat].is_hungry()) and Set.of(named).size == named.size
  })
}

fn company(diners: [Diner]) -> List<(Text, Manners, List<Utensil>)> {
  diners.map(diner => (copy diner.name, diner.manners, copy diner.needs))
}

fn hands(diners: [Diner]) -> List<List<Utensil>> { diners.map(diner => copy diner.held) }

test "each polite diner in a livelock has backed off three times at this very table" (
  evening: AnyEvening,
) {
  // By name, since the table last changed or anything was snatched, and since they ate or a rival's
  // meal was in their way.
  var retreats = Map<Text, Int>()
  evening.play((before, step, diners) => {
    if company(diners) != company(before) or step is :change(:restart) { retreats.clear() }
    if step is :change(:snatch(_)) and hands(diners) != hands(before) { retreats.clear() }
    eaten_with = diners.filter(diner => diner.is_eating()).flat_map(diner => diner.needs)
    for diner in diners {
      if step is :tick and diner.activity is :yielding { retreats.increment(diner.name) }
      is_behind_a_meal = diner.needs.first_where(utensil => not diner.held.has(utensil))
          is some(next)
        and eaten_with.has(next)
      if diner.is_eating() or is_behind_a_meal { retreats[diner.name] = 0 }
    }

    for circle in Verdict(diners).livelocks {
      polite = circle.filter(seat => diners[seat].manners is :backs_off | :rolls_dice)
      expect not polite.is_empty()
      expect polite.all(seat => (retreats.get(diners[seat].name) else 0) >= 3)
    }
  })
}

fn never_lets_go(diner: Diner) -> Bool { diner.manners is :left_first | :right_first | :by_number }

// Returns the utensils that nobody's courtesy could free. Whoever holds one is eating, or is
// stubborn and waiting for another of them.
fn beyond_courtesy(diners: [Diner]) -> List<Utensil> {
  var keepers = diners.filter(diner => diner.is_eating() or never_lets_go(diner))
  loop {
    kept = keepers.flat_map(diner => diner.held)
    size = keepers.size
    keepers.retain(diner => {
      diner.is_eating() or (diner.next_utensil() is some(next) and kept.has(next))
    })

    if keepers.size == size { return kept }
  }
}

test "courtesy is never blamed for a wait that a deadlock or a meal is causing" (
  others: AnyGuests,
  everyone: Manners?,
) {
  // The first two freeze at once, or else take turns to eat, with a fork that the others may need.
  first_two = [guest([1, 7]), guest(if each(true, false) { [7, 1] } else { [1, 7] })]
  var dinner = in_lockstep(first_two + guests_from(others, everyone))

  // How many times running each has backed off from something that courtesy could have freed.
  var retreats = List.filled(dinner.diners.size, 0)
  for _ in 0..80 {
    dinner.tick()
    kept = beyond_courtesy(dinner.diners)
    for seat, diner in dinner.diners {
      if diner.activity is :yielding and diner.next_utensil() is some(wanted) {
        retreats[seat] = if kept.has(wanted) { 0 } else { retreats[seat] + 1 }
        expect (diner.seen.courtesies == 0) == kept.has(wanted)
      }
    }

    for circle in Verdict(dinner.diners).livelocks {
      expect circle.all(seat => never_lets_go(dinner.diners[seat]) or retreats[seat] >= 3)
    }
  }
}

test "a livelock that a meal has cut into lingers until a dancer next backs off" {
  var dinner = in_lockstep([
    guest([4], :backs_off, :greedy),
    guest([3, 1], :backs_off, :greedy),
    guest([1, 3], :backs_off, :greedy),
    guest([6], :left_first, :greedy),
    guest([4, 3, 6]),
  ])

  // While the dancers pause, the last diner takes fork 3, and waits behind the meal with fork 6.
  run(edit dinner, 12)
  for _ in 0..2 {
    dinner.tick()
    expect beyond_courtesy(dinner.diners).has(fork(3))
    expect Verdict(dinner.diners).livelocks == [[1, 2]]
  }

  dinner.tick()
  expect dinner.diners[1].activity is :yielding and Verdict(dinner.diners) == all_is_well
}

test "a livelock may first appear after a meal has cut in, and goes when that dancer backs off" {
  var dinner = in_lockstep([
    guest([3, 5, 1, 4], :backs_off, :greedy),
    guest([6, 4], :left_first, :light),
    guest([5, 2, 6], :left_first, :greedy),
    guest([3, 6, 4, 2], :backs_off, :light),
    guest([6, 1, 2], :backs_off, :light),
  ])

  // The first dancer will want fork 5, which is held behind a meal, when the other backs off again.
  run(edit dinner, 23)
  expect Verdict(dinner.diners) == all_is_well
  dinner.tick()
  expect beyond_courtesy(dinner.diners).has(fork(5)) and dinner.diners[3].activity is :yielding
  expect Verdict(dinner.diners).livelocks == [[0, 3]]

  dinner.tick()
  expect dinner.diners[0].activity is :yielding and Verdict(dinner.diners) == all_is_well
}

test "a dance that ends by itself can be announced for many ticks, again and again" {
  needs: List<List<Int>> = [
    [1, 6, 4],
    [7, 5, 3],
    [6, 1, 2, 5],
    [7, 3, 2, 5],
    [3, 4, 5, 6],
    [2, 4, 3],
  ]
  var dinner = in_lockstep(needs.map(forks => guest(forks, :backs_off))), announced = 0
  for _ in 0..1000 {
    dinner.tick()
    if Verdict(dinner.diners).has(:livelock) { announced += 1 }
  }

  expect announced == 293 and meals(dinner) == [27, 25, 9, 26, 26, 10]
}

// This is what the help page says that starvation means.
test "a starving diner has waited through three meals for each of their present rivals" (
  evening: AnyEvening,
) {
  var onlooker = Onlooker()
  evening.play((before, step, diners) => {
    onlooker.watch(before, step, diners)
    for seat in Verdict(diners).starving {
      rivals = rivals_of(diners, diners[seat]).map(rival => copy rival.name)
      meals = onlooker.record_of(diners[seat]).overtaken_by.count(name => rivals.has(name))
      expect meals >= 3 * rivals.size > 0
    }
  })
}

test "someone whose only rival goes isn't starving" {
  var dinner = in_lockstep([guest([1]), guest([1])])
  run(edit dinner, 7)
  expect dinner.diners[0].is_on_last_bite()
  match each(0..4) {
    0 => dinner.dismiss(0)
    1 => dinner.set_needs(0, [fork(2)])
    2 => dinner.set_needs(1, [fork(2)])
    else => dinner.set_needs(1, [])
  }

  expect Verdict(dinner.diners) == all_is_well
}

test "the last in a fair line doesn't starve because those who have eaten go" {
  var dinner = in_lockstep(List.filled(5, guest([1], :asks_waiter)))
  run(edit dinner, 19)
  expect meals(dinner) == [1, 1, 1, 0, 0]
  for _ in 0..3 { dinner.dismiss(0) }
  expect Verdict(dinner.diners) == all_is_well
}

test "starvation is announced just when an onlooker would" (evening: AnyEvening) {
  var onlooker = Onlooker()
  evening.play((before, step, diners) => {
    onlooker.watch(before, step, diners)
    verdict = Verdict(diners)
    in_circles = (verdict.deadlocks + verdict.livelocks).flat_map(circle => circle)
    for seat, diner in diners {
      record = onlooker.record_of(diner)
      is_overdue =
        record.overtaken_by.size - record.forgiven >= 3 * rivals_of(diners, diner).size > 0
      expect verdict.starving.has(seat) == (is_overdue and not in_circles.has(seat))
    }
  })
}

test "someone goes on starving through a change that takes away none of their rivals" {
  var dinner = in_lockstep(starving_trio() + [guest([4])])

  // This is long enough for nine meals, which is the allowance once a third rival has come.
  run(edit dinner, 60)
  match each(0..5) {
    0 => seating.remove_diner(edit dinner, 3)
    1 => seating.add_diner(edit dinner, after: 2)
    2 => dinner.set_needs(1, [fork(2)])
    3 => dinner.set_needs(2, [fork(1), fork(3)])
    else => dinner.teach(2, :asks_waiter)
  }

  expect Verdict(dinner.diners) == Verdict { ..all_is_well, starving: [2] }
}
