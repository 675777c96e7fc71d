import ./evening { AnyEvening }
import ./helpers { AnyTable, frozen_pair, guest, in_lockstep, ring, run }
import ./manners { Manners }
import ./utensil { Utensil }

test "five diners who each keep their left fork form one circle" {
  var dinner = in_lockstep(ring(5, :left_first))
  run(edit dinner, 2)
  expect deadlocks(dinner.diners).is_empty()
  run(edit dinner, 1)
  expect deadlocks(dinner.diners) == [[0, 1, 2, 3, 4]]
  expect blockers(dinner.diners, 4) == [0]
}

test "two circles are both found, and someone who's stuck behind one isn't in it" {
  var dinner =
    in_lockstep([guest([1, 2]), guest([3, 4]), guest([2, 1]), guest([4, 3]), guest([5, 1])])
  run(edit dinner, 5)
  expect deadlocks(dinner.diners) == [[0, 2], [1, 3]]
  expect blockers(dinner.diners, 4) == [0]
}

test "a circle of arrows isn't a deadlock if one diner is willing to let go" {
  var guests = ring(5, :left_first)
  guests[2].manners = each(Manners.backs_off, Manners.rolls_dice)
  var dinner = in_lockstep(guests)
  run(edit dinner, 3)
  for seat in 0..5 { expect blockers(dinner.diners, seat) == [(seat + 1) % 5] }
  expect deadlocks(dinner.diners).is_empty()
}

test "someone who takes all or none waits for every holder, and a customer for the line too" {
  var dinner =
    in_lockstep([guest([1]), guest([2]), guest([1, 2, 3], :asks_waiter), guest([3], :asks_waiter)])
  run(edit dinner, 3)
  expect blockers(dinner.diners, 2) == [0, 1] and blockers(dinner.diners, 3) == [2]
}

test "taking utensils in numbered order never deadlocks" (drawn: AnyTable) {
  var dinner = drawn.dinner(everyone: :by_number)
  for _ in 0..40 {
    dinner.tick()
    expect deadlocks(dinner.diners).is_empty()
  }
}

// The model's idea of "waiting for the next and unwilling to let go".
fn will_wait_for(diner: Diner, other: Diner) -> Bool {
  in_order = match diner.manners {
    :left_first => diner.needs
    :right_first => diner.needs.reversed()
    :by_number => diner.needs.sorted_by(utensil => utensil.number)
    else => return false
  }

  diner.activity is :reaching
    and in_order.first_where(utensil => not diner.held.has(utensil)) is some(wanted)
    and other.held.has(wanted)
}

// A diner is in a circle if a chain of waits leads back to them.
fn seats_in_circles(diners: [Diner]) -> List<Size> {
  var leads_to = diners.map(diner => diners.map(other => will_wait_for(diner, other)))
  for through in 0..diners.size {
    for from in 0..diners.size {
      for to in 0..diners.size {
        if leads_to[from][through] and leads_to[through][to] { leads_to[from][to] = true }
      }
    }
  }

  seats: List<Size> = List.filled_by(diners.size, seat => seat)
  seats.filter(seat => leads_to[seat][seat])
}

test "every circle is announced, and just once" (drawn: AnyTable, everyone: Manners?) {
  var dinner = drawn.dinner(everyone)
  for _ in 0..30 {
    dinner.tick()
    announced = deadlocks(dinner.diners).flat_map(circle => circle)
    expect announced.sorted() == seats_in_circles(dinner.diners)
  }
}

test "whoever spends a whole tick reaching in vain has an arrow" (drawn: AnyTable) {
  var dinner = drawn.dinner()
  for _ in 0..30 {
    before = copy dinner.diners
    dinner.tick()
    for seat, diner in dinner.diners {
      if diner.activity is :reaching and diner.held == before[seat].held {
        expect not blockers(dinner.diners, seat).is_empty()
      }
    }
  }
}

test "every circle is announced, and just once, however the table changes" (evening: AnyEvening) {
  evening.play((_, _, diners) => {
    announced = deadlocks(diners).flat_map(circle => circle)
    expect announced.sorted() == seats_in_circles(diners)
  })
}

// The model's idea of whom a diner waits for.
fn expected_arrows(diners: [Diner], seat: Size) -> List<Size> {
  diner = diners[seat]
  if diner.activity is :thinking(_) | :pausing(_) | :eating(_) { return [] }
  lacking = diner.needs.filter(utensil => not diner.held.has(utensil))
  if lacking.is_empty() { return [] }
  wanted: List<Utensil> = match diner.manners {
    :left_first | :backs_off | :rolls_dice => [lacking[0]]
    :right_first => [lacking.reversed()[0]]
    :by_number => [lacking.sorted_by(utensil => utensil.number)[0]]
    :all_or_none | :asks_waiter => diner.needs
  }

  seats: List<Size> = List.filled_by(diners.size, other => other)
  customers = seats.filter(
    other => diners[other].manners is :asks_waiter and diners[other].activity is :reaching
  )
  line = customers.sorted_by(other => -diners[other].wait)
  ahead = line[..line.find(seat) else 0]
  seats.filter(other => wanted.any(utensil => {
    diners[other].held.has(utensil) or (ahead.has(other) and diners[other].needs.has(utensil))
  }))
}

test "the arrows are the model's, however the table changes" (evening: AnyEvening) {
  evening.play((_, _, diners) => {
    for seat in 0..diners.size {
      expect blockers(diners, seat) == expected_arrows(diners, seat)
    }
  })
}

test "a circle is still announced, by its new seats, when someone outside it comes or goes" {
  var dinner = in_lockstep([guest([3])] + frozen_pair())
  run(edit dinner, 3)
  dinner.welcome(2, guest([1]))
  expect deadlocks(dinner.diners) == [[1, 3]] and blockers(dinner.diners, 1) == [3]
  dinner.dismiss(0)
  expect deadlocks(dinner.diners) == [[0, 2]] and blockers(dinner.diners, 0) == [2]
}
