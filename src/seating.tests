import ./helpers { guest, in_lockstep, run }
import ./lessons { Lesson }

fn needs(dinner: Dinner) -> List<List<Int>> {
  dinner.diners.map(diner => diner.needs.map(utensil => utensil.number))
}

test "a newcomer shares a fork with each neighbour, and leaving undoes that" {
  var dinner = in_lockstep(round_table(3, :asks_waiter))
  add_diner(edit dinner, after: 0)
  expect dinner.diners.map(diner => diner.name) == ["Arendt", "Diotima", "Bacon", "Cicero"]
  expect needs(dinner) == [[1, 2], [2, 4], [4, 3], [3, 1]]
    and dinner.diners[1].manners is :asks_waiter
  remove_diner(edit dinner, 1)
  expect needs(dinner) == [[1, 2], [2, 3], [3, 1]]
}

test "a newcomer between strangers brings two forks" {
  var dinner = in_lockstep([guest([1]), guest([2])])
  add_diner(edit dinner, after: 0)
  expect needs(dinner) == [[1, 3], [3, 4], [4, 2]]
}

test "a newcomer needs the spoon that everyone shares" {
  var dinner = Lesson.spoon.dinner()
  add_diner(edit dinner, after: 4)
  expect needs(dinner)[5] == [1, 7, 6] and needs(dinner)[0] == [7, 2, 6]
}

test "a round table stays round, whoever comes and goes" (changes: List<(Bool, u8)>) {
  var dinner = in_lockstep(round_table(2, :backs_off))
  for (arrives, place) in changes.first_items(40) {
    seat = place % dinner.diners.size
    if arrives or dinner.diners.size == 2 {
      add_diner(edit dinner, after: seat)
    } else {
      remove_diner(edit dinner, seat)
    }

    run(edit dinner, 2)
    forks = needs(dinner)
    for index, pair in forks {
      expect pair.size == 2 and pair[1] == forks[(index + 1) % forks.size][0]
    }

    expect utensils(dinner.diners).size == forks.size
    expect Set.of(dinner.diners.map(diner => diner.name)).size == forks.size
  }
}

test "the last diner keeps two forks, and shares them both with the next to come" {
  var dinner = in_lockstep(round_table(2, :left_first))
  remove_diner(edit dinner, 1)
  expect needs(dinner) == [[1, 2]]
  add_diner(edit dinner, after: 0)
  expect needs(dinner) == [[1, 2], [2, 1]]
}
