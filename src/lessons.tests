import ./dinner { Dinner }
import ./helpers { all_is_well, run }
import ./player { Player }
import ./verdict { Verdict }

fn after(lesson: Lesson, ticks: Size) -> Dinner {
  var dinner = lesson.dinner()
  run(edit dinner, ticks)
  dinner
}

test "the first three lessons each show one way to go hungry for ever" {
  (lesson, expected, fed) = each(
    (Lesson.deadlock, Verdict { ..all_is_well, deadlocks: [[0, 1, 2, 3, 4]] }, 0),
    (Lesson.livelock, Verdict { ..all_is_well, livelocks: [[0, 1, 2, 3, 4]] }, 0),
    (Lesson.starvation, Verdict { ..all_is_well, starving: [4] }, 4),
  )

  dinner = after(lesson, each(70, 2000))
  expect Verdict(dinner.diners) == expected
  expect dinner.diners.count(diner => diner.meals > 0) == fed
}

test "each cure keeps everyone fed, and its hint warns of starvation just if any is shown" {
  lesson = each(Lesson.odd_one_out, Lesson.dice, Lesson.waiter, Lesson.spoon)
  var dinner = lesson.dinner(), has_starved = false
  for _ in 0..1000 {
    dinner.tick()
    verdict = Verdict(dinner.diners)
    expect verdict.deadlocks.is_empty() and verdict.livelocks.is_empty()
    if not verdict.starving.is_empty() { has_starved = true }
  }

  expect dinner.diners.all(diner => diner.meals >= 30)
  expect has_starved == lesson.hint().contains("can starve")
}

test "with one spoon, they eat one at a time" {
  var dinner = Lesson.spoon.dinner()
  for _ in 0..200 {
    dinner.tick()
    expect dinner.diners.count(diner => diner.is_eating()) <= 1
  }
}

test "the last lesson goes well for a while, and then freezes" {
  expect Verdict(after(:bad_luck, 300).diners) == all_is_well
  expect Verdict(after(:bad_luck, 400).diners).deadlocks == [[0, 1, 2]]
}

test "lesson 5 warns that someone can starve, as Bacon does at tick 73" {
  var player = Player(" 5")
  expect player.sees(
    "Random pauses break up the dance of lesson 2, but an unlucky diner can starve.\n"
  )
  for _ in 0..73 {
    expect not player.sees("STARVATION")
    player.press(".")
  }

  expect player.sees("tick 73 ") and player.sees("STARVATION  Bacon\n")
}
