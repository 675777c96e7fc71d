import ./helpers { guest, in_lockstep, run }
import ./player { Player, down }

test "each kind of trouble is announced by its own name, and no other" {
  circle = "Arendt → Bacon → Cicero → Diotima → Erasmus → Arendt"
  (lesson, expected) = each(
    ("1", "DEADLOCK  {circle}"),
    ("2", "LIVELOCK  {circle}"),
    ("3", "STARVATION  Erasmus"),
    ("6", "DINING  1 eating"),
  )

  player = Player(lesson + ".".repeat(80))
  expect player.sees(expected)
  expect ["DEADLOCK", "LIVELOCK", "STARVATION", "DINING"].count(word => player.sees(word)) == 1
}

test "one kind of trouble doesn't hide another" {
  var dinner =
    in_lockstep([guest([1, 2]), guest([2, 1]), guest([3, 4], :back_off), guest([4, 3], :back_off)])
  run(edit dinner, 20)
  shown = notices(dinner.diners, Verdict(dinner.diners))
  expect shown.map(notice => notice.title) == ["DEADLOCK", "LIVELOCK"]
}

test "the selected diner is described" {
  player = Player("...{down}")
  expect player.sees("Bacon · left first · normal eater · needs Ψ2 Ψ3 · waits for Cicero")
}
