import ./helpers { guest, in_lockstep, run }
import ./player { Player, down, escape }
import ./seating

test "each kind of trouble is announced by its own name, and no other" {
  circle = "Arendt → Bacon → Cicero → Diotima → Erasmus → Arendt"
  (lesson, expected) = each(
    ("1", "DEADLOCK  {circle}"),
    ("2", "LIVELOCK  {circle}"),
    ("3", "STARVATION  Erasmus"),
    ("6", "DINING  1 eating"),
  )

  player = Player(lesson + ".".repeat(80))
  expect player.sees(expected)
  expect ["DEADLOCK", "LIVELOCK", "STARVATION", "DINING"].count(word => player.sees(word)) == 1
}

test "one kind of trouble doesn't hide another" {
  var dinner =
    in_lockstep([guest([1, 2]), guest([2, 1]), guest([3, 4], :back_off), guest([4, 3], :back_off)])
  run(edit dinner, 20)
  shown = notices(dinner.diners, Verdict(dinner.diners))
  expect shown.map(notice => notice.title) == ["DEADLOCK", "LIVELOCK"]
}

test "the banner has a line for each kind of trouble, and names everyone who's starving" {
  diners = seating.round_table(6, :wait)
  verdict = Verdict { deadlocks: [[0, 1]], livelocks: [[2, 3]], starving: [4, 5] }
  var session = ui.Session.new((80, 3))
  frame =
    session.render((edit provider) => with ui.View = edit provider { announce(diners, verdict) })
  text = frame.text()
  expect text.lines() == [
    "  DEADLOCK  Arendt → Bacon → Arendt",
    "  LIVELOCK  Cicero → Diotima → Cicero",
    "  STARVATION  Erasmus, Foot",
  ]
}

test "the banner names every frozen circle" {
  var guests = [guest([1, 2]), guest([3, 4]), guest([2, 1]), guest([4, 3])]
  for seat, name in ["Foot", "Kant", "Mill", "Vico"] { guests[seat].name = name }
  var dinner = in_lockstep(guests)
  run(edit dinner, 3)
  expect notices(dinner.diners, Verdict(dinner.diners)) is [only]
    and only.who == "Foot → Mill → Foot, and Kant → Vico → Kant"
}

test "the livelock banner goes at once if someone comes, goes, or gets other manners or needs" {
  // The dance has four steps, and the change may come at any of them.
  var player = Player("2" + ".".repeat(each(20..24)) + down.repeat(each(0, 4)))
  expect player.sees("LIVELOCK")
  player.press(each("a", "x", "m{down}\r", "m{down}e", "u ", "uk"))
  player.press(escape)
  expect player.sees("DINING") and not player.sees("LIVELOCK")
}

test "the livelock banner stays through a change that leaves manners and needs as they were" {
  var player = Player("2" + ".".repeat(20))
  player.press(each("g", "p", "m\r", "me"))
  expect player.sees("LIVELOCK  Arendt → Bacon → Cicero → Diotima → Erasmus → Arendt")
}

test "a livelock that a change didn't cure is announced again after three more retreats" {
  // Everyone is about to try again, and Arendt's new knife comes after both forks.
  var player = Player("2" + ".".repeat(22) + "uk")
  player.press(escape)
  player.press(".".repeat(9))
  expect not player.sees("LIVELOCK")
  player.press(".")
  expect player.sees("LIVELOCK  Arendt → Bacon → Cicero → Diotima → Erasmus → Arendt")
}

test "a livelock comes back under the right names after the seats have shifted" {
  var dinner = in_lockstep([
    guest([3]),
    Diner { ..guest([1, 2], :back_off), name: "Kant" },
    Diner { ..guest([2, 1], :back_off), name: "Mill" },
  ])

  run(edit dinner, 20)
  if each(true, false) { dinner.welcome(0, guest([4])) } else { dinner.dismiss(0) }
  expect Verdict(dinner.diners).livelocks.is_empty()
  run(edit dinner, 12)
  expect notices(dinner.diners, Verdict(dinner.diners)) is [only]
    and only.title == "LIVELOCK"
    and only.who == "Kant → Mill → Kant"
}

test "the selected diner is described" {
  player = Player("...{down}")
  expect player.sees("Bacon · left first · normal eater · needs Ψ2 Ψ3 · waits for Cicero")
}
