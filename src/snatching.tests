// Snatching, first by its rules and then as a student sees it.
import ./diner { Diner }
import ./helpers { AnyTable, all_is_well, dancing_pair, frozen_pair, guest, in_lockstep, run }
import ./lessons { Lesson }
import ./manners { Manners }
import ./player { Player, comparing, down, escape, lesson_at, up, usual_hint }
import ./timing { Timing }
import ./utensil { fork }
import ./verdict { Sightings, Verdict }
import ./waiting

test "a diner snatches what their manners reach for, and eats at their next turn" {
  (manners, snatched) =
    each((Manners.left_first, 2), (Manners.right_first, 3), (Manners.by_number, 1))
  var dinner = in_lockstep([guest([1, 4]), guest([2, 4]), guest([3, 4]), guest([4])])
  dinner.welcome(4, guest([2, 1, 3], manners))
  run(edit dinner, 3)
  expect dinner.snatch(4) and dinner.diners[4].held == [fork(snatched)]

  expect dinner.snatch(4) and dinner.snatch(4) and not dinner.snatch(4)
  expect dinner.diners[4].is_hungry() and dinner.ticks == 3
  dinner.tick()
  expect dinner.diners[4].is_eating()
}

test "nothing is snatched from a diner who's eating, and their meal counts" {
  var dinner = in_lockstep([guest([1], each(Manners.all)), guest([1])])
  run(edit dinner, 3)
  for _ in 0..5 {
    before = copy dinner.diners
    expect waiting.blockers(before, 1) == [0] and not dinner.snatch(1) and dinner.diners == before
    dinner.tick()
  }

  expect dinner.diners[0].meals == 1
}

test "a snatch can freeze diners who all go by number" {
  var dinner = in_lockstep(List.filled(2, guest([1, 2, 3], :by_number)))
  run(edit dinner, 4)
  expect Verdict(dinner.diners) == all_is_well and dinner.snatch(1)
  expect dinner.diners.map(diner => copy diner.held) == [[fork(2)], [fork(1)]]
  expect Verdict(dinner.diners).deadlocks == [[0, 1]]
}

test "after a snatch elsewhere at the table, a livelock has to show itself again" {
  var dinner = in_lockstep(dancing_pair() + frozen_pair(first: 3))
  run(edit dinner, 12)
  expect Verdict(dinner.diners).livelocks == [[0, 1]] and dinner.snatch(2)

  // Their next three retreats take as long as the first three did.
  for _ in 0..12 {
    expect Verdict(dinner.diners).livelocks.is_empty()
    dinner.tick()
  }

  expect Verdict(dinner.diners).livelocks == [[0, 1]]
}

// The model of a snatch follows the diner's arrow. It returns none if there's nothing to snatch.
fn after_snatch(take diners: List<Diner>, seat: Size) -> List<Diner>? {
  snatcher = copy diners[seat]
  in_order = match snatcher.manners {
    :left_first => snatcher.needs
    :right_first => snatcher.needs.reversed()
    :by_number => snatcher.needs.sorted_by(utensil => utensil.number)
    else => return none
  }

  [other] = waiting.blockers(diners, seat) else return none
  if diners[other].activity is :eating(_) { return none }
  utensil = try in_order.first_where(needed => diners[other].held.has(needed))
  diners[other].held = diners[other].held.filter(kept => kept != utensil)
  diners[seat].held += [utensil]
  for edit diner in diners {
    diner.seen = Sightings { rival_meals: diner.seen.rival_meals }
  }

  diners
}

fn next_rolls(take timing: Timing) -> List<Size> {
  timing.pace = :natural
  timing.turn_order(12)
}

test "every snatch is the model's, and takes no tick and no dice" (
  drawn: AnyTable,
  everyone: Manners?,
  snatchers: [u8; 40],
) {
  var dinner = drawn.dinner(everyone)
  for snatcher in snatchers {
    dinner.tick()

    // Everyone tries it on a copy, and dinner may go on from one of those.
    before = copy dinner
    for seat in 0..before.diners.size {
      var tried = copy before
      expected = after_snatch(before.diners, seat)
      expect tried.snatch(seat) == (expected is not none)
      expect tried.diners == (expected else before.diners)
      expect tried.ticks == before.ticks and next_rolls(tried.timing) == next_rolls(before.timing)
      if seat == snatcher % 8 { dinner = tried }
    }
  }
}

const all_five = "DEADLOCK  Arendt → Bacon → Cicero → Diotima → Erasmus → Arendt"

fn Player.holdings(self) -> List<Text> {
  @app.dinner.diners.map(diner => diner.held.map(utensil => utensil.label()).join(" "))
}

fn Player.arrows_from(self, seat: Size) -> List<Size> { waiting.blockers(@app.dinner.diners, seat) }

test "a snatch thaws the frozen circle at once, and ends the lesson" {
  var player = lesson_at(1, 10)
  player.press("s")
  expect player.sees("tick 10 ") and player.sees("Your own table") and player.sees(usual_hint)
  expect player.sees("DINING") and not player.sees("frozen") and not player.sees("waits for")
  expect player.holdings() == ["Ψ1 Ψ2", "", "Ψ3", "Ψ4", "Ψ5"] and player.arrows_from(1) == [0]
  expect player.longest_waits() == [7, 7, 7, 7, 7]

  before = copy player
  player.press("s")
  expect player.frame.runs() == before.frame.runs()
  expect player.app.dinner.diners == before.app.dinner.diners

  expect not player.app.diner().is_eating()
  player.press(".")
  expect player.app.diner().is_eating()
  player.press("....")
  expect player.meals()[0] == 0
  player.press(".")
  expect player.sees("tick 16 ") and player.meals()[0] == 1
  player.step(84)
  expect player.meals() == [4, 3, 3, 3, 4] and player.longest_waits() == [14, 28, 23, 18, 14]
}

test "snatching the fork back freezes the circle again" {
  var player = lesson_at(1, 10)
  player.press("s{down}s")
  expect player.holdings()[1] == "Ψ2" and player.sees(all_five) and player.sees("tick 10 ")
  player.step(40)
  expect player.meals() == [0, 0, 0, 0, 0] and player.longest_waits() == [47, 47, 47, 47, 47]
}

test "the holder keeps everything else, and waits for the snatcher" {
  var player = lesson_at(7, 4)
  player.press("{down}{down}s{down}")
  expect player.holdings()[2..4] == ["Ψ3 Ψ4", "Ψ5"]
  expect player.sees("Diotima · by number") and player.sees("waits for Cicero")
  player.press(".")
  expect player.holdings()[2] == "Ψ3 Ψ4 φ6" and player.app.dinner.diners[2].is_eating()
}

test "a polite holder goes on saying after you" {
  var player = Player(" 2m{up.repeat(3)}\r....s")
  expect player.holdings()[..2] == ["Ψ1 Ψ2", ""]
  expect player.app.dinner.diners[1].activity is :yielding
    and player.frame.text().count("after you!") == 4
  player.press(".")
  expect player.app.diner().is_eating() and player.frame.text().count("backed off") == 4
}

test "a snatch ends a replay's hint" {
  var player = comparing(" 8")
  player.choose_row(0)
  player.step(10)
  expect player.sees("tick 392 ") and player.sees("The first DEADLOCK")
  player.press("s")
  expect not player.sees("DEADLOCK") and player.sees(usual_hint)
  player.step(108)
  expect player.sees("tick 500 ") and player.meals() == [29, 26, 31]
}

test "with nothing to snatch, the screen and its lesson stay as they are" {
  // The diner is thinking, is polite, asks the waiter, or waits for someone who's eating.
  (digit, tick, seat, banner) =
    each((1, 0, 0, "DINING"), (2, 12, 0, "LIVELOCK"), (6, 3, 2, "DINING"), (7, 5, 2, "1 eating"))
  var player = lesson_at(digit, tick)
  player.press(down.repeat(seat))
  before = copy player
  expect player.sees("waits for") == (tick > 0)
  player.press("s")
  expect player.frame.runs() == before.frame.runs()
  expect player.app.dinner.diners == before.app.dinner.diners

  lesson = Lesson.all[digit - 1]
  expect player.sees(lesson.title) and player.sees(lesson.hint()) and player.sees(banner)
}

test "with nothing to snatch, a replay's hint stays, and comes true" {
  var player = comparing(" 8")
  player.choose_row(0)
  while not player.arrows_from(0).is_empty() { player.press(".") }
  player.press("s")
  expect player.sees("The first DEADLOCK is at tick 392.") and player.step_to_trouble() == 392
}

test "a snatch takes no tick while dinner runs, and dinner goes on" {
  var player = Player("")
  player.watch_for(1s)
  player.press("s")
  expect player.sees("tick 4 · lockstep · 4/s") and player.holdings()[0] == "Ψ1 Ψ2"
  player.watch_for(2s)
  expect player.sees("tick 12 ") and player.sees("1 meal so far")
}

test "nothing is snatched from a dialog, and s still lays a spoon among the utensils" {
  var player = lesson_at(1, 10)
  for key in ["?", "m", "c"] {
    player.press("{key}s")
    expect player.app.dialog is not :closed
    player.press(escape)
    expect player.sees("1. The frozen circle") and player.sees(all_five)
  }

  player.press("us")
  expect player.sees("From left to right: Ψ1 Ψ2 φ6") and player.holdings()[1] == "Ψ2"
}

test "the keys and the help mention snatching, and still fit 80 by 24" {
  screen = Player("").frame.text()
  expect screen.lines()[22..] == [
    " ↑↓ diner  m manners  u utensils  g greed  a add  x remove  c compare  ? help",
    " 1-8 lesson  space pause  . step  +- speed  p pace  s snatch  r restart  q quit",
  ]

  help = Player("?")
  expect help.sees("press s to have a diner") and help.sees("unless its holder is eating.")
  expect help.sees("╭ What am I looking at?") and help.sees("esc back to dinner")
  expect help.frame.text().lines()[23].contains("╰──")
}
