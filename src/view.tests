import ./diner { Appetite }
import ./dinner { Dinner }
import ./manners { Manners }
import ./player { Player, comparing, down, escape, lesson_at, up, usual_hint }
import ./timing { Pace }
import ./utensil { Utensil }
import ./waiting

test "dinner runs by itself, faster or slower" {
  (keys, ticks) = each(("", 4), ("+", 8), ("-", 2), ("-----", 1), ("+++++", 50))
  var player = Player(keys)
  player.watch_for(1s)
  expect player.sees("tick {ticks} · lockstep · {ticks}/s")
}

test "space pauses and resumes, and a full stop takes one step" {
  var player = Player(" ")
  player.watch_for(1s)
  expect player.sees("tick 0 · lockstep · paused")
  player.press(". ")
  player.watch_for(1s)
  expect player.sees("tick 5 ")
}

test "a digit opens its lesson" {
  lesson = each(Lesson.all)
  player = Player("...{Int(lesson) + 1}")
  expect player.sees(lesson.title) and player.sees(lesson.hint()) and player.sees("tick 0 ")
}

test "a restart keeps the lesson, the table and its pace" {
  (keys, title, pace) =
    each(("3", "3. Greedy neighbours", "lockstep"), ("3p", "Your own table", "natural"))
  player = Player("{keys}....r")
  expect player.sees(title) and player.sees("tick 0 · {pace}")
  expect player.sees("Arendt · all or none · greedy eater")
}

test "the selection goes round the table" {
  expect Player(up).app.diner().name == "Erasmus"
  expect Player(down.repeat(6)).app.diner().name == "Bacon"
}

test "a newcomer is selected, and joins the circle after a restart" {
  player = Player("ar...")
  expect player.sees("Foot · left first") and player.sees("DEADLOCK  Arendt → Foot → Bacon")
}

test "the last diner can't be removed, and eats in peace" {
  player = Player("...xxxxxxx" + ".".repeat(10))
  expect player.app.dinner.diners.size == 1 and player.sees("1 meal so far")
}

type Extent = Int where 0 <= it <= 100

test "any keys, in a window of any size, leave a sensible dinner" (
  choices: List<u8>,
  columns: Extent,
  rows: Extent,
) {
  var player = Player("", (columns, rows / 2))
  for choice in choices.first_items(40) {
    events = player.session.active_events().filter(event => event is not :key(:char('q'), _))
    player.session.send_event(events[choice % events.size])
    player.session.advance(1s)
    player.look()

    diners = player.app.dinner.diners
    held = diners.flat_map(diner => diner.held.map(utensil => utensil.number))
    expect Set.of(held).size == held.size
    for diner in diners {
      expect Set.of(diner.needs).size == diner.needs.size
      expect diner.held.all(utensil => diner.needs.has(utensil))
    }
  }
}

test "the README's first experiment" {
  var player = Player("")
  player.watch_for(1s)
  expect player.sees("DEADLOCK")
  player.press("m{down.repeat(3)}\r")
  player.watch_for(3s)
  expect player.sees("DINING") and player.sees("1 meal so far")
  player.press("mer")
  player.watch_for(4s)
  expect player.sees("LIVELOCK")
}

test "changing the pace ends the lesson, until it's opened again" {
  var player = Player(" 8pr......")
  expect player.sees("Your own table") and player.sees("tick 6 · lockstep")
  expect player.sees(usual_hint) and not player.sees("All seems well")
  expect player.sees("DEADLOCK  Arendt → Bacon → Cicero → Arendt")

  var switched_back = copy player
  switched_back.press("p")
  expect switched_back.sees("Your own table") and switched_back.sees("tick 6 · natural")

  player.press("8")
  expect player.sees("8. It worked yesterday") and player.sees("All seems well")
  expect player.sees("tick 0 · natural")
}

// All that a user can choose about a dinner.
fn setting(dinner: Dinner) -> (Pace, List<(Text, Manners, Appetite, List<Utensil>)>) {
  (
    dinner.timing.pace,
    dinner.diners.map(diner => (copy diner.name, diner.manners, diner.appetite, copy diner.needs)),
  )
}

test "no key leaves a lesson's title or hint over a dinner that isn't the lesson's" {
  // The key is pressed at the table, or in a dialog.
  before = Player(each("3", "8") + each("", "m{down}", "u", "?"))
  for event in before.session.active_events() {
    var player = copy before
    player.session.send_event(event)
    player.look()
    player.press(escape)
    for lesson in Lesson.all {
      if player.sees(lesson.title) or player.sees(lesson.hint()) {
        expect setting(player.app.dinner) == setting(lesson.dinner())
      }
    }
  }
}

test "a replay gives the table its row's manners, and never starts before tick 0" {
  var player = comparing(" 1")
  player.choose_row(4)
  expect player.sees("Your own table") and player.sees("tick 2 · lockstep · paused")
  expect player.app.dinner.diners.all(diner => diner.manners is :back_off)
  expect player.sees("The first LIVELOCK is at tick 12.")
  expect player.step_to_trouble() == 12
  expect player.sees("LIVELOCK  Arendt")

  player.compare()
  expect player.reads_table()[1] == "as it is 0 0 997 0/10 10/10 0/10"
  player.choose_row(1)
  expect player.sees("tick 0 ") and player.sees("The first DEADLOCK is at tick 3.")
}

test "the replay of lesson 3 starts ten ticks before Erasmus starves" {
  var player = comparing(" 3")
  player.choose_row(0)
  expect player.sees("tick 34 ") and player.sees("The first STARVATION is at tick 44.")
  expect player.meals() == [2, 2, 2, 2, 0] and player.app.dinner.diners[4].longest_wait == 31
  expect player.step_to_trouble() == 44
  expect player.sees("STARVATION  Erasmus\n")
  player.press("g")
  expect player.sees(usual_hint)
}

test "the replay of lesson 8 has the lesson's dice" {
  var player = comparing(" 8")
  player.choose_row(0)
  expect player.sees("tick 382 ") and player.meals() == [22, 20, 23]
  expect player.sees(" The first DEADLOCK is at tick 392. Press . to step, or space to run.\n")
  expect player.step_to_trouble() == 392
  expect player.sees("DEADLOCK  Arendt")
  player.press("r")
  expect player.sees(usual_hint)
}

test "the replay of a row with no trouble is its first dinner, from the start" {
  var player = comparing(" 1m{down.repeat(3)}\r")
  player.choose_row(0)
  expect player.sees("tick 0 · lockstep · paused") and player.sees(usual_hint)
  manners = player.app.dinner.diners.map(diner => diner.manners)
  expect manners == [:back_off, :wait, :wait, :wait, :wait]
  player.step(1000)
  expect player.meals() == [70, 70, 71, 71, 72]
}

test "three starve in the replay of lesson 7 with right first" {
  var player = comparing(" 7")
  player.choose_row(2)
  expect player.sees("tick 76 ")
  expect player.step_to_trouble() == 86
  expect player.sees("STARVATION  Cicero, Diotima, Erasmus\n")
}

test "a replay looks as if it had been stepped to, and keeps the selected diner and the speed" {
  var player = comparing("8r+{down}")
  player.choose_row(0)
  player.watch_for(1s)
  (replayed, stepped) = (player.frame.text(), lesson_at(8, 382, down).frame.text())
  expect player.sees("tick 382 · natural · paused")
    and replayed.lines()[2..] == stepped.lines()[2..]
  player.press(" ")
  player.watch_for(1s)
  expect player.sees("tick 390 · natural · 8/s")
}

test "a replay's hint goes with just the keys that change the table or its pace, or start again" {
  var before = comparing(" 8use{escape}")
  before.choose_row(0)
  hint = copy before.frame.text().lines()[1]
  expect hint.starts_with(" The first ")

  // The key is pressed at the table, or in a dialog. Everyone already needs the last utensil.
  before.press(each("", "m", "m{down}", "u", "u{down.repeat(3)}", "?", "c"))
  for event in before.session.active_events() {
    var player = copy before
    player.session.send_event(event)
    player.look()
    player.press(escape)
    (was, now) = (before.app.dinner, player.app.dinner)
    expect player.sees(hint) == (setting(now) == setting(was) and now.ticks >= was.ticks)
  }
}

test "a replay's hint outlasts its tick, but not the replay of a row with no trouble" {
  var player = comparing(" 1")
  player.choose_row(0)
  player.press(".....")
  expect player.sees("The first DEADLOCK is at tick 3.")
  player.compare()
  player.choose_row(7)
  expect player.sees("Your own table") and player.sees(usual_hint)
}

const all_five = "DEADLOCK  Arendt → Bacon → Cicero → Diotima → Erasmus → Arendt"

fn Player.holdings(self) -> List<Text> {
  @app.dinner.diners.map(diner => diner.held.map(utensil => utensil.label()).join(" "))
}

fn Player.arrows_from(self, seat: Size) -> List<Size> { waiting.blockers(@app.dinner.diners, seat) }

test "a snatch thaws the frozen circle at once, and ends the lesson" {
  var player = lesson_at(1, 10)
  player.press("s")
  expect player.sees("tick 10 ") and player.sees("Your own table") and player.sees(usual_hint)
  expect player.sees("DINING") and not player.sees("frozen") and not player.sees("waits for")
  expect player.holdings() == ["Ψ1 Ψ2", "", "Ψ3", "Ψ4", "Ψ5"] and player.arrows_from(1) == [0]
  expect player.longest_waits() == [7, 7, 7, 7, 7]

  before = copy player
  player.press("s")
  expect player.frame.runs() == before.frame.runs()
  expect player.app.dinner.diners == before.app.dinner.diners

  expect not player.app.diner().is_eating()
  player.press(".")
  expect player.app.diner().is_eating()
  player.press("....")
  expect player.meals()[0] == 0
  player.press(".")
  expect player.sees("tick 16 ") and player.meals()[0] == 1
  player.step(84)
  expect player.meals() == [4, 3, 3, 3, 4] and player.longest_waits() == [14, 28, 23, 18, 14]
}

test "snatching the fork back freezes the circle again" {
  var player = lesson_at(1, 10)
  player.press("s{down}s")
  expect player.holdings()[1] == "Ψ2" and player.sees(all_five) and player.sees("tick 10 ")
  player.step(40)
  expect player.meals() == [0, 0, 0, 0, 0] and player.longest_waits() == [47, 47, 47, 47, 47]
}

test "the holder keeps everything else, and waits for the snatcher" {
  var player = lesson_at(7, 4)
  player.press("{down}{down}s{down}")
  expect player.holdings()[2..4] == ["Ψ3 Ψ4", "Ψ5"]
  expect player.sees("Diotima · by number") and player.sees("waits for Cicero")
  player.press(".")
  expect player.holdings()[2] == "Ψ3 Ψ4 φ6" and player.app.dinner.diners[2].is_eating()
}

test "a polite holder goes on saying after you" {
  var player = Player(" 2m{up.repeat(3)}\r....s")
  expect player.holdings()[..2] == ["Ψ1 Ψ2", ""]
  expect player.app.dinner.diners[1].activity is :yielding
    and player.frame.text().count("after you!") == 4
  player.press(".")
  expect player.app.diner().is_eating() and player.frame.text().count("backed off") == 4
}

test "a snatch ends a replay's hint" {
  var player = comparing(" 8")
  player.choose_row(0)
  player.step(10)
  expect player.sees("tick 392 ") and player.sees("The first DEADLOCK")
  player.press("s")
  expect not player.sees("DEADLOCK") and player.sees(usual_hint)
  player.step(108)
  expect player.sees("tick 500 ") and player.meals() == [29, 26, 31]
}

test "with nothing to snatch, the screen and its lesson stay as they are" {
  // The diner is thinking, is polite, asks the waiter, or waits for someone who's eating.
  (digit, tick, seat, banner) =
    each((1, 0, 0, "DINING"), (2, 12, 0, "LIVELOCK"), (6, 3, 2, "DINING"), (7, 5, 2, "1 eating"))
  var player = lesson_at(digit, tick)
  player.press(down.repeat(seat))
  before = copy player
  expect player.sees("waits for") == (tick > 0)
  player.press("s")
  expect player.frame.runs() == before.frame.runs()
  expect player.app.dinner.diners == before.app.dinner.diners

  lesson = Lesson.all[digit - 1]
  expect player.sees(lesson.title) and player.sees(lesson.hint()) and player.sees(banner)
}

test "with nothing to snatch, a replay's hint stays, and comes true" {
  var player = comparing(" 8")
  player.choose_row(0)
  while not player.arrows_from(0).is_empty() { player.press(".") }
  player.press("s")
  expect player.sees("The first DEADLOCK is at tick 392.") and player.step_to_trouble() == 392
}

test "a snatch takes no tick while dinner runs, and dinner goes on" {
  var player = Player("")
  player.watch_for(1s)
  player.press("s")
  expect player.sees("tick 4 · lockstep · 4/s") and player.holdings()[0] == "Ψ1 Ψ2"
  player.watch_for(2s)
  expect player.sees("tick 12 ") and player.sees("1 meal so far")
}

test "nothing is snatched from a dialog, and s still lays a spoon among the utensils" {
  var player = lesson_at(1, 10)
  for key in ["?", "m", "c"] {
    player.press("{key}s")
    expect player.app.dialog is not :closed
    player.press(escape)
    expect player.sees("1. The frozen circle") and player.sees(all_five)
  }

  player.press("us")
  expect player.sees("From left to right: Ψ1 Ψ2 φ6") and player.holdings()[1] == "Ψ2"
}

test "the keys and the help mention snatching, and still fit 80 by 24" {
  screen = Player("").frame.text()
  expect screen.lines()[22..] == [
    " ↑↓ diner  m manners  u utensils  g greed  a add  x remove  c compare  ? help",
    " 1-8 lesson  space pause  . step  +- speed  p pace  s snatch  r restart  q quit",
  ]

  help = Player("?")
  expect help.sees("press s to have a diner") and help.sees("unless its holder is eating.")
  expect help.sees("╭ What am I looking at?") and help.sees("esc back to dinner")
  expect help.frame.text().lines()[23].contains("╰──")
}
