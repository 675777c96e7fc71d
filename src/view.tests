import ./diner { Appetite }
import ./dinner { Dinner }
import ./manners { Manners }
import ./player { Player, comparing, down, escape, up }
import ./timing { Pace }
import ./utensil { Utensil }

test "dinner runs by itself, faster or slower" {
  (keys, ticks) = each(("", 4), ("+", 8), ("-", 2), ("-----", 1), ("+++++", 50))
  var player = Player(keys)
  player.watch_for(1s)
  expect player.sees("tick {ticks} · lockstep · {ticks}/s")
}

test "space pauses and resumes, and a full stop takes one step" {
  var player = Player(" ")
  player.watch_for(1s)
  expect player.sees("tick 0 · lockstep · paused")
  player.press(". ")
  player.watch_for(1s)
  expect player.sees("tick 5 ")
}

test "a digit opens its lesson" {
  lesson = each(Lesson.all)
  player = Player("...{Int(lesson) + 1}")
  expect player.sees(lesson.title) and player.sees(lesson.hint()) and player.sees("tick 0 ")
}

test "a restart keeps the lesson, the table and its pace" {
  (keys, title, pace) =
    each(("3", "3. Greedy neighbours", "lockstep"), ("3p", "Your own table", "natural"))
  player = Player("{keys}....r")
  expect player.sees(title) and player.sees("tick 0 · {pace}")
  expect player.sees("Arendt · all or none · greedy eater")
}

test "the selection goes round the table" {
  expect Player(up).app.diner().name == "Erasmus"
  expect Player(down.repeat(6)).app.diner().name == "Bacon"
}

test "a newcomer is selected, and joins the circle after a restart" {
  player = Player("ar...")
  expect player.sees("Foot · left first") and player.sees("DEADLOCK  Arendt → Foot → Bacon")
}

test "the last diner can't be removed, and eats in peace" {
  player = Player("...xxxxxxx" + ".".repeat(10))
  expect player.app.dinner.diners.size == 1 and player.sees("1 meal so far")
}

type Extent = Int where 0 <= it <= 100

test "any keys, in a window of any size, leave a sensible dinner" (
  choices: List<u8>,
  columns: Extent,
  rows: Extent,
) {
  var player = Player("", (columns, rows / 2))
  for choice in choices.first_items(40) {
    events = player.session.active_events().filter(event => event is not :key(:char('q'), _))
    player.session.send_event(events[choice % events.size])
    player.session.advance(1s)
    player.look()

    diners = player.app.dinner.diners
    held = diners.flat_map(diner => diner.held.map(utensil => utensil.number))
    expect Set.of(held).size == held.size
    for diner in diners {
      expect Set.of(diner.needs).size == diner.needs.size
      expect diner.held.all(utensil => diner.needs.has(utensil))
    }
  }
}

test "the README's first experiment" {
  var player = Player("")
  player.watch_for(1s)
  expect player.sees("DEADLOCK")
  player.press("m{down.repeat(3)}\r")
  player.watch_for(3s)
  expect player.sees("DINING") and player.sees("1 meal so far")
  player.press("mer")
  player.watch_for(4s)
  expect player.sees("LIVELOCK")
}

test "changing the pace ends the lesson, until it's opened again" {
  var player = Player(" 8pr......")
  expect player.sees("Your own table") and player.sees("tick 6 · lockstep")
  expect player.sees("Changes take effect at once.") and not player.sees("All seems well")
  expect player.sees("DEADLOCK  Arendt → Bacon → Cicero → Arendt")

  var switched_back = copy player
  switched_back.press("p")
  expect switched_back.sees("Your own table") and switched_back.sees("tick 6 · natural")

  player.press("8")
  expect player.sees("8. It worked yesterday") and player.sees("All seems well")
  expect player.sees("tick 0 · natural")
}

// All that a user can choose about a dinner.
fn setting(dinner: Dinner) -> (Pace, List<(Text, Manners, Appetite, List<Utensil>)>) {
  (
    dinner.timing.pace,
    dinner.diners.map(diner => (copy diner.name, diner.manners, diner.appetite, copy diner.needs)),
  )
}

test "no key leaves a lesson's title or hint over a dinner that isn't the lesson's" {
  // The key is pressed at the table, or in a dialog.
  before = Player(each("3", "8") + each("", "m{down}", "u", "?"))
  for event in before.session.active_events() {
    var player = copy before
    player.session.send_event(event)
    player.look()
    player.press(escape)
    for lesson in Lesson.all {
      if player.sees(lesson.title) or player.sees(lesson.hint()) {
        expect setting(player.app.dinner) == setting(lesson.dinner())
      }
    }
  }
}

const usual_hint = "Changes take effect at once. Press r to see this table from the start."

fn Player.choose_row(edit self, index: Size) { @press("{down.repeat(index)}\r") }

fn Player.meals(self) -> List<Int> { @app.dinner.diners.map(diner => diner.meals) }

// Returns the tick at which the banner stops saying that all is well.
fn Player.step_to_trouble(edit self) -> Int {
  while @sees("DINING") and @app.dinner.ticks < 1000 { @press(".") }
  @app.dinner.ticks
}

test "a replay gives the table its row's manners, and never starts before tick 0" {
  var player = comparing(" 1")
  player.choose_row(4)
  expect player.sees("Your own table") and player.sees("tick 2 · lockstep · paused")
  expect player.app.dinner.diners.all(diner => diner.manners is :back_off)
  expect player.sees("The first LIVELOCK is at tick 12.")
  expect player.step_to_trouble() == 12
  expect player.sees("LIVELOCK  Arendt")

  player.compare()
  expect player.reads_table()[1] == "as it is 0 0 997 0/10 10/10 0/10"
  player.choose_row(1)
  expect player.sees("tick 0 ") and player.sees("The first DEADLOCK is at tick 3.")
}

test "the replay of lesson 3 starts ten ticks before Erasmus starves" {
  var player = comparing(" 3")
  player.choose_row(0)
  expect player.sees("tick 34 ") and player.sees("The first STARVATION is at tick 44.")
  expect player.meals() == [2, 2, 2, 2, 0] and player.app.dinner.diners[4].longest_wait == 31
  expect player.step_to_trouble() == 44
  expect player.sees("STARVATION  Erasmus\n")
  player.press("g")
  expect player.sees(usual_hint)
}

test "the replay of lesson 8 has the lesson's dice" {
  var player = comparing(" 8")
  player.choose_row(0)
  expect player.sees("tick 382 ") and player.meals() == [22, 20, 23]
  expect player.sees(" The first DEADLOCK is at tick 392. Press . to step, or space to run.\n")
  expect player.step_to_trouble() == 392
  expect player.sees("DEADLOCK  Arendt")
  player.press("r")
  expect player.sees(usual_hint)
}

test "the replay of a row with no trouble is its first dinner, from the start" {
  var player = comparing(" 1m{down.repeat(3)}\r")
  player.choose_row(0)
  expect player.sees("tick 0 · lockstep · paused") and player.sees(usual_hint)
  manners = player.app.dinner.diners.map(diner => diner.manners)
  expect manners == [:back_off, :wait, :wait, :wait, :wait]
  player.press(".".repeat(1000))
  expect player.meals() == [70, 70, 71, 71, 72]
}

test "three starve in the replay of lesson 7 with right first" {
  var player = comparing(" 7")
  player.choose_row(2)
  expect player.sees("tick 76 ")
  expect player.step_to_trouble() == 86
  expect player.sees("STARVATION  Cicero, Diotima, Erasmus\n")
}

test "a replay looks as if it had been stepped to, and keeps the selected diner and the speed" {
  var player = comparing("8r+{down}")
  player.choose_row(0)
  player.watch_for(1s)
  (replayed, stepped) = (player.frame.text(), Player("8{down}" + ".".repeat(382)).frame.text())
  expect player.sees("tick 382 · natural · paused")
    and replayed.lines()[2..] == stepped.lines()[2..]
  player.press(" ")
  player.watch_for(1s)
  expect player.sees("tick 390 · natural · 8/s")
}

test "a replay's hint goes with just the keys that change the table or its pace, or start again" {
  var before = comparing(" 8use{escape}")
  before.choose_row(0)
  hint = copy before.frame.text().lines()[1]
  expect hint.starts_with(" The first ")

  // The key is pressed at the table, or in a dialog. Everyone already needs the last utensil.
  before.press(each("", "m", "m{down}", "u", "u{down.repeat(3)}", "?", "c"))
  for event in before.session.active_events() {
    var player = copy before
    player.session.send_event(event)
    player.look()
    player.press(escape)
    (was, now) = (before.app.dinner, player.app.dinner)
    expect player.sees(hint) == (setting(now) == setting(was) and now.ticks >= was.ticks)
  }
}

test "a replay's hint outlasts its tick, but not the replay of a row with no trouble" {
  var player = comparing(" 1")
  player.choose_row(0)
  player.press(".....")
  expect player.sees("The first DEADLOCK is at tick 3.")
  player.compare()
  player.choose_row(7)
  expect player.sees("Your own table") and player.sees(usual_hint)
}
