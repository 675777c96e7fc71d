import ./helpers { setting }
import ./player { Player, comparing, down, escape, left, lesson_at, right, up, usual_hint }

test "dinner runs by itself, faster or slower" {
  (keys, ticks) = each(("", 4), ("+", 8), ("-", 2), ("-----", 1), ("+++++", 50))
  var player = Player(keys)
  player.watch_for(1s)
  expect player.sees("tick {ticks} · lockstep · {ticks}/s")
}

test "space pauses and resumes, and a full stop takes one step" {
  var player = Player(" ")
  player.watch_for(1s)
  expect player.sees("tick 0 · lockstep · paused")
  player.press(". ")
  player.watch_for(1s)
  expect player.sees("tick 5 ")
}

test "a digit opens its lesson" {
  lesson = each(Lesson.all)
  player = Player("...{Int(lesson) + 1}")
  expect player.sees(lesson.title) and player.sees(lesson.hint()) and player.sees("tick 0 ")
}

test "a restart keeps the lesson, the table and its pace" {
  (keys, title, pace) =
    each(("3", "3. Greedy neighbours", "lockstep"), ("3p", "Your own table", "natural"))
  player = Player("{keys}....r")
  expect player.sees(title) and player.sees("tick 0 · {pace}")
  expect player.sees("Arendt · all or none · greedy eater")
}

test "a restart keeps rolling the dice, but a lesson always starts with the same ones" {
  var player = lesson_at(8, 100)
  expect player.meals() == [6, 5, 5] and player.longest_waits() == [5, 4, 6]

  player.press("r")
  player.step(100)
  expect player.meals() == [6, 4, 6] and player.longest_waits() == [1, 5, 2]
  expect player.sees("8. It worked yesterday")

  player.press("8")
  player.step(100)
  expect player.meals() == [6, 5, 5] and player.longest_waits() == [5, 4, 6]
}

test "left, right, g, Enter and = work, and a lesson keeps just the speed and the pause" {
  var player = Player(" 1{left}")
  expect player.sees("Erasmus · left first")
  player.press(right.repeat(2))
  expect player.sees("Bacon · left first · normal eater")
  for appetite in ["greedy", "light", "normal"] {
    player.press("g")
    expect player.sees("Bacon · left first · {appetite} eater")
  }

  player.press("\r")
  expect player.sees("Teach Bacon some manners")
  player.press("q")
  expect not player.sees("Teach") and not player.session.has_quit()

  player.press("=3")
  expect player.sees("Arendt · all or none") and player.sees("tick 0 · lockstep · paused")
  player.press(" ")
  player.watch_for(1s)
  expect player.sees("tick 8 · lockstep · 8/s")
}

test "the selection goes round the table" {
  expect Player(up).app.diner().name == "Erasmus"
  expect Player(down.repeat(6)).app.diner().name == "Bacon"
}

test "a newcomer is selected, and joins the circle after a restart" {
  player = Player("ar...")
  expect player.sees("Foot · left first") and player.sees("DEADLOCK  Arendt → Foot → Bacon")
}

test "nobody's needs change when someone goes who didn't share a fork with each neighbour" {
  var player = Player(" 1u\rq")
  expect player.sees("Arendt · left first · normal eater · needs Ψ2\n")
  player.press("x")
  expect player.sees("Bacon · left first · normal eater · needs Ψ2 Ψ3\n")
  player.press(up)
  expect player.sees("Erasmus · left first · normal eater · needs Ψ5 Ψ1\n")
  player.step(100)
  expect player.meals() == [7, 7, 8, 8] and player.longest_waits() == [16, 11, 6, 1]
}

test "the last diner can't be removed, and eats in peace" {
  player = Player("...xxxxxxx" + ".".repeat(10))
  expect player.app.dinner.diners.size == 1 and player.sees("1 meal so far")
}

type Extent = Int where 0 <= it <= 100

test "any keys, in a window of any size, leave a sensible dinner" (
  choices: List<u8>,
  columns: Extent,
  rows: Extent,
) {
  var player = Player("", (columns, rows / 2))
  for choice in choices.first_items(40) {
    events = player.session.active_events().filter(event => event is not :key(:char('q'), _))
    player.session.send_event(events[choice % events.size])
    player.session.advance(1s)
    player.look()

    diners = player.app.dinner.diners
    held = diners.flat_map(diner => diner.held.map(utensil => utensil.number))
    expect Set.of(held).size == held.size
    for diner in diners {
      expect Set.of(diner.needs).size == diner.needs.size
      expect diner.held.all(utensil => diner.needs.has(utensil))
    }
  }
}

test "the README's first experiment also works while dinner runs" {
  var player = Player("")
  player.watch_for(1s)
  expect player.sees("DEADLOCK")
  player.press("m{down.repeat(3)}\r")
  player.watch_for(3s)
  expect player.sees("DINING") and player.sees("1 meal so far")
  player.press("mer")
  player.watch_for(4s)
  expect player.sees("LIVELOCK")
}

test "changing the pace ends the lesson, until it's opened again" {
  var player = Player(" 8pr......")
  expect player.sees("Your own table") and player.sees("tick 6 · lockstep")
  expect player.sees(usual_hint) and not player.sees("All seems well")
  expect player.sees("DEADLOCK  Arendt → Bacon → Cicero → Arendt")

  var switched_back = copy player
  switched_back.press("p")
  expect switched_back.sees("Your own table") and switched_back.sees("tick 6 · natural")

  player.press("8")
  expect player.sees("8. It worked yesterday") and player.sees("All seems well")
  expect player.sees("tick 0 · natural")
}

test "no key leaves a lesson's title or hint over a dinner that isn't the lesson's" {
  // The key is pressed at the table, or in a dialog.
  before = Player(each("3", "8") + each("", "m{down}", "u", "?"))
  for event in before.session.active_events() {
    var player = copy before
    player.session.send_event(event)
    player.look()
    player.press(escape)
    for lesson in Lesson.all {
      if player.sees(lesson.title) or player.sees(lesson.hint()) {
        expect setting(player.app.dinner) == setting(lesson.dinner())
      }
    }
  }
}

test "choosing what the diners already have ends a lesson, but not a replay's hint" {
  // These give one diner their own manners, everyone their own manners, and everyone the spoon.
  keys = each("m\r", "me", "u{down.repeat(5)}eq")
  (before, after) = (lesson_at(7, 20), lesson_at(7, 20, keys))
  expect after.sees("Your own table") and after.sees(usual_hint)
  expect after.sees("tick 20 · lockstep · paused")
  expect after.frame.runs()[2..] == before.frame.runs()[2..]

  var player = comparing(" 7")
  player.choose_row(2)
  player.press(keys)
  expect player.sees("\n The first STARVATION is at tick 86.")
}
