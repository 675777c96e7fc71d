// Replaying a row of the comparison, as a student sees it.
import ./helpers { setting }
import ./player { comparing, down, escape, lesson_at, usual_hint }

test "a replay gives the table its row's manners, and never starts before tick 0" {
  var player = comparing(" 1")
  player.choose_row(4)
  expect player.sees("Your own table") and player.sees("tick 2 · lockstep · paused")
  expect player.app.dinner.diners.all(diner => diner.manners is :backs_off)
  expect player.sees("The first LIVELOCK is at tick 12.")
  expect player.step_to_trouble() == 12
  expect player.sees("LIVELOCK  Arendt")

  player.compare()
  expect player.reads_table()[1] == "as it is 0 0 997 0/10 10/10 0/10"
  player.choose_row(1)
  expect player.sees("tick 0 ") and player.sees("The first DEADLOCK is at tick 3.")
}

test "the replay of lesson 3 starts ten ticks before Erasmus starves" {
  var player = comparing(" 3")
  player.choose_row(0)
  expect player.sees("tick 34 ") and player.sees("The first STARVATION is at tick 44.")
  expect player.meals() == [2, 2, 2, 2, 0] and player.app.dinner.diners[4].longest_wait == 31
  expect player.step_to_trouble() == 44
  expect player.sees("STARVATION  Erasmus\n")
  player.press("g")
  expect player.sees(usual_hint)
}

test "the replay of lesson 8 has the lesson's dice" {
  var player = comparing(" 8")
  player.choose_row(0)
  expect player.sees("tick 382 ") and player.meals() == [22, 20, 23]
  expect player.sees(" The first DEADLOCK is at tick 392. Press . to step, or space to run.\n")
  expect player.step_to_trouble() == 392
  expect player.sees("DEADLOCK  Arendt")
  player.press("r")
  expect player.sees(usual_hint)
}

test "the replay of a row with no trouble is its first dinner, from the start" {
  var player = comparing(" 1m{down.repeat(3)}\r")
  player.choose_row(0)
  expect player.sees("tick 0 · lockstep · paused") and player.sees(usual_hint)
  manners = player.app.dinner.diners.map(diner => diner.manners)
  expect manners == [:backs_off, :left_first, :left_first, :left_first, :left_first]
  player.step(1000)
  expect player.meals() == [70, 70, 71, 71, 72]
}

test "three starve in the replay of lesson 7 with right first" {
  var player = comparing(" 7")
  player.choose_row(2)
  expect player.sees("tick 76 ")
  expect player.step_to_trouble() == 86
  expect player.sees("STARVATION  Cicero, Diotima, Erasmus\n")
}

test "a livelock of one tick is counted, and is replayed in preference to starvation" {
  var player = comparing(" 7ap")
  expect player.reads_table()[5] == "backs off 158 19 231 0/10 4/10 10/10"
  player.choose_row(4)
  expect player.sees("tick 580 · natural · paused")
  expect player.sees("\n The first LIVELOCK is at tick 590.")
  player.step(9)
  expect player.sees("DINING")
  player.step(1)
  expect player.sees("tick 590 ") and player.sees("LIVELOCK  Bacon → Cicero → Bacon\n")
  player.step(1)
  expect player.sees("DINING")
}

test "a replay looks as if it had been stepped to, and keeps the selected diner and the speed" {
  var player = comparing("8r+{down}")
  player.choose_row(0)
  player.watch_for(1s)
  (replayed, stepped) = (player.frame.text(), lesson_at(8, 382, down).frame.text())
  expect player.sees("tick 382 · natural · paused")
    and replayed.lines()[2..] == stepped.lines()[2..]
  player.press(" ")
  player.watch_for(1s)
  expect player.sees("tick 390 · natural · 8/s")
}

test "a replay's hint goes with just the keys that change the table or its pace, or start again" {
  var before = comparing(" 8use{escape}")
  before.choose_row(0)
  hint = copy before.frame.text().lines()[1]
  expect hint.starts_with(" The first ")

  // The key is pressed at the table, or in a dialog. Everyone already needs the last utensil.
  before.press(each("", "m", "m{down}", "u", "u{down.repeat(3)}", "?", "c"))
  for event in before.session.active_events() {
    var player = copy before
    player.session.send_event(event)
    player.look()
    player.press(escape)
    (was, now) = (before.app.dinner, player.app.dinner)
    expect player.sees(hint) == (setting(now) == setting(was) and now.ticks >= was.ticks)
  }
}

test "a replay's hint outlasts its tick, but not the replay of a row with no trouble" {
  var player = comparing(" 1")
  player.choose_row(0)
  player.press(".....")
  expect player.sees("The first DEADLOCK is at tick 3.")
  player.compare()
  player.choose_row(7)
  expect player.sees("Your own table") and player.sees(usual_hint)
}
