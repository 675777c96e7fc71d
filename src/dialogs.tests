import ./player { Player, comparing, down, escape, lesson_at, right, up, usual_hint }

test "the menu explains all the manners, and Escape changes nothing" {
  var player = Player("...m{down}")
  for manners in Manners.all {
    expect player.sees(manners.title) and player.sees(manners.rule())
  }

  player.press(escape)
  expect not player.sees("Teach") and player.sees("DEADLOCK")
}

test "teaching one diner to back off thaws the circle" {
  var player = Player("...{down}m{down.repeat(3)}\r")
  expect not player.sees("DEADLOCK")
  player.step(60)
  diners = player.app.dinner.diners
  expect diners.map(diner => diner.manners)
    == [:left_first, :backs_off, :left_first, :left_first, :left_first]
  expect diners.all(diner => diner.meals > 0)
}

test "teaching everyone to ask the waiter feeds the starving" {
  var player = lesson_at(3, 80, "m{down}e")
  expect player.sees("STARVATION")
  player.step(20)
  expect player.sees("DINING") and player.meals()[4] == 2
}

test "a lesson's hint goes once the table has been changed" {
  player = Player("g")
  expect player.sees("greedy eater") and player.sees("Your own table")
  expect not player.sees("left fork")
}

test "a new knife can be shared across the table" {
  var player = Player("uk{right}{right} ")
  expect player.sees("What does Cicero need?") and player.sees("[x] †6   knife  for Arendt, Cicero")
  player.press(escape)
  expect player.sees("needs Ψ3 Ψ4 †6")
}

test "a utensil can be for everyone, and one that's for nobody is cleared away" {
  var player = Player("use")
  expect player.sees("spoon  for Arendt, Bacon, Cicero, Diotima, Erasmus")
  player.press("n")
  expect player.sees("spoon  for nobody")
  player.press(escape)
  player.press("u")
  expect not player.sees("φ6")
}

test "a fork of one's own thaws the circle" {
  var player = Player("...u f")
  player.press(escape)
  player.step(60)
  expect player.sees("needs Ψ2 Ψ6") and player.meals().all(meals => meals > 0)
}

test "the help fits a small window, and leads to the lessons" {
  var player = Player("?")
  expect player.sees("What am I looking at?") and player.sees("back to dinner")
  expect Lesson.all.all(lesson => player.sees(lesson.title))
  player.press("6")
  expect player.sees("6. Ask the waiter") and not player.sees("back to dinner")
}

test "the help's cure for a livelock works" {
  var player = lesson_at(2, 20, "m{down}\r")
  player.step(60)
  expect not player.sees("LIVELOCK") and player.meals().any(meals => meals > 0)
}

test "lesson 1's comparison is the same at any tick" {
  var player = comparing(" 1")
  rows = player.reads_table()
  expect rows[..6] + rows[7..] == [
    "Meals Fewest Longest wait Deadlock Livelock Starvation",
    "as it is 0 0 997 10/10 0/10 0/10",
    "left first 0 0 997 10/10 0/10 0/10",
    "right first 0 0 997 10/10 0/10 0/10",
    "by number 380 75 22 0/10 0/10 0/10",
    "backs off 0 0 997 0/10 10/10 0/10",
    "all or none 398 79 10 0/10 0/10 0/10",
    "asks waiter 199 39 20 0/10 0/10 0/10",
  ]

  dice = rows[6].words().filter_map(word => word.trim_suffix("/10").to_int())
  expect rows[6].starts_with("rolls dice") and dice[1] <= 42 and dice[2] >= 161 and dice[5] >= 1
  expect player.sees("at this table, in lockstep") and player.sees("esc back to dinner")
  expect player.sees("Ten dinners of 1,000 ticks each. 0/10 doesn't prove that it can't happen.")

  player.press("q" + ".".repeat(50))
  player.compare()
  expect player.sees("tick 50 ") and player.reads_table() == rows
}

test "the comparison keeps the table's appetites and needs" {
  greedy = comparing(" 3").reads_table()
  expect greedy[1] == "as it is 284 0 997 0/10 0/10 10/10"
  expect greedy[4].starts_with("by number 290 57 30 ")
  expect greedy[8].starts_with("asks waiter 150 30 28 ")
  expect comparing(" 7").reads_table()[3] == "right first 142 0 997 0/10 0/10 10/10"
}

test "the comparison keeps the table's pace" {
  player = comparing(" 8")
  rows = player.reads_table()
  expect player.sees("at this table, at a natural pace")
  expect rows[1].trim_prefix("as it is") == rows[2].trim_prefix("left first")
  expect rows[4..].all(row => row.words().first_where(word => word.has('/')) == "0/10")
}

test "only the first row keeps each diner's own manners" {
  rows = comparing(" 1m{down.repeat(3)}\r").reads_table()
  expect rows[1] == "as it is 354 70 22 0/10 0/10 0/10"
  expect rows[2..] == comparing(" 1").reads_table()[2..]
}

test "a count above zero has its notice's colour, highlighted or not" {
  (lesson, title) = each((1, "DEADLOCK"), (2, "LIVELOCK"), (3, "STARVATION"))
  var player = lesson_at(lesson, 50)
  badges = player.frame.runs().flat_map(line => line).filter(run => run.text.contains(title))
  player.compare()
  player.press(each("", down))
  lines = player.frame.runs().filter(line => line.any(run => run.text.contains("as it is")))
  counts = lines[0].filter(run => run.text.contains("/10") and run.style.color != Style {}.color)
  expect counts is [only] and only.text.trim() == "10/10"
  expect counts[0].style.color == badges[0].style.color
}

const warning = "Fewest 0 with no trouble? 1,000 ticks can be too few to show starvation."

test "the warning comes with the first row that has Fewest 0 and no trouble, and stays" {
  set_time_limit(120s)
  var player = Player(" 7{"a".repeat(44)}c")
  while player.reads_table()[8].ends_with("…") {
    expect player.sees(warning) == (player.reads_table()[3] != "right first …")
    player.watch_for(10ms)
  }

  expect player.reads_table()[3] == "right first 142 0 997 0/10 0/10 0/10"
  for _ in 0..8 {
    screen = player.frame.text()
    lines = screen.lines()
    expect lines[4].contains("╭ All the manners") and lines[19].starts_with(" ╰──")
    expect lines[15].contains("Ten dinners of") and lines[16].contains(warning)
    expect lines[18].contains("↑↓ choose  enter replay  esc back to dinner")
    player.press(down)
  }

  // Four of lesson 1's rows have Fewest 0, but each has a deadlock or a livelock.
  player.press(escape)
  player.press("1")
  player.compare()
  expect player.sees("Ten dinners of") and not player.sees(warning)
}

test "with one diner fewer, starvation shows in time, and there's no warning" {
  set_time_limit(120s)
  player = comparing(" 7{"a".repeat(43)}")
  expect player.reads_table()[3] == "right first 142 0 997 0/10 0/10 10/10"
  expect player.reads_table()[8] == "asks waiter 199 4 235 0/10 0/10 0/10"
  expect not player.sees(warning)
}

test "a lone diner has no trouble with any manners, and there's no warning" {
  player = comparing(" 1xxxx")
  rows = player.reads_table()
  expect rows[1..7].all(row => row.ends_with(" 83 83 1 0/10 0/10 0/10"))
  expect rows[7..9].all(row => row.ends_with(" 91 91 0 0/10 0/10 0/10"))
  expect not player.sees(warning)
}

test "a row that's warned of is replayed from the start, and starves after tick 1,000" {
  set_time_limit(120s)
  var player = Player(" 7{"a".repeat(45)}c")
  while player.reads_table()[3].ends_with("…") { player.watch_for(10ms) }
  player.choose_row(2)
  expect player.sees("tick 0 · lockstep · paused") and player.sees(usual_hint)
  player.step(1030)
  expect player.sees("tick 1030 ") and player.sees("DINING")
  player.press(".")
  expect player.sees("STARVATION")
}

test "the highlight starts on the first row, and moves up and down" {
  (keys, row) =
    each(("", "as it is"), (down.repeat(7), "asks waiter"), (down + down + up, "left first"))
  player = Player("6mqc{down}qc{keys}")
  expect ui.highlighted_text(player.frame).contains(row)
}

test "a lesson's rows are all ready within a second, and then the program rests" {
  var player = Player("{each(1..=8)}c")
  player.watch_for(1s)
  expect player.reads_table()[1..].all(row => row.ends_with("/10"))
  expect player.session.next_timeout() is none
}

test "dinner stands still for the comparison, and then goes on, paused or running" {
  (keys, after) = each(("", "tick 4 · lockstep · 4/s"), (" ", "tick 0 · lockstep · paused"))
  var player = Player("{keys}3c")
  player.watch_for(2s)
  player.press(each(escape, "q"))
  expect player.sees("tick 0 ") and not player.sees("Fewest") and not player.session.has_quit()
  player.watch_for(1s)
  expect player.sees(after) and player.sees("3. Greedy neighbours")
}

test "the comparison leaves dinner and its dice alone, whatever is pressed meanwhile" {
  var player = comparing(" 8" + ".".repeat(100))
  player.press(each("a2", "mugx .+-=pr?c{right}{down}") + escape)
  expect player.frame.text() == lesson_at(8, 100).frame.text()
  player.step(291)
  expect player.sees("DINING")
  player.press(".")
  expect player.sees("tick 392 ") and player.sees("DEADLOCK")
  expect player.meals() == [22, 20, 24]
}

test "with 100 diners, keys are answered while the rows are still to come" {
  var player = Player(" 6{"a".repeat(95)}pc")

  // In a test, work only takes time if the clock is told to say so.
  start = Clock.monotonic()
  for elapsed in [0ms, 0ms, 1s] { Clock.monotonic.answer_next(start + elapsed) }
  player.watch_for(10ms)
  expect player.reads_table()[1..].all(row => row.ends_with(" …"))
  player.choose_row(1)
  expect player.sees("Fewest") and ui.highlighted_text(player.frame).contains("left first")
  player.press(escape)
  expect not player.sees("Fewest") and player.sees("asks waiter · greedy eater")
}

test "a row can be chosen as soon as it's complete, and no sooner" {
  var player = Player(" 1c")
  while player.reads_table()[1].ends_with("…") {
    player.choose_row(0)
    expect player.sees("Fewest")
    player.watch_for(10ms)
  }

  expect player.reads_table()[2] == "left first …"
  player.choose_row(0)
  expect player.sees("The first DEADLOCK is at tick 3.") and not player.sees("Fewest")
}

test "the keys and the help mention the comparison" {
  expect Player("").sees(" c compare ") and Player("?").sees("press c to compare")
}
