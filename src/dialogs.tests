import ./player { Player, down, escape, right }

test "the menu explains all the manners, and Escape changes nothing" {
  var player = Player("...m{down}")
  for manners in Manners.all {
    expect player.sees(manners.title) and player.sees(manners.rule())
  }

  player.press(escape)
  expect not player.sees("Teach") and player.sees("DEADLOCK")
}

test "teaching one diner to back off thaws the circle" {
  var player = Player("...{down}m{down.repeat(3)}\r")
  expect not player.sees("DEADLOCK")
  player.press(".".repeat(60))
  diners = player.app.dinner.diners
  expect diners.map(diner => diner.manners) == [:wait, :back_off, :wait, :wait, :wait]
  expect diners.all(diner => diner.meals > 0)
}

test "teaching everyone to ask the waiter feeds the starving" {
  var player = Player("3" + ".".repeat(80) + "m{down}e")
  expect player.sees("STARVATION")
  player.press(".".repeat(20))
  expect player.sees("DINING") and player.app.dinner.diners[4].meals == 2
}

test "a lesson's hint goes once the table has been changed" {
  player = Player("g")
  expect player.sees("greedy eater") and player.sees("Your own table")
  expect not player.sees("left fork")
}

test "a new knife can be shared across the table" {
  var player = Player("uk{right}{right} ")
  expect player.sees("What does Cicero need?") and player.sees("[x] †6   knife  for Arendt, Cicero")
  player.press(escape)
  expect player.sees("needs Ψ3 Ψ4 †6")
}

test "a utensil can be for everyone, and one that's for nobody is cleared away" {
  var player = Player("use")
  expect player.sees("spoon  for Arendt, Bacon, Cicero, Diotima, Erasmus")
  player.press("n")
  expect player.sees("spoon  for nobody")
  player.press(escape)
  player.press("u")
  expect not player.sees("φ6")
}

test "a fork of one's own thaws the circle" {
  var player = Player("...u f")
  player.press(escape)
  player.press(".".repeat(60))
  expect player.sees("needs Ψ2 Ψ6") and player.app.dinner.diners.all(diner => diner.meals > 0)
}

test "the help fits a small window, and leads to the lessons" {
  var player = Player("?")
  expect player.sees("What am I looking at?") and player.sees("back to dinner")
  expect Lesson.all.all(lesson => player.sees(lesson.title))
  player.press("6")
  expect player.sees("6. Ask the waiter") and not player.sees("back to dinner")
}

test "the help's cure for a livelock works" {
  player = Player("2" + ".".repeat(20) + "m{down}\r" + ".".repeat(60))
  expect not player.sees("LIVELOCK") and player.app.dinner.diners.any(diner => diner.meals > 0)
}
