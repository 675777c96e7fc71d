// The keys of README.md's examples give just what it shows.
import ./player { Player, comparing, down }

const readme: [u8] = embed "../README.md"

fn readme_shows(lines: [Str]) -> Bool { readme.contains("```\n{lines.join("\n")}\n```") }

fn Player.sees_readme_block(self, first_row: Size, rows: Size) -> Bool {
  screen = @frame.text()
  readme_shows(screen.lines()[first_row..first_row + rows])
}

test "the first experiment is as shown, however long dinner ran before it" {
  var player = Player("")
  player.watch_for(each(0s, 2s))
  player.press(" 1...")
  expect player.sees_readme_block(first_row: 0, rows: 24)
  player.press("m{down.repeat(3)}\r...")
  expect player.sees("DINING") and player.sees_readme_block(first_row: 20, rows: 1)
  expect player.app.dinner.diners[4].is_eating()
  player.press("mer")
  player.step(12)
  expect player.sees("LIVELOCK") and player.sees_readme_block(first_row: 20, rows: 1)
}

test "the first comparison is as shown" {
  var player = comparing(" 1")
  screen = player.frame.text()
  expect readme_shows(screen.lines()[5..14].map(line => line.split_text("│").list()[1].trim_end()))
  player.choose_row(4)
  expect player.sees("tick 2 · lockstep · paused")
  expect player.sees_readme_block(first_row: 1, rows: 1)
}
