// Someone at the keyboard of the whole program, with no terminal.
import extra/term_ui as ui
import extra/tui { Frame }
import ./app { App, at_own_table }
import ./dinner { Dinner }
import ./helpers
import ./view

pub const up = "\x1b[A"
pub const down = "\x1b[B"
pub const right = "\x1b[C"
pub const left = "\x1b[D"
pub const escape = "\x1b"

pub const usual_hint = "Changes take effect at once. Press r to see this table from the start."

pub type Player { pub app: App, pub session: ui.Session, pub frame: Frame }

// Starts the program, and presses these keys.
pub fn Player.new(keys: Str, size: (Size, Size) = (80, 24)) -> Player {
  var player = Player { app: App.new(), session: ui.Session.new(size), frame: Frame.new((0, 0)) }
  player.press(keys)
  player
}

// Starts the program at this table, and presses these keys.
pub fn Player.at_table(take dinner: Dinner, keys: Str) -> Player {
  var player = Player("")
  player.app = at_own_table(dinner)
  player.press(keys)
  player
}

// Opens a lesson, paused, steps to this tick, and then presses these keys.
pub fn lesson_at(digit: Int, tick: Size, keys: Str = "") -> Player {
  Player(" {digit}{".".repeat(tick)}{keys}")
}

pub fn Player.look(edit self) {
  @frame = @session.render((edit provider) => with ui.View = edit provider { view.show(edit @app) })
}

pub fn Player.press(edit self, keys: Str) {
  @session.send_keys(keys, uses_alt: false)
  @look()
}

pub fn Player.step(edit self, ticks: Size) { @press(".".repeat(ticks)) }

// Returns the tick at which the banner stops saying that all is well.
pub fn Player.step_to_trouble(edit self) -> Int {
  while @sees("DINING") and @app.dinner.ticks < 1000 { @press(".") }
  @app.dinner.ticks
}

pub fn Player.watch_for(edit self, time: Duration) {
  for _ in 0..time / 10ms {
    @session.advance(10ms)
    @look()
  }
}

// Opens the comparison, and waits for all of its rows.
pub fn Player.compare(edit self) {
  @press("c")
  while @app.dialog is :comparison(compared) and not compared.is_complete() { @watch_for(10ms) }
}

// Starts the program, presses these keys, and then compares.
pub fn comparing(keys: Str) -> Player {
  var player = Player(keys)
  player.compare()
  player
}

// Presses Enter on a row of a comparison that has just been opened.
pub fn Player.choose_row(edit self, index: Size) { @press("{down.repeat(index)}\r") }

pub fn Player.meals(self) -> List<Int> { helpers.meals(@app.dinner) }

pub fn Player.longest_waits(self) -> List<Int> {
  @app.dinner.diners.map(diner => diner.longest_wait)
}

pub fn Player.sees(self, text: Str) -> Bool { @frame.text().contains(text) }

// Returns the comparison's headings and rows, with one space between words.
pub fn Player.reads_table(self) -> List<Text> {
  screen = @frame.text()
  lines = screen.lines()
  top = lines.find_where(line => line.contains("Fewest")) else return []
  lines[top..top + 9].map(line => inside_dialog(line))
}

fn inside_dialog(line: Str) -> Text {
  (line.split_text("│").get(1) else "").words().list().join(" ")
}
