// Someone at the keyboard of the whole program, with no terminal.
import extra/term_ui as ui
import extra/tui { Frame }
import ./app { App, at_own_table }
import ./dinner { Dinner }
import ./view

pub const up = "\x1b[A"
pub const down = "\x1b[B"
pub const right = "\x1b[C"
pub const escape = "\x1b"

pub type Player { pub app: App, pub session: ui.Session, pub frame: Frame }

// Starts the program, and presses these keys.
pub fn Player.new(keys: Str, size: (Size, Size) = (80, 24)) -> Player {
  var player = Player { app: App.new(), session: ui.Session.new(size), frame: Frame.new((0, 0)) }
  player.press(keys)
  player
}

// Starts the program at this table, and presses these keys.
pub fn Player.at_table(take dinner: Dinner, keys: Str) -> Player {
  var player = Player("")
  player.app = at_own_table(dinner)
  player.press(keys)
  player
}

pub fn Player.look(edit self) {
  @frame = @session.render((edit provider) => with ui.View = edit provider { view.show(edit @app) })
}

pub fn Player.press(edit self, keys: Str) {
  @session.send_keys(keys, uses_alt: false)
  @look()
}

pub fn Player.watch_for(edit self, time: Duration) {
  for _ in 0..time / 10ms {
    @session.advance(10ms)
    @look()
  }
}

// Opens the comparison, and waits for all of its rows.
pub fn Player.compare(edit self) {
  @press("c")
  while @app.dialog is :comparison(compared) and not compared.is_complete() { @watch_for(10ms) }
}

// Starts the program, presses these keys, and then compares.
pub fn comparing(keys: Str) -> Player {
  var player = Player(keys)
  player.compare()
  player
}

pub fn Player.sees(self, text: Str) -> Bool { @frame.text().contains(text) }

// Returns the comparison's headings and rows, with one space between words.
pub fn Player.reads_table(self) -> List<Text> {
  screen = @frame.text()
  lines = screen.lines()
  top = lines.find_where(line => line.contains("Fewest")) else return []
  lines[top..top + 9].map(line => inside_dialog(line))
}

fn inside_dialog(line: Str) -> Text {
  (line.split_text("│").get(1) else "").words().list().join(" ")
}
