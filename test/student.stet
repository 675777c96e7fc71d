// Someone at the keyboard of the built program, PROGRAM, on a terminal of its own.
import exec
import settings
import tasks
import extra/tui

pub const down = "\x1b[B"

// `screen` is a terminal emulator.
pub type Student { child: exec.Child, screen: tui.Pane }

pub fn Student.new() -> Student {
  program = settings.program("PROGRAM") else panic("PROGRAM isn't set")
  options = exec.Start {
    input: :terminal,
    output: :terminal,
    rows: 24,
    columns: 80,
    input_permit: exec.any_input(),
  }

  :started(child) = exec.start(program, options) else panic("it didn't start")
  var student = Student { child, screen: tui.Pane.new(80, 24, 0) }
  student.wait_for("Table Manners")
  student
}

pub fn Student.press(self, keys: Str) {
  terminal = Exec.stream(@child, :input) else panic("it has no terminal")
  terminal.add(keys.bytes)
}

pub fn Student.reads(self) -> Text { @screen.frame(0).text() }

// Plays the next piece of the program's output on the screen.
fn Student.look_for(edit self, wanted: Str, patience: Duration) {
  terminal = Exec.stream(@child, :input) else panic("it has no terminal")
  output = tasks.limit_waits(patience, () => terminal.next()) catch _ { none }
  _ = @screen.push(output else panic("it didn't show {wanted}, but {@reads()}"))
}

pub fn Student.wait_for(edit self, text: Str) {
  while not @reads().contains(text) { @look_for(text, patience: 10s) }
}

// Returns the six figures of each of the comparison's complete rows.
pub fn Student.reads_rows(self) -> List<List<Int>> {
  screen = @reads()
  screen.lines().filter(line => line.count("/10 ") == 3).map(line => {
    row = line.split_text("│").get(1) else panic("the dialog has a border")
    row.words().filter_map(word => word.trim_suffix("/10").to_int())
  })
}

// Opens the comparison, and returns how long its rows took.
pub fn Student.compare(edit self) -> Duration {
  start = Clock.monotonic()
  @press("c")
  while @reads_rows().size < 8 or @screen.is_updating() { @look_for("eight rows", patience: 60s) }
  Clock.monotonic() - start
}

pub fn Student.quit(self) {
  @press("q")

  // Read to the end, since it can't end while the terminal's buffer is full.
  terminal = Exec.stream(@child, :input) else panic("it has no terminal")
  while tasks.limit_waits(10s, () => terminal.next()) is not none {}
  if not exec.wait_for_end(@child) is :exited(0) { panic("it didn't end cleanly") }
}
