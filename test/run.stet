// Types into the built program, PROGRAM, on a terminal of its own, and checks what it draws.
//
// Keep this to starting, a key or two and quitting. Test whole screens with a ui.Session.
import exec
import net
import settings
import tasks
import extra/tui

// Plays the program's output on `screen`, which is a terminal emulator, until that shows `text`.
fn wait_for(terminal: net.Conn, edit screen: tui.Pane, text: Str) {
  while not screen.frame(0).text().contains(text) {
    output = tasks.limit_waits(10s, () => terminal.next()) catch _ { none }
    _ = screen.push(output else panic("it didn't show {text}, but {screen.frame(0).text()}"))
  }
}

fn main() {
  program = settings.program("PROGRAM") else panic("PROGRAM isn't set")
  options = exec.Start {
    input: :terminal,
    output: :terminal,
    rows: 24,
    columns: 80,
    input_permit: exec.any_input(),
  }

  // To pass arguments, write "{program} ARG" in place of `program`.
  :started(child) = exec.start(program, options) else panic("it didn't start")
  terminal = Exec.stream(child, :input) else panic("it has no terminal")
  var screen = tui.Pane.new(80, 24, 0)
  wait_for(terminal, edit screen, "DEADLOCK")
  terminal.add("++2".bytes)
  wait_for(terminal, edit screen, "LIVELOCK")
  terminal.add("+3".bytes)
  wait_for(terminal, edit screen, "STARVATION")

  // The comparison fills in by itself, and a row of it can be replayed.
  terminal.add("1c".bytes)
  wait_for(terminal, edit screen, "asks waiter    199")
  terminal.add("\r".bytes)
  wait_for(terminal, edit screen, "The first DEADLOCK is at tick 3.")

  // With 100 diners, "all or none" is seconds of work away when the first row is ready. So if Enter
  // does nothing there, the keys were answered in the middle of that work.
  terminal.add("6{"a".repeat(95)}pc".bytes)
  wait_for(terminal, edit screen, "0/10      0/10")
  terminal.add("{"\x1b[B".repeat(6)}\r\x1bg ".bytes)
  wait_for(terminal, edit screen, "asks waiter · light eater")

  // A banquet of 300 freezes too.
  terminal.add("1{"a".repeat(295)}r".bytes)
  wait_for(terminal, edit screen, "296/300")
  wait_for(terminal, edit screen, "DEADLOCK  Arendt → Foot")
  wait_for(terminal, edit screen, "Zeno … and 278 more")

  // A snatch thaws it, and it freezes again when the fork is snatched back.
  terminal.add(" s".bytes)
  wait_for(terminal, edit screen, "DINING  0 eating, 300 hungry")
  terminal.add("\x1b[Bs".bytes)
  wait_for(terminal, edit screen, "Zeno … and 278 more")

  // It thaws for good once everyone asks the waiter.
  terminal.add(" m{"\x1b[B".repeat(6)}e".bytes)
  wait_for(terminal, edit screen, "asks waiter · normal eater")
  wait_for(terminal, edit screen, "DINING")

  terminal.add("q".bytes)

  // Read to the end, since it can't end while the terminal's buffer is full.
  while tasks.limit_waits(10s, () => terminal.next()) is not none {}
  if not exec.wait_for_end(child) is :exited(0) { panic("it didn't end cleanly") }
}
