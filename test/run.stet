// Types into the built program, PROGRAM, on a terminal of its own, and checks what it draws.
//
// Keep this to starting, a key or two and quitting. Test whole screens with a ui.Session.
import ./student { Student, down }

fn main() {
  var student = Student()
  student.wait_for("DEADLOCK")
  student.press("++2")
  student.wait_for("LIVELOCK")
  student.press("+3")
  student.wait_for("STARVATION")

  // The comparison fills in by itself, and a row of it can be replayed.
  student.press("1c")
  student.wait_for("asks waiter    199")
  student.press("\r")
  student.wait_for("The first DEADLOCK is at tick 3.")

  // With 200 diners, "all or none" is a second of work away when the first row is ready. So if
  // Enter does nothing there, the keys were answered in the middle of that work.
  student.press("6{"a".repeat(195)}pc")
  student.wait_for("0/10      0/10")
  student.press("{down.repeat(6)}\r\x1bg ")
  student.wait_for("asks waiter · light eater")

  // A banquet of 300 freezes too.
  student.press("1{"a".repeat(295)}r")
  student.wait_for("296/300")
  student.wait_for("DEADLOCK  Arendt → Foot")
  student.wait_for("Zeno … and 278 more")

  // A snatch thaws it, and it freezes again when the fork is snatched back.
  student.press(" s")
  student.wait_for("DINING  0 eating, 300 hungry")
  student.press("{down}s")
  student.wait_for("Zeno … and 278 more")

  // It thaws for good once everyone asks the waiter.
  student.press(" m{down.repeat(6)}e")
  student.wait_for("asks waiter · normal eater")
  student.wait_for("DINING")

  student.quit()
}
