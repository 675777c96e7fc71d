// Checks that the comparison's time grows roughly in step with the table, at each kind of table and
// whatever is drawn behind the dialog. It wants an idle machine, so the gate doesn't run it:
//
//     stet build && PROGRAM=tmp/main stet run slow/growth.stet
import /test/student { Student }

// Takes a lesson of five diners, and keys to press once the table has grown.
fn time_to_compare(lesson: Int, size: Size, keys: Str) -> Duration {
  var student = Student()
  student.press(" {lesson}{"a".repeat(size - 5)}{keys}....")
  student.wait_for("tick 4 ")
  time = student.compare()
  student.press("q.")
  student.wait_for("tick 5 ")
  check_keys(edit student)
  student.quit()
  time
}

// Opens the comparison at tick 5, and closes it in the middle of its work.
fn check_keys(edit student: Student) {
  student.press("c")
  student.wait_for("0/10  ")
  start = Clock.monotonic()
  student.press("q.")
  student.wait_for("tick 6 ")
  time = Clock.monotonic() - start
  if time > 1s { panic("the keys took {time}") }
}

fn main() -> u8 {
  var is_too_slow = false

  // These are a frozen circle, greedy eaters in the waiter's line, and a shared spoon.
  for lesson in [1, 6, 7] {
    for (pace, keys) in [("lockstep", ""), ("natural", "p")] {
      (small, large) = (time_to_compare(lesson, 100, keys), time_to_compare(lesson, 300, keys))
      Console.print("lesson {lesson}, {pace}: {small.ms()} ms for 100, {large.ms()} ms for 300")

      // Work for each diner would take three times as long, and work for each pair nine times.
      if large > small * 6 or large > 30s { is_too_slow = true }
    }
  }

  Console.print(if is_too_slow { "FAILED" } else { "passed" })
  u8(Int(is_too_slow))
}
