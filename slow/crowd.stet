// Times the built program's comparison of a round table of 300, and checks its figures. It needs an
// optimized build, so it isn't among the everyday scripts:
//
//     stet build && PROGRAM=tmp/main stet run slow/crowd.stet
import /test/student { Student }

// Takes the columns Meals, Fewest and Longest wait.
fn compare_300(keys: Str, pace: Str, columns: [List<Int>], is_warned: Bool) {
  var student = Student()
  student.press(" 1{"a".repeat(295)}{keys}")
  student.wait_for("296/300")
  student.wait_for(pace)
  time = student.compare()
  if time > 30s { panic("the {pace} rows took {time}") }

  for index, expected in columns {
    if student.reads_rows().map(row => row[index]) != expected {
      panic("it didn't show {expected}, but {student.reads()}")
    }
  }

  if student.reads().contains("Fewest 0 with no trouble?") != is_warned {
    panic("the warning is wrong in {student.reads()}")
  }

  student.press("q")
  student.quit()
}

fn main() {
  compare_300(
    "",
    "lockstep",
    [
      [0, 0, 0, 8581, 0, 16_040, 27_150, 199],
      [0, 0, 0, 0, 0, 38, 90, 0],
      [997, 997, 997, 997, 997, 162, 5, 997],
    ],
    is_warned: true,
  )

  compare_300(
    "p",
    "natural",
    [
      [14_231, 14_231, 14_445, 14_731, 17_322, 14_534, 22_278, 19_381],
      [41, 41, 40, 37, 49, 36, 67, 52],
      [85, 85, 101, 65, 85, 114, 35, 47],
    ],
    is_warned: false,
  )
}
