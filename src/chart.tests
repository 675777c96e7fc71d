import ./helpers { AnyTable }
import ./player { Player }

test "the chart shows who goes without" {
  player = Player("3" + ".".repeat(80))
  expect player.sees("Meals") and player.sees("Longest wait")
  expect player.sees("Cicero   6 ███") and player.sees("Erasmus  0     ") and player.sees("77 ███")
}

// The model just watches. A meal is a spell of eating with everything in hand, and a wait is the
// spell between thinking and eating.
test "the chart's numbers are those that an onlooker would count" (drawn: AnyTable) {
  var dinner = drawn.dinner()
  size = dinner.diners.size
  var diaries = List.filled(size, Text())
  for _ in 0..60 {
    dinner.tick()
    for seat, diner in dinner.diners {
      diaries[seat].add(match diner.activity {
        :thinking(_) => "t"
        :eating(_) if diner.needs.all(utensil => diner.held.has(utensil)) => "e"
        else => "w"
      })
    }
  }

  var frame = Frame.new((50, size + 1))
  draw_bars(edit frame, dinner.diners, List.filled(size, Mood.thinking), 0)
  text = frame.text()
  for seat, diary in diaries {
    // The last entry's tick has only just begun.
    waits = diary.bytes[..59].split_where(entry => entry != 'w')
    longest = waits.map(spell => spell.size).max() else 0
    shown = text.lines()[seat + 1].words().filter_map(word => word.to_int())
    expect shown == [diary.count("et"), longest]
  }
}

test "the timeline is flat in a deadlock, and busy in a livelock" {
  (lesson, line) = each(("1", "···──────────"), ("2", "···─~~~─~~~─~"), ("3", "···■■■■■■■■■·"))
  expect Player(lesson + ".".repeat(13)).sees("Arendt  {line} ")
}
