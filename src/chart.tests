import ./evening { AnyEvening }
import ./helpers { AnyTable }
import ./onlooker { Onlooker }
import ./player { Player, down, escape, lesson_at, up }

test "the chart shows who goes without" {
  player = lesson_at(3, 80)
  expect player.sees("Meals") and player.sees("Longest wait")
  expect player.sees("Cicero   6 ███") and player.sees("Erasmus  0     ") and player.sees("77 ███")
}

// The model just watches. A meal is a spell of eating with everything in hand, and a wait is the
// spell between thinking and eating.
test "the chart's numbers are those that an onlooker would count" (drawn: AnyTable) {
  var dinner = drawn.dinner()
  size = dinner.diners.size
  var diaries = List.filled(size, Text())
  for _ in 0..60 {
    dinner.tick()
    for seat, diner in dinner.diners {
      diaries[seat].add(match diner.activity {
        :thinking(_) => "t"
        :eating(_) if diner.needs.all(utensil => diner.held.has(utensil)) => "e"
        else => "w"
      })
    }
  }

  var frame = Frame.new((50, size + 1))
  draw_bars(edit frame, dinner.diners, List.filled(size, Mood.thinking), 0)
  text = frame.text()
  for seat, diary in diaries {
    // The last entry's tick has only just begun.
    waits = diary.bytes[..59].split_where(entry => entry != 'w')
    longest = waits.map(spell => spell.size).max() else 0
    shown = text.lines()[seat + 1].words().filter_map(word => word.to_int())
    expect shown == [diary.count("et"), longest]
  }
}

// Returns the numbers that the chart shows beside a name.
fn numbers_beside(screen: Str, name: Str) -> List<Int> {
  for line in screen.lines() {
    // On the whole screen, the chart is inside a border.
    row = line.cut_text("│").1 else line
    if row.trim_start().starts_with("{name} ") {
      return row.words().filter_map(word => word.to_int())
    }
  }

  []
}

test "the chart agrees with an onlooker, however the table changes" (evening: AnyEvening) {
  var onlooker = Onlooker()
  evening.play((before, step, diners) => {
    onlooker.watch(before, step, diners)
    var frame = Frame.new((30, diners.size + 1))
    draw_bars(edit frame, diners, List.filled(diners.size, Mood.thinking), 0)
    text = frame.text()
    for diner in diners {
      record = onlooker.record_of(diner)
      expect numbers_beside(text, diner.name) == [record.meals, record.waits.max() else 0]
    }
  })
}

test "a longest wait survives a change of company, manners or needs" {
  // Erasmus has waited for 77 ticks, and is selected.
  var player = lesson_at(3, 80, up)
  player.press(each("a", "{down}a", "{down.repeat(2)}x", "m{down}\r", "m{down}e", "uk", "g"))
  player.press(escape)
  expect player.sees("Your own table")
  expect numbers_beside(player.frame.text(), "Erasmus") == [0, 77]
  expect numbers_beside(player.frame.text(), "Cicero").first() == 6
}

test "a newcomer inherits no wait, from their neighbour or from a namesake who left" {
  (keys, newcomer) = each(("a", "Foot"), ("xa", "Erasmus"))
  player = lesson_at(3, 80, up + keys)
  expect numbers_beside(player.frame.text(), newcomer) == [0, 0]
}

test "a lesson in manners doesn't split a wait in two" {
  // Arendt waits for 10 ticks, and then for 10 more behind the rest of the circle.
  var player = lesson_at(1, 13, "m{down.repeat(5)}\r")
  player.step(10)
  expect numbers_beside(player.frame.text(), "Arendt") == [0, 20]
}

test "the timeline is flat in a deadlock, and busy in a livelock" {
  (lesson, line) = each((1, "···──────────"), (2, "···─~~~─~~~─~"), (3, "···■■■■■■■■■·"))
  expect lesson_at(lesson, 13).sees("Arendt  {line} ")
}

test "a chart that has scrolled keeps each diner's numbers and timeline beside their name" {
  diners = List.filled_by(9, seat => Diner {
    name: "Guest{seat}",
    needs: [],
    meals: seat,
    longest_wait: 20 + seat,
    diary: List.filled(seat + 1, Phase.eating),
  })

  selected = each(0..diners.size)
  moods = List.filled(diners.size, Mood.thinking)
  var bars = Frame.new((40, 5)), timeline = Frame.new((40, 5))
  draw(edit bars, diners, moods, selected)
  expect numbers_beside(bars.text(), "Guest{selected}") == [selected, 20 + selected]
  draw_timeline(edit timeline, diners, moods, selected)
  expect timeline.text().contains("Guest{selected} {"■".repeat(selected + 1)}\n")
}

// Returns the first line inside the chart's border.
fn Player.reads_headings(self) -> Text {
  screen = @frame.text()
  screen.lines()[3].split_text("│").get(1) else panic("the chart has a border")
}

test "a crowd's headings are whole" {
  (newcomers, position) = each((233, "234/238"), (295, "296/300"))
  headings = Player(" 1" + "a".repeat(newcomers)).reads_headings()
  expect headings.words().list() == ["↕", position, "Meals", "Longest", "wait"]
}

test "a lesson's two columns share the room equally" {
  expect Player(" 1").reads_headings() == "        Meals       Longest wait "
}

// Diners can leave, so a crowd of any size may have long names or short ones. At 80 by 24, the
// chart has 33 columns.
test "every heading is whole, apart and over its column, whoever is at the table" {
  size = each(1, 9, 10, 99, 100, 999, 1000)
  guest = Diner { name: "N".repeat(each(4..=11)), needs: [], meals: 1234, longest_wait: 56_789 }
  (diners, moods) = (List.filled(size, guest), List.filled(size, Mood.thinking))
  selected = each(0, size - 1)
  position = if size > 1 { "↕ {selected + 1}/{size} " } else { "" }

  var bars = Frame.new((each(33, 34, 50), 5))
  var timeline = copy bars
  draw_bars(edit bars, diners, moods, selected)
  draw_timeline(edit timeline, diners, moods, selected)
  expect bars.text().lines()[0].words().list().join(" ") == "{position}Meals Longest wait"
  expect timeline.text().lines()[0].words().list().join(" ") == "{position}Lately"

  // Without the arrow and the bars, each byte is a column.
  lines =
    bars.text().lines().map(line => line.char_list().map(letter => u8.of(Int(letter)) else ' '))
  expect lines[0].find_bytes("Meals") == lines[1].find_bytes("1234 ")
  expect lines[0].find_bytes(" Longest") == lines[1].find_bytes(" 56789")
}
