// The bars of each diner's meals and longest wait, and a timeline of what they've been doing.
import extra/tui { Frame, Run, Style }
import ./diner { Diner, Phase }
import ./mood { Mood }

const eighths: List<Text> = ["", "▏", "▎", "▍", "▌", "▋", "▊", "▉"]

// A scale doubles when a bar outgrows it, so that bars are seen to grow even if they're all equal.
fn scale_for(largest: Int) -> Int {
  var scale = 10
  while scale < largest { scale *= 2 }
  scale
}

expect scale_for(0) == 10 and scale_for(10) == 10 and scale_for(41) == 80

// The length is rounded up, so that only 0 has no bar.
fn bar(value: Int, scale: Int, width: Size) -> Text {
  length = (value * width * 8).ceil_div(scale)
  "█".repeat(length / 8) + eighths[length % 8]
}

expect bar(0, 10, 5) == "" and bar(5, 10, 5) == "██▌" and bar(10, 10, 5) == "█████"
expect bar(1, 10_000, 5) == "▏"

// Returns the first seat that's shown and the end, keeping the selected one in view.
fn visible_seats(count: Size, selected: Size, rows: Size) -> (Size, Size) {
  if count <= rows { return (0, count) }
  first = (selected - rows / 2).clamp(0, count - rows)
  (first, first + rows)
}

expect visible_seats(5, 4, 9) == (0, 5) and visible_seats(20, 0, 4) == (0, 4)
expect visible_seats(20, 10, 4) == (8, 12) and visible_seats(20, 19, 4) == (16, 20)

// The bars come first, and the timeline gets any room that's left.
pub fn draw(edit frame: Frame, diners: [Diner], moods: [Mood], selected: Size) {
  draw_bars(edit frame, diners, moods, selected)
  top = diners.size + 2
  if frame.rows - top > timeline_trimmings {
    var timeline = Frame.new((frame.columns, frame.rows - top))
    draw_timeline(edit timeline, diners, moods, selected)
    frame.put_frame(0, top, timeline)
  }
}

// Draws a heading, and below it a row for each diner that there's room for.
fn draw_bars(edit frame: Frame, diners: [Diner], moods: [Mood], selected: Size) {
  seats = visible_seats(diners.size, selected, max(frame.rows - 1, 0))
  left = draw_names(edit frame, diners, moods, selected, seats)
  meals = Series { title: "Meals", mood: :eating, values: diners.map(diner => diner.meals) }
  waits = Series {
    title: "Longest wait",
    mood: :waiting,
    values: diners.map(diner => diner.longest_wait),
  }

  // Each has half of the room, but the meals give up what they can spare for the longer heading.
  room = frame.columns - left
  meals_width = min(room / 2, max(room - waits.title.size, meals.title.size + 1))
  meals.draw(edit frame, left, meals_width - 1, seats)
  waits.draw(edit frame, left + meals_width, room / 2, seats)
}

// Returns the column after the names, and after the position that's above them when they scroll.
fn draw_names(
  edit frame: Frame,
  diners: [Diner],
  moods: [Mood],
  selected: Size,
  seats: (Size, Size),
) -> Int {
  (first, end) = seats
  var width = diners.map(diner => diner.name.size).max() else 0
  if end - first < diners.size {
    frame.put(0, 0, scroll_position(selected + 1, diners.size), Style { dim: true })

    // There's room for the last position, so that the columns don't move with the selection.
    width = max(width, scroll_position(diners.size, diners.size).char_count())
  }

  for seat in first..end {
    style = Style { color: moods[seat].color, reverse: seat == selected }
    frame.put(0, seat - first + 1, diners[seat].name, style)
  }

  width + 1
}

fn scroll_position(place: Int, count: Size) -> Text { "↕ {place}/{count}" }

data Series { title: Text, mood: Mood, values: List<Int> }

fn Series.draw(self, edit frame: Frame, left: Int, width: Int, seats: (Size, Size)) {
  (first, end) = seats
  scale = scale_for(@values.max() else 0)
  digits = "{scale}".size
  frame.put(left, 0, @title, Style { bold: true })
  for row, value in @values[first..end] {
    frame.put(left, row + 1, "{value}".pad_start(digits), Style {})
    frame.put(
      left + digits + 1,
      row + 1,
      bar(value, scale, max(width - digits - 1, 0)),
      @mood.style(),
    )
  }
}

// The rows of its heading and its legend.
const timeline_trimmings = 2

fn draw_timeline(edit frame: Frame, diners: [Diner], moods: [Mood], selected: Size) {
  (first, end) = visible_seats(diners.size, selected, frame.rows - timeline_trimmings)
  left = draw_names(edit frame, diners, moods, selected, (first, end))
  frame.put(left, 0, "Lately", Style { bold: true })
  for row, diner in diners[first..end] {
    latest = diner.diary.last_items(max(frame.columns - left, 0))
    frame.put_row(left, row + 1, latest.map(phase => mark(phase)))
  }

  legend: List<(Phase, Text)> = [
    (:thinking, "think"),
    (:hungry, "wait"),
    (:backing_off, "back off"),
    (:eating, "eat"),
  ]
  runs = legend.flat_map(((phase, word)) => [
    mark(phase),
    Run { text: " {word} ", style: Style { dim: true } },
  ])
  frame.put_row(0, end - first + 1, runs)
}

fn mark(phase: Phase) -> Run {
  match phase {
    :thinking => Run { text: "·", style: Mood.thinking.style() }
    :hungry => Run { text: "─", style: Mood.waiting.style() }
    :backing_off => Run { text: "~", style: Mood.pausing.style() }
    :eating => Run { text: "■", style: Mood.eating.style() }
  }
}
