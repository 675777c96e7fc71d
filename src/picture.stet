// The table, seen from above.
import extra/tui { Color, Frame, Style }
import ./arrow { Stroke }
import ./diner { Diner }
import ./floor_plan { Cell, FloorPlan, Point, cell_at }
import ./mood { Mood }
import ./utensil { Utensil }
import ./waiting

pub const wood: Color = :rgb(66, 44, 30)
const silver = Style { color: :numbered(253) }

// `labels` has the seat whose label is in each cell. `clutter` has the other cells that are taken.
type Picture {
  frame: Frame,
  plan: FloorPlan,
  labels: Map<Cell, Size> = Map<Cell, Size>(),
  clutter: Set<Cell> = Set<Cell>(),
}

pub fn draw(edit frame: Frame, diners: [Diner], moods: [Mood], selected: Size) {
  var picture = Picture { frame, plan: FloorPlan(frame.columns, frame.rows, diners.size) }
  picture.draw_table()
  for seat, diner in diners {
    if seat != selected {
      picture.draw_diner(seat, diner, moods[seat], is_selected: false)
    }
  }

  // This comes last so that it's on top in a crowd.
  picture.draw_diner(selected, diners[selected], moods[selected], is_selected: true)
  picture.draw_arrows(diners, moods)
  picture.draw_utensils(diners, moods)
  frame = take picture.frame
}

// Returns whether the table covers the top and the bottom half of a cell.
fn Picture.table_at(self, column: Int, row: Int) -> (Bool, Bool) {
  (x, y) = (F64(column) + 0.5, F64(row))
  (@plan.is_table(x, y + 0.25), @plan.is_table(x, y + 0.75))
}

fn Picture.draw_table(edit self) {
  for row in 0..@frame.rows {
    for column in 0..@frame.columns {
      match @table_at(column, row) {
        (true, true) => @frame.put(column, row, " ", Style { background: wood })
        (true, false) => @frame.put(column, row, "▀", Style { color: wood })
        (false, true) => @frame.put(column, row, "▄", Style { color: wood })
        (false, false) => {}
      }
    }
  }
}

// Writes text with the table showing through.
fn Picture.write(edit self, cell: Cell, text: Str, style: Style) {
  (left, row) = cell
  for offset, letter in text.char_list() {
    background = if @table_at(left + offset, row) == (true, true) { wood } else { :usual }
    @frame.put(left + offset, row, "{letter}", Style { ..style, background })
  }
}

fn Picture.draw_diner(edit self, seat: Size, diner: Diner, mood: Mood, is_selected: Bool) {
  detail = @plan.detail
  lines: List<(Text, Style)> = [
    (
      if detail is :initial { diner.name.first_bytes(1) } else { diner.name },
      Style { color: mood.color, bold: true, reverse: is_selected },
    ),
    (mood.word, mood.style()),
    (diner.manners.title, Style { dim: true }),
  ]

  middle = @plan.on_screen(@plan.seat(seat))
  for index, (text, style) in lines.first_items(detail.rows) {
    (left, top) =
      cell_at(middle.minus(Point { x: F64(text.size - 1), y: F64(detail.rows - 1) }.times(0.5)))
    @write((left, top + index), text, style)
    margin = if detail.rows > 1 { 1 } else { 0 }
    for column in left - margin..left + text.size + margin { @labels[(column, top + index)] = seat }
  }
}

fn Picture.is_free(self, cell: Cell) -> Bool { not @labels.has(cell) and not @clutter.has(cell) }

fn Picture.draw_arrows(edit self, diners: [Diner], moods: [Mood]) {
  // Arrows that cross share a cell's dots.
  var dots = Map<Cell, u8>()
  for seat, mood in moods {
    for blocker in waiting.blockers(diners, seat) {
      var strokes = @visible_strokes(seat, blocker)
      tip = strokes.pop() else continue
      for stroke in strokes {
        edit inked = dots.get_or_insert(stroke.cell, 0)
        inked |= stroke.dots
        @write(stroke.cell, arrow.braille(inked), mood.style())
      }

      @write(tip.cell, tip.head(), mood.style())
      @clutter.add(tip.cell)
    }
  }
}

// An arrow passes under other labels and arrowheads, and stops at the label that it points to.
fn Picture.visible_strokes(self, from: Size, to: Size) -> List<Stroke> {
  strokes = arrow.between(@plan, from, to)
  end = strokes.find_where(stroke => @labels.get(stroke.cell) == some(to)) else strokes.size
  strokes[..end].filter(stroke => @is_free(stroke.cell))
}

// A utensil lies among those who need it, and moves in front of whoever picks it up.
fn Picture.draw_utensils(edit self, diners: [Diner], moods: [Mood]) {
  var users = Map<Utensil, List<Size>>()
  for seat, diner in diners {
    for utensil in diner.needs { users.get_or_insert(utensil, []).push(seat) }
  }

  for utensil, seats in users {
    home = @resting_place(seats)
    if seats.first_where(seat => diners[seat].held.has(utensil)) is some(seat) {
      @lay(
        utensil.label(),
        at_distance(@plan.seat(seat).toward(home, 0.4), 0.88),
        moods[seat].in_hand(),
      )
    } else {
      @lay(utensil.label(), home, silver)
    }
  }
}

fn Picture.resting_place(self, seats: [Size]) -> Point {
  var sum = Point { x: 0.0, y: 0.0 }
  for seat in seats { sum = sum.plus(@plan.seat(seat)) }
  sum.times(0.75 / F64(seats.size))
}

fn at_distance(point: Point, distance: F64) -> Point { point.times(distance / point.length()) }

// The steps to try from a place that's taken, nearest first.
const nudges = nearby_steps()

fn nearby_steps() -> List<Cell> {
  var steps = List<Cell>()
  for down in -3..=3 {
    for across in -8..=8 { steps.push((across, down)) }
  }

  steps.sorted_by(((across, down)) => across * across + 4 * down * down)
}

// On a crowded table, a utensil that has no room near its place is left out of the picture.
fn Picture.lay(edit self, label: Str, place: Point, style: Style) {
  width = label.char_count()
  (left, row) = cell_at(@plan.on_table(place).minus(Point { x: F64(width - 1) / 2.0, y: 0.0 }))
  for (across, down) in nudges {
    cells: List<Cell> = List.filled_by(width, offset => (left + across + offset, row + down))
    if cells.all(cell => @is_free(cell) and @table_at(cell.0, cell.1) == (true, true)) {
      @write(cells[0], label, style)
      for offset in -1..=width { @clutter.add((left + across + offset, row + down)) }
      return
    }
  }
}
