// A curved arrow, made of braille dots.
import math { tau }
import ./floor_plan { Cell, FloorPlan, Point, cell_at }

// Clockwise from the right.
const heads: List<Text> = ["►", "◢", "▼", "◣", "◄", "◤", "▲", "◥"]

// A braille character has four rows of two dots, and each dot is a bit of its code.
const dot_bits: [[u8; 2]; 4] = [[0x01, 0x08], [0x02, 0x10], [0x04, 0x20], [0x40, 0x80]]

// The part of an arrow that's in one cell. `heading` is the way that it's going there.
pub data Stroke { cell: Cell, dots: u8, heading: Point }

pub fn braille(dots: u8) -> Text {
  "{Char.of(0x2800 + u32(dots)) else panic("every pattern of dots is a character")}"
}

expect braille(0x09) == "⠉" and braille(0xff) == "⣿"

pub fn Stroke.head(self) -> Text {
  // A row is as tall as two columns are wide.
  turns = (2.0 * @heading.y).atan2(@heading.x) / tau
  eighths = (turns * 8.0).round().to_int() else panic("an angle is finite")
  heads[eighths.floor_mod(8)]
}

// Returns the strokes from the middle of one seat to the middle of another. The curve bows to its
// right, so two diners' arrows to each other stay apart, and a circle goes round the table.
pub fn between(plan: FloorPlan, from: Size, to: Size) -> List<Stroke> {
  (start, end) = (plan.seat(from), plan.seat(to))
  chord = end.minus(start)
  bow = start.toward(end, 0.5).plus(Point { x: -chord.y, y: chord.x }.times(plan.bow()))
  (a, b, c) = (plan.on_screen(start), plan.on_screen(bow), plan.on_screen(end))

  // The steps are short enough that no dot is skipped.
  step = 0.2 / (b.minus(a).length() + c.minus(b).length())
  var strokes = List<Stroke>(), progress = 0.0
  while progress <= 1.0 {
    (behind, ahead) = (a.toward(b, progress), b.toward(c, progress))
    position = behind.toward(ahead, progress)
    cell = cell_at(position)
    if edit strokes.last() is some(last) and last.cell == cell {
      last.dots |= dot_at(position)
    } else {
      strokes.push(Stroke { cell, dots: dot_at(position), heading: ahead.minus(behind) })
    }

    progress += step
  }

  strokes
}

fn dot_at(position: Point) -> u8 {
  (column, row) = cell_at(Point { x: position.x * 2.0, y: position.y * 4.0 })
  dot_bits[row.floor_mod(4)][column.floor_mod(2)]
}
