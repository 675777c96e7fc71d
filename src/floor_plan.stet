// Where the seats and the table fall on the screen.
import math { pi, tau }

// The middle of the table is at (0, 0), the seats are 1 away from it, and y grows downward.
pub data Point { x: F64, y: F64 }

pub fn Point.plus(self, other: Point) -> Point { Point { x: @x + other.x, y: @y + other.y } }

pub fn Point.minus(self, other: Point) -> Point { @plus(other.times(-1.0)) }

pub fn Point.times(self, factor: F64) -> Point { Point { x: @x * factor, y: @y * factor } }

pub fn Point.length(self) -> F64 { (@x * @x + @y * @y).sqrt() }

pub fn Point.toward(self, other: Point, share: F64) -> Point {
  @plus(other.minus(self).times(share))
}

// A column and a row.
pub type Cell = (Int, Int)

// How much is written at each seat, from most to least.
pub table Detail | columns: Int | rows: Int {
  full           | 11           | 3
  mood           | 10           | 2
  name_only      | 8            | 1
  initial        | 1            | 1
}

// `middle` and `radius` are measured in cells.
pub type FloorPlan { pub readonly detail: Detail, seat_count: Size, middle: Point, radius: Point }

// Chooses the most detail that leaves room for arrows between the seats.
pub fn FloorPlan.new(columns: Size, rows: Size, seat_count: Size) -> FloorPlan {
  for detail in Detail.all {
    plan = lay_out(columns, rows, seat_count, detail)
    if plan.has_elbow_room() { return plan }
  }

  lay_out(columns, rows, seat_count, :initial)
}

fn lay_out(columns: Size, rows: Size, seat_count: Size, detail: Detail) -> FloorPlan {
  across = F64(max(columns - detail.columns, 1)) / 2.0
  down = F64(max(rows - detail.rows, 1)) / 2.0

  // A cell is about twice as tall as it's wide, so this keeps the table nearly round.
  radius = Point { x: min(across, down * 2.7), y: min(down, across / 2.0) }

  // With an odd number, nobody sits at the very bottom, so the table moves down to share the slack.
  slack = if seat_count % 2 == 1 { radius.y * (1.0 - (pi / F64(seat_count)).cos()) } else { 0.0 }
  middle = Point { x: F64(columns) / 2.0, y: F64(rows) / 2.0 + (slack / 2.0).round() }
  FloorPlan { detail, seat_count, middle, radius }
}

fn FloorPlan.has_elbow_room(self) -> Bool {
  if @seat_count == 1 { return true }
  for seat in 0..@seat_count {
    gap = @on_screen(@seat(seat)).minus(@on_screen(@seat(seat + 1)))
    if gap.x.abs() < F64(@detail.columns + 2) and gap.y.abs() < F64(@detail.rows + 1) {
      return false
    }
  }

  true
}

// The seats go counterclockwise from the top, which puts the next one on a diner's right.
pub fn FloorPlan.seat(self, seat: Int) -> Point {
  angle = tau * F64(seat) / F64(@seat_count)
  Point { x: -angle.sin(), y: -angle.cos() }
}

// Returns how far an arrow bows, for its length. One between neighbours follows the ring of seats,
// and so stays in the picture.
pub fn FloorPlan.bow(self) -> F64 { (pi / F64(2 * max(@seat_count, 4))).tan() }

// Returns a position in cells, with the fractions kept.
pub fn FloorPlan.on_screen(self, point: Point) -> Point {
  @middle.plus(Point { x: point.x * @radius.x, y: point.y * @radius.y })
}

fn FloorPlan.table_radius(self) -> Point {
  @radius.minus(Point { x: F64(@detail.columns + 1) / 2.0, y: F64(@detail.rows) / 2.0 + 1.0 })
}

// Like `on_screen`, for a point whose distance is 1 at the table's edge.
pub fn FloorPlan.on_table(self, point: Point) -> Point {
  @middle.plus(Point { x: point.x * @table_radius().x, y: point.y * @table_radius().y })
}

pub fn FloorPlan.is_table(self, x: F64, y: F64) -> Bool {
  radius = @table_radius()
  Point { x: (x - @middle.x) / radius.x, y: (y - @middle.y) / radius.y }.length() <= 1.0
}

pub fn cell_at(position: Point) -> Cell { (whole(position.x), whole(position.y)) }

fn whole(coordinate: F64) -> Int {
  coordinate.floor().to_int() else panic("a position on the screen is finite")
}

test "a crowd gets shorter labels, unless the window grows too" {
  expect FloorPlan(44, 16, each(1, 2, 5)).detail is :full
  expect FloorPlan(44, 16, 12).detail is :initial
  expect FloorPlan(100, 44, 12).detail is :full
}
