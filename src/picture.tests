import ./dinner { Dinner }
import ./helpers { in_lockstep, ring, run }
import ./lessons { Lesson }
import ./player { Player }
import ./seating
import ./utensil { fork }
import ./verdict { Verdict }

fn picture_of(dinner: Dinner) -> Frame {
  var frame = Frame.new((45, 17))
  draw(edit frame, dinner.diners, mood.moods(dinner.diners, Verdict(dinner.diners)), 0)
  frame
}

test "each lesson's picture has every diner and utensil once, with held ones highlighted" {
  var dinner = each(Lesson.all).dinner()
  for _ in 0..60 {
    dinner.tick()
    frame = picture_of(dinner)
    text = frame.text()
    highlighted = frame.runs().flat_map(row => row.filter(part => part.style.reverse))
    for diner in dinner.diners {
      expect text.count(diner.name) == 1
      for utensil in diner.needs {
        is_held = dinner.diners.any(other => other.held.has(utensil))
        expect text.count(utensil.label()) == 1
        expect highlighted.any(part => part.text == utensil.label()) == is_held
      }
    }
  }
}

// Returns the middle of each place where the word is drawn.
fn places_of(frame: Frame, word: Str) -> List<Cell> {
  var places = List<Cell>()
  text = frame.text()
  for row, line in text.lines() {
    letters = line.char_list()
    for column in 0..letters.size {
      if letters[column..].first_items(word.char_count()) == word.char_list() {
        places.push((column + word.char_count() / 2, row))
      }
    }
  }

  places
}

fn arrowheads(frame: Frame) -> List<Cell> {
  "►◢▼◣◄◤▲◥".char_list().flat_map(head => places_of(frame, "{head}"))
}

test "there's an arrowhead beside each diner who's waited for, and no others" {
  var dinner = each(Lesson.all).dinner()
  for _ in 0..60 {
    dinner.tick()
    frame = picture_of(dinner)
    names = dinner.diners.map(diner => places_of(frame, diner.name)[0])
    heads = arrowheads(frame)
    pointed_at = heads.filter_map(((column, row)) => {
      names.find_min_by(((x, y)) => (x - column).abs() + 2 * (y + 1 - row).abs())
    })

    var waited_for = List<Size>()
    for seat in 0..names.size { waited_for += waiting.blockers(dinner.diners, seat) }
    expect pointed_at.sorted() == waited_for.sorted()
  }
}

// No two of these have the same colour, so an arrow's colour says whose it is.
const distinct_moods: List<Mood> = [:thinking, :waiting, :yielding, :eating, :frozen, :starving]

// Returns the cells that have the dots of an arrow's shaft, in this colour.
fn shaft_cells(frame: Frame, color: Color) -> List<Cell> {
  var cells = List<Cell>()
  for row, parts in frame.runs() {
    var column = 0
    for part in parts {
      for letter in part.text.chars {
        if letter is '⠁'..='⣿' and part.style.color == color { cells.push((column, row)) }
        column += 1
      }
    }
  }

  cells
}

// A row is as tall as two columns are wide.
fn distance(a: Cell, b: Cell) -> F64 {
  Point { x: F64(a.0 - b.0), y: 2.0 * F64(a.1 - b.1) }.length()
}

// A name is the first of its label's three rows.
fn nearest_label(frame: Frame, diners: [Diner], cell: Cell) -> Size? {
  diners.find_min_by(diner => distance(places_of(frame, diner.name)[0], (cell.0, cell.1 - 1)))
}

// Returns the seat whose label the cell touches, allowing for the label's margin.
fn label_beside(frame: Frame, diners: [Diner], cell: Cell) -> Size? {
  text = frame.text()
  rows = text.lines().map(line => line.char_list())
  for row in cell.1 - 1..=cell.1 + 1 {
    for column in cell.0 - 2..=cell.0 + 2 {
      if rows.get(row)?.get(column) is some('A'..='Z' | 'a'..='z' | '!') {
        return nearest_label(frame, diners, (column, row))
      }
    }
  }

  none
}

test "an arrow runs from the diner who waits to the one who's waited for" {
  size = each(2..=distinct_moods.size)
  from = each(0..size)
  to = (from + each(1..size)) % size
  var diners = seating.round_table(size, :left_first).map(diner => Diner { ..diner, needs: [] })
  diners[from] = Diner { ..diners[from], needs: [fork(1)], activity: :reaching }
  diners[to] = Diner { ..diners[to], needs: [fork(1)], held: [fork(1)], activity: :eating(1) }

  var frame = Frame.new(each((45, 17), (90, 40)))
  draw(edit frame, diners, distinct_moods[..size], 0)
  for seat, drawn in distinct_moods {
    expect shaft_cells(frame, drawn.color).is_empty() == (seat != from)
  }

  heads = arrowheads(frame)
  expect heads.size == 1 and label_beside(frame, diners, heads[0]) == to

  // The shaft reaches the label of the diner who waits, and doesn't go on to anyone else's.
  shaft = shaft_cells(frame, distinct_moods[from].color)
  expect shaft.any(cell => label_beside(frame, diners, cell) == from)
  farthest = shaft.max_by(cell => distance(cell, heads[0]))
  expect farthest is some(cell) and nearest_label(frame, diners, cell) == from
}

test "among many arrows, each waiting diner has one that starts beside them, and nobody else does" {
  var dinner = each(Lesson.all).dinner()
  for _ in 0..60 {
    dinner.tick()
    diners = dinner.diners

    // The utensils are left off, since one may be laid on top of an arrow's first cells.
    var picture = Picture { frame: Frame.new((45, 17)), plan: FloorPlan(45, 17, diners.size) }
    for seat, diner in diners {
      picture.draw_diner(seat, diner, :waiting, is_selected: false)
    }

    picture.draw_arrows(diners, distinct_moods[..diners.size])
    frame = picture.frame
    for seat in 0..diners.size {
      shaft = shaft_cells(frame, distinct_moods[seat].color)
      if waiting.blockers(diners, seat).is_empty() {
        expect shaft.is_empty()
      } else {
        expect shaft.any(cell => label_beside(frame, diners, cell) == seat)
      }
    }
  }
}

test "the frozen circle's arrows go counterclockwise" {
  var dinner = Lesson.deadlock.dinner()
  run(edit dinner, 3)
  frame = picture_of(dinner)
  expect places_of(frame, "◄") is [(_, top)]
    and places_of(frame, "►") is [(_, bottom)]
    and top < bottom
}

test "a small window shows every arrow of a circle of up to twenty" {
  size = each(2..=20)
  var dinner = in_lockstep(ring(size, each(:left_first, :right_first)))
  run(edit dinner, 3)
  expect arrowheads(picture_of(dinner)).size == size
}

test "those arrows are still shown when the notice has taken rows from the picture" {
  size = each(7..=20)
  player =
    Player.at_table(in_lockstep(seating.round_table(size, each(:left_first, :right_first))), "...")
  expect arrowheads(player.frame).size == size
}
