import ./dinner { Dinner }
import ./helpers { in_lockstep, ring, run }
import ./lessons { Lesson }
import ./verdict { Verdict }

fn picture_of(dinner: Dinner) -> Frame {
  var frame = Frame.new((45, 17))
  draw(edit frame, dinner.diners, mood.moods(dinner.diners, Verdict(dinner.diners)), 0)
  frame
}

test "each lesson's picture has every diner and utensil once, with held ones highlighted" {
  var dinner = each(Lesson.all).dinner()
  for _ in 0..60 {
    dinner.tick()
    frame = picture_of(dinner)
    text = frame.text()
    highlighted = frame.runs().flat_map(row => row.filter(part => part.style.reverse))
    for diner in dinner.diners {
      expect text.count(diner.name) == 1
      for utensil in diner.needs {
        is_held = dinner.diners.any(other => other.held.has(utensil))
        expect text.count(utensil.label()) == 1
        expect highlighted.any(part => part.text == utensil.label()) == is_held
      }
    }
  }
}

// Returns the middle of each place where the word is drawn.
fn places_of(frame: Frame, word: Str) -> List<Cell> {
  var places = List<Cell>()
  text = frame.text()
  for row, line in text.lines() {
    letters = line.char_list()
    for column in 0..letters.size {
      if letters[column..].first_items(word.char_count()) == word.char_list() {
        places.push((column + word.char_count() / 2, row))
      }
    }
  }

  places
}

fn arrowheads(frame: Frame) -> List<Cell> {
  "►◢▼◣◄◤▲◥".char_list().flat_map(head => places_of(frame, "{head}"))
}

test "there's an arrowhead beside each diner who's waited for, and no others" {
  var dinner = each(Lesson.all).dinner()
  for _ in 0..60 {
    dinner.tick()
    frame = picture_of(dinner)
    names = dinner.diners.map(diner => places_of(frame, diner.name)[0])
    heads = arrowheads(frame)
    pointed_at = heads.filter_map(((column, row)) => {
      names.find_min_by(((x, y)) => (x - column).abs() + 2 * (y + 1 - row).abs())
    })

    var waited_for = List<Size>()
    for seat in 0..names.size { waited_for += waiting.blockers(dinner.diners, seat) }
    expect pointed_at.sorted() == waited_for.sorted()
  }
}

test "the frozen circle's arrows go counterclockwise" {
  var dinner = Lesson.deadlock.dinner()
  run(edit dinner, 3)
  frame = picture_of(dinner)
  expect places_of(frame, "◄") is [(_, top)]
    and places_of(frame, "►") is [(_, bottom)]
    and top < bottom
}

test "a small window shows every arrow of a circle of up to twenty" {
  size = each(2..=20)
  var dinner = in_lockstep(ring(size, each(:wait, :reversed)))
  run(edit dinner, 3)
  expect arrowheads(picture_of(dinner)).size == size
}
