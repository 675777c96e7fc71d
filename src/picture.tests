import ./dinner { Dinner }
import ./helpers { run }
import ./lessons { Lesson }
import ./verdict { Verdict }

fn picture_of(dinner: Dinner) -> Frame {
  var frame = Frame.new((45, 17))
  draw(edit frame, dinner.diners, mood.moods(dinner.diners, Verdict(dinner.diners)), 0)
  frame
}

test "each lesson's picture has every diner and utensil once, with held ones highlighted" {
  var dinner = each(Lesson.all).dinner()
  for _ in 0..60 {
    run(edit dinner, 1)
    frame = picture_of(dinner)
    text = frame.text()
    highlighted = frame.runs().flat_map(row => row.filter(part => part.style.reverse))
    for diner in dinner.diners {
      expect text.count(diner.name) == 1
      for utensil in diner.needs {
        is_held = dinner.diners.any(other => other.held.has(utensil))
        expect text.count(utensil.label()) == 1
        expect highlighted.any(part => part.text == utensil.label()) == is_held
      }
    }
  }
}
