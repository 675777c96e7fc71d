// How a diner's state looks, wherever it's shown.
import extra/tui { Color, Style }
import ./diner { Diner }
import ./verdict { Trouble, Verdict }
import ./waiting

const grey: Color = :numbered(245)
const orange: Color = :numbered(208)

pub table Mood | word: Str    | color: Color {
  thinking     | "thinking"   | grey
  reaching     | "reaching"   | :yellow
  waiting      | "waiting"    | :yellow
  yielding     | "after you!" | :magenta
  pausing      | "backed off" | :magenta
  eating       | "eating"     | :green
  frozen       | "frozen"     | :red
  retrying     | "reaching"   | :magenta
  starving     | "starving"   | orange
}

pub fn Mood.style(self) -> Style { Style { color: @color } }

// The style of a utensil that they hold.
pub fn Mood.in_hand(self) -> Style { Style { color: @color, reverse: true, bold: true } }

// This gives a trouble its colour, in the banner and in the comparison.
pub table of_trouble(trouble: Trouble) -> Mood {
  :deadlock   => :frozen
  :livelock   => :yielding
  :starvation => :starving
}

// Returns the mood at each seat.
pub fn moods(diners: [Diner], verdict: Verdict) -> List<Mood> {
  var all = List.filled_by(diners.size, seat => everyday_mood(diners, seat))
  for circle in verdict.deadlocks {
    for seat in circle { all[seat] = :frozen }
  }

  for circle in verdict.livelocks {
    for seat in circle {
      if diners[seat].activity is :reaching { all[seat] = :retrying }
    }
  }

  for seat in verdict.starving { all[seat] = :starving }
  all
}

fn everyday_mood(diners: [Diner], seat: Size) -> Mood {
  match diners[seat].activity {
    :thinking(_) => :thinking
    :reaching => if waiting.blockers(diners, seat).is_empty() { :reaching } else { :waiting }
    :yielding => :yielding
    :pausing(_) => :pausing
    :eating(_) => :eating
  }
}
