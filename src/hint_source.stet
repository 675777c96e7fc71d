// Where the title and the hint at the top of the screen come from, and what ends them.
import ./lessons { Lesson }
import ./trial { Onset }

pub type HintSource =
  | lesson(Lesson)
  // This holds the trouble that the replay comes to.
  | replay(Onset)
  // "Your own table", with the usual hint.
  | own_table

pub type Interference =
  // A change to the table or its pace, or a snatch.
  | change
  // Giving diners the manners or the needs that they already have.
  | same_choice
  | restart

// A lesson's hint is about a table that was laid for the student. A restart keeps that table, but
// any choice makes it their own, even one that changes nothing. A replay's hint is about just one
// dinner. That stays on course through such a choice, but a restart begins another.
table outlasts(source: HintSource, interference: Interference) -> Bool {
  :lesson(_) | :restart     => true
  :replay(_) | :same_choice => true
  _          | _            => false
}

pub fn HintSource.note(edit self, interference: Interference) {
  if not outlasts(self, interference) { self = :own_table }
}

pub fn HintSource.note_choice(edit self, is_change: Bool) {
  @note(if is_change { :change } else { :same_choice })
}
