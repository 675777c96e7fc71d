// A drawn dinner that a student keeps interfering with.
import ./diner { Appetite, Diner }
import ./dinner { Dinner }
import ./helpers { AnyTable }
import ./lessons { Lesson }
import ./manners { Manners }
import ./seating
import ./timing { Pace }
import ./utensil { Utensil }
import ./waiting

// A number that picks a seat or a utensil, by counting round those that there are at the time.
pub type Pick = Int where 0 <= it < 12

pub type Change =
  | teach(seat: Pick, Manners)
  | teach_everyone(Manners)
  | set_appetite(seat: Pick, Appetite)
  | toggle_need(seat: Pick, utensil: Pick)
  | set_everyones_need(utensil: Pick, is_needed: Bool)
  | add_diner(seat: Pick)
  | remove_diner(seat: Pick)
  | snatch(waiting_diner: Pick)
  | set_pace(Pace)
  | restart

// The longest spell gives someone time to starve. With none, two changes fall in the same tick.
pub table Spell | ticks: Size {
  paused        | 0
  step          | 1
  moment        | 3
  meal          | 7
  course        | 16
  sitting       | 45
}

pub type Interruptions = List<(Spell, Change)> where it.size <= 12

pub type Opening = lesson(Lesson) | drawn(AnyTable, everyone: Manners?)

pub data AnyEvening { opening: Opening, interruptions: Interruptions }

pub type Step = tick | change(Change)

// Calls `check` after every tick and every change, with the diners before it and after it.
pub fn AnyEvening.play(self, check: fn([Diner], Step, [Diner])) {
  var dinner = match @opening {
    :lesson(lesson) => lesson.dinner()
    :drawn(drawn, everyone) => drawn.dinner(everyone)
  }

  for step in @steps() {
    before = copy dinner.diners
    match step {
      :tick => dinner.tick()
      :change(change) => apply(edit dinner, change)
    }

    check(before, step, dinner.diners)
  }
}

fn AnyEvening.steps(self) -> List<Step> {
  var steps = List<Step>()
  for (spell, change) in @interruptions {
    steps.grow_by(spell.ticks, :tick)
    steps.push(:change(change))
  }

  steps.grow_by(Spell.course.ticks, :tick)
  steps
}

fn apply(edit dinner: Dinner, change: Change) {
  size = dinner.diners.size
  match change {
    :teach(seat, manners) => dinner.teach(seat % size, manners)
    :teach_everyone(manners) => for seat in 0..size { dinner.teach(seat, manners) }
    :set_appetite(seat, appetite) => dinner.set_appetite(seat % size, appetite)
    :toggle_need(seat, pick) => {
      utensil = pick_utensil(dinner, pick)
      is_needed = not dinner.diners[seat % size].needs.has(utensil)
      seating.set_need(edit dinner, seat % size, utensil, is_needed)
    }
    :set_everyones_need(pick, is_needed) => {
      utensil = pick_utensil(dinner, pick)
      for seat in 0..size { seating.set_need(edit dinner, seat, utensil, is_needed) }
    }
    :add_diner(seat) => seating.add_diner(edit dinner, after: seat % size)
    :remove_diner(seat) => if size > 1 { seating.remove_diner(edit dinner, seat % size) }
    :snatch(pick) => _ = dinner.snatch(pick_waiting_diner(dinner, pick))
    :set_pace(pace) => dinner.timing.pace = pace
    :restart => dinner = Dinner(dinner.diners, dinner.timing)
  }
}

// Returns a new spoon, or something that's already on the table.
fn pick_utensil(dinner: Dinner, pick: Pick) -> Utensil {
  laid = seating.utensils(dinner.diners)
  choices = [seating.new_utensil(:spoon, laid)] + laid
  choices[pick % choices.size]
}

// Returns the seat of someone who has an arrow, if anyone does, since others never snatch.
fn pick_waiting_diner(dinner: Dinner, pick: Pick) -> Size {
  seats: List<Size> = List.filled_by(dinner.diners.size, seat => seat)
  choices = seats.filter(seat => not waiting.blockers(dinner.diners, seat).is_empty())
  if choices.is_empty() { pick % seats.size } else { choices[pick % choices.size] }
}
