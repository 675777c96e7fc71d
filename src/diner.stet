// One diner, and all that they can do without looking at anyone else.
import ./manners { Manners }
import ./timing { Timing }
import ./utensil { Utensil }
import ./verdict { Sightings }

// Dinner's time passes in ticks.
pub type Ticks = Int where it >= 1

pub table Appetite | thinks_for: Ticks | eats_for: Ticks {
  light            | 12                | 3
  normal           | 6                 | 5
  greedy           | 1                 | 9
}

// A count is the number of ticks that are left.
pub type Activity =
  | thinking(Ticks)
  | reaching
  // Saying "after you". They still hold their utensils, and put them down in the next tick.
  | yielding
  | pausing(Ticks)
  | eating(Ticks)

pub type Phase = thinking | hungry | backing_off | eating

table phase_of(activity: Activity) -> Phase {
  :thinking(_)             => :thinking
  :reaching                => :hungry
  :yielding or :pausing(_) => :backing_off
  :eating(_)               => :eating
}

// This is enough to fill the timeline of a very wide window.
const diary_size = 200

pub data Diner {
  name: Text,
  manners: Manners = :left_first,
  appetite: Appetite = :normal,
  // Everything that a meal requires, from left to right.
  needs: List<Utensil>,
  held: List<Utensil> = [],
  activity: Activity = :thinking(3),
  meals: Int = 0,
  // How many ticks they've been hungry for. It's 0 while they think or eat.
  wait: Int = 0,
  longest_wait: Int = 0,
  seen: Sightings = Sightings {},
  // How they spent their latest ticks, oldest first.
  diary: List<Phase> = [],
}

pub spec fn holds_everything(diner: Diner) -> Bool {
  every utensil in diner.needs { diner.held.has(utensil) }
}

pub spec fn holds_only_what_they_may(diner: Diner) -> Bool {
  if diner.manners is :all_or_none | :asks_waiter {
    diner.held.is_empty() or diner.held == diner.needs
  } else {
    every utensil in diner.held { diner.needs.has(utensil) }
  }
}

pub fn Diner.is_eating(self) -> Bool { @activity is :eating(_) }

pub fn Diner.is_on_last_bite(self) -> Bool { @activity is :eating(1) }

pub fn Diner.is_hungry(self) -> Bool {
  claim result == (@activity is :reaching | :yielding | :pausing(_))

  @activity is not (:thinking(_) | :eating(_))
}

// Returns what they'd pick up next.
pub fn Diner.next_utensil(self) -> Utensil? {
  claim (result is none) == holds_everything(self)
  claim if result is some(utensil) { @needs.has(utensil) and not @held.has(utensil) }

  match @manners {
    :right_first => @needs.last_where(utensil => not @held.has(utensil))
    :by_number => lowest_missing(@needs, @held)
    :left_first | :backs_off | :rolls_dice | :all_or_none | :asks_waiter =>
      @needs.first_where(utensil => not @held.has(utensil))
  }
}

fn lowest_missing(needs: [Utensil], held: [Utensil]) -> Utensil? {
  lowest = try needs.min_by(utensil => (held.has(utensil), utensil.number))
  if held.has(lowest) { none } else { lowest }
}

pub fn Diner.needs_any_of(self, utensils: [Utensil]) -> Bool {
  @needs.any(utensil => utensils.has(utensil))
}

pub spec fn need_the_same(a: Diner, b: Diner) -> Bool {
  any utensil in a.needs { b.needs.has(utensil) }
}

pub fn Diner.shares_with(self, other: Diner) -> Bool {
  claim result == need_the_same(self, other)

  @needs_any_of(other.needs)
}

// Returns the same person, with empty hands and nothing on their record.
pub fn Diner.newly_seated(self, edit timing: Timing) -> Diner {
  Diner {
    name: @name,
    manners: @manners,
    appetite: @appetite,
    needs: @needs,
    activity: :thinking(timing.settling_time(self)),
  }
}

// Lets one tick go by.
pub fn Diner.pass_time(edit self, edit timing: Timing) {
  if @diary.size == diary_size { _ = @diary.remove(0) }
  @diary.push(phase_of(@activity))
  if @is_hungry() {
    @wait += 1
    @longest_wait = max(@longest_wait, @wait)
  }

  match @activity {
    :thinking(left) => @activity = if left > 1 { :thinking(left - 1) } else { :reaching }
    :reaching => {}
    :yielding => {
      @held.clear()
      @activity = :pausing(timing.pause(self))
    }
    :pausing(left) => @activity = if left > 1 { :pausing(left - 1) } else { :reaching }
    :eating(left) if left > 1 => @activity = :eating(left - 1)
    :eating(_) => {
      @meals += 1
      @held.clear()
      @activity = :thinking(timing.thinking_time(self))
    }
  }
}

// Starts a meal if they have all that it requires.
pub fn Diner.eat_if_ready(edit self, edit timing: Timing) {
  if @next_utensil() is none {
    @activity = :eating(timing.eating_time(self))
    (@wait, @seen) = (0, Sightings {})
  }
}

// Puts everything down. A meal that's cut short isn't counted, and leaves them hungry.
pub fn Diner.start_over(edit self) {
  @held.clear()
  if @activity is not :thinking(_) { @activity = :reaching }
}

pub spec fn are_rivals(diners: [Diner], a: Int, b: Int) -> Bool {
  a != b and 0 <= a < diners.size and 0 <= b < diners.size and need_the_same(diners[a], diners[b])
}

pub spec fn has_single_holders(diners: [Diner]) -> Bool {
  every a in 0..diners.size {
    every b in 0..diners.size {
      every utensil: Utensil {
        a == b or not (diners[a].held.has(utensil) and diners[b].held.has(utensil))
      }
    }
  }
}

// The waiter serves those who ask in the order that they got hungry, and by seat in a tie. Someone
// may go out of turn only if they need nothing that an earlier customer does.
pub fn is_served_before(diners: [Diner], first: Size, second: Size) -> Bool {
  a = diners[first]
  b = diners[second]
  (a.wait > b.wait or (a.wait == b.wait and first < second))
    and a.manners is :asks_waiter
    and b.manners is :asks_waiter
    and a.is_hungry()
    and a.shares_with(b)
}
