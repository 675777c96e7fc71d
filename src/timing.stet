// Where chance comes into a dinner.
import random { Rng }
import ./diner { Diner, Ticks }

const grace = 3
const polite_pause = 2
const longest_random_pause = 8

// In lockstep, thinking and eating take exactly their usual time, and the earlier seat wins a tie.
// At a natural pace both are left to chance.
pub type Pace = lockstep | natural

pub type Timing { pub pace: Pace, dice: Rng }

pub fn Timing.new(pace: Pace, seed: u64) -> Timing { Timing { pace, dice: random.new(seed) } }

fn Timing.vary(edit self, usual: Ticks) -> Ticks {
  match @pace {
    :lockstep => usual
    :natural => @dice.between(usual - usual / 2, usual + usual / 2)
  }
}

pub fn Timing.thinking_time(edit self, diner: Diner) -> Ticks { @vary(diner.appetite.thinks_for) }

// In lockstep everyone first gets hungry at the same moment, whatever their appetite.
pub fn Timing.settling_time(edit self, diner: Diner) -> Ticks {
  match @pace {
    :lockstep => grace
    :natural => @thinking_time(diner)
  }
}

pub fn Timing.eating_time(edit self, diner: Diner) -> Ticks { @vary(diner.appetite.eats_for) }

// A random back-off is random at either pace, since that's the point of it.
pub fn Timing.pause(edit self, diner: Diner) -> Ticks {
  if diner.manners is :rolls_dice { @dice.between(1, longest_random_pause) } else { polite_pause }
}

// Returns the seats in the order that they reach for things during one tick.
pub fn Timing.turn_order(edit self, seat_count: Size) -> List<Size> {
  var seats: List<Size> = List.filled_by(seat_count, seat => seat)
  if @pace is :natural { @dice.shuffle(edit seats) }
  seats
}
