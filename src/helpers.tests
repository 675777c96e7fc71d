// Tables for tests to dine at.
import ./diner { Appetite, Diner }
import ./dinner { Dinner }
import ./manners { Manners }
import ./timing { Pace, Timing }
import ./utensil { Utensil, fork }
import ./verdict { Verdict }

pub const all_is_well = Verdict { deadlocks: [], livelocks: [], starving: [] }

pub fn guest(forks: [Int], manners: Manners = :left_first, appetite: Appetite = :normal) -> Diner {
  Diner { name: "Guest", manners, appetite, needs: forks.map(number => fork(number)) }
}

// A round table, with one fork between each two neighbours.
pub fn ring(size: Size, manners: Manners) -> List<Diner> {
  List.filled_by(size, seat => guest([seat + 1, (seat + 1) % size + 1], manners))
}

pub fn in_lockstep(guests: [Diner]) -> Dinner { Dinner(guests, Timing(:lockstep, seed: 1)) }

pub fn run(edit dinner: Dinner, ticks: Size) {
  for _ in 0..ticks { dinner.tick() }
}

pub fn meals(dinner: Dinner) -> List<Int> { dinner.diners.map(diner => diner.meals) }

// All that a user can choose about a dinner.
pub fn setting(dinner: Dinner) -> (Pace, List<(Text, Manners, Appetite, List<Utensil>)>) {
  (
    dinner.timing.pace,
    dinner.diners.map(diner => (copy diner.name, diner.manners, diner.appetite, copy diner.needs)),
  )
}

// There are few forks, so that the diners compete for them.
pub type ForkNumber = Int where 1 <= it <= 6

pub data AnyGuest { manners: Manners, appetite: Appetite, forks: [ForkNumber; 3] }

pub type AnyGuests = List<AnyGuest> where it.size <= 8

pub data AnyTable { guests: AnyGuests, pace: Pace, seed: u64 }

// If `everyone` is given, they all have those manners.
pub fn AnyTable.dinner(self, everyone: Manners? = none) -> Dinner {
  var guests = @guests.map(drawn => {
    var forks = List<Int>()
    for number in drawn.forks { forks.push_unique(number) }
    guest(forks, everyone else drawn.manners, drawn.appetite)
  })

  for seat, edit seated in guests { seated.name = "Guest{seat}" }
  Dinner(guests, Timing(@pace, @seed))
}
