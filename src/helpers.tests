// Tables for tests to dine at.
import ./diner { Appetite, Diner }
import ./dinner { Dinner }
import ./manners { Manners }
import ./seating
import ./timing { Pace, Timing }
import ./utensil { Utensil, fork }
import ./verdict { Verdict }

pub const all_is_well = Verdict { deadlocks: [], livelocks: [], starving: [] }

// They get a name when they sit down, as in `in_lockstep`.
pub fn guest(forks: [Int], manners: Manners = :left_first, appetite: Appetite = :normal) -> Diner {
  Diner { name: "", manners, appetite, needs: forks.map(number => fork(number)) }
}

// Each of the next four uses forks from `first` on, so that several can share a table.

// There's one fork between each two neighbours.
pub fn ring(size: Size, manners: Manners, first: Int = 1) -> List<Diner> {
  List.filled_by(size, seat => guest([first + seat, first + (seat + 1) % size], manners))
}

// In lockstep, they deadlock over two forks at tick 3.
pub fn frozen_pair(first: Int = 1) -> List<Diner> { ring(2, :left_first, first) }

// In lockstep, they're in a livelock over two forks from tick 12.
pub fn dancing_pair(first: Int = 1) -> List<Diner> { ring(2, :backs_off, first) }

// They use three forks. In lockstep, the last diner starves while the other two take turns to eat.
pub fn starving_trio(first: Int = 1) -> List<Diner> {
  [
    guest([first], :left_first, :greedy),
    guest([first + 1, first + 2], :left_first, :greedy),
    guest([first, first + 1], :all_or_none),
  ]
}

// They're named by seat, as at a lesson's table: Arendt, Bacon, Cicero and so on.
fn sit_down(take guests: List<Diner>, timing: Timing) -> Dinner {
  for seat, edit seated in guests { seated.name = seating.guest_name(seat) }
  Dinner(guests, timing)
}

pub fn in_lockstep(guests: [Diner]) -> Dinner { sit_down(guests, Timing(:lockstep, seed: 1)) }

pub fn run(edit dinner: Dinner, ticks: Size) {
  for _ in 0..ticks { dinner.tick() }
}

pub fn meals(dinner: Dinner) -> List<Int> { dinner.diners.map(diner => diner.meals) }

// All that a user can choose about a dinner.
pub fn setting(dinner: Dinner) -> (Pace, List<(Text, Manners, Appetite, List<Utensil>)>) {
  (
    dinner.timing.pace,
    dinner.diners.map(diner => (copy diner.name, diner.manners, diner.appetite, copy diner.needs)),
  )
}

// There are few forks, so that the diners compete for them.
pub type ForkNumber = Int where 1 <= it <= 6

pub data AnyGuest { manners: Manners, appetite: Appetite, forks: [ForkNumber; 3] }

// There may be none, so these are for joining diners that a test has chosen.
pub type AnyGuests = List<AnyGuest> where it.size <= 8

// If `everyone` is given, they all have those manners.
pub fn guests_from(drawn: [AnyGuest], everyone: Manners? = none) -> List<Diner> {
  drawn.map(one => {
    var forks = List<Int>()
    for number in one.forks { forks.push_unique(number) }
    guest(forks, everyone else one.manners, one.appetite)
  })
}

// The program never has an empty table, since the last diner can't leave.
pub type AnyCompany = List<AnyGuest> where 1 <= it.size <= 8

pub data AnyTable { guests: AnyCompany, pace: Pace, seed: u64 }

pub fn AnyTable.dinner(self, everyone: Manners? = none) -> Dinner {
  sit_down(guests_from(@guests, everyone), Timing(@pace, @seed))
}
