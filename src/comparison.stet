// Tries each kind of manners at one table, over ten dinners.
import ./diner { Diner }
import ./dinner { Dinner }
import ./lessons
import ./manners { Manners }
import ./timing { Pace, Timing }
import ./trial { Onset, Trial }
import ./verdict { Trouble }

pub const dinners_per_row = 10

// A replay begins this many ticks before its trouble.
const lead_in = 10

// A tick may compare every need at the table with every other. This many such pairs take a
// twentieth of a second at most, which is as long as a key should be kept waiting.
const pairs_at_a_time = 30_000_000

pub data Figures {
  // The whole table's, in an average dinner.
  meals: Int,
  fewest: Int,
  longest_wait: Int,
  // How many of the dinners had each of Trouble.all.
  troubled: List<Int>,
}

pub data Replay { dinner: Dinner, onset: Onset? }

// With no manners, everyone keeps their own.
pub type Row { pub readonly manners: Manners?, trials: List<Trial> }

fn Row.new(diners: [Diner], pace: Pace, manners: Manners?) -> Row {
  guests = diners.map(diner => Diner { ..diner, manners: manners else diner.manners })
  trials = List.filled_by(dinners_per_row, index => {
    Trial(Dinner(guests, Timing(pace, lessons.seed + u64(index))))
  })

  Row { manners, trials }
}

fn Row.is_complete(self) -> Bool { @trials.all(trial => trial.is_over()) }

// Returns none until the row is complete.
pub fn Row.figures(self) -> Figures? {
  if not @is_complete() { return none }
  meals = @trials.flat_map(trial => trial.dinner.diners.map(diner => diner.meals))
  waits = @trials.flat_map(trial => trial.dinner.diners.map(diner => diner.longest_wait))
  Figures {
    meals: meals.sum() / dinners_per_row,
    fewest: meals.min() else panic("a table is never empty"),
    longest_wait: waits.max() else panic("a table is never empty"),
    troubled: Trouble.all.map(trouble => @trials.count(trial => trial.onset(trouble) is not none)),
  }
}

// Returns the first dinner that had the row's worst trouble, or none until the row is complete.
pub fn Row.replay(self) -> Replay? {
  if not @is_complete() { return none }
  for trouble in Trouble.all {
    for trial in @trials {
      onset = trial.onset(trouble) else continue
      return Replay { dinner: trial.rewound_to(max(onset.tick - lead_in, 0)), onset }
    }
  }

  Replay { dinner: @trials[0].rewound_to(0), onset: none }
}

pub type Comparison { pub readonly rows: List<Row> }

pub fn Comparison.new(diners: [Diner], pace: Pace) -> Comparison {
  taught = Manners.all.map(manners => Row(diners, pace, manners))
  Comparison { rows: [Row(diners, pace, none)] + taught }
}

pub fn Comparison.is_complete(self) -> Bool { @rows.all(row => row.is_complete()) }

// Does a little more of the work, on the first dinner that isn't over.
pub fn Comparison.advance(edit self) {
  edit row = @rows.first_where(row => not row.is_complete()) else return
  edit trial = row.trials.first_where(trial => not trial.is_over()) else return
  trial.run(ticks_at_a_time(trial.dinner.diners))
}

fn ticks_at_a_time(diners: [Diner]) -> Int {
  size = diners.size + diners.sum(diner => diner.needs.size)
  pairs_at_a_time.ceil_div(size * size)
}
