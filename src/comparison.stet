// Tries each kind of manners at one table, over ten dinners.
import ./diner { Diner }
import ./dinner { Dinner, has_no_record }
import ./lessons
import ./manners { Manners }
import ./timing { Pace, Timing }
import ./trial { Onset, Trial, first_appears, is_on_course, is_spared, left_alone }
import ./verdict { Trouble }

pub const dinners_per_row = 10

// A replay begins this many ticks before its trouble.
const lead_in = 10

// A key may be kept waiting this long. The screen is drawn again after each spell of work, so with
// shorter ones a crowd would spend its time on that.
const spell_of_work = 100ms

// The clock is read after about this many diners' turns, which take well under a millisecond.
// Reading it after every tick would make a small table up to a quarter slower.
const turns_per_reading = 1000

pub data Figures {
  // The whole table's, in an average dinner.
  meals: Int,
  fewest: Int,
  longest_wait: Int,
  // How many of the dinners had each trouble.
  troubled: Map<Trouble, Int>,
}

pub data Replay { dinner: Dinner, onset: Onset? }

// With no manners, everyone keeps their own.
pub type Row { pub readonly manners: Manners?, trials: List<Trial> }
  claim @trials.size == 10

fn Row.new(diners: [Diner], pace: Pace, manners: Manners?) -> Row {
  claim result.manners == manners
  claim every trial in result.trials {
    trial.start.timing.pace == pace and is_same_table(trial.start.diners, diners, manners)
  }

  trials = List.filled_by(dinners_per_row, index => {
    Trial(lay_dinner(diners, manners, Timing(pace, lessons.seed + u64(index))))
  })

  Row { manners, trials }
}

fn lay_dinner(diners: [Diner], manners: Manners?, timing: Timing) -> Dinner {
  claim result.timing.pace == timing.pace and is_same_table(result.diners, diners, manners)

  Dinner(diners.map(diner => Diner { ..diner, manners: manners else diner.manners }), timing)
}

spec fn is_same_table(guests: [Diner], diners: [Diner], manners: Manners?) -> Bool {
  guests.size == diners.size and every seat, guest in guests {
    guest.name == diners[seat].name
      and guest.needs == diners[seat].needs
      and guest.appetite == diners[seat].appetite
      and guest.manners == (manners else diners[seat].manners)
      and has_no_record(guest)
  }
}

fn Row.is_complete(self) -> Bool { @trials.all(trial => trial.is_over()) }

// Returns none until the row is complete.
pub fn Row.figures(self) -> Figures? {
  claim (result is not none) == every trial in @trials { trial.dinner.ticks == 1000 }
  claim if result is some(figures) {
    figures.meals == @trials.sum(trial => trial.dinner.diners.sum(diner => diner.meals)) / 10
  }

  claim if result is some(figures) { is_fewest(figures.fewest, @trials) }
  claim if result is some(figures) { is_longest(figures.longest_wait, @trials) }
  claim if result is some(figures) {
    every trouble: Trouble {
      figures.troubled.get(trouble) is some(count)
        and count == @trials.count(trial => not is_spared(trial.start, trouble, 1000))
    }
  }

  if not @is_complete() { return none }
  Figures {
    meals: @trials.sum(trial => trial.dinner.diners.sum(diner => diner.meals)) / dinners_per_row,
    fewest: least(@trials.map(trial => least(trial.dinner.diners.map(diner => diner.meals)))),
    longest_wait: most(
      @trials.map(trial => most(trial.dinner.diners.map(diner => diner.longest_wait)))
    ),
    troubled: Map.of(Trouble.all, trouble => (trouble, count_troubled(@trials, trouble))),
  }
}

fn count_troubled(trials: [Trial], trouble: Trouble) -> Int {
  proved require every trial in trials { trial.is_over() }

  claim result == trials.count(trial => not is_spared(trial.start, trouble, 1000))

  trials.count(trial => trial.onset(trouble) is not none)
}

fn least(numbers: [Int]) -> Int { numbers.min() else panic("a table is never empty") }

fn most(numbers: [Int]) -> Int { numbers.max() else panic("a table is never empty") }

spec fn is_fewest(meals: Int, trials: [Trial]) -> Bool {
  (every trial in trials { trial.dinner.diners.all(diner => diner.meals >= meals) })
    and any trial in trials { trial.dinner.diners.any(diner => diner.meals == meals) }
}

spec fn is_longest(wait: Int, trials: [Trial]) -> Bool {
  (every trial in trials { trial.dinner.diners.all(diner => diner.longest_wait <= wait) })
    and any trial in trials { trial.dinner.diners.any(diner => diner.longest_wait == wait) }
}

// Returns the first dinner that had the row's worst trouble, or none until the row is complete.
pub fn Row.replay(self) -> Replay? {
  claim (result is not none) == every trial in @trials { trial.dinner.ticks == 1000 }
  claim if result is some(replay) { replays_the_worst(replay, @trials) }
  claim if result is some(replay) and replay.onset is some(onset) {
    is_on_course(replay.dinner, onset)
  }

  if not @is_complete() { return none }
  for trouble in Trouble.all {
    for trial in @trials {
      onset = trial.onset(trouble) else continue
      return Replay { dinner: trial.rewound_to(max(onset.tick - lead_in, 0)), onset }
    }
  }

  Replay { dinner: @trials[0].rewound_to(0), onset: none }
}

spec fn are_spared(trials: [Trial], trouble: Trouble) -> Bool {
  every trial in trials { is_spared(trial.start, trouble, 1000) }
}

spec fn replays_the_worst(replay: Replay, trials: [Trial]) -> Bool {
  if replay.onset is some(onset) {
    (onset.trouble is :deadlock or are_spared(trials, :deadlock))
      and (onset.trouble is not :starvation or are_spared(trials, :livelock))
      and any index, trial in trials {
        are_spared(trials[..index], onset.trouble)
          and onset.tick <= 1000
          and first_appears(trial.start, onset.trouble, onset.tick)
          and replay.dinner == left_alone(trial.start, max(onset.tick - 10, 0))
      }
  } else {
    (every trouble: Trouble { are_spared(trials, trouble) })
      and trials.first()?.start == replay.dinner
  }
}

pub type Comparison { pub readonly rows: List<Row> }

pub fn Comparison.new(diners: [Diner], pace: Pace) -> Comparison {
  taught = Manners.all.map(manners => Row(diners, pace, manners))
  Comparison { rows: [Row(diners, pace, none)] + taught }
}

pub fn Comparison.is_complete(self) -> Bool { @rows.all(row => row.is_complete()) }

// Returns whether a complete row looks free of trouble, though someone in it never ate.
pub fn Comparison.may_hide_starvation(self) -> Bool {
  claim result == any row in @rows { has_unnoticed_hunger(row.trials) }

  @rows.any(row => row.may_hide_starvation())
}

fn Row.may_hide_starvation(self) -> Bool {
  claim result == has_unnoticed_hunger(@trials)

  figures = @figures() else return false
  prove every trouble: Trouble {
    (figures.troubled[trouble] == 0) == are_spared(@trials, trouble)
  } by {
    cases trouble
  }

  figures.fewest == 0 and Trouble.all.all(trouble => figures.troubled[trouble] == 0)
}

// The dinners are all over, the fewest meals that anyone had is 0, and no notice was ever given.
spec fn has_unnoticed_hunger(trials: [Trial]) -> Bool {
  (every trial in trials { trial.dinner.ticks == 1000 })
    and is_fewest(0, trials)
    and every trouble: Trouble { are_spared(trials, trouble) }
}

// Works until there's another row to show, or it's time to answer the keys.
pub fn Comparison.work_for_a_spell(edit self) {
  claim @rows.size == old @rows.size
  claim every index, row in @rows {
    row.manners == (old @rows)[index].manners and every number, trial in row.trials {
      trial.start == (old @rows)[index].trials[number].start
    }
  }

  edit row = @rows.first_where(row => not row.is_complete()) else return
  end = Clock.monotonic() + spell_of_work
  for edit trial in row.trials {
    while not trial.is_over() {
      if Clock.monotonic() >= end { return }
      trial.run(turns_per_reading.ceil_div(trial.dinner.diners.size))
    }
  }
}
