import clock { FakeClock }
import ./helpers { AnyTable, dancing_pair, frozen_pair, ring, run, starving_trio }
import ./lessons { Lesson }
import ./verdict { Verdict }

fn completed(take row: Row) -> Row {
  var comparison = Comparison { rows: [row] }
  while not comparison.is_complete() { comparison.work_for_a_spell() }
  comparison.rows[0]
}

// What a student would do without the comparison: teach everyone, and restart with these dice.
fn restarted(take dinner: Dinner, manners: Manners?, seed: u64) -> Dinner {
  if manners is some(taught) {
    for seat in 0..dinner.diners.size { dinner.teach(seat, taught) }
  }

  Dinner(dinner.diners, Timing(dinner.timing.pace, seed))
}

const worst_first = [Trouble.deadlock, :livelock, :starvation]

// Returns whether the banner has each of those.
fn notices(dinner: Dinner) -> [Bool; 3] {
  verdict = Verdict(dinner.diners)
  [verdict.deadlocks.size > 0, verdict.livelocks.size > 0, verdict.starving.size > 0]
}

fn figures_by_hand(present: Dinner, manners: Manners?) -> Figures {
  troubled = Map.of(worst_first, trouble => (trouble, 0))
  var figures = Figures { meals: 0, fewest: 1000, longest_wait: 0, troubled }
  for seed in 8..18 {
    var dinner = restarted(present, manners, u64(seed)), banners = List<[Bool; 3]>()
    for _ in 0..1000 {
      dinner.tick()
      banners.push(notices(dinner))
    }

    for diner in dinner.diners {
      figures.meals += diner.meals
      figures.fewest = min(figures.fewest, diner.meals)
      figures.longest_wait = max(figures.longest_wait, diner.longest_wait)
    }

    for kind, trouble in worst_first {
      if banners.any(banner => banner[kind]) { figures.troubled[trouble] += 1 }
    }
  }

  Figures { ..figures, meals: figures.meals / 10 }
}

test "a row's figures are those that a student would add up by hand" (
  drawn: AnyTable,
  manners: Manners?,
  ticks_so_far: u8,
) {
  var present = drawn.dinner()
  run(edit present, ticks_so_far)
  row = completed(Row(present.diners, drawn.pace, manners))
  expect row.figures() == figures_by_hand(present, manners)
}

test "a row's dinners all differ, and the first is the lesson's" {
  lesson = each(Lesson.dice, Lesson.bad_luck)
  var dinner = lesson.dinner()
  row = completed(Row(dinner.diners, lesson.pace, none))
  run(edit dinner, 1000)
  expect row.trials[0].dinner.diners == dinner.diners
  for trial in row.trials {
    expect row.trials.count(other => other.dinner.diners == trial.dinner.diners) == 1
  }
}

test "rows get their figures from the top down, each when its tenth dinner is over"
    with Clock = FakeClock { step: 40 } {
  // By this clock, a spell is just long enough for one dinner of two.
  var comparison = Comparison(ring(2, :left_first), :lockstep)
  for dinners in 0..=80 {
    for index, row in comparison.rows {
      expect (row.figures() is not none) == (index < dinners / 10)
    }

    expect comparison.is_complete() == (dinners == 80)
    comparison.work_for_a_spell()
  }
}

test "work stops for the keys once a tenth of a second has gone, however large the table" {
  // A larger table takes fewer ticks between readings of the clock, but always some.
  (size, ticks) = each((100, 10), (300, 4), (10_000, 1))
  var comparison = Comparison { rows: [Row(ring(size, :left_first), :lockstep, none)] }
  start = Clock.monotonic()
  for elapsed in [0ms, 1ms, 99ms, 100ms] { Clock.monotonic.answer_next(start + elapsed) }
  comparison.work_for_a_spell()
  expect comparison.rows[0].trials[0].dinner.ticks == 2 * ticks
}

fn replay_by_hand(present: Dinner, manners: Manners?) -> Replay {
  for kind, trouble in worst_first {
    for seed in 8..18 {
      var ahead = restarted(present, manners, u64(seed))
      var behind = copy ahead
      for tick in 1..=1000 {
        ahead.tick()
        if tick > 10 { behind.tick() }
        if notices(ahead)[kind] {
          return Replay { dinner: behind, onset: Onset { trouble, tick } }
        }
      }
    }
  }

  Replay { dinner: restarted(present, manners, 8), onset: none }
}

test "a replay is, tick for tick, the first dinner with the worst trouble" (
  drawn: AnyTable,
  manners: Manners?,
) {
  row = completed(Row(drawn.dinner().diners, drawn.pace, manners))
  var replay = row.replay() else panic("the row is complete")
  var expected = replay_by_hand(drawn.dinner(), manners)
  expect replay.onset == expected.onset and replay.dinner.ticks == expected.dinner.ticks
  while replay.dinner.ticks <= 1000 {
    expect replay.dinner.diners == expected.dinner.diners
    replay.dinner.tick()
    expected.dinner.tick()
  }
}

test "a deadlock is worse than a livelock, which is worse than starvation" {
  guests = starving_trio() + dancing_pair(first: 4) + frozen_pair(first: 6)
  (count, worst) = each((3, Trouble.starvation), (5, Trouble.livelock), (7, Trouble.deadlock))
  row = completed(Row(guests[..count], :lockstep, none))
  expect row.replay()?.onset?.trouble == worst
}
