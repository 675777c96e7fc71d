// A dinner that's left alone, and watched for the first notice of each trouble.
import ./dinner { Dinner }
import ./verdict { Trouble, Verdict }

const length = 1000

// The tick at which the banner first gives a notice.
pub data Onset { trouble: Trouble, tick: Int }

pub type Trial {
  pub readonly start: Dinner,
  pub readonly dinner: Dinner,
  first_ticks: Map<Trouble, Int>,
}
  claim @start.ticks == 0 and 0 <= @dinner.ticks <= 1000
  claim @dinner == left_alone(@start, @dinner.ticks)
  // Each trouble that has appeared is on record with its first tick, and no other is.
  claim every trouble: Trouble {
    if @first_ticks.get(trouble) is some(tick) {
      tick <= @dinner.ticks and first_appears(@start, trouble, tick)
    } else {
      is_spared(@start, trouble, @dinner.ticks)
    }
  }

pub spec fn left_alone(start: Dinner, ticks: Int) -> Dinner {
  if ticks <= 0 { start } else { ticked(left_alone(start, ticks - 1)) }
}

// The banner gives no notice of the trouble at any of this many ticks.
pub spec fn is_spared(start: Dinner, trouble: Trouble, ticks: Int) -> Bool {
  every tick in 1..=ticks { not Verdict(left_alone(start, tick).diners).has(trouble) }
}

pub spec fn first_appears(start: Dinner, trouble: Trouble, tick: Int) -> Bool {
  tick >= 1 and is_spared(start, trouble, tick - 1) and not is_spared(start, trouble, tick)
}

// The dinner has been left alone since a start that leads to this onset.
pub spec fn is_on_course(dinner: Dinner, onset: Onset) -> Bool {
  any start: Dinner {
    dinner == left_alone(start, dinner.ticks)
      and first_appears(start, onset.trouble, onset.tick)
      and dinner.ticks >= 0
  }
}

fn ticked(take dinner: Dinner) -> Dinner {
  claim result.ticks == old dinner.ticks + 1

  dinner.tick()
  dinner
}

pub fn Trial.new(take dinner: Dinner) -> Trial {
  require dinner.ticks == 0

  Trial { start: dinner, dinner, first_ticks: Map() }
}

pub fn Trial.is_over(self) -> Bool { @dinner.ticks >= length }

pub fn Trial.onset(self, trouble: Trouble) -> Onset? {
  claim (result is none) == is_spared(@start, trouble, @dinner.ticks)
  claim if result is some(onset) {
    onset.trouble == trouble and first_appears(@start, trouble, onset.tick)
  }

  Onset { trouble, tick: try @first_ticks.get(trouble) }
}

// Goes on for this many ticks, or until it's over.
pub fn Trial.run(edit self, ticks: Int) {
  claim @start == old @start

  for _ in 0..ticks {
    if @is_over() { return }
    @tick()
  }
}

fn Trial.tick(edit self) {
  proved require not @is_over()

  @dinner.tick()
  verdict = Verdict(@dinner.diners)
  for trouble in Trouble.all {
    if verdict.has(trouble) and not @first_ticks.has(trouble) {
      @first_ticks[trouble] = @dinner.ticks
    }
  }
}

// Returns the dinner as it was at this tick, dice and all.
pub fn Trial.rewound_to(self, tick: Int) -> Dinner {
  claim result == left_alone(@start, tick), result.ticks == max(tick, 0)

  var dinner = copy @start
  for done in 0..tick {
    invariant dinner == left_alone(@start, done)

    dinner = ticked(dinner)
  }

  dinner
}
