// A dinner that's left alone, and watched for the first notice of each trouble.
import ./dinner { Dinner }
import ./verdict { Trouble, Verdict }

pub const length = 1000

// The tick at which the banner first gives a notice.
pub data Onset { trouble: Trouble, tick: Int }

pub type Trial { start: Dinner, pub readonly dinner: Dinner, first_ticks: Map<Trouble, Int> }

pub fn Trial.new(take dinner: Dinner) -> Trial {
  Trial { start: dinner, dinner, first_ticks: Map() }
}

pub fn Trial.is_over(self) -> Bool { @dinner.ticks >= length }

pub fn Trial.onset(self, trouble: Trouble) -> Onset? {
  Onset { trouble, tick: try @first_ticks.get(trouble) }
}

// Goes on for this many ticks, or until it's over.
pub fn Trial.run(edit self, ticks: Int) {
  for _ in 0..min(ticks, length - @dinner.ticks) { @tick() }
}

fn Trial.tick(edit self) {
  @dinner.tick()
  verdict = Verdict(@dinner.diners)
  for trouble in Trouble.all {
    if verdict.has(trouble) and not @first_ticks.has(trouble) {
      @first_ticks[trouble] = @dinner.ticks
    }
  }
}

// Returns the dinner as it was at this tick, dice and all.
pub fn Trial.rewound_to(self, tick: Int) -> Dinner {
  var dinner = copy @start
  while dinner.ticks < tick { dinner.tick() }
  dinner
}
