// What's counted during each wait, since livelock and starvation only show over time.
part of verdict

// What an onlooker has seen of a diner's present wait. It has no effect on the dinner.
pub data Sightings {
  // How many times running they, or whoever they're stuck on, have said "after you".
  courtesies: Int = 0,
  gave_way_to: Size? = none,
  // The meals finished by rivals, who are those that need any of the same utensils.
  rival_meals: Int = 0,
}

pub fn Sightings.forget_courtesies(edit self) { self = Sightings { rival_meals: @rival_meals } }

// Sightings are only of the hungry, and name only a rival who's still in that seat.
pub spec fn sightings_are_current(diners: [Diner]) -> Bool {
  every seat, diner in diners {
    (diner.is_hungry() or diner.seen == Sightings {})
      and if diner.seen.gave_way_to is some(other) { are_rivals(diners, seat, other) }
  }
}

// Someone with no rivals has no rival's meal held against them.
pub spec fn rival_meals_have_rivals(diners: [Diner]) -> Bool {
  every seat, diner in diners {
    diner.seen.rival_meals == 0 or any other in 0..diners.size { are_rivals(diners, seat, other) }
  }
}

pub spec fn rivals_on_last_bite(diners: [Diner], seat: Int) -> Int {
  range_list(0, diners.size)
    .count(other => are_rivals(diners, seat, other) and diners[other].activity is :eating(1))
}

// What an onlooker takes in about the whole table, once in each tick, so as not to go round it
// again for every diner.
pub type Glance { holders: Holders, seats_on_last_bite: List<Int> }

pub fn Glance.new(diners: [Diner]) -> Glance {
  claim result.is_true_of(diners)

  var seats_on_last_bite = List<Int>()
  for seat, diner in diners {
    if diner.is_on_last_bite() { seats_on_last_bite.push(seat) }
  }

  Glance { holders: Holders(diners), seats_on_last_bite }
}

pub spec fn Glance.is_true_of(self, diners: [Diner]) -> Bool {
  seats = range_list(0, diners.size).filter(seat => diners[seat].activity is :eating(1))
  @holders.covers(diners) and @seats_on_last_bite == seats
}

// A glance depends only on what everyone holds and is doing.
pub proof fn glance_stays_true(glance: Glance, a: [Diner], b: [Diner]) {
  require glance.is_true_of(a), a.size == b.size
  require every seat, diner in a {
    diner.held == b[seat].held and diner.activity == b[seat].activity
  }

  claim glance.is_true_of(b)

  filter_same(
    range_list(0, a.size),
    seat => a[seat].activity is :eating(1),
    seat => b[seat].activity is :eating(1),
  )
}

// Someone who's willing to let go earns a courtesy just when they say "after you" over a utensil
// that's taken, unless its holder is behind a meal or a deadlock. Then they lose them all, as they
// do when they stop being hungry or someone eats with that utensil.
pub spec fn counts_courtesies(
  diners: [Diner],
  seat: Int,
  before: Sightings,
  after: Sightings,
) -> Bool {
  diner = diners.get(seat) else return false
  if diner.manners is :left_first | :right_first | :by_number { return true }
  if not diner.is_hungry() { return after.courtesies == 0 }
  wanted = diner.next_utensil() else return after.courtesies == before.courtesies
  is_eaten_with = any other in diners { other.held.has(wanted) and other.activity is :eating(_) }
  gives_way = diner.activity is :yielding and any other in diners { other.held.has(wanted) }
  is_beyond_courtesy = any other in 0..diners.size {
    diners[other].held.has(wanted) and is_behind_meal_or_deadlock(diners, other)
  }

  if is_eaten_with or (gives_way and is_beyond_courtesy) {
    after.courtesies == 0
  } else {
    after.courtesies == before.courtesies + (if gives_way { 1 } else { 0 })
  }
}

// Returns the diner's sightings, with those of the tick that has just ended added. The glance says
// who holds the utensil that they want, and whose meals are on their last bite.
pub fn updated_sightings(diners: [Diner], glance: Glance, seat: Size) -> Sightings {
  proved require glance.is_true_of(diners)

  claim diners[seat].is_hungry() or result == Sightings {}
  claim if diners[seat].is_hungry() {
    result.rival_meals == diners[seat].seen.rival_meals + rivals_on_last_bite(diners, seat)
  }

  claim if has_single_holders(diners) { counts_courtesies(diners, seat, diners[seat].seen, result) }

  // Backing off from a frozen circle never counts toward a livelock.
  claim every circle: List<Size> {
    every other in circle {
      if has_single_holders(diners)
          and is_deadlock(diners, circle)
          and diners[seat].activity is :yielding
          and diners[seat].next_utensil() is some(wanted)
          and diners[other].held.has(wanted) {
        result.courtesies == 0
      }
    }
  }

  // Each courtesy is one "after you", from this diner or from whoever holds what they want.
  claim result.courtesies == 0
    or result.courtesies == diners[seat].seen.courtesies
    or any other in 0..diners.size {
      result.courtesies == diners[seat].seen.courtesies + 1
        and diners[seat].next_utensil() is some(wanted)
        and diners[other].held.has(wanted)
        and if diners[seat].activity is :yielding {
          result.gave_way_to == some(other)
        } else {
          diners[other].activity is :yielding
        }
    }

  claim if is_sound(diners) and result.gave_way_to is some(other) {
    are_rivals(diners, seat, other)
  }

  diner = diners[seat]
  if not diner.is_hungry() { return Sightings {} }

  var seen = diner.seen
  seen.rival_meals += glance.seats_on_last_bite.count(other => diner.shares_with(diners[other]))

  wanted = diner.next_utensil() else return seen
  other = glance.holders.find(diners, wanted) else return seen

  // Courtesy isn't to blame if a meal or a deadlock is in the diner's way. One elsewhere says
  // nothing about it.
  if diners[other].is_eating()
      or (diner.activity is :yielding
        and leads_to_meal_or_deadlock(diners, glance.holders, other)) {
    seen.forget_courtesies()
  } else if diner.activity is :yielding {
    seen.courtesies += 1
    seen.gave_way_to = other
  } else if diner.manners.is_stubborn() and diners[other].activity is :yielding {
    seen.courtesies += 1
  }

  seen
}
