// Changing the table during dinner: who sits there, and their manners, appetites and needs.
part of dinner

pub fn Dinner.teach(edit self, seat: Size, manners: Manners) {
  claim keeps_records(old @diners, @diners)
  claim @diners[seat].manners == manners
  claim old @diners[seat].manners == manners or has_no_courtesies(@diners)
  claim if old @diners[seat].manners == manners { self == old self }

  if @diners[seat].manners == manners { return }
  @diners[seat].start_over()
  @diners[seat].manners = manners
  @forget_courtesies()
}

pub fn Dinner.set_appetite(edit self, seat: Size, appetite: Appetite) {
  claim keeps_records(old @diners, @diners)

  @diners[seat].appetite = appetite
}

pub fn Dinner.set_needs(edit self, seat: Size, take needs: List<Utensil>) {
  claim keeps_records(old @diners, @diners)
  claim @diners[seat].needs == old needs
  claim old @diners[seat].needs == @diners[seat].needs or has_no_courtesies(@diners)
  claim every a in 0..@diners.size {
    every b in 0..@diners.size {
      if are_rivals(old @diners, a, b) and not are_rivals(@diners, a, b) {
        @diners[a].seen.rival_meals == 0
      }
    }
  }

  if @diners[seat].needs == needs { return }
  @end_rivalries(seat, needs)
  @forget_courtesies()
  @diners[seat].start_over()
  @diners[seat].needs = needs
}

pub fn Dinner.welcome(edit self, seat: Size, guest: Diner) {
  claim has_no_record(@diners[seat])
  claim keeps_records((old @diners)[..seat], @diners[..seat])
  claim keeps_records((old @diners)[seat..], @diners[seat + 1..])
  claim has_no_courtesies(@diners)

  @forget_courtesies()
  @diners.insert(seat, guest.newly_seated(edit @timing))
}

pub fn Dinner.dismiss(edit self, seat: Size) {
  claim keeps_records((old @diners)[..seat], @diners[..seat])
  claim keeps_records((old @diners)[seat + 1..], @diners[seat..])
  claim has_no_courtesies(@diners)
  claim every now, diner in (old @diners).without(seat) {
    if diner.shares_with((old @diners)[seat]) { @diners[now].seen.rival_meals == 0 }
  }

  @end_rivalries(seat, new_needs: [])
  @forget_courtesies()
  _ = @diners.remove(seat)
}

// A livelock has to show itself again after a change that may have cured it.
fn Dinner.forget_courtesies(edit self) {
  for edit diner in @diners { diner.seen.forget_courtesies() }
}

// Starvation is counted afresh for anyone who's about to lose a rival. Otherwise that rival's meals
// would be held against the smaller allowance of those who are left.
fn Dinner.end_rivalries(edit self, seat: Size, new_needs: [Utensil]) {
  claim keeps_records(old @diners, @diners)
  claim every other, diner in @diners { diner.needs == (old @diners)[other].needs }
  claim every other, diner in @diners {
    if are_rivals(@diners, other, seat) and not diner.needs_any_of(new_needs) {
      diner.seen.rival_meals == 0 and @diners[seat].seen.rival_meals == 0
    }
  }

  for other in 0..@diners.size {
    if other != seat
        and @diners[other].shares_with(@diners[seat])
        and not @diners[other].needs_any_of(new_needs) {
      @diners[other].seen.rival_meals = 0
      @diners[seat].seen.rival_meals = 0
    }
  }
}

// The chart has the same names and numbers, a wait that was going on still is, and nothing has been
// added to the counts toward starvation and livelock.
pub spec fn keeps_records(before: [Diner], after: [Diner]) -> Bool {
  after.size == before.size and every seat, diner in before {
    after[seat].name == diner.name
      and after[seat].meals == diner.meals
      and after[seat].wait == diner.wait
      and after[seat].longest_wait == diner.longest_wait
      and (after[seat].is_hungry() or not diner.is_hungry())
      and (after[seat].seen.rival_meals == diner.seen.rival_meals
        or after[seat].seen.rival_meals == 0)
      and (after[seat].seen.courtesies == diner.seen.courtesies or after[seat].seen.courtesies == 0)
  }
}

pub spec fn has_no_record(diner: Diner) -> Bool {
  diner.meals == 0 and diner.wait == 0 and diner.longest_wait == 0 and diner.seen == Sightings {}
}

spec fn has_no_courtesies(diners: [Diner]) -> Bool {
  every diner in diners { diner.seen.courtesies == 0 }
}

// So no livelock outlasts a call of `forget_courtesies`.
pub proof fn no_livelock_without_courtesies(dinner: Dinner) {
  claim if has_no_courtesies(dinner.diners) and Verdict.new(dinner.diners) returns found {
    found.livelocks.is_empty()
  }
}
