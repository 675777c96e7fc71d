// A dinner in progress. Only this module can change who holds what, or count a meal.
import ./manners { Manners }
import ./diner {
  Appetite, Diner, has_single_holders, holder, holds_everything, holds_only_what_they_may,
  is_served_before,
}
import ./timing { Timing }
import ./utensil { Utensil }
import ./verdict { Verdict, is_sound, sightings_are_current }
import ./waiting { has_arrow, is_deadlock, is_stuck_on, waits_for }

pub type Dinner {
  pub readonly diners: List<Diner>,
  pub readonly ticks: Int = 0,
  pub timing: Timing,
}
  // **One holder.** A utensil has at most one holder.
  claim has_single_holders(@diners)
  // **Honest meals.** Whoever is eating holds everything that they need.
  claim eaters_are_equipped(@diners)
  // Nobody holds what they don't need, and those who take all or none never hold just some.
  claim every diner in @diners { holds_only_what_they_may(diner) }
  claim sightings_are_current(@diners)

spec fn eaters_are_equipped(diners: [Diner]) -> Bool {
  every diner in diners {
    if diner.activity is :eating(_) { holds_everything(diner) }
  }
}

// Two diners who need the same utensil never eat at the same time.
pub proof fn rivals_never_eat_together(dinner: Dinner, a: Size, b: Size, utensil: Utensil) {
  require a < b < dinner.diners.size
  require dinner.diners[a].needs.has(utensil), dinner.diners[b].needs.has(utensil)

  claim not (dinner.diners[a].activity is :eating(_) and dinner.diners[b].activity is :eating(_))
}

pub fn Dinner.new(guests: [Diner], take timing: Timing) -> Dinner {
  claim every diner in result.diners { diner.meals == 0 }

  diners = guests.map(guest => guest.newly_seated(edit timing))
  Dinner { diners, timing }
}

// Everything that's put down in a tick is put down before anything is picked up.
pub fn Dinner.tick(edit self) {
  claim counts_meals(old @diners, @diners)

  // **A deadlock is for ever.** The circle is still there afterward, so nobody in it is eating.
  claim keeps_deadlocks(old @diners, @diners)

  @ticks += 1
  @pass_time()
  @take_turns()
  @watch()
}

// A meal is counted just when its last bite ends, and the diner held everything for it.
spec fn counts_meals(before: [Diner], after: [Diner]) -> Bool {
  after.size == before.size and every seat, diner in before {
    if diner.activity is :eating(1) {
      after[seat].meals == diner.meals + 1 and holds_everything(diner)
    } else {
      after[seat].meals == diner.meals
    }
  }
}

spec fn keeps_deadlocks(before: [Diner], after: [Diner]) -> Bool {
  every circle: List<Size> {
    if is_deadlock(before, circle) { is_deadlock(after, circle) }
  }
}

fn Dinner.pass_time(edit self) {
  claim keeps_deadlocks(old @diners, @diners)
  claim counts_meals(old @diners, @diners)

  for edit diner in @diners { diner.pass_time(edit @timing) }
}

fn Dinner.take_turns(edit self) {
  claim keeps_deadlocks(old @diners, @diners), have_same_meals(@diners, old @diners)

  for seat in @timing.turn_order(@diners.size) {
    if @diners[seat].activity is :reaching { @reach(seat) }
  }
}

fn Dinner.watch(edit self) {
  claim keeps_deadlocks(old @diners, @diners), have_same_meals(@diners, old @diners)

  for seat in 0..@diners.size { @diners[seat].seen = verdict.watch(@diners, seat) }
}

fn Dinner.reach(edit self, seat: Size) {
  proved require seat < @diners.size and @diners[seat].activity is :reaching

  claim @diners.size == old @diners.size
  claim @diners[seat].meals == old @diners[seat].meals
  claim every other in 0..@diners.size { other == seat or @diners[other] == (old @diners)[other] }
  claim every other in old @diners {
    if is_stuck_on(old @diners[seat], other) { @diners[seat] == old @diners[seat] }
  }

  // **The arrows explain every wasted turn.** Someone with no arrow gets on with their meal, and
  // someone with an arrow gets nothing.
  claim if not has_arrow(old @diners, seat) {
    @diners[seat].is_eating() or @diners[seat].held.size > old @diners[seat].held.size
  }

  claim if has_arrow(old @diners, seat) { @diners[seat].held == old @diners[seat].held }

  match @diners[seat].manners {
    :wait | :reversed | :ordered | :back_off | :random_back_off => @reach_for_next(seat)
    :all_or_none => @reach_for_all(seat)
    :waiter => if not @is_kept_in_line(seat) { @reach_for_all(seat) }
  }

  @diners[seat].eat_if_ready(edit @timing)
}

fn Dinner.reach_for_next(edit self, seat: Size) {
  proved require @diners.get(seat) is some(diner) and diner.manners is not (:all_or_none | :waiter)

  claim if has_arrow(old @diners, seat) { @diners[seat].held == old @diners[seat].held }
  claim if old @diners[seat].activity is :reaching and not has_arrow(old @diners, seat) {
    holds_everything(@diners[seat]) or @diners[seat].held.size > old @diners[seat].held.size
  }

  utensil = @diners[seat].next_utensil() else return
  if holder(@diners, utensil) is none {
    @diners[seat].held.push(utensil)
  } else if not @diners[seat].manners.is_stubborn {
    @diners[seat].activity = :yielding
  }
}

fn Dinner.reach_for_all(edit self, seat: Size) {
  if @diners[seat].needs.all(utensil => holder(@diners, utensil) is none) {
    @diners[seat].held = @diners[seat].needs
  }
}

fn Dinner.is_kept_in_line(self, seat: Size) -> Bool {
  for other in 0..@diners.size {
    if is_served_before(@diners, other, seat) { return true }
  }

  false
}

spec fn have_same_meals(a: [Diner], b: [Diner]) -> Bool {
  a.size == b.size and every seat in 0..a.size { a[seat].meals == b[seat].meals }
}

spec fn has_no_courtesies(diners: [Diner]) -> Bool {
  every diner in diners { diner.seen.courtesies == 0 }
}

// What Verdict.new claims holds at every dinner, and no livelock outlasts the changes below.
pub proof fn verdicts_apply(dinner: Dinner) {
  claim is_sound(dinner.diners)
  claim if has_no_courtesies(dinner.diners) and Verdict.new(dinner.diners) returns found {
    found.livelocks.is_empty()
  }
}

pub fn Dinner.teach(edit self, seat: Size, manners: Manners) {
  claim have_same_meals(@diners, old @diners)
  claim old @diners[seat].manners == manners or has_no_courtesies(@diners)

  if @diners[seat].manners == manners { return }
  @diners[seat].start_over()
  @diners[seat].manners = manners
  @forget_courtesies()
}

pub fn Dinner.set_appetite(edit self, seat: Size, appetite: Appetite) {
  claim have_same_meals(@diners, old @diners)

  @diners[seat].appetite = appetite
}

pub fn Dinner.set_needs(edit self, seat: Size, take needs: List<Utensil>) {
  claim have_same_meals(@diners, old @diners)
  claim old @diners[seat].needs == @diners[seat].needs or has_no_courtesies(@diners)

  if @diners[seat].needs == needs { return }
  @end_rivalries(seat, needs)
  @forget_courtesies()
  @diners[seat].start_over()
  @diners[seat].needs = needs
}

pub fn Dinner.welcome(edit self, seat: Size, guest: Diner) {
  claim @diners[seat].meals == 0
  claim have_same_meals(@diners[..seat], (old @diners)[..seat])
  claim have_same_meals(@diners[seat + 1..], (old @diners)[seat..])
  claim has_no_courtesies(@diners)

  @forget_courtesies()
  @diners.insert(seat, guest.newly_seated(edit @timing))
}

pub fn Dinner.dismiss(edit self, seat: Size) {
  claim have_same_meals(@diners[..seat], (old @diners)[..seat])
  claim have_same_meals(@diners[seat..], (old @diners)[seat + 1..])
  claim has_no_courtesies(@diners)

  @end_rivalries(seat, new_needs: [])
  @forget_courtesies()
  _ = @diners.remove(seat)
}

// A livelock has to show itself again after a change that may have cured it.
fn Dinner.forget_courtesies(edit self) {
  for edit diner in @diners { diner.seen.forget_courtesies() }
}

// Starvation is counted afresh for anyone who's about to lose a rival. Otherwise that rival's meals
// would be held against the smaller allowance of those who are left.
fn Dinner.end_rivalries(edit self, seat: Size, new_needs: [Utensil]) {
  for other in 0..@diners.size {
    if other != seat
        and @diners[other].shares_with(@diners[seat])
        and not @diners[other].needs_any_of(new_needs) {
      @diners[other].seen.rival_meals = 0
      @diners[seat].seen.rival_meals = 0
    }
  }
}
