// A dinner in progress. Only this module can change who holds what, or count a meal.
import ./manners { Manners }
import ./diner {
  Appetite, Diner, are_rivals, has_single_holders, holds_everything, holds_only_what_they_may,
  is_served_before,
}
import ./holders { Holders }
import ./timing { Timing }
import ./utensil { Utensil }
import ./verdict {
  Sightings, Verdict, counts_courtesies, is_sound, rival_meals_have_rivals, rivals_on_last_bite,
  sightings_are_current,
}
import ./waiting { has_arrow, is_deadlock, is_stuck_on, same_waits_same_lines, stuck_on, waits_for }

pub type Dinner {
  pub readonly diners: List<Diner>,
  pub readonly ticks: Int = 0,
  pub timing: Timing,
}
  // **One holder.** A utensil has at most one holder.
  claim has_single_holders(@diners)
  // **Honest meals.** Whoever is eating holds everything that they need.
  claim eaters_are_equipped(@diners)
  // Nobody holds what they don't need, and those who take all or none never hold just some.
  claim every diner in @diners { holds_only_what_they_may(diner) }
  claim every diner in @diners { acts_by_their_manners(diner) }
  // The longest wait includes one that hasn't ended, and only the hungry are waiting.
  claim every diner in @diners {
    0 <= diner.wait <= diner.longest_wait and (diner.is_hungry() or diner.wait == 0)
  }
  claim sightings_are_current(@diners), rival_meals_have_rivals(@diners)

spec fn eaters_are_equipped(diners: [Diner]) -> Bool {
  every diner in diners {
    if diner.activity is :eating(_) { holds_everything(diner) }
  }
}

// Those who take all or none hold nothing between meals, and the stubborn never say "after you".
spec fn acts_by_their_manners(diner: Diner) -> Bool {
  match diner.manners {
    :all_or_none | :waiter => diner.held.is_empty() or diner.activity is :eating(_)
    :wait | :reversed | :ordered => diner.activity is not :yielding
    :back_off | :random_back_off => true
  }
}

// Two diners who need the same utensil never eat at the same time.
pub proof fn rivals_never_eat_together(dinner: Dinner, a: Size, b: Size, utensil: Utensil) {
  require a < b < dinner.diners.size
  require dinner.diners[a].needs.has(utensil), dinner.diners[b].needs.has(utensil)

  claim not (dinner.diners[a].activity is :eating(_) and dinner.diners[b].activity is :eating(_))
}

pub fn Dinner.new(guests: [Diner], take timing: Timing) -> Dinner {
  claim every diner in result.diners { has_no_record(diner) }

  diners = guests.map(guest => guest.newly_seated(edit timing))
  Dinner { diners, timing }
}

// Everything that's put down in a tick is put down before anything is picked up.
pub fn Dinner.tick(edit self) {
  claim counts_meals(old @diners, @diners), counts_waits(old @diners, @diners)
  claim counts_sightings(old @diners, @diners)

  // **A deadlock is for ever.** The circle is still there afterward, so nobody in it is eating.
  claim keeps_deadlocks(old @diners, @diners)

  @ticks += 1
  @pass_time()
  @take_turns()
  @watch()
}

// A meal is counted just when its last bite ends, and the diner held everything for it.
spec fn counts_meals(before: [Diner], after: [Diner]) -> Bool {
  after.size == before.size and every seat, diner in before {
    if diner.activity is :eating(1) {
      after[seat].meals == diner.meals + 1 and holds_everything(diner)
    } else {
      after[seat].meals == diner.meals
    }
  }
}

// **True waits.** Each tick that begins in hunger lengthens the wait by one. Only a first bite ends
// it, and the longest wait is the greatest length that any has reached.
spec fn counts_waits(before: [Diner], after: [Diner]) -> Bool {
  after.size == before.size and every seat, diner in before {
    waited = if diner.is_hungry() { diner.wait + 1 } else { 0 }
    after[seat].wait == (if after[seat].activity is :eating(_) { 0 } else { waited })
      and after[seat].longest_wait == max(diner.longest_wait, waited)
  }
}

// What counts toward starvation is just the rivals' meals that reach their last bite during a wait.
spec fn counts_sightings(before: [Diner], after: [Diner]) -> Bool {
  after.size == before.size and every seat, diner in after {
    rival_meals = before[seat].seen.rival_meals + rivals_on_last_bite(after, seat)
    diner.seen.rival_meals == (if diner.is_hungry() { rival_meals } else { 0 })
      and counts_courtesies(after, seat, before[seat].seen, diner.seen)
  }
}

spec fn keeps_deadlocks(before: [Diner], after: [Diner]) -> Bool {
  every circle: List<Size> {
    if is_deadlock(before, circle) { is_deadlock(after, circle) }
  }
}

fn Dinner.pass_time(edit self) {
  claim keeps_deadlocks(old @diners, @diners)
  claim counts_meals(old @diners, @diners), counts_waits(old @diners, @diners)

  for edit diner in @diners { diner.pass_time(edit @timing) }
}

spec fn only_ends_wait(before: Diner, after: Diner) -> Bool {
  after.meals == before.meals
    and after.longest_wait == before.longest_wait
    and (after.activity is :eating(_)
      or (after.wait == before.wait and after.seen == before.seen and not before.is_eating()))
}

fn Dinner.take_turns(edit self) {
  claim keeps_deadlocks(old @diners, @diners), @diners.size == old @diners.size
  claim every seat in 0..@diners.size { only_ends_wait((old @diners)[seat], @diners[seat]) }

  var holders = Holders(@diners)
  for seat in @timing.turn_order(@diners.size) {
    invariant holders.covers(@diners)

    if @diners[seat].activity is :reaching {
      @reach(seat, holders)
      holders.note(seat, @diners[seat].held)
    }
  }
}

spec fn only_sightings_differ(before: [Diner], after: [Diner]) -> Bool {
  after.size == before.size
    and every seat, diner in after { diner == Diner { ..before[seat], seen: diner.seen } }
}

// So it makes no difference whose sightings are brought up to date first.
proof fn courtesies_ignore_sightings(a: [Diner], b: [Diner]) {
  require only_sightings_differ(a, b)
  claim every seat in 0..a.size {
    every after: Sightings {
      counts_courtesies(a, seat, a[seat].seen, after)
        == counts_courtesies(b, seat, a[seat].seen, after)
    }
  }

  same_waits_same_lines(a, b)
}

fn Dinner.watch(edit self) {
  claim keeps_deadlocks(old @diners, @diners), only_sightings_differ(old @diners, @diners)
  claim counts_sightings(old @diners, @diners)

  (holders, finishing) = (Holders(@diners), verdict.seats_on_last_bite(@diners))
  for seat in 0..@diners.size {
    // Nothing else changes, so `holders` and `finishing` stay true.
    invariant only_sightings_differ(old @diners, @diners)
    invariant every later in seat..@diners.size { @diners[later] == (old @diners)[later] }
    invariant every done in 0..seat {
      counts_courtesies(old @diners, done, (old @diners)[done].seen, @diners[done].seen)
    }

    invariant every done in 0..seat {
      rival_meals = (old @diners)[done].seen.rival_meals + rivals_on_last_bite(@diners, done)
      @diners[done].seen.rival_meals == (if @diners[done].is_hungry() { rival_meals } else { 0 })
    }

    proof courtesies_ignore_sightings(old @diners, @diners)
    proof verdict.same_activities_same_bites(old @diners, @diners, finishing)
    @diners[seat].seen = verdict.watch(@diners, holders, finishing, seat)
  }

  proof courtesies_ignore_sightings(old @diners, @diners)
}

fn Dinner.reach(edit self, seat: Size, holders: Holders) {
  proved require holders.covers(@diners)
  proved require seat < @diners.size and @diners[seat].activity is :reaching

  claim @diners.size == old @diners.size
  claim only_ends_wait(old @diners[seat], @diners[seat])
  claim every other in 0..@diners.size { other == seat or @diners[other] == (old @diners)[other] }
  claim every other in old @diners {
    if is_stuck_on(old @diners[seat], other) { @diners[seat] == old @diners[seat] }
  }

  // **The arrows explain every wasted turn.** Someone with no arrow gets on with their meal, and
  // someone with an arrow gets nothing.
  claim if not has_arrow(old @diners, seat) {
    @diners[seat].is_eating() or @diners[seat].held.size > old @diners[seat].held.size
  }

  claim if has_arrow(old @diners, seat) { @diners[seat].held == old @diners[seat].held }

  match @diners[seat].manners {
    :wait | :reversed | :ordered | :back_off | :random_back_off => @reach_for_next(seat, holders)
    :all_or_none | :waiter => if @may_take_all(seat, holders) {
      @diners[seat].held = @diners[seat].needs
    }
  }

  @diners[seat].eat_if_ready(edit @timing)
}

fn Dinner.reach_for_next(edit self, seat: Size, holders: Holders) {
  proved require holders.covers(@diners)
  proved require @diners.get(seat) is some(diner) and diner.manners is not (:all_or_none | :waiter)

  claim if has_arrow(old @diners, seat) { @diners[seat].held == old @diners[seat].held }
  claim if old @diners[seat].activity is :reaching and not has_arrow(old @diners, seat) {
    holds_everything(@diners[seat]) or @diners[seat].held.size > old @diners[seat].held.size
  }

  utensil = @diners[seat].next_utensil() else return
  if holders.find(@diners, utensil) is none {
    @diners[seat].held.push(utensil)
  } else if not @diners[seat].manners.is_stubborn {
    @diners[seat].activity = :yielding
  }
}

fn Dinner.may_take_all(self, seat: Size, holders: Holders) -> Bool {
  proved require holders.covers(@diners)

  @diners[seat].needs.all(utensil => holders.find(@diners, utensil) is none)
    and not (@diners[seat].manners is :waiter and @is_kept_in_line(seat))
}

fn Dinner.is_kept_in_line(self, seat: Size) -> Bool {
  // It's usually a neighbour who's ahead, which saves going round the table.
  if seat > 0 and is_served_before(@diners, seat - 1, seat) { return true }
  if seat + 1 < @diners.size and is_served_before(@diners, seat + 1, seat) { return true }
  for other in 0..@diners.size {
    if is_served_before(@diners, other, seat) { return true }
  }

  false
}

// The chart has the same names and numbers, a wait that was going on still is, and nothing has been
// added to the counts toward starvation and livelock.
pub spec fn keeps_records(before: [Diner], after: [Diner]) -> Bool {
  after.size == before.size and every seat, diner in before {
    after[seat].name == diner.name
      and after[seat].meals == diner.meals
      and after[seat].wait == diner.wait
      and after[seat].longest_wait == diner.longest_wait
      and (after[seat].is_hungry() or not diner.is_hungry())
      and (after[seat].seen.rival_meals == diner.seen.rival_meals
        or after[seat].seen.rival_meals == 0)
      and (after[seat].seen.courtesies == diner.seen.courtesies or after[seat].seen.courtesies == 0)
  }
}

pub spec fn has_no_record(diner: Diner) -> Bool {
  diner.meals == 0 and diner.wait == 0 and diner.longest_wait == 0 and diner.seen == Sightings {}
}

spec fn has_no_courtesies(diners: [Diner]) -> Bool {
  every diner in diners { diner.seen.courtesies == 0 }
}

// What Verdict.new claims holds at every dinner, and no livelock outlasts the changes below.
pub proof fn verdicts_apply(dinner: Dinner) {
  claim is_sound(dinner.diners)
  claim if has_no_courtesies(dinner.diners) and Verdict.new(dinner.diners) returns found {
    found.livelocks.is_empty()
  }
}

pub fn Dinner.teach(edit self, seat: Size, manners: Manners) {
  claim keeps_records(old @diners, @diners)
  claim @diners[seat].manners == manners
  claim old @diners[seat].manners == manners or has_no_courtesies(@diners)
  claim if old @diners[seat].manners == manners { self == old self }

  if @diners[seat].manners == manners { return }
  @diners[seat].start_over()
  @diners[seat].manners = manners
  @forget_courtesies()
}

pub fn Dinner.set_appetite(edit self, seat: Size, appetite: Appetite) {
  claim keeps_records(old @diners, @diners)

  @diners[seat].appetite = appetite
}

pub fn Dinner.set_needs(edit self, seat: Size, take needs: List<Utensil>) {
  claim keeps_records(old @diners, @diners)
  claim @diners[seat].needs == old needs
  claim old @diners[seat].needs == @diners[seat].needs or has_no_courtesies(@diners)
  claim every a in 0..@diners.size {
    every b in 0..@diners.size {
      if are_rivals(old @diners, a, b) and not are_rivals(@diners, a, b) {
        @diners[a].seen.rival_meals == 0
      }
    }
  }

  if @diners[seat].needs == needs { return }
  @end_rivalries(seat, needs)
  @forget_courtesies()
  @diners[seat].start_over()
  @diners[seat].needs = needs
}

pub fn Dinner.welcome(edit self, seat: Size, guest: Diner) {
  claim has_no_record(@diners[seat])
  claim keeps_records((old @diners)[..seat], @diners[..seat])
  claim keeps_records((old @diners)[seat..], @diners[seat + 1..])
  claim has_no_courtesies(@diners)

  @forget_courtesies()
  @diners.insert(seat, guest.newly_seated(edit @timing))
}

pub fn Dinner.dismiss(edit self, seat: Size) {
  claim keeps_records((old @diners)[..seat], @diners[..seat])
  claim keeps_records((old @diners)[seat + 1..], @diners[seat..])
  claim has_no_courtesies(@diners)
  claim every now, diner in (old @diners).without(seat) {
    if diner.shares_with((old @diners)[seat]) { @diners[now].seen.rival_meals == 0 }
  }

  @end_rivalries(seat, new_needs: [])
  @forget_courtesies()
  _ = @diners.remove(seat)
}

// They're stubborn, and their arrow points to someone who isn't eating.
pub spec fn can_snatch(diners: [Diner], seat: Size) -> Bool {
  diner = diners.get(seat) else return false
  diner.manners is (:wait | :reversed | :ordered) and any other in 0..diners.size {
    waits_for(diners, seat, other) and diners[other].activity is not :eating(_)
  }
}

// What the diner was reaching for has passed to them, from someone that their arrow pointed to.
// Everything else is held just as it was.
pub spec fn moves_one_utensil(before: [Diner], after: [Diner], seat: Size) -> Bool {
  wanted = before.get(seat)?.next_utensil() else return false
  after.size == before.size
    and (any other in 0..before.size {
      waits_for(before, seat, other) and before[other].held.has(wanted)
    })
    and every other, diner in before {
      every utensil: Utensil {
        after[other].held.has(utensil)
          == if utensil == wanted { other == seat } else { diner.held.has(utensil) }
      }
    }
}

// Nothing else about anyone has changed, except that the counts toward a livelock start again.
spec fn only_hands_and_courtesies_differ(before: [Diner], after: [Diner]) -> Bool {
  after.size == before.size and every seat, diner in before {
    seen = Sightings { rival_meals: diner.seen.rival_meals }
    after[seat] == Diner { ..diner, held: after[seat].held, seen }
  }
}

// Passes the utensil that a stubborn diner is waiting for from its holder to them, and returns
// whether it did. Nothing is taken from someone who's eating, since a meal requires everything.
pub fn Dinner.snatch(edit self, seat: Size) -> Bool {
  claim result == can_snatch(old @diners, seat)
  claim if result { moves_one_utensil(old @diners, @diners, seat) } else { self == old self }
  claim if result { only_hands_and_courtesies_differ(old @diners, @diners) }
  claim @ticks == old @ticks, @timing == old @timing

  // Nobody's meal is disturbed.
  claim every other, diner in old @diners {
    if diner.is_eating() { @diners[other] == diner }
  }

  other = stuck_on(@diners, Holders(@diners), @diners[seat]) else return false
  if @diners[other].is_eating() { return false }

  utensil = @diners[seat].next_utensil() else panic("someone who's stuck wants a utensil")
  @diners[other].held.retain(kept => kept != utensil)
  @diners[seat].held.push(utensil)
  @forget_courtesies()
  true
}

// A livelock has to show itself again after a change that may have cured it.
fn Dinner.forget_courtesies(edit self) {
  for edit diner in @diners { diner.seen.forget_courtesies() }
}

// Starvation is counted afresh for anyone who's about to lose a rival. Otherwise that rival's meals
// would be held against the smaller allowance of those who are left.
fn Dinner.end_rivalries(edit self, seat: Size, new_needs: [Utensil]) {
  claim keeps_records(old @diners, @diners)
  claim every other, diner in @diners { diner.needs == (old @diners)[other].needs }
  claim every other, diner in @diners {
    if are_rivals(@diners, other, seat) and not diner.needs_any_of(new_needs) {
      diner.seen.rival_meals == 0 and @diners[seat].seen.rival_meals == 0
    }
  }

  for other in 0..@diners.size {
    if other != seat
        and @diners[other].shares_with(@diners[seat])
        and not @diners[other].needs_any_of(new_needs) {
      @diners[other].seen.rival_meals = 0
      @diners[seat].seen.rival_meals = 0
    }
  }
}
