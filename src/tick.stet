// One tick of dinner: time passes, the hungry take turns to reach, and an onlooker takes note.
// The terms of its claims are defined in proofs/tick.stet.
part of dinner

// Everything that's put down in a tick is put down before anything is picked up.
pub fn Dinner.tick(edit self) {
  claim counts_meals(old @diners, @diners), counts_waits(old @diners, @diners)
  claim counts_sightings(old @diners, @diners)

  // **A deadlock is for ever.** The circle is still there afterward, so nobody in it is eating.
  claim keeps_deadlocks(old @diners, @diners)

  @ticks += 1
  @pass_time()
  @take_turns()
  @watch()
}

fn Dinner.pass_time(edit self) {
  claim keeps_deadlocks(old @diners, @diners)
  claim counts_meals(old @diners, @diners), counts_waits(old @diners, @diners)

  for edit diner in @diners { diner.pass_time(edit @timing) }
}

fn Dinner.take_turns(edit self) {
  claim keeps_deadlocks(old @diners, @diners), @diners.size == old @diners.size
  claim every seat in 0..@diners.size { only_ends_wait((old @diners)[seat], @diners[seat]) }

  var holders = Holders(@diners)
  for seat in @timing.turn_order(@diners.size) {
    invariant holders.covers(@diners)

    if @diners[seat].activity is :reaching {
      @reach(seat, holders)
      holders.note(seat, @diners[seat].held)
    }
  }
}

fn Dinner.reach(edit self, seat: Size, holders: Holders) {
  proved require holders.covers(@diners)
  proved require seat < @diners.size and @diners[seat].activity is :reaching

  claim @diners.size == old @diners.size
  claim only_ends_wait(old @diners[seat], @diners[seat])
  claim every other in 0..@diners.size { other == seat or @diners[other] == (old @diners)[other] }
  claim every other in old @diners {
    if is_stuck_on(old @diners[seat], other) { @diners[seat] == old @diners[seat] }
  }

  // **The arrows explain every wasted turn.** Someone with no arrow gets on with their meal, and
  // someone with an arrow gets nothing.
  claim if not has_arrow(old @diners, seat) {
    @diners[seat].is_eating() or @diners[seat].held.size > old @diners[seat].held.size
  }

  claim if has_arrow(old @diners, seat) { @diners[seat].held == old @diners[seat].held }

  match @diners[seat].manners.group {
    :stubborn | :polite => @reach_for_next(seat, holders)
    :all_at_once => if @may_take_all(seat, holders) { @diners[seat].held = @diners[seat].needs }
  }

  @diners[seat].eat_if_ready(edit @timing)
}

fn Dinner.reach_for_next(edit self, seat: Size, holders: Holders) {
  proved require holders.covers(@diners)
  proved require @diners.get(seat) is some(diner) and diner.manners.group is not :all_at_once

  claim if has_arrow(old @diners, seat) { @diners[seat].held == old @diners[seat].held }
  claim if old @diners[seat].activity is :reaching and not has_arrow(old @diners, seat) {
    holds_everything(@diners[seat]) or @diners[seat].held.size > old @diners[seat].held.size
  }

  utensil = @diners[seat].next_utensil() else return
  if holders.find(@diners, utensil) is none {
    @diners[seat].held.push(utensil)
  } else if @diners[seat].manners.is_polite() {
    @diners[seat].activity = :yielding
  }
}

fn Dinner.may_take_all(self, seat: Size, holders: Holders) -> Bool {
  proved require holders.covers(@diners)

  @diners[seat].needs.all(utensil => holders.find(@diners, utensil) is none)
    and not (@diners[seat].manners is :asks_waiter and @is_kept_in_line(seat))
}

fn Dinner.is_kept_in_line(self, seat: Size) -> Bool {
  require seat < @diners.size
  claim result == any other in 0..@diners.size { is_served_before(@diners, other, seat) }

  // It's usually a neighbour who's ahead, so the search goes round the table from the seat before.
  start = max(seat - 1, 0)
  @is_anyone_ahead(seat, start, end: @diners.size) or @is_anyone_ahead(seat, 0, end: start)
}

fn Dinner.is_anyone_ahead(self, seat: Size, start: Size, end: Size) -> Bool {
  for other in start..end {
    if is_served_before(@diners, other, seat) { return true }
  }

  false
}

// Brings the onlooker's sightings of each diner up to date.
fn Dinner.watch(edit self) {
  claim keeps_deadlocks(old @diners, @diners), only_sightings_differ(old @diners, @diners)
  claim counts_sightings(old @diners, @diners)

  glance = Glance(@diners)
  for seat in 0..@diners.size {
    // Nothing else changes, so the glance stays true.
    invariant only_sightings_differ(old @diners, @diners)
    invariant every later in seat..@diners.size { @diners[later] == (old @diners)[later] }
    invariant every done in 0..seat {
      counts_courtesies(old @diners, done, (old @diners)[done].seen, @diners[done].seen)
    }

    invariant every done in 0..seat {
      rival_meals = (old @diners)[done].seen.rival_meals + rivals_on_last_bite(@diners, done)
      @diners[done].seen.rival_meals == (if @diners[done].is_hungry() { rival_meals } else { 0 })
    }

    proof courtesies_ignore_sightings(old @diners, @diners)
    proof verdict.glance_stays_true(glance, old @diners, @diners)
    @diners[seat].seen = verdict.updated_sightings(@diners, glance, seat)
  }

  proof courtesies_ignore_sightings(old @diners, @diners)
}
