// Taking a utensil away from its holder, which is one cure for deadlock.
part of dinner

// Passes the utensil that a stubborn diner is waiting for from its holder to them, and returns
// whether it did. Nothing is taken from someone who's eating, since a meal requires everything.
pub fn Dinner.snatch(edit self, seat: Size) -> Bool {
  claim result == can_snatch(old @diners, seat)
  claim if result { moves_one_utensil(old @diners, @diners, seat) } else { self == old self }
  claim if result { only_hands_and_courtesies_differ(old @diners, @diners) }
  claim @ticks == old @ticks, @timing == old @timing

  // Nobody's meal is disturbed.
  claim every other, diner in old @diners {
    if diner.is_eating() { @diners[other] == diner }
  }

  other = stuck_on(@diners, Holders(@diners), @diners[seat]) else return false
  if @diners[other].is_eating() { return false }

  utensil = @diners[seat].next_utensil() else panic("someone who's stuck wants a utensil")
  @diners[other].held.retain(kept => kept != utensil)
  @diners[seat].held.push(utensil)
  @forget_courtesies()
  true
}

// They're stubborn, and their arrow points to someone who isn't eating.
pub spec fn can_snatch(diners: [Diner], seat: Size) -> Bool {
  diner = diners.get(seat) else return false
  diner.manners is (:left_first | :right_first | :by_number) and any other in 0..diners.size {
    waits_for(diners, seat, other) and diners[other].activity is not :eating(_)
  }
}

// What the diner was reaching for has passed to them, from someone that their arrow pointed to.
// Everything else is held just as it was.
pub spec fn moves_one_utensil(before: [Diner], after: [Diner], seat: Size) -> Bool {
  wanted = before.get(seat)?.next_utensil() else return false
  after.size == before.size
    and (any other in 0..before.size {
      waits_for(before, seat, other) and before[other].held.has(wanted)
    })
    and every other, diner in before {
      every utensil: Utensil {
        after[other].held.has(utensil)
          == if utensil == wanted { other == seat } else { diner.held.has(utensil) }
      }
    }
}

// Nothing else about anyone has changed, except that the counts toward a livelock start again.
spec fn only_hands_and_courtesies_differ(before: [Diner], after: [Diner]) -> Bool {
  after.size == before.size and every seat, diner in before {
    seen = Sightings { rival_meals: diner.seen.rival_meals }
    after[seat] == Diner { ..diner, held: after[seat].held, seen }
  }
}
