// A dinner in progress. Only this module can change who holds what, or count a meal.
import ./diner { Diner, holder, holds_everything }
import ./utensil { Utensil }

pub type Dinner { pub readonly diners: List<Diner>, pub readonly ticks: Int = 0 }
  // **One holder.** A utensil has at most one holder.
  claim has_single_holders(@diners)
  // **Honest meals.** Whoever is eating holds everything that they need.
  claim eaters_are_equipped(@diners)

spec fn has_single_holders(diners: [Diner]) -> Bool {
  every a in 0..diners.size {
    every b in 0..diners.size {
      every utensil: Utensil {
        a == b or not (diners[a].held.has(utensil) and diners[b].held.has(utensil))
      }
    }
  }
}

spec fn eaters_are_equipped(diners: [Diner]) -> Bool {
  every diner in diners {
    if diner.activity is :eating(_) { holds_everything(diner) }
  }
}

// Two diners who need the same utensil never eat at the same time.
pub proof fn rivals_never_eat_together(dinner: Dinner, a: Size, b: Size, utensil: Utensil) {
  require a < b < dinner.diners.size
  require dinner.diners[a].needs.has(utensil), dinner.diners[b].needs.has(utensil)

  claim not (dinner.diners[a].activity is :eating(_) and dinner.diners[b].activity is :eating(_))
}

// Everyone sits down with empty hands and nothing on their record.
pub fn Dinner.new(guests: [Diner]) -> Dinner {
  claim every diner in result.diners { diner.meals == 0 }

  Dinner {
    diners: guests.map(guest => Diner {
      name: guest.name,
      appetite: guest.appetite,
      needs: guest.needs,
    }),
  }
}

// Everything that's put down in a tick is put down before anything is picked up.
pub fn Dinner.tick(edit self) {
  claim @diners.size == old @diners.size

  // A meal is counted just when its last bite ends, and the diner held everything for it.
  claim every seat, before in old @diners {
    if before.activity is :eating(1) {
      @diners[seat].meals == before.meals + 1 and holds_everything(before)
    } else {
      @diners[seat].meals == before.meals
    }
  }

  @ticks += 1
  for edit diner in @diners { diner.pass_time(diner.appetite.thinks_for) }
  for seat in 0..@diners.size { @reach(seat) }
}

fn Dinner.reach(edit self, seat: Size) {
  require seat < @diners.size

  if @diners[seat].activity is not :reaching { return }
  if @diners[seat].next_utensil() is some(utensil) and holder(@diners, utensil) is none {
    @diners[seat].held.push(utensil)
  }

  edit diner = @diners[seat]
  diner.eat_if_ready(diner.appetite.eats_for)
}
