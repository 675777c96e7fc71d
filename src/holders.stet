// Finds who holds a utensil, without going round the table.
import ./diner { Diner }
import ./utensil { Utensil }

// Each utensil has a slot, by its number, for the seat of whoever took it. Two utensils can share a
// slot, so an empty one is sure, but a seat has to be checked.
pub type Holders { slots: List<Size?> }
  claim @slots.size > 0

// Everything that's held has been noted.
pub spec fn Holders.covers(self, diners: [Diner]) -> Bool {
  every diner in diners {
    every utensil in diner.held { @has_noted(utensil) }
  }
}

pub spec fn Holders.has_noted(self, utensil: Utensil) -> Bool {
  @slots[slot_of(utensil, @slots.size)] is not none
}

fn slot_of(utensil: Utensil, slot_count: Size) -> Int { utensil.number.floor_mod(slot_count) }

pub fn Holders.new(diners: [Diner]) -> Holders {
  claim result.covers(diners)

  var holders = Holders { slots: List.filled(diners.sum(diner => diner.needs.size) + 1, none) }
  for seat, diner in diners { holders.note(seat, diner.held) }
  holders
}

pub fn Holders.note(edit self, seat: Size, held: [Utensil]) {
  claim every utensil: Utensil {
    if held.has(utensil) or (old self).has_noted(utensil) { @has_noted(utensil) }
  }

  for utensil in held { @slots[slot_of(utensil, @slots.size)] = seat }
}

// Returns the seat of whoever holds the utensil, which usually takes one look at its slot.
pub fn Holders.find(self, diners: [Diner], utensil: Utensil) -> Size? {
  proved require @covers(diners)

  claim (result is none) == every diner in diners { not diner.held.has(utensil) }
  claim if result is some(seat) { seat < diners.size and diners[seat].held.has(utensil) }

  seat = try @slots[slot_of(utensil, @slots.size)]
  if diners[seat].held.has(utensil) { seat } else { find_by_going_round(diners, utensil) }
}

// This may look at every diner, so it's only for when another utensil has taken the slot.
fn find_by_going_round(diners: [Diner], utensil: Utensil) -> Size? {
  diners.find_where(diner => diner.held.has(utensil))
}
