// Who sits at the table, and what's laid out for them.
import ./diner { Diner }
import ./dinner { Dinner, has_no_record, keeps_records }
import ./manners { Manners }
import ./utensil { Kind, Utensil, fork }

const philosophers = """
  Arendt Bacon Cicero Diotima Erasmus Foot Gargi Hypatia Iqbal James Kant Laozi Mill
  Nozick Occam Plato Quine Russell Seneca Thales Unamuno Vico Weil Xunzi Yangzi Zeno
  """

const names: List<Text> = philosophers.words().map(name => copy name)

// After Zeno comes Arendt 2.
pub fn guest_name(index: Size) -> Text {
  name = names[index % names.size]
  if index < names.size { name } else { "{name} {index / names.size + 1}" }
}

expect guest_name(0) == "Arendt" and guest_name(25) == "Zeno" and guest_name(27) == "Bacon 2"

// There's one fork between each two neighbours. The next seat is the one on a diner's right.
pub fn round_table(size: Size, manners: Manners) -> List<Diner> {
  List.filled_by(size, seat => Diner {
    name: guest_name(seat),
    manners,
    needs: [fork(seat + 1), fork((seat + 1) % size + 1)],
  })
}

// Returns everything that anyone needs, by number. Nothing else stays on the table.
pub fn utensils(diners: [Diner]) -> List<Utensil> {
  Set.of(diners.flat_map(diner => diner.needs)).keys().sorted_by(utensil => utensil.number)
}

// Returns a utensil with the lowest number that's free.
pub fn new_utensil(kind: Kind, in_use: [Utensil]) -> Utensil {
  taken = Set.of(in_use.map(utensil => utensil.number))
  var number = 1
  while taken.has(number) { number += 1 }
  Utensil { kind, number }
}

fn new_name(diners: [Diner]) -> Text {
  taken = Set.of(diners.map(diner => diner.name))
  var index = 0
  while taken.has(guest_name(index)) { index += 1 }
  guest_name(index)
}

// Seats someone on a diner's right, with that diner's manners and appetite.
pub fn add_diner(edit dinner: Dinner, after: Size) {
  claim dinner.diners.size == old dinner.diners.size + 1
  claim has_no_record(dinner.diners[after + 1])
  claim keeps_records(old dinner.diners, dinner.diners.without(after + 1))

  // Two diners face each other, so one's left is the other's right.
  needs = if dinner.diners is [only] {
    only.needs.reversed()
  } else {
    lay_place(edit dinner, after)
  }

  dinner.welcome(after + 1, Diner { ..dinner.diners[after], name: new_name(dinner.diners), needs })
}

// Returns what a newcomer needs: a fork on each side, and any spoon or knife that everyone shares.
fn lay_place(edit dinner: Dinner, left: Size) -> List<Utensil> {
  claim keeps_records(old dinner.diners, dinner.diners)

  right = (left + 1) % dinner.diners.size
  shared = fork_between(dinner.diners[left], dinner.diners[right])
  left_fork = shared else new_utensil(:fork, utensils(dinner.diners))
  set_need(edit dinner, left, left_fork, is_needed: true)
  right_fork = new_utensil(:fork, utensils(dinner.diners))
  if shared is none {
    dinner.set_needs(right, [right_fork] + dinner.diners[right].needs)
  } else {
    exchange(edit dinner, right, left_fork, right_fork)
  }

  communal = dinner.diners[left].needs.filter(utensil => {
    utensil.kind is not :fork and dinner.diners.all(diner => diner.needs.has(utensil))
  })

  [left_fork, right_fork] + communal
}

// The neighbours close the gap, and share the fork that was on the leaver's left.
pub fn remove_diner(edit dinner: Dinner, seat: Size) {
  claim dinner.diners.size == old dinner.diners.size - 1
  claim keeps_records((old dinner.diners).without(seat), dinner.diners)

  size = dinner.diners.size
  (left, right) = ((seat + size - 1) % size, (seat + 1) % size)
  if fork_between(dinner.diners[left], dinner.diners[seat]) is some(kept)
      and fork_between(dinner.diners[seat], dinner.diners[right]) is some(cleared)
      and not dinner.diners[right].needs.has(kept) {
    exchange(edit dinner, right, cleared, kept)
  }

  dinner.dismiss(seat)
}

fn fork_between(left: Diner, right: Diner) -> Utensil? {
  right.needs.first_where(utensil => utensil.kind is :fork and left.needs.has(utensil))
}

fn exchange(edit dinner: Dinner, seat: Size, given_up: Utensil, taken_up: Utensil) {
  needs =
    dinner.diners[seat].needs.map(utensil => if utensil == given_up { taken_up } else { utensil })
  dinner.set_needs(seat, needs)
}

// A new need goes on the right of the others.
pub fn set_need(edit dinner: Dinner, seat: Size, utensil: Utensil, is_needed: Bool) {
  claim keeps_records(old dinner.diners, dinner.diners)
  claim if (old dinner.diners)[seat].needs.has(utensil) == is_needed { dinner == old dinner }

  var needs = dinner.diners[seat].needs
  if is_needed { needs.push_unique(utensil) } else { needs.retain(other => other != utensil) }
  dinner.set_needs(seat, needs)
}
