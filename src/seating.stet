// Who sits at the table, and what's laid out for them.
import ./diner { Diner }
import ./manners { Manners }
import ./utensil { fork }

const philosophers = """
  Arendt Bacon Cicero Diotima Erasmus Foot Gargi Hypatia Iqbal James Kant Laozi Mill
  Nozick Occam Plato Quine Russell Seneca Thales Unamuno Vico Weil Xunzi Yangzi Zeno
  """

const names: List<Text> = philosophers.words().map(name => copy name)

// After Zeno comes Arendt 2.
fn guest_name(index: Size) -> Text {
  name = names[index % names.size]
  if index < names.size { name } else { "{name} {index / names.size + 1}" }
}

expect guest_name(0) == "Arendt" and guest_name(25) == "Zeno" and guest_name(27) == "Bacon 2"

// There's one fork between each two neighbours. The next seat is the one on a diner's right.
pub fn round_table(size: Size, manners: Manners) -> List<Diner> {
  List.filled_by(size, seat => Diner {
    name: guest_name(seat),
    manners,
    needs: [fork(seat + 1), fork((seat + 1) % size + 1)],
  })
}
