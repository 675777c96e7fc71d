import random
import ./dinner { Dinner }
import ./helpers { dancing_pair, frozen_pair, guest, in_lockstep, ring, run, starving_trio }
import ./player { Player, down, escape, lesson_at }
import ./seating

test "each kind of trouble is announced by its own name, and no other" {
  circle = "Arendt → Bacon → Cicero → Diotima → Erasmus → Arendt"
  (lesson, expected) = each(
    (1, "DEADLOCK  {circle}"),
    (2, "LIVELOCK  {circle}"),
    (3, "STARVATION  Erasmus"),
    (6, "DINING  1 eating"),
  )

  player = lesson_at(lesson, 80)
  expect player.sees(expected)
  expect ["DEADLOCK", "LIVELOCK", "STARVATION", "DINING"].count(word => player.sees(word)) == 1
}

test "one kind of trouble doesn't hide another" {
  var dinner = in_lockstep(frozen_pair() + dancing_pair(first: 3))
  run(edit dinner, 20)
  shown = notices(dinner.diners, Verdict(dinner.diners), 80)
  expect shown.map(notice => notice.title) == ["DEADLOCK", "LIVELOCK"]
}

test "the banner has a line for each kind of trouble, and names everyone who's starving" {
  diners = seating.round_table(6, :left_first)
  verdict = Verdict { deadlocks: [[0, 1]], livelocks: [[2, 3]], starving: [4, 5] }
  var session = ui.Session.new((80, 3))
  frame =
    session.render((edit provider) => with ui.View = edit provider { announce(diners, verdict) })
  text = frame.text()
  expect text.lines() == [
    "  DEADLOCK  Arendt → Bacon → Arendt",
    "  LIVELOCK  Cicero → Diotima → Cicero",
    "  STARVATION  Erasmus, Foot",
  ]
}

test "the banner names every frozen circle" {
  var dinner = in_lockstep([guest([1, 2]), guest([3, 4]), guest([2, 1]), guest([4, 3])])
  run(edit dinner, 3)
  expect notices(dinner.diners, Verdict(dinner.diners), 80) is [only]
    and only.who == ["Arendt → Cicero → Arendt, and Bacon → Diotima → Bacon"]
}

test "the livelock banner goes at once if someone comes, goes, or gets other manners or needs" {
  // The dance has four steps, and the change may come at any of them.
  var player = lesson_at(2, each(20..24), down.repeat(each(0, 4)))
  expect player.sees("LIVELOCK")
  player.press(each("a", "x", "m{down}\r", "m{down}e", "u ", "uk"))
  player.press(escape)
  expect player.sees("DINING") and not player.sees("LIVELOCK")
}

test "the livelock banner stays through a change that leaves manners and needs as they were" {
  var player = lesson_at(2, 20)
  player.press(each("g", "p", "m\r", "me"))
  expect player.sees("LIVELOCK  Arendt → Bacon → Cicero → Diotima → Erasmus → Arendt")
}

test "a livelock that a change didn't cure is announced again after three more retreats" {
  // Everyone is about to try again, and Arendt's new knife comes after both forks.
  var player = lesson_at(2, 22, "uk")
  player.press(escape)
  player.step(9)
  expect not player.sees("LIVELOCK")
  player.press(".")
  expect player.sees("LIVELOCK  Arendt → Bacon → Cicero → Diotima → Erasmus → Arendt")
}

test "a livelock comes back under the right names after the seats have shifted" {
  var dinner = in_lockstep([guest([3])] + dancing_pair())

  run(edit dinner, 20)
  if each(true, false) { dinner.welcome(0, guest([4])) } else { dinner.dismiss(0) }
  expect Verdict(dinner.diners).livelocks.is_empty()
  run(edit dinner, 12)
  expect notices(dinner.diners, Verdict(dinner.diners), 80) is [only]
    and only.title == "LIVELOCK"
    and only.who == ["Bacon → Cicero → Bacon"]
}

test "the selected diner is described" {
  player = Player("...{down}")
  expect player.sees("Bacon · left first · normal eater · needs Ψ2 Ψ3 · waits for Cicero")
}

// Returns the lines of a notice on the screen, without its title. Those that carry a notice on are
// indented further than any other.
fn notice_lines(screen: Str, title: Str) -> List<Text> {
  rows = screen.lines()
  badge = "  {title}  "
  first = rows.find_where(row => row.starts_with(badge)) else return []
  var lines: List<Text> = [rows[first].trim_prefix(badge)]
  for row in rows[first + 1..] {
    if not row.starts_with("   ") { break }
    lines.push(row.trim())
  }

  lines
}

fn Player.reads(self, title: Str) -> List<Text> { notice_lines(@frame.text(), title) }

test "a circle of eight is named in full, over two lines" {
  (lesson, steps, title, why) =
    each(("1", 5, "DEADLOCK", "A frozen circle"), ("2", 30, "LIVELOCK", "Endless politeness"))
  player = Player(" {lesson}aaar" + ".".repeat(steps))
  lines = player.reads(title)
  expect lines.join(" ")
    == "Arendt → Foot → Gargi → Hypatia → Bacon → Cicero → Diotima → Erasmus → Arendt"
  expect lines.size == 2 and player.sees("{lines[1]}\n {why}")
}

// A circle of this size who take left first, and a pair with two forks of their own.
fn circle_and_pair(size: Size) -> Dinner {
  in_lockstep(ring(size, :left_first) + frozen_pair(first: size + 1))
}

test "a long circle doesn't hide a second one" {
  player = Player.at_table(circle_and_pair(8), ".....")
  expect player.reads("DEADLOCK").join(" ")
    == "Arendt → Bacon → Cicero → Diotima → Erasmus → Foot → Gargi → Hypatia → Arendt, "
      + "and Iqbal → James → Iqbal"
}

test "those of a circle of forty who don't fit on three lines are counted" {
  (player, total, circles) = each(
    (Player(" 1{"a".repeat(35)}r....."), 40, ""),
    (Player.at_table(circle_and_pair(40), "....."), 42, " (2 circles in all)"),
  )

  lines = player.reads("DEADLOCK")
  named = lines.join(" ").count("→") + 1
  expect lines.size == 3 and lines[2].ends_with("… and {total - named} more{circles}")
}

type CircleSize = Int where 2 <= it <= 30
type CircleSizes = List<CircleSize> where it.size <= 4
type Headcount = Int where 0 <= it <= 40
type Columns = Int where 80 <= it <= 160

data AnyTrouble {
  deadlocks: CircleSizes,
  livelocks: CircleSizes,
  starving: Headcount,
  untroubled: Headcount,
  seed: u64,
}

// Deals the seats out at random. At a large table, most names have a space in them.
fn AnyTrouble.deal(self) -> (List<Diner>, Verdict) {
  size = @deadlocks.sum() + @livelocks.sum() + @starving + @untroubled + 1
  var seats: List<Size> = List.filled_by(size, seat => seat), dice = random.new(@seed)
  dice.shuffle(edit seats)
  deadlocks = @deadlocks.map(count => seats.split_off(seats.size - count))
  livelocks = @livelocks.map(count => seats.split_off(seats.size - count))
  (
    seating.round_table(size, :left_first),
    Verdict { deadlocks, livelocks, starving: seats[..@starving] },
  )
}

fn banner(diners: [Diner], verdict: Verdict, columns: Size) -> Text {
  var session = ui.Session.new((columns, 24))
  session
    .render((edit provider) => with ui.View = edit provider { announce(diners, verdict) })
    .text()
}

// Each notice's title, what it would say on one endless line, and how many circles it's about.
fn in_full(diners: [Diner], verdict: Verdict) -> List<(Text, Text, Size)> {
  var found = List<(Text, Text, Size)>()
  for (title, circles) in [("DEADLOCK", verdict.deadlocks), ("LIVELOCK", verdict.livelocks)] {
    closed = circles.map(circle => (circle + [circle[0]]).map(seat => copy diners[seat].name))
    found.push((title, closed.map(circle => circle.join(" → ")).join(", and "), circles.size))
  }

  found + [("STARVATION", verdict.starving.map(seat => copy diners[seat].name).join(", "), 0)]
}

fn names_in(text: Str) -> List<Text> {
  parts = text.replace(", and", ",").replace("→", ",")
  parts.split(',').filter(part => not part.is_blank()).map(part => copy part.trim())
}

test "everyone in trouble is named whole or counted, and nobody else is" (
  trouble: AnyTrouble,
  columns: Columns,
) {
  (diners, verdict) = trouble.deal()
  screen = banner(diners, verdict, columns)
  for (title, whole, circles) in in_full(diners, verdict) {
    lines = notice_lines(screen, title)
    read = lines.join(" ")
    (listed, ending) = read.cut_text(" …")
    shown = lines.flat_map(line => names_in(line.cut_text("…").0))
    expect whole.starts_with(listed) and shown == names_in(whole).first_items(shown.size)

    more = Set.of(names_in(whole)).size - Set.of(shown).size
    in_all = if circles > 1 { " ({circles} circles in all)" } else { "" }
    expect if more == 0 { read == whole } else { ending == some(" and {more} more{in_all}") }
  }
}

test "a notice takes the lines that it needs, up to three, and leaves out no name that would fit" (
  trouble: AnyTrouble,
  columns: Columns,
) {
  (diners, verdict) = trouble.deal()
  screen = banner(diners, verdict, columns)
  for (title, whole, _) in in_full(diners, verdict) {
    lines = notice_lines(screen, title)
    room = columns - "  {title}  ".size
    expect lines.size <= 3 and (lines.size <= 1) == (whole.char_count() <= room)

    read = lines.join(" ")
    (listed, some(ending)) = read.cut_text(" …") else continue
    expect lines.size == 3

    // There's no room for the next name, nor for all of the rest in place of the ending.
    spare = room - lines[2].char_count()
    rest = whole.trim_prefix(listed)
    next = names_in(rest)[0]
    expect "{rest.cut_text(next).0}{next}".char_count() > spare
    expect rest.char_count() > spare + " …{ending}".char_count()
  }
}

test "the selected diner, every notice and the keys stay on the screen with all three troubles" {
  // Two circles of forty, and thirty who each starve between two greedy eaters.
  var guests = ring(40, :left_first) + ring(40, :backs_off, first: 41)
  for first in 100..190 by 3 { guests += starving_trio(first) }
  var dinner = in_lockstep(guests)
  run(edit dinner, 60)

  player = Player.at_table(dinner, " ")
  expect ["DEADLOCK", "LIVELOCK", "STARVATION"].all(title => player.reads(title).size == 3)
  screen = player.frame.text()
  rows = screen.lines()
  expect rows[0].contains("Table Manners") and player.sees("Longest wait")
  expect rows[12].starts_with(" Arendt · left first") and rows[13].starts_with("  DEADLOCK")
  expect rows[22].ends_with("? help") and rows[23].ends_with("q quit")
}
