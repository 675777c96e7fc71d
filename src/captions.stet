// The words under the picture: how dinner is going, and what the selected diner is up to.
import extra/term_ui as ui
import extra/tui { Run, Style }
import ./diner { Diner }
import ./mood { Mood }
import ./roll_call { RollCall }
import ./verdict { Trouble, Verdict }
import ./waiting

// `who` has an item for each line.
data Notice { title: Text, mood: Mood, who: List<Text>, why: Text }

// Every kind of trouble gets a notice. If there's only one, the line below explains it.
pub fn announce(diners: [Diner], verdict: Verdict) {
  ui.with_size(height: :fit, (columns, _) => {
    all = notices(diners, verdict, columns)
    for notice in all { notice.show() }
    if all is [only] { ui.label(" {only.why}") }
  })
}

fn Notice.show(self) {
  badge = Run { text: " {@title} ", style: Style { color: @mood.color, reverse: true, bold: true } }
  for row, line in @who {
    margin: List<Run> = if row == 0 {
      [plain(" "), badge, plain(" ")]
    } else {
      [plain(" ".repeat(indent(@title)))]
    }

    ui.styled_text(margin + [Run { text: line, style: @mood.style() }], wraps: false)
  }
}

// The column where a notice's names start on each line, which is two spaces after its title.
fn indent(title: Str) -> Int { title.size + 4 }

fn plain(take text: Text) -> Run { Run { text, style: Style {} } }

spec fn has_title(shown: [Notice], title: Str) -> Bool {
  any notice in shown { notice.title == title }
}

fn notices(diners: [Diner], verdict: Verdict, columns: Size) -> List<Notice> {
  claim has_title(result, "DEADLOCK") == not verdict.deadlocks.is_empty()
  claim has_title(result, "LIVELOCK") == not verdict.livelocks.is_empty()
  claim has_title(result, "STARVATION") == not verdict.starving.is_empty()

  // So the comparison counts just what the banner would show.
  claim every trouble: Trouble { has_title(result, trouble.title) == verdict.has(trouble) }

  var found = List<Notice>()
  for trouble in Trouble.all {
    if verdict.has(trouble) { found.push(notice_of(trouble, diners, verdict, columns)) }
  }

  if found.is_empty() { [all_clear(diners)] } else { found }
}

fn notice_of(trouble: Trouble, diners: [Diner], verdict: Verdict, columns: Size) -> Notice {
  roll = match trouble {
    :deadlock => name_circles(diners, verdict.deadlocks)
    :livelock => name_circles(diners, verdict.livelocks)
    :starvation => roll_call.of_diners(names(diners, verdict.starving))
  }

  Notice {
    title: trouble.title,
    mood: mood.of_trouble(trouble),
    who: roll.lines(columns - indent(trouble.title)),
    why: explanation(trouble),
  }
}

table explanation(trouble: Trouble) -> Str {
  :deadlock   => "A frozen circle: each waits for the next, and none of them will let go."
  :livelock   => "Endless politeness: utensils go up and down, but none of them gets to eat."
  :starvation => "Still hungry, while rivals for the same utensils eat again and again."
}

fn all_clear(diners: [Diner]) -> Notice {
  eating = diners.count(diner => diner.is_eating())
  hungry = diners.count(diner => diner.is_hungry())
  Notice {
    title: "DINING",
    mood: :eating,
    who: ["{eating} eating, {hungry} hungry, {diners.size - eating - hungry} thinking"],
    why: "{diners.sum(diner => diner.meals).with_noun("meal", "meals")} so far.",
  }
}

fn names(diners: [Diner], seats: [Size]) -> List<Text> { seats.map(seat => diners[seat].name) }

fn name_circles(diners: [Diner], circles: [List<Size>]) -> RollCall {
  roll_call.of_circles(circles.map(circle => names(diners, circle)))
}

// The utensils that they hold are highlighted.
pub fn introduce(diners: [Diner], seat: Size, mood: Mood) {
  diner = diners[seat]
  var runs: List<Run> = [
    Run { text: " {diner.name}", style: Style { color: mood.color, bold: true } },
    plain(" · {diner.manners.title} · {diner.appetite} eater · needs"),
  ]

  if diner.needs.is_empty() { runs.push(plain(" nothing")) }
  for utensil in diner.needs {
    style = if diner.held.has(utensil) { mood.in_hand() } else { Style {} }
    runs += [plain(" "), Run { text: utensil.label(), style }]
  }

  blockers = waiting.blockers(diners, seat)
  if not blockers.is_empty() {
    runs.push(plain(" · waits for {names(diners, blockers).join(", ")}"))
  }

  ui.styled_text(runs, wraps: false)
}
