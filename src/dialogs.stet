// The boxes that open over the dinner.
import extra/term_ui as ui
import extra/tui { Run, Style }
import ./app { App }
import ./comparison { Row, dinners_per_row }
import ./key_row { key_row, key_style }
import ./lessons { Lesson }
import ./manners { Manners }
import ./mood { Mood }
import ./utensil { Utensil }
import ./verdict { Trouble }

pub fn show(edit app: App) {
  match app.dialog {
    :closed => {}
    :manners => manners_menu(edit app)
    :utensils => utensil_tray(edit app)
    :help => help(edit app)
    :comparison(_) => compare_manners(edit app)
  }
}

fn close_on_escape(edit app: App) {
  if ui.is_pressed(:escape) or ui.is_pressed(:char('q')) { app.dialog = :closed }
}

fn manners_menu(edit app: App) {
  ui.dialog("manners", "Teach {app.diner().name} some manners", width: :fixed(78), gap: 1, () => {
    app.choice = ui.list(
      "manners",
      Manners.all.size,
      app.choice,
      height: :fixed(Manners.all.size),
      index => {
        manners = Manners.all[index]
        mark = if manners == app.diner().manners { "•" } else { " " }
        ui.label("{mark} {manners.title.pad_end(12)} {manners.rule()}")
      },
    )

    key_row([("↑↓", "choose"), ("enter", "teach"), ("e", "teach everyone"), ("esc", "cancel")])
    if ui.is_pressed(:enter) { app.teach(Manners.all[app.choice]) }
    if ui.is_pressed(:char('e')) { app.teach_everyone(Manners.all[app.choice]) }
    close_on_escape(edit app)
  })
}

fn utensil_tray(edit app: App) {
  ui.dialog("utensils", "What does {app.diner().name} need?", width: :fixed(70), gap: 1, () => {
    needs = app.diner().needs.map(utensil => utensil.label())
    ui.label(" From left to right: {if needs.is_empty() { "nothing" } else { needs.join(" ") }}")
    app.choice = ui.list("tray", app.tray.size, app.choice, height: :fixed(9), index => {
      ui.label(tray_line(app, app.tray[index]))
    })

    ui.column(() => {
      key_row([
        ("↑↓", "choose"),
        ("space", "need or not"),
        ("e", "everyone"),
        ("n", "nobody"),
        ("←→", "diner"),
      ])
      key_row([("f", "new fork"), ("s", "new spoon"), ("k", "new knife"), ("esc", "done")])
    })

    handle_tray_keys(edit app)
    close_on_escape(edit app)
  })
}

fn tray_line(app: App, utensil: Utensil) -> Text {
  box = if app.diner().needs.has(utensil) { "[x]" } else { "[ ]" }
  users =
    app.dinner.diners.filter_map(diner => if diner.needs.has(utensil) { diner.name } else { none })
  who = if users.is_empty() { "nobody" } else { users.join(", ") }
  " {box} {utensil.label().pad_end(4)} {utensil.kind.name.pad_end(6)} for {who}"
}

fn handle_tray_keys(edit app: App) {
  if ui.is_pressed(:right) { app.move_selection(1) }
  if ui.is_pressed(:left) { app.move_selection(-1) }
  if ui.is_pressed(:char('f')) { app.add_utensil(:fork) }
  if ui.is_pressed(:char('s')) { app.add_utensil(:spoon) }
  if ui.is_pressed(:char('k')) { app.add_utensil(:knife) }

  utensil = copy app.tray.get(app.choice) else return
  if ui.is_pressed(:char(' ')) or ui.is_pressed(:enter) { app.toggle_need(utensil) }
  if ui.is_pressed(:char('e')) { app.set_everyones_need(utensil, is_needed: true) }
  if ui.is_pressed(:char('n')) { app.set_everyones_need(utensil, is_needed: false) }
}

fn compare_manners(edit app: App) {
  pace = if app.dinner.timing.pace is :lockstep { "in lockstep" } else { "at a natural pace" }
  title = "All the manners at this table, {pace}"
  ui.dialog("comparison", title, width: :fixed(78), gap: 1, () => {
    :comparison(compared) = edit app.dialog else return

    // The work is done a little at a time, so that keys are answered in between.
    if not compared.is_complete() and ui.every("work", 1ms) { compared.work_for_a_spell() }

    ui.column(() => {
      column_headings()
      rows = compared.rows
      app.choice = ui.list("rows", rows.size, app.choice, height: :fixed(rows.size), index => {
        show_row(rows[index])
      })
    })

    ui.column(() => {
      ui.label(" Ten dinners of 1,000 ticks each. 0/10 doesn't prove that it can't happen.")
      if compared.may_hide_starvation() {
        ui.label(" Fewest 0 with no trouble? 1,000 ticks can be too few to show starvation.")
      }
    })

    key_row([("↑↓", "choose"), ("enter", "replay"), ("esc", "back to dinner")])
    if ui.is_pressed(:enter) { app.replay_choice() }
    close_on_escape(edit app)
  })
}

const figure_headings: List<Text> = ["Meals", "Fewest", "Longest wait"]
const headings: List<Text> = figure_headings + Trouble.all.map(trouble => copy trouble.heading)

fn column_headings() {
  table_line("", headings.map(heading => Run { text: heading, style: Style { bold: true } }))
}

fn show_row(row: Row) {
  title = row.manners?.title else "as it is"
  figures = row.figures() else return table_line(title, [Run { text: "…", style: Style {} }])
  var cells = [figures.meals, figures.fewest, figures.longest_wait].map(number => Run {
    text: "{number}",
    style: Style {},
  })

  for trouble in Trouble.all {
    count = figures.troubled[trouble]
    style = if count > 0 { mood.of_trouble(trouble).style() } else { Style {} }
    cells.push(Run { text: "{count}/{dinners_per_row}", style })
  }

  table_line(title, cells)
}

// Each cell ends where its heading does.
fn table_line(title: Str, cells: [Run]) {
  var runs: List<Run> = [Run { text: " {title.pad_end(11)}", style: Style {} }]
  for column, cell in cells {
    runs.push(Run { ..cell, text: cell.text.pad_start(headings[column].size + 2) })
  }

  ui.styled_text(runs, wraps: false)
}

fn help(edit app: App) {
  ui.dialog("help", "What am I looking at?", width: :fixed(78), gap: 1, () => {
    ui.column(() => glossary())
    ui.column(() => list_lessons())
    key_row([("esc", "back to dinner")])
    for lesson in Lesson.all {
      if ui.is_pressed(:char(lesson.digit())) { app.open(lesson) }
    }

    close_on_escape(edit app)
  })
}

fn glossary() {
  define("Ψ φ †", Style {}, "Forks, spoons and knives. A held one has its holder's colour.")
  define("⠒⠒⠒►", Mood.waiting.style(), "Points from a diner to someone that they're waiting for.")
  define(
    "Deadlock",
    Mood.frozen.style(),
    "A circle of diners, each waiting for the next and unwilling to let go. "
      + "To end it, teach one of them to back off.",
  )
  define(
    "Livelock",
    Mood.yielding.style(),
    "A circle that has backed off three times running, with no meal or deadlock in its way. "
      + "Try teaching one to roll dice.",
  )
  define(
    "Starvation",
    Mood.starving.style(),
    "One wait has lasted through three meals for each rival.",
  )
  define("Rival", Style {}, "Someone who needs any of the same utensils.")
  define("Greed", Style {}, "A greedy eater thinks less and eats for longer.")
  define(
    "Pace",
    Style {},
    "In lockstep, times are exact and the earlier seat wins a tie. "
      + "At a natural pace, both are left to chance.",
  )
  define(
    "Snatch",
    Style {},
    "During dinner, press s to have a diner who never lets go take what they're waiting for, "
      + "unless its holder is eating.",
  )
  define(
    "Compare",
    Style {},
    "During dinner, press c to compare all the manners at this table, and replay what went wrong.",
  )
}

fn define(term: Str, style: Style, meaning: Str) {
  ui.row(() => {
    ui.label(" {term}", style: Style { ..style, bold: true }, width: :fixed(13))
    ui.text(meaning, width: :fill)
  })
}

fn list_lessons() {
  for pair in Lesson.all.chunks(2) {
    ui.row(() => {
      for lesson in pair {
        ui.label(" {lesson.digit()} ", style: key_style)
        ui.label(lesson.title, width: :fixed(24))
      }
    })
  }
}
