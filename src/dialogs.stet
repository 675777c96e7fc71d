// The boxes that open over the dinner.
import extra/term_ui as ui
import extra/tui { Style }
import ./app { App }
import ./key_row { key_row, key_style }
import ./lessons { Lesson }
import ./manners { Manners }
import ./mood { Mood }
import ./utensil { Utensil }

pub fn show(edit app: App) {
  match app.dialog {
    :closed => {}
    :manners => manners_menu(edit app)
    :utensils => utensil_tray(edit app)
    :help => help(edit app)
  }
}

fn close_on_escape(edit app: App) {
  if ui.is_pressed(:escape) or ui.is_pressed(:char('q')) { app.dialog = :closed }
}

fn manners_menu(edit app: App) {
  ui.dialog("manners", "Teach {app.diner().name} some manners", width: :fixed(78), gap: 1, () => {
    app.choice = ui.list(
      "manners",
      Manners.all.size,
      app.choice,
      height: :fixed(Manners.all.size),
      index => {
        manners = Manners.all[index]
        mark = if manners == app.diner().manners { "•" } else { " " }
        ui.label("{mark} {manners.title.pad_end(12)} {manners.rule()}")
      },
    )

    key_row([("↑↓", "choose"), ("enter", "teach"), ("e", "teach everyone"), ("esc", "cancel")])
    if ui.is_pressed(:enter) { app.teach(Manners.all[app.choice]) }
    if ui.is_pressed(:char('e')) { app.teach_everyone(Manners.all[app.choice]) }
    close_on_escape(edit app)
  })
}

fn utensil_tray(edit app: App) {
  ui.dialog("utensils", "What does {app.diner().name} need?", width: :fixed(70), gap: 1, () => {
    needs = app.diner().needs.map(utensil => utensil.label())
    ui.label(" From left to right: {if needs.is_empty() { "nothing" } else { needs.join(" ") }}")
    app.choice = ui.list("tray", app.tray.size, app.choice, height: :fixed(9), index => {
      ui.label(tray_line(app, app.tray[index]))
    })

    ui.column(() => {
      key_row([
        ("↑↓", "choose"),
        ("space", "need or not"),
        ("e", "everyone"),
        ("n", "nobody"),
        ("←→", "diner"),
      ])
      key_row([("f", "new fork"), ("s", "new spoon"), ("k", "new knife"), ("esc", "done")])
    })

    handle_tray_keys(edit app)
    close_on_escape(edit app)
  })
}

fn tray_line(app: App, utensil: Utensil) -> Text {
  box = if app.diner().needs.has(utensil) { "[x]" } else { "[ ]" }
  users =
    app.dinner.diners.filter_map(diner => if diner.needs.has(utensil) { diner.name } else { none })
  who = if users.is_empty() { "nobody" } else { users.join(", ") }
  " {box} {utensil.label().pad_end(4)} {utensil.kind.name.pad_end(6)} for {who}"
}

fn handle_tray_keys(edit app: App) {
  if ui.is_pressed(:right) { app.move_selection(1) }
  if ui.is_pressed(:left) { app.move_selection(-1) }
  if ui.is_pressed(:char('f')) { app.add_utensil(:fork) }
  if ui.is_pressed(:char('s')) { app.add_utensil(:spoon) }
  if ui.is_pressed(:char('k')) { app.add_utensil(:knife) }

  utensil = copy app.tray.get(app.choice) else return
  if ui.is_pressed(:char(' ')) or ui.is_pressed(:enter) { app.toggle_need(utensil) }
  if ui.is_pressed(:char('e')) { app.set_everyones_need(utensil, is_needed: true) }
  if ui.is_pressed(:char('n')) { app.set_everyones_need(utensil, is_needed: false) }
}

fn help(edit app: App) {
  ui.dialog("help", "What am I looking at?", width: :fixed(78), gap: 1, () => {
    ui.column(() => glossary())
    ui.column(() => list_lessons())
    key_row([("esc", "back to dinner")])
    for lesson in Lesson.all {
      if ui.is_pressed(:char(lesson.digit())) { app.open(lesson) }
    }

    close_on_escape(edit app)
  })
}

fn glossary() {
  define("Ψ φ †", Style {}, "Forks, spoons and knives. A held one has its holder's colour.")
  define("⠒⠒⠒►", Mood.waiting.style(), "Points from a diner to someone that they're waiting for.")
  define(
    "Deadlock",
    Mood.frozen.style(),
    "A circle of diners, each waiting for the next and unwilling to let go. "
      + "To end it, teach one of them to back off.",
  )
  define(
    "Livelock",
    Mood.yielding.style(),
    "A circle that has backed off three times running, with no meal or deadlock in its way. "
      + "Try teaching one to roll dice.",
  )
  define(
    "Starvation",
    Mood.starving.style(),
    "One wait has lasted through three meals for each rival.",
  )
  define("Rival", Style {}, "Someone who needs any of the same utensils.")
  define("Greed", Style {}, "A greedy eater thinks less and eats for longer.")
  define(
    "Pace",
    Style {},
    "In lockstep, times are exact and the earlier seat wins a tie. "
      + "At a natural pace, both are left to chance.",
  )
}

fn define(term: Str, style: Style, meaning: Str) {
  ui.row(() => {
    ui.label(" {term}", style: Style { ..style, bold: true }, width: :fixed(13))
    ui.text(meaning, width: :fill)
  })
}

fn list_lessons() {
  for pair in Lesson.all.chunks(2) {
    ui.row(() => {
      for lesson in pair {
        ui.label(" {lesson.digit()} ", style: key_style)
        ui.label(lesson.title, width: :fixed(24))
      }
    })
  }
}
