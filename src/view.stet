// What the screen shows, and what each key does.
import extra/term_ui as ui
import extra/tui { Run, Style }
import ./app { App }
import ./captions
import ./chart
import ./dialogs
import ./hint_source { HintSource }
import ./key_row { key_row }
import ./lessons { Lesson }
import ./mood
import ./picture
import ./verdict { Verdict }

// This runs again after every key or timer, so the state may change only inside a handler.
pub fn show(edit app: App) {
  if app.is_running() and ui.every("tick", 1s / app.ticks_a_second()) { app.tick() }
  handle_keys(edit app)

  diners = app.dinner.diners
  verdict = Verdict(diners)
  moods = mood.moods(diners, verdict)

  header(app)
  ui.row(height: :fill, () => {
    ui.canvas(
      width: :percent(57),
      (edit frame) => picture.draw(edit frame, diners, moods, app.selected),
    )
    ui.panel("", width: :fill, border_style: Style { dim: true }, () => {
      ui.canvas((edit frame) => chart.draw(edit frame, diners, moods, app.selected))
    })
  })

  captions.introduce(diners, app.selected, moods[app.selected])
  captions.announce(diners, verdict)
  key_row([
    ("↑↓", "diner"),
    ("m", "manners"),
    ("u", "utensils"),
    ("g", "greed"),
    ("a", "add"),
    ("x", "remove"),
    ("c", "compare"),
    ("?", "help"),
  ])
  key_row([
    ("1-8", "lesson"),
    ("space", "pause"),
    (".", "step"),
    ("+-", "speed"),
    ("p", "pace"),
    ("s", "snatch"),
    ("r", "restart"),
    ("q", "quit"),
  ])

  dialogs.show(edit app)
}

fn handle_keys(edit app: App) {
  for lesson in Lesson.all {
    if ui.is_pressed(:char(lesson.digit())) { app.open(lesson) }
  }

  if ui.is_pressed(:down) or ui.is_pressed(:right) { app.move_selection(1) }
  if ui.is_pressed(:up) or ui.is_pressed(:left) { app.move_selection(-1) }
  if ui.is_pressed(:char('m')) or ui.is_pressed(:enter) { app.open_manners_menu() }
  if ui.is_pressed(:char('u')) { app.open_utensils() }
  if ui.is_pressed(:char('g')) { app.change_appetite() }
  if ui.is_pressed(:char('a')) { app.add_diner() }
  if ui.is_pressed(:char('x')) { app.remove_diner() }
  if ui.is_pressed(:char('s')) { app.snatch() }

  if ui.is_pressed(:char(' ')) { app.is_paused = not app.is_paused }
  if ui.is_pressed(:char('.')) {
    app.is_paused = true
    app.tick()
  }

  if ui.is_pressed(:char('+')) or ui.is_pressed(:char('=')) { app.speed_up() }
  if ui.is_pressed(:char('-')) { app.slow_down() }
  if ui.is_pressed(:char('p')) { app.switch_pace() }
  if ui.is_pressed(:char('r')) { app.restart() }
  if ui.is_pressed(:char('c')) { app.open_comparison() }
  if ui.is_pressed(:char('?')) { app.dialog = :help }
  if ui.is_pressed(:char('q')) { ui.quit() }
}

fn header(app: App) {
  bar = Style { color: :numbered(230), background: picture.wood }
  speed = if app.is_paused { "paused" } else { "{app.ticks_a_second()}/s" }
  ui.row(style: bar, () => {
    ui.label(" Table Manners ", style: Style { ..bar, bold: true })
    ui.label(" {title(app.hint_source)}", style: bar, width: :fill)
    ui.label("tick {app.dinner.ticks} · {app.dinner.timing.pace} · {speed} ", style: bar)
  })

  ui.label(" {hint(app.hint_source)}", style: Style { italic: true })
}

fn title(source: HintSource) -> Text {
  match source {
    :lesson(lesson) => "{lesson.digit()}. {lesson.title}"
    :replay(_) | :own_table => "Your own table"
  }
}

fn hint(source: HintSource) -> Text {
  match source {
    :lesson(lesson) => lesson.hint()
    :replay(onset) =>
      "The first {onset.trouble.title} is at tick {onset.tick}. Press . to step, or space to run."
    :own_table => "Changes take effect at once. Press r to see this table from the start."
  }
}
