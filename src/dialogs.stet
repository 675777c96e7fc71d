// The boxes that open over the dinner.
import extra/term_ui as ui
import ./app { App }
import ./key_row { key_row }
import ./manners { Manners }

pub fn show(edit app: App) {
  match app.dialog {
    :closed => {}
    :manners => manners_menu(edit app)
  }
}

fn close_on_escape(edit app: App) {
  if ui.is_pressed(:escape) or ui.is_pressed(:char('q')) { app.dialog = :closed }
}

fn manners_menu(edit app: App) {
  ui.dialog("manners", "Teach {app.diner().name} some manners", width: :fixed(78), gap: 1, () => {
    app.choice = ui.list(
      "manners",
      Manners.all.size,
      app.choice,
      height: :fixed(Manners.all.size),
      index => {
        manners = Manners.all[index]
        mark = if manners == app.diner().manners { "•" } else { " " }
        ui.label("{mark} {manners.title.pad_end(12)} {manners.rule()}")
      },
    )

    key_row([("↑↓", "choose"), ("enter", "teach"), ("e", "teach everyone"), ("esc", "cancel")])
    if ui.is_pressed(:enter) { app.teach(Manners.all[app.choice]) }
    if ui.is_pressed(:char('e')) { app.teach_everyone(Manners.all[app.choice]) }
    close_on_escape(edit app)
  })
}
