// A reminder of the keys that work just now.
import extra/term_ui as ui
import extra/tui { Run, Style }

pub const key_style = Style { color: :cyan, bold: true }

// Takes each key with what it does.
pub fn key_row(keys: [(Str, Str)]) {
  var runs = List<Run>()
  for (key, action) in keys {
    runs.push(Run { text: " {key}", style: key_style })
    runs.push(Run { text: " {action} ", style: Style {} })
  }

  ui.styled_text(runs)
}
