// The rows at the top and the bottom of a screen.
import extra/term_ui as ui
import ./theme

pub fn heading(title: Str, detail: Str) {
  ui.row(gap: 2, () => {
    ui.label(title, style: theme.strong, width: :fill)
    ui.label(detail, style: theme.muted)
  })
}

// A notice takes the place of the key hints.
pub fn footer(notice: Str, keys: Str) {
  if notice.is_empty() {
    ui.text(keys, style: theme.muted)
  } else {
    ui.text(notice, style: theme.bad)
  }
}
