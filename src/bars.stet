// The rows at the top and the bottom of a screen.
import extra/term_ui as ui
import extra/tui { Run }
import ./sounds { Sound }
import ./theme

pub fn heading(title: Str, detail: Str) {
  ui.row(gap: 2, () => {
    ui.label(title, style: theme.strong, width: :fill)
    ui.label(detail, style: theme.muted)
  })
}

// A notice takes the place of the key hints.
pub fn footer(notice: Str, keys: Str) {
  if notice.is_empty() {
    ui.text(keys, style: theme.muted)
  } else {
    ui.text(notice, style: theme.bad)
  }
}

pub fn sound_key() -> List<Run> {
  var runs = List<Run>()
  for digit in 0..=9 {
    var labels = Sound.all.filter(sound => sound.digit == digit).map(sound => sound.label)
    labels.dedup()
    runs.push(Run { text: "{digit} ", style: theme.strong })
    runs.push(Run { text: "{labels.join(",")}  " })
  }

  runs
}
