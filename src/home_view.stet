// The list of the user's numbers, and the dialogs that add, change and delete one.
import extra/term_ui as ui
import extra/tui
import ./app { App, NumberForm }
import ./notebook { Entry }
import ./theme

// The list's columns in a window of 80. The margins, gaps and scroll bar take the rest.
const usual_title_width = 30
const digits_width = 7
const full_progress_width = 38
const spacing = 5

pub fn show(edit app: App, width: Size) {
  ui.column(gap: 1, padding: (1, 0), () => {
    ui.label("Chain a Number Together", style: theme.strong)
    if app.notebook.entries.is_empty() {
      ui.text(
        "Each digit has a consonant sound, so 314 is m-t-r: a meter. Cover a number with words, link them into a story, and the story will give you the number back."
      )
      ui.spacer()
    } else {
      number_list(edit app, width)
    }

    if not app.notice.is_empty() { ui.text(app.notice, style: theme.bad) }
    ui.key_help()
  })

  if ui.is_pressed(:char('n'), help: "new") { app.show_number_form(NumberForm {}) }
  if ui.is_pressed(:char('m'), help: "mine") { app.open_my_words() }
  if ui.is_pressed(:char('q'), help: "quit") { ui.quit() }
  if app.screen is :number_form(form) { number_dialog(edit app, form.is_change) }
  if app.screen is :confirm_delete { delete_dialog(edit app) }
}

fn number_list(edit app: App, width: Size) {
  entries = app.notebook.entries
  columns = [
    ui.TableColumn { title: "Number" },
    ui.TableColumn { title: "Digits", width: :fixed(digits_width), align: :right },
    ui.TableColumn { title: "Progress", width: :fixed(progress_width(entries, width)) },
  ]
  selected = ui.table_list("numbers", columns, entries.size, app.selected, (row, column) => {
    match column {
      0 => ui.label(entries[row].title())
      1 => ui.label(entries[row].chain.number.size.with_commas(), align: :right)
      else => ui.label(entries[row].progress())
    }
  })

  app.select(selected)
  if ui.is_pressed(:enter, help: "open") { app.open_editor() }
  if ui.is_pressed(:char('w'), help: "recall words") { app.start_round(:word) }
  if ui.is_pressed(:char('d'), help: "recall digits") { app.start_round(:digits) }
  if ui.is_pressed(:char('c'), help: "change") { app.open_change_form() }
  if ui.is_pressed(:char('x'), help: "delete") { app.ask_to_delete() }
}

// In a narrower window, the progress gives way to the titles until only its heading would fit.
fn progress_width(entries: [Entry], window_width: Size) -> Size {
  room = window_width - digits_width - spacing
  if room >= usual_title_width + full_progress_width { return full_progress_width }

  var widest = "Number".size
  for entry in entries { widest = max(widest, tui.display_width(entry.title())) }
  (room - min(widest, usual_title_width)).clamp("Progress".size, full_progress_width)
}

fn number_dialog(edit app: App, is_change: Bool) {
  (title, verb) = if is_change { ("Change number", "save") } else { ("New number", "start") }
  ui.dialog("form", title, width: :fixed(60), () => {
    if app.screen is :number_form(shown) {
      var form = copy shown
      ui.label("Digits", style: theme.strong)
      on_number = ui.text_input("number", edit form.number, placeholder: "3.14159 26535")
      ui.label(form.problem, style: theme.bad)
      ui.label("Name", style: theme.strong)
      on_name = ui.text_input(
        "name",
        edit form.name,
        placeholder: "optional, and keeps the digits off the list",
      )
      ui.label("")
      ui.label("Enter {verb}  Tab next field  Esc cancel", style: theme.muted)
      if ui.has_changed("number", form.number) { form.problem.clear() }
      app.show_number_form(form)
      if on_number or on_name {
        if is_change { app.change_number() } else { app.add_number() }
      }
    }

    if ui.is_pressed(:escape) { app.close_dialog() }
  })
}

fn delete_dialog(edit app: App) {
  ui.dialog("delete", "Delete {app.entry().title()}?", gap: 1, () => {
    ui.text("Its words and its practice history will be lost.")
    ui.key_help()
    if ui.is_pressed(:char('y'), help: "delete") { app.delete_selected() }
    if ui.is_pressed(:escape, help: "keep") { app.close_dialog() }
  })
}
