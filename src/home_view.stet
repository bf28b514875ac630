// The list of the user's numbers, and the dialogs that add, change and delete one.
import extra/term_ui as ui
import ./app { App, NumberForm }
import ./theme

const columns = [
  ui.TableColumn { title: "Number" },
  ui.TableColumn { title: "Digits", width: :fixed(7), align: :right },
  ui.TableColumn { title: "Progress", width: :fixed(38) },
]

pub fn show(edit app: App) {
  ui.column(gap: 1, padding: (1, 0), () => {
    ui.label("Chain a Number Together", style: theme.strong)
    if app.notebook.entries.is_empty() {
      ui.text(
        "Each digit has a consonant sound, so 314 is m-t-r: a meter. Cover a number with words, link them into a story, and the story will give you the number back."
      )
      ui.spacer()
    } else {
      number_list(edit app)
    }

    if not app.notice.is_empty() { ui.text(app.notice, style: theme.bad) }
    ui.key_help()
  })

  if ui.is_pressed(:char('n'), help: "new") { app.show_form(NumberForm {}) }
  if ui.is_pressed(:char('m'), help: "mine") { app.open_my_words() }
  if ui.is_pressed(:char('q'), help: "quit") { ui.quit() }
  if app.screen is :number_form(form) { number_dialog(edit app, form.is_change) }
  if app.screen is :confirm_delete { delete_dialog(edit app) }
}

fn number_list(edit app: App) {
  entries = app.notebook.entries
  selected = ui.table_list("numbers", columns, entries.size, app.selected, (row, column) => {
    match column {
      0 => ui.label(entries[row].title())
      1 => ui.label(entries[row].chain.number.size.with_commas(), align: :right)
      else => ui.label(entries[row].progress())
    }
  })

  app.select(selected)
  if ui.is_pressed(:enter, help: "open") { app.open_editor() }
  if ui.is_pressed(:char('w'), help: "recall words") { app.start_round(:word) }
  if ui.is_pressed(:char('d'), help: "recall digits") { app.start_round(:digits) }
  if ui.is_pressed(:char('c'), help: "change") { app.ask_to_change() }
  if ui.is_pressed(:char('x'), help: "delete") { app.ask_to_delete() }
}

fn number_dialog(edit app: App, is_change: Bool) {
  (title, verb) = if is_change { ("Change number", "save") } else { ("New number", "start") }
  ui.dialog("form", title, width: :fixed(60), () => {
    if app.screen is :number_form(shown) {
      var form = copy shown
      ui.label("Digits", style: theme.strong)
      on_number = ui.text_input("number", edit form.number, placeholder: "3.14159 26535")
      ui.label(form.problem, style: theme.bad)
      ui.label("Name", style: theme.strong)
      on_name = ui.text_input(
        "name",
        edit form.name,
        placeholder: "optional, and keeps the digits off the list",
      )
      ui.label("")
      ui.label("Enter {verb}  Tab next field  Esc cancel", style: theme.muted)
      if ui.has_changed("number", form.number) { form.problem.clear() }
      app.show_form(form)
      if on_number or on_name {
        if is_change { app.change_number() } else { app.add_number() }
      }
    }

    if ui.is_pressed(:escape) { app.go_home() }
  })
}

fn delete_dialog(edit app: App) {
  ui.dialog("delete", "Delete {app.entry().title()}?", gap: 1, () => {
    ui.text("Its words and its practice history will be lost.")
    ui.key_help()
    if ui.is_pressed(:char('y'), help: "delete") { app.delete_selected() }
    if ui.is_pressed(:escape, help: "keep") { app.go_home() }
  })
}
