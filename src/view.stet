// Chooses what to draw. The view runs again after every key or timer, so the state changes only
// inside a handler, such as `if ui.is_pressed(…)`.
import ./app { App }
import ./home_view

pub fn show(edit app: App) {
  match app.screen {
    :home | :new_number(_) | :confirm_delete => home_view.show(edit app)
  }
}
