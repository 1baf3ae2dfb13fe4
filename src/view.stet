// Chooses what the screen shows.
import extra/term_ui as ui
import ./app { App }
import ./screens/audience_screen
import ./screens/look
import ./screens/naming_dialog
import ./screens/outline_screen
import ./screens/preview_screen
import ./screens/question_dialog
import ./screens/walk_screen

// This runs again after every key, so the state may only change inside a handler.
pub fn show(edit app: App, save_form: fn(edit App)) {
  // A notice stays until the next key, which then does its usual job.
  ui.intercept_keys(_ => {
    app.notice = none
    false
  })

  if app.save_failure is some(failure) {
    ui.text("Changes not saved: {failure.reason}", style: look.problem)
    if failure.copy_name is some(name) {
      ui.text("Your work is kept in {name}.", style: look.strong)
    }
  }

  match app.mode {
    :outline | :naming(_) | :question(_) => {
      outline_screen.show(edit app, save_form)
      naming_dialog.show(edit app)
      question_dialog.show(edit app)
    }
    :whole_row => outline_screen.show_whole_row(edit app)
    :audience(_) => audience_screen.show(edit app)
    :walk(_) => walk_screen.show(edit app)
    :preview(_) => preview_screen.show(edit app, save_form)
  }
}
