// Chooses what the screen shows.
import extra/term_ui as ui
import ./app { App }
import ./screens/outline_screen

// This runs again after every key, so the state may only change inside a handler.
pub fn show(edit app: App) {
  // A notice stays until the next key, which then does its usual job.
  ui.intercept_keys(_ => {
    app.notice = none
    false
  })

  outline_screen.show(edit app)
}
