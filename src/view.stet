// Chooses what the screen shows.
import ./app { App }
import ./screens/outline_screen

// This runs again after every key, so the state may only change inside a handler.
pub fn show(edit app: App) { outline_screen.show(edit app) }
