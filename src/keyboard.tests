// Types into the interface with no terminal.
import extra/term_ui as ui
import ./app { App }
import ./survey { Survey }
import ./view

pub const up = "\x1b[A"
pub const down = "\x1b[B"
pub const escape = "\x1b"
pub const clear_field = "\x15"

pub type Desk { pub app: App, pub session: ui.Session }

pub fn Desk.new(survey: Survey) -> Desk {
  Desk { app: App(survey), session: ui.Session.new((80, 30)) }
}

// Returns the screen after these keys, without its borders and with single spaces.
pub fn Desk.press(edit self, keys: Str) -> Text {
  @session.send_keys(keys, uses_alt: false)
  frame = @session.render((edit provider) => with ui.View = edit provider {
    view.show(edit @app, (edit _app) => {})
  })

  frame.text().replace("│", " ").replace("┃", " ").words().list().join(" ")
}
