// Types into the interface with no terminal.
import unicode
import extra/term_ui as ui
import extra/tui { Frame }
import ./app { App }
import ./survey { Survey }
import ./view

// Tests name every key from here, but for Enter, which is the \r at the end of a typed line.
pub const up = "\x1b[A"
pub const down = "\x1b[B"
pub const shift_up = "\x1b[1;2A"
pub const shift_down = "\x1b[1;2B"
pub const page_up = "\x1b[5~"
pub const page_down = "\x1b[6~"
pub const home = "\x1b[H"
pub const end = "\x1b[F"
pub const escape = "\x1b"
pub const tab = "\t"
pub const backspace = "\x7f"
pub const interrupt = "\x03"      // Ctrl-C
pub const mark_alone = "\x0f"     // Ctrl-O
pub const mark_optional = "\x10"  // Ctrl-P
pub const finish = "\x13"         // Ctrl-S
pub const change_kind = "\x14"    // Ctrl-T
pub const clear_field = "\x15"    // Ctrl-U

pub type Desk { pub app: App, pub session: ui.Session }

pub fn Desk.new(survey: Survey) -> Desk {
  Desk { app: App(survey), session: ui.Session.new((80, 30)) }
}

// Returns the screen after these keys, without its borders and with single spaces.
pub fn Desk.press(edit self, keys: Str) -> Text { @screen_after(keys).words().list().join(" ") }

// A line of the outline or the walk-through: its number or mark, if it has one, and its words.
pub data Line { lead: Text, words: Text }

// Returns the lines of the first panel after these keys, on a screen so large that nothing wraps.
pub fn Desk.lines_after(edit self, keys: Str) -> List<Line> {
  @session.resize((800, 72))
  screen = @screen_after(keys)
  var lines = List<Line>()
  for line in screen.cut_text("╰").0.lines()[1..] {
    margin = unicode.first_graphemes(line, 8)
    lines.push(Line { lead: margin.trim(), words: line[margin.size..].trim() })
  }

  lines
}

pub fn Desk.screen_after(edit self, keys: Str) -> Text {
  @frame_after(keys).text().replace("│", " ").replace("┃", " ")
}

// Returns as much of the selected item as is in sight after these keys.
pub fn Desk.selection_after(edit self, keys: Str) -> Text {
  ui.highlighted_text(@frame_after(keys)).words().list().join(" ")
}

fn Desk.frame_after(edit self, keys: Str) -> Frame {
  @session.send_keys(keys, uses_alt: false)
  @session.render((edit provider) => with ui.View = edit provider {
    view.show(edit @app, (edit _app) => {})
  })
}
