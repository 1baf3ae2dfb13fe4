// The styles and small widgets that the screens share.
import extra/term_ui as ui
import extra/tui { Run, Style }
import /src/app { Notice }
import /src/survey { Choice }

pub const strong = Style { bold: true }
pub const quiet = Style { dim: true }
pub const heading = Style { bold: true, underline: true }
pub const audience = Style { color: :cyan }
pub const go_to = Style { color: :green }
pub const check_back = Style { color: :yellow }
pub const problem = Style { color: :red, bold: true }

const lead_width = 6

// Text that wraps beside a number or a mark.
pub fn hanging(lead: Str, text: Str, style: Style = Style {}) {
  ui.row(gap: 1, () => {
    ui.label(lead, style: style, align: :right, width: :fixed(lead_width))
    ui.text(text, style: style, width: :fill)
  })
}

// How many rows `ui.text` takes in a list or a pane this wide, which may have a scrollbar.
pub fn height_of(text: Str, columns: Int) -> Size {
  tui.wrap([Run { text }], max(columns - 1, 1)).size
}

pub fn hanging_height(text: Str, columns: Int) -> Size { height_of(text, columns - lead_width - 1) }

pub fn notice(latest: Notice?) {
  match latest {
    some(:done(message)) => ui.text(message, style: strong)
    some(:refused(message)) => ui.text(message, style: problem)
    none => ui.label("")
  }
}

pub const optional_mark = "Optional: you may leave this blank."
pub const alone_mark = "(stands alone)"

pub fn marked_label(choice: Choice) -> Text {
  if choice.stands_alone { "{choice.label} {alone_mark}" } else { choice.label }
}

// Begins the line for one group of a question's audience.
pub fn group_lead(index: Size) -> Str {
  if index == 0 { "For those who" } else { "Also for those who" }
}

// Unlike ui.key_help, this never wraps between a key and what it does.
pub fn key_help(keys: [(Str, Str)]) {
  var runs = List<Run>()
  for (key, job) in keys {
    runs.push(Run { text: key.replace(" ", "\u{a0}"), style: strong })
    runs.push(Run { text: " {job}".replace(" ", "\u{a0}") + "  ", style: quiet })
  }

  ui.styled_text(runs)
}
