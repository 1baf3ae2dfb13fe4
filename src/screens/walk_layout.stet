// Fits a question of any length into the walk-through. The boxes always keep some of the room, and
// wording that doesn't fit in the rest is read page by page.
import extra/term_ui as ui
import extra/tui { Run }
import /src/question_words { notes_of }
import /src/survey { Question }
import ./look

const boxes_in_sight = 8

const pages_name = "wording"

pub data Layout {
  box_rows: Size,
  // This is none if the wording is shown whole.
  page_rows: Size?,
  // The selected label is too tall for `box_rows`, so it's also in the pages, after the wording.
  repeats_label: Bool,
}

// A written answer takes the place of one box.
pub fn box_count(question: Question) -> Size { max(question.choices.size, 1) }

pub fn Layout.new(
  question: Question,
  selected: Size,
  columns: Int,
  rows: Int,
  box_text: fn(Size) -> Text,
) -> Layout {
  room = rows - notes_of(question).sum(note => look.height_of(note, columns))
  wording_rows = look.height_of(question.wording, columns)
  heights = List.filled_by(min(box_count(question), boxes_in_sight), box => {
    look.height_of(box_text(box), columns)
  })

  // The boxes may have what the wording leaves, or half of the room if that's more.
  share = max(max(room - wording_rows, room / 2), 1)
  box_rows = min(min(heights.sum(), boxes_in_sight), share)
  repeats_label =
    selected < question.choices.size and look.height_of(box_text(selected), columns) > box_rows

  page_rows = max(room - box_rows, 1)
  is_paged = repeats_label or wording_rows > page_rows
  Layout { box_rows, page_rows: if is_paged { page_rows } else { none }, repeats_label }
}

// Shows the paragraphs in this many rows. Each question's pages open at their start.
pub fn show_pages(question: Question, paragraphs: [Run], rows: Size) {
  ui.component("{Int(question.id)}", () => {
    ui.scroll_list(pages_name, paragraphs.size, takes_focus: false, height: :fixed(rows), at => {
      ui.text(paragraphs[at].text, style: paragraphs[at].style)
    })

    // The list of boxes has the focus, and would otherwise take these keys.
    step = max(rows - 1, 1)
    ui.intercept_keys(event => {
      match event {
        :key(:page_up, :plain) => ui.scroll_by(pages_name, -step)
        :key(:page_down, :plain) => ui.scroll_by(pages_name, step)
        else => return false
      }

      true
    })
  })
}

pub fn go_to_first_page() { ui.scroll_to(pages_name, 0) }
