// The survey that's being edited, and which of its rows is selected.
import ./form { Form }
import ./survey { Item, Survey }

// Row 0 is the survey's title, and each item has a row after that. The form is frozen because the
// whole state is copied for each key.
pub type Outline { pub readonly form: Frozen<Form>, pub readonly selected: Size = 0 }

pub fn Outline.new(take survey: Survey) -> Outline { Outline { form: Frozen.of(Form(survey)) } }

pub fn Outline.row_count(self) -> Size { @form.survey.items.size + 1 }

// Returns none for the title's row.
pub fn Outline.item_at(self, row: Size) -> Item? {
  if row == 0 { none } else { @form.survey.items[row - 1] }
}

pub fn Outline.select(edit self, row: Size) {
  require row < @row_count()

  @selected = row
}
