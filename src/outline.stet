// The survey that's being edited, which of its rows is selected, and what can be undone.
import ./form { Form }
import ./survey { Direction, Fault, Item, QuestionId, Survey }
import ./typed_skips { has_typed_skip, is_free_of_typed_skips, is_plain, is_plain_item }
import ./wording { Wording }

// Why a change wasn't made, in the designer's words.
pub data Refusal { message: Text }

data Version { survey: Survey, selected: Size }

// Row 0 is the survey's title, and each item has a row after that. The large parts are frozen
// because the whole state is copied for each key.
pub type Outline {
  pub readonly form: Frozen<Form>,
  pub readonly selected: Size = 0,
  undoable: List<Frozen<Version>> = [],
  redoable: List<Frozen<Version>> = [],
}

pub fn Outline.new(take survey: Survey) -> Outline { Outline { form: Frozen.of(Form(survey)) } }

pub fn Outline.row_count(self) -> Size { @form.survey.items.size + 1 }

// Returns none for the title's row.
pub fn Outline.item_at(self, row: Size) -> Item? {
  if row == 0 { none } else { @form.survey.items[row - 1] }
}

pub fn Outline.has_typed_skip_at(self, row: Size) -> Bool {
  claim result != @is_plain_at(row)

  match @item_at(row) {
    none => has_typed_skip(@form.survey.title)
    some(:heading(title)) => has_typed_skip(title)
    some(:question(question)) => {
      for choice in question.choices {
        if has_typed_skip(choice.label) { return true }
      }

      has_typed_skip(question.wording)
    }
  }
}

spec fn Outline.is_plain_at(self, row: Int) -> Bool {
  if @form.survey.items.get(row - 1) is some(item) {
    is_plain_item(item)
  } else {
    is_plain(@form.survey.title)
  }
}

// Returns the reason why the form can't be saved yet, if there is one.
pub fn Outline.form_refusal(self) -> Refusal? {
  claim (result is none) == is_free_of_typed_skips(@form.survey)

  var flagged = List<Size>()
  for row in 0..@row_count() {
    invariant flagged.is_empty() == every above in 0..row { @is_plain_at(above) }

    if @has_typed_skip_at(row) { flagged.push(row) }
  }

  first = @name_of_row(try flagged.first())
  if flagged.size == 1 {
    return Refusal { message: "1 row has a typed skip. It's {first}." }
  }

  Refusal { message: "{flagged.size} rows have typed skips. The first is {first}." }
}

pub fn Outline.select(edit self, row: Size) {
  require row < @row_count()

  @selected = row
}

pub fn Outline.set_title(edit self, take title: Wording) {
  @change_to(@form.survey.with_title(title), @selected)
}

// Adds the item below the selected row, and selects it.
pub fn Outline.add(edit self, take item: Item) {
  spec before = old @form.survey.items
  claim if succeeds {
    @form.survey.items == before[..old @selected] + [item] + before[old @selected..]
  }

  claim if fails { identical(self, old self) }

  longer = @form.survey.with_inserted(@selected, item) catch fault { fail @refusal(fault) }
  @change_to(longer, @selected + 1)
}

pub fn Outline.replace_selected(edit self, take item: Item) {
  require @selected > 0
  claim if succeeds {
    @form.survey.items == (old @form.survey.items).with_item_at(old @selected - 1, item)
  }

  claim if fails { identical(self, old self) }

  changed = @form.survey.with_replaced(@selected - 1, item) catch fault { fail @refusal(fault) }
  @change_to(changed, @selected)
}

pub fn Outline.move(edit self, direction: Direction) {
  spec before = old @form.survey
  claim succeeds == (old @selected > 0 and before.with_moved(old @selected - 1, direction) succeeds)
  claim if succeeds {
    @form.survey == before.with_moved(old @selected - 1, direction).0
  }

  claim if fails { identical(self, old self) }

  at = Size.of(@selected - 1) else fail Refusal { message: "The title stays at the top." }
  (moved, now_at) = @form.survey.with_moved(at, direction) catch e {
    fail match e {
      survey.NowhereToGo(_) => Refusal { message: "That can't go any further {direction.name}." }
      Fault(fault) => @refusal(fault)
    }
  }

  @change_to(moved, now_at + 1)
}

pub fn Outline.delete(edit self) {
  claim if succeeds {
    @form.survey.items == (old @form.survey.items).without(old @selected - 1)
  }

  claim if fails { identical(self, old self) }

  at = Size.of(@selected - 1) else fail Refusal { message: "The title can't be deleted." }
  shorter = @form.survey.without(at) catch fault {
    :decider_not_above(question, _) = fault else fail @refusal(fault)
    fail Refusal { message: "Not deleted: its answer decides who is asked {@quote(question.id)}." }
  }

  @change_to(shorter, min(@selected, shorter.items.size))
}

pub fn Outline.undo(edit self) {
  earlier = @undoable.pop() else fail Refusal { message: "There's nothing to undo." }
  @redoable.push(@version())
  @show(earlier.survey, earlier.selected)
}

pub fn Outline.redo(edit self) {
  later = @redoable.pop() else fail Refusal { message: "There's nothing to redo." }
  @undoable.push(@version())
  @show(later.survey, later.selected)
}

fn Outline.change_to(edit self, take survey: Survey, selected: Size) {
  if survey == @form.survey { return @select(selected) }
  @undoable.push(@version())
  @redoable.clear()
  @show(survey, selected)
}

// The skips are derived again here after every change, so they can't be out of date.
fn Outline.show(edit self, take survey: Survey, selected: Size) {
  @form = Frozen.of(Form(survey))
  @selected = selected
}

fn Outline.version(self) -> Frozen<Version> {
  Frozen.of(Version { survey: @form.survey, selected: @selected })
}

// The numbers are those on the screen, from before the change that's refused.
fn Outline.refusal(self, fault: Fault) -> Refusal {
  message: Text = match fault {
    :decider_not_above(question, decider) =>
      "Not moved: {@quote(question.id)} has to stay below {@quote(decider)}, "
        + "whose answer decides whether it's asked."
    :missing_choice(question, _) =>
      "A choice that decides who is asked {@quote(question.id)} can't be removed."
    :decider_takes_one_tick(question, _) =>
      "It has to stay “tick all that apply”, since {@quote(question.id)} needs several of its "
        + "boxes together, or rules one out."
    :single_choice(_) => "Give at least two choices, or none for a written answer."
    :repeated_choice(_) => "Two of the choices are the same."
    :repeated_id(_) => panic("a new question gets an unused id")
  }

  Refusal { message }
}

fn Outline.quote(self, id: QuestionId) -> Text {
  at = @form.position_of(id)
  "question {at + 1} (“{@form.questions[at].wording}”)"
}

// A question isn't quoted, since the number in its typed skip could be taken for its own.
fn Outline.name_of_row(self, row: Size) -> Text {
  match @item_at(row) {
    none => "the title"
    some(:heading(title)) => "the heading “{title}”"
    some(:question(question)) => "question {@form.position_of(question.id) + 1}"
  }
}
