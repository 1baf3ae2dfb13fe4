// The ways to leave a question. Each is a place where a go-to can be printed.
import ./survey { Question }

pub type Exit =
  // This is for those who tick the box at this position, and can tick no other with it.
  | beside(Size)
  // This is for all who tick boxes that don't stand alone, or for all at a written answer.
  | below
  // This is for those who leave an optional question's boxes blank.
  | blank

// A value for each exit that a question has, and none for the others.
pub data ByExit<T> { beside: List<T?> = [], below: T? = none, blank: T? = none }

pub fn ByExit.get<T: Plain>(self, exit: Exit) -> T? {
  match exit {
    :beside(box) => if box < @beside.size { @beside[box] } else { none }
    :below => @below
    :blank => @blank
  }
}

pub fn has_exit(question: Question, exit: Exit) -> Bool {
  choices = question.choices
  match exit {
    :beside(box) => box < choices.size and question.is_ticked_alone(choices[box])
    :below => choices.is_empty() or choices.any(choice => not question.is_ticked_alone(choice))
    :blank => question.is_optional() and not choices.is_empty()
  }
}

// Returns the exit for someone who ticked the boxes at these positions. A written answer decides
// nothing, so there she leaves the same way whether or not she wrote one.
pub fn exit_after(question: Question, ticked: [Size]) -> Exit {
  if ticked.is_empty() and has_exit(question, :blank) { return :blank }
  box = ticked.first_where(box => has_exit(question, :beside(box))) else return :below
  :beside(box)
}
