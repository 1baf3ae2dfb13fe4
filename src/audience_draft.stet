// Who should answer a question, while that's being chosen. Only the choices of the questions above
// it are offered, so whatever is ticked here can be accepted.
import ./survey { ChoiceId, Condition, Group, Question, QuestionId }

// One choice of an earlier question. `position` is that question's.
pub data Row { position: Size, question: QuestionId, choice: ChoiceId, label: Text }

pub type AudienceDraft {
  pub readonly question: Question,
  pub readonly rows: List<Row>,
  pub selected: Size,
  // There's always one, and an empty one is left out at the end.
  pub readonly groups: List<List<Condition>>,
  pub readonly current: Size = 0,
  audience_above: List<Group>,
}

// Returns none if there's nothing above the question that could decide it.
pub fn of(questions: [Question], at: Size) -> AudienceDraft? {
  var rows = List<Row>()
  for position, earlier in questions[..at] {
    for choice in earlier.choices {
      rows.push(Row { position, question: earlier.id, choice: choice.id, label: choice.label })
    }
  }

  nearest = try rows.last()
  var draft = AudienceDraft {
    question: questions[at],
    selected: rows.size - questions[nearest.position].choices.size,
    rows,
    groups: [],
    audience_above: questions[at - 1].audience,
  }

  draft.start_from(questions[at].audience)
  draft
}

fn AudienceDraft.start_from(edit self, audience: [Group]) {
  @groups = audience.map(group => group.conditions)
  if @groups.is_empty() { @groups.push([]) }
  @show_group(0)
}

fn AudienceDraft.show_group(edit self, index: Size) {
  @current = index
  if @rows.find_where(row => @is_ticked(row)) is some(first) { @selected = first }
}

pub fn AudienceDraft.is_ticked(self, row: Row) -> Bool {
  @groups[@current].any(condition => {
    condition.question == row.question and condition.choices.has(row.choice)
  })
}

pub fn AudienceDraft.toggle_selected(edit self) {
  toggled = @rows[@selected]
  ticked = @rows.filter(row => @is_ticked(row) != (row == toggled))
  var conditions = List<Condition>()
  for same_question in ticked.chunks_by(row => row.position) {
    choices = same_question.map(row => row.choice)
    conditions.push(Condition { question: same_question[0].question, choices })
  }

  @groups[@current] = conditions
}

pub fn AudienceDraft.add_group(edit self) {
  @groups.retain(conditions => not conditions.is_empty())
  @groups.push([])
  @show_group(@groups.size - 1)
}

// Goes round from the last group to the first.
pub fn AudienceDraft.next_group(edit self) { @show_group((@current + 1) % @groups.size) }

pub fn AudienceDraft.ask_everyone(edit self) { @start_from([]) }

pub fn AudienceDraft.copy_from_above(edit self) { @start_from(@audience_above) }

pub fn AudienceDraft.finished(self) -> Question {
  var audience = List<Group>()
  for conditions in @groups {
    if not conditions.is_empty() { audience.push_unique(Group { conditions }) }
  }

  Question { ..@question, audience }
}
