// Who should answer a question, while that's being chosen. Only the choices of the questions above
// it are offered, so whatever is ticked here can be accepted.
import ./outline { Refusal }
import ./survey { Choice, ChoiceId, Condition, Group, Question, QuestionId }

// One choice of an earlier question. `position` is that question's.
pub data Row { position: Size, question: QuestionId, is_tick_all: Bool, choice: Choice }

pub type Mark = picked | ruled_out

// A condition can only need all of two or more boxes, but she can ask for that before she has
// picked them.
pub data GroupDraft { conditions: List<Condition> = [], needing_all: List<QuestionId> = [] }

pub type AudienceDraft {
  pub readonly question: Question,
  pub readonly rows: List<Row>,
  pub selected: Size,
  // There's always one, and an empty one is left out at the end.
  pub readonly groups: List<GroupDraft>,
  pub readonly current: Size = 0,
  audience_above: List<Group>,
}

// Returns none if there's nothing above the question that could decide it.
pub fn of(questions: [Question], at: Size) -> AudienceDraft? {
  var rows = List<Row>()
  for position, earlier in questions[..at] {
    for choice in earlier.choices {
      rows.push(Row { position, question: earlier.id, is_tick_all: earlier.is_tick_all(), choice })
    }
  }

  nearest = try rows.last()
  var draft = AudienceDraft {
    question: questions[at],
    selected: rows.size - questions[nearest.position].choices.size,
    rows,
    groups: [],
    audience_above: questions[at - 1].audience,
  }

  draft.start_from(questions[at].audience)
  draft
}

fn AudienceDraft.start_from(edit self, audience: [Group]) {
  @groups = audience.map(group => GroupDraft {
    conditions: group.conditions,
    needing_all: group.conditions.filter(each => each.needs_all).map(each => each.question),
  })

  if @groups.is_empty() { @groups.push(GroupDraft {}) }
  @show_group(0)
}

fn AudienceDraft.show_group(edit self, index: Size) {
  @current = index
  if @rows.find_where(row => @mark_of(row) is not none) is some(first) { @selected = first }
}

pub fn AudienceDraft.mark_of(self, row: Row) -> Mark? {
  condition = try @groups[@current].conditions.first_where(each => each.question == row.question)
  if condition.choices.has(row.choice.id) { return :picked }
  if condition.ruled_out.has(row.choice.id) { :ruled_out } else { none }
}

pub fn AudienceDraft.needs_all(self, row: Row) -> Bool {
  @groups[@current].needing_all.has(row.question)
}

pub fn AudienceDraft.toggle_picked(edit self) { @toggle(:picked) }

pub fn AudienceDraft.toggle_ruled_out(edit self) {
  @refuse_unless_tick_all()
  @toggle(:ruled_out)
}

pub fn AudienceDraft.toggle_needs_all(edit self) {
  @refuse_unless_tick_all()
  row = @rows[@selected]
  edit needing_all = @groups[@current].needing_all
  if needing_all.has(row.question) {
    needing_all.retain(id => id != row.question)
  } else {
    needing_all.push(row.question)
  }

  @mark_selected(@mark_of(row))
}

fn AudienceDraft.refuse_unless_tick_all(self) {
  if not @rows[@selected].is_tick_all {
    fail Refusal { message: "That's only for a “tick all that apply” question." }
  }
}

fn AudienceDraft.toggle(edit self, mark: Mark) {
  @mark_selected(if @mark_of(@rows[@selected]) == mark { none } else { mark })
}

// Makes the group's conditions afresh. A row has one mark, so it's never both picked and ruled out.
fn AudienceDraft.mark_selected(edit self, new_mark: Mark?) {
  selected = @rows[@selected]
  var conditions = List<Condition>()
  for same_question in @rows.chunks_by(row => row.position) {
    var choices = List<ChoiceId>(), ruled_out = List<ChoiceId>()
    for row in same_question {
      match if row == selected { new_mark } else { @mark_of(row) } {
        some(:picked) => choices.push(row.choice.id)
        some(:ruled_out) => ruled_out.push(row.choice.id)
        none => {}
      }
    }

    if choices.is_empty() and ruled_out.is_empty() { continue }
    needs_all = choices.size > 1 and @needs_all(same_question[0])
    conditions.push(Condition {
      question: same_question[0].question,
      choices,
      needs_all,
      ruled_out,
    })
  }

  @groups[@current].conditions = conditions
}

pub fn AudienceDraft.add_group(edit self) {
  @groups.retain(group => not group.conditions.is_empty())
  @groups.push(GroupDraft {})
  @show_group(@groups.size - 1)
}

// Goes round from the last group to the first.
pub fn AudienceDraft.next_group(edit self) { @show_group((@current + 1) % @groups.size) }

pub fn AudienceDraft.ask_everyone(edit self) { @start_from([]) }

pub fn AudienceDraft.copy_from_above(edit self) { @start_from(@audience_above) }

pub fn AudienceDraft.finished(self) -> Question {
  var audience = List<Group>()
  for group in @groups {
    conditions = group.conditions
    if not conditions.is_empty() { audience.push_unique(Group { conditions }) }
  }

  Question { ..@question, audience }
}
