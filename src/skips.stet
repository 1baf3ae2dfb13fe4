// Derives a survey's go-tos and check-backs.
//
// An exit is a place where a go-to can be printed: beside a choice, below a written answer, or
// beside a check-back's "No". Each exit is taken by some crowd of respondents. It jumps over the
// questions that none of them is asked. If they're all asked the next one it lands there, and
// otherwise it lands on a check-back just before that question.
import ./crowds { Crowd, Crowds, TickBox }
import ./survey { ChoiceId, Condition, Question, QuestionId }

// A number here is a position in the list of questions. A check-back has its question's position.
pub type Target = question(Size) | check(Size) | end

// The skips around one question.
pub data Skips {
  // If the question has a check-back, this is where that sends those who aren't asked.
  check_exit: Target?,
  // One for each choice, or just one if the answer is written.
  exits: List<Target>,
  // Its conditions contradict each other, or those of the questions that they name.
  is_never_asked: Bool,
}

// Who is asked each question, and who ticks each box.
type Census {
  crowds: Crowds,
  asked: List<Crowd> = [],
  ticking: Map<(QuestionId, ChoiceId), Crowd> = Map(),
}

pub fn derive(questions: [Question], effort: Size = crowds.usual_effort) -> List<Skips> {
  var census = Census { crowds: Crowds(effort) }
  ranks = ranks_of(questions)
  for at, question in questions { census.add(question, ranks[at]) }

  // Who reaches the check-back before each question. Jumps only go forward, so that's complete by
  // the time that the loop gets there.
  var checked = List.filled(questions.size, Crowd.nobody), all_skips = List<Skips>()
  for at, question in questions {
    var check_exit: Target? = none, exits = List<Target>()
    if checked[at] is not :nobody {
      turned_away = census.crowds.except(checked[at], census.asked[at])
      check_exit = census.send(turned_away, at + 1, edit checked)
    }

    for crowd in census.leaving(question, at) {
      exits.push(census.send(crowd, at + 1, edit checked))
    }

    all_skips.push(Skips { check_exit, exits, is_never_asked: census.asked[at] is :nobody })
  }

  all_skips
}

// Returns the target for a crowd that's done with the questions before `start`.
fn Census.send(edit self, crowd: Crowd, start: Size, edit checked: List<Crowd>) -> Target {
  for at in start..@asked.size {
    if @crowds.both(crowd, @asked[at]) is :nobody { continue }
    if @crowds.except(crowd, @asked[at]) is :nobody { return :question(at) }
    checked[at] = @crowds.either(checked[at], crowd)
    return :check(at)
  }

  :end
}

// Returns the crowd that takes each of a question's exits.
fn Census.leaving(self, question: Question, at: Size) -> List<Crowd> {
  if question.choices.is_empty() { return [@asked[at]] }
  question.choices.map(choice => @who_ticks(question.id, choice.id))
}

fn Census.add(edit self, question: Question, rank: Size) {
  asked = @who_is_asked(question)
  @asked.push(asked)

  // Crowds doesn't know that a respondent ticks exactly one box. So each choice takes its crowd
  // from those who are left, and the last choice takes the rest.
  var left = asked
  for at, choice in question.choices {
    var ticking = left
    if at < question.choices.size - 1 {
      // A later choice ranks lower, so that it adds one split on top of the diagram so far.
      box_rank = (rank, question.choices.size - at)
      would_tick =
        @crowds.who_tick(TickBox { rank: box_rank, question: question.id, choice: choice.id })
      ticking = @crowds.both(left, would_tick)
      left = @crowds.except(left, would_tick)
    }

    @ticking[(question.id, choice.id)] = ticking
  }
}

fn Census.who_is_asked(edit self, question: Question) -> Crowd {
  if question.audience.is_empty() { return :everyone }
  var asked = Crowd.nobody
  for group in question.audience {
    var members = Crowd.everyone
    for condition in group.conditions {
      meeting = @who_meets(condition)
      members = @crowds.both(members, meeting)
    }

    asked = @crowds.either(asked, members)
  }

  asked
}

fn Census.who_meets(edit self, condition: Condition) -> Crowd {
  var meeting = Crowd.nobody
  for choice in condition.choices {
    meeting = @crowds.either(meeting, @who_ticks(condition.question, choice))
  }

  meeting
}

fn Census.who_ticks(self, question: QuestionId, choice: ChoiceId) -> Crowd {
  @ticking.get((question, choice)) else panic("a survey's conditions name choices that are above")
}

// Ranks each question next to the last one that decides it, which keeps the diagrams small. In the
// form's own order, twenty screening questions and then their follow-ups could take a million
// splits.
fn ranks_of(questions: [Question]) -> List<Size> {
  var order = List<Size>()
  for at, question in questions {
    decider = questions[..at].find_last_where(earlier => question.depends_on(earlier.id))
    order.insert(order.find_where(other => other == decider) else 0, at)
  }

  var ranks = List.filled(questions.size, Size(0))
  for rank, at in order { ranks[at] = rank }
  ranks
}
