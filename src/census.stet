// Works out which respondents are asked each question, and which of those give each answer.
import ./crowds { Crowd, Crowds, TickBox }
import ./exits { ByExit, has_exit }
import ./following { has_exits_of }
import ./meaning { has_tick }
import ./ranking { Ranks }
import ./survey { ChoiceId, Condition, Group, Question, QuestionId, Ticks, is_filled_in }

// Who is asked a question, and who leaves it by each of its exits.
pub data Flow { asked: Crowd, leaving: ByExit<Crowd> }

// How those who are asked a question answer it. `below` is for its exit below, if it has one, and
// `blank` is those who tick none of its boxes.
data Answers { by_choice: List<Crowd>, below: Crowd, blank: Crowd }

// Who ticks each choice of each question. With no choice, it's who ticks anything there.
type Ticking = Map<(QuestionId, ChoiceId?), Crowd>

pub spec fn Flow.is_right(self, crowds: Crowds, question: Question, ticks: Ticks) -> Bool {
  crowds.agrees(@asked, ticks, question.applies(ticks))
    and if question.applies(ticks) {
      @leaving.get(question.exit_taken(ticks)) is some(crowd) and crowds.agrees(crowd, ticks, true)
    }
}

spec fn Answers.is_right(self, crowds: Crowds, question: Question, ticks: Ticks) -> Bool {
  (every at, crowd in @by_choice { crowds.agrees(crowd, ticks, question.is_ticked(at, ticks)) })
    and crowds.agrees(@blank, ticks, is_blank_above(question, question.choices.size, ticks))
    and if has_exit(question, :below) {
      crowds.agrees(@below, ticks, question.applies(ticks) and question.exit_taken(ticks) is :below)
    }
}

spec fn is_right(ticking: Ticking, crowds: Crowds, ticks: Ticks) -> Bool {
  every box, crowd in ticking {
    crowds.agrees(
      crowd,
      ticks,
      if box.1 is some(choice) { has_tick(ticks, box.0, choice) } else { ticks.has(box.0) },
    )
  }
}

pub fn flows_of(questions: [Question], ranks: Ranks, edit crowds: Crowds) -> List<Flow> {
  claim result.size == questions.size
  claim every at, flow in result { has_exits_of(flow.leaving, questions[at]) }
  claim every ticks: Ticks {
    if is_filled_in(questions, ticks) {
      every at, flow in result { flow.is_right(crowds, questions[at], ticks) }
    }
  }

  var flows = List<Flow>(), ticking = Ticking()
  for at, question in questions {
    invariant flows.size == at

    invariant every ticks: Ticks {
      if is_filled_in(questions, ticks) {
        is_right(ticking, crowds, ticks)
          and every done, flow in flows { flow.is_right(crowds, questions[done], ticks) }
      }
    }

    asked = who_is_asked(question, ticking, edit crowds)
    answers = if question.is_tick_all() {
      answers_to_tick_all(asked, question, ranks, edit crowds)
    } else {
      answers_to_one_tick(asked, question, ranks, edit crowds)
    }

    if not question.choices.is_empty() {
      record(edit ticking, question, crowds.except(asked, answers.blank), answers.by_choice)
    }

    flows.push(Flow { asked, leaving: by_exit(question, answers) })
  }

  flows
}

// Those who tick a box that doesn't stand alone leave below the boxes, and not beside it.
fn by_exit(question: Question, answers: Answers) -> ByExit<Crowd> {
  require answers.by_choice.size == question.choices.size

  ByExit {
    beside: List.filled_by(answers.by_choice.size, box => {
      if has_exit(question, :beside(box)) { answers.by_choice[box] } else { none }
    }),
    below: if has_exit(question, :below) { answers.below } else { none },
    blank: if has_exit(question, :blank) { answers.blank } else { none },
  }
}

fn record(edit ticking: Ticking, question: Question, answered: Crowd, by_choice: [Crowd]) {
  require by_choice.size == question.choices.size
  claim every box, crowd in ticking {
    (old ticking).get(box) == crowd
      or (box.0 == question.id and box.1 is none and crowd == answered)
      or any at, choice in question.choices {
        box.0 == question.id and box.1 == choice.id and crowd == by_choice[at]
      }
  }

  ticking[(question.id, none)] = answered
  for at, choice in question.choices { ticking[(question.id, choice.id)] = by_choice[at] }
}

// Crowds doesn't know that a respondent ticks exactly one box. So each choice takes its crowd from
// those who are left, and the last choice takes the rest, unless they may leave it blank.
fn answers_to_one_tick(
  asked: Crowd,
  question: Question,
  ranks: Ranks,
  edit crowds: Crowds,
) -> Answers {
  require not question.is_tick_all()
  claim crowds.extends(old crowds) and result.by_choice.size == question.choices.size
  claim every ticks: Ticks {
    if question.is_filled_in(ticks) and (old crowds).agrees(asked, ticks, question.applies(ticks)) {
      result.is_right(crowds, question, ticks)
    }
  }

  var by_choice = List<Crowd>(), left = asked
  if question.choices.is_empty() { return Answers { by_choice, below: asked, blank: asked } }
  for at in 0..question.choices.size - if question.is_optional() { 0 } else { 1 } {
    invariant every ticks: Ticks {
      if question.is_filled_in(ticks)
          and (old crowds).agrees(asked, ticks, question.applies(ticks)) {
        crowds.agrees(left, ticks, passes_exits_above(question, at, ticks))
          and every done, crowd in by_choice {
            crowds.agrees(crowd, ticks, question.is_ticked(done, ticks))
          }
      }
    }

    would_tick = crowds.who_tick(box_of(question, at, ranks))
    by_choice.push(crowds.both(left, would_tick))
    left = crowds.except(left, would_tick)
  }

  if not question.is_optional() { by_choice.push(replace(edit left, :nobody)) }
  Answers { by_choice, below: :nobody, blank: left }
}

// Crowds doesn't know the rules of a "tick all that apply" question either. So a box that stands
// alone is only for those who are still blank, it bars them from the later boxes, and the last box
// takes all who are blank, unless they may stay so.
fn answers_to_tick_all(
  asked: Crowd,
  question: Question,
  ranks: Ranks,
  edit crowds: Crowds,
) -> Answers {
  require question.is_tick_all()
  claim crowds.extends(old crowds) and result.by_choice.size == question.choices.size
  claim every ticks: Ticks {
    if question.is_filled_in(ticks) and (old crowds).agrees(asked, ticks, question.applies(ticks)) {
      result.is_right(crowds, question, ticks)
    }
  }

  var by_choice = List<Crowd>(), blank = asked, unbarred = asked
  for at, choice in question.choices {
    invariant crowds.extends(old crowds) and by_choice.size == at
    invariant every ticks: Ticks {
      if question.is_filled_in(ticks)
          and (old crowds).agrees(asked, ticks, question.applies(ticks)) {
        crowds.agrees(blank, ticks, is_blank_above(question, at, ticks))
          and crowds.agrees(unbarred, ticks, passes_exits_above(question, at, ticks))
          and every done, crowd in by_choice {
            crowds.agrees(crowd, ticks, question.is_ticked(done, ticks))
          }
      }
    }

    would_tick = crowds.who_tick(box_of(question, at, ranks))
    var crowd = crowds.both(if choice.stands_alone { blank } else { unbarred }, would_tick)
    if at == question.choices.size - 1 and not question.is_optional() {
      crowd = crowds.either(crowd, blank)
    }

    if choice.stands_alone { unbarred = crowds.except(unbarred, crowd) }
    blank = crowds.except(blank, would_tick)
    by_choice.push(crowd)
  }

  if not question.is_optional() { blank = :nobody }
  Answers { by_choice, below: crowds.except(unbarred, blank), blank }
}

spec fn is_blank_above(question: Question, at: Int, ticks: Ticks) -> Bool {
  question.applies(ticks) and every above in 0..at { not question.is_ticked(above, ticks) }
}

// Whether she's asked the question, and doesn't leave it beside any of the boxes before this one.
spec fn passes_exits_above(question: Question, at: Int, ticks: Ticks) -> Bool {
  question.applies(ticks) and if question.exit_taken(ticks) is :beside(box) { box >= at }
}

// A later choice ranks lower, so that it adds one split on top of the diagram so far.
fn box_of(question: Question, at: Size, ranks: Ranks) -> TickBox {
  require at < question.choices.size

  rank = ranks.get((question.id, question.choices[at].id)) else panic("every choice has a rank")
  TickBox {
    rank: (rank, question.choices.size - at),
    question: question.id,
    choice: question.choices[at].id,
  }
}

fn who_is_asked(question: Question, ticking: Ticking, edit crowds: Crowds) -> Crowd {
  claim crowds.extends(old crowds)
  claim every ticks: Ticks {
    if is_right(ticking, old crowds, ticks) {
      crowds.agrees(result, ticks, question.applies(ticks))
    }
  }

  if question.audience.is_empty() { return :everyone }
  var asked = Crowd.nobody
  for at, group in question.audience {
    invariant every ticks: Ticks {
      if is_right(ticking, old crowds, ticks) {
        crowds.agrees(asked, ticks, question.audience[..at].any(done => done.includes(ticks)))
      }
    }

    members = who_is_in(group, ticking, edit crowds)
    asked = crowds.either(asked, members)
  }

  asked
}

fn who_is_in(group: Group, ticking: Ticking, edit crowds: Crowds) -> Crowd {
  claim crowds.extends(old crowds)
  claim every ticks: Ticks {
    if is_right(ticking, old crowds, ticks) { crowds.agrees(result, ticks, group.includes(ticks)) }
  }

  var members = Crowd.everyone
  for at, condition in group.conditions {
    invariant crowds.extends(old crowds)
    invariant every ticks: Ticks {
      if is_right(ticking, old crowds, ticks) {
        crowds.agrees(members, ticks, group.conditions[..at].all(done => done.is_met(ticks)))
      }
    }

    meeting = who_meets(condition, ticking, edit crowds)
    members = crowds.both(members, meeting)
  }

  members
}

fn who_meets(condition: Condition, ticking: Ticking, edit crowds: Crowds) -> Crowd {
  claim crowds.extends(old crowds)
  claim every ticks: Ticks {
    if is_right(ticking, old crowds, ticks) {
      crowds.agrees(result, ticks, condition.is_met(ticks))
    }
  }

  wanted = if condition.needs_all {
    who_tick_all(condition.question, condition.choices, ticking, edit crowds)
  } else if condition.choices.is_empty() {
    look_up(ticking, condition.question, none)
  } else {
    who_tick_any(condition.question, condition.choices, ticking, edit crowds)
  }

  unwanted = who_tick_any(condition.question, condition.ruled_out, ticking, edit crowds)
  crowds.except(wanted, unwanted)
}

fn who_tick_any(
  question: QuestionId,
  choices: [ChoiceId],
  ticking: Ticking,
  edit crowds: Crowds,
) -> Crowd {
  claim crowds.extends(old crowds)
  claim every ticks: Ticks {
    if is_right(ticking, old crowds, ticks) {
      crowds.agrees(result, ticks, any choice in choices { has_tick(ticks, question, choice) })
    }
  }

  var crowd = Crowd.nobody
  for at, choice in choices {
    invariant every ticks: Ticks {
      if is_right(ticking, old crowds, ticks) {
        crowds.agrees(crowd, ticks, any done in choices[..at] { has_tick(ticks, question, done) })
      }
    }

    crowd = crowds.either(crowd, look_up(ticking, question, choice))
  }

  crowd
}

fn who_tick_all(
  question: QuestionId,
  choices: [ChoiceId],
  ticking: Ticking,
  edit crowds: Crowds,
) -> Crowd {
  claim crowds.extends(old crowds)
  claim every ticks: Ticks {
    if is_right(ticking, old crowds, ticks) {
      crowds.agrees(result, ticks, every choice in choices { has_tick(ticks, question, choice) })
    }
  }

  var crowd = Crowd.everyone
  for at, choice in choices {
    invariant every ticks: Ticks {
      if is_right(ticking, old crowds, ticks) {
        crowds.agrees(crowd, ticks, every done in choices[..at] { has_tick(ticks, question, done) })
      }
    }

    crowd = crowds.both(crowd, look_up(ticking, question, choice))
  }

  crowd
}

fn look_up(ticking: Ticking, question: QuestionId, choice: ChoiceId?) -> Crowd {
  ticking.get((question, choice)) else panic("a survey's conditions name choices that are above")
}
