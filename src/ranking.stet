// Chooses the order in which the diagrams of crowds.stet split on questions. Any order gives right
// skips, but a poor one gives diagrams that are too large to finish, and so needless check-backs.
//
// A diagram stays small if the questions that belong together, such as all those about one product,
// are ranked together. In the form's own order, twenty screening questions and then their
// follow-ups could take a million splits.
//
// What's ranked is a unit. That's a question, or one box of a question that's parted, since each of
// those may be about another product. No one choice of the questions to part suits every survey, so
// there are two plans for that.
import ./survey { ChoiceId, Condition, Question, QuestionId }

pub type Ranks = Map<(QuestionId, ChoiceId), Size>

// The questions whose boxes are ranked one by one.
pub type Parted = Set<QuestionId>

// The shape of survey that a ranking is meant for. They're tried in this order.
pub type Plan = for_products | for_diaries_and_branches

// These two are rules of thumb. Each round or branch can double a diagram, and they mark where the
// plan for products still fits in one operation's effort. It does with four rounds of thirty boxes,
// but not with five. It does with nine branches and nothing else, so six leave room for more.
const few_rounds = 4
const few_branches = 6

// A follow-up is worth ranking beside one or two things that lead to it. With more boxes in a
// condition, or more groups in its audience, it can't be beside them all, and only sums them up.
const few_boxes = 2
const few_groups = 2

// A unit and its decider, or two units that one group names. `is_loose` is for a question that sums
// up several groups or boxes, which needn't be near any one of them.
data Tie { earlier: Size, later: Size, is_loose: Bool }

// Units are numbered in the order of the form.
data Units {
  count: Size,
  by_question: List<List<Size>>,
  by_choice: Map<(QuestionId, ChoiceId), Size>,
}

pub fn Plan.parted(self, questions: [Question]) -> Parted {
  match self {
    :for_products => parted_for_products(questions)
    :for_diaries_and_branches => parted_for_diaries_and_branches(questions)
  }
}

// Each box of a "tick all that apply" question is ranked with the others about the same product.
fn parted_for_products(questions: [Question]) -> Parted {
  Set.of(questions.filter(question => question.is_tick_all()).map(question => question.id))
}

// A question with one tick is parted too if many of its choices have their own follow-ups, since
// each that's ranked away from its choice can double a diagram. But each question whose boxes are
// shuffled in with another's can double it too. So where one audience names many rounds of boxes,
// such as the days of a diary, those stay whole.
fn parted_for_diaries_and_branches(questions: [Question]) -> Parted {
  var branches = Map<QuestionId, Set<ChoiceId?>>()
  for condition in questions.flat_map(question => conditions_of(question)) {
    branches.get_or_insert(condition.question, Set()).add(condition.choices.first())
  }

  var parted = parted_for_products(questions), whole = Set<QuestionId>()
  for id, firsts in branches {
    if firsts.size > few_branches { parted.add(id) }
  }

  for question in questions {
    named = Set.of(conditions_of(question).map(condition => condition.question))
    rounds = named.intersection(parted)
    if rounds.size > few_rounds { whole.add_all(rounds) }
  }

  parted.difference(whole)
}

fn conditions_of(question: Question) -> List<Condition> {
  question.audience.flat_map(group => group.conditions)
}

// Returns a rank for each choice of each question. Each tie joins two clusters of units, end to
// end. A question like "Will you take part?" is tied to many, and would gather them in the form's
// own order. So the ties between units that have few others go first.
pub fn ranks_of(questions: [Question], parted: Parted) -> Ranks {
  units = units_of(questions, parted)
  var ties = ties_of(questions, units).keys(), tie_counts = List.filled(units.count, 0)
  for tie in ties.filter(tie => not tie.is_loose) {
    tie_counts[tie.earlier] += 1
    tie_counts[tie.later] += 1
  }

  ties.sort_by(tie => (tie.is_loose, max(tie_counts[tie.earlier], tie_counts[tie.later])))

  var clusters = List.filled_by(units.count, at => List.filled(1, Size(at)))
  var cluster_of = List.filled_by(units.count, at => Size(at))
  for tie in ties {
    (kept, emptied) = (cluster_of[tie.earlier], cluster_of[tie.later])
    if kept == emptied { continue }
    moved = replace(edit clusters[emptied], [])
    for at in moved { cluster_of[at] = kept }
    clusters[kept].append(moved)
  }

  // A follow-up ranks lower than its decider, so that it adds one split on top of that diagram.
  var ranks = List.filled(units.count, Size(0))
  for rank, at in clusters.flat_map(cluster => cluster).reversed() { ranks[at] = rank }
  Map.of_pairs(units.by_choice.map((choice, unit) => (choice, ranks[unit])))
}

fn units_of(questions: [Question], parted: Parted) -> Units {
  var units = Units { count: 0, by_question: [], by_choice: Map() }
  for question in questions {
    is_parted = parted.has(question.id)
    count = if is_parted { question.choices.size } else { 1 }
    own = List.filled_by(count, at => Size(units.count + at))
    for at, choice in question.choices {
      units.by_choice[(question.id, choice.id)] = own[if is_parted { at } else { 0 }]
    }

    units.by_question.push(own)
    units.count += count
  }

  units
}

fn ties_of(questions: [Question], units: Units) -> Set<Tie> {
  var ties = Set<Tie>()
  for at, question in questions {
    for group in question.audience {
      named = group.conditions.map(condition => units.named_by(condition))
      deciders = named.filter(boxes => boxes.size <= few_boxes).flat_map(boxes => boxes)
      for earlier in deciders {
        for later in units.by_question[at] {
          ties.add(Tie { earlier, later, is_loose: question.audience.size > few_groups })
        }

        for later in deciders {
          if earlier < later { ties.add(Tie { earlier, later, is_loose: false }) }
        }
      }

      // Many boxes are strung together in order, and the follow-up comes after them.
      for boxes in named.filter(boxes => boxes.size > few_boxes) {
        string = boxes + units.by_question[at]
        for next in 1..string.size {
          ties.add(Tie { earlier: string[next - 1], later: string[next], is_loose: true })
        }
      }
    }
  }

  ties
}

fn Units.named_by(self, condition: Condition) -> List<Size> {
  named = (condition.choices + condition.ruled_out).map(choice => {
    @by_choice.get((condition.question, choice))
      else panic("a survey's conditions name choices above")
  })

  Set.of(named).keys().sorted()
}
