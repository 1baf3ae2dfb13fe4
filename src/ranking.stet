// Chooses the order in which the diagrams of crowds.stet split on questions. Any order gives right
// skips, but a poor one gives diagrams that are too large to finish, and so needless check-backs.
//
// A diagram stays small if the questions that belong together, such as all those about one product,
// are ranked together. In the form's own order, twenty screening questions and then their
// follow-ups could take a million splits.
import ./survey { Question, QuestionId }

// The positions of a question and its decider, or of two questions that one group names.
// `is_loose` is for a question that sums up several groups, which needn't be near any one of them.
data Tie { earlier: Size, later: Size, is_loose: Bool }

// Returns a rank for each question. Each tie joins two clusters of questions, end to end. A
// question like "Will you take part?" is tied to many, and would gather them in the form's own
// order. So the ties between questions that have few others go first.
pub fn ranks_of(questions: [Question]) -> List<Size> {
  var ties = ties_of(questions).keys(), tie_counts = List.filled(questions.size, 0)
  for tie in ties.filter(tie => not tie.is_loose) {
    tie_counts[tie.earlier] += 1
    tie_counts[tie.later] += 1
  }

  ties.sort_by(tie => (tie.is_loose, max(tie_counts[tie.earlier], tie_counts[tie.later])))

  var clusters = List.filled_by(questions.size, at => List.filled(1, Size(at)))
  var cluster_of = List.filled_by(questions.size, at => Size(at))
  for tie in ties {
    (kept, emptied) = (cluster_of[tie.earlier], cluster_of[tie.later])
    if kept == emptied { continue }
    moved = replace(edit clusters[emptied], [])
    for at in moved { cluster_of[at] = kept }
    clusters[kept].append(moved)
  }

  // A follow-up ranks lower than its decider, so that it adds one split on top of that diagram.
  var ranks = List.filled(questions.size, Size(0))
  for rank, at in clusters.flat_map(cluster => cluster).reversed() { ranks[at] = rank }
  ranks
}

fn ties_of(questions: [Question]) -> Set<Tie> {
  var ties = Set<Tie>(), positions = Map<QuestionId, Size>()
  for at, question in questions {
    for group in question.audience {
      deciders = group.conditions.map(condition => {
        positions.get(condition.question) else panic("a survey's conditions name questions above")
      })

      for earlier in deciders {
        ties.add(Tie { earlier, later: at, is_loose: question.audience.size > 2 })
        for later in deciders {
          if earlier < later { ties.add(Tie { earlier, later, is_loose: false }) }
        }
      }
    }

    positions[question.id] = at
  }

  ties
}
