// Derives a survey's go-tos and check-backs.
//
// An exit is a place where a go-to can be printed: beside a choice, below a written answer, or
// beside a check-back's "No". Each exit is taken by some crowd of respondents. It jumps over the
// questions that none of them is asked. If they're all asked the next one it lands there, and
// otherwise it lands on a check-back just before that question.
import ./census { Flow }
import ./crowds { Crowd, Crowds }
import ./survey { Question }

// A number here is a position in the list of questions. A check-back has its question's position.
pub type Target = question(Size) | check(Size) | end

// The skips around one question.
pub data Skips {
  // If the question has a check-back, this is where that sends those who aren't asked.
  check_exit: Target?,
  // One for each choice, or just one if the answer is written.
  exits: List<Target>,
  // Its conditions contradict each other, or those of the questions that they name.
  is_never_asked: Bool,
}

pub fn derive(questions: [Question], effort: Size = crowds.usual_effort) -> List<Skips> {
  var all_crowds = Crowds(effort)
  flows = census.flows_of(questions, edit all_crowds)

  // Who reaches the check-back before each question. Jumps only go forward, so that's complete by
  // the time that the loop gets there.
  var checked = List.filled(flows.size, Crowd.nobody), all_skips = List<Skips>()
  for at, flow in flows {
    var check_exit: Target? = none, exits = List<Target>()
    if checked[at] is not :nobody {
      turned_away = all_crowds.except(checked[at], flow.asked)
      check_exit = send(turned_away, at + 1, flows, edit checked, edit all_crowds)
    }

    for crowd in flow.leaving {
      exits.push(send(crowd, at + 1, flows, edit checked, edit all_crowds))
    }

    all_skips.push(Skips { check_exit, exits, is_never_asked: flow.asked is :nobody })
  }

  all_skips
}

// Returns the target for a crowd that's done with the questions before `start`.
fn send(
  crowd: Crowd,
  start: Size,
  flows: [Flow],
  edit checked: List<Crowd>,
  edit all_crowds: Crowds,
) -> Target {
  for at in start..flows.size {
    if all_crowds.both(crowd, flows[at].asked) is :nobody { continue }
    if all_crowds.except(crowd, flows[at].asked) is :nobody { return :question(at) }
    checked[at] = all_crowds.either(checked[at], crowd)
    return :check(at)
  }

  :end
}
