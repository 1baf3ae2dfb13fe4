// Derives a survey's go-tos and check-backs.
//
// Each of a question's exits, and each check-back's "No", is taken by some crowd of respondents. It
// jumps over the questions that none of them is asked. If they're all asked the next one it lands
// there, and otherwise it lands on a check-back just before that question.
part proofs/skips

import ./census { Flow }
import ./crowds { Crowd, Crowds }
import ./exits { ByExit, Exit }
import ./following {
  all_go_forward, applying, are_right, follow, has_exits_of, is_forward, skips_fit,
}
import ./ranking { Parted, Plan, Ranks }
import ./survey { Question, Ticks, is_filled_in }

// A number here is a position in the list of questions. A check-back has its question's position.
pub type Target = question(Size) | check(Size) | end

// The skips around one question.
pub data Skips {
  // If the question has a check-back, this is where that sends those who aren't asked.
  check_exit: Target?,
  // Where each of the question's own exits leads.
  exits: ByExit<Target>,
  // Its conditions contradict each other, or those of the questions that they name.
  is_never_asked: Bool,
}

// The skips that one ranking gave. They're exact if its effort never ran out, and any other exact
// ones would be the same.
data Routing { all_skips: List<Skips>, is_exact: Bool }

// Sends each exit's crowd on its way, from the top of the form to the bottom.
type Router {
  questions: ProofOnly<List<Question>>,
  flows: List<Flow>,
  crowds: Crowds,
  // Who reaches the check-back before each question. Jumps only go forward, so that's complete by
  // the time that the question's own skips are derived.
  checked: List<Crowd>,
}
  claim @flows.size == @questions.size and @checked.size == @questions.size
  claim every at, flow in @flows { has_exits_of(flow.leaving, @questions[at]) }
  claim every ticks: Ticks {
    if is_filled_in(@questions, ticks) {
      every at, flow in @flows { flow.is_right(@crowds, @questions[at], ticks) }
    }
  }

// Returns the skips for each of a survey's questions. With too little `effort` and `reserve`
// they're still right, but may have check-backs that aren't needed.
pub fn derive(
  questions: [Question],
  effort: Size = crowds.usual_effort,
  reserve: Size = crowds.usual_reserve,
) -> List<Skips> {
  require questions.is_empty() or questions[0].audience.is_empty()
  claim are_right(questions, result)

  // Most surveys need only the first plan. If none is exact, the fewest check-backs win.
  var tried = List<Parted>(), inexact = List<List<Skips>>()
  for plan in Plan.all {
    invariant every all_skips in inexact { are_right(questions, all_skips) }

    parted = plan.parted(questions)
    if tried.has(parted) { continue }
    routing = route(questions, ranking.ranks_of(questions, parted), Crowds(effort, reserve))
    if routing.is_exact { return routing.all_skips }
    tried.push(parted)
    inexact.push(routing.all_skips)
  }

  inexact.min_by(all_skips => count_checks(all_skips)) else panic("the first plan is always tried")
}

pub fn count_checks(all_skips: [Skips]) -> Size {
  all_skips.count(skips => skips.check_exit is not none)
}

fn route(questions: [Question], ranks: Ranks, take crowds: Crowds) -> Routing {
  require questions.is_empty() or questions[0].audience.is_empty()
  claim are_right(questions, result.all_skips)

  var router = Router(questions, ranks, crowds), all_skips = List<Skips>()
  for at in 0..questions.size {
    invariant all_skips.size == at and router.questions == questions
    invariant if at == 0 {
      router.checked.all(crowd => crowd is :nobody)
    } else {
      all_skips[0].check_exit is none
    }

    invariant every ticks: Ticks {
      if is_filled_in(questions, ticks) {
        follow(questions, all_skips, ticks).asked == applying(questions, ticks, at)
          and router.is_on_course(follow(questions, all_skips, ticks).target, at, ticks)
      }
    }

    all_skips.push(router.skips_at(at))
  }

  Routing { all_skips, is_exact: router.crowds.shortfalls == 0 }
}

fn Router.new(questions: [Question], ranks: Ranks, take crowds: Crowds) -> Router {
  claim result.questions == questions and result.checked.all(crowd => crowd is :nobody)

  flows = census.flows_of(questions, ranks, edit crowds)
  Router {
    questions: proof_only(questions),
    checked: List.filled(flows.size, Crowd.nobody),
    flows,
    crowds,
  }
}

fn Router.skips_at(edit self, at: Size) -> Skips {
  proved require at < @flows.size
  claim @grew_from(old self) and all_go_forward(result, at, @flows.size)
  claim skips_fit(result, @questions, at)
  claim (result.check_exit is none) == ((old @checked)[at] is :nobody)
  claim every ticks: Ticks {
    if is_filled_in(@questions, ticks) and @questions[at].applies(ticks) {
      @is_on_course(result.exits.get(@questions[at].exit_taken(ticks)), at + 1, ticks)
    }
  }

  claim every ticks: Ticks {
    if is_filled_in(@questions, ticks) and (old self).expects(at, ticks) {
      result.check_exit is not none
        and (@questions[at].applies(ticks) or @is_on_course(result.check_exit, at + 1, ticks))
    }
  }

  flow = @flows[at]
  var check_exit: Target? = none
  if @checked[at] is not :nobody {
    turned_away = @crowds.except(@checked[at], flow.asked)
    check_exit = @send(turned_away, at + 1)
  }

  exits = @send_each(flow.leaving, at + 1)
  Skips { check_exit, exits, is_never_asked: flow.asked is :nobody }
}

// Returns a target for the crowd at each exit of the question before `start`.
fn Router.send_each(edit self, leaving: ByExit<Crowd>, start: Size) -> ByExit<Target> {
  proved require start <= @flows.size
  claim @grew_from(old self) and result.beside.size == leaving.beside.size
  claim every exit: Exit {
    @has_sent(old self, leaving.get(exit), result.get(exit), start)
  }

  var exits = ByExit<Target> {}
  for box, crowd in leaving.beside {
    invariant @grew_from(old self) and exits.beside.size == box
    invariant every done in 0..box {
      @has_sent(old self, leaving.beside[done], exits.beside[done], start)
    }

    exits.beside.push(if crowd is some(ticking) { @send(ticking, start) } else { none })
  }

  if leaving.below is some(crowd) { exits.below = @send(crowd, start) }
  if leaving.blank is some(crowd) { exits.blank = @send(crowd, start) }
  exits
}

// Returns the target for a crowd that's done with the questions before `start`.
fn Router.send(edit self, crowd: Crowd, start: Size) -> Target {
  proved require start <= @flows.size
  claim @grew_from(old self) and is_forward(result, start - 1, @flows.size)
  claim every ticks: Ticks {
    if is_filled_in(@questions, ticks) and (old @crowds).agrees(crowd, ticks, true) {
      @is_on_course(result, start, ticks)
    }
  }

  if crowd is :nobody { return :end }
  for at in start..@flows.size {
    invariant @grew_from(old self)
    invariant every ticks: Ticks {
      if is_filled_in(@questions, ticks) and (old @crowds).agrees(crowd, ticks, true) {
        every passed in start..at { not @questions[passed].applies(ticks) }
      }
    }

    if @crowds.both(crowd, @flows[at].asked) is :nobody { continue }
    if @crowds.except(crowd, @flows[at].asked) is :nobody { return :question(at) }
    @checked[at] = @crowds.either(@checked[at], crowd)
    return :check(at)
  }

  :end
}
