// What a Router knows about a respondent, partway down the form.
part of skips

// Whether the check-back before this question is known to be needed by this respondent.
spec fn Router.expects(self, at: Int, ticks: Ticks) -> Bool {
  0 <= at < @checked.size and @crowds.agrees(@checked[at], ticks, true)
}

spec fn Router.grew_from(self, earlier: Router) -> Bool {
  @questions == earlier.questions
    and @flows == earlier.flows
    and @crowds.extends(earlier.crowds)
    and every ticks: Ticks, at: Size {
      if earlier.expects(at, ticks) { @expects(at, ticks) }
    }
}

// Whether a respondent who's done with the questions before `start` can safely be sent there.
spec fn Router.is_on_course(self, target: Target?, start: Int, ticks: Ticks) -> Bool {
  match target {
    none => false
    some(:end) => @none_apply(start, @questions.size, ticks)
    some(:question(at)) =>
      @none_apply(start, at, ticks) and at < @questions.size and @questions[at].applies(ticks)
    some(:check(at)) => @none_apply(start, at, ticks) and @expects(at, ticks)
  }
}

// Whether an exit has a target just if it has a crowd, and all of that crowd can safely go there.
spec fn Router.has_sent(self, earlier: Router, crowd: Crowd?, target: Target?, start: Int) -> Bool {
  some(leaving) = crowd else return target is none
  target is some(place) and is_forward(place, start - 1, @flows.size) and every ticks: Ticks {
    if is_filled_in(@questions, ticks) and earlier.crowds.agrees(leaving, ticks, true) {
      @is_on_course(target, start, ticks)
    }
  }
}

spec fn Router.none_apply(self, start: Int, end: Int, ticks: Ticks) -> Bool {
  0 <= start <= end <= @questions.size
    and every at in start..end { not @questions[at].applies(ticks) }
}
