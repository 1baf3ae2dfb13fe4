// What it means for the go-tos that are printed to be right. Only claims use this.
//
// The respondent in following.stet is told where to go at every exit. This one sees only the go-tos
// that `Form.go_to` prints, and reads on where there's none.
part of form

// She stops at whatever comes next, or is on her way down the page to a place that a go-to named.
pub spec type Course = reading_on | going_to(Target)

pub spec data Reader { asked: List<Int>, course: Course }

spec fn Course.stops_at(self, place: Target) -> Bool {
  self is not :going_to(target) or target == place
}

// Reads the first `count` questions and their check-backs, once, from the top down. So a go-to that
// pointed backward, or to a check-back that isn't printed, would keep her from stopping at the end.
pub spec fn read_down(form: Form, ticks: Ticks, count: Int) -> Reader {
  if count <= 0 or count > form.questions.size { return Reader { asked: [], course: :reading_on } }
  at = count - 1
  question = form.questions[at]
  var reader = read_down(form, ticks, at)
  if form.skips[at].check_exit is some(exit) and reader.course.stops_at(:check(at)) {
    reader.course = :going_to(if is_meant_for(question, ticks) { :question(at) } else { exit })
  }

  if not reader.course.stops_at(:question(at)) { return reader }
  Reader {
    asked: reader.asked + [at],
    course: if go_to_seen(form, at, ticks) is some(target) {
      :going_to(target)
    } else {
      :reading_on
    },
  }
}

// She obeys the first arrow that's beside any of her ticks. If there's none, she obeys a go-to
// below the question: her own if there are two, and otherwise whoever it says that it's for.
spec fn go_to_seen(form: Form, at: Int, ticks: Ticks) -> Target? {
  question = form.questions.get(at) else return none
  with_arrow = range_list(0, question.choices.size)
    .find_where(box => question.is_ticked(box, ticks) and form.go_to(at, :beside(box)) is not none)
  if with_arrow is some(box) { return form.go_to(at, :beside(box)) }
  if any box in 0..question.choices.size { question.is_ticked(box, ticks) } {
    form.go_to(at, :below) else form.go_to(at, :blank)
  } else {
    form.go_to(at, :blank) else form.go_to(at, :below)
  }
}

// No arrow stands beside a box that can be ticked along with another.
pub proof fn nobody_is_sent_two_ways(form: Form, ticks: Ticks, at: Size, box: Size, other: Size) {
  require is_filled_in(form.questions, ticks) and at < form.questions.size
  require form.questions[at].is_ticked(box, ticks) and form.questions[at].is_ticked(other, ticks)

  claim box == other or form.go_to(at, :beside(box)) is none
}

// Someone who ticks a box that stands alone never reads on to the go-to for the other boxes.
pub proof fn an_arrow_passes_the_go_to_below(form: Form, at: Size, box: Size) {
  require at < form.questions.size and box < form.questions[at].choices.size
  require form.questions[at].choices[box].stands_alone

  claim form.go_to(at, :below) is none or form.go_to(at, :beside(box)) is not none
}

// Nobody who ticks a box reads on to the go-to for those who left the question blank.
pub proof fn a_tick_passes_the_go_to_if_blank(form: Form, at: Size, box: Size) {
  require at < form.questions.size and box < form.questions[at].choices.size

  claim form.go_to(at, :blank) is none
    or form.go_to(at, :beside(box)) is not none
    or form.go_to(at, :below) is not none
}

// Nobody who leaves the boxes blank has only a go-to for other people to go by.
pub proof fn a_blank_passes_the_go_to_below(form: Form, at: Size) {
  require at < form.questions.size and form.questions[at].choices.size > 0
  require form.questions[at].answering is some(:optional)

  claim form.go_to(at, :below) is none or form.go_to(at, :blank) is not none
}

pub proof fn printed_go_tos_ask_what_applies(form: Form, ticks: Ticks) {
  require is_filled_in(form.questions, ticks)

  spec reader = read_down(form, ticks, form.questions.size)
  claim reader.asked == applying(form.questions, ticks, form.questions.size)
  claim reader.course.stops_at(:end)

  keeps_step(form, ticks, form.questions.size)
}

// Whether the form has that question or check-back.
pub spec fn is_printed(form: Form, place: Target) -> Bool {
  match place {
    :question(at) => at < form.questions.size
    :check(at) => at < form.skips.size and form.skips[at].check_exit is not none
    :end => true
  }
}

// She finds her place by its name, so no two may share one.
pub proof fn a_name_means_one_place(form: Form, one: Target, other: Target) {
  require is_printed(form, one) and is_printed(form, other)

  claim if form.name_of(one) returns name and form.name_of(other) returns other_name {
    (name == other_name) == (one == other)
  }

  // A letter counts the check-backs above it, and the earlier of two is among the later one's.
  if one is :check(a) and other is :check(b) and a != b {
    counts_differ(form.skips, min(a, b), max(a, b))
  }
}
