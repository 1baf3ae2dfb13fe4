// Why leaving go-tos off the paper changes nobody's path.
part of form

// Where a reader who has passed `count` questions will next stop.
spec fn next_stop(form: Form, course: Course, count: Int) -> Target {
  if course is :going_to(target) { return target }
  if count < 0 or count >= form.skips.size { return :end }
  if form.skips[count].check_exit is none { :question(count) } else { :check(count) }
}

// Someone who's lost stays lost, and a question can't be unasked. So since all is well at the end
// of the form, it is at each point on the way.
proof fn is_well_so_far(form: Form, ticks: Ticks, count: Int) {
  require is_filled_in(form.questions, ticks) and 0 <= count <= form.questions.size
  decreases form.questions.size - count

  spec told = follow(form.questions, form.skips[..count], ticks)
  claim told.target is not none
  claim every at in told.asked {
    0 <= at < form.questions.size and form.questions[at].applies(ticks)
  }

  if count < form.questions.size { is_well_so_far(form, ticks, count + 1) }
}

// By a go-to or by reading on, she gets to where her own exit leads.
proof fn sees_her_own_go_to(form: Form, ticks: Ticks, at: Size) {
  require at < form.questions.size and form.questions[at].is_filled_in(ticks)
  require form.questions[at].applies(ticks) and not form.skips[at].is_never_asked

  spec exit = form.questions[at].exit_taken(ticks)
  claim form.skips[at].exits.get(exit) is not none
  claim (go_to_seen(form, at, ticks) else form.printed_after(at)) == form.skips[at].exits.get(exit)
}

proof fn keeps_step(form: Form, ticks: Ticks, count: Int) {
  require is_filled_in(form.questions, ticks) and 0 <= count <= form.questions.size

  spec reader = read_down(form, ticks, count)
  spec told = follow(form.questions, form.skips[..count], ticks)
  claim reader.asked == told.asked
  claim told.target == next_stop(form, reader.course, count)

  if count > 0 {
    keeps_step(form, ticks, count - 1)
    is_well_so_far(form, ticks, count)
    prove form.skips[..count][..count - 1] == form.skips[..count - 1]
    if form.questions[count - 1].applies(ticks) { sees_her_own_go_to(form, ticks, count - 1) }
  }
}

proof fn counts_differ(all_skips: [Skips], earlier: Int, later: Int) {
  require 0 <= earlier < later <= all_skips.size and all_skips[earlier].check_exit is not none

  claim all_skips[..earlier].count(skips => skips.check_exit is not none)
    < all_skips[..later].count(skips => skips.check_exit is not none)
}
