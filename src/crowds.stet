// Sets of possible respondents, which can be combined and tested for emptiness without listing
// their members. Forty yes-or-no questions already have a trillion possible respondents.
//
// A set is a binary decision diagram. It splits on one box of the form at a time, and equal parts
// are stored once, so an empty set is always just `:nobody`.
import ./survey { ChoiceId, QuestionId }

// Some diagrams grow exponentially. So that the screen can't freeze, one operation does this much
// work at most, and leaves the rest of its answer `:unsure`.
pub const usual_effort = 2000

// `:unsure` may or may not include any given respondent. It's never taken for `:nobody`.
pub type Crowd = nobody | everyone | unsure | split(Size)

// A box that a respondent could tick. Diagrams split on lower ranks first. The ranks only affect a
// diagram's size, and not what it means.
pub data TickBox { rank: (Size, Size), question: QuestionId, choice: ChoiceId }

TickBox is Ordered

data Split { box: TickBox, ticked: Crowd, unticked: Crowd }

// What `choose` has already worked out during one operation.
type Memo = Map<(Crowd, Crowd, Crowd), Crowd>

// A Crowd only has a meaning in the Crowds that made it.
pub type Crowds { effort: Size, splits: List<Split>, positions: Map<Split, Size> }

pub fn Crowds.new(effort: Size = usual_effort) -> Crowds {
  Crowds { effort, splits: [], positions: Map() }
}

pub fn Crowds.who_tick(edit self, box: TickBox) -> Crowd {
  @store(Split { box, ticked: :everyone, unticked: :nobody })
}

pub fn Crowds.both(edit self, a: Crowd, b: Crowd) -> Crowd {
  var memo = Memo()
  @choose(a, b, :nobody, edit memo)
}

pub fn Crowds.either(edit self, a: Crowd, b: Crowd) -> Crowd {
  var memo = Memo()
  @choose(a, :everyone, b, edit memo)
}

pub fn Crowds.except(edit self, crowd: Crowd, left_out: Crowd) -> Crowd {
  var memo = Memo()
  @choose(left_out, :nobody, crowd, edit memo)
}

// Returns those of `inside` who are in `test`, along with those of `outside` who aren't.
fn Crowds.choose(edit self, test: Crowd, inside: Crowd, outside: Crowd, edit memo: Memo) -> Crowd {
  if test is :everyone or inside == outside { return inside }
  if test is :nobody { return outside }
  if inside is :everyone and outside is :nobody { return test }
  if memo.get((test, inside, outside)) is some(known) { return known }
  :split(at) = test else return :unsure
  if memo.size >= @effort { return :unsure }

  box = @earlier_box(@earlier_box(@splits[at].box, inside), outside)
  (a, b, c) = (@split_by(test, box), @split_by(inside, box), @split_by(outside, box))
  ticked = @choose(a.ticked, b.ticked, c.ticked, edit memo)
  unticked = @choose(a.unticked, b.unticked, c.unticked, edit memo)
  chosen = @store(Split { box, ticked, unticked })
  memo[(test, inside, outside)] = chosen
  chosen
}

fn Crowds.earlier_box(self, box: TickBox, crowd: Crowd) -> TickBox {
  if crowd is :split(at) and @splits[at].box < box { @splits[at].box } else { box }
}

fn Crowds.split_by(self, crowd: Crowd, box: TickBox) -> Split {
  if crowd is :split(at) and @splits[at].box == box { return @splits[at] }
  Split { box, ticked: crowd, unticked: crowd }
}

fn Crowds.store(edit self, split: Split) -> Crowd {
  if split.ticked == split.unticked { return split.ticked }
  if @positions.get(split) is some(at) { return :split(at) }
  @positions[split] = @splits.size
  @splits.push(split)
  :split(@splits.size - 1)
}
