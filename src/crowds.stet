// Sets of possible respondents, which can be combined and tested for emptiness without listing
// their members. Forty yes-or-no questions already have a trillion possible respondents.
//
// A set is a binary decision diagram. It splits on one box of the form at a time, and equal parts
// are stored once, so an empty set is always just `:nobody`.
part proofs/crowds

import ./meaning { has_tick }
import ./survey { ChoiceId, QuestionId, Ticks }

// Some diagrams grow exponentially. So that the screen can't freeze, one operation takes this many
// steps, and then draws on a reserve that all operations share. If that runs out, it leaves the
// rest of its answer `:unsure`. Later operations still have their own steps.
pub const usual_effort = 2000
pub const usual_reserve = 300_000

// How many answers are kept from earlier operations, at least.
const memo_size = 10_000

// `:unsure` may or may not include any given respondent. It's never taken for `:nobody`.
pub type Crowd = nobody | everyone | unsure | split(Size)

// A box that a respondent could tick. Diagrams split on lower ranks first. The ranks only affect a
// diagram's size, and not what it means.
pub data TickBox { rank: (Size, Size), question: QuestionId, choice: ChoiceId }

TickBox is Ordered

data Split { box: TickBox, ticked: Crowd, unticked: Crowd }

// What `choose` has already worked out in full. It outlasts an operation, since down a chain of
// questions each is the one before with a few more splits on top.
type Memo = Map<(Crowd, Crowd, Crowd), Crowd>

// A Crowd only has a meaning in the Crowds that made it.
pub type Crowds {
  // The steps that each operation has, and what's left of those that they share.
  effort: Size,
  reserve: Size,
  steps_left: Size = 0,
  // How often there were no steps left. Until then, no crowd is unsure.
  pub readonly shortfalls: Int = 0,
  splits: List<Split> = [],
  positions: Map<Split, Size> = Map(),
  memo: Memo = Map(),
}
  claim is_right(@memo, @splits)
  claim every at, split in @splits { is_below(split.ticked, at) and is_below(split.unticked, at) }
  claim every split, at in @positions { at < @splits.size and @splits[at] == split }

spec fn is_below(crowd: Crowd, limit: Int) -> Bool {
  if crowd is :split(at) { at < limit } else { true }
}

spec fn Split.branch(self, ticks: Ticks) -> Crowd {
  if has_tick(ticks, @box.question, @box.choice) { @ticked } else { @unticked }
}

// Where a respondent ends up by following a diagram's splits.
spec fn leaf(splits: [Split], crowd: Crowd, ticks: Ticks) -> Crowd {
  decreases splits.size
  claim result is not :split(_)

  :split(at) = crowd else return crowd
  if at < splits.size { leaf(splits[..at], splits[at].branch(ticks), ticks) } else { :unsure }
}

// Whether the diagram is right about this respondent, or at least unsure.
pub spec fn Crowds.agrees(self, crowd: Crowd, ticks: Ticks, is_member: Bool) -> Bool {
  is_below(crowd, @splits.size)
    and leaf(@splits, crowd, ticks) != (if is_member { :nobody } else { :everyone })
}

// Every crowd from before still has its meaning.
pub spec fn Crowds.extends(self, earlier: Crowds) -> Bool {
  every crowd: Crowd, ticks: Ticks, is_member: Bool {
    if earlier.agrees(crowd, ticks, is_member) { @agrees(crowd, ticks, is_member) }
  }
}

pub fn Crowds.new(effort: Size, reserve: Size) -> Crowds { Crowds { effort, reserve } }

fn Crowds.has(self, crowd: Crowd) -> Bool {
  if crowd is :split(at) { at < @splits.size } else { true }
}

pub fn Crowds.who_tick(edit self, box: TickBox) -> Crowd {
  claim @extends(old self)
  claim every ticks: Ticks {
    @agrees(result, ticks, has_tick(ticks, box.question, box.choice))
  }

  @store(Split { box, ticked: :everyone, unticked: :nobody })
}

pub fn Crowds.both(edit self, a: Crowd, b: Crowd) -> Crowd {
  require @has(a) and @has(b)
  claim @extends(old self)
  claim every ticks: Ticks, in_a: Bool, in_b: Bool {
    if (old self).agrees(a, ticks, in_a) and (old self).agrees(b, ticks, in_b) {
      @agrees(result, ticks, in_a and in_b)
    }
  }

  @combine(a, b, :nobody)
}

pub fn Crowds.either(edit self, a: Crowd, b: Crowd) -> Crowd {
  require @has(a) and @has(b)
  claim @extends(old self)
  claim every ticks: Ticks, in_a: Bool, in_b: Bool {
    if (old self).agrees(a, ticks, in_a) and (old self).agrees(b, ticks, in_b) {
      @agrees(result, ticks, in_a or in_b)
    }
  }

  @combine(a, :everyone, b)
}

// Returns those in `a` who aren't in `b`.
pub fn Crowds.except(edit self, a: Crowd, b: Crowd) -> Crowd {
  require @has(a) and @has(b)
  claim @extends(old self)
  claim every ticks: Ticks, in_a: Bool, in_b: Bool {
    if (old self).agrees(a, ticks, in_a) and (old self).agrees(b, ticks, in_b) {
      @agrees(result, ticks, in_a and not in_b)
    }
  }

  @combine(b, :nobody, a)
}

// One operation, within its effort.
fn Crowds.combine(edit self, test: Crowd, inside: Crowd, outside: Crowd) -> Crowd {
  proved require @has(test) and @has(inside) and @has(outside)
  claim (old @splits).is_prefix_of(@splits) and is_choice(@splits, test, inside, outside, result)

  if @memo.size > 2 * memo_size { @forget_older_answers() }
  @steps_left = @effort + @reserve
  chosen = @choose(test, inside, outside)
  @reserve = min(@reserve, @steps_left)
  chosen
}

fn Crowds.forget_older_answers(edit self) {
  @memo = Map.of_pairs(@memo.map((asked, chosen) => (asked, chosen)).last_items(memo_size))
}

// Returns those of `inside` who are in `test`, along with those of `outside` who aren't.
fn Crowds.choose(edit self, test: Crowd, inside: Crowd, outside: Crowd) -> Crowd {
  proved require @has(test) and @has(inside) and @has(outside)
  claim (old @splits).is_prefix_of(@splits)
  claim is_choice(@splits, test, inside, outside, result)

  if test is :everyone or inside == outside { return inside }
  if test is :nobody { return outside }
  if inside is :everyone and outside is :nobody { return test }
  if @memo.get((test, inside, outside)) is some(known) { return known }
  :split(at) = test else return :unsure
  if @steps_left == 0 {
    @shortfalls += 1
    return :unsure
  }

  shortfalls = @shortfalls
  box = @earlier_box(@earlier_box(@splits[at].box, inside), outside)
  (a, b, c) = (@split_by(test, box), @split_by(inside, box), @split_by(outside, box))
  ticked = @choose(a.ticked, b.ticked, c.ticked)
  unticked = @choose(a.unticked, b.unticked, c.unticked)
  chosen = @store(Split { box, ticked, unticked })

  // A step counts once it's done, so the way down is free. A diagram that's one long line, as for a
  // question with thousands of choices, then reaches its end and is finished even if it's longer
  // than the effort. The calls above may have taken the last step.
  if @steps_left > 0 { @steps_left -= 1 }
  if @shortfalls == shortfalls { @memo[(test, inside, outside)] = chosen }
  chosen
}

fn Crowds.earlier_box(self, box: TickBox, crowd: Crowd) -> TickBox {
  if crowd is :split(at) and @splits[at].box < box { @splits[at].box } else { box }
}

fn Crowds.split_by(self, crowd: Crowd, box: TickBox) -> Split {
  proved require @has(crowd)
  claim result.box == box and @has(result.ticked) and @has(result.unticked)
  claim every ticks: Ticks {
    leaf(@splits, result.branch(ticks), ticks) == leaf(@splits, crowd, ticks)
  }

  if crowd is :split(at) and @splits[at].box == box { return @splits[at] }
  Split { box, ticked: crowd, unticked: crowd }
}

fn Crowds.store(edit self, split: Split) -> Crowd {
  proved require is_below(split.ticked, @splits.size) and is_below(split.unticked, @splits.size)
  claim (old @splits).is_prefix_of(@splits) and is_below(result, @splits.size)
  claim every ticks: Ticks {
    leaf(@splits, result, ticks) == leaf(@splits, split.branch(ticks), ticks)
  }

  if split.ticked == split.unticked { return split.ticked }
  if @positions.get(split) is some(at) { return :split(at) }
  @positions[split] = @splits.size
  @splits.push(split)
  :split(@splits.size - 1)
}
