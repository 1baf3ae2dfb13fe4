// Four boxes make sixteen respondents, so the model of a crowd is one bit for each respondent.
type Operation = both | either | except
data Step { operation: Operation, left: u8, right: u8 }

const who_tick_bits: [u16; 4] = [0xaaaa, 0xcccc, 0xf0f0, 0xff00]

fn box(number: Size) -> TickBox {
  TickBox { rank: (number, 0), question: QuestionId(number), choice: ChoiceId(1) }
}

// Returns none if the diagram is unsure of this respondent.
fn Crowds.look_up(self, crowd: Crowd, respondent: Size) -> Bool? {
  match crowd {
    :nobody => false
    :everyone => true
    :unsure => none
    :split(at) => {
      split = @splits[at]
      is_ticked = ((respondent >> split.box.rank.0) & 1) == 1
      @look_up(if is_ticked { split.ticked } else { split.unticked }, respondent)
    }
  }
}

// Returns each crowd that the steps made, beside its model.
fn combined(edit crowds: Crowds, steps: [Step]) -> List<(Crowd, u16)> {
  var made: List<(Crowd, u16)> = [(:nobody, 0), (:everyone, 0xffff)]
  for number, bits in who_tick_bits { made.push((crowds.who_tick(box(number)), bits)) }
  for step in steps {
    (a, a_bits) = made[made.size - 1 - step.left % made.size]
    (b, b_bits) = made[step.right % made.size]
    made.push(match step.operation {
      :both => (crowds.both(a, b), a_bits & b_bits)
      :either => (crowds.either(a, b), a_bits | b_bits)
      :except => (crowds.except(a, b), a_bits & ~b_bits)
    })
  }

  made
}

test "crowds agree with plain sets, and an empty one is :nobody" (steps: List<Step>) {
  var crowds = Crowds(usual_effort, reserve: 0)
  for (crowd, bits) in combined(edit crowds, steps) {
    expect (crowd is :nobody) == (bits == 0)
    for respondent in 0..16 {
      expect crowds.look_up(crowd, respondent) == (((bits >> respondent) & 1) == 1)
    }
  }
}

test "with little effort a crowd may be unsure, but is never wrong" (steps: List<Step>) {
  var crowds = Crowds(each(0, 1, 3), each(0, 9))
  for (crowd, bits) in combined(edit crowds, steps) {
    for respondent in 0..16 {
      is_member = crowds.look_up(crowd, respondent) else continue
      expect is_member == (((bits >> respondent) & 1) == 1)
    }
  }
}

test "a diagram that would have a trillion splits stays small" {
  reserve = each(0, usual_reserve)
  var crowds = Crowds(usual_effort, reserve), any_pair = Crowd.nobody
  for number in 0..40 {
    first = crowds.who_tick(box(number))
    second = crowds.who_tick(box(40 + number))
    pair = crowds.both(first, second)
    any_pair = crowds.either(any_pair, pair)
  }

  expect any_pair is :split(_) and crowds.splits.size < 100_000 + reserve
}

test "a diagram that's one long line is finished, even if it's longer than the effort" {
  var crowds = Crowds(effort: 3, reserve: 0), any_box = Crowd.nobody
  for number in 0..20 {
    ticking = crowds.who_tick(box(number))
    any_box = crowds.either(any_box, ticking)
  }

  expect crowds.shortfalls == 0 and crowds.look_up(any_box, 1 << 19) == true
}
