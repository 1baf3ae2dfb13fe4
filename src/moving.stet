// What a move should do, and when it has to be refused. Only claims use this.
import ./meaning { has_condition_on }
import ./survey { Direction, Item, Question, QuestionId }

// The items in start..middle change places with those in middle..end.
pub data Swap { start: Size, middle: Size, end: Size }

// Whether this is what it means to move the item at `at`. A question passes one row, and a section
// passes one whole section.
pub spec fn Swap.is_move(self, items: [Item], at: Int, direction: Direction) -> Bool {
  @start < @middle < @end <= items.size
    and at == (if direction is :up { @middle } else { @start })
    and if items[at] is :heading(_) {
      is_section(items, @start, @middle) and is_section(items, @middle, @end)
    } else {
      @middle == @start + 1 and @end == @middle + 1
    }
}

spec fn is_section(items: [Item], start: Int, end: Int) -> Bool {
  0 <= start < end <= items.size
    and items[start] is :heading(_)
    and (every at in start + 1..end { items[at] is :question(_) })
    and (end == items.size or items[end] is :heading(_))
}

pub spec fn Swap.applied_to(self, items: [Item]) -> [Item] {
  if not @start <= @middle <= @end <= items.size { return items }
  items[..@start] + items[@middle..@end] + items[@start..@middle] + items[@end..]
}

// Whether this takes the question from below its decider to above it.
pub spec fn Swap.lifts(self, items: [Item], question: Question, decider: QuestionId) -> Bool {
  @start <= @middle <= @end <= items.size
    and has_condition_on(question, decider)
    and items[@middle..@end].has(:question(question))
    and any item in items[@start..@middle] { item is :question(passed) and passed.id == decider }
}

pub spec fn Swap.lifts_a_follow_up(self, items: [Item]) -> Bool {
  any question: Question, decider: QuestionId { @lifts(items, question, decider) }
}
