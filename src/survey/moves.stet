// Moves a survey's questions and sections. Like an edit, a move returns a new survey.
part of survey

pub type Direction = up | down

// There's nothing on that side for the item to change places with.
pub data NowhereToGo {}

// Moves a question past the next item, or a whole section past the next section. Also returns the
// item's new position.
pub fn Survey.with_moved(self, at: Size, direction: Direction) -> (Survey, Size) {
  require at < @items.size

  // A move keeps every question as it was, along with who should answer it.
  claim if succeeds { is_permutation(result.0.items, @items) }
  claim if succeeds { result.0.items.get(result.1) == @items[at] }

  // It's the move that was asked for, and it's only refused for good reason.
  claim fails NowhereToGo == every swap: Swap { not swap.is_move(@items, at, direction) }
  claim every swap: Swap {
    if swap.is_move(@items, at, direction) {
      if swap.lifts_a_follow_up(@items) {
        fails Fault(:decider_not_above(question, decider)) and swap.lifts(@items, question, decider)
      } else {
        succeeds and result.0.items == swap.applied_to(@items) and result.0.title == @title
      }
    }
  }

  end = if @items[at] is :heading(_) { @section_end(at) } else { at + 1 }
  match direction {
    :up => {
      start = @neighbor_start(at) else fail NowhereToGo {}
      (@with_swapped(start, at, end), start)
    }
    :down => {
      if end == @items.size { fail NowhereToGo {} }
      neighbor_end = if @items[at] is :heading(_) { @section_end(end) } else { end + 1 }
      (@with_swapped(at, end, neighbor_end), at + neighbor_end - end)
    }
  }
}

fn Survey.section_end(self, heading: Size) -> Size {
  require heading < @items.size

  length = @items[heading + 1..].find_where(item => item is :heading(_)) else return @items.size
  heading + 1 + length
}

// A section can't pass the questions that come before the first heading, since they would join it.
fn Survey.neighbor_start(self, at: Size) -> Size? {
  require at < @items.size

  if @items[at] is :heading(_) {
    return @items[..at].find_last_where(item => item is :heading(_))
  }

  Size.of(at - 1)
}

// The items in start..middle change places with those in middle..end.
fn Survey.with_swapped(self, start: Size, middle: Size, end: Size) -> Survey {
  require start <= middle <= end <= @items.size
  spec swap = Swap { start, middle, end }
  claim if succeeds {
    result.items == swap.applied_to(@items) and result.title == @title
  }

  claim if succeeds { not swap.lifts_a_follow_up(@items) }
  claim if fails Fault(fault) {
    fault is :decider_not_above(question, decider) and swap.lifts(@items, question, decider)
  }

  proof swapping_items(@items, swap)
  Survey(@title, @items[..start] + @items[middle..end] + @items[start..middle] + @items[end..])
}
