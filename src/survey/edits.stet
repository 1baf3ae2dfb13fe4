// Changes a survey's title, and adds, replaces and removes its items. Each edit returns a new
// survey, so one that's refused has changed nothing.
part of survey

pub fn Survey.with_title(self, take title: Wording) -> Survey { Survey { title, items: @items } }

pub fn Survey.with_inserted(self, at: Size, take item: Item) -> Survey {
  require at <= @items.size
  claim if succeeds {
    result.title == @title and result.items == @items[..at] + [item] + @items[at..]
  }

  var items = @items
  items.insert(at, item)
  Survey(@title, items)
}

pub fn Survey.with_replaced(self, at: Size, take item: Item) -> Survey {
  require at < @items.size
  claim if succeeds {
    result.title == @title and result.items == @items.with_item_at(at, item)
  }

  var items = @items
  items[at] = item
  Survey(@title, items)
}

// Removing a heading leaves its questions, which join the section above.
pub fn Survey.without(self, at: Size) -> Survey {
  require at < @items.size
  claim if succeeds {
    result.title == @title and result.items == @items.without(at)
  }

  Survey(@title, @items[..at] + @items[at + 1..])
}
