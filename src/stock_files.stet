// The shelves and items that `setup` was given, and how they're merged with the saved layout.
import ./layout { Item, Layout, Shelf }
import ./units { Name }

// A file's rows, which of the optional columns it has, and those of its columns that weren't read.
pub data ShelfFile {
  shelves: Map<Name, Shelf>,
  has_zone: Bool,
  has_closed: Bool,
  ignored: List<Text>,
}

pub data ItemFile { items: Map<Name, Item>, has_zones: Bool, has_pinned: Bool, ignored: List<Text> }

// A poor export mustn't wipe the rules, so a known shelf keeps its value where a column is missing.
pub fn ShelfFile.filled_from(self, saved: Layout) -> Map<Name, Shelf> {
  claim @rules_are_in(result, saved)

  var shelves = Map<Name, Shelf>()
  for name, given in @shelves {
    known = saved.shelves.get(name) else given
    shelves[name] = Shelf {
      ..given,
      zone: if @has_zone { given.zone } else { known.zone },
      is_closed: if @has_closed { given.is_closed } else { known.is_closed },
    }
  }

  shelves
}

pub fn ItemFile.filled_from(self, saved: Layout) -> Map<Name, Item> {
  claim @rules_are_in(result, saved)

  var items = Map<Name, Item>()
  for name, given in @items {
    known = saved.items.get(name) else given
    items[name] = Item {
      ..given,
      zones: if @has_zones { given.zones } else { known.zones },
      is_pinned: if @has_pinned { given.is_pinned } else { known.is_pinned },
    }
  }

  items
}

pub spec fn ShelfFile.rules_are_in(self, shelves: Map<Name, Shelf>, saved: Layout) -> Bool {
  every name, given in @shelves {
    known = saved.shelves.get(name) else given
    shelves.get(name) is some(shelf)
      and shelf.zone == (if @has_zone { given.zone } else { known.zone })
      and shelf.is_closed == (if @has_closed { given.is_closed } else { known.is_closed })
      and shelf == Shelf { ..given, zone: shelf.zone, is_closed: shelf.is_closed }
  }
}

pub spec fn ItemFile.rules_are_in(self, items: Map<Name, Item>, saved: Layout) -> Bool {
  every name, given in @items {
    known = saved.items.get(name) else given
    items.get(name) is some(item)
      and item.zones == (if @has_zones { given.zones } else { known.zones })
      and item.is_pinned == (if @has_pinned { given.is_pinned } else { known.is_pinned })
      and item.size == given.size
      and item.weight == given.weight
  }
}
