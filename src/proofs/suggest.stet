part of suggest

// The item is free to move, and the shelf suits it, clears it and wasn't declined for it.
pub spec fn Terms.permits(self, mover: Name, to: Name) -> Bool {
  @layout.items.get(mover) is some(item)
    and not @asks_to_move(mover)
    and @restrictions.allow(@layout, Step { item: mover, from: item.home, to })
    and item.size.height <= @layout.shelves[to].size.height
    and item.size.depth <= @layout.shelves[to].size.depth
}

pub spec fn Terms.asks_to_move(self, item: Name) -> Bool {
  any move in @last_list { calls_for(@layout, move, item, @restrictions.today) }
}

// The item is where this move found it, and the move isn't declined today.
pub spec fn calls_for(layout: Layout, move: Proposal, item: Name, today: Date) -> Bool {
  not (move.declined_until is some(until) and today < until) and finds(layout, move.steps, item)
}

spec fn finds(layout: Layout, steps: [Step], item: Name) -> Bool {
  any step in steps {
    step.item == item and layout.items.get(item)?.home == step.from
  }
}

// The shelf can take all that these rows and the list send to it, even if nothing else leaves it.
spec fn Terms.bears(self, holds: [Hold], rows: [Suggestion], name: Name) -> Bool {
  @layout.shelves.get(name) is some(shelf)
    and @width_with(rows, name) + width_held(holds, name) <= shelf.size.width.units
    and @weight_with(rows, name) + weight_held(holds, name) <= shelf.max_weight.units
}

// The shelf could be offered to the item, in a row below these.
spec fn Terms.could_offer(self, holds: [Hold], rows: [Suggestion], mover: Name, to: Name) -> Bool {
  @permits(mover, to)
    and @width_with(rows, to) + width_held(holds, to) + @layout.width_of(mover)
      <= @layout.shelves[to].size.width.units
    and @weight_with(rows, to) + weight_held(holds, to) + @layout.weight_of(mover)
      <= @layout.shelves[to].max_weight.units
}

// The row has a shelf if any could be offered, and none that could is nearer, or as near and
// earlier.
spec fn Terms.is_best(self, holds: [Hold], above: [Suggestion], row: Suggestion) -> Bool {
  every name, shelf in @layout.shelves {
    if @could_offer(holds, above, row.misplaced.item, name) {
      row.move_to is some(to)
        and @layout.shelves.get(to) is some(chosen)
        and @layout.shelves.get(row.misplaced.shelf) is some(home)
        and @is_no_farther(home, chosen, shelf)
    }
  }
}

spec fn Terms.is_no_farther(self, home: Shelf, chosen: Shelf, other: Shelf) -> Bool {
  walk = @site.map.distance(home.spot, chosen.spot)
  other_walk = @site.map.distance(home.spot, other.spot)
  walk < other_walk or (walk == other_walk and chosen.stop <= other.stop)
}

spec fn Terms.width_with(self, rows: [Suggestion], shelf: Name) -> Int {
  @layout.width_used(shelf)
    + rows.sum(row => if row.move_to == shelf { @layout.width_of(row.misplaced.item) } else { 0 })
}

spec fn Terms.weight_with(self, rows: [Suggestion], shelf: Name) -> Int {
  @layout.weight_used(shelf)
    + rows.sum(row => if row.move_to == shelf { @layout.weight_of(row.misplaced.item) } else { 0 })
}

spec fn width_held(holds: [Hold], shelf: Name) -> Int {
  holds.sum(hold => if hold.shelf == shelf { hold.room.width.units } else { 0 })
}

spec fn weight_held(holds: [Hold], shelf: Name) -> Int {
  holds.sum(hold => if hold.shelf == shelf { hold.room.weight.units } else { 0 })
}

spec fn Tally.fits(self, item: Item) -> Bool {
  item.size.height <= @shelf.size.height
    and item.size.depth <= @shelf.size.depth
    and @load.width.units + item.size.width.units <= @shelf.size.width.units
    and @load.weight.units + item.weight.units <= @shelf.max_weight.units
}

spec fn Terms.accepts(self, to: Name, tally: Tally, mover: Name) -> Bool {
  @layout.items.get(mover) is some(item)
    and tally.fits(item)
    and @restrictions.allow(@layout, Step { item: mover, from: item.home, to })
}

// Each of the layout's shelves has a tally, of what's on it and the room that these holds and rows
// take.
spec fn Terms.add_up(self, tallies: Map<Name, Tally>, holds: [Hold], rows: [Suggestion]) -> Bool {
  (every name, _ in @layout.shelves { tallies.has(name) }) and every name, tally in tallies {
    @layout.shelves.get(name) == tally.shelf
      and tally.load.width.units == @width_with(rows, name) + width_held(holds, name)
      and tally.load.weight.units == @weight_with(rows, name) + weight_held(holds, name)
  }
}

// A row changes only the shelf that it suggests.
proof fn one_more_row(terms: Terms, rows: [Suggestion], row: Suggestion, shelf: Name) {
  spec mover = row.misplaced.item
  claim terms.width_with(rows + [row], shelf)
    == terms.width_with(rows, shelf)
      + if row.move_to == shelf { terms.layout.width_of(mover) } else { 0 }
  claim terms.weight_with(rows + [row], shelf)
    == terms.weight_with(rows, shelf)
      + if row.move_to == shelf { terms.layout.weight_of(mover) } else { 0 }
}
