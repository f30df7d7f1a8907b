// Finds a shelf for each misplaced item. Staff may make any of the moves on one sheet of
// suggestions and on the list before it, in any order. So a sheet offers no room twice, and counts
// on none before it's been left. Sheets aren't saved, so the next sheet or list may offer the same
// room.
part proofs/suggest

import time { Date }
import ./layout { Item, Layout, Load, Misplaced, Shelf, Step }
import ./proposals { Proposal }
import ./restrictions { Restrictions }
import ./site { Site }
import ./units { Meters, Name }

pub data Suggestion { misplaced: Misplaced, move_to: Name? }

// All that suggestions are judged by.
pub data Terms {
  site: Site,
  layout: Layout,
  restrictions: Restrictions,
  last_list: List<Proposal> = [],  // Those of its moves that aren't made yet.
}

// `load` is what's on the shelf now, what's held for the list and what has been suggested so far.
data Bay { shelf: Shelf, load: Load = Load {} }

// The room that a listed move needs on a shelf.
data Hold { shelf: Name, room: Load }

// `rank` is the walk to the shelf, and then its stop.
data Offer { to: Name, rank: (Meters, Size) }

pub fn Terms.suggestions(self) -> List<Suggestion> {
  claim result.map(row => row.misplaced) == @layout.misplaced()
  claim every row in result {
    if row.move_to is some(to) { @permits(row.misplaced.item, to) }
  }

  // No shelf is overfilled, whichever of the moves are made.
  claim every row in result {
    if row.move_to is some(to) { @bears(@holds(), result, to) }
  }

  claim every at, row in result { @is_best(@holds(), result[..at], row) }

  holds = @holds()
  left_to_the_list = @items_to_move()
  var bays = @bays(holds), rows = List<Suggestion>()
  for misplaced in @layout.misplaced() {
    invariant @is_tally(bays, holds, rows)
    invariant every row in rows {
      if row.move_to is some(to) { @permits(row.misplaced.item, to) }
    }

    invariant every row in rows {
      if row.move_to is some(to) { @bears(holds, rows, to) }
    }

    invariant every at, row in rows { @is_best(holds, rows[..at], row) }

    item = @layout.items[misplaced.item]
    move_to = if left_to_the_list.has(misplaced.item) {
      none
    } else {
      @nearest(bays, misplaced.item)
    }

    row = Suggestion { misplaced, move_to }
    prove @is_best(holds, rows, row)
    prove if move_to is some(to) { @could_offer(holds, rows, misplaced.item, to) }
    spec above = rows
    spec added = row
    if move_to is some(to) { bays[to].load = bays[to].load.plus(item) }
    rows.push(row)
    prove every name, bay in bays {
      bay.load.width.units == @width_with(rows, name) + width_held(holds, name)
        and bay.load.weight.units == @weight_with(rows, name) + weight_held(holds, name)
    } by {
      one_more_row(self, above, added, name)
    }

    prove every name, _ in @layout.shelves {
      if added.move_to == name or @bears(holds, above, name) { @bears(holds, rows, name) }
    } by {
      one_more_row(self, above, added, name)
    }
  }

  rows
}

// Returns the steps of a listed move whose items are still where the list found them.
fn Terms.steps_left(self, move: Proposal) -> List<Step> {
  move.steps.filter(step => @layout.items.get(step.item)?.home == step.from)
}

// Returns the items that the last list still asks staff to move.
fn Terms.items_to_move(self) -> Set<Name> {
  claim every item: Name { result.has(item) == @asks_to_move(item) }

  var items = Set<Name>()
  for move in @last_list {
    if move.is_declined_on(@restrictions.today) { continue }
    for step in @steps_left(move) { items.add(step.item) }
  }

  items
}

// A declined move keeps its room, since it may be made after all.
fn Terms.holds(self) -> List<Hold> {
  // The list never makes room for a suggestion.
  claim every hold in result { hold.room.width >= 0 and hold.room.weight >= 0 }

  @last_list.flat_map(move => holds_for(@layout, @steps_left(move)))
}

fn Terms.bays(self, holds: [Hold]) -> Map<Name, Bay> {
  claim @is_tally(result, holds, [])

  var bays = Map<Name, Bay>()
  for name, shelf in @layout.shelves { bays[name] = Bay { shelf } }

  items = @layout.items.values()
  for at, item in items {
    invariant every name, _ in @layout.shelves { bays.has(name) }
    invariant every name, bay in bays { @layout.shelves.get(name) == bay.shelf }

    invariant every name, bay in bays {
      bay.load.width.units
        == items[..at].sum(each => if each.home == name { each.size.width.units } else { 0 })
    }

    invariant every name, bay in bays {
      bay.load.weight.units
        == items[..at].sum(each => if each.home == name { each.weight.units } else { 0 })
    }

    bays[item.home].load = bays[item.home].load.plus(item)
  }

  for at, hold in holds {
    invariant @is_tally(bays, holds[..at], [])

    // A setup may have taken the shelf away since the list was printed.
    if edit bays.get(hold.shelf) is some(bay) {
      bay.load.width += hold.room.width
      bay.load.weight += hold.room.weight
    }
  }

  bays
}

// A swap needs only what it adds to a shelf. It frees nothing, since it may be skipped.
fn holds_for(layout: Layout, steps: [Step]) -> List<Hold> {
  steps.map(step => {
    var gain = Load {}.plus(layout.items[step.item])
    if steps.first_where(other => other.from == step.to) is some(partner) {
      gain = gain.minus(layout.items[partner.item])
    }

    room = Load { width: max(gain.width, 0), weight: max(gain.weight, 0) }
    Hold { shelf: step.to, room }
  })
}

// Returns the nearest bay that the item may go to and fits. Stops are in the shelves file's order.
fn Terms.nearest(self, bays: Map<Name, Bay>, mover: Name) -> Name? {
  proved require every name, bay in bays { @layout.shelves.get(name) == bay.shelf }
  claim if result is some(to) { bays.get(to) is some(bay) and @accepts(to, bay, mover) }
  claim every name, bay in bays {
    if @accepts(name, bay, mover) {
      result is some(to)
        and @is_no_farther(@layout.shelves[@layout.items[mover].home], bays[to].shelf, bay.shelf)
    }
  }

  item = @layout.items[mover]
  permit = try @restrictions.permit_for(mover, item)
  home = @layout.shelves[item.home]
  var best: Offer? = none
  for name, bay in bays {
    invariant if best is some(offer) {
      bays.get(offer.to) is some(chosen)
        and @accepts(offer.to, chosen, mover)
        and offer.rank == (@site.map.distance(home.spot, chosen.shelf.spot), chosen.shelf.stop)
    }

    invariant every seen, other in bays {
      if not _rest.has(seen) and @accepts(seen, other, mover) {
        best is some(offer) and @is_no_farther(home, bays[offer.to].shelf, other.shelf)
      }
    }

    if bay.shelf.broken_limit(bay.load, item) is not none { continue }
    if not permit.covers(name, bay.shelf) { continue }

    rank = (@site.map.distance(home.spot, bay.shelf.spot), bay.shelf.stop)
    if best is some(offer) and offer.rank <= rank { continue }
    best = Offer { to: name, rank }
  }

  best?.to
}
