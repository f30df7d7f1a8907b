// Finds a shelf for each misplaced item. Staff may make any of the moves on one sheet of
// suggestions and on the list before it, in any order. So a sheet offers no room twice, and counts
// on none before it's been left. Sheets aren't saved, so the next sheet or list may offer the same
// room.
part proofs/suggest

import time { Date }
import ./layout { Item, Layout, Load, Misplaced, Shelf, Step }
import ./proposals { Proposal }
import ./restrictions { Restrictions }
import ./site { Site }
import ./units { Meters, Name }

pub data Suggestion { misplaced: Misplaced, move_to: Name? }

// All that suggestions are judged by.
pub data Terms {
  site: Site,
  layout: Layout,
  restrictions: Restrictions,
  last_list: List<Proposal> = [],  // Those of its moves that aren't made yet.
}

// `load` is what's on the shelf now, what's held for the list and what has been suggested so far.
data Tally { shelf: Shelf, load: Load = Load {} }

// The room that a listed move needs on a shelf.
data Hold { shelf: Name, room: Load }

// `rank` is the walk to the shelf, and then its stop.
data Offer { to: Name, rank: (Meters, Size) }

pub fn Terms.suggestions(self) -> List<Suggestion> {
  claim result.map(row => row.misplaced) == @layout.misplaced()
  claim every row in result {
    if row.move_to is some(to) { @permits(row.misplaced.item, to) }
  }

  // No shelf is overfilled, whichever of the moves are made.
  claim every row in result {
    if row.move_to is some(to) { @bears(@holds(), result, to) }
  }

  claim every at, row in result { @is_best(@holds(), result[..at], row) }

  holds = @holds()
  left_to_the_list = @items_to_move()
  var tallies = @tallies(holds), rows = List<Suggestion>()
  for misplaced in @layout.misplaced() {
    invariant @add_up(tallies, holds, rows)
    invariant every row in rows {
      if row.move_to is some(to) { @permits(row.misplaced.item, to) }
    }

    invariant every row in rows {
      if row.move_to is some(to) { @bears(holds, rows, to) }
    }

    invariant every at, row in rows { @is_best(holds, rows[..at], row) }

    item = @layout.items[misplaced.item]
    move_to = if left_to_the_list.has(misplaced.item) {
      none
    } else {
      @nearest(tallies, misplaced.item)
    }

    row = Suggestion { misplaced, move_to }
    prove @is_best(holds, rows, row)
    prove if move_to is some(to) { @could_offer(holds, rows, misplaced.item, to) }
    spec above = rows
    spec added = row
    if move_to is some(to) { tallies[to].load = tallies[to].load.plus(item) }
    rows.push(row)
    prove every name, tally in tallies {
      tally.load.width.units == @width_with(rows, name) + width_held(holds, name)
        and tally.load.weight.units == @weight_with(rows, name) + weight_held(holds, name)
    } by {
      one_more_row(self, above, added, name)
    }

    prove every name, _ in @layout.shelves {
      if added.move_to == name or @bears(holds, above, name) { @bears(holds, rows, name) }
    } by {
      one_more_row(self, above, added, name)
    }
  }

  rows
}

// Returns the steps of a listed move whose items are still where the list found them.
fn Terms.steps_left(self, move: Proposal) -> List<Step> {
  move.steps.filter(step => @layout.items.get(step.item)?.home == step.from)
}

// Returns the items that the last list still asks staff to move.
fn Terms.items_to_move(self) -> Set<Name> {
  claim every item: Name { result.has(item) == @asks_to_move(item) }

  var items = Set<Name>()
  for move in @last_list {
    if move.is_declined_on(@restrictions.today) { continue }
    for step in @steps_left(move) { items.add(step.item) }
  }

  items
}

// A declined move keeps its room, since it may be made after all.
fn Terms.holds(self) -> List<Hold> {
  // The list never makes room for a suggestion.
  claim every hold in result { hold.room.width >= 0 and hold.room.weight >= 0 }

  @last_list.flat_map(move => holds_for(@layout, @steps_left(move)))
}

fn Terms.tallies(self, holds: [Hold]) -> Map<Name, Tally> {
  claim @add_up(result, holds, [])

  var tallies = Map<Name, Tally>()
  for name, shelf in @layout.shelves { tallies[name] = Tally { shelf } }

  items = @layout.items.values()
  for at, item in items {
    invariant every name, _ in @layout.shelves { tallies.has(name) }
    invariant every name, tally in tallies { @layout.shelves.get(name) == tally.shelf }

    invariant every name, tally in tallies {
      tally.load.width.units
        == items[..at].sum(each => if each.home == name { each.size.width.units } else { 0 })
    }

    invariant every name, tally in tallies {
      tally.load.weight.units
        == items[..at].sum(each => if each.home == name { each.weight.units } else { 0 })
    }

    tallies[item.home].load = tallies[item.home].load.plus(item)
  }

  for at, hold in holds {
    invariant @add_up(tallies, holds[..at], [])

    // A setup may have taken the shelf away since the list was printed.
    if edit tallies.get(hold.shelf) is some(tally) {
      tally.load.width += hold.room.width
      tally.load.weight += hold.room.weight
    }
  }

  tallies
}

// A swap needs only what it adds to a shelf. It frees nothing, since it may be skipped.
fn holds_for(layout: Layout, steps: [Step]) -> List<Hold> {
  steps.map(step => {
    var gain = Load {}.plus(layout.items[step.item])
    if steps.first_where(other => other.from == step.to) is some(partner) {
      gain = gain.minus(layout.items[partner.item])
    }

    room = Load { width: max(gain.width, 0), weight: max(gain.weight, 0) }
    Hold { shelf: step.to, room }
  })
}

// Returns the nearest shelf that the item may go to and fits. Stops are in the shelves file's
// order.
fn Terms.nearest(self, tallies: Map<Name, Tally>, mover: Name) -> Name? {
  proved require every name, tally in tallies { @layout.shelves.get(name) == tally.shelf }
  claim if result is some(to) {
    tallies.get(to) is some(tally) and @accepts(to, tally, mover)
  }

  claim every name, tally in tallies {
    if @accepts(name, tally, mover) {
      result is some(to)
        and @is_no_farther(
          @layout.shelves[@layout.items[mover].home],
          tallies[to].shelf,
          tally.shelf,
        )
    }
  }

  item = @layout.items[mover]
  permit = try @restrictions.permit_for(mover, item)
  home = @layout.shelves[item.home]
  var best: Offer? = none
  for name, tally in tallies {
    invariant if best is some(offer) {
      tallies.get(offer.to) is some(chosen)
        and @accepts(offer.to, chosen, mover)
        and offer.rank == (@site.map.distance(home.spot, chosen.shelf.spot), chosen.shelf.stop)
    }

    invariant every seen, other in tallies {
      if not _rest.has(seen) and @accepts(seen, other, mover) {
        best is some(offer) and @is_no_farther(home, tallies[offer.to].shelf, other.shelf)
      }
    }

    if tally.shelf.broken_limit(tally.load, item) is not none { continue }
    if not permit.covers(name, tally.shelf) { continue }

    rank = (@site.map.distance(home.spot, tally.shelf.spot), tally.shelf.stop)
    if best is some(offer) and offer.rank <= rank { continue }
    best = Offer { to: name, rank }
  }

  best?.to
}
