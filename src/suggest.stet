// Finds a shelf for each misplaced item. Staff may follow any of the suggestions and of the night's
// list, in any order. So no room is offered twice, and none is counted on before it's been left.
import time { Date }
import ./layout { Item, Layout, Load, Misplaced, Shelf, Step }
import ./site { Site }
import ./units { Meters, Name }

pub data Suggestion { misplaced: Misplaced, move_to: Name? }

// All that suggestions are judged by.
pub data Terms {
  site: Site,
  layout: Layout,
  today: Date,
  declined: Map<Name, Set<Name>> = Map(),  // The shelves that each item mustn't be sent to today.
  listed: List<List<Step>> = [],           // The moves that staff may still make from their list.
}

// `load` is what's on the shelf now, and what has been suggested for it so far.
data Bay { shelf: Shelf, load: Load = Load {}, holds: List<Hold> = [] }

// The room that a listed move needs on the shelf that it takes this item to.
data Hold { item: Name, shelf: Name, room: Load }

pub fn Terms.suggestions(self) -> List<Suggestion> {
  var bays = @bays(), rows = List<Suggestion>()
  for misplaced in @layout.misplaced() {
    item = @layout.items[misplaced.item]
    stays_put = item.is_pinned or @site.is_resting(item, @today)
    move_to = if stays_put { none } else { @nearest(bays, misplaced.item) }
    if move_to is some(to) { bays[to].admit(misplaced.item, item) }
    rows.push(Suggestion { misplaced, move_to })
  }

  rows
}

// The bays are in the order of the shelves file.
fn Terms.bays(self) -> Map<Name, Bay> {
  var bays = Map<Name, Bay>()
  for name, shelf in @layout.shelves { bays[name] = Bay { shelf } }
  for _, item in @layout.items { bays[item.home].load = bays[item.home].load.plus(item) }
  for hold in @listed.flat_map(steps => holds_for(@layout, steps)) {
    // A setup may have taken the shelf away since the list was printed.
    if edit bays.get(hold.shelf) is some(bay) { bay.holds.push(hold) }
  }

  bays
}

// A swap needs only what it adds to a shelf. It frees nothing, since it may be skipped.
fn holds_for(layout: Layout, steps: [Step]) -> List<Hold> {
  to_do = steps.filter(step => layout.items.get(step.item)?.home == step.from)
  to_do.map(step => {
    var gain = Load {}.plus(layout.items[step.item])
    if to_do.first_where(other => other.from == step.to) is some(partner) {
      gain = gain.minus(layout.items[partner.item])
    }

    room = Load { width: max(gain.width, 0), weight: max(gain.weight, 0) }
    Hold { item: step.item, shelf: step.to, room }
  })
}

// Returns the first of the nearest bays that can take the item.
fn Terms.nearest(self, bays: Map<Name, Bay>, mover: Name) -> Name? {
  item = @layout.items[mover]
  from = @layout.shelves[item.home].spot
  var best: (Name, Meters)? = none
  for name, bay in bays {
    if not bay.has_room_for(mover, item) or not bay.shelf.suits(item) { continue }

    walk = @site.map.distance(from, bay.shelf.spot)
    if best is some((_, shortest)) and shortest <= walk { continue }
    if not @is_declined(mover, name) { best = (name, walk) }
  }

  best?.0
}

fn Terms.is_declined(self, item: Name, shelf: Name) -> Bool {
  @declined.get(item) is some(shelves) and shelves.has(shelf)
}

// An item arrives only once, so the room that's held for it is its own to take.
fn Bay.has_room_for(self, name: Name, item: Item) -> Bool {
  var load = @load
  for hold in @holds {
    if hold.item == name { continue }
    load.width += hold.room.width
    load.weight += hold.room.weight
  }

  @shelf.broken_limit(load, item) is none
}

fn Bay.admit(edit self, name: Name, item: Item) {
  @load = @load.plus(item)
  @holds.retain(hold => hold.item != name)
}
