// Finds a shelf for each misplaced item. Staff may follow any of the suggestions, in any order, so
// the room that one takes is offered to no other, and none counts on the room that another leaves.
import time { Date }
import ./layout { Item, Layout, Load, Misplaced, Shelf }
import ./site { Site }
import ./units { Meters, Name }

pub data Suggestion { misplaced: Misplaced, move_to: Name? }

// All that suggestions are judged by.
pub data Terms {
  site: Site,
  layout: Layout,
  today: Date,
  declined: Map<Name, Set<Name>> = Map(),  // The shelves that each item mustn't be sent to today.
}

// `load` is what's on the shelf now, and what has been suggested for it so far.
data Bay { shelf: Shelf, load: Load = Load {} }

pub fn Terms.suggestions(self) -> List<Suggestion> {
  var bays = @bays(), rows = List<Suggestion>()
  for misplaced in @layout.misplaced() {
    item = @layout.items[misplaced.item]
    stays_put = item.is_pinned or @site.is_resting(item, @today)
    move_to = if stays_put { none } else { @nearest(bays, misplaced.item) }
    if move_to is some(to) { bays[to].load = bays[to].load.plus(item) }
    rows.push(Suggestion { misplaced, move_to })
  }

  rows
}

// The bays are in the order of the shelves file.
fn Terms.bays(self) -> Map<Name, Bay> {
  var bays = Map<Name, Bay>()
  for name, shelf in @layout.shelves { bays[name] = Bay { shelf } }
  for _, item in @layout.items { bays[item.home].load = bays[item.home].load.plus(item) }
  bays
}

// Returns the first of the nearest bays that can take the item.
fn Terms.nearest(self, bays: Map<Name, Bay>, mover: Name) -> Name? {
  item = @layout.items[mover]
  from = @layout.shelves[item.home].spot
  var best: (Name, Meters)? = none
  for name, bay in bays {
    if not bay.has_room_for(item) or not bay.shelf.suits(item) { continue }

    walk = @site.map.distance(from, bay.shelf.spot)
    if best is some((_, shortest)) and shortest <= walk { continue }
    if not @is_declined(mover, name) { best = (name, walk) }
  }

  best?.0
}

fn Terms.is_declined(self, item: Name, shelf: Name) -> Bool {
  @declined.get(item) is some(shelves) and shelves.has(shelf)
}

fn Bay.has_room_for(self, item: Item) -> Bool { @shelf.broken_limit(@load, item) is none }
