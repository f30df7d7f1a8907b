// Where every item lives. A Layout can't be edited, and the only way to make one checks its limits.
part proofs/layout

import time { Date }
import ./aisles { Spot }
import ./units { Centimeters, Kilograms, Label, Length, Name, Weight, Zone, Zones, general }

pub type Level = low | middle | high

// Items stand side by side on a shelf, so they share its width and its weight limit.
pub data Shelf {
  stop: Size,  // A pick list visits shelves in the order of their stops.
  spot: Spot,
  level: Level,
  size: Dimensions,
  max_weight: Weight,
  zone: Zone = general,
  is_closed: Bool = false,
}

// The size and the weight are those of all the item's stock, when it's fully stocked.
pub data Item {
  description: Label,
  size: Dimensions,
  weight: Weight,
  home: Name,
  moved_on: Date? = none,
  zones: Zones = [general],
  is_pinned: Bool = false,
}

pub data Dimensions { width: Length, height: Length, depth: Length }

// What the items on one shelf add up to.
pub data Load { width: Centimeters = 0, weight: Kilograms = 0 }

// One item's part in a move.
pub data Step { item: Name, from: Name, to: Name }

// Items are keyed by name, and each has one `home` field, so none can have two homes.
pub type Layout { pub readonly shelves: Map<Name, Shelf>, pub readonly items: Map<Name, Item> }
  // Every item's home exists, and is tall and deep enough for it.
  claim every _, item in @items {
    @shelves.get(item.home) is some(shelf)
      and item.size.height <= shelf.size.height
      and item.size.depth <= shelf.size.depth
  }
  // No shelf holds more than its width or its weight limit.
  claim every name, shelf in @shelves { width_on(@items.values(), name) <= shelf.size.width.units }
  claim every name, shelf in @shelves { weight_on(@items.values(), name) <= shelf.max_weight.units }

spec fn width_on(items: [Item], shelf: Name) -> Int {
  items.sum(item => if item.home == shelf { item.size.width.units } else { 0 })
}

spec fn weight_on(items: [Item], shelf: Name) -> Int {
  items.sum(item => if item.home == shelf { item.weight.units } else { 0 })
}

spec fn keeps_limits(shelves: Map<Name, Shelf>, items: [Item]) -> Bool {
  (every item in items {
    shelves.get(item.home) is some(shelf) and clears(item, shelf)
  })
    and every name, shelf in shelves {
      width_on(items, name) <= shelf.size.width.units
        and weight_on(items, name) <= shelf.max_weight.units
    }
}

spec fn clears(item: Item, shelf: Shelf) -> Bool {
  item.size.height <= shelf.size.height and item.size.depth <= shelf.size.depth
}

// A saved layout comes back through `Layout.new`. Testing the claims as they're written would take
// a pass over the items for each shelf.
pub data SavedLayout { shelves: Map<Name, Shelf>, items: Map<Name, Item> }

pub Layout is StandIn {
  fn stand_in(self) -> SavedLayout { SavedLayout { shelves: @shelves, items: @items } }

  fn from_stand_in(take saved: SavedLayout) -> Layout? {
    Layout.new(saved.shelves, saved.items) catch _ { none }
  }
}

pub type Misfit =
  | unknown_item(item: Name)
  | unknown_shelf(item: Name, shelf: Name)
  | elsewhere(step: Step, home: Name)
  | over_limit(item: Name, shelf: Name, limit: Limit)

pub type Limit = height | depth | width | weight

pub fn Misfit.message(self) -> Text {
  match self {
    :unknown_item(item) => "there's no item {item}"
    :unknown_shelf(item, shelf) => "there's no shelf {shelf} for {item}"
    :elsewhere(step, home) => "{step.item} is on {home} now, not on {step.from}"
    :over_limit(item, shelf, limit) => "{item} would put shelf {shelf} over its {limit.name} limit"
  }
}

// Returns the limit that would be broken if the item joined a shelf that already has this load.
pub fn Shelf.broken_limit(self, load: Load, item: Item) -> Limit? {
  if item.size.height > @size.height { return :height }
  if item.size.depth > @size.depth { return :depth }
  if load.width + item.size.width > @size.width { return :width }
  if load.weight + item.weight > @max_weight { return :weight }
  none
}

// This isn't one of a layout's limits, since the layout has to say where goods really are.
pub fn Shelf.suits(self, zones: [Zone]) -> Bool { not @is_closed and zones.has(@zone) }

// An item whose home doesn't suit it.
pub data Misplaced { item: Name, shelf: Name, reason: Unsuited }

pub type Unsuited = closed | zone

pub fn Layout.misplaced(self) -> List<Misplaced> {
  claim every name, item in @items {
    @welcomes(item.home, item) or result.any(found => found.item == name)
  }

  claim every found in result {
    @items.get(found.item) is some(item)
      and item.home == found.shelf
      and not @welcomes(item.home, item)
      and (found.reason == :closed) == @shelves[item.home].is_closed
  }

  var found = List<Misplaced>()
  for name, item in @items {
    shelf = @shelves[item.home]
    if not shelf.suits(item.zones) {
      reason: Unsuited = if shelf.is_closed { :closed } else { :zone }
      found.push(Misplaced { item: name, shelf: item.home, reason })
    }
  }

  found
}

// The shelf suits the item. Claims use this, so that they don't share a slip with `Shelf.suits`.
pub spec fn Layout.welcomes(self, name: Name, item: Item) -> Bool {
  @shelves.get(name) is some(shelf)
    and not shelf.is_closed
    and any zone in item.zones { zone == shelf.zone }
}

// A list may ask for this step, as far as pins, zones and closed shelves go.
pub spec fn Layout.allows(self, step: Step) -> Bool {
  @items.get(step.item) is some(item) and not item.is_pinned and @welcomes(step.to, item)
}

pub fn Load.plus(self, item: Item) -> Load {
  Load { width: @width + item.size.width, weight: @weight + item.weight }
}

pub fn Load.minus(self, item: Item) -> Load {
  Load { width: @width - item.size.width, weight: @weight - item.weight }
}

pub fn Layout.new(take shelves: Map<Name, Shelf>, take items: Map<Name, Item>) -> Layout {
  claim if succeeds {
    identical(result.shelves, old shelves) and identical(result.items, old items)
  }

  claim if keeps_limits(old shelves, (old items).values()) { succeeds }

  listed = items.values()
  var loads = Map<Name, Load>()
  for at, item in listed {
    invariant every home: Name {
      (loads.get(home) else Load {}).width.units == width_on(listed[..at], home)
    }

    invariant every home: Name {
      (loads.get(home) else Load {}).weight.units == weight_on(listed[..at], home)
    }

    invariant every home, shelf in shelves {
      if loads.get(home) is some(load) {
        load.width <= shelf.size.width and load.weight <= shelf.max_weight
      }
    }

    name = items.key_at(at)
    shelf = shelves.get(item.home) else fail Misfit.unknown_shelf(name, item.home)
    load = loads.get(item.home) else Load {}
    if shelf.broken_limit(load, item) is some(limit) {
      fail Misfit.over_limit(name, item.home, limit)
    }

    loads[item.home] = load.plus(item)
  }

  Layout { shelves, items }
}

// Returns the layout once these steps have been made. Limits are checked only at the end, since the
// two halves of a swap make room for each other.
pub fn Layout.after(self, steps: [Step], date: Date) -> Layout {
  claim if succeeds { identical(result.shelves, @shelves) }
  claim if succeeds {
    every step in steps { @items.has(step.item) }
  }

  claim if succeeds { is_outcome(self, steps, date, result) }

  // A move that fits is never refused.
  claim if @fits(steps) { succeeds }
  claim if succeeds and names_items_once(steps) { @fits(steps) }
  claim if succeeds {
    every name: Name {
      width_on(result.items.values(), name) == @width_after(steps, name)
        and weight_on(result.items.values(), name) == @weight_after(steps, name)
    }
  }

  var items = copy @items
  for at, step in steps {
    invariant every name: Name { items.get(name) == item_after(self, steps[..at], date, name) }
    invariant every done in steps[..at] { @items.has(done.item) }
    invariant if names_items_once(steps) {
      every done in steps[..at] {
        @items.get(done.item) is some(item) and item.home == done.from
      }
    }

    invariant every name: Name {
      width_on(items.values(), name) == @width_after(steps[..at], name)
    }

    invariant every name: Name {
      weight_on(items.values(), name) == @weight_after(steps[..at], name)
    }

    edit item = items.get(step.item) else fail Misfit.unknown_item(step.item)
    if item.home != step.from { fail Misfit.elsewhere(step, item.home) }
    item.home = step.to
    item.moved_on = date
  }

  Layout.new(copy @shelves, items)
}

// No item appears or disappears. One that a step names ends up where its last step takes it, and
// starts to rest. Nothing else about any item changes.
pub spec fn is_outcome(before: Layout, steps: [Step], date: Date, after: Layout) -> Bool {
  every name: Name {
    after.items.get(name) == item_after(before, steps, date, name)
  }
}

spec fn item_after(layout: Layout, steps: [Step], date: Date, name: Name) -> Item? {
  item = try layout.items.get(name)
  final = steps.last_where(step => step.item == name) else return item
  Item { ..item, home: final.to, moved_on: date }
}

pub fn Layout.is_in_place(self, steps: [Step]) -> Bool {
  steps.all(step => @items.get(step.item)?.home == step.to)
}

// Returns a step for each item that isn't on its new home yet.
pub fn Layout.steps_to(self, homes: Map<Name, Name>) -> List<Step> {
  claim if succeeds {
    every step in result {
      homes.get(step.item) == step.to and @items.get(step.item)?.home != step.to
    }
  }

  claim if succeeds {
    every name, home in homes {
      @items.get(name) is some(item)
        and (item.home == home or result.any(step => step.item == name))
    }
  }

  var steps = List<Step>()
  for name, to in homes {
    item = @items.get(name) else fail Misfit.unknown_item(name)
    if item.home != to { steps.push(Step { item: name, from: item.home, to }) }
  }

  steps
}

// Trying `after` would give the same answer, but would copy every item and shelf.
pub fn Layout.can_make(self, steps: [Step]) -> Bool {
  claim result == @fits(steps)

  for at, step in steps {
    if steps[..at].any(other => other.item == step.item) { return false }
  }

  steps.all(step => {
    item = @items.get(step.item) else return false
    shelf = @shelves.get(step.to) else return false
    others = @load_after(steps, step.to).minus(item)
    item.home == step.from and shelf.broken_limit(others, item) is none
  })
}

fn Layout.load_after(self, steps: [Step], shelf: Name) -> Load {
  claim result.width.units == @width_after(steps, shelf)
  claim result.weight.units == @weight_after(steps, shelf)

  var load = Load {}
  for _, item in @items {
    if item.home == shelf { load = load.plus(item) }
  }

  for step in steps {
    item = @items.get(step.item) else continue
    if step.to == shelf { load = load.plus(item) }
    if step.from == shelf { load = load.minus(item) }
  }

  load
}

// Each item is where its step starts, and the shelf that it goes to can take it, along with what
// stays there and whatever else arrives.
pub spec fn Layout.fits(self, steps: [Step]) -> Bool {
  names_items_once(steps) and every step in steps {
    @items.get(step.item) is some(item)
      and item.home == step.from
      and @shelves.get(step.to) is some(shelf)
      and clears(item, shelf)
      and @width_after(steps, step.to) <= shelf.size.width.units
      and @weight_after(steps, step.to) <= shelf.max_weight.units
  }
}

// No shelf has a part in both.
pub spec fn are_apart(first: [Step], second: [Step]) -> Bool {
  every a in first {
    every b in second {
      a.from != b.from and a.from != b.to and a.to != b.from and a.to != b.to
    }
  }
}

spec fn names_items_once(steps: [Step]) -> Bool {
  every at, step in steps {
    every other in steps[..at] { other.item != step.item }
  }
}

spec fn Layout.width_after(self, steps: [Step], shelf: Name) -> Int {
  width_on(@items.values(), shelf) + steps.sum(step => gain(step, shelf, @width_of(step.item)))
}

spec fn Layout.weight_after(self, steps: [Step], shelf: Name) -> Int {
  weight_on(@items.values(), shelf) + steps.sum(step => gain(step, shelf, @weight_of(step.item)))
}

pub spec fn Layout.width_used(self, shelf: Name) -> Int { width_on(@items.values(), shelf) }
pub spec fn Layout.weight_used(self, shelf: Name) -> Int { weight_on(@items.values(), shelf) }

pub spec fn Layout.width_of(self, name: Name) -> Int {
  if @items.get(name) is some(item) { item.size.width.units } else { 0 }
}

pub spec fn Layout.weight_of(self, name: Name) -> Int {
  if @items.get(name) is some(item) { item.weight.units } else { 0 }
}

spec fn gain(step: Step, shelf: Name, amount: Int) -> Int {
  (if step.to == shelf { amount } else { 0 }) - (if step.from == shelf { amount } else { 0 })
}
