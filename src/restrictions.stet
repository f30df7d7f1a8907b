// Says whether an item may be sent to a shelf, apart from whether it fits there. The search,
// `choose` and the suggestions all ask here, so this is the place for a new restriction.
import time { Date }
import ./layout { Item, Layout, Shelf, Step }
import ./site { Days }
import ./units { Name, Zone }

// The shelves that each item mustn't be sent to, since a move that took it there was declined.
pub type DeclinedShelves = Map<Name, Set<Name>>

// What holds on one day, beyond the pins, zones and closed shelves that are in the layout.
pub data Restrictions { today: Date, rest_days: Days, declined: DeclinedShelves = Map() }

// Shows that an item is free to move. It's looked up once, and then asked about many shelves.
pub type Permit { zones: [Zone], declined: read Set<Name>? }

// Returns none if the item has to stay where it is.
pub fn Restrictions.permit_for(self, name: Name, item: Item) -> Permit? {
  if item.is_pinned or @is_resting(item) { return none }
  Permit { zones: item.zones, declined: @declined.get(name) }
}

// A date in the future counts as recent.
fn Restrictions.is_resting(self, item: Item) -> Bool {
  item.moved_on is some(date) and time.days_between(date, @today) < @rest_days
}

// Says whether the item may go to this shelf. It's inlined, since it's asked of so many shelves.
pub inline fn Permit.covers(self, name: Name, shelf: Shelf) -> Bool {
  shelf.suits(@zones) and not (@declined is some(shelves) and shelves.has(name))
}

pub fn Restrictions.forbid(self, layout: Layout, step: Step) -> Bool {
  claim result == not @allow(layout, step)

  permit = @permit_for(step.item, layout.items[step.item]) else return true
  not permit.covers(step.to, layout.shelves[step.to])
}

// The item isn't pinned or resting, and the shelf suits it and wasn't declined for it. Claims use
// this, so that they don't share a slip with the code above.
pub spec fn Restrictions.allow(self, layout: Layout, step: Step) -> Bool {
  layout.allows(step)
    and has_rested(layout, step.item, @rest_days, @today)
    and not is_declined(@declined, step.item, step.to)
}

pub spec fn has_rested(layout: Layout, name: Name, rest_days: Int, today: Date) -> Bool {
  layout.items.get(name) is some(item)
    and if item.moved_on is some(date) { date.day_number() + rest_days <= today.day_number() }
}

pub spec fn is_declined(declined: DeclinedShelves, item: Name, shelf: Name) -> Bool {
  declined.get(item) is some(shelves) and shelves.has(shelf)
}
