// What the warehouse's manager sets, and how long work takes there.
import json { Json }
import ./aisles { AisleMap, Spot }
import ./layout { Item, Layout, Level, Shelf, Step }
import ./units { Kilograms, Name, Seconds }

pub data Site is Json {
  map: AisleMap,
  effort: Effort = Effort {},
  rest_days: Days = 28,       // How long an item stays put after a move.
  half_life_days: Days = 28,  // How long it takes an order to count half as much.
  sample_size: SampleSize = 5000,
}

pub data Effort {
  walk_seconds_per_m: Pace = 1,
  bend_seconds: Task = 4,           // To reach a low shelf.
  stretch_seconds: Task = 3,        // To reach a high one.
  relabel_seconds: Task = 120,      // For each item that's moved.
  handle_seconds_per_kg: Rate = 2,  // To take stock off one shelf and put it on another.
  cart_kg: CartLoad = 25,           // How much stock is moved in one trip.
}

pub type Days = Int where 1 <= it <= 36_500
pub type SampleSize = Int where 1 <= it <= 1_000_000
pub type Pace = Decimal(2) where 0 < it <= 100
pub type Task = Seconds where 0 <= it <= 86_400
pub type Rate = Decimal(1) where 0 <= it <= 3600
pub type CartLoad = Kilograms where 1 <= it <= 1_000_000

pub fn Site.walk_time(self, from: Spot, to: Spot) -> Seconds {
  Seconds.units(@map.distance(from, to).units * @effort.walk_seconds_per_m.units)
}

pub fn Site.reach_time(self, level: Level) -> Seconds {
  match level {
    :low => @effort.bend_seconds
    :middle => 0
    :high => @effort.stretch_seconds
  }
}

// Returns how long an order takes once these steps have been made. The picker leaves the desk,
// visits the shelves in pick-list order, reaches once for each item and walks back.
pub fn Site.pick_time(self, layout: Layout, steps: [Step], order: [Name]) -> Seconds {
  var route = List<read Shelf>()
  for name in order {
    item = layout.items.get(name) else continue  // It has been retired since it was ordered.
    home = steps.last_where(step => step.item == name)?.to else item.home
    route.push(layout.shelves[home])
  }

  route.sort_by(shelf => shelf.stop)
  var total: Seconds = 0, here = @map.desk
  for shelf in route {
    total += @walk_time(here, shelf.spot) + @reach_time(shelf.level)
    here = shelf.spot
  }

  total + @walk_time(here, @map.desk)
}

// Returns the labor of moving one item's stock: a round trip for each cartload, with a reach at
// each end, and the handling and a new label.
pub fn Site.carry_time(self, item: Item, from: Shelf, to: Shelf) -> Seconds {
  trips = max(item.weight.units.ceil_div(@effort.cart_kg.units), 1)
  trip = @walk_time(from.spot, to.spot) * 2 + @reach_time(from.level) + @reach_time(to.level)
  handling = Seconds.units(item.weight.units * @effort.handle_seconds_per_kg.units)
  trip * trips + handling + @effort.relabel_seconds
}

pub fn Site.labor(self, layout: Layout, steps: [Step]) -> Seconds {
  steps.sum(step => {
    @carry_time(layout.items[step.item], layout.shelves[step.from], layout.shelves[step.to])
  })
}
