// Small warehouses for the other tests.
import random
import time { Date }
import ./aisles { AisleMap, Spot }
import ./layout { Dimensions, Item, Layout, Level, Load, Shelf, Step }
import ./memory { Order, OrdersPerDay }
import ./payback { Basis }
import ./restrictions { DeclinedShelves, Restrictions }
import ./site { Site }
import ./units { Centimeters, Coordinate, Kilograms, Length, Meters, Name, Weight }

// Day 0 is 1 March 2027.
pub fn day(number: Int) -> Date {
  Date.of(2027, 3, 1)?.plus_days(number) else panic("the day is in range")
}

// A shelf 100 cm wide, 50 high and 50 deep, which bears 100 kg.
pub fn shelf_at(
  stop: Size,
  across_m: Coordinate,
  along_m: Coordinate,
  level: Level = :middle,
) -> Shelf {
  size = Dimensions { width: 100, height: 50, depth: 50 }
  Shelf { stop, spot: Spot { across_m, along_m }, level, size, max_weight: 100 }
}

pub fn item_on(home: Name, width: Length = 100, weight: Weight = 10) -> Item {
  Item { description: "", size: Dimensions { width, height: 50, depth: 50 }, weight, home }
}

// One aisle, where shelves A, B, C and D are 10, 20, 30 and 40 m from the desk.
pub fn one_aisle(take items: List<(Name, Item)>) -> Layout {
  var shelves = Map<Name, Shelf>()
  shelves["A"] = shelf_at(0, 0, 10)
  shelves["B"] = shelf_at(1, 0, 20)
  shelves["C"] = shelf_at(2, 0, 30)
  shelves["D"] = shelf_at(3, 0, 40, :low)
  Layout.new(shelves, Map.of_pairs(items))
}

// Each shelf of `one_aisle` is filled by one item.
pub fn full_aisle() -> Layout {
  one_aisle([
    ("oil", item_on("A")),
    ("cup", item_on("B")),
    ("jam", item_on("C")),
    ("tea", item_on("D")),
  ])
}

pub fn swap_of(first: Name, from: Name, second: Name, to: Name) -> List<Step> {
  [Step { item: first, from, to }, Step { item: second, from: to, to: from }]
}

// The usual effort, with the desk at the front of the first aisle and a cross aisle at each end.
pub fn plain_site() -> Site {
  desk = Spot { across_m: 0, along_m: 0 }
  Site { map: AisleMap { aisles_m: Map(), cross_aisles_m: [0, 50], desk } }
}

// The sample is one day's orders, and a move has 10 days to repay its labor.
pub fn basis_of(take layout: Layout, take sample: List<Order>) -> Basis {
  orders_per_day = OrdersPerDay(sample.size)
  restrictions = restrictions_with(Map())
  Basis { site: plain_site(), layout, sample, orders_per_day, payback_days: 10, restrictions }
}

// It's day 0, and a rest is the usual 28 days.
pub fn restrictions_with(take declined: DeclinedShelves) -> Restrictions {
  Restrictions { today: day(0), rest_days: plain_site().rest_days, declined }
}

// A random warehouse: three aisles with 18 shelves of mixed limits, up to 24 items, some of them
// resting, and 60 orders that favor the items with low numbers.
pub fn random_basis(seed: Int) -> Basis {
  var rng = random.new(seed), shelves = Map<Name, Shelf>()
  for stop in 0..18 {
    shelf = shelf_at(stop, Meters(stop / 6 * 4), Meters(rng.below(50)), Level.all[rng.below(3)])
    shelves["S{stop}"] = Shelf { ..shelf, max_weight: Kilograms(rng.between(20, 60)) }
  }

  var items = Map<Name, Item>(), loads = Map<Name, Load>()
  for number in 0..24 {
    home = shelves.key_at(rng.below(18))
    var item = item_on(home, Centimeters(rng.between(20, 70)), Kilograms(rng.between(1, 30)))
    if rng.chance(0.2) { item.moved_on = day(-rng.below(40)) }
    edit load = loads.get_or_insert(home, Load {})
    if shelves[home].broken_limit(load, item) is none {
      load = load.plus(item)
      items["item {number}"] = item
    }
  }

  var sample = List<Order>()
  for _ in 0..60 {
    var order: Order = []
    for _ in 0..=rng.below(4) { order.push_unique("item {rng.below(1 + rng.below(24))}") }
    sample.push(order)
  }

  basis_of(Layout.new(shelves, items), sample)
}

// The same, with a third of its shelves cold and some closed, and with items of either zone or
// both, some of them pinned. Many are misplaced, and each has been declined for a few shelves.
pub fn random_zoned_basis(seed: Int) -> Basis {
  basis = random_basis(seed)
  var rng = random.stream(seed, 1), shelves = copy basis.layout.shelves
  for _, edit shelf in shelves {
    if rng.below(3) == 0 { shelf.zone = "cold" }
    shelf.is_closed = rng.chance(0.15)
  }

  var items = copy basis.layout.items
  for _, edit item in items {
    match rng.below(4) {
      0 => item.zones = ["cold"]
      1 => item.zones = ["general", "cold"]
      else => {}
    }

    item.is_pinned = rng.chance(0.15)
  }

  var declined: DeclinedShelves = Map()
  for name, _ in items {
    declined[name] = Set.of(List.filled_by(4, _ => copy shelves.key_at(rng.below(18))))
  }

  Basis { ..basis, layout: Layout.new(shelves, items), restrictions: restrictions_with(declined) }
}

// Every swap and every move to another shelf, whether or not it fits.
pub fn every_move(layout: Layout) -> List<List<Step>> {
  var moves = List<List<Step>>()
  for name, item in layout.items {
    for shelf, _ in layout.shelves {
      if shelf != item.home {
        moves.push([Step { item: name, from: item.home, to: shelf }])
      }
    }

    for other_name, other in layout.items {
      if name < other_name and item.home != other.home {
        moves.push(swap_of(name, item.home, other_name, other.home))
      }
    }
  }

  moves
}
