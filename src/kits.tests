import random
import ./fixtures { basis_of, item_on, shelf_at, swap_of }
import ./layout { Layout }
import ./units { Meters }

type KitSize = Int where 2 <= it <= 100
type Few = Int where 0 <= it <= 3

// Bolt belongs to one or more kits, whose other parts fill an aisle but for one shelf.
data Stray {
  parts: KitSize,
  more_kits: Few,
  is_gap_last: Bool,
  is_gap_taken: Bool,  // By an item that nobody orders, so that it takes a swap.
  missing_lines: Few,  // From each order.
  single_orders: Few,  // Of each part, by itself.
  other_lines: Few,    // In each order, for goods from the next aisle.
  has_stock_count: Bool,
  more_nights: Few,
}

fn Stray.gap(self, seed: Int) -> Size {
  if @is_gap_last { @parts } else { 1 + seed.floor_mod(@parts) }
}

fn Stray.basis(self, seed: Int) -> Basis {
  var rng = random.new(seed), shelves = Map<Name, Shelf>(), items = Map<Name, Item>()
  shelves["astray"] = shelf_at(0, 0, 30)
  items["bolt"] = item_on("astray")
  var kits: List<Order> = List.filled(1 + @more_kits, [])
  gap = @gap(seed)
  for stop in 1..=@parts {
    shelves["S{stop}"] = shelf_at(stop, 20, Meters(stop))
    if stop != gap or @is_gap_taken { items["item {stop}"] = item_on("S{stop}") }
    if stop != gap { kits[stop % kits.size].push("item {stop}") }
  }

  for stop in 101..=400 {
    shelves["S{stop}"] = shelf_at(stop, 24, 1)
    items["item {stop}"] = Item { ..item_on("S{stop}"), is_pinned: true }
  }

  var sample: List<Order> = if @has_stock_count { [items.keys()] } else { [] }
  for kit in kits {
    for _ in 0..10 {
      var order = kit + ["bolt"]
      if rng.chance(0.5) { rng.shuffle(edit order) }
      for _ in 0..min(@missing_lines, order.size / 10) { order.swap_remove(rng.below(order.size)) }
      for _ in 0..min(@other_lines, order.size / 10) {
        order.push_unique("item {101 + rng.below(300)}")
      }

      sample.push(order)
    }

    for part in kit + ["bolt"] { sample.append(List.filled(@single_orders, [part])) }
  }

  var basis = basis_of(Layout.new(shelves, items), sample)
  basis.site.map.cross_aisles_m = [0]
  basis
}

test "for a stray part of any kit, the search gains nearly as much as taking it to the gap" (
  stray: Stray,
  seed: Int,
) {
  set_time_limit(120s)
  basis = stray.basis(seed)
  var memory = Memory {}
  for _ in 0..=stray.more_nights {
    memory.pass_days(1, 28)
    memory.add(basis.sample)
  }

  gap = "S{stray.gap(seed)}"
  steps = if stray.is_gap_taken {
    swap_of("bolt", "astray", "item {stray.gap(seed)}", gap)
  } else {
    [Step { item: "bolt", from: "astray", to: gap }]
  }

  expect profit_of(basis, candidates(basis, memory).first_items(1))
    >= 0.9 * profit_of(basis, [steps])
}
