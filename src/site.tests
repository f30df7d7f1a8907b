import ./fixtures { item_on, one_aisle, plain_site, shelf_at, swap_of }

fn stocked() -> Layout {
  one_aisle([("tea", item_on("A")), ("jam", item_on("C")), ("oil", item_on("D", weight: 60))])
}

test "an order takes its round trip, and a bend for a low shelf" {
  expect plain_site().pick_time(stocked(), [], ["tea"]) == 20
  expect plain_site().pick_time(stocked(), [], ["jam", "oil", "tea"]) == 80 + 4
}

test "shelves are visited in pick-list order, whatever the order of the lines" {
  var shelves = Map<Name, Shelf>()
  shelves["A"] = shelf_at(0, 0, 45)
  shelves["B"] = shelf_at(1, 4, 45, :high)
  shelves["C"] = shelf_at(2, 4, 5)
  items: List<(Name, Item)> = [("tea", item_on("A")), ("jam", item_on("B")), ("oil", item_on("C"))]
  layout = Layout.new(shelves, Map.of_pairs(items))
  expect plain_site().pick_time(layout, [], ["tea", "oil", "jam"]) == 45 + 14 + 3 + 40 + 9
}

test "an order is timed as if the steps had been made" {
  expect plain_site().pick_time(stocked(), swap_of("tea", "A", "oil", "D"), ["oil"]) == 20
}

test "a retired item takes no time" {
  expect plain_site().pick_time(stocked(), [], ["gone"]) == 0
  expect plain_site().pick_time(stocked(), [], ["gone", "tea"]) == 20
}

test "a swap's labor counts each cartload, the handling and the labels" {
  trip = 2 * 30 + 4
  tea = 1 * trip + 10 * 2 + 120
  oil = 3 * trip + 60 * 2 + 120
  expect plain_site().labor(stocked(), swap_of("tea", "A", "oil", "D")) == Seconds(tea + oil)
}

test "weightless stock still takes a trip" {
  layout = one_aisle([("air", item_on("A", weight: 0))])
  expect plain_site().labor(layout, [Step { item: "air", from: "A", to: "B" }]) == 20 + 120
}

test "each of the effort's settings counts" {
  effort = Effort {
    walk_seconds_per_m: 1.25,
    bend_seconds: 7,
    stretch_seconds: 11,
    relabel_seconds: 45,
    handle_seconds_per_kg: 0.5,
    cart_kg: 30,
  }

  site = Site { ..plain_site(), effort }
  expect site.pick_time(stocked(), [], ["oil"]) == 100 + 7 and site.reach_time(:high) == 11
  expect site.labor(stocked(), [Step { item: "oil", from: "D", to: "B" }]) == 2 * (50 + 7) + 30 + 45
}
