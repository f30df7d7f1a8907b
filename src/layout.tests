import ./fixtures { day, item_on, one_aisle, swap_of }

test "a shelf can be filled exactly to its limits, and no further" {
  tea = item_on("A", 60, 70)
  expect one_aisle([("tea", tea), ("jam", item_on("A", 40, 30))]).items.size == 2
  expect one_aisle([("tea", tea), ("jam", item_on("A", 40.1, 30))]) fails Misfit.over_limit(
    "jam",
    "A",
    :width,
  )
  expect one_aisle([("tea", tea), ("jam", item_on("A", 40, 30.001))]) fails Misfit.over_limit(
    "jam",
    "A",
    :weight,
  )
}

test "an item has to be low and shallow enough, on a shelf that exists" {
  tall = Item { ..item_on("A"), size: Dimensions { width: 1, height: 50.1, depth: 1 } }
  deep = Item { ..item_on("A"), size: Dimensions { width: 1, height: 1, depth: 50.1 } }
  expect one_aisle([("mop", tall)]) fails Misfit.over_limit("mop", "A", :height)
  expect one_aisle([("rug", deep)]) fails Misfit.over_limit("rug", "A", :depth)
  expect one_aisle([("tea", item_on("Z"))]) fails Misfit.unknown_shelf("tea", "Z")
}

test "two items on full shelves can swap, but neither can move alone" {
  before = one_aisle([("tea", item_on("A")), ("jam", item_on("B"))])
  steps = swap_of("tea", "A", "jam", "B")
  swapped = before.after(steps, day(0))
  expect swapped.items["tea"] == Item { ..item_on("B"), moved_on: day(0) }
  expect swapped.items["jam"] == Item { ..item_on("A"), moved_on: day(0) }
  expect before.after(steps[..1], day(0)) fails Misfit.over_limit("jam", "B", :width)
}

test "a move can be made just if the layout after it is accepted" {
  before = fixtures.random_basis(each(0..5)).layout
  for steps in fixtures.every_move(before) {
    after: Layout? = before.after(steps, day(0)) catch _ { none }
    expect before.can_make(steps) == (after is not none)
  }
}

test "a step has to start where its item is" {
  before = one_aisle([("tea", item_on("A"))])
  step = Step { item: "tea", from: "B", to: "C" }
  expect before.after([step], day(0)) fails Misfit.elsewhere(step, "A")
  expect before.after([Step { ..step, item: "jam" }], day(0)) fails Misfit.unknown_item("jam")
}

test "a saved layout that breaks a limit isn't loaded" {
  var saved = one_aisle([("tea", item_on("A")), ("jam", item_on("B"))]).stand_in()
  expect Layout.from_stand_in(saved) is not none
  saved.items["jam"].home = each("A", "Z")
  expect Layout.from_stand_in(saved) is none
}
