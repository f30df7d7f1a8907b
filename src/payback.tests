import ./fixtures { basis_of, day, item_on, one_aisle, swap_of }
import ./layout { Item }
import ./units { Name }

fn carry(item: Name, from: Name, to: Name) -> List<Step> { [Step { item, from, to }] }

// Moving tea from C to A saves 40 s a day, and takes 40 + 20 + 120 s.
fn far_tea(take tea: Item = item_on("C")) -> Basis {
  basis_of(one_aisle([("tea", tea)]), [["tea"]])
}

test "a move is chosen only if the period is long enough" {
  steps = carry("tea", "C", "A")
  expect Basis { ..far_tea(), payback_days: 5 }.choose([steps], 10)
    == [Choice { steps, labor: 180, saved_on_sample: 40 }]
  expect Basis { ..far_tea(), payback_days: 4 }.choose([steps], 10).is_empty()
}

test "breaking even is enough, but saving nothing never is" {
  expect far_tea().repays(18, 180) and not far_tea().repays(17.9999, 180)
  expect not far_tea().repays(0, 0) and not far_tea().repays(-1, 0)
  expect Basis { ..far_tea(), sample: [] }.choose([carry("tea", "C", "A")], 10).is_empty()
}

test "an item rests for 28 days, and longer if its move is dated in the future" {
  moved = each(-29, -28, -27, 0, 5000)
  basis = far_tea(Item { ..item_on("C"), moved_on: day(moved) })
  expect basis.choose([carry("tea", "C", "A")], 10).size == if moved <= -28 { 1 } else { 0 }
}

test "both halves of a swap need a shelf that suits and an item that isn't pinned" {
  layout = one_aisle([("tea", item_on("C")), ("jam", item_on("A"))])
  steps = swap_of("tea", "C", "jam", "A")
  step = steps[each(0, 1)]
  var shelves = copy layout.shelves, items = copy layout.items
  items[step.item].is_pinned = each(false, true)
  items[step.item].zones = if each(false, true) { ["general"] } else { ["dry", "cold"] }
  shelves[step.to].is_closed = each(false, true)
  shelves[step.to].zone = each("cold", "Cold")

  is_allowed = not items[step.item].is_pinned
    and items[step.item].zones.size == 2
    and not shelves[step.to].is_closed
    and shelves[step.to].zone == "cold"
  basis = basis_of(Layout.new(shelves, items), List.filled(9, ["tea"]))
  expect basis.choose([steps], 10).size == if is_allowed { 1 } else { 0 }
}

test "a swap is passed over if either item was declined for its new shelf" {
  layout = one_aisle([("tea", item_on("C")), ("jam", item_on("A"))])
  var basis = basis_of(layout, List.filled(9, ["tea"]))
  steps = swap_of("tea", "C", "jam", "A")
  step = steps[each(0, 1)]
  basis.restrictions.declined.get_or_insert(step.item, Set()).add("B")
  expect basis.choose([steps], 10).size == 1
  basis.restrictions.declined[step.item].add(step.to)
  expect basis.choose([steps], 10).is_empty()
}

test "a swap counts what the displaced item loses" {
  layout = one_aisle([("tea", item_on("C")), ("jam", item_on("A"))])
  basis = basis_of(layout, [["tea"], ["tea"], ["tea"], ["jam"], ["tea", "jam"]])
  expect basis.saving([], swap_of("tea", "C", "jam", "A")) == 3 * 40 - 40
}

test "a move that would overfill a shelf is passed over" {
  basis = basis_of(one_aisle([("tea", item_on("D")), ("jam", item_on("A"))]), [["tea"]])
  chosen = basis.choose([carry("tea", "D", "A"), carry("tea", "D", "B")], 10)
  expect chosen.map(choice => choice.steps) == [carry("tea", "D", "B")]
}

test "a move that names an item twice is passed over" {
  basis = Basis { ..far_tea(), payback_days: 100 }
  expect basis.choose([carry("tea", "C", "B") + carry("tea", "B", "A")], 10).is_empty()
}

test "two moves can't count on the same free room" {
  layout = one_aisle([("tea", item_on("C")), ("jam", item_on("D"))])
  basis = basis_of(layout, [["tea"], ["jam"]])
  expect basis.choose([carry("tea", "C", "A"), carry("jam", "D", "A")], 10).size == 1
  expect basis.choose([carry("tea", "C", "A"), carry("jam", "D", "B")], 10).size == 2
  expect basis.choose([carry("tea", "C", "A"), carry("jam", "D", "B")], 1).size == 1
}

test "a move that only pays after another is left for a later night" {
  layout = one_aisle([("tea", item_on("C")), ("jam", item_on("D"))])
  basis = basis_of(layout, List.filled(9, ["tea", "jam"]))
  expect basis.choose([carry("jam", "D", "B"), carry("tea", "C", "A")], 10).size == 1
}

test "companions aren't each sent to where the other was" {
  var shelves = Map<Name, layout.Shelf>()
  shelves["A1"] = fixtures.shelf_at(0, 10, 20)
  shelves["A2"] = fixtures.shelf_at(1, 10, 20)
  shelves["B1"] = fixtures.shelf_at(2, 12, 20)
  shelves["B2"] = fixtures.shelf_at(3, 12, 20)
  items: List<(Name, Item)> = [("tea", item_on("A1")), ("jam", item_on("B1"))]
  basis = basis_of(Layout.new(shelves, Map.of_pairs(items)), List.filled(9, ["tea", "jam"]))
  tea_to_jam = carry("tea", "A1", "B2")
  jam_to_tea = carry("jam", "B1", "A2")
  expect basis.choose([tea_to_jam], 10).size == 1 and basis.choose([jam_to_tea], 10).size == 1
  expect basis.choose([jam_to_tea, tea_to_jam], 10).size == 1
}
