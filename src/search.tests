import ./fixtures {
  basis_of, every_move, full_aisle, item_on, one_aisle, random_basis, shelf_at, swap_of,
}
import ./layout { Layout }

fn search(basis: Basis) -> List<List<Step>> {
  var memory = Memory {}
  memory.pass_days(1, 28)
  memory.add(basis.sample)
  candidates(basis, memory)
}

test "a popular item swaps with one near the desk that nobody wants" {
  expect search(basis_of(full_aisle(), List.filled(5, ["tea"])))[0]
    == swap_of("tea", "D", "oil", "A")
}

test "a handful of orders isn't a reason to move" {
  expect search(basis_of(full_aisle(), List.filled(4, ["tea"]))).is_empty()
  expect search(basis_of(full_aisle(), [])).is_empty()
}

// Nine orders for a torch and a battery. The torch is resting, and has free room beside it.
fn torch_and_battery() -> Basis {
  var shelves = Map<Name, Shelf>()
  shelves["near"] = shelf_at(0, 4, 20)
  shelves["beside"] = shelf_at(1, 20, 20)
  shelves["far"] = shelf_at(2, 20, 20)
  torch = Item { ..item_on("far"), moved_on: fixtures.day(0) }
  items: List<(Name, Item)> = [("battery", item_on("near")), ("torch", torch)]
  basis_of(Layout.new(shelves, Map.of_pairs(items)), List.filled(9, ["torch", "battery"]))
}

test "an item joins its companion, even though that's farther from the desk" {
  expect search(torch_and_battery())[0] == [Step { item: "battery", from: "near", to: "beside" }]
}

test "an item joins a new companion, even though it has many steady ones" {
  basis = torch_and_battery()
  var memory = Memory {}
  for day in 0..60 {
    memory.pass_days(1, 28)
    memory.add(List.filled_by(24, number => ["battery", "toy {number}"]))
    if day >= 30 { memory.add(basis.sample) }
  }

  expect candidates(basis, memory).has([Step { item: "battery", from: "near", to: "beside" }])
}

test "an item joins a companion that's pinned, but not on the room that it takes up" {
  var basis = torch_and_battery(), items = copy basis.layout.items
  items["torch"] = Item { ..item_on("far"), is_pinned: true }
  basis.layout = Layout.new(copy basis.layout.shelves, items)
  found = search(basis)
  expect not found.is_empty()
  expect found.all(steps => steps == [Step { item: "battery", from: "near", to: "beside" }])
}

type Obstacle = closed | other_zone | pinned | partner_of_other_zone | declined | partner_declined

// Tea is far away, and 100 shelves are nearer the desk than the only one that it may go to.
fn crowded_aisle(obstacle: Obstacle) -> Basis {
  var shelves = Map<Name, Shelf>(), items = Map<Name, Item>()
  var declined = Map<Name, Set<Name>>()
  for stop in 0..100 {
    var shelf = shelf_at(stop, 0, 1)
    match obstacle {
      :closed => shelf.is_closed = true
      :other_zone => shelf.zone = "cold"
      :pinned => items["item {stop}"] = Item { ..item_on("S{stop}"), is_pinned: true }
      :partner_of_other_zone => items["item {stop}"] = Item {
        ..item_on("S{stop}"),
        zones: ["cold"],
      }
      :declined => declined.get_or_insert("tea", Set()).add("S{stop}")
      :partner_declined => {
        items["item {stop}"] = item_on("S{stop}")
        declined.get_or_insert("item {stop}", Set()).add("far")
      }
    }

    shelves["S{stop}"] = shelf
  }

  shelves["allowed"] = shelf_at(100, 0, 20)
  shelves["far"] = shelf_at(101, 0, 50)
  items["tea"] = item_on("far")
  var basis = basis_of(Layout.new(shelves, items), List.filled(9, ["tea"]))
  basis.restrictions.declined = declined
  basis
}

test "an allowed place is found, however many better ones are forbidden or declined" {
  expect search(crowded_aisle(each(Obstacle.all)))
    == [[Step { item: "tea", from: "far", to: "allowed" }]]
}

test "a partner that may not move doesn't hide one on the same shelf that may" {
  light = item_on("A", 50, 1)
  stuck = if each(true, false) {
    Item { ..light, is_pinned: true }
  } else {
    Item { ..light, zones: ["cold"] }
  }

  layout = one_aisle([("oil", stuck), ("jam", item_on("A", 50)), ("tea", item_on("D", 50))])
  expect search(basis_of(layout, List.filled(9, ["tea"])))[0] == swap_of("tea", "D", "jam", "A")
}

fn profit_of(basis: Basis, moves: [List<Step>]) -> F64 {
  basis.choose(moves, 10).sum(choice => {
    F64(basis.daily(choice.saved_on_sample) * basis.payback_days - choice.labor)
  })
}

test "the search gains nearly as much as trying every move does" {
  is_zoned = each(false, true)
  var searched = 0.0, exhaustive = 0.0
  for seed in 0..20 {
    basis = if is_zoned { fixtures.random_zoned_basis(seed) } else { random_basis(seed) }
    ranked = every_move(basis.layout).sorted_by(steps => -profit_of(basis, [steps]))
    searched += profit_of(basis, search(basis))
    exhaustive += profit_of(basis, ranked)
  }

  expect exhaustive > 0.0 and searched >= 0.9 * exhaustive
}

test "whichever of the chosen moves are made, every shelf keeps its limits" {
  basis = random_basis(each(0..20))
  chosen = basis.choose(search(basis), 10)
  expect chosen.size > 0
  for made in 0..(1 << chosen.size) {
    var layout = copy basis.layout
    for at, choice in reverse chosen {
      if (made >> at) & 1 == 1 { layout = layout.after(choice.steps, fixtures.day(0)) }
    }
  }
}

test "the longest walks, the slowest pace and the longest period don't overflow" {
  var shelves = Map<Name, Shelf>()
  shelves["near"] = shelf_at(0, 0, 0)
  shelves["far"] = shelf_at(1, 10_000, 10_000)
  var basis = basis_of(
    Layout.new(shelves, Map.of_pairs([("tea", item_on("far"))])),
    List.filled(9000, ["tea"]),
  )
  basis.site.effort.walk_seconds_per_m = 100
  basis.payback_days = 36_500
  expect basis.choose(search(basis), 10).size == 1
}
