import random
import ./fixtures { day, item_on, plain_site, shelf_at, swap_of }
import ./payback { Basis }

// The items start on X, which is closed, 10 m down the first aisle, and as large as they need.
fn terms_with(others: List<(Name, Shelf)>, take items: List<(Name, Item)>) -> Terms {
  var closed = Shelf { ..shelf_at(0, 0, 10), max_weight: 1000, is_closed: true }
  closed.size.width = 1000
  var shelves: Map<Name, Shelf> = Map.of_pairs([("X", closed)])
  for (name, shelf) in others { shelves[name] = Shelf { ..shelf, stop: shelves.size } }
  layout = Layout.new(shelves, Map.of_pairs(items))
  Terms { site: plain_site(), layout, restrictions: fixtures.restrictions_with(Map()) }
}

// A, B and C are 10, 20 and 30 m from X.
fn three_shelves() -> List<(Name, Shelf)> {
  [("A", shelf_at(0, 0, 20)), ("B", shelf_at(0, 0, 30)), ("C", shelf_at(0, 0, 40))]
}

// Returns each row's shelf, or a dash if it has none.
fn Terms.cells(self) -> Text { @suggestions().map(row => row.move_to else "-").join(" ") }

test "nearness is the walk round by a cross aisle, and not the straight line" {
  shelves: List<(Name, Shelf)> = [("behind", shelf_at(0, 1, 10)), ("along", shelf_at(0, 0, 30.99))]
  expect terms_with(shelves, [("tea", item_on("X")), ("jam", item_on("X"))]).cells()
    == "along behind"
}

test "of equally near shelves the first is taken, whatever its level" {
  first = shelf_at(0, 0, 15, each(layout.Level.all))
  shelves: List<(Name, Shelf)> = [("B", first), ("A", shelf_at(0, 0, 5))]
  expect terms_with(shelves, [("tea", item_on("X"))]).cells() == "B"
}

test "rows share a shelf up to its limits, and no further" {
  tea = item_on("X", 60, 70)
  for (jam, cells) in [
    (item_on("X", 40, 30), "A A"),
    (item_on("X", 40.1, 30), "A B"),
    (item_on("X", 40, 30.001), "A B"),
  ] {
    expect terms_with(three_shelves(), [("tea", tea), ("jam", jam)]).cells() == cells
  }
}

test "a pinned item takes no room, and the last row gets none if it runs out" {
  safe = Item { ..item_on("X"), is_pinned: true }
  items: List<(Name, Item)> = [("safe", safe), ("tea", item_on("X")), ("jam", item_on("X"))]
  expect terms_with([("A", shelf_at(0, 0, 20))], items).cells() == "- A -"
}

test "the room that a misplaced item would leave isn't offered" {
  milk = Item { ..item_on("A"), zones: ["cold"] }
  var shelves = three_shelves()
  shelves[1].1.zone = "cold"
  expect terms_with(shelves, [("milk", milk), ("tea", item_on("X"))]).cells() == "B C"
}

test "a resting item is offered nothing and takes no room" {
  for (moved, cells) in [(-28, "A B"), (-27, "- A"), (0, "- A"), (9999, "- A")] {
    tea = Item { ..item_on("X"), moved_on: day(moved) }
    expect terms_with(three_shelves(), [("tea", tea), ("jam", item_on("X"))]).cells() == cells
  }
}

test "an item that's on the list is offered nothing, and takes only the room that's held for it" {
  var terms = terms_with(three_shelves(), [("tea", item_on("X")), ("jam", item_on("X"))])
  terms.last_list = [Proposal { steps: [Step { item: "tea", from: "X", to: "A" }] }]
  expect terms.cells() == "- B"
}

test "a shelf that was declined for one item is offered to the next" {
  var terms = terms_with(three_shelves(), [("tea", item_on("X")), ("jam", item_on("X"))])
  terms.restrictions.declined["tea"] = Set.of(["A"])
  expect terms.cells() == "B A"
}

test "a listed move keeps its room, and frees none" {
  items: List<(Name, Item)> = [("tea", item_on("X")), ("oil", item_on("A"))]
  var terms = terms_with(three_shelves(), items)
  terms.last_list = [Proposal { steps: [Step { item: "oil", from: "A", to: "B" }] }]
  expect terms.cells() == "C"
}

test "a listed swap keeps only what it adds to each shelf" {
  // It adds 20 cm to A, which then has 50 free, and 30 kg to B, which then has 60 free.
  for (tea, cell) in [
    (item_on("X", 50, 60), "A"),
    (item_on("X", 50, 60.001), "C"),
    (item_on("X", 50.1, 60), "C"),
  ] {
    oil = item_on("A", 30, 40)
    var terms = terms_with(three_shelves(), [("tea", tea), ("oil", oil), ("jam", item_on("B", 50))])
    terms.last_list = [Proposal { steps: swap_of("oil", "A", "jam", "B") }]
    expect terms.cells() == cell
  }
}

test "a swap that's half reported keeps room for the other half" {
  items: List<(Name, Item)> = [
    ("tea", item_on("X", 60)),
    ("oil", item_on("B", 50)),
    ("jam", item_on("B", 50)),
  ]
  var terms = terms_with(three_shelves(), items)
  terms.last_list = [Proposal { steps: swap_of("oil", "A", "jam", "B") }]
  expect terms.cells() == "C"
}

test "the room that's held for an item counts once, and the rest can be shared" {
  items: List<(Name, Item)> = [
    ("rug", item_on("X", 60)),
    ("tea", item_on("X", 60)),
    ("jam", item_on("X", 40)),
  ]
  var terms = terms_with(three_shelves(), items)
  terms.last_list = [Proposal { steps: [Step { item: "tea", from: "X", to: "A" }] }]
  expect terms.cells() == "B - A"
}

test "no room is held for an item that has gone, or on a shelf that has" {
  var terms = terms_with(three_shelves(), [("tea", item_on("X")), ("oil", item_on("C"))])
  step = each(
    Step { item: "retired", from: "B", to: "A" },
    Step { item: "oil", from: "B", to: "A" },
    Step { item: "oil", from: "C", to: "removed" },
  )
  terms.last_list = [Proposal { steps: [step] }]
  expect terms.cells() == "A"
}

// Up to four moves and swaps that fit, no two of which touch the same shelf.
fn random_list(layout: Layout, seed: Int) -> List<List<Step>> {
  var rng = random.stream(seed, 2), moves = fixtures.every_move(layout)
  rng.shuffle(edit moves)
  var listed = List<List<Step>>(), touched = Set<Name>()
  for steps in moves {
    shelves = [steps[0].from, steps[0].to]
    if listed.size < 4 and not shelves.any(name => touched.has(name)) and layout.can_make(steps) {
      listed.push(steps)
      touched.extend(shelves)
    }
  }

  listed
}

// Tries every mixture of the moves that touch the shelf, and weighs and measures what's then on it.
fn always_bears(layout: Layout, name: Name, moves: [List<Step>]) -> Bool {
  shelf = layout.shelves[name]
  touching = moves.filter(steps => steps.any(step => step.from == name or step.to == name))
  for mixture in 0..1 << touching.size {
    var items = copy layout.items
    for at, steps in touching {
      if (mixture >> at) % 2 == 0 { continue }
      for step in steps { items[step.item].home = step.to }
    }

    there = items.values().filter(item => item.home == name)
    if there.sum(item => item.size.width) > shelf.size.width
        or there.sum(item => item.weight) > shelf.max_weight
        or there.any(item => item.size.height > shelf.size.height)
        or there.any(item => item.size.depth > shelf.size.depth) {
      return false
    }
  }

  true
}

fn slow_suggestions(terms: Terms) -> List<Suggestion> {
  layout = terms.layout
  asked = terms.last_list.filter(move => move.declined_until is none).flat_map(move => move.steps)
  var moves = terms.last_list.map(move => move.steps), rows = List<Suggestion>()
  for misplaced in layout.misplaced() {
    (mover, from) = (misplaced.item, misplaced.shelf)
    item = layout.items[mover]
    has_rested = (item.moved_on else day(-28)) <= day(-28)
    offers = layout.shelves.keys().filter(to => {
      not item.is_pinned
        and has_rested
        and not asked.any(step => step.item == mover)
        and not layout.shelves[to].is_closed
        and item.zones.has(layout.shelves[to].zone)
        and not terms.restrictions.declined[mover].has(to)
        and always_bears(layout, to, moves + [[Step { item: mover, from, to }]])
    })

    move_to = offers.min_by(to => {
      shelf = layout.shelves[to]
      (terms.site.map.distance(layout.shelves[from].spot, shelf.spot), shelf.stop)
    })

    if move_to is some(to) { moves.push([Step { item: mover, from, to }]) }
    rows.push(Suggestion { misplaced, move_to })
  }

  rows
}

test "each row has the nearest shelf that no mixture of moves can overfill" (seed: Int) {
  Basis { site, layout, restrictions, .. } = fixtures.random_zoned_basis(seed)
  last_list = random_list(layout, seed).map(steps => Proposal { steps })
  var terms = Terms { site, layout, restrictions, last_list }

  // The first move has been declined.
  if edit terms.last_list.first() is some(move) {
    move.declined_until = day(1)
    for step in move.steps { terms.restrictions.declined[step.item].add(step.to) }
  }

  expect terms.suggestions() == slow_suggestions(terms)
}
