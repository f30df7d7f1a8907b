import ./fixtures { basis_of, day, item_on, one_aisle, swap_of }
import ./layout { Item }

fn plan_of(moves: [List<Step>]) -> Plan {
  tea = Item { ..item_on("D"), description: "Green tea" }
  layout = one_aisle([("oil", item_on("A")), ("jam", item_on("C")), ("tea", tea)])
  basis = basis_of(layout, [["tea"], ["tea"], ["tea"], ["jam"]])
  choices = basis.choose(moves, 10)
  Plan { date: day(0), basis, choices, numbers: List.filled_by(choices.size, at => at + 7) }
}

test "a sheet says what to carry where, and what that's worth" {
  plan = plan_of([swap_of("tea", "D", "oil", "A"), [Step { item: "jam", from: "C", to: "B" }]])
  expect Sheet.new(plan).render(:plain) == """
    Shelf moves for 2027-03-01

    #7  D ↔ A
      Take tea (Green tea) from D to A
      Take oil from A to D
      Saves 3 min/day. Takes 7 min, repaid in 3 days.

    #8  C → B
      Take jam from C to B
      Saves 20 sec/day. Takes 3 min, repaid in 8 days.

    In all, 10 min of work saves 3 min a day.
    Based on a sample of 4 orders, and 4 orders a day.
    Throw away any older list.

    """
}

test "in large type, the shelves and the saving are drawn large" {
  lines = Sheet.new(plan_of([swap_of("tea", "D", "oil", "A")]))
    .render(:large)
    .lines()
    .map(line => "{line}")
  expect lines[2..5] == large_type.draw("#7  D ↔ A")
  expect lines[5..8] == large_type.draw("Saves 3 min/day")
  expect lines[8] == "  Take tea (Green tea) from D to A"
}

test "a page shows an item's description as text" {
  var plan = plan_of([swap_of("tea", "D", "oil", "A")])
  plan.basis.layout =
    one_aisle([("oil", item_on("A")), ("tea", Item { ..item_on("D"), description: "<b> & co" })])
  page = Sheet.new(plan).render(:html)
  expect page.contains("<h2>#7  D ↔ A</h2><p>Take tea (&lt;b&gt; &amp; co) from D to A</p>")
}

test "every format counts the misplaced items, just before its last line" {
  var plan = plan_of([swap_of("tea", "D", "oil", "A")][..each(0, 1)])
  cold = Item { ..item_on("D"), zones: ["cold"] }
  plan.basis.layout = one_aisle([("oil", item_on("A")), ("tea", cold)])
  format = each(Format.all)
  gap = if format == :html { "</p><p>" } else { "\n" }
  count = "Misplaced items: 1 (see shelf-moves misplaced)."
  expect Sheet.new(plan)
    .render(format)
    .contains("a day.{gap}{count}{gap}Throw away any older list or suggestions.")
}

test "an empty list says so" {
  expect Sheet.new(plan_of([])).closing[0]
    == "No move was found that repays its labor within 10 days."
}

expect duration(119.9, :down) == "119 sec" and duration(179.9999, :down) == "2 min"
expect duration(120, :up) == "2 min" and duration(120.0001, :up) == "3 min"
