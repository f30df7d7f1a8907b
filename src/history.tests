import ./fixtures { day, item_on, one_aisle, plain_site }

fn line(number: Int, order: Name, item: Name) -> OrderLine {
  OrderLine { date: day(number), order, item }
}

fn History.feed(edit self, lines: [OrderLine]) -> Intake {
  @learn(lines, one_aisle([("tea", item_on("A")), ("jam", item_on("B"))]), plain_site())
}

test "an order's lines are gathered wherever they are, and an item is picked once" {
  var history = History {}
  lines = [line(0, "1", "tea"), line(0, "2", "tea"), line(0, "1", "jam"), line(0, "1", "tea")]
  expect history.feed(lines) == Intake { new_orders: 2 }
  expect history.sample.orders().sorted() == [["tea"], ["tea", "jam"]]
}

test "unknown items are named and left out" {
  var history = History {}
  intake = history.feed([line(0, "1", "tea"), line(0, "1", "gift"), line(0, "2", "gift")])
  expect intake.new_orders == 1 and intake.unknown_items.keys() == ["gift"]
  expect history.sample.orders() == [["tea"]]
}

test "the rest of the last day can come later, but not an earlier day" {
  var history = History {}
  _ = history.feed([line(1, "1", "tea")])
  expect history.feed([line(0, "9", "tea"), line(1, "1", "tea"), line(1, "2", "jam")])
    == Intake { new_orders: 1, old_lines: 2 }
  expect history.memory.per_day(history.memory.orders) == 2.0
}

test "unsorted days in one file are learned as they would be night by night" {
  var at_once = History {}, nightly = History {}
  lines = [line(5, "1", "tea"), line(0, "1", "jam"), line(2, "1", "tea")]
  _ = at_once.feed(lines)
  for at in [1, 2, 0] { _ = nightly.feed([lines[at]]) }
  expect at_once == nightly
}

type Few = Int where 0 <= it <= 3

test "no order counts twice" (drawn: List<(Few, Few, Few)>, again_from: Few) {
  items: List<Name> = ["tea", "jam", "tea", "gift"]
  lines = drawn.map(((number, order, item)) => line(number, "order {order}", items[item]))
  var history = History {}
  _ = history.feed(lines)
  before = copy history
  expect history.feed(lines.filter(each_line => each_line.date >= day(again_from))).new_orders == 0
  expect history == before
}
