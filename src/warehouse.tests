import ./fixtures { day, full_aisle, item_on, one_aisle, plain_site, swap_of }
import ./layout { Misfit }
import ./proposals { AlreadyMade }

fn new_house() -> Warehouse { Warehouse.new(plain_site(), full_aisle()) }

// Sells 20 of an item, and returns that night's list.
fn Warehouse.night(edit self, number: Int, item: Name, count: Size = 20) -> Plan {
  date = day(number)
  _ = @learn(List.filled_by(count, at => OrderLine { date, order: "order {at}", item }))
  @propose(date, 30, 10)
}

fn Warehouse.home_of(self, item: Name) -> Name { @layout.items[item].home }

test "a move is listed under one number until it's confirmed, and then made once" {
  var house = new_house()
  plan = house.night(0, "tea")
  expect plan.numbers == [1] and plan.choices[0].steps == swap_of("tea", "D", "oil", "A")
  expect house.night(1, "tea").numbers == [1] and house.layout == full_aisle()

  expect house.confirm(1, day(2))
  expect not house.confirm(1, day(3))
  expect house.home_of("tea") == "A" and house.home_of("oil") == "D"
  expect house.layout.items["oil"].moved_on == day(2)
  expect house.night(3, "tea").numbers.is_empty()
}

test "both items of a swap rest from the day that it's confirmed" {
  var house = new_house()
  _ = house.night(0, "tea")
  _ = house.confirm(1, day(1))
  expect house.night(28, "oil", 500).numbers.is_empty()
  expect house.night(29, "oil", 500).numbers == [2]
}

test "a number that was never listed is refused" {
  var house = new_house()
  _ = house.night(0, "tea")
  expect house.confirm(each(Int.min_value(), 0, 2), day(1)) fails UnknownMove {}
}

test "an old move can't be confirmed once its items have gone elsewhere" {
  var house = new_house()
  _ = house.night(0, "tea")
  _ = house.record_moves(Map.of_pairs([("tea", "B"), ("cup", "D")]), day(1))
  expect house.confirm(1, day(2)) fails Misfit.elsewhere(
    Step { item: "tea", from: "D", to: "A" },
    "B",
  )
}

test "a move that's reported both by hand and by number is made once" {
  var house = new_house()
  _ = house.night(0, "tea")
  homes: Map<Name, Name> = Map.of_pairs([("tea", "A"), ("oil", "D")])
  expect house.record_moves(homes, day(1)).size == 2
  expect house.record_moves(homes, day(2)).is_empty() and not house.confirm(1, day(2))
  expect house.home_of("tea") == "A" and house.layout.items["tea"].moved_on == day(1)
}

test "a report is accepted just when it leaves every shelf within its limits" {
  var house = new_house(), homes = Map<Name, Name>()
  for item in house.layout.items.keys() { homes[item] = house.layout.shelves.key_at(each(0..4)) }

  // Each item fills a shelf.
  if Set.of(homes.values()).size == 4 {
    _ = house.record_moves(homes, day(0))
    expect homes.all((item, home) => house.home_of(item) == home)
  } else {
    expect house.record_moves(homes, day(0)) fails Misfit.over_limit(_, _, :width)
  }
}

test "restocking adds, resizes and retires items, but moves none" {
  var house = new_house()
  _ = house.night(0, "tea")
  listed: Map<Name, Item> = Map.of_pairs([("tea", item_on("B", 50)), ("soap", item_on("A"))])
  house.restock(plain_site(), house.layout.shelves, listed)
  expect house.layout == one_aisle([("tea", item_on("D", 50)), ("soap", item_on("A"))])
  expect house.confirm(1, day(1)) fails Misfit.unknown_item("oil")
}

test "an item can move again on the day of its last move, but not before it" {
  var house = new_house()
  _ = house.night(0, "tea")
  _ = house.record_moves(Map.of_pairs([("oil", "B"), ("cup", "A")]), day(5))
  back: Map<Name, Name> = Map.of_pairs([("oil", "A"), ("cup", "B")])
  expect house.record_moves(back, day(4)) fails TooEarly.moved("oil", day(5))
  expect house.record_moves(back, day(5)).size == 2
  expect house.confirm(1, day(4)) fails TooEarly.moved("oil", day(5))
  expect house.confirm(1, day(5))
}

test "a move can be confirmed on the day of its latest list, but not before it" {
  var house = new_house()
  _ = house.night(0, "tea")
  for number in [9, 4] { expect house.propose(day(number), 30, 10).numbers == [1] }
  expect house.confirm(1, day(each(-9999, 0, 8))) fails TooEarly.listed(day(9))
  expect house.confirm(1, day(9))

  // A night that's run again changes nothing, so its date doesn't matter.
  expect not house.confirm(1, day(0))
}

test "a move that was reported by hand and then undone isn't made again by its number" {
  var house = new_house()
  _ = house.night(0, "tea")
  _ = house.record_moves(Map.of_pairs([("tea", "A"), ("oil", "D")]), day(1))
  _ = house.record_moves(Map.of_pairs([("tea", "D"), ("oil", "A")]), day(1))
  expect not house.confirm(1, day(1)) and house.home_of("tea") == "D"
  expect house.propose(day(29), 30, 10).numbers == [2]
}

// Returns the moves on a list of this day.
fn Warehouse.moves_on(edit self, number: Int) -> List<List<Step>> {
  @propose(day(number), 30, 10).choices.map(choice => choice.steps)
}

fn Warehouse.set_rest(edit self, rest_days: Days) {
  @restock(Site { ..plain_site(), rest_days }, @layout.shelves, @layout.items)
}

test "a declined move gives way to the next best, and returns on its date under its old number" {
  var house = new_house()
  _ = house.night(0, "tea")
  expect house.decline(1, day(2)) == day(30) and house.layout == full_aisle()
  expect house.propose(day(30), 30, 10).numbers == [1]
  expect house.moves_on(each(-5, 2, 29)) == [swap_of("tea", "D", "cup", "B")]
}

test "a declined item isn't sent to that shelf with another partner" {
  var house = new_house()
  _ = house.night(0, "tea")
  _ = house.decline(1, day(0))
  _ = house.record_moves(Map.of_pairs([("oil", "B"), ("cup", "A")]), day(-99))

  // Tea may not go to A, and oil, which is on B now, may not go to D.
  expect house.moves_on(27) == [swap_of("tea", "D", "jam", "C")]
  expect house.moves_on(28) == [swap_of("tea", "D", "cup", "A")]
}

test "declining again keeps the later date, whatever setup does to the rest" {
  var house = new_house()
  _ = house.night(0, "tea")
  expect house.decline(1, day(5)) == day(33) and house.decline(1, day(0)) == day(33)
  expect house.decline(1, day(6)) == day(34)
  house.set_rest(1)
  expect house.decline(1, day(7)) == day(34) and house.propose(day(33), 30, 10).numbers == [2]
  house.set_rest(36_500)
  expect house.propose(day(34), 30, 10).numbers == [1]
}

test "a declined move can be made after all, and even then isn't listed before its date" {
  var house = new_house()
  _ = house.night(0, "tea")
  _ = house.decline(1, day(0))
  expect house.confirm(1, day(1)) and house.home_of("tea") == "A"
  expect house.decline(1, day(1)) fails AlreadyMade {}

  house.set_rest(1)
  _ = house.record_moves(Map.of_pairs([("tea", "D"), ("oil", "A")]), day(1))
  expect house.moves_on(27) == [swap_of("tea", "D", "cup", "B")]
  expect house.moves_on(28) == [swap_of("tea", "D", "oil", "A")]
}

// The list swaps tea and oil, and then every shelf is closed but two new ones.
fn closed_after_a_list() -> Warehouse {
  var house = new_house()
  expect house.night(0, "tea").choices[0].steps == swap_of("tea", "D", "oil", "A")
  var shelves = copy house.layout.shelves, items = copy house.layout.items
  for _, edit shelf in shelves { shelf.is_closed = true }
  shelves["E"] = fixtures.shelf_at(4, 0, 50)
  shelves["F"] = fixtures.shelf_at(5, 0, 60)
  items.retain((name, _) => name == "oil" or name == "tea")
  house.restock(plain_site(), shelves, items)
  house
}

// Returns the shelves for oil and tea, or a dash for none.
fn Warehouse.cells_on(self, number: Int) -> Text {
  @suggestions(day(number)).map(row => row.move_to else "-").join(" ")
}

test "neither item of a listed swap gets a suggestion, except while it's declined" {
  var house = closed_after_a_list()
  expect house.cells_on(0) == "- -"
  expect house.decline(1, day(0)) == day(28)
  expect house.cells_on(27) == "E F" and house.cells_on(28) == "- -"
}

test "an item gets a suggestion once it has left the shelf where the list found it" {
  var house = closed_after_a_list()
  _ = house.record_moves(Map.of_pairs([("tea", "B")]), day(0))
  expect house.cells_on(28) == "- E"
}

test "an item gets a suggestion once its move is made, even if it was put back" {
  var house = closed_after_a_list()
  _ = house.record_moves(Map.of_pairs([("tea", "A"), ("oil", "D")]), day(0))
  _ = house.record_moves(Map.of_pairs([("tea", "D"), ("oil", "A")]), day(0))
  expect house.cells_on(28) == "E F"
}

type HalfLife = Int where 1 <= it <= 400
type Gap = Int where 1 <= it <= 30

// Each night sells its own item, and more of it than the sample has room for. A share of 1,000
// orders is off by 0.016 or less as a rule, so five times that isn't chance.
test "whatever setup does to the half-life, the sample gives each night its faded share" (
  nights: [(Gap, HalfLife); 4],
) {
  var house = new_house(), number = 0, weights = Map<Name, F64>()
  for at, (gap, half_life_days) in nights {
    site = Site { ..plain_site(), half_life_days, sample_size: 1000 }
    house.restock(site, house.layout.shelves, house.layout.items)
    number += gap
    sold = copy house.layout.items.key_at(at)
    _ = house.night(number, sold, 1200)

    for _, edit weight in weights { weight *= F64(0.5).pow(F64(gap) / F64(half_life_days)) }
    weights[sold] = 1.0
    for item, weight in weights {
      share = F64(house.history.sample.orders().count(order => order.has(item))) / 1000.0
      expect (share - weight / weights.values().sum()).abs() < 0.08
    }
  }
}
