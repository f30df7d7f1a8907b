fn is_near(a: F64, b: F64) -> Bool { (a - b).abs() < 1e-9 }

fn after_one_day(orders: [Order]) -> Memory {
  var memory = Memory {}
  memory.pass_days(1, 7)
  memory.add(orders)
  memory
}

test "picks and companions are counted, commonest first" {
  memory = after_one_day([["tea", "cup"], ["tea", "jam"], ["jam", "tea"], ["oil"]])
  expect memory.per_day(memory.orders) == 4.0 and memory.traces["tea"].picks == 3.0
  expect memory.traces["tea"].companions
    == [Companion { item: "jam", orders: 2.0 }, Companion { item: "cup", orders: 1.0 }]
  expect memory.traces["oil"].companions.is_empty()
}

test "an order counts half after a half-life, and is forgotten in the end" {
  var memory = after_one_day([["tea", "jam"]])
  memory.pass_days(7, 7)
  expect is_near(memory.traces["tea"].picks, 0.5)
  expect is_near(memory.traces["tea"].companions[0].orders, 0.5)
  memory.pass_days(1_000_000, 7)
  expect memory.traces.is_empty() and memory.per_day(memory.orders) == 0.0
}

test "steady trade has the same daily average from the first day on" {
  var memory = Memory {}
  for _ in 0..50 {
    memory.pass_days(1, 7)
    memory.add([["tea"], ["tea"], ["jam"]])
    expect is_near(memory.per_day(memory.orders), 3.0)
  }
}

test "days pass the same together as one at a time" (days: u8) {
  var together = after_one_day([["tea"]]), singly = after_one_day([["tea"]])
  together.pass_days(days, 7)
  for _ in 0..Int(days) { singly.pass_days(1, 7) }
  expect is_near(together.days, singly.days) and is_near(together.orders, singly.orders)
}

test "a new companion gets in past many old ones" {
  var crowd: Order = ["tea"]
  for number in 0..100 { crowd.push("item {number}") }
  var memory = after_one_day([crowd])
  memory.pass_days(1, 7)
  memory.add([["tea", "jam"]])
  expect memory.traces["tea"].companions.size == 24
  expect memory.traces["tea"].companions[0].item == "jam"
}

type Number = Int where 1 <= it <= 30
type Few = Int where 1 <= it <= 5

// For some days, tea is ordered this often with each of a run of other items.
data Season { days: Number, first_item: Number, items: Number, orders_each: Few }

test "a companion's count is never too high, or short by more than a 25th of all of them" (
  seasons: [Season; 3],
) {
  var memory = Memory {}, exact = Map<Name, F64>()
  for season in seasons {
    var orders = List<Order>()
    for number in season.first_item..(season.first_item + season.items) {
      orders.append(List.filled(season.orders_each, ["tea", "item {number}"]))
    }

    for _ in 0..season.days {
      memory.pass_days(1, 28)
      memory.add(orders)
      for _, edit count in exact { count *= F64(0.5).pow(1.0 / 28.0) }
      for order in orders { exact.get_or_insert(order[1], 0.0) += 1.0 }
    }

    for item, count in exact {
      kept = memory.traces["tea"].companions.first_where(other => other.item == item)?.orders
      expect -1e-9 <= count - (kept else 0.0) <= exact.values().sum() / 25.0 + 1e-9
    }
  }
}

type HalfLife = Int where 1 <= it <= 36_500
type Gap = Int where 1 <= it <= 100_000
type Nights = List<(Gap, HalfLife, u8)> where it.size <= 30

test "a memory that was learned is never taken for a damaged one" (nights: Nights) {
  var memory = Memory {}
  expect memory.is_possible()
  for (days, half_life_days, orders) in nights {
    memory.pass_days(days, half_life_days)
    memory.add(List.filled(orders, ["tea"]))
    expect memory.is_possible()
  }
}
