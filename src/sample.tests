import ./fixtures { day }

fn copies(item: Str, count: Size) -> List<Order> { List.filled(count, [item]) }

fn Sample.count_of(self, item: Str) -> Int { @entries.count(entry => entry.order[0] == item) }

test "with room to spare, all of today's orders are kept, and half of those a half-life old" {
  var sample = Sample {}
  sample.add(copies("old", 2000), day(0), 0, 7, 9000)
  sample.add(copies("new", 2000), day(7), 0, 7, 9000)
  expect sample.count_of("new") == 2000 and 900 < sample.count_of("old") < 1100
}

test "a full sample has two new orders for each one that's a half-life old" {
  var sample = Sample {}
  sample.add(copies("old", 9000), day(0), 0, 7, 1500)
  sample.add(copies("new", 9000), day(7), 0, 7, 1500)
  expect sample.entries.size == 1500 and 430 < sample.count_of("old") < 570
}

test "the end of a day is as likely to be kept as its start" {
  var sample = Sample {}
  sample.add(copies("early", 5000) + copies("late", 5000), day(0), 0, 7, 1000)
  expect 440 < sample.count_of("late") < 560
}
