// Learns from order lines, and makes sure that no order counts twice.
import csv
import time { Date }
import ./layout { Layout }
import ./memory { Memory, Order }
import ./sample { Sample }
import ./site { Site }
import ./units { Name }

pub data OrderLine is csv.Csv { date: Date, order: Name, item: Name }

pub data History {
  memory: Memory = Memory {},
  sample: Sample = Sample {},
  last_day: Date? = none,
  last_day_orders: Set<Name> = Set(),  // So that the rest of that day can come in a later file.
}

// What became of the lines that were given.
pub data Intake { new_orders: Size = 0, old_lines: Size = 0, unknown_items: Set<Name> = Set() }

// The lines may cover several days, in any order.
pub fn History.learn(edit self, lines: [OrderLine], layout: Layout, site: Site) -> Intake {
  claim never uses Memory.add except [History.add_day]
  claim never uses Sample.add except [History.add_day]

  // An order can't be learned after this if it couldn't before, or if it's learned now.
  claim keeps_closed(old self, self)
  claim every line in lines {
    if layout.items.has(line.item) { @is_closed(line.date, line.order) }
  }

  // So giving the same lines again changes nothing.
  claim if every line in lines {
    (old self).is_closed(line.date, line.order) or not layout.items.has(line.item)
  } {
    identical(self, old self)
  }

  var intake = Intake {}, days = Map<Date, Map<Name, Set<Name>>>()
  for at, line in lines {
    invariant every date, orders in days {
      not @is_over(date) and every order, _ in orders { not @is_closed(date, order) }
    }

    invariant days.is_empty() or any done in lines[..at] {
      layout.items.has(done.item) and not @is_closed(done.date, done.order)
    }

    invariant every done in lines[..at] {
      @is_closed(done.date, done.order)
        or not layout.items.has(done.item)
        or (days.get(done.date) is some(orders) and orders.has(done.order))
    }

    if @has_passed(line) {
      intake.old_lines += 1
    } else if layout.items.has(line.item) {
      days.get_or_insert(line.date, Map()).get_or_insert(line.order, Set()).add(line.item)
    } else {
      intake.unknown_items.add(line.item)
    }
  }

  dates = days.keys().sorted()
  prove every i in 0..dates.size {
    every j in 0..i { dates[j] < dates[i] }
  }

  for at, date in dates {
    invariant keeps_closed(old self, self)
    invariant at > 0 or identical(self, old self)
    invariant every done in dates[..at] {
      every order, _ in days[done] { @is_closed(done, order) }
    }

    invariant every later in dates[at..] {
      not @is_over(later) and every order, _ in days[later] { not @is_closed(later, order) }
    }

    @add_day(date, days[date], site)
    intake.new_orders += days[date].size
  }

  intake
}

// The order has been learned, or it's too late for it.
spec fn History.is_closed(self, date: Date, order: Name) -> Bool {
  @is_over(date) or (@last_day == date and @last_day_orders.has(order))
}

spec fn History.is_over(self, date: Date) -> Bool {
  @last_day is some(last_day) and date < last_day
}

spec fn keeps_closed(before: History, after: History) -> Bool {
  every date: Date {
    every order: Name {
      if before.is_closed(date, order) { after.is_closed(date, order) }
    }
  }
}

fn History.has_passed(self, line: OrderLine) -> Bool {
  last_day = @last_day else return false
  line.date < last_day or (line.date == last_day and @last_day_orders.has(line.order))
}

fn History.add_day(edit self, date: Date, by_name: Map<Name, Set<Name>>, site: Site) {
  // No order counts twice: only those that are open get here, and each is added once and closed.
  proved require not @is_over(date) and every order, _ in by_name { not @is_closed(date, order) }
  claim @last_day == date and every order, _ in by_name { @is_closed(date, order) }
  claim keeps_closed(old self, self)
  claim Memory.add.calls.size == 1 and Sample.add.calls.size == 1
  claim before Memory.add(_, added) { added.size == by_name.size }
  claim before Sample.add(_, added, _, _, _, _) { added.size == by_name.size }

  days = if @last_day is some(last_day) { time.days_between(last_day, date) } else { 1 }
  if days > 0 {
    @memory.pass_days(days, site.half_life_days)
    @last_day = date
    @last_day_orders.clear()
  }

  orders: List<Order> = by_name.map((_, items) => items.keys())
  @memory.add(orders)
  @sample.add(orders, date, @last_day_orders.size, site.half_life_days, site.sample_size)
  @last_day_orders.extend(by_name.keys())
}
