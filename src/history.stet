// Learns from order lines, and makes sure that no order counts twice.
import csv
import time { Date }
import ./layout { Layout }
import ./memory { Memory, Order }
import ./sample { Sample }
import ./site { Site }
import ./units { Name }

pub data OrderLine is csv.Csv { date: Date, order: Name, item: Name }

pub data History {
  memory: Memory = Memory {},
  sample: Sample = Sample {},
  last_day: Date? = none,
  last_day_orders: Set<Name> = Set(),  // So that the rest of that day can come in a later file.
}

// What became of the lines that were given.
pub data Intake { new_orders: Size = 0, old_lines: Size = 0, unknown_items: Set<Name> = Set() }

// The lines may cover several days, in any order.
pub fn History.learn(edit self, lines: [OrderLine], layout: Layout, site: Site) -> Intake {
  var intake = Intake {}, days = Map<Date, Map<Name, Set<Name>>>()
  for line in lines {
    if @has_passed(line) {
      intake.old_lines += 1
    } else if layout.items.has(line.item) {
      days.get_or_insert(line.date, Map()).get_or_insert(line.order, Set()).add(line.item)
    } else {
      intake.unknown_items.add(line.item)
    }
  }

  for date in days.keys().sorted() {
    @add_day(date, days[date], site)
    intake.new_orders += days[date].size
  }

  intake
}

fn History.has_passed(self, line: OrderLine) -> Bool {
  last_day = @last_day else return false
  line.date < last_day or (line.date == last_day and @last_day_orders.has(line.order))
}

fn History.add_day(edit self, date: Date, by_name: Map<Name, Set<Name>>, site: Site) {
  days = if @last_day is some(last_day) { time.days_between(last_day, date) } else { 1 }
  if days > 0 {
    @memory.pass_days(days, site.half_life_days)
    @last_day = date
    @last_day_orders.clear()
  }

  orders: List<Order> = by_name.map((_, items) => items.keys())
  @memory.add(orders)
  @sample.add(orders, date, @last_day_orders.size, site.half_life_days, site.sample_size)
  @last_day_orders.extend(by_name.keys())
}
