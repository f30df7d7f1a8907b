// A fading memory of how often each item is picked, and with what.
import ./units { Name }

// The items of one order, each named once.
pub type Order = List<Name>

pub type OrdersPerDay = Decimal(2)

// Without these, the memory would grow with the square of the number of items.
const companions_kept = 24
const faintest_trace = 0.01

// Every count fades at the same rate, so a count divided by `days` is a daily average.
pub data Memory { days: F64 = 0.0, orders: F64 = 0.0, traces: Map<Name, Trace> = Map() }

// The commonest companion comes first.
pub data Trace { picks: F64 = 0.0, companions: List<Companion> = [] }

pub data Companion { item: Name, orders: F64 }

pub fn Memory.per_day(self, count: F64) -> F64 {
  if @days == 0.0 { 0.0 } else { count / @days }
}

pub fn Memory.orders_per_day(self) -> OrdersPerDay {
  OrdersPerDay.from_float(@per_day(@orders), :half_even)
    else panic("a daily average is no more than the orders that were read")
}

// Only a damaged data file fails this. The first day counts as about 1, the calendar has under four
// million, and a day's orders are kept in a Set, which holds fewer than 2^32.
pub fn Memory.is_possible(self) -> Bool {
  if @days == 0.0 { return @orders == 0.0 }
  0.5 <= @days <= 4e6 and 0.0 <= @per_day(@orders) <= F64(1 << 32)
}

// Lets some days go by. Each counts toward the averages, whether or not it had orders.
pub fn Memory.pass_days(edit self, days: Int, half_life_days: Int) {
  require days >= 0, half_life_days >= 1

  left_after_a_day = F64(0.5).pow(1.0 / F64(half_life_days))
  left = F64(0.5).pow(F64(days) / F64(half_life_days))
  @days = @days * left + (1.0 - left) / (1.0 - left_after_a_day)
  @orders *= left
  for _, edit trace in @traces {
    trace.picks *= left
    for edit companion in trace.companions { companion.orders *= left }
  }

  @traces.retain((_, trace) => trace.picks >= faintest_trace)
}

// Adds orders to the latest day.
pub fn Memory.add(edit self, orders: [Order]) {
  @orders += F64(orders.size)
  for name, positions in orders_by_item(orders) {
    edit trace = @traces.get_or_insert(name, Trace {})
    trace.picks += F64(positions.size)

    var counts = Map<Str, F64>()
    for companion in trace.companions { counts[companion.item] = companion.orders }
    for at in positions {
      for other in orders[at] {
        if other != name { counts.get_or_insert(other, 0.0) += 1.0 }
      }
    }

    trace.companions = commonest(counts)
  }
}

// Returns the positions of the orders that have each item.
pub fn orders_by_item(orders: [Order]) -> Map<Name, List<Size>> {
  var positions = Map<Name, List<Size>>()
  for at, order in orders {
    for name in order { positions.get_or_insert(name, []).push(at) }
  }

  positions
}

// Every count is lowered by the highest one that's dropped, as in Misra and Gries's method.
// Otherwise a newcomer would have to beat weeks of its rivals' orders in one night, and might never
// get in.
fn commonest(counts: Map<Str, F64>) -> List<Companion> {
  var ranked = counts.map((item, orders) => (item, orders))
  ranked.sort_by(((_, orders)) => -orders)
  dropped = ranked.get(companions_kept)?.1 else 0.0

  // This is a new list, since one that was cut short would keep room for the whole of a big order.
  kept = ranked.first_items(companions_kept)
  kept.map(((item, orders)) => Companion { item, orders: orders - dropped })
}
