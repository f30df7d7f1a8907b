// A random sample of past orders, which fades at the same rate as the memory.
//
// Each order draws the day on which it will expire, with an even chance of outliving a half-life.
// If too many are left, those that would last longest are kept. Either way, an order is half as
// likely to be here as one that's a half-life younger, so all that are here count equally.
import random
import time { Date }
import ./memory { Order }

pub data Sample { entries: List<Entry> = [] }

pub data Entry { order: Order, expires: F64 }

pub fn Sample.orders(self) -> List<Order> { @entries.map(entry => entry.order) }

// Adds a day's orders. `seen` is how many that day had already, so that these get fresh draws.
pub fn Sample.add(
  edit self,
  orders: [Order],
  date: Date,
  seen: Size,
  half_life_days: Int,
  capacity: Size,
) {
  claim @entries.size <= capacity

  today = F64(date.day_number())
  var rng = random.stream(date.day_number(), seen)
  for order in orders {
    half_lives = -(1.0 - rng.float()).log2()
    @entries.push(Entry { order, expires: today + half_lives * F64(half_life_days) })
  }

  @entries.retain(entry => entry.expires >= today)
  @entries.sort_by(entry => -entry.expires)
  @entries.truncate(capacity)
}

// Stretches or shrinks the time that each order has left, so that it has as many half-lives to go
// as before. Otherwise it couldn't be compared with the orders that come later.
pub fn Sample.change_half_life(edit self, date: Date, from_days: Int, to_days: Int) {
  claim @entries.map(entry => entry.order) == (old @entries).map(entry => entry.order)

  today = F64(date.day_number())
  for edit entry in @entries {
    entry.expires = today + (entry.expires - today) * F64(to_days) / F64(from_days)
  }
}
