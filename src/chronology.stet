// Refuses a report that's dated before something that must have come first.
import time { Date }
import ./layout { Layout, Step }
import ./units { Name }

// What shows that a move's date is wrong. Such a date would end its items' rest too soon.
pub type TooEarly = moved(item: Name, on: Date) | listed(on: Date) | learned(up_to: Date)

pub fn TooEarly.message(self) -> Text {
  match self {
    :moved(item, date) => "the date is before {item} was last moved, on {date}"
    :listed(date) => "the date is before it was last listed, on {date}"
    :learned(date) => "the date is before the last orders that were learned, on {date}"
  }
}

pub fn is_later(known: Date?, date: Date) -> Bool { known is some(then) and then > date }

pub fn check_last_moves(layout: Layout, steps: [Step], date: Date) {
  claim succeeds == every step in steps { not has_moved_since(layout, step.item, date) }

  for step in steps {
    if layout.items.get(step.item) is some(item) and item.moved_on is some(last) and date < last {
      fail TooEarly.moved(step.item, last)
    }
  }
}

pub spec fn has_moved_since(layout: Layout, name: Name, date: Date) -> Bool {
  layout.items.get(name) is some(item) and item.moved_on is some(last) and last > date
}
