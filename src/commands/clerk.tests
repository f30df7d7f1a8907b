// Generated runs, compared with a model that knows only the commands and what they print.
import time
import server/scenarios { CommandResult, run_command, write_file }
import ../main { setup }
import ./files { write_items, write_orders_for, write_shelves }
import ./four_goods { Good, after_setup, layout_header }
import ./printed { Carry, ListedMove, misplaced_are, moves_on }

type Fortnight = Int where 0 <= it <= 5
type MoveNumber = Int where 1 <= it <= 4
type Position = Int where 0 <= it <= 3

// Which shelf is closed, and which item is pinned. The cold shelf suits only the cold item, which
// may go anywhere else too.
data Rules { closed: Position? = none, pinned: Good? = none, cold: (Position, Good)? = none }

// Each has its own date, so a run is often dated before the one ahead of it.
type Action =
  | sell(Good, Fortnight)
  | tick(MoveNumber, Fortnight)
  | swap_by_hand(Good, Good, Fortnight)
  | decline(MoveNumber, Fortnight)
  | set_up(Rules)

type Actions = List<Action> where it.size <= 20

data Ticket {
  carries: List<Carry>,
  last_listed: Int,
  is_made: Bool = false,
  declined_until: Int = 0,
}

// What a clerk would know from the printed lists and the documents alone. Dates are in fortnights.
data Clerk {
  homes: Map<Text, Text> = Map.of_pairs([("oil", "A"), ("cup", "B"), ("jam", "C"), ("tea", "D")]),
  last_moved: Map<Text, Int> = Map(),
  last_orders: Int = 0,
  tickets: Map<Int, Ticket> = Map(),
  rules: Rules = Rules {},
}

fn date_of(when: Int) -> Text {
  "{time.Date.of(1999, 3, 1)?.plus_days(14 * when) else panic("the day is in range")}"
}

fn Rules.objection(self, item: Str, shelf: Str) -> Text? {
  position = "ABCD".find(shelf[0])
  if @closed == position { return "closed" }
  if @cold is some((cold, good)) and cold == position and good.name != item { return "zone" }
  none
}

// Returns the item's `zones` and `pinned`, as `layout` prints them.
fn Rules.item_cells(self, good: Good) -> Text {
  zones = if @cold?.1 == good { "cold|general" } else { "general" }
  "{zones},{if @pinned == good { "yes" } else { "no" }}"
}

// Returns the shelf's `zone` and `closed`.
fn Rules.shelf_cells(self, at: Position) -> Text {
  zone = if @cold?.0 == at { "cold" } else { "" }
  "{zone},{if @closed == at { "yes" } else { "" }}"
}

fn Rules.write_files(self) {
  write_shelves(:large, """
    shelf, level,  zone, closed
    A,     middle, {@shelf_cells(0)}
    B,     middle, {@shelf_cells(1)}
    C,     middle, {@shelf_cells(2)}
    D,     low,    {@shelf_cells(3)}
    """)
  write_items(:large, """
    item, shelf, zones, pinned
    oil,  A,     {@item_cells(:oil)}
    cup,  B,     {@item_cells(:cup)}
    jam,  C,     {@item_cells(:jam)}
    tea,  D,     {@item_cells(:tea)}
    """)
}

fn Clerk.check_layout(self) {
  var layout: Text = layout_header, misplaced = ""
  for good in Good.all {
    home = @homes[good.name]
    layout += "{good.name},{home},100.0,50.0,50.0,10.000,,{@rules.item_cells(good)}\n"
    if @rules.objection(good.name, home) is some(reason) {
      misplaced += "{good.name},{home},{reason}\n"
    }
  }

  expect run_command("layout") == CommandResult { stdout: layout } and misplaced_are(misplaced)
}

fn Clerk.check_carry(self, carry: Carry, when: Int) {
  Carry { item, from, to } = carry
  expect @homes[item] == from
  expect when - (@last_moved.get(item) else -2) >= 2
  expect @rules.pinned?.name != item and @rules.objection(item, to) is none
  for _, ticket in @tickets {
    if ticket.carries.any(other => other.item == item and other.to == to) {
      expect when >= ticket.declined_until
    }
  }
}

fn Clerk.check_list(edit self, printed: CommandResult, when: Int) {
  expect printed.exit_code == 0
  for ListedMove { number, carries } in moves_on(printed.stdout) {
    for carry in carries { @check_carry(carry, when) }

    edit ticket = @tickets.get_or_insert(number, Ticket { carries, last_listed: when })
    expect carries.size == 2 and carries.all(carry => ticket.carries.has(carry))
    expect not ticket.is_made
    ticket.last_listed = max(ticket.last_listed, when)
  }
}

fn Clerk.is_done(self, carries: [Carry]) -> Bool {
  carries.all(carry => @homes[carry.item] == carry.to)
}

// Returns false if the report should be refused.
fn Clerk.record(edit self, carries: [Carry], when: Int) -> Bool {
  for carry in carries {
    if @homes[carry.item] != carry.from or when < (@last_moved.get(carry.item) else 0) {
      return false
    }
  }

  for carry in carries {
    @homes[carry.item] = carry.to
    @last_moved[carry.item] = when
  }

  true
}

fn Clerk.tick(edit self, number: Int, when: Int) -> Bool {
  ticket = @tickets.get(number) else return false
  if not ticket.is_made and not @is_done(ticket.carries) {
    if when < max(ticket.last_listed, @last_orders) or not @record(ticket.carries, when) {
      return false
    }
  }

  @tickets[number].is_made = true
  true
}

fn Clerk.follow(edit self, action: Action) {
  match action {
    :sell(good, when) => {
      write_orders_for(good.name, date_of(when))
      @last_orders = max(@last_orders, when)
      options = "--date {date_of(when)} --format plain --payback-days 999"
      @check_list(run_command("night {good.name}.csv {options}"), when)
    }
    :tick(number, when) => {
      write_file("made.txt", "{number}")
      night = run_command("night --made made.txt --date {date_of(when)} --format plain")
      if @tick(number, when) { @check_list(night, when) } else { expect night.exit_code == 1 }
    }
    :decline(number, when) => {
      declined = run_command("decline {number} --date {date_of(when)}")
      if edit @tickets.get(number) is some(ticket)
          and not ticket.is_made
          and when >= ticket.last_listed {
        ticket.declined_until = max(ticket.declined_until, when + 2)
        expect declined == CommandResult {
          stdout: "Declined #{number} until {date_of(ticket.declined_until)}.\n",
        }
      } else {
        expect declined.exit_code == 1
      }
    }
    :set_up(rules) => {
      rules.write_files()
      expect run_command(setup).exit_code == 0
      @rules = rules
    }
    :swap_by_hand(first, second, when) => if first != second {
      (a, b) = (first.name, second.name)
      carries = [
        Carry { item: a, from: @homes[a], to: @homes[b] },
        Carry { item: b, from: @homes[b], to: @homes[a] },
      ]
      moved = run_command("moved {a} {@homes[b]} {b} {@homes[a]} --date {date_of(when)}")
      is_accepted = @record(carries, when)
      expect moved.exit_code == if is_accepted { 0 } else { 1 }
      for number in @tickets.keys() {
        listed = @tickets[number].carries
        if is_accepted
            and listed.any(carry => carry.item == a or carry.item == b)
            and @is_done(listed) {
          @tickets[number].is_made = true
        }
      }
    }
  }
}

test "with dates in any order, the program agrees with a clerk who reads its lists" (
  actions: Actions,
) with scenarios {
  set_time_limit(120s)
  after_setup(() => {
    var clerk = Clerk {}
    clerk.follow(:sell(:tea, 1))
    expect clerk.tickets.has(1)
    for action in actions {
      clerk.follow(action)
      clerk.check_layout()
    }
  })
}
