// The command line: it reads the files, changes the saved warehouse and prints what came of it.
import cli
import io
import system
import time { Date }
import zone
import ./chronology { TooEarly }
import ./formats { BadInput }
import ./history { Intake, OrderLine }
import ./layout { Item, Layout, Misfit, Step }
import ./payback { MoveCount }
import ./proposals { AlreadyMade, UnknownMove, move_of }
import ./sheet { Format, Sheet, misplaced_note }
import ./site { Days, Site }
import ./stock_files { ItemFile, ShelfFile }
import ./store { Unusable }
import ./units { Name }
import ./warehouse { Warehouse }
import ./zones { EmptyZone }

// Learns which goods are picked together, and proposes shelf moves that repay their labor.
// A sheet of suggestions is good only until the next sheet or list,
// so report finished moves before printing again.
data Options {
  data: cli.File?,  // where the layout and the memory are saved (default: warehouse.data)
  command: Command,
}

type Command =
  | setup(Setup)      // take in the map, shelves and items, or changes to them
  | night(Night)      // learn the day's orders, confirm the moves that were made, and list new ones
  | moved(Moved)      // record moves that weren't on a list
  | decline(Decline)  // turn listed moves down, and keep them off the list for a while
  | layout            // print every item and its home, as CSV
  // print items on a closed or wrong-zone shelf, as CSV; --suggest adds a shelf
  | misplaced(MisplacedOptions)

data Setup {
  site: cli.File,     // the aisle map and settings, as JSON
  shelves: cli.File,  // the shelves in pick-list order, as CSV
  items: cli.File,    // the items and their first homes, as CSV
  retire: Bool,       // forget the saved items that ITEMS leaves out
}

data Night {
  orders: List<cli.File>,   // order lines, as CSV
  made: cli.File?,          // the numbers of the moves that were really made
  payback_days: Days = 30,  // how soon a move has to repay its labor
  moves: MoveCount = 10,    // the most moves to list
  format: Format = :large,  // large type, plain text, or a page to print
  date: Date?,              // tonight's date (default: today)
}

data Moved {
  homes: List<Name>,  // each item, followed by the shelf that it's on now
  date: Date?,        // when they were moved (default: today)
} where homes.size > 0 and homes.size % 2 == 0, "name each item, and then its new shelf"

data Decline {
  numbers: List<Int>,  // the numbers of the moves
  date: Date?,         // when they were turned down (default: today)
} where numbers.size > 0, "give the number of a move"

data MisplacedOptions {
  // add a move_to column: the nearest shelf that suits each item and has room. A sheet is good
  // only until the next sheet or list, so report finished moves before printing again
  suggest: Bool,
}

Options is cli.Cli { command as "COMMAND" }
Setup is cli.Cli { site as "SITE", shelves as "SHELVES", items as "ITEMS" }
Night is cli.Cli { orders as "ORDERS", format as "--format" }
Moved is cli.Cli { homes as "ITEM-AND-SHELF" }
Decline is cli.Cli { numbers as "NUMBER" }
MisplacedOptions is cli.Cli

// `notes` go to standard error, so that `text` can go straight to a printer.
data Output { text: Text, notes: List<Text> = [] }

// Why a command changed nothing.
data Refusal { message: Text }

// Only `store.change` writes a file, and each way of changing the layout has just one command.
claim never uses files except [files.read, store.change]
claim never uses Warehouse.new except [set_up]
claim never uses Warehouse.restock except [set_up]
claim never uses Warehouse.confirm except [run_night]
claim never uses Warehouse.record_moves except [record_moves]
claim never uses Warehouse.decline except [decline_all]

fn main() -> u8 {
  options = cli.read<Options>("shelf-moves", reject_repeats: true) catch e { return cli.report(e) }
  output = run(options) catch failure {
    return match failure {
      Refusal(refusal) => report(1, refusal.message)
      Misfit(misfit) => report(1, misfit.message())
      EmptyZone(empty) => report(1, empty.message())
      TooEarly(early) => report(1, early.message())
      Unusable(:not_set_up) => report(2, "there's no saved warehouse here, so run setup first")
      Unusable(:damaged) => report(2, "the data file is damaged, or isn't this program's")
      zone.UnknownZone(error) => report(2, "{error}")
      io.Error(error) => report(2, error.unquoted())
    }
  }

  for note in output.notes { _ = report(0, note) }
  io.write_stdout(output.text) catch e { return report(3, "the output was lost: {e.text()}") }
  0
}

fn run(options: Options) -> Output {
  path: Path = options.data?.path() else "warehouse.data"
  match options.command {
    :setup(files) => set_up(path, files)
    :night(night) => run_night(path, night)
    :moved(moved) => record_moves(path, moved)
    :decline(decline) => decline_moves(path, decline)
    :layout => Output { text: formats.write_items(store.load(path).layout) }
    :misplaced(asked) => list_misplaced(path, asked)
  }
}

fn set_up(path: Path, files: Setup) -> Output {
  claim before apply_setup(_, asked, _, _, _) { asked.retire == files.retire }
  claim never uses Warehouse.restock except [apply_setup]

  site = read_file(files.site, text => formats.read_site(text))
  shelves = read_file(files.shelves, text => formats.read_shelves(text, site.map))
  items = read_file(files.items, text => formats.read_items(text))

  empty = Warehouse.new(site, Layout.new(Map(), Map()))
  store.change(path, if_missing: empty, (edit house) => {
    apply_setup(edit house, files, site, shelves, items)
  })
}

fn apply_setup(
  edit house: Warehouse,
  files: Setup,
  site: Site,
  shelf_file: ShelfFile,
  item_file: ItemFile,
) -> Output {
  // An item keeps its home and its rest, unless it's left out and that was asked for.
  claim every name, known in (old house).layout.items {
    if house.layout.items.get(name) is some(item) {
      item.home == known.home and item.moved_on == known.moved_on
    } else {
      files.retire and not item_file.items.has(name)
    }
  }

  // Each rule is the file's, unless the file lacks its column and there's a saved one.
  claim if succeeds {
    shelf_file.rules_are_in(house.layout.shelves, (old house).layout)
      and item_file.rules_are_in(house.layout.items, (old house).layout)
  }

  shelves = shelf_file.filled_from(house.layout)
  items = item_file.filled_from(house.layout)

  // An export that was cut short mustn't wipe out the homes of the rest.
  if not files.retire
      and house.layout.items.keys().first_where(name => not items.has(name)) is some(name) {
    fail Refusal {
      message: "{files.items.text()} leaves out {name}. To retire what's left out, add --retire",
    }
  }

  before = copy house.layout
  house.restock(site, shelves, items)
  Output {
    text: describe_restock(before, house.layout, items),
    notes: ignored_note(files.shelves, shelf_file.ignored)
      + ignored_note(files.items, item_file.ignored)
      + misplaced_note(house.layout),
  }
}

// Returns one line, or none if every column was read.
fn ignored_note(file: cli.File, columns: [Text]) -> List<Text> {
  if columns.is_empty() { return [] }
  ["{file.text()}: ignored {columns.size.with_noun("column", "columns")}: {columns.join(", ")}"]
}

fn describe_restock(before: Layout, after: Layout, listed: Map<Name, Item>) -> Text {
  added = after.items.count((name, _) => not before.items.has(name))
  retired = before.items.count((name, _) => not after.items.has(name))
  kept = after.items.count((name, item) => item.home != listed[name].home)
  items = after.items.size.with_noun("item", "items")
  shelves = after.shelves.size.with_noun("shelf", "shelves")
  var summary = "Saved {items} on {shelves}: {added} new, {retired} retired.\n"
  if kept > 0 {
    summary += "Kept the saved home of {kept.with_noun("item", "items")} listed on another shelf.\n"
  }

  summary
}

fn run_night(path: Path, night: Night) -> Output {
  // A night changes the layout only by confirming moves, and only if it's given a file of them.
  claim Warehouse.restock never called and Warehouse.record_moves never called
  claim if night.made is none { Warehouse.confirm never called }

  // The numbers are those in that file, and the date is the one that was asked for.
  claim before work_night(_, asked, made, _, today) {
    asked.payback_days == night.payback_days
      and asked.moves == night.moves
      and date_or_today(night.date) returned today
      and if night.made is none { made.is_empty() } else { formats.read_move_numbers returned made }
  }

  claim never uses Warehouse.confirm except [work_night]
  claim never uses Warehouse.propose except [work_night]

  today = date_or_today(night.date)
  var lines = List<OrderLine>(), made = List<Int>()
  for file in night.orders {
    lines.append(read_file(file, text => formats.read_orders(text, today)))
  }

  if night.made is some(file) {
    made = read_file(file, text => formats.read_move_numbers(text))
  }

  store.change(path, if_missing: none, (edit house) => {
    work_night(edit house, night, made, lines, today)
  })
}

fn work_night(
  edit house: Warehouse,
  night: Night,
  made: [Int],
  lines: [OrderLine],
  today: Date,
) -> Output {
  // It confirms the numbers that it was given, all of them and no others, before it lists any.
  claim before Warehouse.confirm(_, number, date) {
    made.has(number) and date == today and not Warehouse.propose called
  }

  claim before Warehouse.propose(current, _, _, _) {
    every number in made { current.is_made(number) }
  }

  // It lists moves once it has learned the orders, and on the terms that were asked for.
  claim before Warehouse.propose(_, date, payback_days, most) {
    Warehouse.learn(_, lines) returned _
      and date == today
      and payback_days == night.payback_days
      and most == night.moves
  }

  // What's printed is that list, and nothing changes after it's made.
  claim before Sheet.new(plan) {
    last Warehouse.propose returned listed and identical(plan, listed)
  }

  claim if succeeds {
    any Warehouse.propose(left, _, _, _) returned _ { identical(left, house) }
  }

  claim Warehouse.propose.calls.size <= 1
  claim if succeeds {
    last Sheet.new returned sheet
      and last Sheet.render(shown, _) returned text
      and shown == sheet
      and text == result.text
  }

  confirmed = confirm_all(edit house, made, today)
  intake = house.learn(lines)
  plan = house.propose(today, night.payback_days, night.moves)
  Output { text: Sheet.new(plan).render(night.format), notes: describe_night(confirmed, intake) }
}

// Returns how many of the moves were news.
fn confirm_all(edit house: Warehouse, made: [Int], today: Date) -> Int {
  claim if succeeds {
    every number in made { house.is_made(number) }
  }

  var confirmed = 0
  for number in made {
    is_news = house.confirm(number, today) catch failure {
      reason = match failure {
        UnknownMove(_) => "it was never listed"
        Misfit(misfit) => misfit.message()
        TooEarly(early) => early.message()
      }

      fail Refusal { message: "move {number} can't be confirmed: {reason}" }
    }

    if is_news { confirmed += 1 }
  }

  confirmed
}

fn describe_night(confirmed: Int, intake: Intake) -> List<Text> {
  orders = intake.new_orders.with_noun("order", "orders")
  var notes: List<Text> = ["learned {orders} and confirmed {confirmed.with_noun("move", "moves")}"]
  if intake.old_lines > 0 {
    lines = intake.old_lines.with_noun("order line", "order lines")
    notes.push("skipped {lines}: already learned, or older than the last day that was")
  }

  if intake.unknown_items.keys() is [first, ..] {
    items = intake.unknown_items.size.with_noun("unknown item", "unknown items")
    notes.push("skipped {items}, such as {first}")
  }

  notes
}

fn record_moves(path: Path, moved: Moved) -> Output {
  // It records the pairs on the command line, all of them and no others.
  claim before Warehouse.record_moves(_, homes, _) {
    every at in 0..moved.homes.size / 2 {
      homes.get(moved.homes[2 * at]) == moved.homes[2 * at + 1]
    }
  }

  claim before Warehouse.record_moves(_, homes, date) {
    date_or_today(moved.date) returned date and every name, home in homes {
      any at in 0..moved.homes.size / 2 {
        moved.homes[2 * at] == name and moved.homes[2 * at + 1] == home
      }
    }
  }

  date = date_or_today(moved.date)
  var homes = Map<Name, Name>()
  for pair in moved.homes.chunks(2) {
    if homes.has(pair[0]) { fail Refusal { message: "{pair[0]} is named twice" } }
    homes[pair[0]] = pair[1]
  }

  store.change(path, if_missing: none, (edit house) => {
    steps = house.record_moves(homes, date)
    Output { text: describe_moved(steps), notes: misplaced_note(house.layout) }
  })
}

fn describe_moved(steps: [Step]) -> Text {
  if steps.is_empty() { return "That was known already.\n" }
  steps.map(step => "Moved {step.item} from {step.from} to {step.to}.\n").join("")
}

fn decline_moves(path: Path, decline: Decline) -> Output {
  claim before decline_all(_, numbers, date) {
    numbers == decline.numbers and date_or_today(decline.date) returned date
  }

  date = date_or_today(decline.date)
  dates = store.change(
    path,
    if_missing: none,
    (edit house) => decline_all(edit house, decline.numbers, date),
  )
  Output { text: dates.map((number, until) => "Declined #{number} until {until}.\n").join("") }
}

// Returns the date from which each move may return, in the order given.
fn decline_all(edit house: Warehouse, numbers: [Int], date: Date) -> Map<Int, Date> {
  claim identical(house.layout, (old house).layout)

  // It declines the numbers that it was given, all of them and no others, until the dates it
  // returns.
  claim before Warehouse.decline(_, number, on) { numbers.has(number) and on == date }
  claim if succeeds {
    every number in numbers { result.has(number) }
  }

  claim if succeeds {
    every number, until in result { move_of(house.proposals, number)?.declined_until == until }
  }

  var dates = Map<Int, Date>()
  for number in numbers {
    dates[number] = house.decline(number, date) catch failure {
      reason = match failure {
        UnknownMove(_) => "it was never listed"
        AlreadyMade(_) => "it was already made"
        TooEarly(early) => early.message()
      }

      fail Refusal { message: "move {number} can't be declined: {reason}" }
    }
  }

  dates
}

fn list_misplaced(path: Path, options: MisplacedOptions) -> Output {
  // Asking changes nothing that's saved.
  claim never uses files except [files.read]

  // The rows are those of the saved warehouse, on today's date.
  claim before Warehouse.suggestions(judged, today) {
    last store.load returned saved and identical(judged, saved) and local_date returned today
  }

  claim before formats.write_suggestions(rows) {
    last Warehouse.suggestions returned found and rows == found
  }

  house = store.load(path)
  if not options.suggest {
    return Output { text: formats.write_misplaced(house.layout.misplaced()) }
  }

  Output {
    text: formats.write_suggestions(house.suggestions(local_date())),
    notes: ["Throw away any older suggestions."],
  }
}

// A date in the future would end every item's rest early.
fn date_or_today(given: Date?) -> Date {
  claim if succeeds {
    last local_date returned now and result == (given else now) and result <= now
  }

  today = local_date()
  date = given else today
  if date > today { fail Refusal { message: "{date} is after today, {today}" } }
  date
}

fn local_date() -> Date { zone.local(system.time_zone()).to_local(Clock.now()).date }

fn read_file<T: Owned>(file: cli.File, parse: fn(Str) -> T fails BadInput) -> T {
  text = io.read_text(file.path())
  parse(text) catch e { fail Refusal { message: "{file.text()}: {e.message}" } }
}

// Prints a line on standard error, with any control characters escaped, and returns the code.
fn report(exit_code: u8, message: Str) -> u8 {
  io.report(exit_code, "shelf-moves: {system.unquoted_line(message)}")
}
