// The command line: it reads the files, changes the saved warehouse and prints what came of it.
import cli
import io
import system
import ./formats { BadInput }
import ./layout { Item, Layout, Misfit }
import ./store { Unusable }
import ./units { Name }
import ./warehouse { Warehouse }

// Learns which goods are picked together, and proposes shelf moves that repay their labor.
data Options {
  data: cli.File?,  // where the layout and the memory are saved (default: warehouse.data)
  command: Command,
}

type Command =
  | setup(Setup)  // take in the map, shelves and items, or changes to them
  | layout        // print every item and its home, as CSV

data Setup {
  site: cli.File,     // the aisle map and settings, as JSON
  shelves: cli.File,  // the shelves in pick-list order, as CSV
  items: cli.File,    // the items and their first homes, as CSV
}

Options is cli.Cli { command as "COMMAND" }
Setup is cli.Cli { site as "SITE", shelves as "SHELVES", items as "ITEMS" }

// Why a command changed nothing.
data Refusal { message: Text }

fn main() -> u8 {
  options = cli.read<Options>("shelf-moves") catch e { return cli.report(e) }
  output = run(options) catch failure {
    return match failure {
      Refusal(refusal) => report(1, refusal.message)
      Misfit(misfit) => report(1, misfit.message())
      Unusable(:not_set_up) => report(2, "there's no saved warehouse here, so run setup first")
      Unusable(:damaged) => report(2, "the data file is damaged, or isn't this program's")
      io.Error(error) => report(2, error.unquoted())
    }
  }

  io.write_stdout(output) catch e { return report(3, "the output was lost: {e.text()}") }
  0
}

// Returns what to print.
fn run(options: Options) -> Text {
  path: Path = options.data?.path() else "warehouse.data"
  match options.command {
    :setup(files) => set_up(path, files)
    :layout => formats.write_items(store.load(path).layout)
  }
}

fn set_up(path: Path, files: Setup) -> Text {
  site = read_file(files.site, text => formats.read_site(text))
  shelves = read_file(files.shelves, text => formats.read_shelves(text, site.map))
  items = read_file(files.items, text => formats.read_items(text))

  empty = Warehouse.new(site, Layout.new(Map(), Map()))
  store.change(path, if_missing: empty, (edit house) => {
    before = copy house.layout
    house.restock(site, shelves, items)
    describe_restock(before, house.layout, items)
  })
}

fn describe_restock(before: Layout, after: Layout, listed: Map<Name, Item>) -> Text {
  added = after.items.count((name, _) => not before.items.has(name))
  retired = before.items.count((name, _) => not after.items.has(name))
  kept = after.items.count((name, item) => item.home != listed[name].home)
  items = after.items.size.with_noun("item", "items")
  shelves = after.shelves.size.with_noun("shelf", "shelves")
  var summary = "Saved {items} on {shelves}: {added} new, {retired} retired.\n"
  if kept > 0 {
    summary += "Kept the saved home of {kept.with_noun("item", "items")} listed on another shelf.\n"
  }

  summary
}

fn read_file<T: Owned>(file: cli.File, parse: fn(Str) -> T fails BadInput) -> T {
  text = io.read_text(file.path())
  parse(text) catch e { fail Refusal { message: "{file.text()}: {e.message}" } }
}

// Prints a line on standard error, with any control characters escaped, and returns the code.
fn report(exit_code: u8, message: Str) -> u8 {
  io.report(exit_code, "shelf-moves: {system.unquoted_line(message)}")
}
