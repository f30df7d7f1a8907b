// The files that people give the program, and the layout that it gives back.
import csv
import json { Json }
import time { Date }
import unicode
import ./aisles { AisleMap, Spot }
import ./history { OrderLine }
import ./layout { Dimensions, Item, Layout, Level, Shelf }
import ./site { Site }
import ./suggest { Suggestion }
import ./units { Coordinate, Label, Length, Name, Weight, Zone, Zones, general }

const byte_order_mark = "\u{feff}"
const optional_columns: [Str] = ["description", "zone", "closed", "zones", "pinned"]

// What's wrong with a file, and where.
pub data BadInput { message: Text }

// A file's rows, which of the optional columns it has, and those of its columns that weren't read.
pub data ShelfFile {
  shelves: Map<Name, Shelf>,
  has_zone: Bool,
  has_closed: Bool,
  ignored: List<Text>,
}

pub data ItemFile { items: Map<Name, Item>, has_zones: Bool, has_pinned: Bool, ignored: List<Text> }

// `names` has every column, trimmed and in lower case. `ignored` is worded for the file's author.
data Columns { names: List<Text>, ignored: List<Text> }

data ShelfRow is csv.Csv {
  shelf: Name,
  aisle: Name,
  along_m: Coordinate,
  level: Level,
  width_cm: Length,
  height_cm: Length,
  depth_cm: Length,
  max_kg: Weight,
  zone: Text = "",
  closed: Text = "",
}

data ItemRow is csv.Csv {
  item: Name,
  shelf: Name,
  width_cm: Length,
  height_cm: Length,
  depth_cm: Length,
  weight_kg: Weight,
  description: Label = "",
  zones: Text = "",
  pinned: Text = "",
}

pub fn read_site(text: Str) -> Site {
  json.decode_strict<Site>(text) catch e { fail BadInput { message: "{e}" } }
}

// The rows are in the order in which a pick list visits the shelves.
pub fn read_shelves(text: Str, map: AisleMap) -> ShelfFile {
  var shelves = Map<Name, Shelf>()
  columns = each_row<ShelfRow>(text, row => {
    if shelves.has(row.shelf) {
      fail BadInput { message: "shelf {row.shelf} is listed twice" }
    }

    across_m = map.aisles_m.get(row.aisle)
      else fail BadInput { message: "there's no aisle {row.aisle} on the map" }
    shelves[row.shelf] = Shelf {
      stop: shelves.size,
      spot: Spot { across_m, along_m: row.along_m },
      level: row.level,
      size: Dimensions { width: row.width_cm, height: row.height_cm, depth: row.depth_cm },
      max_weight: row.max_kg,
      zone: read_zone(row.zone),
      is_closed: read_yes_or_no("closed", row.closed),
    }
  })

  columns.check_spelling(right: "zone", wrong: "zones")
  ShelfFile {
    shelves,
    has_zone: columns.names.has("zone"),
    has_closed: columns.names.has("closed"),
    ignored: columns.ignored,
  }
}

pub fn read_items(text: Str) -> ItemFile {
  var items = Map<Name, Item>()
  columns = each_row<ItemRow>(text, row => {
    if items.has(row.item) { fail BadInput { message: "item {row.item} is listed twice" } }
    size = Dimensions { width: row.width_cm, height: row.height_cm, depth: row.depth_cm }
    items[row.item] = Item {
      description: row.description,
      size,
      weight: row.weight_kg,
      home: row.shelf,
      zones: read_zones(row.zones),
      is_pinned: read_yes_or_no("pinned", row.pinned),
    }
  })

  columns.check_spelling(right: "zones", wrong: "zone")
  ItemFile {
    items,
    has_zones: columns.names.has("zones"),
    has_pinned: columns.names.has("pinned"),
    ignored: columns.ignored,
  }
}

// The two files' names for zones are easily mixed up, and ignoring either sends goods astray.
fn Columns.check_spelling(self, right: Str, wrong: Str) {
  if @names.has(wrong) and not @names.has(right) {
    fail BadInput { message: "the {wrong} column must be named {right}" }
  }
}

// A poor export mustn't wipe the rules, so a known shelf keeps its value where a column is missing.
pub fn ShelfFile.filled_from(self, saved: Layout) -> Map<Name, Shelf> {
  claim @rules_are_in(result, saved)

  var shelves = Map<Name, Shelf>()
  for name, given in @shelves {
    known = saved.shelves.get(name) else given
    shelves[name] = Shelf {
      ..given,
      zone: if @has_zone { given.zone } else { known.zone },
      is_closed: if @has_closed { given.is_closed } else { known.is_closed },
    }
  }

  shelves
}

pub fn ItemFile.filled_from(self, saved: Layout) -> Map<Name, Item> {
  claim @rules_are_in(result, saved)

  var items = Map<Name, Item>()
  for name, given in @items {
    known = saved.items.get(name) else given
    items[name] = Item {
      ..given,
      zones: if @has_zones { given.zones } else { known.zones },
      is_pinned: if @has_pinned { given.is_pinned } else { known.is_pinned },
    }
  }

  items
}

pub spec fn ShelfFile.rules_are_in(self, shelves: Map<Name, Shelf>, saved: Layout) -> Bool {
  every name, given in @shelves {
    known = saved.shelves.get(name) else given
    shelves.get(name) is some(shelf)
      and shelf.zone == (if @has_zone { given.zone } else { known.zone })
      and shelf.is_closed == (if @has_closed { given.is_closed } else { known.is_closed })
      and shelf == Shelf { ..given, zone: shelf.zone, is_closed: shelf.is_closed }
  }
}

pub spec fn ItemFile.rules_are_in(self, items: Map<Name, Item>, saved: Layout) -> Bool {
  every name, given in @items {
    known = saved.items.get(name) else given
    items.get(name) is some(item)
      and item.zones == (if @has_zones { given.zones } else { known.zones })
      and item.is_pinned == (if @has_pinned { given.is_pinned } else { known.is_pinned })
      and item.size == given.size
      and item.weight == given.weight
  }
}

fn read_zone(cell: Str) -> Zone {
  name = unicode.trim(cell)
  if name.is_empty() { return general }
  Zone.of(name) else fail BadInput { message: "\"{name}\" isn't the name of one zone" }
}

// Keeps the zones in the order given, without repeats.
fn read_zones(cell: Str) -> Zones {
  var zones = Set<Zone>()
  for name in cell.split('|') {
    if cell.has('|') and unicode.trim(name).is_empty() {
      fail BadInput { message: "\"{cell}\" has an empty name beside a |" }
    }

    zones.add(read_zone(name))
  }

  zones.keys()
}

fn read_yes_or_no(column: Str, cell: Str) -> Bool {
  match cell {
    "yes" => true
    "no" | "" => false
    else => fail BadInput { message: "{column} must be yes or no, not \"{cell}\"" }
  }
}

// Writes what `read_items` reads, so that the layout can be edited and given back.
pub fn write_items(layout: Layout) -> Text {
  var out = csv.Writer.for_programs(',', line_ending: :lf)
  out.write_header<ItemRow>()
  for name, item in layout.items {
    out.write_record(ItemRow {
      item: name,
      shelf: item.home,
      width_cm: item.size.width,
      height_cm: item.size.height,
      depth_cm: item.size.depth,
      weight_kg: item.weight,
      description: item.description,
      zones: item.zones.join("|"),
      pinned: if item.is_pinned { "yes" } else { "no" },
    }) catch _ {
      panic("an item's row matches its own header")
    }
  }

  out.take_text()
}

pub fn write_misplaced(layout: Layout) -> Text {
  var out = csv.Writer.for_programs(',', line_ending: :lf)
  out.write_row(["item", "shelf", "reason"])
  for found in layout.misplaced() { out.write_row([found.item, found.shelf, found.reason.name]) }
  out.take_text()
}

pub fn write_suggestions(rows: [Suggestion]) -> Text {
  var out = csv.Writer.for_programs(',', line_ending: :lf)
  out.write_row(["item", "shelf", "reason", "move_to"])
  for row in rows {
    found = row.misplaced
    out.write_row([found.item, found.shelf, found.reason.name, row.move_to else ""])
  }

  out.take_text()
}

// One mistyped year would fade all that's remembered, so a date after today is refused.
pub fn read_orders(text: Str, today: Date) -> List<OrderLine> {
  if text.trim_prefix(byte_order_mark).is_blank() { return [] }  // A day may have no orders.

  var lines = List<OrderLine>()
  _ = each_row<OrderLine>(text, line => {
    if line.date > today {
      fail BadInput { message: "{line.date} is after tonight, {today}" }
    }

    lines.push(line)
  })

  lines
}

// Reads move numbers, which are separated by spaces, commas or line breaks.
pub fn read_move_numbers(text: Str) -> List<Int> {
  var numbers = List<Int>()
  for at, line in text.trim_prefix(byte_order_mark).lines() {
    for word in line.replace(",", " ").words() {
      number = word.trim_prefix("#").to_int()
        else fail BadInput { message: "line {at + 1}: \"{word}\" isn't a move's number" }
      numbers.push(number)
    }
  }

  numbers
}

fn each_row<Row: csv.Csv + Owned>(text: Str, handle: fn(Row) fails BadInput) -> Columns {
  options = csv.RecordOptions { allow_missing: optional_columns, trim_cells: true }
  var reader = csv.named_reader(text, ',') catch e { fail BadInput { message: "{e}" } }
  ignored = ignored_columns(reader.names, csv.column_names<Row>())
  reader.rename_columns(heading => column_name(heading)) catch e {
    fail BadInput { message: "{e}" }
  }

  // Without this, any file of one line would pass for a table with no rows.
  for column in csv.column_names<Row>() {
    if not reader.names.has(column) and not options.allow_missing.has(column) {
      fail BadInput { message: "there's no {column} column" }
    }
  }

  while reader.next() catch e { fail BadInput { message: "{e}" } } {
    row = reader.decode<Row>(options) catch e { fail BadInput { message: "{e}" } }
    handle(row) catch e { fail BadInput { message: "line {reader.line}: {e.message}" } }
  }

  Columns { names: reader.names, ignored }
}

fn column_name(heading: Str) -> Text { unicode.trim(heading).lower_ascii() }

fn ignored_columns(headings: [Text], known: [Text]) -> List<Text> {
  var ignored = List<Text>()
  for at, heading in headings {
    if known.has(column_name(heading)) { continue }
    name = unicode.trim(heading)
    ignored.push(if name.is_empty() { "column {at + 1} (no name)" } else { "\"{name}\"" })
  }

  ignored
}
