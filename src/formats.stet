// Reads the files that people give the program, and writes the CSV that it gives back.
import csv
import json { Json }
import time { Date }
import unicode
import ./aisles { AisleMap, Spot }
import ./columns { Columns, read_headings }
import ./history { OrderLine }
import ./layout { Dimensions, Item, Layout, Level, Misplaced, Shelf }
import ./site { Site }
import ./stock_files { ItemFile, ShelfFile }
import ./suggest { Suggestion }
import ./units { Coordinate, Label, Length, Name, Weight, Zone, Zones, general }

const byte_order_mark = "\u{feff}"

// What's wrong with a file, and where.
pub data BadInput { message: Text }

data ShelfRow is csv.Csv {
  shelf: Name,
  aisle: Name,
  along_m: Coordinate,
  level: Level,
  width_cm: Length,
  height_cm: Length,
  depth_cm: Length,
  max_kg: Weight,
  zone: Text = "",
  closed: Text = "",
}

const optional_for_shelves: [Str] = ["zone", "closed"]

data ItemRow is csv.Csv {
  item: Name,
  shelf: Name,
  width_cm: Length,
  height_cm: Length,
  depth_cm: Length,
  weight_kg: Weight,
  description: Label = "",
  zones: Text = "",
  pinned: Text = "",
}

const optional_for_items: [Str] = ["description", "zones", "pinned"]

pub fn read_site(text: Str) -> Site {
  json.decode_strict<Site>(text) catch e { fail BadInput { message: "{e}" } }
}

// The rows are in the order in which a pick list visits the shelves.
pub fn read_shelves(text: Str, map: AisleMap) -> ShelfFile {
  var shelves = Map<Name, Shelf>()
  columns = read_table<ShelfRow>(text, optional_for_shelves, row => {
    if shelves.has(row.shelf) {
      fail BadInput { message: "shelf {row.shelf} is listed twice" }
    }

    across_m = map.aisles_m.get(row.aisle)
      else fail BadInput { message: "there's no aisle {row.aisle} on the map" }
    shelves[row.shelf] = Shelf {
      stop: shelves.size,
      spot: Spot { across_m, along_m: row.along_m },
      level: row.level,
      size: Dimensions { width: row.width_cm, height: row.height_cm, depth: row.depth_cm },
      max_weight: row.max_kg,
      zone: read_zone(row.zone),
      is_closed: read_yes_or_no("closed", row.closed),
    }
  })

  columns.check_zone_heading(right: "zone", wrong: "zones")
  ShelfFile {
    shelves,
    has_zone: columns.names.has("zone"),
    has_closed: columns.names.has("closed"),
    ignored: columns.ignored,
  }
}

pub fn read_items(text: Str) -> ItemFile {
  var items = Map<Name, Item>()
  columns = read_table<ItemRow>(text, optional_for_items, row => {
    if items.has(row.item) { fail BadInput { message: "item {row.item} is listed twice" } }
    size = Dimensions { width: row.width_cm, height: row.height_cm, depth: row.depth_cm }
    items[row.item] = Item {
      description: row.description,
      size,
      weight: row.weight_kg,
      home: row.shelf,
      zones: read_zones(row.zones),
      is_pinned: read_yes_or_no("pinned", row.pinned),
    }
  })

  columns.check_zone_heading(right: "zones", wrong: "zone")
  ItemFile {
    items,
    has_zones: columns.names.has("zones"),
    has_pinned: columns.names.has("pinned"),
    ignored: columns.ignored,
  }
}

fn read_zone(cell: Str) -> Zone {
  name = unicode.trim(cell)
  if name.is_empty() { return general }
  Zone.of(name) else fail BadInput { message: "\"{name}\" isn't the name of one zone" }
}

// Keeps the zones in the order given, without repeats.
fn read_zones(cell: Str) -> Zones {
  var zones = Set<Zone>()
  for name in cell.split('|') {
    if cell.has('|') and unicode.trim(name).is_empty() {
      fail BadInput { message: "\"{cell}\" has an empty name beside a |" }
    }

    zones.add(read_zone(name))
  }

  zones.keys()
}

fn read_yes_or_no(column: Str, cell: Str) -> Bool {
  match cell {
    "yes" => true
    "no" | "" => false
    else => fail BadInput { message: "{column} must be yes or no, not \"{cell}\"" }
  }
}

// One mistyped year would fade all that's remembered, so a date after today is refused.
pub fn read_orders(text: Str, today: Date) -> List<OrderLine> {
  if text.trim_prefix(byte_order_mark).is_blank() { return [] }  // A day may have no orders.

  var lines = List<OrderLine>()
  _ = read_table<OrderLine>(text, optional: [], line => {
    if line.date > today {
      fail BadInput { message: "{line.date} is after tonight, {today}" }
    }

    lines.push(line)
  })

  lines
}

// Reads move numbers, which are separated by spaces, commas or line breaks.
pub fn read_move_numbers(text: Str) -> List<Int> {
  var numbers = List<Int>()
  for at, line in text.trim_prefix(byte_order_mark).lines() {
    for word in line.replace(",", " ").words() {
      number = word.trim_prefix("#").to_int()
        else fail BadInput { message: "line {at + 1}: \"{word}\" isn't a move's number" }
      numbers.push(number)
    }
  }

  numbers
}

// Passes on each row, and returns the file's columns.
fn read_table<Row: csv.Csv + Owned>(
  text: Str,
  optional: [Str],
  handle: fn(Row) fails BadInput,
) -> Columns {
  var reader = csv.named_reader(text, ',') catch e { fail BadInput { message: "{e}" } }
  found = read_headings(edit reader, csv.column_names<Row>(), optional)

  options = csv.RecordOptions { allow_missing: optional, trim_cells: true }
  while reader.next() catch e { fail BadInput { message: "{e}" } } {
    row = reader.decode<Row>(options) catch e { fail BadInput { message: "{e}" } }
    handle(row) catch e { fail BadInput { message: "line {reader.line}: {e.message}" } }
  }

  found
}

// Writes what `read_items` reads, so that the layout can be edited and given back.
pub fn write_items(layout: Layout) -> Text {
  var out = csv.Writer.for_programs(',', line_ending: :lf)
  out.write_header<ItemRow>()
  for name, item in layout.items {
    out.write_record(ItemRow {
      item: name,
      shelf: item.home,
      width_cm: item.size.width,
      height_cm: item.size.height,
      depth_cm: item.size.depth,
      weight_kg: item.weight,
      description: item.description,
      zones: item.zones.join("|"),
      pinned: if item.is_pinned { "yes" } else { "no" },
    }) catch _ {
      panic("an item's row matches its own header")
    }
  }

  out.take_text()
}

const misplaced_header: List<Text> = ["item", "shelf", "reason"]

fn misplaced_cells(found: Misplaced) -> List<Text> { [found.item, found.shelf, found.reason.name] }

pub fn write_misplaced(rows: [Misplaced]) -> Text {
  write_table(misplaced_header, rows, row => misplaced_cells(row))
}

pub fn write_suggestions(rows: [Suggestion]) -> Text {
  write_table(misplaced_header + ["move_to"], rows, row => {
    misplaced_cells(row.misplaced) + [row.move_to else ""]
  })
}

fn write_table<Row>(header: [Text], rows: [Row], cells_of: fn(Row) -> List<Text>) -> Text {
  var out = csv.Writer.for_programs(',', line_ending: :lf)
  out.write_row(header)
  for row in rows { out.write_row(cells_of(row)) }
  out.take_text()
}
