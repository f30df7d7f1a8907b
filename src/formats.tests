import ./fixtures { day, random_basis }

const site_text =
  `{"map": {"aisles_m": {"A": 1.5}, "cross_aisles_m": [0], "desk": {"across_m": 0, "along_m": 0}}}`

const shelf_header = "shelf,aisle,along_m,level,width_cm,height_cm,depth_cm,max_kg\n"
const item_header = "item,shelf,width_cm,height_cm,depth_cm,weight_kg\n"

fn complaint(read_it: fn() fails BadInput) -> Text {
  read_it() catch e { return e.message }
  "no complaint"
}

fn shelves_in(rows: Str) -> Map<Name, Shelf> {
  read_shelves("{shelf_header}{rows}", read_site(site_text).map).shelves
}

test "a site needs only its map, and a misspelled setting is refused" {
  expect read_site(site_text).rest_days == 28
  expect complaint(() => _ = read_site(site_text.replace(`{"map"`, `{"rest_day": 3, "map"`)))
    == "line 1: rest_day isn't allowed here. Did you mean rest_days?"
  expect complaint(() => _ = read_site(site_text.replace("[0]", "[]")))
    == `"map.cross_aisles_m": must list at least one cross aisle`
}

test "shelves are placed on the map, and numbered as they're listed" {
  shelves = shelves_in("Z,A,2,low,90,40,50,80\nY, A ,3.25,high,90,40,50,80\n")
  expect shelves["Z"].stop == 0 and shelves["Y"].stop == 1
  expect shelves["Y"].spot == Spot { across_m: 1.5, along_m: 3.25 } and shelves["Y"].level == :high
}

test "a bad shelf is reported with its line" {
  good = "Z,A,2,low,90,40,50,80\n"
  expect complaint(() => _ = shelves_in("{good}{good}")) == "line 3: shelf Z is listed twice"
  expect complaint(() => _ = shelves_in("Z,Q,2,low,90,40,50,80"))
    == "line 2: there's no aisle Q on the map"
  expect complaint(() => _ = shelves_in("Z,A,2,low,0,40,50,80"))
    == "width_cm: must be more than 0 and at most 1000000, on line 2"
}

test "an item can't be given two homes" {
  expect complaint(() => _ = read_items("{item_header}tea,A,1,1,1,1\ntea,B,1,1,1,1\n"))
    == "line 3: item tea is listed twice"
}

fn shelf_with(zone: Str, closed: Str) -> Shelf {
  text = "Zone,closed,{shelf_header}{zone},{closed},Z,A,2,low,90,40,50,80"
  read_shelves(text, read_site(site_text).map).shelves["Z"]
}

fn item_with(zones: Str, pinned: Str) -> Item {
  read_items("zones,Pinned,{item_header}{zones},{pinned},tea,A,1,1,1,1").items["tea"]
}

test "a blank cell means the general zone, or no" {
  blank = each("", " ", `" "`)
  expect shelf_with(blank, blank) == shelf_with("general", "no")
  expect item_with(blank, blank) == item_with("general", "no")
  expect not shelf_with(blank, blank).is_closed and shelf_with(blank, " yes").is_closed
  expect not item_with(blank, blank).is_pinned and item_with(blank, "yes ").is_pinned
}

test "zone names are trimmed, keep their case and their order, and aren't repeated" {
  expect shelf_with(" Cold room\u{a0}", "").zone == "Cold room"
  expect item_with("dry |\tCold room| dry|Dry|general", "").zones
    == ["dry", "Cold room", "Dry", "general"]
}

test "closed and pinned are yes or no, and nothing else" {
  word = each("Yes", "NO", "y", "true", "0")
  expect complaint(() => _ = shelf_with("", word))
    == "line 2: closed must be yes or no, not \"{word}\""
  expect complaint(() => _ = item_with("", word))
    == "line 2: pinned must be yes or no, not \"{word}\""
}

test "an item's zones can't have an empty name" {
  zones = each("|", "dry|", "|dry", "dry||cold", "dry| |cold")
  expect complaint(() => _ = item_with(zones, ""))
    == "line 2: \"{zones}\" has an empty name beside a |"
}

test "a shelf has one zone, with a name that can be printed" {
  zone = each("dry|cold", "dry|dry", "dry|", "|", "dry\u{1b}")
  expect complaint(() => _ = shelf_with(zone, ""))
    == "line 2: \"{zone}\" isn't the name of one zone"
}

// A file of these rows, which have been given a blank cell in each of the named columns.
fn with_blank(columns: Str, header: Str, rows: [Str]) -> Text {
  "{columns}{header}{rows.map(row => "{",".repeat(columns.count(","))}{row}").join("\n")}"
}

test "a known shelf keeps its zone or stays closed only where that column is missing" {
  saved = Layout.new(Map.of_pairs([("Z", shelf_with("cold", "yes"))]), Map())
  zone = each("zone,", "area,", "")
  closed = each("closed,", "pinned,", "")
  text = with_blank(zone + closed, shelf_header, ["Z,A,2,low,9,4,5,8", "new,A,2,low,9,4,5,8"])
  shelves = read_shelves(text, read_site(site_text).map).filled_from(saved)
  expect shelves["Z"].zone == if zone == "zone," { "general" } else { "cold" }
  expect shelves["Z"].is_closed == (closed != "closed,") and shelves["Z"].max_weight == 8
  expect shelves["new"].zone == "general" and not shelves["new"].is_closed
}

test "a known item keeps its zones or its pin only where that column is missing" {
  saved = fixtures.one_aisle([("tea", item_with("cold|dry", "yes"))])
  zones = each("zones,", "area,", "")
  pinned = each("pinned,", "closed,", "")
  text = with_blank(zones + pinned, item_header, ["tea,A,2,2,2,2", "new,A,2,2,2,2"])
  items = read_items(text).filled_from(saved)
  expect items["tea"].zones.join("|") == if zones == "zones," { "general" } else { "cold|dry" }
  expect items["tea"].is_pinned == (pinned != "pinned,") and items["tea"].weight == 2
  expect items["new"].zones == ["general"] and not items["new"].is_pinned
}

test "a printed layout reads back the same" {
  layout = random_basis(each(0..5)).layout
  var items = copy layout.items
  for name, edit item in items {
    item.moved_on = none
    item.description = `12" pipe, bent`
    item.is_pinned = name.ends_with("1")
    if name.ends_with("2") { item.zones = ["dry, \"cool\"", "general"] }
  }

  expect read_items(write_items(Layout.new(copy layout.shelves, items))).items == items
}

test "orders may have other columns, but not a date in the future" {
  text = "Item,Quantity,Order,Date\r\ntea,3,17,2027-03-02\r\n"
  expect read_orders(text, day(1)) == [OrderLine { date: day(1), order: "17", item: "tea" }]
  expect read_orders(text.replace("Order,", "\u{a0}Order\u{a0},"), day(1)).size == 1
  expect complaint(() => _ = read_orders(text, day(0)))
    == "line 2: 2027-03-02 is after tonight, 2027-03-01"
  expect complaint(() => _ = read_orders("date,order,sku\n2027-03-01,1,tea\n", day(0)))
    == "there's no item column"
  expect read_orders("", day(0)).is_empty()
}

table Table | header: Str                                        | row: Str {
  shelves   | "shelf,aisle,along_m,level,width_cm,height_cm,depth_cm,max_kg" | "Z,A,2,low,9,4,5,8"
  items     | "item,shelf,width_cm,height_cm,depth_cm,weight_kg" | "tea,Z,1,1,1,1"
  orders    | "date,order,item"                                  | "2027-03-01,1,tea"
}

fn Table.rows_in(self, text: Str) -> Int {
  match self {
    :shelves => read_shelves(text, read_site(site_text).map).shelves.size
    :items => read_items(text).items.size
    :orders => read_orders(text, day(0)).size
  }
}

test "with or without rows, a file is read only if it has every column" {
  kind = each(Table.all)
  rows = each(0, 1)
  names = kind.header.split(',').list()
  for kept in 0..(1 << names.size) {
    columns =
      List.filled_by(names.size, at => if (kept >> at) & 1 == 1 { "{names[at]}" } else { "x{at}" })
    text = "{columns.join(",")}\n{kind.row.repeat(rows)}"
    if kept == (1 << names.size) - 1 {
      expect kind.rows_in(text) == rows
    } else {
      expect kind.rows_in(text) fails BadInput { .. }
    }
  }
}

test "move numbers are read however they're separated" {
  expect read_move_numbers("3, 1\r\n#12\n\n") == [3, 1, 12] and read_move_numbers("") == []
  expect complaint(() => _ = read_move_numbers("3\nnot 4")) == `line 2: "not" isn't a move's number`
}

test "damaged input is read or refused, and never panics" (position: u16, new_byte: u8) {
  texts: List<Text> = [
    site_text,
    "{shelf_header}Z,A,2,low,90,40,50,80",
    "{item_header}tea,A,1,1,1,1",
    "zone,closed,{shelf_header}a,no,Z,A,2,low,90,40,50,80",
    "zones,pinned,{item_header}a|b,no,tea,A,1,1,1,1",
  ]
  for text in texts {
    var bytes = copy text.bytes
    bytes[Int(position) % bytes.size] = new_byte
    damaged = bytes.utf8_lossy()
    _ = complaint(() => _ = read_site(damaged))
    _ = complaint(() => _ = read_shelves(damaged, read_site(site_text).map))
    _ = complaint(() => _ = read_items(damaged))
  }
}
