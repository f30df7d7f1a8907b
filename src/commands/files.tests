// Writes the files that the commands read.
//
// Shelves and items are given as a CSV table of just the columns that matter to the test, which may
// be lined up with spaces. The required columns that it leaves out are added after its own.
import server/scenarios { write_file }

// The sizes and weights that a table leaves out. Either way, an item takes a shelf's whole width.
pub table Sizes | shelf: [Int; 4]    | item: [Int; 4] {
  large         | [100, 50, 50, 100] | [100, 50, 50, 10]
  small         | [50, 40, 40, 50]   | [50, 30, 30, 5]
}

// The desk is at the front of the first aisle. Each argument is the inside of a piece of JSON.
pub fn write_site(aisles_m: Str = `"A": 0`, cross_aisles_m: Str = "0", settings: Str = "") {
  desk = `"desk": {"across_m": 0, "along_m": 0}`
  map = "\"map\": \{\"aisles_m\": \{{aisles_m}}, \"cross_aisles_m\": [{cross_aisles_m}], {desk}}"
  write_file("site.json", if settings.is_empty() { "\{{map}}" } else { "\{{map}, {settings}}" })
}

// Unless the table says otherwise, the shelves are at the middle level of aisle A, and 10, 20, 30 m
// and so on from the desk.
pub fn write_shelves(sizes: Sizes, shelves: Str) {
  columns = "aisle,along_m,level,width_cm,height_cm,depth_cm,max_kg"
  write_file("shelves.csv", with_columns(shelves, columns, row => {
    ["A", "{10 * row}", "middle"] + sizes.shelf.map(number => "{number}")
  }))
}

pub fn write_items(sizes: Sizes, items: Str) {
  columns = "width_cm,height_cm,depth_cm,weight_kg"
  write_file("items.csv", with_columns(items, columns, _ => sizes.item.map(number => "{number}")))
}

// Returns a run of similar rows for a table, which are numbered from 1.
pub fn numbered_rows(count: Size, row: fn(Int) -> Text) -> Text {
  List.filled_by(count, at => row(at + 1)).join("\n")
}

// Adds those of the columns that the table lacks. Rows are counted from 1.
fn with_columns(given: Str, columns: Str, cells_of: fn(Int) -> List<Text>) -> Text {
  names = columns.split(',').list()
  lines = given.lines().map(line => without_padding(line))
  var text = ""
  for row, line in lines {
    text += line
    for at, name in names {
      if lines[0].split(',').has(name) { continue }
      text += if row == 0 { ",{name}" } else { ",{cells_of(row)[at]}" }
    }

    text += "\n"
  }

  text
}

// Drops the spaces after each comma that isn't in quotes.
fn without_padding(line: Str) -> Text {
  var pieces = List<Text>()
  for at, piece in line.split('"').list() {
    cells = piece.split(',').map(cell => if at % 2 == 0 { cell.trim_chars(" ") } else { cell })
    pieces.push(cells.join(","))
  }

  pieces.join("\"")
}

expect without_padding(`TEA,  A1,   "Tea, green"`) == `TEA,A1,"Tea, green"`

// An order's name starts with its first item, so that files for other items don't share it.
pub fn write_orders(file: Str, date: Str, orders: [List<Text>]) {
  var text = "date,order,item\n"
  for at, order in orders {
    for item in order { text += "{date},{order[0]} {at},{item}\n" }
  }

  write_file(file, text)
}

// Writes twenty orders for this item alone, in a file that's named after it, such as tea.csv.
pub fn write_orders_for(item: Str, date: Str) {
  write_orders("{item}.csv", date, List.filled(20, [item]))
}
