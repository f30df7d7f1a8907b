// Which of a file's columns are read, which are named in a note, and which are refused.
import server/scenarios { CommandResult, run_command, write_file }
import ../main { refused, setup }
import ./files { write_items, write_shelves }
import ./four_goods { after_setup, before_setup, first_night, homes_are }

test "a file of one line isn't taken for a table with no rows" with scenarios {
  after_setup(() => {
    _ = run_command(first_night)
    expect run_command("night made.txt") == refused(1, "made.txt: there's no date column")

    write_file("items.csv", each("Export failed\n", ""))
    expect run_command("{setup} --retire") == refused(1, "items.csv: there's no item column")
    expect homes_are("ABCD")
  })
}

const milk_shelves = """
  shelf, along_m, zone
  A1,    1,
  A50,   50,      chilled
  """

test "setup refuses zone for zones, and zones for zone, and saves nothing" with scenarios {
  before_setup(() => {
    write_shelves(:small, milk_shelves)
    write_items(:small, """
      item, shelf, zone
      MILK, A50,   chilled
      """)
    expect run_command(setup) == refused(1, "items.csv: the zone column must be named zones")

    write_shelves(:small, milk_shelves.replace("zone", "zones"))
    write_items(:small, """
      item, shelf, zones
      MILK, A50,
      """)
    expect run_command(setup) == refused(1, "shelves.csv: the zones column must be named zone")
    expect scenarios.read_file_bytes("warehouse.data") is none
  })
}

test "setup names the columns that it ignores, in one note for each file" with scenarios {
  before_setup(() => {
    write_shelves(:large, """
      shelf, zone,    zones
      A,     ,        x
      B,     ,        x
      C,     ,        x
      D,     chilled, x
      """)
    write_items(:small, """
      Supplier, ,  pined, item, shelf, description, zones,   pinned
      x,        x, yes,   MILK, D,     ,            chilled,
      """)
    expect run_command(setup) == CommandResult {
      stdout: "Saved 1 item on 4 shelves: 1 new, 0 retired.\n",
      stderr: """
        shelf-moves: shelves.csv: ignored 1 column: "zones"
        shelf-moves: items.csv: ignored 3 columns: "Supplier", column 2 (no name), "pined"

        """,
    }
  })
}

test "no-break spaces around a column's name are trimmed" with scenarios {
  before_setup(() => {
    write_shelves(:small, milk_shelves)
    write_items(:large, """
      item, shelf, width_cm, height_cm, depth_cm, weight_kg, \u{202f}zones, pinned\u{a0}
      MILK, A50,   50,       30,        30,       5,         chilled,       yes
      """)
    expect run_command(setup).stderr == ""
    expect run_command("layout").stdout.ends_with(",chilled,yes\n")
  })
}

test "two headings that are the same spaces count as the same name" with scenarios {
  before_setup(() => {
    write_shelves(:large, """
      shelf, \t, \t
      A,     ,
      B,     ,
      C,     ,
      D,     ,
      """)
    expect run_command(setup)
      == refused(1, "shelves.csv: two columns have the same name, on line 1")
  })
}

type Word = zone | zones | closed | pinned | pined | description | max_kg | weight_kg | nameless
type Space = absent | plain | tab | no_break | narrow | figure

data Heading { word: Word, is_upper: Bool, before: Space, after: Space }

type Headings = List<Heading> where 1 <= it.size <= 4

fn Heading.name(self) -> Text {
  if @word == :nameless { "" } else if @is_upper { @word.name.upper_ascii() } else { @word.name }
}

fn Heading.text(self) -> Text {
  spaces = ["", " ", "\t", "\u{a0}", "\u{202f}", "\u{2007}"]
  "{spaces[Int(@before)]}{@name()}{spaces[Int(@after)]}"
}

// The headings go in exactly as they're drawn, since `write_shelves` would drop their spaces.
fn write_columns_before(file: Str, text: Str, headings: [Heading], cells: [Text]) {
  header = headings.map(heading => heading.text()).join(",")
  write_file(file, "{header},{text.lines().join("\n{cells.join(",")},")}")
}

// No column that's read can hold a control character, so putting one in shows whether it's read.
test "setup reads each column or says that it doesn't, however it's spelled" (
  headings: Headings,
  is_for_items: Bool,
) with scenarios {
  (required, right, wrong) = if is_for_items {
    (Word.weight_kg, Word.zones, Word.zone)
  } else {
    (Word.max_kg, Word.zone, Word.zones)
  }

  words = headings.map(heading => heading.word)
  named = words.filter(word => word != :nameless) + [required]
  written = headings.map(heading => heading.text()).filter(text => not text.is_empty())
  has_repeat = Set.of(named).size < named.size or Set.of(written).size < written.size
  is_refused = has_repeat or (words.has(wrong) and not words.has(right))
  before_setup(() => {
    file = if is_for_items { "items.csv" } else { "shelves.csv" }
    rows = scenarios.read_file(file) else panic("the file was written")
    for at, heading in headings {
      write_columns_before(file, rows, headings, List.filled(headings.size, ""))
      blank = run_command(setup)
      expect blank.exit_code == if is_refused { 1 } else { 0 }
      if is_refused { return }

      var cells: List<Text> = List.filled(headings.size, "")
      cells[at] = "\u{1b}"
      write_columns_before(file, rows, headings, cells)
      is_read = run_command(setup).exit_code == 1
      name = if heading.word == :nameless { "column {at + 1} " } else { "\"{heading.name()}\"" }
      expect is_read != blank.stderr.contains(name)
      expect is_read
        == (heading.word == right
          or if is_for_items {
            heading.word is :pinned | :description
          } else {
            heading.word == :closed
          })
    }
  })
}
