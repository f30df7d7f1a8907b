// The warehouse that most tests use. Each of four goods fills a shelf, and only tea has sold.
import server/scenarios { CommandResult, run_command, write_file }
import ../main { on_a_new_machine, setup }
import ./files { write_items, write_orders_for, write_shelves, write_site }

pub const four_shelves = """
  shelf, along_m, level
  A,     10,      middle
  B,     20,      middle
  C,     30,      middle
  D,     40,      low
  """

pub const four_goods = """
  item, shelf
  oil,  A
  cup,  B
  jam,  C
  tea,  D
  """

// Its list has one move, which swaps tea and oil. made.txt has that move's number.
pub const first_night = "night tea.csv --date 1999-03-01 --format plain"

// The files are written, but nothing is saved yet.
pub fn before_setup(scene: fn()) {
  on_a_new_machine(() => {
    write_site()
    write_shelves(:large, four_shelves)
    write_items(:large, four_goods)
    write_orders_for("tea", "1999-03-01")
    write_file("made.txt", "1\n")
    scene()
  })
}

pub fn after_setup(scene: fn()) {
  before_setup(() => {
    expect run_command(setup)
      == CommandResult { stdout: "Saved 4 items on 4 shelves: 4 new, 0 retired.\n" }
    scene()
  })
}

pub const layout_header =
  "item,shelf,width_cm,height_cm,depth_cm,weight_kg,description,zones,pinned\n"

// Returns what `layout` prints with oil, cups, jam and tea on these shelves, such as "ABCD".
pub fn layout_with(homes: Str) -> Text {
  var text: Text = layout_header
  for at, item in ["oil", "cup", "jam", "tea"] {
    text += "{item},{homes[at..at + 1]},100.0,50.0,50.0,10.000,,general,no\n"
  }

  text
}

pub fn homes_are(homes: Str) -> Bool {
  run_command("layout") == CommandResult { stdout: layout_with(homes) }
}

// The data file after `first_night`, from before a proposal had its list's date.
pub const undated_list: [u8] = embed "undated_list.data"

pub type Good = oil | cup | jam | tea
