// These tests run the real main on a simulated machine.
import tasks
import time
import server/scenarios { CommandResult, run_command, write_file }
import ./commands/four_goods { Good }
import ./commands/printed { Carry }

type Position = Int where 0 <= it <= 3

const site_json =
  `{"map": {"aisles_m": {"1": 0}, "cross_aisles_m": [0], "desk": {"across_m": 0, "along_m": 0}}}`

const shelves = """
  shelf,aisle,along_m,level,width_cm,height_cm,depth_cm,max_kg
  A,1,10,middle,100,50,50,100
  B,1,20,middle,100,50,50,100
  C,1,30,middle,100,50,50,100
  D,1,40,low,100,50,50,100
  """

const item_header = "item,shelf,width_cm,height_cm,depth_cm,weight_kg,description,zones,pinned\n"

// The items' file, with oil, cups, jam and tea on these shelves.
fn items_on(homes: Str) -> Text {
  var text: Text = item_header
  for at, item in ["oil", "cup", "jam", "tea"] {
    text += "{item},{homes[at..at + 1]},100.0,50.0,50.0,10.000,,general,no\n"
  }

  text
}

// Twenty orders, each for this item alone.
fn orders_for(item: Str, date: Str) -> Text {
  var text = "date,order,item\n"
  for number in 0..20 { text += "{date},{item} {number},{item}\n" }
  text
}

pub const setup = "setup site.json shelves.csv items.csv"

// The machine has no files, and its clock starts in 2000.
pub fn on_a_new_machine(scene: fn()) { scenarios.run(main, autostart: false, scene) }

pub fn wait_days(days: Int) { expect tasks.sleep(24h * days) == :woke }

fn with_files(scene: fn()) {
  on_a_new_machine(() => {
    write_file("site.json", site_json)
    write_file("shelves.csv", shelves)
    write_file("items.csv", items_on("ABCD"))
    write_file("tea.csv", orders_for("tea", "1999-03-01"))
    write_file("made.txt", "1\n")
    scene()
  })
}

fn with_warehouse(scene: fn()) {
  with_files(() => {
    expect run_command(setup)
      == CommandResult { stdout: "Saved 4 items on 4 shelves: 4 new, 0 retired.\n" }
    scene()
  })
}

pub fn refused(exit_code: Int, message: Str) -> CommandResult {
  CommandResult { exit_code, stderr: "shelf-moves: {message}\n" }
}

fn homes_are(homes: Str) -> Bool {
  run_command("layout") == CommandResult { stdout: items_on(homes) }
}

// Adds columns to the shelves' file. The cells are those of the header, and then of A to D.
fn write_shelves_with(cells: [Text]) {
  rows = shelves.lines()
  write_file("shelves.csv", List.filled_by(rows.size, at => "{rows[at]},{cells[at]}\n").join(""))
}

// Writes an items' file for oil, cups, jam and tea, with these cells for `zones` and `pinned`.
fn write_items_with(cells: [Text]) {
  rows = items_on("ABCD").lines()[1..].map(row => "{row.trim_suffix("general,no")}")
  write_file("items.csv", item_header + List.filled_by(4, at => "{rows[at]}{cells[at]}\n").join(""))
}

const first_night = "night tea.csv --date 1999-03-01 --format plain"

fn misplaced_are(rows: Str) -> Bool {
  run_command("misplaced") == CommandResult { stdout: "item,shelf,reason\n{rows}" }
}

test "the help says how long suggestions are good for" with scenarios {
  with_files(() => {
    help = run_command(each("--help", "misplaced --help")).stdout.words().list().join(" ")
    expect help.contains("good only until the next sheet or list")
    expect help.contains("report finished moves before printing again")
  })
}

test "the help describes --suggest" with scenarios {
  with_files(() => {
    expect run_command("--help").stdout.contains("--suggest")
    expect run_command("misplaced --help").stdout.contains("add a move_to column")
  })
}

// Bolt is in aisle A. The other parts fill aisle B, but for its last shelf.
fn write_kit(size: Int) {
  var shelf_rows: Text = "{shelves.lines()[0]}\nA1,A,30,middle,50,40,40,50\n"
  var item_rows: Text = "{item_header}BOLT,A1,50,30,30,5,,,\n"
  for number in 1..=size {
    shelf_rows += "B{number},B,{number},middle,50,40,40,50\n"
    if number < size { item_rows += "P{number},B{number},50,30,30,5,,,\n" }
  }

  write_file("site.json", site_json.replace(`"1": 0`, `"A": 0, "B": 20`))
  write_file("shelves.csv", shelf_rows)
  write_file("items.csv", item_rows)
}

fn kit_orders(size: Int, date: Str) -> Text {
  var text = "date,order,item\n"
  for order in 1..=10 {
    text += "{date},{order},BOLT\n"
    for number in 1..size { text += "{date},{order},P{number}\n" }
  }

  text
}

test "a stray part is brought to the rest of its kit, on the first night and on later ones"
    with scenarios {
  size = each(25, 26, 31, 61, 200)
  with_files(() => {
    write_kit(size)
    expect run_command(setup).exit_code == 0
    for date in ["1999-03-01", "1999-03-02", "1999-03-03"] {
      write_file("orders.csv", kit_orders(size, date))
      listed = run_command("night orders.csv --date {date} --format plain").stdout
      expect listed.contains("#1  A1 → B{size}\n  Take BOLT from A1 to B{size}\n  Saves 9 min/day.")
      expect listed.count("#") == 1
    }
  })
}

type ShelfKind = general | cold | closed
type Chore = sell(Good) | ask | carry(Position) | turn_down(Position) | wait_a_day
type Chores = List<Chore> where it.size <= 16

data Stock { home: Text, width: Int, kg: Int }

// One of the list's moves, or a suggestion.
data Errand { carries: List<Carry>, number: Int? = none, is_declined: Bool = false }

// Staff who keep every paper until they're told to throw it away.
data Crew { stock: Map<Text, Stock>, errands: List<Errand> = [] }

// Seven shelves, of which B, D, E and F are stocked. Jam is the only cold item. A rest is one day.
fn Crew.new(kinds: [ShelfKind; 5]) -> Crew {
  var text: Text = "{shelves.lines()[0]},zone,closed\n"
  for at, kind in [:general] + copy kinds[..] + [:cold] {
    rules = match kind {
      :general => ","
      :cold => "cold,"
      :closed => ",yes"
    }

    text += "{"ABCDEFG"[at..at + 1]},1,{10 * at + 10},middle,100,50,50,100,{rules}\n"
  }

  stock: Map<Text, Stock> = Map.of_pairs([
    ("oil", Stock { home: "B", width: 50, kg: 50 }),
    ("cup", Stock { home: "D", width: 50, kg: 10 }),
    ("jam", Stock { home: "E", width: 40, kg: 60 }),
    ("tea", Stock { home: "F", width: 100, kg: 10 }),
  ])
  rows = stock.map((item, it) => {
    "{item},{it.home},{it.width},50,50,{it.kg},,{if item == "jam" { "cold" } else { "" }},\n"
  })

  write_file("site.json", site_json.replace(`"map"`, `"rest_days": 1, "map"`))
  write_file("shelves.csv", text)
  write_file("items.csv", item_header + rows.join(""))
  expect run_command(setup).exit_code == 0
  Crew { stock }
}

fn Crew.read(edit self, printed: CommandResult) {
  expect printed.exit_code == 0
  advice = "{printed.stdout}{printed.stderr}".cut_text("Throw away any older ").1 else ""
  @errands.retain(errand => {
    not advice.contains(if errand.number is none { "suggestions" } else { "list" })
  })

  for line in printed.stdout.lines() {
    if line.starts_with("#") {
      @errands.push(Errand { carries: [], number: line[1..].cut(' ').0.to_int() })
    } else if line.words().list() is ["Take", item, "from", from, "to", to] {
      @errands[@errands.size - 1].carries.push(Carry { item, from, to })
    } else if line.split(',').list() is [item, from, "zone" | "closed", to] and to != "" {
      @errands.push_unique(Errand { carries: [Carry { item, from, to }] })
    }
  }
}

fn Crew.follow(edit self, chore: Chore) {
  match chore {
    :sell(good) => {
      write_file("sold.csv", orders_for(good.name, "{time.date(Clock.now())}"))
      @read(run_command("night sold.csv --format plain"))
    }
    :ask => {
      @read(run_command("misplaced --suggest"))
      asked = @errands.filter(errand => not errand.is_declined).flat_map(errand => errand.carries)
      expect Set.of(asked.map(carry => carry.item)).size == asked.size
    }
    :carry(at) => if @errands.get(at) is some(errand) {
      homes = errand.carries.map(carry => "{carry.item} {carry.to}").join(" ")
      expect run_command("moved {homes}").exit_code == 0
      for carry in errand.carries { @stock[carry.item].home = carry.to }

      // They cross out each line whose item is no longer where it says.
      for edit other in @errands {
        other.carries.retain(carry => @stock[carry.item].home == carry.from)
      }

      @errands.retain(other => not other.carries.is_empty())
    }
    :turn_down(at) => if @errands.get(at)?.number is some(number) {
      expect run_command("decline {number}").exit_code == 0
      @errands[at].is_declined = true
    }
    :wait_a_day => {
      expect tasks.sleep(24h) == :woke
      for edit errand in @errands { errand.is_declined = false }
    }
  }
}

fn Crew.check_every_mixture(self) {
  for mixture in 0..1 << @errands.size {
    var stock = copy @stock
    for at, errand in @errands {
      if (mixture >> at) % 2 == 0 { continue }
      for carry in errand.carries { stock[carry.item].home = carry.to }
    }

    for _, item in stock {
      there = stock.values().filter(other => other.home == item.home)
      expect there.sum(other => other.width) <= 100 and there.sum(other => other.kg) <= 100
    }
  }
}

test "the papers that staff still hold never overfill a shelf, or send an item to two" (
  kinds: [ShelfKind; 5],
  chores: Chores,
) with scenarios {
  set_time_limit(120s)
  with_files(() => {
    var crew = Crew.new(kinds)
    for chore in chores {
      crew.follow(chore)
      crew.check_every_mixture()
    }
  })
}
