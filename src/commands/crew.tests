// Generated runs, in which staff follow any of the lists and suggestions that they still hold.
import time
import server/scenarios { CommandResult, run_command }
import ../main { on_a_new_machine, setup, wait_days }
import ./files { write_items, write_orders_for, write_shelves, write_site }
import ./four_goods { Good }
import ./printed { Carry, ListedMove, moves_on, suggestions_on }

table ShelfKind | cells: Str {
  general       | ","
  cold          | "cold,"
  closed        | ",yes"
}

type Position = Int where 0 <= it <= 3
type Chore = sell(Good) | ask | carry(Position) | turn_down(Position) | wait_a_day
type Chores = List<Chore> where it.size <= 16

data Stock { home: Text, width: Int, kg: Int, zone: Text = "" }

// One of the list's moves, or a suggestion.
data Errand { carries: List<Carry>, number: Int? = none, is_declined: Bool = false }

// Staff who keep every paper until they're told to throw it away.
data Crew { stock: Map<Text, Stock>, errands: List<Errand> = [] }

// Sets up a warehouse in which shelves B to F are of these kinds. A rest is one day.
fn Crew.new(kinds: [ShelfKind; 5]) -> Crew {
  write_site(settings: `"rest_days": 1`)
  write_shelves(:large, """
    shelf, zone, closed
    A,     ,
    B,     {kinds[0].cells}
    C,     {kinds[1].cells}
    D,     {kinds[2].cells}
    E,     {kinds[3].cells}
    F,     {kinds[4].cells}
    G,     cold,
    """)

  stock: Map<Text, Stock> = Map.of_pairs([
    ("oil", Stock { home: "B", width: 50, kg: 50 }),
    ("cup", Stock { home: "D", width: 50, kg: 10 }),
    ("jam", Stock { home: "E", width: 40, kg: 60, zone: "cold" }),
    ("tea", Stock { home: "F", width: 100, kg: 10 }),
  ])
  write_items(:large, """
    item, shelf, width_cm, weight_kg, zones
    {stock.map((item, it) => "{item}, {it.home}, {it.width}, {it.kg}, {it.zone}").join("\n")}
    """)

  expect run_command(setup).exit_code == 0
  Crew { stock }
}

fn Crew.read(edit self, printed: CommandResult) {
  expect printed.exit_code == 0
  advice = "{printed.stdout}{printed.stderr}".cut_text("Throw away any older ").1 else ""
  @errands.retain(errand => {
    not advice.contains(if errand.number is none { "suggestions" } else { "list" })
  })

  for ListedMove { number, carries } in moves_on(printed.stdout) {
    @errands.push(Errand { carries, number })
  }

  for carry in suggestions_on(printed.stdout) { @errands.push_unique(Errand { carries: [carry] }) }
}

fn Crew.follow(edit self, chore: Chore) {
  match chore {
    :sell(good) => {
      write_orders_for(good.name, "{time.date(Clock.now())}")
      @read(run_command("night {good.name}.csv --format plain"))
    }
    :ask => {
      @read(run_command("misplaced --suggest"))
      asked = @errands.filter(errand => not errand.is_declined).flat_map(errand => errand.carries)
      expect Set.of(asked.map(carry => carry.item)).size == asked.size
    }
    :carry(at) => if @errands.get(at) is some(errand) {
      homes = errand.carries.map(carry => "{carry.item} {carry.to}").join(" ")
      expect run_command("moved {homes}").exit_code == 0
      for carry in errand.carries { @stock[carry.item].home = carry.to }

      // They cross out each line whose item is no longer where it says.
      for edit other in @errands {
        other.carries.retain(carry => @stock[carry.item].home == carry.from)
      }

      @errands.retain(other => not other.carries.is_empty())
    }
    :turn_down(at) => if @errands.get(at)?.number is some(number) {
      expect run_command("decline {number}").exit_code == 0
      @errands[at].is_declined = true
    }
    :wait_a_day => {
      wait_days(1)
      for edit errand in @errands { errand.is_declined = false }
    }
  }
}

fn Crew.check_every_mixture(self) {
  for mixture in 0..1 << @errands.size {
    var stock = copy @stock
    for at, errand in @errands {
      if (mixture >> at) % 2 == 0 { continue }
      for carry in errand.carries { stock[carry.item].home = carry.to }
    }

    for _, item in stock {
      there = stock.values().filter(other => other.home == item.home)
      expect there.sum(other => other.width) <= 100 and there.sum(other => other.kg) <= 100
    }
  }
}

test "the papers that staff still hold never overfill a shelf, or send an item to two" (
  kinds: [ShelfKind; 5],
  chores: Chores,
) with scenarios {
  set_time_limit(120s)
  on_a_new_machine(() => {
    var crew = Crew.new(kinds)
    for chore in chores {
      crew.follow(chore)
      crew.check_every_mixture()
    }
  })
}
