// The data file: where it is, older ones, damaged ones, and runs that overlap or are cut off.
import server/scenarios { check_all_or_nothing, check_concurrent, run_command, write_file }
import ../main { refused, setup }
import ./files { write_items, write_orders_for }
import ./four_goods {
  after_setup, before_setup, first_night, four_goods, homes_are, layout_with, undated_list,
}
import ./printed { misplaced_are }

const damaged_file = "the data file is damaged, or isn't this program's"

table Job   | arguments: Str {
  learn     | "night jam.csv --date 1999-03-02"
  confirm   | "night --made made.txt --date 1999-03-02"
  by_hand   | "moved cup C jam B --date 1999-03-02"
  decline   | "decline 1 --date 1999-03-02"
  restock   | "setup site.json shelves.csv items.csv --retire"
  layout    | "layout"
  misplaced | "misplaced"
  suggest   | "misplaced --suggest"
}

fn after_first_night(scene: fn()) {
  after_setup(() => {
    write_orders_for("jam", "1999-03-02")
    write_items(:large, four_goods.replace("cup,", "mug,"))
    expect run_command(first_night).exit_code == 0
    scene()
  })
}

test "the layout is saved, in the file that's named" with scenarios {
  after_setup(() => {
    expect homes_are("ABCD")
    expect run_command("--data other layout")
      == refused(2, "there's no saved warehouse here, so run setup first")
    expect run_command("--data other {setup}").exit_code == 0
    expect run_command("layout --data other").stdout == layout_with("ABCD")
  })
}

test "a file that isn't a saved warehouse is never replaced" with scenarios {
  before_setup(() => {
    write_file("items.csv", layout_with("ABCD"))
    expect run_command("--data items.csv {setup}") == refused(2, damaged_file)
    expect scenarios.read_file("items.csv") == layout_with("ABCD")
    expect run_command("setup x y z") == refused(2, "x: no such file or folder")
  })
}

test "an older data file is still read, and its orders rule out an early date" with scenarios {
  before_setup(() => {
    write_file("warehouse.data", undated_list)
    expect run_command("night --made made.txt --date 1999-02-28").exit_code == 1
    expect run_command("night --made made.txt --date 1999-03-01").exit_code == 0
    expect homes_are("DBCA")
  })
}

test "a move in an older data file can be declined" with scenarios {
  before_setup(() => {
    write_file("warehouse.data", undated_list)
    expect misplaced_are("")
    expect run_command("decline 1 --date 1999-03-01").stdout == "Declined #1 until 1999-03-29.\n"
    expect run_command("night --date 1999-03-28 --format plain").stdout.contains("#2  D ↔ B")
  })
}

test "a data file is a mark, a CRC-32C and the warehouse" with scenarios {
  before_setup(() => {
    write_file("warehouse.data", concat([
      "shelf-moves\n",
      u32(0x9a97_e6ac).be_bytes(),
      undated_list,
    ]))
    expect homes_are("ABCD")
  })
}

test "two commands at once act as if one ran after the other" with scenarios {
  set_time_limit(120s)
  first = each(Job.all)
  second = each(Job.all)
  after_first_night(() => check_concurrent(first.arguments, second.arguments))
}

test "whatever fails, a night is saved whole or not at all" with scenarios {
  after_first_night(() => check_all_or_nothing("night jam.csv --made made.txt --date 1999-03-02"))
}

test "whatever fails, the other commands are saved whole or not at all" with scenarios {
  job = each(Job.by_hand, Job.decline, Job.restock)
  after_first_night(() => check_all_or_nothing(job.arguments))
}

test "only setup starts a data file, and no command replaces one that was cut short"
    with scenarios {
  job = each(Job.all)
  after_first_night(() => {
    if job != :restock {
      expect run_command("--data other {job.arguments}")
        == refused(2, "there's no saved warehouse here, so run setup first")
      expect scenarios.read_file_bytes("other") is none
    }

    whole = scenarios.read_file_bytes("warehouse.data") else panic("the first night was saved")
    for size in [0, 12, 15, 16, whole.size / 2, whole.size - 1] {
      write_file("warehouse.data", whole[..size])
      expect run_command(job.arguments) == refused(2, damaged_file)
      expect scenarios.read_file_bytes("warehouse.data") == copy whole[..size]
    }
  })
}

test "a data file is refused even if its damage leaves it plausible" with scenarios {
  after_setup(() => {
    whole = scenarios.read_file_bytes("warehouse.data") else panic("setup was saved")
    write_file("warehouse.data", whole.replace("cup", "cap"))
    expect run_command("layout") == refused(2, damaged_file)
  })
}

test "a data file is refused whichever of its bytes is changed" with scenarios {
  set_time_limit(120s)
  flips: u8 = each(0x01, 0x80, 0xff)
  after_first_night(() => {
    whole = scenarios.read_file_bytes("warehouse.data") else panic("the first night was saved")
    for at in 0..whole.size {
      var damaged = copy whole
      damaged[at] ^= flips
      write_file("warehouse.data", damaged)
      expect run_command("layout") == refused(2, damaged_file)
    }
  })
}

test "a data file with an impossible count of orders is refused" with scenarios {
  count = each(-1.0, -1e306, 1e306, F64.infinity(), F64.from_bits(0x7ff8_0000_0000_0000))
  before_setup(() => {
    damaged = undated_list.replace(F64(20).bits().le_bytes(), count.bits().le_bytes())
    write_file("warehouse.data", damaged)
    expect run_command("night") == refused(2, damaged_file)
  })
}
