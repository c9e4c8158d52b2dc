// What one more shipment could take. listings.tests also compares this table with the model.
import server/scenarios { CommandResult, run_command }
import ../fixtures { Small, Trade }
import ../main { january, refusal, stock_header, succeed, with_machine, with_roses, with_store }
import ../rows { Name }
import ./trades { ShortTrade, load_trades }

test "stock is listed through its last day, and only of a variety that's there" with scenarios {
  with_roses(() => {
    expect succeed("stock --on 2027-01-10") == stock_header + "Freedom,H2,2027-01-03,0,50\n"
    expect succeed("stock --on 2027-01-11") == stock_header
    expect run_command("db stock --variety Fredom")
      == refusal("there's no variety Fredom: `variety` adds one")
  })
}

test "stock says how many of its stems a later shipment has booked" with scenarios {
  with_store(["Freedom 7"], () => {
    _ = succeed("harvest H1 Freedom 2027-01-01 100")
    _ = succeed("shipment S1 Freedom 2027-01-04 100")

    expect run_command("db stock --on 2027-01-02") == CommandResult {
      stdout: stock_header + "Freedom,H1,2027-01-01,6,100\n",
      stderr: "Freedom: later shipments take 100 of these stems\n",
    }
  })
}

test "more stems can be booked than one row can hold" with scenarios {
  most = Int.max_value()
  with_roses(() => {
    _ = succeed("variety Dried {most}")
    for id in ["A", "B"] {
      _ = succeed("harvest {id} Dried 0000-01-01 {most}")
      _ = succeed("shipment {id} Dried 9999-12-31 {most}")
    }

    expect run_command("db stock --on {each("0000-01-01", "9999-12-30")}").stderr
      == "Dried: later shipments take 18446744073709551614 of these stems\n"
    expect run_command("db stock --on 9999-12-31") == CommandResult { stdout: stock_header }
  })
}

// What `stock` says of the listed stems that ship after `on`. No row is later than day 12.
fn Trade.booked_line(self, variety: Name, on: Int, min_days_left: Int) -> Text {
  var booked = 0
  for pairing in @pairings(variety, 12) {
    :shipped(shipment, harvest) = pairing.link else continue
    is_listed = harvest.day <= on and harvest.day + @shelf_life - on >= min_days_left
    if is_listed and shipment.day > on { booked += pairing.stems }
  }

  if booked == 0 { "" } else { "{variety}: later shipments take {booked} of these stems\n" }
}

test "on any day, stock counts the listed stems that the model ships later" (
  red: ShortTrade,
  white: ShortTrade,
  asked: Small,
) with scenarios {
  set_time_limit(120s)
  with_machine(() => {
    _ = load_trades([("Red", red), ("White", white)])
    for on in 0..=12 {
      expect run_command("db stock --on {january(on)}").stderr
        == red.booked_line("Red", on, 0) + white.booked_line("White", on, 0)
      expect run_command("db stock --on {january(on)} --variety White --days-left {asked}").stderr
        == white.booked_line("White", on, asked)
    }
  })
}

fn last_number(line: Str) -> Int {
  line.cut_last(',').1?.to_int() else panic("it ends with one")
}

test "a seller can ship what's listed and isn't said to be booked, and leave nobody short" (
  red: ShortTrade,
  asked: Small,
) with scenarios {
  set_time_limit(120s)
  with_machine(() => {
    _ = load_trades([("Red", red)])
    short = last_number(succeed("balance").lines()[1])
    for on in 0..=12 {
      options = "--days-left {asked % 4}"
      listed = run_command("db stock --on {january(on)} {options}")
      booked = listed.stderr.words().filter_map(word => word.to_int()).sum()
      free = listed.stdout.lines()[1..].sum(line => last_number(line)) - booked
      if free == 0 { continue }

      // Its id comes after those of the day's other shipments.
      _ = succeed("shipment last Red {january(on)} {free} {options}")
      expect last_number(succeed("balance").lines()[1]) == short
      _ = succeed("void shipment last")
    }
  })
}
