// `pairings`, `trace` and `balance`, and what they share with `stock`.
import time
import server/scenarios { CommandResult, run_command }
import ../fixtures { Small, Trade }
import ../join { Pairing }
import ../main {
  balance_header, dump_header, five_column_header, january, pairings_header, refusal, report_header,
  run_with_no_output, stock_header, succeed, with_machine, with_roses, with_store,
}
import ../rows { Day, Kind, Name, RowKey }
import ./trades { ShortTrade, load_trades }

// What they print

test "pairings can be listed for a run of days, or traced from one row" with scenarios {
  with_roses(() => {
    expect succeed("pairings") == pairings_header + """
      Freedom,2027-01-02,shipped,S1,H1,2027-01-01,60
      Freedom,2027-01-04,shipped,S2,H1,2027-01-01,40
      Freedom,2027-01-04,shipped,S2,H2,2027-01-03,30
      Freedom,,in_stock,,H2,2027-01-03,50

      """
    expect succeed("pairings --from 2027-01-05 --on 2027-01-11")
      == pairings_header + "Freedom,2027-01-11,expired,,H2,2027-01-03,50\n"
    expect succeed("pairings --from 2027-02-01") == pairings_header
    expect succeed("trace harvest H2") == pairings_header + """
      Freedom,2027-01-04,shipped,S2,H2,2027-01-03,30
      Freedom,,in_stock,,H2,2027-01-03,50

      """
    expect succeed("trace shipment S1")
      == pairings_header + "Freedom,2027-01-02,shipped,S1,H1,2027-01-01,60\n"
    expect run_command("db trace harvest S1") == refusal("there's no harvest S1")
    expect run_command("db pairings --from 2027-01-05 --on 2027-01-04").exit_code == 2
  })
}

test "a balance shows shortages, and one variety never fills another's shipment" with scenarios {
  with_roses(() => {
    _ = succeed("variety 'Vendela, 50 cm' 5")
    _ = succeed("shipment S3 'Vendela, 50 cm' 2027-01-11 25")
    expect succeed("balance")
      == balance_header + "Freedom,180,130,50,0,130,0\n\"Vendela, 50 cm\",0,0,0,0,25,25\n"
    expect succeed("balance --variety Freedom --on 2027-01-03")
      == balance_header + "Freedom,180,60,0,120,60,0\n"
  })
}

test "ties go by id, byte by byte, in a load, a rename and each listing" with scenarios {
  with_machine(() => {
    expect run_command("db init") == CommandResult {}
    expect run_command("db variety Freedom 7 --marker-every 2")
      == CommandResult { stdout: report_header, stderr: "saved as change 1\n" }

    file = five_column_header + """
      harvest,H1,Freedom,2027-01-01,100
      harvest,H2,Freedom,2027-01-06,50
      harvest,H3,Freedom,2027-01-12,40
      shipment,S9,Freedom,2027-01-07,40
      shipment,S10,Freedom,2027-01-07,70
      shipment,S11,Freedom,2027-01-15,55

      """
    loaded = run_command("db load -", input: file)
    expect loaded.exit_code == 0 and loaded.stderr.ends_with("saved as change 2\n")
    expect loaded.stdout == report_header + """
      Freedom,2027-01-07,shipped,S10,H1,2027-01-01,0,70
      Freedom,2027-01-07,shipped,S9,H1,2027-01-01,0,30
      Freedom,2027-01-07,shipped,S9,H2,2027-01-06,0,10
      Freedom,2027-01-14,expired,,H2,2027-01-06,0,40
      Freedom,2027-01-15,shipped,S11,H3,2027-01-12,0,40
      Freedom,2027-01-15,short,S11,,,0,15

      """
    expect run_command("db rename shipment S9 S09") == refusal(
      "renaming shipment S9 to S09 would move stems, since the shipments of 2027-01-07 go in "
        + "order of id: to move them, void it and enter it again"
    )

    expired = "Freedom,2027-01-14,expired,,H2,2027-01-06,40\n"
    expect run_command("db trace harvest H2") == CommandResult {
      stdout: pairings_header + "Freedom,2027-01-07,shipped,S9,H2,2027-01-06,10\n" + expired,
      stderr: "as of 2027-01-15\n",
    }

    expect succeed("pairings --from 2027-01-08 --on 2027-01-14")
      == pairings_header + expired + "Freedom,,in_stock,,H3,2027-01-12,40\n"
    expect succeed("varieties") == "variety,shelf_days,marker_every\nFreedom,7,2\n"
    expect succeed("check") == "ok: 6 rows, 3 markers\n"
  })
}

test "the first and last dates and the largest numbers are exact" with scenarios {
  most = Int.max_value()
  with_roses(() => {
    _ = succeed("variety Dried {most} --marker-every {most}")
    _ = succeed("harvest A Dried 0000-01-01 {most}")
    _ = succeed("harvest B Dried 9999-12-31 {most}")
    _ = succeed("shipment C Dried 9999-12-31 1")
    expect succeed("balance --variety Dried")
      == balance_header + "Dried,18446744073709551614,1,0,18446744073709551613,1,0\n"
    expect succeed("stock --days-left {most}")
      == stock_header + "Dried,B,9999-12-31,{most},{most}\n"
    expect succeed("stock --on 0000-01-02")
      == stock_header + "Dried,A,0000-01-01,{most - 1},{most}\n"
    expect succeed("trace harvest A")
      == pairings_header
        + "Dried,9999-12-31,shipped,C,A,0000-01-01,1\nDried,,in_stock,,A,0000-01-01,{most - 1}\n"
    expect succeed("dump").starts_with(
      dump_header + """
        harvest,A,Dried,0000-01-01,{most},
        harvest,B,Dried,9999-12-31,{most},
        shipment,C,Dried,9999-12-31,1,0
        """
    )
  })
}

// The day that they're as of

test "every listing is as of the store's latest row, whatever its variety" with scenarios {
  with_roses(() => {
    _ = succeed("variety Avalanche 5")
    _ = succeed("harvest A1 Avalanche 2027-01-11 25")

    expired = "Freedom,2027-01-11,expired,,H2,2027-01-03,50\n"
    expect succeed("trace harvest H2")
      == pairings_header + "Freedom,2027-01-04,shipped,S2,H2,2027-01-03,30\n" + expired
    expect succeed("pairings --variety Freedom").ends_with(expired)
    expect succeed("balance --variety Freedom") == balance_header + "Freedom,180,130,50,0,130,0\n"
  })
}

test "when a mistyped year empties the stock, the balance names that date" with scenarios {
  with_roses(() => {
    _ = succeed("variety Vendela 5")
    _ = succeed("harvest V1 Vendela 2072-01-05 25")
    expect run_command("db balance") == CommandResult {
      stdout: balance_header + "Freedom,180,130,50,0,130,0\nVendela,25,0,0,25,0,0\n",
      stderr: "as of 2072-01-05\n",
    }
  })
}

type FewDays = List<Day> where 1 <= it.size <= 3

fn date_of(day: Day) -> Text { time.Date.from_day_number(day).text() }

test "a listing that isn't given a day names the one that it's as of" (
  red_day: Day,
  white_days: FewDays,
  from: Day,
) with scenarios {
  set_time_limit(120s)
  with_store(["Red 7", "White 7"], () => {
    _ = succeed("harvest R Red {date_of(red_day)} 10")
    for at, day in white_days { _ = succeed("shipment W{at} White {date_of(day)} 10") }

    // A row that's been voided doesn't count, however late it was.
    _ = succeed("void shipment W0")
    latest = max(red_day, white_days[1..].max() else red_day)
    expect run_command("db trace harvest R").stderr == "as of {date_of(latest)}\n"

    for (command, day) in [
      ("pairings", latest),
      ("pairings --variety Red", latest),
      ("pairings --from {date_of(from)}", max(latest, from)),
      ("balance", latest),
      ("balance --variety Red", latest),
      ("stock", latest),
      ("stock --variety Red", latest),
    ] {
      dated = run_command("db {command} --on {date_of(day)}")
      expect dated.exit_code == 0 and dated.stderr == ""
      expect run_command("db {command}")
        == CommandResult { stdout: dated.stdout, stderr: "as of {date_of(day)}\n" }
    }
  })
}

test "only a store with no rows is listed without a day" with scenarios {
  with_store(["Red 7"], () => {
    expect run_command("db pairings") == CommandResult { stdout: pairings_header }
    expect run_command("db stock") == CommandResult { stdout: stock_header }
    expect run_command("db balance")
      == CommandResult { stdout: balance_header + "Red,0,0,0,0,0,0\n" }

    _ = succeed("shipment S1 Red 0000-01-01 1")
    for command in ["pairings", "trace shipment S1", "balance", "stock"] {
      expect run_command("db {command}").stderr == "as of 0000-01-01\n"
    }
  })
}

test "the day is named even if a listing's reader has gone" with scenarios {
  with_roses(() => {
    ran = run_with_no_output("db {each("pairings", "trace harvest H1", "balance", "stock")}")
    expect ran == CommandResult { exit_code: 141, stderr: "as of 2027-01-04\n" }
  })
}

// Against the model

fn lines(variety: Str, pairings: [Pairing]) -> Text {
  pairings
    .map(pairing => {
      cells = match pairing.link {
        :shipped(shipment, harvest) =>
          "{january(shipment.day)},shipped,{shipment.id},{harvest.id},{january(harvest.day)}"
        :short(shipment) => "{january(shipment.day)},short,{shipment.id},,"
        :expired(harvest, day) => "{january(day)},expired,,{harvest.id},{january(harvest.day)}"
        :in_stock(harvest) => ",in_stock,,{harvest.id},{january(harvest.day)}"
      }

      "{variety},{cells},{pairing.stems}\n"
    })
    .join("")
}

fn totals(variety: Str, pairings: [Pairing]) -> Text {
  var shipped = 0, short = 0, expired = 0, in_stock = 0
  for pairing in pairings {
    match pairing.link {
      :shipped(_, _) => shipped += pairing.stems
      :short(_) => short += pairing.stems
      :expired(_, _) => expired += pairing.stems
      :in_stock(_) => in_stock += pairing.stems
    }
  }

  (harvested, ordered) = (shipped + expired + in_stock, shipped + short)
  "{variety},{harvested},{shipped},{expired},{in_stock},{ordered},{short}\n"
}

fn Trade.stock_lines(self, variety: Name, on: Int, min_days_left: Int) -> Text {
  var text = ""
  for pairing in @pairings(variety, on) {
    :in_stock(harvest) = pairing.link else continue
    days_left = harvest.day + @shelf_life - on
    if days_left >= min_days_left {
      text.add("{variety},{harvest.id},{january(harvest.day)},{days_left},{pairing.stems}\n")
    }
  }

  text
}

fn mentions(pairing: Pairing, kind: Kind, key: RowKey) -> Bool {
  match kind {
    :harvest => pairing.link is :shipped(_, harvest) | :expired(harvest, _) | :in_stock(harvest)
      and harvest == key
    :shipment => pairing.link is :shipped(shipment, _) | :short(shipment) and shipment == key
  }
}

test "the listings print what the model says" (
  red: ShortTrade,
  white: ShortTrade,
  on: Small,
  asked: Small,
) with scenarios {
  set_time_limit(120s)
  trades: List<(Text, Trade)> = [("Red", red), ("White", white)]
  with_machine(() => {
    latest = load_trades(trades)
    for (option, day) in [("", latest), ("--on {january(on)}", on)] {
      (of_red, of_white) = (red.pairings("Red", day), white.pairings("White", day))
      expect succeed("pairings {option}")
        == pairings_header + lines("Red", of_red) + lines("White", of_white)
      expect succeed("pairings --variety White {option}")
        == pairings_header + lines("White", of_white)
      expect succeed("balance {option}")
        == balance_header + totals("Red", of_red) + totals("White", of_white)
      expect succeed("stock {option}")
        == stock_header + red.stock_lines("Red", day, 0) + white.stock_lines("White", day, 0)
      expect succeed("stock --variety White --days-left {asked} {option}")
        == stock_header + white.stock_lines("White", day, asked)
    }

    of_red = red.pairings("Red", latest)
    for kind in Kind.all {
      for row in red.table(kind, "Red") {
        expect succeed("trace {kind} {row.key.id}")
          == pairings_header + lines("Red", of_red.filter(each => mentions(each, kind, row.key)))
      }
    }
  })
}
