// Shipments that ask for days left. load.tests has the column that gives them in a file.
import server/scenarios { CommandResult, run_command }
import ../main {
  dump_header, make_store, pairings_header, refusal, report_header, stock_header, succeed,
  with_roses, with_store,
}

test "a shipment that asks for days left passes over older stems, and may be short" with scenarios {
  with_roses(() => {
    expect succeed("shipment S2 Freedom 2027-01-04 90 --days-left 5 --correct")
      == report_header + """
        Freedom,2027-01-04,shipped,S2,H1,2027-01-01,40,0
        Freedom,2027-01-04,shipped,S2,H2,2027-01-03,30,80
        Freedom,2027-01-04,short,S2,,,0,10
        Freedom,,in_stock,,H1,2027-01-01,0,40
        Freedom,,in_stock,,H2,2027-01-03,50,0

        """
    expect succeed("shipment S3 Freedom 2027-01-04 5 --days-left {each(8, Int.max_value())}")
      == report_header + "Freedom,2027-01-04,short,S3,,,0,5\n"
  })
}

test "days left are a whole number from 0 up, and only a shipment asks for them" with scenarios {
  with_roses(() => {
    for number in ["-1", "1.5", "1e1", "four", "''", "' 1'", "9223372036854775808", ""] {
      expect run_command("db shipment S3 Freedom 2027-01-04 5 --days-left {number}").exit_code == 2
      expect run_command("db stock --days-left {number}").exit_code == 2
    }

    expect run_command("db harvest H3 Freedom 2027-01-04 5 --days-left 0").exit_code == 2
  })
}

test "other days left need --correct, and are a change even if no pairing changes" with scenarios {
  with_roses(() => {
    row = "db shipment S1 Freedom 2027-01-02 60"
    already = "shipment S1 is already 60 of Freedom on 2027-01-02"
    expect run_command("{row} --days-left 0") == CommandResult { stdout: report_header }
    expect run_command("{row}0") == refusal("{already}: --correct replaces it")
    expect run_command("{row} --days-left 3")
      == refusal("{already} with --days-left 0: --correct replaces it")

    corrected = run_command("{row} --days-left 3 --correct")
    expect corrected.stdout == report_header and corrected.stderr.ends_with("saved as change 6\n")
    expect succeed("changes").ends_with("\n6,shipment,S1,0\n")

    for same in [row, "{row} --correct", "{row} --days-left 3"] {
      expect run_command(same) == CommandResult { stdout: report_header }
    }

    for other in ["{row} --days-left 0", "{row} --days-left 4", "{row}0"] {
      expect run_command(other) == refusal("{already} with --days-left 3: --correct replaces it")
    }
  })
}

test "a shipment keeps its days left wherever it moves, until it's given others or voided"
    with scenarios {
  with_roses(() => {
    for command in [
      "variety White 7",
      "harvest W1 White 2027-01-01 10",
      "shipment S3 Freedom 2027-01-04 5 --days-left 4",
      "shipment S3 White 2027-01-05 6 --correct",
    ] {
      _ = succeed(command)
    }

    expect succeed("trace shipment S3") == pairings_header + "White,2027-01-05,short,S3,,,6\n"

    if each(true, false) {
      _ = succeed("shipment S3 White 2027-01-05 6 --days-left 0 --correct")
    } else {
      _ = succeed("void shipment S3")
      _ = succeed("shipment S3 White 2027-01-05 6")
    }

    expect succeed("trace shipment S3")
      == pairings_header + "White,2027-01-05,shipped,S3,W1,2027-01-01,6\n"
  })
}

test "days left go through a load, a correction, a new shelf life, the stock and a dump"
    with scenarios {
  with_store(["Freedom 7"], () => {
    harvests = dump_header + """
      harvest,H1,Freedom,2027-01-01,100,
      harvest,H2,Freedom,2027-01-03,40,
      harvest,H3,Freedom,2027-01-05,50,

      """
    file = harvests + """
      shipment,S1,Freedom,2027-01-06,60,4
      shipment,S2,Freedom,2027-01-06,30,
      shipment,S3,Freedom,2027-01-07,50,5

      """
    loaded = run_command("db load -", input: file)
    expect loaded.exit_code == 0
    expect loaded.stdout == report_header + """
      Freedom,2027-01-06,shipped,S1,H2,2027-01-03,0,40
      Freedom,2027-01-06,shipped,S1,H3,2027-01-05,0,20
      Freedom,2027-01-06,shipped,S2,H1,2027-01-01,0,30
      Freedom,2027-01-07,shipped,S3,H3,2027-01-05,0,30
      Freedom,2027-01-07,short,S3,,,0,20
      Freedom,,in_stock,,H1,2027-01-01,0,70

      """
    expect succeed("stock --on 2027-01-06")
      == stock_header + "Freedom,H1,2027-01-01,2,70\nFreedom,H3,2027-01-05,6,30\n"
    expect succeed("shipment S1 Freedom 2027-01-06 45 --correct") == report_header + """
      Freedom,2027-01-06,shipped,S1,H3,2027-01-05,20,5
      Freedom,2027-01-07,shipped,S3,H3,2027-01-05,30,45
      Freedom,2027-01-07,short,S3,,,20,5

      """
    expect succeed("variety Freedom 9") == report_header + """
      Freedom,2027-01-06,shipped,S1,H1,2027-01-01,0,45
      Freedom,2027-01-06,shipped,S1,H2,2027-01-03,40,0
      Freedom,2027-01-06,shipped,S1,H3,2027-01-05,5,0
      Freedom,2027-01-07,shipped,S3,H2,2027-01-03,0,40
      Freedom,2027-01-07,shipped,S3,H3,2027-01-05,45,10
      Freedom,2027-01-07,short,S3,,,5,0
      Freedom,,in_stock,,H1,2027-01-01,70,25
      Freedom,,in_stock,,H3,2027-01-05,0,40

      """
    expect run_command("db stock --days-left 4") == CommandResult {
      stdout: stock_header + "Freedom,H3,2027-01-05,7,40\n",
      stderr: "as of 2027-01-07\n",
    }

    dumped = succeed("dump")
    expect dumped == harvests + """
      shipment,S1,Freedom,2027-01-06,45,4
      shipment,S2,Freedom,2027-01-06,30,0
      shipment,S3,Freedom,2027-01-07,50,5

      """
    make_store("new", ["Freedom 9"])
    expect run_command("new load -", input: dumped).exit_code == 0
    expect run_command("new pairings").stdout == succeed("pairings")
  })
}
