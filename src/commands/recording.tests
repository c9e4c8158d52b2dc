// `variety`, `harvest`, `shipment` and `void`, and the pairings that they report.
import server/scenarios { CommandResult, run_command }
import ../main { expect_no_change, refusal, report_header, succeed, with_roses, with_store }
import ./steps { DrawnRows, Step, Steps }

// Corrections

test "a backdated correction reports the pairings that changed" with scenarios {
  with_roses(() => {
    expect run_command("db shipment S1 Freedom 2027-01-02 110 --correct") == CommandResult {
      stdout: report_header + """
        Freedom,2027-01-02,shipped,S1,H1,2027-01-01,60,100
        Freedom,2027-01-02,short,S1,,,0,10
        Freedom,2027-01-04,shipped,S2,H1,2027-01-01,40,0
        Freedom,2027-01-04,shipped,S2,H2,2027-01-03,30,70
        Freedom,,in_stock,,H2,2027-01-03,50,10

        """,
      stderr: "Freedom: replayed 3 rows from the marker of 2027-01-01 to the end; "
        + "5 pairings changed\nsaved as change 6\n",
    }

    expect run_command("db shipment S1 Freedom 2027-01-02 100 --correct") == CommandResult {
      stdout: report_header + "Freedom,2027-01-02,short,S1,,,10,0\n",
      stderr: "Freedom: replayed 1 row from the marker of 2027-01-01 to the marker of 2027-01-02, "
        + "which matched; 1 pairing changed\nsaved as change 7\n",
    }
  })
}

test "voiding a row and changing a shelf life are corrections too" with scenarios {
  with_roses(() => {
    expect succeed("variety Freedom 2") == report_header + """
      Freedom,2027-01-04,expired,,H1,2027-01-01,0,40
      Freedom,2027-01-04,shipped,S2,H1,2027-01-01,40,0
      Freedom,2027-01-04,shipped,S2,H2,2027-01-03,30,70
      Freedom,,in_stock,,H2,2027-01-03,50,10

      """
    expect succeed("void shipment S1") == report_header + """
      Freedom,2027-01-02,shipped,S1,H1,2027-01-01,60,0
      Freedom,2027-01-04,expired,,H1,2027-01-01,40,100

      """
  })
}

test "a mistyped year and its correction don't report stems that merely aged" with scenarios {
  with_roses(() => {
    expect succeed("shipment S3 Freedom 2072-01-04 5")
      == report_header + "Freedom,2072-01-04,short,S3,,,0,5\n"
    if each(true, false) {
      expect succeed("void shipment S3") == report_header + "Freedom,2072-01-04,short,S3,,,5,0\n"
    } else {
      expect succeed("shipment S3 Freedom 2027-01-04 5 --correct") == report_header + """
        Freedom,2027-01-04,shipped,S3,H2,2027-01-03,0,5
        Freedom,2072-01-04,short,S3,,,5,0
        Freedom,,in_stock,,H2,2027-01-03,50,45

        """
    }
  })
}

test "a variety keeps its spacing of markers until it's given another" with scenarios {
  with_roses(() => {
    _ = succeed("variety Freedom 9")
    _ = succeed("variety Avalanche 5")
    expect succeed("varieties") == "variety,shelf_days,marker_every\nAvalanche,5,64\nFreedom,9,1\n"

    expect succeed("variety Freedom 9 --marker-every 100") == report_header
    expect succeed("check") == "ok: 4 rows, 2 markers\n"
  })
}

// Refusals

test "mistakes are refused, and repeats are harmless" with scenarios {
  with_roses(() => {
    expect run_command("db harvest H1 Freedom 2027-01-01 100")
      == CommandResult { stdout: report_header }
    expect run_command("db harvest H1 Freedom 2027-01-05 9")
      == refusal("harvest H1 is already 100 of Freedom on 2027-01-01: --correct replaces it")
    expect run_command("db harvest H3 Fredom 2027-01-05 9")
      == refusal("there's no variety Fredom: `variety` adds one")
    expect run_command("db void shipment H1") == refusal("there's no shipment H1")
    expect run_command("db init") == refusal("db: there's already a store here")
    expect run_command("other variety Freedom 7")
      == refusal("other: there's no store here: `init` makes one")

    for operands in [
      "H3 Freedom 2027-02-30 9",
      "H3 Freedom 2027-01-05 0",
      "H3 Freedom 2027-01-05 9223372036854775808",
      "'' Freedom 2027-01-05 9",
      "'H3 ' Freedom 2027-01-05 9",
      "'H\t3' Freedom 2027-01-05 9",
    ] {
      expect run_command("db harvest {operands}").exit_code == 2
    }
  })
}

test "a correction of an id that no row of its kind has is refused" with scenarios {
  with_roses(() => {
    _ = succeed("rename shipment S2 AWB-4471")
    expect_no_change(() => {
      for row in ["shipment S2", "shipment H1", "harvest S1", "harvest h1"] {
        expect run_command("db {row} Freedom 2027-01-04 55 --correct")
          == refusal("there's no {row}")
      }
    })
  })
}

// The kind and id of each row, in order.
fn dumped_ids() -> List<Text> {
  succeed("dump").lines()[1..].map(line => line.split(',').list()[..2].join(",")).sorted()
}

test "after any history, a correction succeeds just if its row is there, and adds no row" (
  steps: Steps,
  corrections: DrawnRows,
) with scenarios {
  set_time_limit(120s)
  with_store(["red 2", "white 2"], () => {
    for (step, _) in steps { _ = run_command("db {step.prepare()}") }

    ids = dumped_ids()
    for row in corrections {
      command = Step.record(row, true).prepare()
      if ids.has("{row.kind},R{row.id}") {
        _ = succeed(command)
        expect succeed("dump").contains("\n{row.cells().join(",")},")
      } else {
        expect_no_change(() => {
          expect run_command("db {command}") == refusal("there's no {row.kind} R{row.id}")
        })
      }

      expect dumped_ids() == ids
    }
  })
}
