// Numbering each change and keeping its report, and `changes` and `report`.
import shlex
import server/scenarios { CommandResult, run_command }
import ../main {
  balance_header, five_column_header, history_header, make_store, refusal, report_header,
  run_with_no_output, succeed, varieties_and_rows, with_machine, with_roses, with_store,
}
import ./steps { Steps }

// Listing changes and printing their reports

test "changes are listed, and an earlier one's report is as it was" with scenarios {
  with_machine(() => {
    expect run_command("db init") == CommandResult {}
    expect run_command("db variety Freedom 7")
      == CommandResult { stdout: report_header, stderr: "saved as change 1\n" }

    file = five_column_header + """
      harvest,H1,Freedom,2027-01-01,100
      harvest,H2,Freedom,2027-01-03,80
      shipment,S1,Freedom,2027-01-04,60
      shipment,S2,Freedom,2027-01-05,70

      """
    loaded = run_command("db load -", input: file)
    expect loaded.exit_code == 0
    expect loaded.stdout == report_header + """
      Freedom,2027-01-04,shipped,S1,H1,2027-01-01,0,60
      Freedom,2027-01-05,shipped,S2,H1,2027-01-01,0,40
      Freedom,2027-01-05,shipped,S2,H2,2027-01-03,0,30
      Freedom,,in_stock,,H2,2027-01-03,0,50

      """

    corrected = report_header + """
      Freedom,2027-01-04,shipped,S1,H1,2027-01-01,60,50
      Freedom,2027-01-04,shipped,S1,H2,2027-01-03,0,10
      Freedom,2027-01-05,shipped,S2,H1,2027-01-01,40,0
      Freedom,2027-01-05,shipped,S2,H2,2027-01-03,30,70
      Freedom,,in_stock,,H2,2027-01-03,50,0

      """
    expect succeed("harvest H1 Freedom 2027-01-01 50 --correct") == corrected
    expect succeed("void shipment S2") == report_header + """
      Freedom,2027-01-05,shipped,S2,H2,2027-01-03,70,0
      Freedom,,in_stock,,H2,2027-01-03,0,70

      """
    expect succeed("changes") == history_header + """
      1,variety,Freedom,0
      2,load,-,4
      3,harvest,H1,5
      4,void shipment,S2,2

      """
    expect succeed("report 3") == corrected
    expect run_command("db balance") == CommandResult {
      stdout: balance_header + "Freedom,130,60,0,70,60,0\n",
      stderr: "as of 2027-01-04\n",
    }
  })
}

test "a file is listed as it was given, even if its name couldn't be an id" with scenarios {
  (name, cell) = each(("a, \"b\"", "\"a, \"\"b\"\"\""), ("a\nb", "\"a\nb\""), (" a ", " a "))
  with_roses(() => {
    scenarios.write_file(name, five_column_header + "harvest,H3,Freedom,2027-01-04,1\n")
    _ = succeed(shlex.join(["load", name]))
    expect succeed("changes").ends_with("\n6,load,{cell},1\n")
  })
}

test "a change to several varieties is reported in order of name" with scenarios {
  with_roses(() => {
    _ = succeed("variety White 5")
    late = "harvest,=A,White,2027-01-04,5\n"
      + "shipment,S0,Freedom,2026-12-01,1\nshipment,S3,Freedom,2027-01-04,2\n"
    expect run_command("db load -", input: five_column_header + late) == CommandResult {
      stdout: report_header + """
        Freedom,2026-12-01,short,S0,,,0,1
        Freedom,2027-01-04,shipped,S3,H2,2027-01-03,0,2
        Freedom,,in_stock,,H2,2027-01-03,50,48
        White,,in_stock,,=A,2027-01-04,0,5

        """,
      stderr: "Freedom: replayed 4 rows in 2 runs; 3 pairings changed\n"
        + "White: replayed 1 row from the start to the end; 1 pairing changed\nsaved as change 7\n",
    }
  })
}

test "a report of many pages is kept whole, and apart from the ones beside it" with scenarios {
  with_roses(() => {
    ids = List.filled_by(300, at => "{at.zero_pad(3)}{"é".repeat(if at == 7 { 5000 } else { 50 })}")
    file = five_column_header + ids.map(id => "shipment,{id},Freedom,2026-01-01,1\n").join("")
    expected = report_header + ids.map(id => "Freedom,2026-01-01,short,{id},,,0,1\n").join("")
    earlier = succeed("report")
    expect run_command("db load -", input: file).stdout == expected
    later = succeed("void shipment {ids[0]}")
    expect [5, 6, 7].map(number => succeed("report {number}")) == [earlier, expected, later]
  })
}

test "a number that no change has is refused, and anything else is a bad command line"
    with scenarios {
  with_roses(() => {
    for number in ["6", "{Int.max_value()}", "9223372036854775808", "1{"0".repeat(50)}"] {
      expect run_command("db report {number}") == refusal("there's no change {number}")
    }

    for operands in [
      "0", "00", "-1", "-- -1", "+", "++1", "1.0", "1e1", "one", "''", "' 1'", "1 2",
    ] {
      expect run_command("db report {operands}").exit_code == 2
    }

    // As with a row's stems, a plus sign and leading zeros are allowed.
    expect succeed("report +02") == succeed("report 2")

    make_store("empty", [])
    expect run_command("empty changes") == CommandResult { stdout: history_header }
    expect run_command("empty report") == refusal("there are no changes yet")
    expect run_command("empty report 1") == refusal("there's no change 1")
  })
}

// Reports that are lost

test "a change whose report is lost is saved, and says so" with scenarios {
  with_roses(() => {
    file = five_column_header + "harvest,H3,Freedom,2027-01-05,1\n"
    ran = run_with_no_output("db load -", input: file)
    expect ran.exit_code == 4
    expect ran.stderr.starts_with("fifm: the change is saved, but its report was lost")
    expect succeed("dump").contains("H3")
  })
}

test "a lost report can be printed again, as its message says" with scenarios {
  with_roses(() => {
    file = five_column_header + "harvest,H1,Freedom,2027-01-01,50\n"
    ran = run_with_no_output("db load - --correct", input: file)
    expect ran.exit_code == 4
    expect succeed("harvest H1 Freedom 2027-01-01 50 --correct") == report_header
    expect succeed("report 6") == report_header + """
      Freedom,2027-01-02,shipped,S1,H1,2027-01-01,60,50
      Freedom,2027-01-02,short,S1,,,0,10
      Freedom,2027-01-04,shipped,S2,H1,2027-01-01,40,0
      Freedom,2027-01-04,shipped,S2,H2,2027-01-03,30,70
      Freedom,,in_stock,,H2,2027-01-03,50,10

      """
    expect ran.stderr.ends_with("It's change 6, and `report 6` prints it\n")
  })
}

// The store `twin` gets the same commands, and shows what a lost report would have been.
test "each command that alters the store takes the next number, and its report is kept for good" (
  steps: Steps,
) with scenarios {
  set_time_limit(120s)
  with_store(["red 2"], () => {
    make_store("twin", ["red 2"])
    var printed: List<Text> = [report_header], listed = history_header + "1,variety,red,0\n"
    for (step, is_report_lost) in steps {
      command = step.prepare()
      before = varieties_and_rows()
      twin = run_command("twin {command}")
      if is_report_lost {
        ran = run_with_no_output("db {command}")
        expect ran.exit_code == if twin.exit_code == 0 { 4 } else { 1 }
        expect ran.stderr.contains("`report {printed.size + 1}`")
          == (varieties_and_rows() != before)
      } else {
        expect run_command("db {command}") == twin
      }

      if varieties_and_rows() != before {
        printed.push(twin.stdout)
        listed.add("{printed.size},{step.cause()},{twin.stdout.count("\n") - 1}\n")
        expect twin.stderr.ends_with("saved as change {printed.size}\n")
      } else if twin.exit_code == 0 {
        expect twin == CommandResult { stdout: report_header }
      }

      expect succeed("report") == printed.last()
      expect succeed("changes") == listed
    }

    for at, report in printed {
      expect run_command("db report {at + 1}") == CommandResult { stdout: report }
    }

    expect run_command("db report {printed.size + 1}").exit_code == 1
  })
}
