// `load` and `dump`. sheet.tests has more about a file's columns and cells.
import shlex
import time
import server/scenarios { CommandResult, run_command }
import ../main {
  dump_header, expect_no_change, five_column_header, history_header, refusal, report_header,
  stock_header, succeed, with_roses, with_store,
}
import ../rows { Draft, NewName, Record }
import ../sheet

// Files that load

test "a file is loaded in any order, and dumped as it can be loaded" with scenarios {
  with_roses(() => {
    late = "stems,kind,id,variety,date,note\r\n5,shipment,\"S,0\",Freedom,2026-12-31,rush\r\n"
      + "9,harvest,H0,Freedom,2026-12-30,\r\n"
    _ = succeed("load -", input: late)

    dumped = succeed("dump")
    expect dumped == dump_header + """
      harvest,H0,Freedom,2026-12-30,9,
      harvest,H1,Freedom,2027-01-01,100,
      harvest,H2,Freedom,2027-01-03,80,
      shipment,"S,0",Freedom,2026-12-31,5,0
      shipment,S1,Freedom,2027-01-02,60,0
      shipment,S2,Freedom,2027-01-04,70,0

      """
    expect run_command("db load -", input: dumped) == CommandResult { stdout: report_header }
  })
}

test "any row is dumped just as it was loaded" (record: Record, variety: NewName) with scenarios {
  id = NewName.of(record.row.key.id) else "=1+1, \"é\""
  date = time.Date.from_day_number(record.row.key.day)
  days_left = if record.kind == :shipment { some(record.row.min_days_left) } else { none }
  cells: List<Text> = [
    record.kind.name,
    id,
    variety,
    "{date}",
    "{record.row.stems}",
    days_left.map(days => "{days}") else "",
  ]
  quoted = cells.map(cell => "\"" + cell.replace("\"", "\"\"") + "\"").join(",")
  with_store([shlex.join(["--", variety, "7"])], () => {
    _ = succeed("load -", input: "{dump_header}{quoted}\n")
    expect sheet.parse(succeed("dump"))
      == [Draft.new(record.kind, id, variety, date, record.row.stems, days_left)]
  })
}

test "columns that aren't needed are ignored, even if two have one name" with scenarios {
  with_roses(() => {
    file = "kind,id,note,variety,date,stems,note\nharvest,H3,a,Freedom,2027-01-05,1,b\n"
    _ = succeed("load -", input: file)
    expect succeed("dump").contains("harvest,H3,Freedom,2027-01-05,1,\n")
  })
}

test "a file that doesn't give a shipment's days left leaves them as they are" with scenarios {
  with_roses(() => {
    _ = succeed("shipment S2 Freedom 2027-01-04 70 --days-left 5 --correct")
    (header, end) = each((five_column_header, "\n"), (dump_header, ",\n"))
    expect run_command("db load -", input: "{header}shipment,S2,Freedom,2027-01-04,70{end}")
      == CommandResult { stdout: report_header }

    file = "{header}shipment,S2,Freedom,2027-01-05,75{end}shipment,S3,Freedom,2027-01-05,1{end}"
    _ = succeed("load - --correct", input: file)
    expect succeed("dump")
      .ends_with("S2,Freedom,2027-01-05,75,5\nshipment,S3,Freedom,2027-01-05,1,0\n")
  })
}

// Files that are refused

test "one bad row refuses the whole file" with scenarios {
  with_roses(() => {
    expect_no_change(() => {
      for (bad_row, message) in [
        ("harvest,H4,Freedom,2027-01-05,-1", "line 3"),
        ("harvest,H4,Freedom,5 Jan,1", "line 3"),
        ("return,H4,Freedom,2027-01-05,1", "line 3"),
        ("harvest,H\u{0}4,Freedom,2027-01-05,1", "line 3"),
        ("harvest,H4,Freedom", "line 3"),
        ("harvest,H3,Freedom,2027-01-06,1", "harvest H3 is listed twice"),
        ("harvest,H4,Fredom,2027-01-05,1", "there's no variety Fredom"),
        ("harvest,H1,Freedom,2027-01-05,1", "harvest H1 is already"),
      ] {
        ran = run_command(
          "db load -",
          input: "{five_column_header}harvest,H3,Freedom,2027-01-05,1\n{bad_row}\n",
        )
        expect ran.exit_code == 1 and ran.stderr.contains(message)
      }

      latin_1 = concat([five_column_header, "harvest,Ros", [0xe9], ",Freedom,2027-01-05,1\n"])
      expect run_command("db load -", input: latin_1)
        == refusal("the file can't be loaded: it isn't UTF-8")
    })
  })
}

test "one bad days_left refuses the whole file" with scenarios {
  with_roses(() => {
    expect_no_change(() => {
      for (bad_row, message) in [
        ("shipment,S4,Freedom,2027-01-05,1,-1", "line 3"),
        ("harvest,H3,Freedom,2027-01-05,1,0", "harvest H3 has days_left"),
        ("shipment,S2,Freedom,2027-01-04,70,1", "with --days-left 0"),
      ] {
        file = "{dump_header}shipment,S3,Freedom,2027-01-05,1,2\n{bad_row}\n"
        ran = run_command("db load -", input: file)
        expect ran.exit_code == 1 and ran.stderr.contains(message)
      }
    })
  })
}

test "a file whose days left are under a misspelled heading is refused" with scenarios {
  with_store(["Freedom 7"], () => {
    file = """
      kind,id,variety,date,stems,days-left
      harvest,H1,Freedom,2027-01-01,100,
      harvest,H2,Freedom,2027-01-05,80,
      shipment,S1,Freedom,2027-01-07,60,4

      """
    expect run_command("db load -{each("", " --correct")}", input: file)
      == refusal(`the file can't be loaded: the heading "days-left" has to be spelled days_left`)
    expect succeed("dump") == dump_header
    expect succeed("changes") == history_header + "1,variety,Freedom,0\n"
  })
}

test "a file goes from a misspelled heading to corrections and booked stock" with scenarios {
  with_store(["Freedom 7"], () => {
    file = """
      kind,id,variety,date,stems,Days-Left,note
      harvest,H1,Freedom,2027-01-01,100,,north house
      harvest,H2,Freedom,2027-01-05,80,,
      harvest,H3,Freedom,2027-01-06,90,,
      shipment,S1,Freedom,2027-01-06,15,,
      shipment,S2,Freedom,2027-01-07,60,4,by sea
      shipment,S3,Freedom,2027-01-09,50,,

      """
    expect run_command("db load -", input: file)
      == refusal(`the file can't be loaded: the heading "Days-Left" has to be spelled days_left`)

    loaded = run_command("db load -", input: file.replace("Days-Left", "days_left"))
    expect loaded.exit_code == 0 and loaded.stderr.ends_with("saved as change 2\n")
    expect loaded.stdout == report_header + """
      Freedom,2027-01-06,shipped,S1,H1,2027-01-01,0,15
      Freedom,2027-01-07,shipped,S2,H2,2027-01-05,0,60
      Freedom,2027-01-09,expired,,H1,2027-01-01,0,85
      Freedom,2027-01-09,shipped,S3,H2,2027-01-05,0,20
      Freedom,2027-01-09,shipped,S3,H3,2027-01-06,0,30
      Freedom,,in_stock,,H3,2027-01-06,0,60

      """
    expect run_command("db shipment TMP Freedom 2027-01-07 55 --correct")
      == refusal("there's no shipment TMP")
    expect run_command("db stock --on 2027-01-05") == CommandResult {
      stdout: stock_header + "Freedom,H1,2027-01-01,3,100\nFreedom,H2,2027-01-05,7,80\n",
      stderr: "Freedom: later shipments take 95 of these stems\n",
    }

    late = "shipment,S2,Freedom,2027-01-07,55,\nshipment,S4,Freedom,2027-01-08,10,\n"
    corrected = run_command("db load - --correct", input: dump_header + late)
    expect corrected.exit_code == 0 and corrected.stderr.ends_with("saved as change 3\n")
    expect corrected.stdout == report_header + """
      Freedom,2027-01-07,shipped,S2,H2,2027-01-05,60,55
      Freedom,2027-01-08,shipped,S4,H1,2027-01-01,0,10
      Freedom,2027-01-09,expired,,H1,2027-01-01,85,75
      Freedom,2027-01-09,shipped,S3,H2,2027-01-05,20,25
      Freedom,2027-01-09,shipped,S3,H3,2027-01-06,30,25
      Freedom,,in_stock,,H3,2027-01-06,60,65

      """
    expect run_command("db stock --on 2027-01-07 --days-left 6") == CommandResult {
      stdout: stock_header + "Freedom,H3,2027-01-06,6,90\n",
      stderr: "Freedom: later shipments take 25 of these stems\n",
    }
  })
}
