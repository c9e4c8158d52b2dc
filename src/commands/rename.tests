// Giving a row a new id.
import server/scenarios { CommandResult, run_command }
import ../main {
  dump_header, expect_no_change, history_header, pairings_header, refusal, report_header,
  stock_header, succeed, with_roses, with_store,
}

test "a renamed row keeps its stems and its days left, and the change reports nothing"
    with scenarios {
  with_store(["Freedom 7"], () => {
    file = dump_header + """
      harvest,H1,Freedom,2027-01-01,100,
      harvest,H22,Freedom,2027-01-03,80,
      shipment,TMP,Freedom,2027-01-05,60,4
      shipment,S2,Freedom,2027-01-06,70,

      """
    loaded = run_command("db load -", input: file)
    expect loaded.exit_code == 0
    expect loaded.stdout == report_header + """
      Freedom,2027-01-05,shipped,TMP,H22,2027-01-03,0,60
      Freedom,2027-01-06,shipped,S2,H1,2027-01-01,0,70
      Freedom,,in_stock,,H1,2027-01-01,0,30
      Freedom,,in_stock,,H22,2027-01-03,0,20

      """
    dumped = succeed("dump")

    expect run_command("db rename shipment TMP AWB-4471")
      == CommandResult { stdout: report_header, stderr: "saved as change 3\n" }
    expect run_command("db rename shipment S2 AWB-4471")
      == refusal("there's already a shipment AWB-4471, of Freedom on 2027-01-05")
    expect run_command("db rename harvest H22 H2")
      == CommandResult { stdout: report_header, stderr: "saved as change 4\n" }

    shipped = "Freedom,2027-01-05,shipped,AWB-4471,H2,2027-01-03,60\n"
    expect succeed("pairings") == pairings_header + shipped + """
      Freedom,2027-01-06,shipped,S2,H1,2027-01-01,70
      Freedom,,in_stock,,H1,2027-01-01,30
      Freedom,,in_stock,,H2,2027-01-03,20

      """
    expect succeed("trace shipment AWB-4471") == pairings_header + shipped
    expect succeed("stock")
      == stock_header + "Freedom,H1,2027-01-01,2,30\nFreedom,H2,2027-01-03,4,20\n"
    expect succeed("dump") == dumped.replace("TMP", "AWB-4471").replace("H22", "H2")
    expect succeed("changes") == history_header + """
      1,variety,Freedom,0
      2,load,-,4
      3,rename shipment,TMP to AWB-4471,0
      4,rename harvest,H22 to H2,0

      """
    expect succeed("report 2") == loaded.stdout and succeed("report 3") == report_header
  })
}

test "corrections go by a row's new id, and its old one is free" with scenarios {
  with_roses(() => {
    _ = succeed("rename shipment S2 H2")
    for command in ["void shipment S2", "trace shipment S2", "rename shipment S2 H2"] {
      expect run_command("db {command}") == refusal("there's no shipment S2")
    }

    _ = succeed("shipment S2 Freedom 2027-01-05 1")
    _ = succeed("shipment H2 Freedom 2027-01-04 75 --correct")
    expect succeed("dump")
      .ends_with("H2,Freedom,2027-01-04,75,0\nshipment,S2,Freedom,2027-01-05,1,0\n")

    _ = succeed("void shipment H2")
    expect succeed("dump")
      .ends_with("S1,Freedom,2027-01-02,60,0\nshipment,S2,Freedom,2027-01-05,1,0\n")
  })
}

test "a rename that's refused, or that gives the same id, changes nothing" with scenarios {
  with_roses(() => {
    for command in ["variety White 7", "harvest W1 White 2027-01-01 10"] { _ = succeed(command) }
    expect_no_change(() => {
      expect run_command("db rename harvest H1 H1") == CommandResult { stdout: report_header }
      expect run_command("db rename harvest H1 W1")
        == refusal("there's already a harvest W1, of White on 2027-01-01")
      for new_id in ["H3", "H1", "S1"] {
        expect run_command("db rename harvest S1 {new_id}") == refusal("there's no harvest S1")
      }

      for operands in ["harvest H1 ''", "harvest H1 'H\t3'", "harvest H1", "variety White Ivory"] {
        expect run_command("db rename {operands}").exit_code == 2
      }
    })
  })
}

test "a rename is refused if the row's new turn in its day would move stems" with scenarios {
  with_roses(() => {
    _ = succeed("shipment TMP Freedom 2027-01-04 10 --days-left 2")
    _ = succeed("harvest H3 Freedom 2027-01-03 80")
    expect_no_change(() => {
      expect run_command("db rename shipment TMP AWB-4471") == refusal(
        "renaming shipment TMP to AWB-4471 would move stems, since the shipments of 2027-01-04 go in "
          + "order of id: to move them, void it and enter it again with --days-left 2"
      )
      expect run_command("db rename harvest H2 H4") == refusal(
        "renaming harvest H2 to H4 would move stems, since the harvests of 2027-01-03 go in "
          + "order of id: to move them, void it and enter it again"
      )
    })
  })
}

test "a renamed row may pass another of its day, if no stems move" with scenarios {
  with_roses(() => {
    _ = succeed("shipment TMP Freedom 2027-01-02 10")
    expect succeed("rename shipment TMP 'AWB, 1'") == report_header
    expect succeed("pairings --on 2027-01-02") == pairings_header + """
      Freedom,2027-01-02,shipped,"AWB, 1",H1,2027-01-01,10
      Freedom,2027-01-02,shipped,S1,H1,2027-01-01,60
      Freedom,,in_stock,,H1,2027-01-01,30

      """
    expect succeed("changes").ends_with("\n7,rename shipment,\"TMP to AWB, 1\",0\n")
  })
}
