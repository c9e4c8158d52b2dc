// Stores that earlier versions of the program wrote.
import server/scenarios { CommandResult, run_command }
import ../main { history_header, pairings_header, refusal, report_header, succeed, with_machine }

fn with_older_store(files: [(Str, [u8])], scene: fn()) {
  with_machine(() => {
    for (name, contents) in files { scenarios.write_file("db/{name}", contents) }
    scene()
  })
}

// The program wrote this before it kept reports. It has H1, of 100 stems, and S1, of 60.
const store_without_changes = embed "../golden/without_changes/"

// The program wrote this before a shipment could ask for days left. It has the rows of
// `with_roses`, which its second change loaded, and a marker between them.
const store_without_days_left = embed "../golden/without_days_left/"

test "a store from before reports were kept lists no changes, and its next is number 1"
    with scenarios {
  with_older_store(store_without_changes, () => {
    expect succeed("check") == "ok: 2 rows, 1 marker\n"
    expect succeed("harvest H1 Freedom 2027-01-01 100") == report_header
    expect succeed("changes") == history_header
    expect run_command("db report") == refusal("there are no changes yet")

    voided = report_header + """
      Freedom,2027-01-02,shipped,S1,H1,2027-01-01,60,0
      Freedom,,in_stock,,H1,2027-01-01,40,100

      """
    expect succeed("void shipment S1") == voided
    expect succeed("changes") == history_header + "1,void shipment,S1,2\n"
    expect succeed("report 1") == voided
  })
}

test "a store from before days left has the same pairings and reports" with scenarios {
  with_older_store(store_without_days_left, () => {
    expect succeed("check") == "ok: 4 rows, 2 markers\n"
    expect succeed("pairings") == pairings_header + """
      Freedom,2027-01-02,shipped,S1,H1,2027-01-01,60
      Freedom,2027-01-04,shipped,S2,H1,2027-01-01,40
      Freedom,2027-01-04,shipped,S2,H2,2027-01-03,30
      Freedom,,in_stock,,H2,2027-01-03,50

      """
    expect succeed("report 2") == report_header + """
      Freedom,2027-01-02,shipped,S1,H1,2027-01-01,0,60
      Freedom,2027-01-04,shipped,S2,H1,2027-01-01,0,40
      Freedom,2027-01-04,shipped,S2,H2,2027-01-03,0,30
      Freedom,,in_stock,,H2,2027-01-03,0,50

      """

    dumped = succeed("dump")
    expect dumped.ends_with("S1,Freedom,2027-01-02,60,0\nshipment,S2,Freedom,2027-01-04,70,0\n")
    expect run_command("db load -", input: dumped) == CommandResult { stdout: report_header }

    // The replay stops at a marker that the old program wrote, or carries on from one.
    asked = run_command("db shipment S1 Freedom 2027-01-02 60 --days-left 6 --correct")
    expect asked.stderr.contains("which matched; 0 pairings changed")
    expect succeed("shipment S2 Freedom 2027-01-04 70 --days-left 5 --correct")
      == report_header + """
        Freedom,2027-01-04,shipped,S2,H1,2027-01-01,40,0
        Freedom,2027-01-04,shipped,S2,H2,2027-01-03,30,70
        Freedom,,in_stock,,H1,2027-01-01,0,40
        Freedom,,in_stock,,H2,2027-01-03,50,10

        """
    expect succeed("check") == "ok: 4 rows, 2 markers\n"
  })
}

test "a row of an older store can be renamed" with scenarios {
  (files, number) = each((store_without_changes, 1), (store_without_days_left, 3))
  (kind, id) = each(("harvest", "H1"), ("shipment", "S1"))
  with_older_store(files, () => {
    listings = ["dump", "pairings", "stock", "check"]
    expected = listings.map(command => succeed(command).replace(id, "X"))
    expect run_command("db rename {kind} {id} X")
      == CommandResult { stdout: report_header, stderr: "saved as change {number}\n" }
    expect listings.map(command => succeed(command)) == expected
  })
}
