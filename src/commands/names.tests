// Names and ids that have a space at one end.
import server/scenarios { run_command }
import ../fixtures { drafts }
import ../ledger
import ../main {
  balance_header, expect_no_change, five_column_header, pairings_header, report_header, succeed,
  with_roses,
}
import ../rows { Record, Row, RowKey }
import ../storage/store

test "a row whose id has gained a no-break space isn't counted twice" with scenarios {
  with_roses(() => {
    expect run_command(
      "db load -",
      input: "{five_column_header}harvest,H1\u{a0},Freedom,2027-01-01,100\n",
    ).exit_code == 1
    expect succeed("balance") == balance_header + "Freedom,180,130,0,50,130,0\n"
  })
}

test "no command adds a name with any kind of space at either end" with scenarios {
  spaces = List
    .filled_by(0x10000, code => code)
    .filter_map(code => Char.of(u32(code)))
    .filter(c => c.is_space())
  with_roses(() => {
    expect_no_change(() => {
      for space in spaces {
        for name in ["{space}X", "X{space}", "{space}"] {
          for command in [
            "variety '{name}' 7",
            "harvest '{name}' Freedom 2027-01-05 1",
            "shipment '{name}' Freedom 2027-01-05 1",
            "rename harvest H1 '{name}'",
          ] {
            expect run_command("db {command}").exit_code == 2
          }

          file = "{five_column_header}harvest,\"{name}\",Freedom,2027-01-05,1\n"
          expect run_command("db load -", input: file).exit_code == 1
        }
      }
    })

    _ = succeed("harvest 'H\u{a0}3' Freedom 2027-01-05 1")
  })
}

test "a saved name with a no-break space at one end can still be read and cleared up"
    with scenarios {
  with_roses(() => {
    (variety, id) = ("White\u{a0}", "H1\u{a0}")
    row = Row { key: RowKey { day: 0, id }, stems: 5 }
    scenarios.main_host().run_function(() => store.change("db", (edit db) => {
      _ = ledger.set_variety(edit db, variety, 7, none)
      _ = ledger.record(edit db, drafts([Record { kind: :harvest, variety, row }]), :add)
    }))

    expect succeed("pairings --variety '{variety}'") == succeed("trace harvest '{id}'")
    if each(true, false) {
      expect succeed("void harvest '{id}'")
        == report_header + "{variety},1970-01-09,expired,,{id},1970-01-01,5,0\n"
    } else {
      expect run_command("db rename harvest '{id}' '{id}'").exit_code == 2
      expect succeed("rename harvest '{id}' W1") == report_header
      expect succeed("trace harvest W1")
        == pairings_header + "{variety},1970-01-09,expired,,W1,1970-01-01,5\n"
    }
  })
}
