// Stores whose files have been damaged, and `check`.
import server/scenarios { CommandResult, run_command }
import ../main {
  balance_header, five_column_header, has_been_compacted, january, report_header, succeed,
  with_roses, with_store,
}

fn saved_file(name: Str) -> List<u8> {
  scenarios.read_file_bytes("db/{name}") else panic("the store has that file")
}

// Saves `sound` as the store's pages, with a bit flipped in the byte `at`.
fn damage_pages(sound: [u8], at: Int) {
  var damaged = copy sound
  damaged[at] ^= 1
  scenarios.write_file("db/pages.1", damaged)
}

// Only a report has an id between commas.
fn damage_report(sound: [u8], id: Str) {
  damage_pages(sound, sound.find_bytes(",{id},") else panic("the report is saved"))
}

test "check passes a sound store, and no command reads a damaged one" with scenarios {
  with_roses(() => {
    expect succeed("check") == "ok: 4 rows, 4 markers\n"

    saved = saved_file("pages.1")
    damage_pages(saved, saved.size - 1)
    for command in ["check", "pairings", "balance", "stock", "dump", "void harvest H1"] {
      ran = run_command("db {command}")
      expect ran.exit_code == 3 and ran.stderr.starts_with("fifm: db: the store is damaged")
      expect ran.stdout == ""
    }
  })
}

test "a store that has lost its head is damaged, and not missing" with scenarios {
  with_roses(() => {
    scenarios.remove_file("db/head")
    expect run_command("db check") == CommandResult {
      exit_code: 3,
      stderr: "fifm: db: the store is damaged: its head is missing\n",
    }
  })
}

test "wherever a store of many pages is damaged, a command is either right or refused"
    with scenarios {
  set_time_limit(120s)
  with_roses(() => {
    var file = copy five_column_header
    for day in 0..30 {
      file.add("harvest,{"h".repeat(40)}{day},Freedom,{january(day)},10\n")
      file.add("shipment,{"s".repeat(40)}{day},Freedom,{january(day)},7\n")
    }

    _ = succeed("load -", input: file)
    saved = saved_file("pages.1")
    head = saved_file("head")
    commands = [
      "dump",
      "pairings",
      "balance",
      "trace harvest H1",
      "changes",
      "report 6",
      "void shipment {"s".repeat(40)}9",
    ]
    sound_outputs = commands.map(command => succeed(command))

    // The step is shorter than any leaf. Damage to a page that's now garbage harms nothing.
    var complaints = Set<Text>()
    for at in 0..saved.size by 1024 {
      damage_pages(saved, at)
      scenarios.write_file("db/head", head)
      checked = run_command("db check")
      is_passed = checked.exit_code == 0
      if not is_passed { complaints.add(checked.stderr) }

      for index, command in commands {
        ran = run_command("db {command}")
        if ran.exit_code == 0 {
          expect ran.stdout == sound_outputs[index]
        } else {
          complaint = ran.stderr.trim_prefix("as of 2027-01-04\n")
          expect ran.exit_code == 3 and complaint.starts_with("fifm: db: the store is damaged")
          expect sound_outputs[index].starts_with(ran.stdout) and not is_passed
        }
      }
    }

    // Each complaint names its page, so this shows that several were tried.
    expect complaints.size >= 4
  })
}

test "damage to an old report is found by check, and stops nothing that doesn't need it"
    with scenarios {
  set_time_limit(120s)
  with_roses(() => {
    ids = List.filled_by(200, at => "{at.zero_pad(3)}{"x".repeat(100)}")
    file = five_column_header + ids.map(id => "shipment,{id},Freedom,2026-01-01,1\n").join("")
    report = run_command("db load -", input: file).stdout
    _ = succeed("harvest H3 Freedom 2027-01-05 1")
    commands = ["changes", "report 7", "pairings", "dump"]
    sound_outputs = commands.map(command => succeed(command))

    saved = saved_file("pages.1")
    for id in [ids[50], ids[100], ids[150]] {
      damage_report(saved, id)
      checked = run_command("db check")
      expect checked.exit_code == 3 and checked.stderr.starts_with("fifm: db: the store is damaged")

      ran = run_command("db report 6")
      expect ran.exit_code == 3 and report.starts_with(ran.stdout) and ran.stdout.ends_with("\n")
      expect commands.map(command => succeed(command)) == sound_outputs
    }
  })
}

test "damage to an old report stops no change, even once the store is due to be compacted"
    with scenarios {
  set_time_limit(120s)
  with_roses(() => {
    file = five_column_header
      + List.filled_by(1000, at => "shipment,L{at},Freedom,2026-01-01,1\n").join("")
    _ = succeed("load -", input: file)
    damage_report(saved_file("pages.1"), "L500")

    for at in 0..60 {
      expect succeed("harvest N{at} Freedom 2027-01-04 1")
        == report_header + "Freedom,,in_stock,,N{at},2027-01-04,0,1\n"
    }

    voided = run_command("db void harvest N0")
    expect voided.exit_code == 0 and voided.stdout == succeed("report 67")
    expect voided.stderr.contains("the store couldn't be compacted, since it's damaged: the page")
    expect voided.stderr.ends_with("saved as change 67\n")
    expect not has_been_compacted()
    expect succeed("balance") == balance_header + "Freedom,239,130,0,109,1130,1000\n"
    expect ["check", "report 6"].all(command => run_command("db {command}").exit_code == 3)
  })
}

test "a correction that finds its row already right doesn't need the variety's page"
    with scenarios {
  with_store(["Freedom 7"], () => {
    rows = List.filled_by(600, at => "harvest,H{at},Freedom,2027-01-01,5\n")
    _ = succeed("load -", input: five_column_header + rows.join(""))

    // A variety's key is "d" and its name. Only the last copy of its page is in use.
    saved = saved_file("pages.1")
    for at in reverse 0..saved.size {
      if saved[at..].starts_with("dFreedom") {
        damage_pages(saved, at)
        break
      }
    }

    expect run_command("db varieties").exit_code == 3
    expect run_command("db harvest H5 Freedom 2027-01-01 5 --correct")
      == CommandResult { stdout: report_header }
  })
}
