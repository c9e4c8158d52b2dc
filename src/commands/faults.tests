// Commands that meet another command, a kill, a power cut or a failing disk.
import io
import sim
import server/scenarios { CommandResult, check_all_or_nothing, check_concurrent, run_command }
import ../main {
  five_column_header, has_been_compacted, make_store, report_header, state_commands, succeed,
  with_machine, with_roses,
}

// Commands at once

table Concurrent | arguments: Str {
  correction     | "db harvest H1 Freedom 2027-01-02 50 --correct"
  new_row        | "db shipment S3 Freedom 2027-01-03 30"
  days_left      | "db shipment S2 Freedom 2027-01-04 70 --days-left 5 --correct"
  recount        | "db shipment S2 Freedom 2027-01-04 75 --correct"
  removal        | "db void shipment S1"
  new_id         | "db rename shipment S1 S3"
  same_new_id    | "db rename shipment S2 S3"
  shelf_life     | "db variety Freedom 1"
  listing        | "db pairings"
}

test "two commands at once act as if one ran after the other" with scenarios {
  set_time_limit(120s)
  (first, second) = (each(Concurrent.all), each(Concurrent.all))
  with_roses(() => check_concurrent(first.arguments, second.arguments, reads: state_commands))
}

test "of two commands that make one store at once, just one does" with scenarios {
  with_machine(() => check_concurrent("db init", "db init", reads: ["db check"]))
}

// Kills and failing disks

test "whatever fails, a store is made whole or not at all" with scenarios {
  with_machine(() => check_all_or_nothing("db init", reads: ["db check"]))
}

test "whatever fails, a change is made whole or not at all" with scenarios {
  set_time_limit(120s)
  command = each(
    "db load late.csv --correct",
    "db void shipment S1",
    "db rename harvest H1 H3",
    "db variety Freedom 1",
  )
  with_roses(() => {
    late = "harvest,H1,Freedom,2027-01-02,50\nshipment,S3,Freedom,2027-01-03,30\n"
    scenarios.write_file("late.csv", five_column_header + late)
    check_all_or_nothing(command, reads: state_commands)
  })
}

test "wherever a change is killed, it's saved with its report or not at all" with scenarios {
  set_time_limit(120s)
  last_operation = 40
  operation = each(1..=last_operation)
  with_roses(() => {
    (_, killed) = sim.pause_at_file_operation(
      operation,
      1m,
      () => run_command("db void shipment S2"),
      process => sim.kill(process),
    )

    if operation == last_operation { expect killed is none }  // So none was left out.
    is_saved = not succeed("dump").contains("S2")
    expect run_command("db report 6").exit_code == if is_saved { 0 } else { 1 }

    _ = run_command("db void shipment S2")
    expect succeed("report 6") == report_header + """
      Freedom,2027-01-04,shipped,S2,H1,2027-01-01,40,0
      Freedom,2027-01-04,shipped,S2,H2,2027-01-03,30,0
      Freedom,,in_stock,,H1,2027-01-01,0,40
      Freedom,,in_stock,,H2,2027-01-03,50,80

      """
    expect run_command("db report 7").exit_code == 1
  })
}

test "the exit code says whether a change that met a failing disk may have been saved"
    with scenarios {
  // The first sync is of the pages, the second of the new head, and the third of its name.
  (good_syncs, exit_code, is_saved) = each((0, 3, false), (1, 4, false), (2, 4, true))
  with_roses(() => {
    scenarios.main_host().set_disk_fault(:error_after(good_syncs))
    ran = run_command("db void shipment S1")
    expect ran.exit_code == exit_code and ran.stdout == ""
    expect ran.stderr.contains("`changes`") == (exit_code == 4)

    scenarios.main_host().set_disk_fault(:ok)
    expect succeed("dump").contains("S1") != is_saved
    expect run_command("db report 6").exit_code == if is_saved { 0 } else { 1 }
  })
}

// Compaction

// Voiding the row with the long id leaves enough garbage for the change to compact the store.
fn with_compaction_due(scene: fn(Str)) {
  with_roses(() => {
    long_id = "x".repeat(25_000)
    _ = succeed("shipment {long_id} Freedom 2026-01-01 1")
    command = "db void shipment {long_id}"
    expect not has_been_compacted()
    scene(command)

    // A scene may have put the disk back as it was, or left the compacting to the next command.
    _ = run_command(command)
    expect run_command("db variety Freedom 7") == CommandResult { stdout: report_header }
    expect has_been_compacted() and scenarios.read_file_bytes("db/pages.1") is none
  })
}

test "whatever fails, compaction loses nothing" with scenarios {
  set_time_limit(120s)

  // A compaction that fails is left to the next change, so these may be as it found or left them.
  // The reads say whether they're sound.
  ignored_files: List<Text> = ["db/head", "db/pages.1", "db/pages.2"]
  with_compaction_due(
    command => check_all_or_nothing(command, reads: state_commands, ignored_files: ignored_files)
  )
}

test "whichever sync of a compaction fails, the change is saved and reported as usual"
    with scenarios {
  // The change makes three. The rest are of the copy, of the head that names it, and of the folder.
  good_syncs = each(3..=7)
  with_compaction_due(command => {
    scenarios.main_host().set_disk_fault(:error_after(good_syncs))
    ran = run_command(command)
    scenarios.main_host().set_disk_fault(:ok)
    expect ran.exit_code == 0 and ran.stdout == succeed("report 7")
    expect ran.stderr.starts_with("the store couldn't be compacted: ")
    expect ran.stderr.ends_with("saved as change 7\n")
    expect succeed("check").starts_with("ok: 4 rows")

    // After the last, the head already names the copy, so that has to stay.
    expect has_been_compacted() == (good_syncs == 7)
  })
}

test "compaction disturbs no other command" with scenarios {
  set_time_limit(120s)
  other = each(Concurrent.listing, Concurrent.new_row).arguments
  is_other_first = each(true, false)
  with_compaction_due(command => {
    (first, second) = if is_other_first { (other, command) } else { (command, other) }
    check_concurrent(first, second, reads: state_commands)
  })
}

// A store that's replaced

// The folders of two stores. Each has one shipment, of a variety that the other lacks.
data TwoStores { first: Text, second: Text }

fn TwoStores.new(prefix: Str, id: Str) -> TwoStores {
  for name in ["first", "second"] {
    make_store("{prefix}-{name}", ["{name} 7"])
    expect run_command("{prefix}-{name} shipment {id} {name} 2027-01-01 1").exit_code == 0
  }

  TwoStores { first: "{prefix}-first", second: "{prefix}-second" }
}

fn TwoStores.exchange(self) {
  scenarios.main_host().run_function(() => {
    io.rename("./{@first}", "aside")
    io.rename("./{@second}", "./{@first}")
    io.rename("aside", "./{@second}")
  })
}

fn TwoStores.contents(self) -> List<CommandResult> {
  [run_command("{@first} dump"), run_command("{@second} dump")]
}

test "if a store is replaced during a command, it's as if that came before it or after it"
    with scenarios {
  set_time_limit(120s)
  (is_change, is_compacting) = each((false, false), (true, false), (true, true))
  id = "x".repeat(if is_compacting { 25_000 } else { 1 })
  command = if is_change { "void shipment {id}" } else { "dump" }
  last_operation = 60
  operation = each(1..=last_operation)
  with_machine(() => {
    early = TwoStores("early", id)
    early.exchange()
    if_before = (run_command("{early.first} {command}"), early.contents())
    expect (scenarios.read_file_bytes("{early.first}/pages.2") is not none) == is_compacting

    late = TwoStores("late", id)
    ran_first = run_command("{late.first} {command}")
    late.exchange()
    if_after = (ran_first, late.contents())

    stores = TwoStores("during", id)
    (ran, exchanged) = sim.pause_at_file_operation(
      operation,
      1m,
      () => run_command("{stores.first} {command}"),
      _ => stores.exchange(),
    )

    if operation == last_operation { expect exchanged is none }  // So none was left out.
    if exchanged is none { stores.exchange() }
    outcome = (ran, stores.contents())
    expect ran.exit_code == 0
    expect outcome == if_before or outcome == if_after
  })
}
