// What the tests in commands/ share. They run the real main on a simulated machine, with a file for
// each subject. The headers are spelled out here, so that a slip in output.stet fails a test.
import server/scenarios { CommandResult, run_command }

pub const report_header = "variety,date,outcome,shipment,harvest,harvested_on,before,after\n"
pub const pairings_header = "variety,date,outcome,shipment,harvest,harvested_on,stems\n"
pub const balance_header = "variety,harvested,shipped,expired,in_stock,ordered,short\n"
pub const stock_header = "variety,harvest,harvested_on,days_left,stems\n"
pub const history_header = "change,command,subject,pairings\n"
pub const dump_header = "kind,id,variety,date,stems,days_left\n"
pub const five_column_header = "kind,id,variety,date,stems\n"

// Running commands

// Runs a command on the store `db`, and returns what it printed.
pub fn succeed(command: Str, input: Str = "") -> Text {
  ran = run_command("db {command}", input: input)
  expect ran.exit_code == 0
  ran.stdout
}

// Runs a command that has nowhere to print.
pub fn run_with_no_output(command: Str, input: Str = "") -> CommandResult {
  process = scenarios.start_command(command)
  process.close_output()
  process.type_text(input)
  process.close_input()
  exit_code = process.wait_for_exit(10s) else panic("a command ends")
  CommandResult { exit_code, stderr: process.stderr() }
}

pub fn refusal(message: Str) -> CommandResult {
  CommandResult { exit_code: 1, stderr: "fifm: {message}\n" }
}

// The model's day 0 is 1970-01-01.
pub fn january(day: Int) -> Text { "1970-01-{(day + 1).zero_pad(2)}" }

// Setting a scene

pub fn with_machine(scene: fn()) { scenarios.run(main, autostart: false, scene) }

// Each of `varieties` is what follows `variety` on a command line.
pub fn make_store(folder: Str, varieties: [Text]) {
  expect run_command("{folder} init").exit_code == 0
  for variety in varieties {
    expect run_command("{folder} variety {variety}").exit_code == 0
  }
}

pub fn with_store(varieties: [Text], scene: fn()) {
  with_machine(() => {
    make_store("db", varieties)
    scene()
  })
}

// H1 fills S1 and part of S2, and H2 fills the rest of S2. There's a marker after almost every row.
pub fn with_roses(scene: fn()) {
  with_store(["Freedom 7 --marker-every 1"], () => {
    _ = succeed("harvest H1 Freedom 2027-01-01 100")
    _ = succeed("shipment S1 Freedom 2027-01-02 60")
    _ = succeed("harvest H2 Freedom 2027-01-03 80")
    _ = succeed("shipment S2 Freedom 2027-01-04 70")
    scene()
  })
}

// Looking at the store

// `with_roses` makes five changes, and a test makes up to three more.
pub const state_commands: List<Text> = [
  "db check",
  "db dump",
  "db pairings --on 2027-01-09",
  "db changes",
  "db report",
  "db report 6",
  "db report 7",
]

pub fn varieties_and_rows() -> (Text, Text) { (succeed("varieties"), succeed("dump")) }

pub fn expect_no_change(action: fn()) {
  before = (varieties_and_rows(), state_commands.map(command => run_command(command)))
  action()
  expect (varieties_and_rows(), state_commands.map(command => run_command(command))) == before
}

// Two changes may each compact it.
pub fn has_been_compacted() -> Bool {
  [2, 3].any(generation => scenarios.read_file_bytes("db/pages.{generation}") is not none)
}
