// fifm STORE COMMAND. Tables go to standard output as CSV, and messages to standard error.
import cli
import io
import system
import time
import ./ledger
import ./output
import ./repair { Repaired }
import ./reports
import ./rows { Kind, Name, NewName, Record, Row, RowKey, ShelfLife, Stems }
import ./sheet
import ./storage/pages
import ./storage/store
import ./storage/tree { Tree }
import ./tables { Spacing }

// Whatever the command, each write of pages has been followed by a sync before a head is saved.
claim before io.Folder.save(_, _, _, _, _) {
  after io.File.write_at(_, _, _) returned _ { io.File.sync returned _ }
}

// There's no way round that: only a commit saves a head, and only the store changes files.
claim never uses io.save
claim never uses io.Folder.save except [store.commit]
claim never uses io.File.write_at except [pages.PageFile.flush, io.Folder.save]

claim never uses files except [
  files.read,
  io.Folder.lock,
  store.create,
  store.change,
  pages.PageFile.flush,
]

// Pairs harvests with shipments, oldest usable stems first. STORE is the folder that has the data.
data Options { store: cli.File, command: Command }
Options is cli.Cli { store as "STORE", command as "COMMAND" }

type Command =
  | init  // make an empty store
  // add a variety, or change its shelf life
  | variety(name: NewName, shelf_days: ShelfLife, Markers)
  | varieties  // list the varieties
  // record a harvest
  | harvest(id: NewName, variety: Name, date: time.Date, stems: Stems, Recording)
  // record a shipment
  | shipment(id: NewName, variety: Name, date: time.Date, stems: Stems, Recording)
  | void(kind: Kind, id: Name)  // remove a harvest or a shipment
  | load(file: cli.FileOrDash, Recording)  // record all the rows of a CSV file, or none of them
  | dump  // print every row, in the form that `load` reads
  | pairings(Listing)  // list what was shipped, short, expired and left in stock
  | trace(kind: Kind, id: Name)  // list the pairings of one harvest or shipment
  | balance(Scope)  // print each variety's totals
  | check  // replay everything from the start, and compare it with what's stored

data Markers {
  marker_every: Spacing?,  // save a marker of the stock about every N rows (64 at first)
}

data Recording {
  correct: Bool,  // replace the row that has the same id, if there is one
}

data Scope {
  variety: Name?,  // only this variety
  on: time.Date?,  // as of the end of this day, and not of the latest row's
}

data Listing {
  variety: Name?,    // only this variety
  from: time.Date?,  // leave out what happened before this day
  on: time.Date?,    // as of the end of this day, and not of the latest row's
} where not (from is some(first) and on is some(last) and first > last), "--from is after --on"

table Exit    | code: u8 {
  refused     | 1
  file_error  | 3
  unconfirmed | 4
}

// The change was saved, but what it did couldn't be printed.
data ReportLost { cause: io.Error }

fn main() -> u8 {
  options = cli.read<Options>("fifm") catch e { return cli.report(e) }
  run(options.store.path(), options.command) catch e {
    folder = options.store.text()
    return match e {
      ledger.Refusal(refusal) => stop(:refused, explain(refusal))
      sheet.BadSheet(bad) => stop(:refused, "the file can't be loaded: {bad.problem}")
      store.Unusable(reason) => stop(:refused, "{folder}: {reason.message}")
      pages.Damaged(damage) => stop(:file_error, "{folder}: the store is damaged: {damage.detail}")
      io.Error(cause) => stop(:file_error, "{cause}")
      store.Unconfirmed(failure) =>
        stop(:unconfirmed, "the change may not be saved, so run it again: {failure.cause}")
      ReportLost(failure) =>
        stop(:unconfirmed, "the change is saved, but its report was lost: {failure.cause}")
    }
  }

  0
}

fn run(folder: Path, command: Command) {
  match command {
    :init => store.create(folder)
    :variety(name, shelf_days, markers) => change(
      folder,
      (edit db) => ledger.set_variety(edit db, name, shelf_days, markers.marker_every),
    )
    :varieties => reports.print_varieties(folder)
    :harvest(id, variety, date, stems, recording) =>
      record(folder, [Record.new(:harvest, id, variety, date, stems)], recording)
    :shipment(id, variety, date, stems, recording) =>
      record(folder, [Record.new(:shipment, id, variety, date, stems)], recording)
    :void(kind, id) => change(folder, (edit db) => ledger.void(edit db, kind, id))
    :load(file, recording) => {
      records = sheet.parse(io.reader_or_stdin(file.path()).read_all())
      record(folder, records, recording)
    }
    :dump => reports.print_rows(folder)
    :pairings(listing) => reports.print_pairings(folder, listing.variety, listing.from, listing.on)
    :trace(kind, id) => reports.print_trace(folder, kind, id)
    :balance(scope) => reports.print_balance(folder, scope.variety, scope.on)
    :check => reports.print_audit(folder)
  }
}

fn record(folder: Path, take records: List<Record>, recording: Recording) {
  change(folder, (edit db) => ledger.record(edit db, replace(edit records, []), recording.correct))
}

// Nothing is printed until the change is durable and the store is unlocked.
fn change<E>(folder: Path, work: fn(edit Tree) -> List<Repaired> fails E) {
  repairs = store.change(folder, work)
  print_changes(repairs) catch cause { fail ReportLost { cause } }
  for repaired in repairs { io.print_error(output.summary(repaired)) }
}

const report_buffer_bytes = 1 << 16

// On a closed pipe, `io.with_stdout` would end the program without saying that the change is saved.
fn print_changes(repairs: [Repaired]) {
  var buffer = copy output.changes_header
  for repaired in repairs {
    for each in repaired.changes {
      buffer.add(output.change_line(repaired.variety, each))
      if buffer.size >= report_buffer_bytes { io.write_stdout(replace(edit buffer, "")) }
    }
  }

  io.write_stdout(buffer)
}

fn explain(refusal: ledger.Refusal) -> Text {
  match refusal {
    :unknown_variety(name) => "there's no variety {name}: `variety` adds one"
    :unknown_id(kind, id) => "there's no {kind} {id}"
    :repeated_id(kind, id) => "{kind} {id} is listed twice"
    :id_in_use(Record { kind, variety, row }) =>
      "{kind} {row.key.id} is already {row.stems} of {variety} on {output.date(row.key.day)}: "
        + "--correct replaces it"
  }
}

fn stop(exit: Exit, message: Str) -> u8 {
  io.report(exit.code, "fifm: {system.unquoted_line(message)}")
}
