// fifm STORE COMMAND. Tables go to standard output as CSV, and messages to standard error.
import cli
import io
import system
import time
import ./history { Numeral }
import ./ledger { Way }
import ./listings
import ./output
import ./repair { Repaired }
import ./rows { DaysLeft, Draft, Kind, Name, NewName, Record, Row, RowKey, ShelfLife, Stems }
import ./sheet
import ./storage/pages
import ./storage/store
import ./storage/tree { Tree }
import ./tables { Cause, ChangeNumber, Spacing }

// Whatever the command, each write of pages has been followed by a sync before a head is saved.
claim before io.Folder.save(_, _, _, _, _) {
  after io.File.write_at(_, _, _) returned _ { io.File.sync returned _ }
}

// There's no way round that: only a commit saves a head, and only the store changes files.
claim never uses io.save
claim never uses io.Folder.save except [store.commit]
claim never uses io.File.write_at except [pages.PageFile.flush, io.Folder.save]

claim never uses files except [
  files.read,
  io.Folder.lock,
  store.create,
  store.change,
  pages.PageFile.flush,
]

// No command can alter a store without going through the code that keeps its report.
claim never uses store.change except [history.change]

// Pairs harvests with shipments, oldest usable stems first. STORE is the folder that has the data.
data Options { store: cli.File, command: Command }
Options is cli.Cli { store as "STORE", command as "COMMAND" }

type Command =
  | init  // make an empty store
  // add a variety, or change its shelf life
  | variety(name: NewName, shelf_days: ShelfLife, Markers)
  | varieties  // list the varieties
  // record a harvest
  | harvest(id: NewName, variety: Name, date: time.Date, stems: Stems, Harvesting)
  // record a shipment
  | shipment(id: NewName, variety: Name, date: time.Date, stems: Stems, Shipping)
  | void(kind: Kind, id: Name)  // remove a harvest or a shipment
  // give a harvest or a shipment a new id, unless that would move any stems
  | rename(kind: Kind, old: Name, new: NewName)
  | load(file: cli.FileOrDash, Loading)  // record all the rows of a CSV file, or none of them
  | dump  // print every row, in the form that `load` reads
  | pairings(Listing)  // list what was shipped, short, expired and left in stock
  | trace(kind: Kind, id: Name)  // list the pairings of one harvest or shipment
  | balance(Scope)  // print each variety's totals
  | stock(Stocktaking)  // list what remains of each harvest, and its days left
  | changes  // list the changes that have been saved, oldest first
  | report(number: Numeral?)  // print a change's report again, or the latest one's
  | check  // replay everything from the start, compare it with what's stored, and read every report

data Markers {
  marker_every: Spacing?,  // save a marker of the stock about every N rows (64 at first)
}

data Harvesting {
  correct: Bool,  // replace the harvest that has this id, which has to be there
}

data Shipping {
  days_left: DaysLeft?,  // take only stems with at least N days left (0 at first)
  correct: Bool,         // replace the shipment that has this id, which has to be there
}

data Loading {
  correct: Bool,  // replace each row that has the same id, and add the others
}

data Scope {
  variety: Name?,  // only this variety
  on: time.Date?,  // as of the end of this day, and not of the latest row's
}

data Stocktaking {
  variety: Name?,           // only this variety
  on: time.Date?,           // as of the end of this day, and not of the latest row's
  days_left: DaysLeft = 0,  // only stems with at least N days left
}

data Listing {
  variety: Name?,    // only this variety
  from: time.Date?,  // leave out what happened before this day
  on: time.Date?,    // as of the end of this day, and not of the latest row's
} where not (from is some(first) and on is some(last) and first > last), "--from is after --on"

table Exit    | code: u8 {
  refused     | 1
  file_error  | 3
  unconfirmed | 4
}

// The change was saved, but what it did couldn't be printed. With no number, it altered nothing.
data ReportLost { number: ChangeNumber?, cause: io.Error }

fn main() -> u8 {
  options = cli.read<Options>("fifm") catch e { return cli.report(e) }
  run(options.store.path(), options.command) catch e {
    folder = options.store.text()
    return match e {
      ledger.Refusal(refusal) => stop(:refused, explain(refusal))
      sheet.BadSheet(bad) => stop(:refused, "the file can't be loaded: {bad.problem}")
      store.Unusable(reason) => stop(:refused, "{folder}: {reason.message}")
      pages.Damaged(damage) => stop(:file_error, "{folder}: the store is damaged: {damage.detail}")
      io.Error(cause) => stop(:file_error, "{cause}")
      store.Unconfirmed(failure) => stop(
        :unconfirmed,
        "the change may not be saved, so run it again: {failure.cause}. If it was saved, `changes` lists it",
      )
      ReportLost(lost) => stop(:unconfirmed, explain_loss(lost))
    }
  }

  0
}

fn run(folder: Path, command: Command) {
  match command {
    :init => store.create(folder)
    :variety(name, shelf_days, markers) => change(
      folder,
      Cause { command: "variety", subject: name },
      (edit db) => ledger.set_variety(edit db, name, shelf_days, markers.marker_every),
    )
    :varieties => listings.print_varieties(folder)
    :harvest(id, variety, date, stems, harvesting) =>
      record_one(folder, Draft.new(:harvest, id, variety, date, stems), harvesting.correct)
    :shipment(id, variety, date, stems, shipping) => record_one(
      folder,
      Draft.new(:shipment, id, variety, date, stems, shipping.days_left),
      shipping.correct,
    )
    :void(kind, id) => change(
      folder,
      Cause { command: "void {kind}", subject: id },
      (edit db) => ledger.void(edit db, kind, id),
    )
    :rename(kind, id, new_id) => change(
      folder,
      Cause { command: "rename {kind}", subject: "{id} to {new_id}" },
      (edit db) => {
        ledger.rename(edit db, kind, id, new_id)
        []  // No stems have moved, so there's nothing to report.
      },
    )
    :load(file, loading) => record_file(folder, file, loading.correct)
    :dump => listings.print_dump(folder)
    :pairings(listing) => listings.print_pairings(folder, listing.variety, listing.from, listing.on)
    :trace(kind, id) => listings.print_trace(folder, kind, id)
    :balance(scope) => listings.print_balance(folder, scope.variety, scope.on)
    :stock(wanted) => listings.print_stock(folder, wanted.variety, wanted.on, wanted.days_left)
    :changes => listings.print_history(folder)
    :report(number) => listings.print_report(folder, number)
    :check => listings.print_audit(folder)
  }
}

fn record_one(folder: Path, only: Draft, has_correct_option: Bool) {
  // With --correct, it takes the one way that can't add a row.
  claim before ledger.record(_, _, way) { not has_correct_option or way == :replace }

  way: Way = if has_correct_option { :replace } else { :add }
  record(folder, Cause { command: only.kind.name, subject: only.key.id }, [only], way)
}

fn record_file(folder: Path, file: cli.FileOrDash, has_correct_option: Bool) {
  drafts = sheet.parse(io.reader_or_stdin(file.path()).read_all())
  way: Way = if has_correct_option { :add_or_replace } else { :add }
  record(folder, Cause { command: "load", subject: file.text() }, drafts, way)
}

fn record(folder: Path, cause: Cause, take drafts: List<Draft>, way: Way) {
  // A closure can't give away what it captures, so without `replace` it would copy every row.
  change(folder, cause, (edit db) => ledger.record(edit db, replace(edit drafts, []), way))
}

// Nothing is printed until the change is durable and the store is unlocked.
fn change<E>(folder: Path, cause: Cause, work: fn(edit Tree) -> List<Repaired> fails E) {
  outcome = history.change(folder, cause, work)

  // On a closed pipe, `io.with_stdout` would end the program without saying that the change is
  // saved.
  for piece in outcome.report.pieces {
    io.write_stdout(piece) catch e { fail ReportLost { number: outcome.number, cause: e } }
  }

  for summary in outcome.summaries { io.print_error(summary) }
  if outcome.number is some(number) { io.print_error("saved as change {number}") }
}

fn explain_loss(lost: ReportLost) -> Text {
  message = "the change is saved, but its report was lost: {lost.cause}"
  number = lost.number else return message
  "{message}. It's change {number}, and `report {number}` prints it"
}

fn explain(refusal: ledger.Refusal) -> Text {
  match refusal {
    :unknown_variety(name) => "there's no variety {name}: `variety` adds one"
    :unknown_id(kind, id) => "there's no {kind} {id}"
    :repeated_id(kind, id) => "{kind} {id} is listed twice"
    :row_differs(Record { kind, variety, row }, wanted) => {
      is_asking = row.min_days_left > 0 or wanted.row.min_days_left > 0
      asked = if is_asking { " with --days-left {row.min_days_left}" } else { "" }
      "{kind} {row.key.id} is already {row.stems} of {variety} on {output.date(row.key.day)}"
        + "{asked}: --correct replaces it"
    }
    :new_id_taken(Record { kind, variety, row }) =>
      "there's already a {kind} {row.key.id}, of {variety} on {output.date(row.key.day)}"
    :moves_stems(Record { kind, row, .. }, new_id) => {
      asked = if row.min_days_left > 0 { " with --days-left {row.min_days_left}" } else { "" }
      "renaming {kind} {row.key.id} to {new_id} would move stems, since the {kind}s of "
        + "{output.date(row.key.day)} go in order of id: to move them, void it and enter it again{asked}"
    }
    :unknown_change(number) => "there's no change {number}"
    :no_changes => "there are no changes yet"
  }
}

fn stop(exit: Exit, message: Str) -> u8 {
  io.report(exit.code, "fifm: {system.unquoted_line(message)}")
}
