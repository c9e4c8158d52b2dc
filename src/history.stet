// Numbers each change and keeps its report. Both go in the tree that the change has altered, so one
// commit saves all three, and the store's lock keeps two changes from taking one number.
import ./ledger { Refusal }
import ./output { Report }
import ./repair { Repaired }
import ./storage/store
import ./storage/tree { Tree }
import ./tables { Cause, ChangeNumber, SavedChange }

// `number` is none if the command altered nothing.
pub data Outcome { number: ChangeNumber?, report: Report, summaries: List<Text> }

pub fn change<E>(
  folder: Path,
  cause: Cause,
  work: fn(edit Tree) -> List<Repaired> fails E,
) -> Outcome {
  store.change(folder, (edit db) => run_and_keep(edit db, cause, work))
}

fn run_and_keep<E>(
  edit db: Tree,
  cause: Cause,
  work: fn(edit Tree) -> List<Repaired> fails E,
) -> Outcome {
  // A command goes without a number only if it leaves the tree as it was.
  claim if succeeds and result.number is none { db.root == old db.root }

  // The report that's handed back to be printed is the one that was kept, under that number.
  claim if succeeds and result.number is some(number) {
    last keep(report: kept) returned taken and taken == number and kept == result.report
  }

  claim keep.calls.size <= 1

  // Any write gives the tree a new root, and the ledger doesn't write what's already there.
  root_before = copy db.root
  repairs = work(edit db)
  report = output.report(repairs)
  number = if db.root == root_before { none } else { some(keep(edit db, cause, report)) }
  Outcome { number, report, summaries: repairs.map(output.summary) }
}

fn keep(edit db: Tree, cause: Cause, report: Report) -> ChangeNumber {
  // The number follows the latest one in the tree, and the whole report is written under it.
  claim if succeeds {
    last tables.latest_change returned latest and result == (latest?.number else 0) + 1
  }

  claim if succeeds {
    last Tree.write(_, writes) returned _
      and last tables.put_change(saved, pieces) returned made
      and writes == made
      and saved.number == result
      and pieces == report.pieces
  }

  number = (tables.latest_change(edit db)?.number else 0) + 1
  db.write(
    tables.put_change(SavedChange { number, cause, pairings: report.pairings }, report.pieces)
  )
  number
}

// A number as it was typed. One that's too large for an Int is still a number that no change has.
pub type Numeral = Text where is_numeral(it), "must be a whole number from 1 up"

fn is_numeral(text: Str) -> Bool {
  digits = text.trim_prefix("+").bytes
  digits.all(digit => digit.is_digit()) and digits.any(digit => digit != '0')
}

// With no number, it returns the latest.
pub fn known_change(edit db: Tree, wanted: Numeral?) -> SavedChange {
  numeral = wanted else return tables.latest_change(edit db) else fail Refusal.no_changes
  number = numeral.to_int() else fail Refusal.unknown_change(numeral)
  tables.find_change(edit db, number) else fail Refusal.unknown_change(numeral)
}
