# First In, First Matched

`fifm` tells a rose exporter which harvests filled which shipments, assuming that the oldest usable stems went first. You record each harvest and each shipment as a **row**, and it works out the **pairings**: how many stems of a harvest went to a shipment, expired or are still in stock, and how many a shipment was short. When you correct a row later, it reports just the pairings that changed.

## Load, pair and correct
Build the program with `stet build -o fifm`, and put it on your PATH. It keeps your books in a folder, called a **store**. These commands make the store `roses`, add a variety that keeps for 7 days, and load four rows.

```console
$ fifm roses init
$ fifm roses variety Freedom 7 > /dev/null
saved as change 1
$ cat > books.csv <<END
kind,id,variety,date,stems
harvest,H1,Freedom,2027-01-01,100
shipment,S1,Freedom,2027-01-02,60
harvest,H2,Freedom,2027-01-03,80
shipment,S2,Freedom,2027-01-04,70
END
$ fifm roses load books.csv > /dev/null
Freedom: replayed 4 rows from the start to the end; 4 pairings changed
saved as change 2
```

The pairings show that H1 filled S1 and part of S2, and that H2 filled the rest.

```console
$ fifm roses pairings
as of 2027-01-04
variety,date,outcome,shipment,harvest,harvested_on,stems
Freedom,2027-01-02,shipped,S1,H1,2027-01-01,60
Freedom,2027-01-04,shipped,S2,H1,2027-01-01,40
Freedom,2027-01-04,shipped,S2,H2,2027-01-03,30
Freedom,,in_stock,,H2,2027-01-03,50
```

Later you learn that H1 had only 50 stems, and correct it.

```console
$ fifm roses harvest H1 Freedom 2027-01-01 50 --correct
variety,date,outcome,shipment,harvest,harvested_on,before,after
Freedom,2027-01-02,shipped,S1,H1,2027-01-01,60,50
Freedom,2027-01-02,short,S1,,,0,10
Freedom,2027-01-04,shipped,S2,H1,2027-01-01,40,0
Freedom,2027-01-04,shipped,S2,H2,2027-01-03,30,70
Freedom,,in_stock,,H2,2027-01-03,50,10
Freedom: replayed 4 rows from the start to the end; 5 pairings changed
saved as change 3
```

That table is the correction's **report**. Each line is a pairing that changed, with its stems before and after. S1 is now 10 short, since H2 wasn't cut until the next day. S2 now comes wholly from H2, which has 10 stems left.

Each command after `init` that alters the store is a **change**, even if no pairing changes. It takes the next number, and its report is kept for good, so `fifm roses report 3` prints that table again.

## Commands
| `fifm STORE …` | What it does |
|-|-|
| `init` | Makes an empty store |
| `variety NAME SHELF-DAYS [--marker-every ROWS]` | Adds a variety, or changes its shelf life or how often a marker of its stock is saved |
| `harvest ID VARIETY DATE STEMS [--correct]` | Records a harvest. Only `--correct` replaces a different row with that id, and it's refused if no harvest has the id |
| `shipment ID VARIETY DATE STEMS [--days-left N] [--correct]` | Does the same for a shipment, which takes only stems with at least N days left. With no N, a new one asks for 0 and an existing one keeps its own |
| `void harvest\|shipment ID` | Removes a row |
| `rename harvest\|shipment OLD NEW` | Gives a row a new id, unless another row of that kind has it or any stems would move. Its report is just the header |
| `load FILE [--correct]` | Records all the rows of a CSV file, or none. `-` is standard input. An optional column, `days_left`, gives a shipment's N. `--correct` replaces the rows that differ, and still adds the new ones |
| `pairings [--variety NAME] [--from DATE] [--on DATE]` | Lists what was shipped, short, expired and left in stock |
| `trace harvest\|shipment ID` | Lists one row's pairings |
| `balance [--variety NAME] [--on DATE]` | Prints each variety's totals |
| `stock [--variety NAME] [--on DATE] [--days-left N]` | Lists the stems that one more shipment could take, if it went last on that day and asked for N days left |
| `varieties`, `dump` | List the varieties, and the rows |
| `changes` | Lists the changes, oldest first, with how many pairings each one changed |
| `report [NUMBER]` | Prints a change's report again, or the latest change's |
| `check` | Works out every pairing afresh, compares it with what's stored, and reads every report |

A stem's **days left** on a date are its harvest date plus its shelf life, minus that date. A shipment for a long journey can ask for some, and then passes over the stems that have fewer.

`pairings`, `trace`, `balance` and `stock` are as of the store's latest row, and first name that day, unless `--on` gives another.

Tables go to standard output as CSV, and messages to standard error. The exit code is 1 if a command is refused, 2 for a bad command line, 3 for a file error or a damaged store, and 4 if a change may have been saved but couldn't be confirmed or reported. If a command is killed or exits with 4, `changes` shows whether it was saved, and `report` prints what it did. [NOTES.md](NOTES.md) has the finer rules.

## Keeping your books right
- **The program never reads the clock, so it can't tell that a date is wrong.** One row that's dated 2072 by mistake shows every variety's stock as expired until it's corrected or voided. The sign is a line such as `as of 2072-01-05`, and `dump` shows which row has that date.
- **`stock --on` may list stems that later shipments already have,** and taking them could leave those shipments short. After the table, it says how many they take of each variety. You can promise the rest.
- **`load` ignores a column that it doesn't know, without a word,** so days left under `day_left` or `min_days` aren't read. It does refuse a heading such as `Days Left`, which differs from `days_left` only in its capitals, spaces, hyphens or underscores.
- **A day's rows go in order of id, so a rename is refused if the row's new turn would move any stems.** Choose an id that keeps its turn, or void the row and enter it again, which reports what moved.
- **Loading an old file after a rename brings the old id back** as a new row, with or without `--correct`, so its stems count twice. Change the id in the file first.
- **If a change says that the store couldn't be compacted, the change is still saved, but the store may grow and get slower.** Making room cures a full disk. Damage stays until you restore a sound backup, and a command that needs the damaged part exits with 3. Every change needs the part where the latest report ends.
- **Keep your own files out of the store's folder.** A change removes any other file there that's called `pages.` and a number.
- **Don't go back to an earlier version of the program.** This one opens older stores, but once it has changed one, an earlier version may call it damaged.

## Backing up
To back up the store `roses` as it is now, in place of any earlier backup:

```sh
flock roses/ sh -ec '
  if [ backup -ef roses ]; then rm backup; fi
  mkdir -p -m "$(stat -Lc %a roses)" backup
  trap "rm -rf backup/.new" EXIT
  rm -rf backup/.new && mkdir backup/.new
  cp -p roses/pages.* roses/head backup/.new
  sync backup/.new/*
  mv backup/.new/pages.* backup/.new/head backup
  sync backup
  for file in backup/pages.*; do [ -e "roses/${file##*/}" ] || rm "$file"; done
'
```

To restore it, over a newer store or where the folder is gone:

```sh
mkdir -p -m "$(stat -Lc %a backup)" "$(realpath -m roses)" && flock roses/ sh -ec '
  if [ backup -ef roses ]; then echo "backup is only a link to roses" >&2; exit 1; fi
  trap "rm -rf roses/.new" EXIT
  rm -rf roses/.new && mkdir roses/.new
  cp -p backup/pages.* backup/head roses/.new
  sync roses/.new/*
  mv roses/.new/pages.* roses/.new/head roses
  sync roses
'
```

These are for Linux. Either name may be a symbolic link, and the backup is an independent store, which `fifm backup check` can read. Other commands wait while either runs. Nothing is replaced until the whole copy has been made, so there has to be room for it. If one fails or is interrupted, run it again. A backup copies damage too, so run `check` before you replace your only one.

Don't copy a store with hard links (`cp -l`), since a change to one such copy can damage the other.

## How it works
The **join** (src/join.stet) pairs one variety's harvests with its shipments. The store keeps its pairings, and every so often a **marker** of the stock that remains. A correction **replays** the join from the marker before it, and stops at a marker whose stock still matches (src/repair.stet).

Everything is saved in one copy-on-write B+ tree, in an append-only file of checksummed pages (src/storage). A change commits by replacing a small file called `head`. If most of the pages are then garbage, it **compacts** the store by copying the rest to a new file. Writers take turns, and readers work from a snapshot.

With a million rows over ten years, loading took 4 s and 450 MB of memory, a small correction took 40 ms, and the store was about 150 MB. With 200,000 harvests in stock at once, a small correction took a quarter of a second, since a marker lists them all. Other commands wait while a store is compacted, which took 10 s for one with 2 GB of reports.

## What's proved
The proofs are about the steps inside a command. **Finding the right rows for each step, and turning its answer into the lines that you see, are only tested.**

**The join** keeps these rules, whatever stock it starts from (src/join.stet).
- Every stem of each harvest is exactly one of shipped, expired or still in stock.
- Every stem that a shipment needed is traced to a harvest or shown as short.
- No shipment draws on a later harvest, on stems that have aged out, or on stems with fewer days left than it asked for. Stems expire on the day after their shelf life.
- No shipment passes over stems of an earlier date that have enough days left for it, or goes short while any such stems remain.

**Markers** don't alter the join's answer (src/stretches.stet and src/soundness.stet). If each marker and its pairings are what the join makes of the rows since the marker before, the pairings are what starting over would give. A replay can safely stop at a marker whose stock still matches, unless later rows or the shelf life changed.

**A replay** starts from the stock of the marker that it looked up, and gives the rows that it joins the same pairings wherever the new markers fall. It stops early only where its stock equals the saved marker, harvest by harvest (src/repair.stet). Comparing old and new pairings finds each one that differs, once and with its real stems, and no other (src/differences.stet).

**A `harvest` or `shipment` with `--correct`** hands over as many rows to be saved as to be removed (src/ledger.stet and src/main.stet).

**`rename`** only takes an id that it has looked up and found free. The row that it hands over to be saved differs from the old one only in its id, and if the id is the same, it writes no row (src/ledger.stet). That no stems move is checked on every call, and that check passes just when each pairing that it's given has the same stems under the new id (src/renaming.stet).

**`stock`**, given what remains of each harvest on a day, picks just those with enough days left. One more shipment that asked for those days left could take all of their stems, and no others (src/promise.stet).

**A change** takes one number, which is one more than the latest that it found, and it hands over the same report to be printed as to be saved. Apart from `init`, a command can only alter the store through that code, and if it takes no number, nothing was altered (src/history.stet and src/main.stet).

**The store** syncs a change's pages to disk before it replaces the head, and the change only succeeds once that head is durable. Compacting starts only after that, and no error in it can make the change fail. A file of pages that a change clears away is either the next after the one that it last found in the head, or it has just committed another. No page is read from the file without matching its checksum (src/storage and src/main.stet).

Three things are checked on every call, and would stop a command before it saved anything. The rows given to the join or a replay have to be in order of date, a day's shipments in order of id, and the pairings that are compared in the join's order.

## What's only tested
`stet test --scripts` runs the tests. Those of whole commands are in src/commands, with a file for each subject.

- **That saved data is never lost is only tested.** The proofs don't show that the new head names the right file, that clearing away pages spares the ones in use, that `init` refuses an existing store, or what a disk does in a crash. Tests on a simulated disk try kills, power cuts, full and failing disks, commands that run at once, a folder that's renamed, and the files' permissions.
- **That a correction leaves the right pairings, and reports every one that changed, is only tested.** Random histories of corrections, with ties, days left and new shelf lives, are compared with a model that moves one stem at a time. `check` tells you whether your own store's pairings and markers follow from its rows.
- What `pairings`, `trace`, `balance` and `stock` print is compared with the same model. That includes the days left that `stock` lists, and its count of the stems that later shipments take. Another test ships the rest, and finds nobody short.
- Tests show that `--correct` on one row is refused just when its id is unknown, and that a rename is refused just when the new id is taken or the model's stems would move. They also show that the row is otherwise saved, and that a refusal changes nothing.
- Tests show that just the commands that alter the store take a number, that `changes` lists them, and that `report` prints the same bytes after later changes.
- Tests damage every byte of a small store, and points throughout a larger one, to see that it's noticed. Others give `check` a wrong pairing, marker, index or report to find.
- The tree, the saved formats, older stores, the CSV, the messages and the exit codes have tests and no proofs.
- The scripts in test/ run this page's example and its commands to back up and restore, as they're printed, and take a million rows through the built program.
