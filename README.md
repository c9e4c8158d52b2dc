# First In, First Matched

`fifm` tells a rose exporter which harvests filled which shipments, assuming that the oldest usable stems went first. It keeps harvests, shipments and their pairings in a folder, with periodic markers of the stock remaining. A backdated correction replays from the nearest marker, stops at a marker whose stock still matches, and prints the pairings that changed.

Build it with `stet build -o fifm`, and put it on your PATH.

```console
$ fifm roses init
$ fifm roses variety Freedom 7 --marker-every 2 > /dev/null
saved as change 1
$ fifm roses load - > /dev/null <<END
kind,id,variety,date,stems
harvest,H1,Freedom,2027-01-01,100
shipment,S1,Freedom,2027-01-02,60
harvest,H2,Freedom,2027-01-03,80
shipment,S2,Freedom,2027-01-04,70
harvest,H3,Freedom,2027-01-12,50
shipment,S3,Freedom,2027-01-13,65
harvest,H4,Freedom,2027-01-14,90
shipment,S4,Freedom,2027-01-15,20
END
Freedom: replayed 8 rows from the start to the end; 8 pairings changed
saved as change 2
$ fifm roses shipment S2 Freedom 2027-01-04 30 --correct
variety,date,outcome,shipment,harvest,harvested_on,before,after
Freedom,2027-01-04,shipped,S2,H1,2027-01-01,40,30
Freedom,2027-01-04,shipped,S2,H2,2027-01-03,30,0
Freedom,2027-01-09,expired,,H1,2027-01-01,0,10
Freedom,2027-01-11,expired,,H2,2027-01-03,50,80
Freedom: replayed 4 rows from the marker of 2027-01-02 to the marker of 2027-01-13, which matched; 4 pairings changed
saved as change 3
$ fifm roses changes
change,command,subject,pairings
1,variety,Freedom,0
2,load,-,8
3,shipment,S2,4
$ fifm roses trace shipment S3
as of 2027-01-15
variety,date,outcome,shipment,harvest,harvested_on,stems
Freedom,2027-01-13,shipped,S3,H3,2027-01-12,50
Freedom,2027-01-13,short,S3,,,15
$ fifm roses balance
as of 2027-01-15
variety,harvested,shipped,expired,in_stock,ordered,short
Freedom,320,160,90,70,175,15
```

A stem's **days left** on a date are its harvest date plus its shelf life, minus that date. A shipment for a long journey can ask for some with `--days-left`, and then passes over the stems that have fewer. `stock` says what one more shipment could take, if it went last on the day of the listing.

```console
$ fifm roses harvest H5 Freedom 2027-01-17 30 > /dev/null 2>&1
$ fifm roses stock
as of 2027-01-17
variety,harvest,harvested_on,days_left,stems
Freedom,H4,2027-01-14,4,70
Freedom,H5,2027-01-17,7,30
$ fifm roses shipment S5 Freedom 2027-01-17 40 --days-left 5 2> /dev/null
variety,date,outcome,shipment,harvest,harvested_on,before,after
Freedom,2027-01-17,shipped,S5,H5,2027-01-17,0,30
Freedom,2027-01-17,short,S5,,,0,10
Freedom,,in_stock,,H5,2027-01-17,30,0
```

**With `--on`, later shipments may already have some of those stems,** and taking them could leave those shipments short. So after the table, `stock` says on standard error how many they take, for each variety that has any. The rest can be promised.

```console
$ fifm roses stock --on 2027-01-14
variety,harvest,harvested_on,days_left,stems
Freedom,H4,2027-01-14,7,90
Freedom: later shipments take 20 of these stems
```

`rename` gives a row a new id. It's only a new label, so its report is just the header. **A day's rows go in order of id, though, so a rename is refused if the row's new turn would move any stems.** Then choose an id that keeps its turn, or void the row and enter it again, which reports what moved.

```console
$ fifm roses rename shipment S5 AWB-4471
variety,date,outcome,shipment,harvest,harvested_on,before,after
saved as change 6
```

**Loading an old file after a rename brings the old id back** as a new row, with or without `--correct`, so its stems count twice. Change the id in the file first.

| `fifm STORE …` | What it does |
|-|-|
| `init` | Makes an empty store |
| `variety NAME SHELF-DAYS [--marker-every ROWS]` | Adds a variety, or changes its terms |
| `harvest ID VARIETY DATE STEMS [--correct]` | Records a harvest. Only `--correct` replaces a different row with that id, and it's refused if no harvest has the id |
| `shipment ID VARIETY DATE STEMS [--days-left N] [--correct]` | The same for a shipment, which takes only stems with at least N days left. With no N, a new one has 0 and an existing one keeps its own |
| `void harvest\|shipment ID` | Removes a row |
| `rename harvest\|shipment OLD NEW` | Gives a row a new id, unless another row of that kind has it or any stems would move |
| `load FILE [--correct]` | Records all the rows of a CSV file, or none. `-` is standard input. An optional column, `days_left`, gives a shipment's N. `--correct` replaces the rows that differ, and still adds the new ones |
| `pairings [--variety NAME] [--from DATE] [--on DATE]` | Lists what was shipped, short, expired and left in stock |
| `trace harvest\|shipment ID` | Lists one row's pairings |
| `balance [--variety NAME] [--on DATE]` | Prints each variety's totals |
| `stock [--variety NAME] [--on DATE] [--days-left N]` | Lists what remains of each harvest that has at least N days left, and says how many of those stems later shipments take |
| `varieties`, `dump` | List the varieties, and the rows |
| `changes` | Lists the changes, oldest first: number, command, subject, and how many pairings changed |
| `report [NUMBER]` | Prints a change's report again, or the latest change's |
| `check` | Replays everything from the start, compares it with what's stored, and reads every report |

`load` refuses a file with a heading such as `days-left` or `Days Left`, which differs from `days_left` only in its capitals, spaces, hyphens or underscores. **Any other column that it doesn't know is ignored without a word,** so days left under `day_left` or `min_days` aren't read.

A `variety`, `harvest`, `shipment`, `void`, `rename` or `load` that alters the store is a change, even if no pairing changes. It takes the next number, and its report is kept for good. A command that's refused, or that alters nothing, takes no number. If a command is killed or exits with 4, `changes` shows whether it was saved, and `report` prints what it did.

`pairings`, `trace`, `balance` and `stock` are as of the latest date in the store, unless `--on` gives another. With no `--on`, they first name that day on standard error. **The program never reads the clock, so it can't tell that a date is wrong.** One row that's dated 2072 by mistake is accepted, and shows every variety's stock as expired until it's corrected or voided. The sign is a line such as `as of 2072-01-05`, and `dump` shows which row has that date.

Tables go to standard output as CSV, and messages to standard error. The exit code is 1 if a command is refused, 2 for a bad command line, 3 for a file error or a damaged store, and 4 if a change may have been saved but couldn't be confirmed or reported. A listing whose reader closes the pipe ends with 141, and no error message.

## How it's stored
The tables, an index of ids, the view and the reports share one copy-on-write B+ tree, in an append-only file of checksummed pages (src/storage). A change commits by replacing a small `head` file, and then compacts the pages if most are garbage. Writers take turns, and readers work from a snapshot. The operator is src/join.stet, its stock is src/queue.stet, and the replay is src/repair.stet.

If only compacting fails, as it does with a damaged old report or no room for the copy, the change is saved with its usual report and exit code. It says on standard error that the store couldn't be compacted, and why, and removes the half-made copy. **Such a store may grow and get slower,** since its garbage stays and every change tries again. Making room cures a full disk, but damage stays until you restore a sound backup, and `check` and the damaged change's `report` exit with 3. So does a change that needs a damaged page, and each needs the one where the latest report ends.

A store from before `--days-left` opens as it is. But once this program has changed a store, the earlier program may call it damaged.

The folder is the store's own: a change removes any other file there that's called `pages.` and a number.

With a million rows over ten years, loading took 4 s and 450 MB of memory, a correction that replayed 400 rows took 40 ms, and the store was about 150 MB, a third of it the load's report.

Passing over older harvests adds no time for each one: a million rows, whose 400,000 shipments each passed over 200,000 harvests or more, loaded as quickly. A marker lists every lot in stock, though, so with that many a small correction took a quarter of a second. A rename replays as a correction does, and took 2 ms in the first store and up to half a second in this one.

With 2 GB of reports added to the first of those stores, a small correction and the listings took no longer, and `changes` took 1 ms. But a change that compacts the store copies the reports too, so compaction gets longer, and rarer, in proportion to them. There it took 10 s, during which other commands wait, and it was next due after 2 GB of garbage.

## Backing up
To back up the store `roses` as it is now, in place of any earlier backup:

```sh
flock roses/ sh -ec '
  if [ backup -ef roses ]; then rm backup; fi
  mkdir -p -m "$(stat -Lc %a roses)" backup
  trap "rm -rf backup/.new" EXIT
  rm -rf backup/.new && mkdir backup/.new
  cp -p roses/pages.* roses/head backup/.new
  sync backup/.new/*
  mv backup/.new/pages.* backup/.new/head backup
  sync backup
  for file in backup/pages.*; do [ -e "roses/${file##*/}" ] || rm "$file"; done
'
```

To restore it, over a newer store or where the folder is gone:

```sh
mkdir -p -m "$(stat -Lc %a backup)" "$(realpath -m roses)" && flock roses/ sh -ec '
  if [ backup -ef roses ]; then echo "backup is only a link to roses" >&2; exit 1; fi
  trap "rm -rf roses/.new" EXIT
  rm -rf roses/.new && mkdir roses/.new
  cp -p backup/pages.* backup/head roses/.new
  sync roses/.new/*
  mv roses/.new/pages.* roses/.new/head roses
  sync roses
'
```

These are for Linux. Either name may be a symbolic link, and the backup is an independent store, which `fifm backup check` can read. Other commands wait while either runs. Nothing is replaced until the whole copy has been made, so there has to be room for it. If one fails or is interrupted, run it again. A backup copies damage too, so run `check` before you replace your only one.

Don't copy a store with hard links (`cp -l`), since a change to one such copy can damage the other.

## What's proved, and what isn't
The proofs are about the steps inside a command. **Finding the right rows for each step, and turning its answer into the lines that you see, are only tested.**

**Proved of the join,** which pairs one variety's harvests with its shipments, whatever stock it starts from (src/join.stet):
- Every stem of each harvest is exactly one of shipped, expired or still in stock.
- Every stem that a shipment needed is traced to a harvest or shown as short.
- No shipment draws on a later harvest or on stems that have aged out. Stems expire on the day after their shelf life.
- No shipment gets a stem with fewer days left than it asked for.
- No shipment passes over stems of an earlier date that have enough days left for it, or goes short while any such stems remain.

**Proved of `stock`** (src/promise.stet): given a day's lots (what remains of each harvest), it picks just those with enough days left. One more shipment that asked for those days left could take all of their stems, and no others. The `days_left` column that it prints is only tested. So is the count of stems that later shipments take, and that shipping the rest leaves nobody short.

**Proved of markers** (src/stretches.stet and src/soundness.stet). A stretch is the days from one marker to the next, and it's sound if its pairings and marker are what the join makes of its rows and the marker before.
- Putting a marker at the end of any day changes neither the pairings nor the stock.
- If every stretch is sound, the pairings are what starting over would give, and so keep the join's rules.
- A replay can safely stop at a marker with the same stock: the stretches after it are still sound, unless their rows or the shelf life changed.

That every command leaves the saved stretches sound is only tested. `check` tells you whether yours are.

**Proved of corrections** (src/repair.stet and src/differences.stet):
- A `harvest` or `shipment` with `--correct` hands over as many rows to be saved as to be removed (src/ledger.stet and src/main.stet). That it's refused just when its id is unknown, and that the store then has the same ids, are only tested.
- A replay starts from the stock of the marker that it looked up, and carries on from the stock that it rebuilds. Each stretch that it rebuilds gets the join's pairings, wherever the new markers fall.
- It stops before the end only where the stock that it has rebuilt equals the saved marker, lot by lot.
- Comparing old and new pairings finds each one that differs, once and with its real stems, and no other.

That a report has every pairing that changed is only tested, since gathering the pairings to compare and writing out the differences aren't proved.

**Proved of `rename`** (src/renaming.stet and src/ledger.stet):
- It only takes an id that it has looked up and found free.
- The row that it hands over to be saved differs from the old one only in its id. If the id is the same, it writes no row.
- That no stems move is checked on every call. The check passes just when each pairing that it's given has the same stems under the new id.

It's only tested that the row is then saved, that a harmless rename is never refused, and that a refused one changes nothing.

**Proved of changes** (src/history.stet, and the top of src/main.stet):
- Apart from `init`, a command can only alter the store through the code that keeps its report. If that code takes no number, nothing was altered.
- A change takes one number, which is one more than the latest that it found.
- The report that's handed over to be printed is the one that's handed over to be saved under that number.

Finding the latest number, saving a report and reading it back are only tested.

**Proved of the store** (src/storage, and the top of src/main.stet):
- A change's pages are written and synced to disk before the head is replaced.
- A change only succeeds once its head has been saved durably.
- Compacting starts only after that, and no error in it can make the change fail.
- When it clears away a file of pages, that's either the next after the one that it last found in the head, or it has just committed another.
- No page is read from the file without matching its checksum.

**That saved data is never lost is only tested.** The proofs don't show that the new head names the right file, that clearing away old or unfinished pages spares the ones in use, that `init` refuses an existing store, or what a disk does in a crash.

**Checked on every call,** with a panic before anything is committed: that the rows given to the join or a replay are in order of date, that a day's shipments are in order of id, and that the pairings given to the report are in the join's order.

**Only tested:**
- Finding the days that a change disturbs and their rows and markers, that a replay joins every one of those rows and saves its stretches, changing a shelf life, ties within a day, and gathering the old and new pairings as of one day for the report. Random histories of corrections are compared with a model that moves one stem at a time.
- That a shipment's days left are saved with it, kept by a correction that gives none, and forgotten when it's voided.
- That a rename of a row is refused just when its new id is taken or the model's stems would move, on days crowded with rows, and that it works on both kinds of older store.
- What `pairings`, `trace`, `balance` and `stock` print, against the same model, and the day that they name.
- That `check` finds a wrong pairing, marker or index entry, a gap in the changes and a damaged report.
- That just the commands that alter the store take a number, what `changes` lists, and that `report` prints the same bytes after later changes. Random histories lose some of their reports, and are compared with a second store that doesn't. Stores from before reports were kept, and from before days left, are tried too.
- The tree, its depth and its cache, the saved formats, the CSV, the refusals and the exit codes.
- That a change and its report are all or nothing under kills, power cuts and disk errors, that commands can run at once, that a command stays with one store if the folder is renamed, and that files keep their permissions. These run on a simulated disk.
- That a compaction which meets damage, a full disk or a failed sync keeps the rows, says why, and leaves no half-made copy.
- That damage is noticed: at every byte of the head and of a tree of three levels, and by eight commands at points throughout a store of several pages.
- The commands to back up and restore, as they're printed above, in test/backup.sh.
- A million rows through the built program, in test/large.sh, and a million whose shipments pass over older harvests, in test/passing_over.sh.
