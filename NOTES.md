# Notes

## Open questions
None.

## Rules that must always hold
1. Every harvested stem is exactly one of shipped, expired or still in stock.
2. Every stem that a shipment needed is either traced to a harvest or shown as short.
3. A shipment can use any stem in stock but those of a later harvest, those that have aged out and those with fewer days left than it asked for. It takes the oldest that it can use, and isn't short while any remain. The stems that it passes over stay in stock, and expire as usual.
4. After any change, the pairings are what starting over would give. Replay stops early only where the remaining stock matches the saved marker exactly.
5. A change reports every pairing that changed, and no other. `report N` prints, byte for byte, what change N printed or would have printed, whatever has changed since.
6. A change is saved whole, with its report, or not at all, and isn't lost once it's acknowledged. A failed compaction never loses a saved change or blocks a sound one.
7. Changes are numbered from 1 with no gaps and no repeats, even when commands run at once. A refused command changes nothing, and neither it nor one that alters nothing takes a number.
8. Damaged data is refused, never shown.
9. No two harvests, and no two shipments, ever share an id, whatever their varieties.
10. A `harvest` or `shipment` with `--correct` never changes how many rows there are.
11. A rename changes just one row's id in `dump`, and leaves the same stems with the same shipments. It's refused if the row's new turn in its day would change any pairing, be it shipped, short, expired or in stock, but not merely for passing another row.
12. `stock --on DATE --days-left N` lists exactly the stems that one more shipment, last on that day and asking for N, could take. It then says how many of them are paired with shipments after that day.
13. A backup that's made as README.md says is an independent copy of the store as it is then, and restoring it gives that store back.

## Other rules

### Pairing
- With a shelf life of 7, a stem cut on the 1st can ship through the 8th, and expires on the 9th.
- Rows have dates and no times, so a day's harvests can fill that day's shipments. Ties go only by id, compared byte by byte, so S10 is before S9.
- A shortage is never filled later. It stays a shortage until a correction supplies the stems.
- A new shelf life applies to the past, days left included, so shortening one can turn a shipment of years ago into a shortage.
- Markers fall at the ends of days, at first about every 64 rows of a variety, and further apart where more lots than that are in stock. A correction replays at least the whole of its day, and a new shelf life or spacing replays all of the variety's rows.

### Entering rows
- A variety has to be added before its rows, so that a misspelled one is refused. It can't be renamed or removed.
- Stems are a whole number from 1, and a shelf life and days left are from 0. None can be above 9,223,372,036,854,775,807. Dates are YYYY-MM-DD.
- Names and ids are compared exactly, so `H1`, `h1` and `H1` with a zero-width character are three harvests. They can't be empty, have a space of any kind at either end or hold a control character. If a store already has one that ends in a no-break space, say, it can be listed, traced, voided and renamed, but not entered again or given as a new id. They're printed unchanged, even if a spreadsheet would take one for a formula.
- Recording a row that's already there changes nothing, so a `harvest`, `shipment` or `load` can be repeated, unless one of its rows has since been voided or renamed. A `void` or `rename` can't be, since it's refused if the row isn't there, even if the new id is the same.
- A correction can move a row to another variety or date.
- A shipment's days left are part of its row. They go with it when it moves, are forgotten when it's voided, and need `--correct` to alter. The refusal names the row's number, unless that and the new one are both 0. A shipment that asks for more than the shelf life is wholly short.

### Files
- `load` finds its columns by name. It refuses a file that has one of them twice, or that lists an id twice.
- An empty `days_left` cell, or no such column, gives no days left. A bad number there, or anything there on a harvest, even 0, refuses the file. So does a misspelled heading over an empty column. In a heading, a tab, a line break or a no-break space counts as a space, and Unicode's hyphen and no-break hyphen count as hyphens. `dump` always ends with that column, which is empty for a harvest.
- `load` needs no final line ending. So a file that's cut off inside its last number loads, with 10 stems for 100.

### Reports and listings
- A report lists varieties in order of name. It compares the old and new stock as of the latest row after the change, so stems that merely aged aren't in it, even if the change moves that day back. A pairing includes its dates, so moving a row shows as pairings that go to 0 and others that come from 0.
- A report is printed after its change is saved. If printing it fails, even on a closed pipe, the command says so, gives the change's number and exits with 4. A listing whose reader closes the pipe ends with 141, and no error message.
- In `changes`, the command is `variety`, `harvest`, `shipment`, `void harvest`, `void shipment`, `rename harvest`, `rename shipment` or `load`. The subject is the variety's name, the id that the row had then, `OLD to NEW`, or the file as it was given.
- `report` refuses a number that no change has, however large, and refuses to print the latest before the first change. Anything but a whole number from 1 up is a bad command line.
- If `--from` is after the latest row, the listing is as of that day, and says so. In a store with no rows, a listing names no day.
- `stock` lists by variety, then oldest first, then by id. Its count of the stems that later shipments take goes to standard error, for each variety that has any, and includes those that other harvests could replace. It isn't printed if the table's reader has closed the pipe.

### The store
- Passing over older harvests adds no time for each one. Small corrections have to be fast on average, though the occasional one compacts the store. A command that alters nothing, such as a repeated `harvest`, also compacts it if that's due. If only compacting fails, the change keeps its usual report and exit code, says why on standard error and removes the half-made copy, and every later change tries again. If a compaction is killed, the next change removes the copy.
- Damage is found as pages are read, so a listing may print sound lines before it fails. A store that has pages but no head is damaged, and `init` won't replace it.
- A command stays with the folder that it opened, even if that's renamed or a link to it is changed. The store's files keep their permissions and group, and can't be symbolic links.
- In a store from before days left, every shipment asks for 0. One from before reports were kept lists no changes, and its next change is number 1.
