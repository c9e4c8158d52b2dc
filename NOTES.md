# Notes

## Open questions
None.

## Rules that must always hold
1. Every harvested stem is exactly one of shipped, expired or still in stock.
2. Every stem that a shipment needed is either traced to a harvest or shown as short.
3. No shipment draws on a later harvest, on stems that have aged out, or on stems with fewer days left than it asked for. The rest are usable by that shipment.
4. A shipment takes the oldest stems that it can use, and isn't short while any of those remain. The stems that it passes over stay in stock, and expire as usual.
5. After a correction, the pairings are what starting over would give. Replay stops early only where the remaining stock matches the saved marker exactly.
6. A correction reports every pairing that changed, and no other.
7. A change is saved whole or not at all, and isn't lost once it's acknowledged. Damaged data is refused, never shown.
8. A change and its report are saved together or not at all. Changes are numbered from 1 with no gaps and no repeats, even when commands run at once.
9. `report N` prints, byte for byte, the report that change N printed or would have printed, whatever has changed since.
10. `stock --on DATE --days-left N` lists exactly the stems that one more shipment, last on that day and asking for N, could take. It then says how many of them are paired with shipments after that day.
11. A rename leaves the same stems with the same shipments. Afterwards there are as many rows as before, only that row's id is different in `dump`, and the pairings are still what starting over would give.
12. No two harvests, and no two shipments, ever share an id.
13. A refused command changes nothing, and takes no number.
14. A backup that's made as README.md says is an independent copy of the store as it is then, and restoring it gives that store back.
15. A `harvest` or `shipment` with `--correct` never changes how many rows there are.
16. A failed compaction never loses a saved change or blocks a sound one.

## Other rules
- Each variety has a shelf life in days. With 7, a stem cut on the 1st can ship through the 8th, and expires on the 9th.
- Rows have dates and no times, so a day's harvests can fill that day's shipments. Ties go by id, compared byte by byte (S10 is before S9), and never by when a row was entered or the days left that it asks for.
- A shortage is never filled later. It stays a shortage until a correction supplies the stems.
- A new shelf life applies to the past, days left included, so shortening one can turn a shipment of years ago into a shortage.
- A shipment may ask for more days left than the shelf life, and is then wholly short. Like stems and a shelf life, the number can't be above 9,223,372,036,854,775,807.
- The days left that a shipment asks for are part of its row. A different number needs `--correct`, and is a change even if no pairing changes. A refusal names the row's number, unless that and the new one are both 0.
- Where no days left are given, a new shipment asks for 0, and an existing one keeps its own, even if it moves to another date or variety. Voiding a shipment forgets them. In a store from before they could be given, every shipment asks for 0.
- A harvest's id is unique among all harvests, whatever their variety, and likewise a shipment's. So a correction can move a row to another variety or date.
- Recording a row that's already there changes nothing, so a `harvest`, `shipment` or `load` can be repeated, unless one of its rows has since been voided or renamed. Voiding a row that isn't there is refused, and so is a file that lists an id twice.
- A renamed row takes its new id's place among its day's rows, in listings and for later changes. The rename is refused if that would change any pairing, be it shipped, short, expired or in stock, since a new label must never change what a buyer was told. Passing another row isn't by itself a reason to refuse it.
- Earlier reports, and their lines in `changes`, keep the id that a row had then. Renaming a row that isn't there is refused, even to the same id, so a rename can't be repeated.
- A variety has to be added before its rows, so that a misspelled one is refused. It can't be renamed or removed.
- Names and ids are compared exactly, so `H1`, `h1` and `H1` with a zero-width character are three harvests. They can't be empty, have a space of any kind at either end or hold a control character. If a store already has one that ends in a no-break space, say, it can be listed, traced, voided and renamed, but not entered again or given as a new id. They're printed unchanged, even if a spreadsheet would take one for a formula.
- A row has a whole number of stems, at least 1. Dates are YYYY-MM-DD. `load` finds its columns by name. A column that it reads can't be there twice.
- A misspelled `days_left` heading refuses the file even if the column is empty. A tab, a line break or a no-break space in it counts as a space, and Unicode's hyphen and no-break hyphen count as hyphens.
- In a file, an empty `days_left` cell, or no such column, gives no days left. A bad number there, or anything there on a harvest, even 0, refuses the file. `dump` always ends with that column, which is empty for a harvest.
- `load` needs no final line ending. So a file that's cut off inside its last number loads, with 10 stems for 100.
- If `--from` is after the latest row, the listing is as of that day, and says so. In a store with no rows, a listing names no day.
- A change's report compares the old and new stock as of the same day, which is that of the latest row after the change. So stems that merely aged aren't in it, even if the change moves that day back. A pairing includes its dates, so moving a row shows as pairings that go to 0 and others that come from 0.
- A change's report is printed after the change is saved. If printing it fails, even on a closed pipe, the command says so, gives the change's number and exits with 4. It lists varieties in order of name.
- In `changes`, the command is `variety`, `harvest`, `shipment`, `void harvest`, `void shipment`, `rename harvest`, `rename shipment` or `load`. The subject is the variety's name, the row's id, `OLD to NEW`, or the file as it was given. A new spacing of markers is a change too.
- A store from before reports were kept lists no changes, and its next change is number 1.
- `report` refuses a number that no change has, however large, and refuses to print the latest before the first change. Anything but a whole number from 1 up is a bad command line.
- `stock` lists by variety, then oldest first, then by id. Its count of the stems that later shipments take includes those that other harvests could replace. It isn't printed if the table's reader has closed the pipe.
- Small corrections have to stay fast on average, and not every time. The occasional one that compacts the store copies the reports too.
- A command that alters nothing, such as a repeated `harvest`, also compacts the store if that's due. If a compaction is killed, the change before it is saved, and the next one removes the half-made copy.
- Markers fall at the ends of days, at first about every 64 rows of a variety. They're further apart where more lots than that are in stock. A correction replays at least the whole of its day.
- Changing a variety's shelf life or spacing replays all of its rows.
- Damage is found as pages are read, so a listing may print sound lines before it fails.
- A command stays with the folder that it opened, even if that's renamed or a link to it is changed. The store's files keep their permissions and group, and can't be symbolic links.
- A store that has pages but no head is damaged, and `init` won't replace it.
