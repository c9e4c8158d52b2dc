# Notes

## Open questions
SPEC.md doesn't settle these. Each has the answer that the program gives today.

- **When does a stem age out?** Each variety has a shelf life in days. With 7, a stem cut on the 1st can ship through the 8th, and expires on the 9th. Changing a shelf life applies to all of the variety's history.
- **What comes first within a day?** Rows have dates and no times, so a day's harvests can fill that day's shipments. Ties go by id, compared byte by byte (S10 is before S9), and never by when a row was entered.
- **Is a shortage filled later?** No. That would draw on a later harvest, so it stays a shortage until a correction supplies the stems.

## Rules that must always hold
1. Every harvested stem is exactly one of shipped, expired or still in stock.
2. Every stem that a shipment needed is either traced to a harvest or shown as short.
3. No shipment draws on a later harvest, or on stems that have aged out.
4. The oldest usable stems go first, and nothing is short while usable stems remain.
5. After a correction, the pairings are what starting over would give. Replay stops early only where the remaining stock matches the saved marker exactly.
6. A correction reports every pairing that changed, and no other.
7. A change is saved whole or not at all, and isn't lost once it's acknowledged. Damaged data is refused, never shown.

## Other rules
- A harvest's id is unique among all harvests, whatever their variety, and likewise a shipment's. So a correction can move a row to another variety or date.
- Recording a row that's already there changes nothing, so a `harvest`, `shipment` or `load` can be repeated. Voiding a row that isn't there is refused, and so is a file that lists an id twice.
- A variety has to be added before its rows, so that a misspelled one is refused. It can't be renamed or removed.
- Names and ids are compared exactly. They can't be empty, have a space at either end or hold a control character. They're printed unchanged, even if a spreadsheet would take one for a formula.
- A row has a whole number of stems, at least 1. Dates are YYYY-MM-DD. `load` finds its columns by name, and ignores any others.
- The clock is never read. A row with a date far ahead therefore ages the stock of every variety in reports that have no `--on`. If `--from` is after the latest row, the listing is as of that day.
- A change's report compares the old and new stock as of the same day, which is that of the latest row after the change. So stems that merely aged aren't in it, even if the change moves that day back. A pairing includes its dates, so moving a row shows as pairings that go to 0 and others that come from 0.
- A change's report is printed once, after the change is saved. It can't be printed again, so if it's lost, even to a closed pipe, the command says so and exits with 4. It lists varieties in order of name.
- Markers fall at the ends of days, at first about every 64 rows of a variety. They're further apart where more lots than that are in stock. A correction replays at least the whole of its day.
- Changing a variety's shelf life or spacing replays all of its rows.
- Damage is found as pages are read, so a listing may print sound lines before it fails.
