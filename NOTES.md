# Notes

## Open questions
SPEC.md doesn't settle these. Each has the answer that the program gives today.

- **When does a stem age out?** Each variety has a shelf life in days. With 7, a stem cut on the 1st can ship through the 8th, and expires on the 9th. Changing a shelf life applies to all of the variety's history.
- **What comes first within a day?** Rows have dates and no times, so a day's harvests can fill that day's shipments. Ties go by id, compared byte by byte (S10 is before S9), and never by when a row was entered.
- **Is a shortage filled later?** No. That would draw on a later harvest, so it stays a shortage until a correction supplies the stems.

## Rules that must always hold
1. Every harvested stem is exactly one of shipped, expired or still in stock.
2. Every stem that a shipment needed is either traced to a harvest or shown as short.
3. No shipment draws on a later harvest, or on stems that have aged out.
4. The oldest usable stems go first, and nothing is short while usable stems remain.
5. After a correction, the pairings are what starting over would give. Replay stops early only where the remaining stock matches the saved marker exactly.
6. A correction reports every pairing that changed, and no other.
7. A change is saved whole or not at all, and isn't lost once it's acknowledged. Damaged data is refused, never shown.
