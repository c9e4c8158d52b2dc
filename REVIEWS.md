# Reviews

The owner has decided all 17 cases below. Cases 3, 4, 10, 11 and 13 are mended, and so is the `--correct` of case 12. The rest stay as they are.

## 2027-01-09, after `rename`
**No bug found.**

Tried, all through the built program:
- About 48,000 random records, corrections, loads, voids, renames and new shelf lives, on crowded days with close markers and odd ids. Reports, refusals, change numbers and every listing but `changes` and `varieties` matched a model written for this review.
- The largest numbers, the years 0000 and 9999, ids that look like options, and renames on both kinds of older store.
- CSV with a byte order mark, other line endings, stray quotes, ragged rows, repeated headers, and odd numbers and dates. `dump` piped into `load`.
- Eight writers at once, racing to rename to the same ids. 600 changes with a kill sent at a random moment. 200 stores with a flipped bit or a file cut short. Closed and full outputs, links, and a store inside a store.
- Up to a million rows: all on one day, over 500,000 days, piling up in stock, and over 200 varieties. No command took more than 2 s.

### For the owner to decide
Each of these follows README.md or NOTES.md, but could hurt a user. The likeliest are first. The examples have a shelf life of 7.

1. **The ticket's own rename is often refused.** Harvest 50 on each of January 1 and 2, and ship 50 as `S2` and 50 as `TMP` on the 3rd. `rename shipment TMP AWB-4471` exits with 1, since the new id would go before `S2`. Voiding and entering it again, as the message says, swaps the two buyers' harvests. This is the open question in NOTES.md.
2. **Loading a file again after a rename counts the row twice.** Load a harvest of 100 and a shipment `TMP` of 60, rename `TMP`, and load the same file. `TMP` comes back as a new row, and `balance` has 120 ordered and 20 short. The load's report does show it. The ticket frees the old id, but NOTES.md says that a `load` can be repeated.
3. **A column headed `days-left`, `Days_Left` or ` days_left` is ignored without a word.** The first is how the option is spelled. A shipment on January 7 with 4 in that column loaded as asking for 0, and got stems cut on the 1st, which had 1 day left.
4. **README.md's backup command only works once.** Run `flock roses cp -a roses backup` again, and the new copy goes to backup/roses. `backup` keeps the old rows, and passes `check`. Restoring with `flock roses cp -a backup roses` likewise restores nothing.
5. **A file that's cut off in its last cell loads.** Besides the 10 stems for 100 in NOTES.md, a shipment that's cut off just before its days left loads as asking for 0.
6. **One row dated 2072 empties `stock` of every other variety.** The listing's only warning is the line `as of 2072-01-01`.
7. **Ids that only look alike are different rows.** With `AWB-4471` in use, a rename to `AWB-4471` plus a zero-width space succeeds, and `dump` seems to have one id twice.
8. **A command on a hard-linked copy can destroy the original, even if it's refused.** After `cp -al roses copy` and a change to `roses`, `fifm copy void harvest NONE` exits with 1, and `roses` is then damaged. README.md warns only of a change to the copy.
9. **A change deletes a file called `pages.2027` in the store's folder,** without a word.

## 2027-01-09, a second look
**No bug found.**

Tried what the review above didn't, all through the built program:
- About 2,800 runs on the real disk with an error or a signal at a chosen system call, in a load, a compaction, a new shelf life and four listings. The store was always whole, exit codes 0 and 3 told the truth, and the next change worked. Only failing the runtime's start-up calls gave an exit code that README.md doesn't list, 101, with nothing changed. Also a limit on file size.
- 16 stores that were begun by the first version and carried through two later ones to this one, with about 10,000 random changes in all, and over 60 compactions of each. `changes`, `varieties`, old reports, `pairings --from` and `trace` matched a new model, with six varieties of similar names and ids of 6,000 bytes.
- A reader, a sender and a lock that each stalled for two minutes. Non-blocking pipes, and signals during `load -`. Four writers, three readers and a backup at once for a minute: none failed, or took over a second.
- Loading from named pipes, `/dev/stdin` and files with line breaks or Latin-1 in their names. Paths through `link/..`, repeated and empty options, cells such as `1.000` and `NULL`, restoring over a newer store, and the files' owner after root compacts them.
- Four million rows, 5,000 varieties, a million rows corrected at once, markers at every row and at none, and an id of a megabyte. The slowest command took 6 s and 1.9 GB.

Not tried: a user who lacks permission, since this ran as root.

### For the owner to decide
These go on from the nine above, which are all still open. The likeliest to hurt are first. The examples have a shelf life of 7.

10. **README.md's backup command copies nothing if the store is reached by a link.** With `roses` a symbolic link to the folder, `flock roses cp -a roses backup` exits with 0, and `backup` is just another link to it. It passes `check`, but a row that's then voided in `roses` is gone from `backup` too. And if the folder has been lost, restoring with `flock roses cp -a backup roses` fails, and leaves an empty file called `roses` in the way. These belong with case 4.
11. **`stock --on` offers stems that a later shipment already has.** Harvest 100 on January 1, and book `S1` for 100 on the 4th. `stock --on 2027-01-02` lists all 100, and shipping them that day leaves `S1` 100 short. That follows rule 10 in NOTES.md, but README.md calls it what "could be promised". Leaving out `--on` doesn't help with today's stock, since the listing is then as of the last booking.
12. **`--correct` with an id that no row has adds a row.** Harvest 100, ship 60 as `TMP`, and rename it. `shipment TMP Freedom 2027-01-04 55 --correct` then exits with 0, and `balance` has 115 ordered and 15 short. The report does show it. Likewise, `variety freedom 9` leaves `Freedom` at 7, and adds a second variety that can never be removed.
13. **A change that's due to compact the store fails if compacting does.** After a load of 1,000 rows, one bit was flipped in that load's report. Five more harvests were saved, and the next 55 all exited with 3, as did a `void`, though every row was sound and `dump` and `balance` worked. No command repairs that, and a new store made from `dump` has none of the reports. A disk with no room for the second copy refuses changes in the same way, until there's room.
14. **An earlier program doesn't always refuse a newer store.** README.md only says that it may call it damaged. Its `dump` succeeds without the days left, so a shipment that asked for 5 asks for 0 once that's loaded. A program from before reports can add a variety and its rows, which `changes` never lists, and `check` passes.
15. **Two ditto marks in an unused column swallow a row.** In a hand-written file with three harvests, whose last two have a bare `"` under `note`, the third becomes part of the second's note. That's valid CSV, so `load` records two rows and exits with 0.
16. **An id such as `=1+1` is printed as it is,** as NOTES.md says, so a spreadsheet may run it. That matters if ids come from buyers' files.
17. **After waiting 10 s for the lock, a command says to "end the run that has it",** and mentions WASI. It then carries on correctly, but that run may be a backup or a long compaction, which shouldn't be ended.
