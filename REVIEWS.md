# Reviews

## 2027-01-09, after `rename`
**No bug found.**

Tried, all through the built program:
- About 48,000 random records, corrections, loads, voids, renames and new shelf lives, on crowded days with close markers and odd ids. Reports, refusals, change numbers and every listing but `changes` and `varieties` matched a model written for this review.
- The largest numbers, the years 0000 and 9999, ids that look like options, and renames on both kinds of older store.
- CSV with a byte order mark, other line endings, stray quotes, ragged rows, repeated headers, and odd numbers and dates. `dump` piped into `load`.
- Eight writers at once, racing to rename to the same ids. 600 changes with a kill sent at a random moment. 200 stores with a flipped bit or a file cut short. Closed and full outputs, links, and a store inside a store.
- Up to a million rows: all on one day, over 500,000 days, piling up in stock, and over 200 varieties. No command took more than 2 s.

### For the owner to decide
Each of these follows README.md or NOTES.md, but could hurt a user. The likeliest are first. The examples have a shelf life of 7.

1. **The ticket's own rename is often refused.** Harvest 50 on each of January 1 and 2, and ship 50 as `S2` and 50 as `TMP` on the 3rd. `rename shipment TMP AWB-4471` exits with 1, since the new id would go before `S2`. Voiding and entering it again, as the message says, swaps the two buyers' harvests. This is the open question in NOTES.md.
2. **Loading a file again after a rename counts the row twice.** Load a harvest of 100 and a shipment `TMP` of 60, rename `TMP`, and load the same file. `TMP` comes back as a new row, and `balance` has 120 ordered and 20 short. The load's report does show it. The ticket frees the old id, but NOTES.md says that a `load` can be repeated.
3. **A column headed `days-left`, `Days_Left` or ` days_left` is ignored without a word.** The first is how the option is spelled. A shipment on January 7 with 4 in that column loaded as asking for 0, and got stems cut on the 1st, which had 1 day left.
4. **README.md's backup command only works once.** Run `flock roses cp -a roses backup` again, and the new copy goes to backup/roses. `backup` keeps the old rows, and passes `check`. Restoring with `flock roses cp -a backup roses` likewise restores nothing.
5. **A file that's cut off in its last cell loads.** Besides the 10 stems for 100 in NOTES.md, a shipment that's cut off just before its days left loads as asking for 0.
6. **One row dated 2072 empties `stock` of every other variety.** The listing's only warning is the line `as of 2072-01-01`.
7. **Ids that only look alike are different rows.** With `AWB-4471` in use, a rename to `AWB-4471` plus a zero-width space succeeds, and `dump` seems to have one id twice.
8. **A command on a hard-linked copy can destroy the original, even if it's refused.** After `cp -al roses copy` and a change to `roses`, `fifm copy void harvest NONE` exits with 1, and `roses` is then damaged. README.md warns only of a change to the copy.
9. **A change deletes a file called `pages.2027` in the store's folder,** without a word.
