#!/bin/sh
# Takes a million rows, ten years of ten varieties, through the built program. It runs in an empty
# folder.
set -eu

# The dates and varieties are scattered, so that the order of the ids says nothing about the tables'.
awk 'BEGIN {
  srand(1)
  print "kind,id,variety,date,stems"
  for (i = 0; i < 1000000; i++) {
    printf "%s,R%d,V%d,%d-%02d-%02d,%d\n", i % 2 ? "harvest" : "shipment", i, rand() * 10,
      2017 + rand() * 10, 1 + rand() * 12, 1 + rand() * 28, 1 + rand() * 500
  }
}' > rows.csv

new_store() {
  "$PROGRAM" "$1" init
  for number in 0 1 2 3 4 5 6 7 8 9; do "$PROGRAM" "$1" variety "V$number" 7 > /dev/null; done
}

new_store roses
"$PROGRAM" roses load rows.csv > loaded.csv
test "$("$PROGRAM" roses load rows.csv | wc -l)" -eq 1

# A backdated correction changes some pairings, and writes under a hundredth of the store.
size_before=$(cat roses/pages.* | wc -c)
"$PROGRAM" roses harvest R7 V1 2019-06-15 300 --correct > changes
size_after=$(cat roses/pages.* | wc -c)
test "$(wc -l < changes)" -gt 1
test $((size_after - size_before)) -lt $((size_before / 100))

# Both reports are kept, after the ten changes that added the varieties.
"$PROGRAM" roses report 11 | cmp - loaded.csv
"$PROGRAM" roses report | cmp - changes
"$PROGRAM" roses changes | tail -n 2 > listed.csv
diff - listed.csv <<END
11,load,rows.csv,$(($(wc -l < loaded.csv) - 1))
12,harvest,R7,$(($(wc -l < changes) - 1))
END

# A rename that keeps the row's turn changes just its id, and one that would move stems is refused.
"$PROGRAM" roses pairings | sed 's/,R7,/,R7-B,/' > relabelled.csv
test "$("$PROGRAM" roses rename harvest R7 R7-B | wc -l)" -eq 1
"$PROGRAM" roses shipment TMP V1 2019-06-15 1000000 > /dev/null
"$PROGRAM" roses rename shipment TMP AWB 2>&1 | grep -q 'would move stems'
"$PROGRAM" roses void shipment TMP > /dev/null
"$PROGRAM" roses pairings | cmp - relabelled.csv

# The repaired view is the one that a new store makes of the same rows.
new_store fresh
"$PROGRAM" roses dump | "$PROGRAM" fresh load - > report.csv
"$PROGRAM" roses pairings > repaired.csv
"$PROGRAM" fresh pairings | cmp - repaired.csv

# The report of that first load has every pairing, each coming from 0.
sed '1s/before,after$/stems/; s/,0\(,[0-9]*\)$/\1/' report.csv | cmp - repaired.csv

"$PROGRAM" roses check | grep -q '^ok: 1,000,000 rows'
"$PROGRAM" roses balance > balance.csv
awk -F, 'NR > 1 && ($2 != $3 + $4 + $5 || $6 != $3 + $7) { exit 1 } END { if (NR != 11) exit 1 }' balance.csv
