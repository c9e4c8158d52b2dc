#!/bin/sh
# Takes a million rows through the built program, where every shipment passes over at least 200,000
# older harvests. It runs in an empty folder.
set -eu

# Harvests are cut in 2020, 2022 and 2024. The shipments of 2026 take turns to ask for the last two
# years' and the last year's, so each also comes after all the harvests that its kind has used up.
awk 'BEGIN {
  srand(1)
  print "kind,id,variety,date,stems,days_left"
  for (i = 0; i < 600000; i++) {
    printf "harvest,H%d,Dried,%d-%02d-%02d,2,\n", i, 2020 + 2 * (i % 3), 1 + rand() * 12, 1 + rand() * 28
  }

  for (i = 0; i < 400000; i++) {
    printf "shipment,S%d,Dried,2026-%02d-%02d,2,%d\n", i, 1 + rand() * 12, 1 + rand() * 28,
      i % 2 ? 10000 - 3 * 365 : 10000 - 5 * 365
  }
}' > rows.csv

"$PROGRAM" roses init
"$PROGRAM" roses variety Dried 10000 > /dev/null

# This takes seconds. Walking past those harvests for each shipment would take minutes.
timeout 60 "$PROGRAM" roses load rows.csv > /dev/null

# Nothing is short, and just the harvests of 2020 remain.
test "$("$PROGRAM" roses balance | tail -n 1)" = "Dried,1200000,800000,0,400000,800000,0"
"$PROGRAM" roses stock > stock.csv
test "$(grep -c '^Dried,H[0-9]*,2020-..-..,[0-9]*,2$' stock.csv)" -eq 200000
test "$("$PROGRAM" roses stock --days-left 8000 | wc -l)" -eq 1

# Before the shipments, all 600,000 harvests are in stock, and two thirds of their stems are booked.
timeout 60 "$PROGRAM" roses stock --on 2025-12-31 2>&1 > /dev/null |
  grep -qx 'Dried: later shipments take 800000 of these stems'

# One shipment that no longer asks takes the oldest of them.
oldest=$(sed -n 2p stock.csv | cut -d, -f2,3)
"$PROGRAM" roses shipment S0 Dried 2026-01-01 2 --days-left 0 --correct > changes
grep -qx "Dried,2026-01-01,shipped,S0,$oldest,0,2" changes

# A harvest that's in every later marker can be renamed.
newest=$(tail -n 1 stock.csv | cut -d, -f2)
timeout 60 "$PROGRAM" roses rename harvest "$newest" A > /dev/null
test "$("$PROGRAM" roses stock | grep -c '^Dried,A,')" -eq 1
"$PROGRAM" roses check | grep -q '^ok: 1,000,000 rows'
