#!/bin/sh
# Takes the built program, $PROGRAM, through a correction on a real disk. It runs in an empty folder.
set -eu

"$PROGRAM" roses init
"$PROGRAM" roses variety Freedom 7
"$PROGRAM" roses harvest H1 Freedom 2027-01-01 100
"$PROGRAM" roses shipment S1 Freedom 2027-01-02 60
"$PROGRAM" roses harvest H1 Freedom 2027-01-01 50 --correct > changes
diff - changes <<'END'
variety,date,outcome,shipment,harvest,harvested_on,before,after
Freedom,2027-01-02,shipped,S1,H1,2027-01-01,60,50
Freedom,2027-01-02,short,S1,,,0,10
Freedom,,in_stock,,H1,2027-01-01,40,0
END

# Where both go to one place, what's booked comes after the table.
"$PROGRAM" roses stock --on 2027-01-01 > stock 2>&1
diff - stock <<'END'
variety,harvest,harvested_on,days_left,stems
Freedom,H1,2027-01-01,7,50
Freedom: later shipments take 50 of these stems
END

# The report of a change whose output is on a full disk can be printed later.
if [ -w /dev/full ]; then
  "$PROGRAM" roses harvest H1 Freedom 2027-01-01 70 --correct > /dev/full 2> messages || code=$?
  test "$code" -eq 4
  grep -q '`report 5` prints it' messages
  "$PROGRAM" roses report 5 | grep -qx 'Freedom,,in_stock,,H1,2027-01-01,0,10'
fi

"$PROGRAM" roses report 4 | cmp - changes

# A file whose name isn't UTF-8 is listed by that name.
latin_1=$(printf './ros\351.csv')
printf 'kind,id,variety,date,stems\nharvest,H2,Freedom,2027-01-02,5\n' > "$latin_1"
"$PROGRAM" roses load "$latin_1"
test "$("$PROGRAM" roses changes | tail -n 1 | cut -d, -f2-)" = "load,$latin_1,1"

# Commands that run at once take the numbers from 1 up, and each is told its own.
"$PROGRAM" busy init
"$PROGRAM" busy variety Freedom 7
for id in $(seq 2 21); do
  "$PROGRAM" busy harvest "H$id" Freedom 2027-01-01 "$id" > "report-$id" 2> "messages-$id" &
done

wait
test "$("$PROGRAM" busy changes | sed '1d; s/,.*//')" = "$(seq 21)"
for id in $(seq 2 21); do
  "$PROGRAM" busy report "$(sed -n 's/^saved as change //p' "messages-$id")" | cmp - "report-$id"
done
