#!/bin/sh
# Takes the built program, $PROGRAM, through a correction on a real disk. It runs in an empty folder.
set -eu

"$PROGRAM" roses init
"$PROGRAM" roses variety Freedom 7
"$PROGRAM" roses harvest H1 Freedom 2027-01-01 100
"$PROGRAM" roses shipment S1 Freedom 2027-01-02 60
"$PROGRAM" roses harvest H1 Freedom 2027-01-01 50 --correct > changes
diff - changes <<'END'
variety,date,outcome,shipment,harvest,harvested_on,before,after
Freedom,2027-01-02,shipped,S1,H1,2027-01-01,60,50
Freedom,2027-01-02,short,S1,,,0,10
Freedom,,in_stock,,H1,2027-01-01,40,0
END
