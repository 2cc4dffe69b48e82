#!/bin/sh
# Runs each command on far more slips than a school has: 50,000 children, in 100,000 records.
set -eu

seq 50000 | sed 's/.*/v2 | Child & | Lakes | travel=yes 2020-09-01 | swimming=yes 2020-09-01/' > old
seq 50000 | sed 's/.*/v3 | CHILD & | Lakes | swimming=withdrawn 2020-10-05/' > new
seq 50000 | awk '{ print "Lakes | Supervisor " int($1 / 10) " | Child " $1 }' > groups

"$PROGRAM" check old new > report
grep -qx '100,000 records read, 0 problems' report

"$PROGRAM" merge --into one old new
"$PROGRAM" merge --into other new
"$PROGRAM" merge --into other old one
cmp one other

"$PROGRAM" sheets --groups groups one old > sheets
[ "$(grep -c '^Child [0-9]* *yes *NO *NO *NO *NO$' sheets)" = 50000 ]

# Every name is misspelled, half of them the child's and half the trip's. Only one of the children's
# refusals is late enough to overrule a yes, and it belongs on all 5,001 sheets.
seq 25000 | sed 's/.*/v2 | Chlid & | Lakes | swimming=withdrawn 2020-08-05/' > typos
seq 25000 | sed 's/.*/v2 | Child & | Lake | travel=no 2020-10-05/' >> typos
echo 'v2 | Chlid 0 | Lakes | swimming=withdrawn 2020-10-05' >> typos
code=0
"$PROGRAM" sheets --groups groups old typos > sheets 2> warnings || code=$?
[ "$code" = 1 ]
[ "$(grep -c '^Child [0-9]* *Lake  *Travel$' sheets)" = 25000 ]
[ "$(grep -c '^Chlid 0 *Lakes  Swimming$' sheets)" = 5001 ]
[ "$(grep -c '^Chlid' sheets)" = 5001 ]

# Each group has a trip of its own, and 2,500 of them are named. Nothing is said of the Lakes slips.
seq 50000 | awk '{ print "Trip" int($1 / 10) " | Mr Okafor | Child " $1 }' > trips
"$PROGRAM" sheets --groups trips $(seq 2500 | sed 's/^/--trip trip/') old > sheets
[ "$(grep -c '^Trip:' sheets)" = 2500 ]

# Every child's slip is under another name, with an undated yes. Each is joined and redated, and
# every tenth redate is undone.
seq 50000 | sed 's/.*/v2 | Chlid & | Lakes | travel=yes 1\/9/' > undated
seq 50000 | sed 's/.*/same | Chlid & | Lakes | Child & | Lakes/' > fixes
seq 50000 | sed 's/.*/redate | Chlid & | Lakes | travel=yes 1\/9 | 2020-09-01/' >> fixes
grep '^redate | Chlid [0-9]*0 ' fixes | sed 's/^/undo | /' > undos
"$PROGRAM" merge --into mended fixes undated
code=0
"$PROGRAM" sheets --groups groups undos mended > sheets 2> warnings || code=$?
[ "$code" = 1 ]
[ "$(grep -c '^Child [0-9]* *yes *NO *NO *NO *NO$' sheets)" = 45000 ]
[ "$(grep -c 'has no readable date' warnings)" = 5000 ]

# One chain joins them all to one child, who has 50,000 redates of her own.
seq 50000 | awk '{ print "same | Child " $1 " | Lakes | Child " $1 - 1 " | Lakes" }' > chain
seq 50000 | sed 's/.*/v1 | Child 0 | Lakes | emergency=yes &/' >> chain
seq 50000 | sed 's/.*/redate | Child 0 | Lakes | emergency=yes & | 2020-09-01/' >> chain
echo 'Lakes | Mr Okafor | Child 0' > group
"$PROGRAM" sheets --groups group old new chain > sheets
grep -q '^Child 0 *yes *yes *NO *NO *NO$' sheets
code=0
"$PROGRAM" sheets --groups groups old chain > sheets 2> warnings || code=$?
[ "$code" = 2 ]
[ "$(grep -c 'are joined, but both are in groups' warnings)" = 49999 ]
