#!/bin/sh
# Runs each command on far more slips than a school has: 50,000 children, in 100,000 records.
set -eu

seq 50000 | sed 's/.*/v2 | Child & | Lakes | travel=yes 2020-09-01 | swimming=yes 2020-09-01/' > old
seq 50000 | sed 's/.*/v3 | CHILD & | Lakes | swimming=withdrawn 2020-10-05/' > new
seq 50000 | awk '{ print "Lakes | Supervisor " int($1 / 10) " | Child " $1 }' > groups

"$PROGRAM" check old new > report
grep -qx '100,000 records read, 0 problems' report

"$PROGRAM" merge --into one old new
"$PROGRAM" merge --into other new
"$PROGRAM" merge --into other old one
cmp one other

"$PROGRAM" sheets --groups groups one old > sheets
[ "$(grep -c '^Child [0-9]* *yes *NO *NO *NO *NO$' sheets)" = 50000 ]
