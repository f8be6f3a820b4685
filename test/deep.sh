#!/bin/sh
# Checks twelve levels of reports that each use the level before twice, once to total it and once to
# put that total beside each row. The last level has 4,096 uses of the table.
set -eu

awk 'BEGIN {
  printf "table t (id, part, amount"
  for (c = 0; c < 40; c++) printf ", c%d", c
  print ") key (id)\nreport r0 from t select id, part, amount"
  for (r = 1; r <= 12; r++) {
    printf "report totals%d from r%d group by part with sum(amount) as total\n", r, r - 1
    printf "report r%d from r%d as own left join totals%d as whole on whole.part = own.part\n", r, r - 1, r
    print "select own.id, own.part, own.amount"
  }
}' > deep.joins

# This takes about a second.
timeout 30 "$PROGRAM" deep.joins > out
test "$(tail -n 1 out)" = "25 reports checked: 0 inflated totals, 0 silent drops"
test "$(grep -c 'ok: sum' out)" = 12
