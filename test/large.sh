#!/bin/sh
# Checks a warehouse of 200 wide tables, with 300 reports that each have ten joins.
set -eu

awk 'BEGIN {
  for (t = 0; t < 200; t++) {
    printf "table t%d (id, next_id", t
    for (c = 0; c < 40; c++) printf ", c%d", c
    printf ") key (id)\nrelationship t%d (next_id) -> t%d (id)\n", t, (t + 1) % 200
  }

  # The first table of each chain is never repeated, and the last may be.
  for (r = 0; r < 300; r++) {
    first = r % 190
    printf "report r%d from t%d\n", r, first
    for (t = first + 1; t <= first + 10; t++) printf "join t%d on t%d.id = t%d.next_id\n", t, t, t - 1
    printf "group all with sum(t%d.c0) as once, sum(t%d.c0) as repeated\n", first, first + 10
  }
}' > warehouse.joins

code=0
"$PROGRAM" warehouse.joins > out || code=$?
test "$code" = 1
test "$(tail -n 1 out)" = "300 reports checked: 300 inflated totals, 0 silent drops"
test "$(grep -c 'ok: sum' out)" = 300
