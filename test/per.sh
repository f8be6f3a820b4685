#!/bin/sh
# Checks a warehouse of 200 wide tables, with 300 reports that each have ten joins and three totals
# with `per`. The last join is a left join. Where it finds nothing, the first total takes a value, the
# second may repeat one, and the third has null.
set -eu

awk 'BEGIN {
  for (t = 0; t < 200; t++) {
    printf "table t%d (id, next_id", t
    for (c = 0; c < 40; c++) printf ", c%d", c
    printf ") key (id)\nrelationship t%d (next_id) -> t%d (id)\n", t, (t + 1) % 200
  }

  for (r = 0; r < 300; r++) {
    first = 1 + r % 190
    printf "report r%d from t%d\n", r, first
    for (t = first + 1; t <= first + 9; t++) printf "join t%d on t%d.id = t%d.next_id\n", t, t, t - 1
    printf "left join t%d as many on many.next_id = t%d.id\n", first - 1, first
    printf "group all with sum(t%d.c0 per many) as a, sum(t%d.c0 per many) as b,", first, first + 9
    print " sum(many.c0 per many) as c"
  }
}' > per.joins

code=0
"$PROGRAM" per.joins > out || code=$?
test "$code" = 1
test "$(tail -n 1 out)" = "300 reports checked: 600 inflated totals, 0 silent drops"
test "$(grep -c 'counts each row of many at most once$' out)" = 300
test "$(grep -c 'again in a row with no match in many$' out)" = 300
test "$(grep -c 'from rows with no match in many$' out)" = 300
