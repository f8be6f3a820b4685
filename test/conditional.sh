#!/bin/sh
# Checks 200 wide tables whose keys and relationships are all conditional, with 300 reports that each
# have ten joins. Every other report forgets the left-hand `where` of its first join.
set -eu

awk 'BEGIN {
  for (t = 0; t < 200; t++) {
    printf "table t%d (id, next_id, is_current, ended?", t
    for (c = 0; c < 40; c++) printf ", c%d", c
    print ") key (id) where is_current = true and ended is null"
    printf "relationship t%d (next_id) where is_current = true", t
    printf " -> t%d (id) where is_current = true and ended is null\n", (t + 1) % 200
  }

  for (r = 0; r < 300; r++) {
    first = r % 190
    printf "report r%d from t%d\n", r, first
    if (r % 2) print "filter is_current = true"
    for (t = first + 1; t <= first + 10; t++) {
      printf "join t%d on t%d.id = t%d.next_id", t, t, t - 1
      printf " and t%d.is_current = true and t%d.ended is null\n", t, t
    }
    printf "group all with sum(t%d.c0) as once\n", first
  }
}' > conditional.joins

code=0
"$PROGRAM" conditional.joins > out || code=$?
test "$code" = 1
test "$(tail -n 1 out)" = "300 reports checked: 0 inflated totals, 150 silent drops"
test "$(grep -c 'only promises one where is_current = true$' out)" = 150
