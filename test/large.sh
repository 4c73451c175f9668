#!/bin/sh
# Runs each command on 300,000 orders. One seller has half of them, and each of the others has 3.
set -eu

awk 'BEGIN {
  print "order_id,seller,placed_at,shipped_at,cancelled_at,cancelled_by,courier_failed"
  for (n = 0; n < 150000; n++) {
    print n ",big,2026-12-14 10:00," (n % 2 ? "2026-12-14 17:00" : "") ",,,"
    print n ",small-" int(n / 3) ",2026-12-14 10:00,2026-12-14 17:00,,,"
  }
}' > orders.csv

"$PROGRAM" compare orders.csv --today 2027-01-06 > out
grep -q '^big .* 225000/450006 .* bronze in 225,008 good orders$' out
grep -qxF 'Badges on 2027-01-06: 0 up, 50000 down, 1 same.' out

"$PROGRAM" explain orders.csv --today 2027-01-06 > out
test "$(grep -c '^==' out)" = 50001
test "$(grep -c 'not shipped on time  2026-12-15' out)" = 75000
grep -qxF 'Without the first 56252 orders listed, you would have reached bronze.' out

"$PROGRAM" forecast orders.csv --today 2027-01-06 --days 90 --pace 1000000 > out
test "$(grep -c '^==' out)" = 50001
test "$(grep -c '^2027-04-06  6000000/6000006  99.9%  gold$' out)" = 50001
grep -qxF 'Having bronze on 2027-04-06 takes 4 good orders per 30 days.' out
