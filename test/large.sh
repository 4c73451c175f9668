#!/bin/sh
# Runs each command on 300,000 orders. One seller has half of them, and each of the others has 3.
set -eu

awk 'BEGIN {
  print "order_id,seller,placed_at,shipped_at,cancelled_at,cancelled_by,courier_failed"
  for (n = 0; n < 150000; n++) {
    print n ",big,2026-12-14 10:00," (n % 2 ? "2026-12-14 17:00" : "") ",,,"
    print n ",small-" int(n / 3) ",2026-12-14 10:00,2026-12-14 17:00,,,"
  }
}' > orders.csv

"$PROGRAM" compare orders.csv --today 2027-01-06 > out
grep -q '^big .* 225000/450006 .* bronze in 225,008 good orders$' out
grep -qxF 'Badges on 2027-01-06: 0 up, 50000 down, 1 same.' out

"$PROGRAM" explain orders.csv --today 2027-01-06 > out
test "$(grep -c '^==' out)" = 50001
test "$(grep -c 'not shipped on time  2026-12-15' out)" = 75000
grep -qxF 'Had the first 45002 orders listed been shipped on time, you would have reached bronze.' out

"$PROGRAM" forecast orders.csv --today 2027-01-06 --days 90 --pace 1000000 > out
test "$(grep -c '^==' out)" = 50001
test "$(grep -c '^2027-04-06  6000000/6000006  99.9%  gold$' out)" = 50001
grep -qxF 'Having bronze on 2027-04-06 takes 4 good orders per 30 days.' out

# The ids of 50,000 exempt orders and 50,000 that aren't due yet, cut short and left whole.
awk 'BEGIN {
  print "order_id,seller,placed_at,shipped_at,cancelled_at,cancelled_by,courier_failed"
  for (n = 0; n < 50000; n++) {
    print "X" n ",big,2026-12-14 10:00,,,,yes"
    print "N" n ",big,2027-01-06 09:00,,,,"
  }
}' > orders.csv

"$PROGRAM" explain orders.csv --today 2027-01-06 --max-ids 2 > out
grep -qxF 'Not held against you, as the courier failed: X0, X1 and 49,998 more.' out

"$PROGRAM" forecast orders.csv --today 2027-01-06 --max-ids 1000000 > out
test "$(grep '^Ship by 2027-01-07: N0, N1, .*, N9999\.$' out | tr -cd N | wc -c)" -eq 50000

# The ids of 50,000 orders whose year needs checking are never cut short.
awk 'BEGIN {
  print "order_id,seller,placed_at,shipped_at,cancelled_at,cancelled_by,courier_failed"
  for (n = 0; n < 50000; n++) print "Y" n ",big,2026-01-04 10:00,2027-01-04 12:00,,,"
}' > orders.csv

"$PROGRAM" explain orders.csv --today 2027-01-06 --max-ids 2 > out
test "$(grep '^Too old to count, .*: Y0, Y1, .*, Y9999\.$' out | tr -cd Y | wc -c)" -eq 50000
