// What the commands say of dates that may be mistyped: later events, and years that need checking.
import server/scenarios { CommandResult, run_command, write_file }
import ../helpers { run_on_rows, with_tool }

// A4 is a day too old to be recent, and B1 is only just recent.
const rows_with_later_events = """
  A2,Ege,2027-01-05 10:00,,2072-01-05 12:00,seller,
  A1,Ege,2027-01-04 10:00,2072-01-04 12:00,,,
  A10,Ege,2027-01-06 10:00,2027-01-07 09:00,2027-01-08 09:00,buyer,
  A3,Ege,2026-12-21 10:00,2026-12-24 09:00,,,yes
  A4,Ege,2026-10-08 10:00,2072-10-08 12:00,,,
  A5,Ege,2027-01-07 10:00,2027-01-07 12:00,,,
  B1,Işık,2026-10-09 10:00,2026-10-09 12:00,2027-01-07 00:00,buyer,
  C1,Çınar,2027-01-06 10:00,2027-01-06 23:59,,,
  """

// Ege's B orders each just miss: by 364 days, by an event 90 days ago, and by one tomorrow.
const rows_with_doubtful_years = """
  A2,Ege,2026-01-04 10:00,,2027-01-04 12:00,seller,
  \u{200b}A1 \u{2060},Ege,2025-12-21 10:00,2026-12-21 16:00,2026-12-22 10:00,buyer,yes
  B1,Ege,2026-01-05 00:00,2027-01-04 23:00,,,
  A\u{ad}3,Ege,2025-10-09 23:00,2026-10-09 01:00,,,
  B2,Ege,2025-10-08 10:00,2026-10-08 16:00,,,
  B3,Ege,2026-01-04 10:00,2027-01-07 10:00,,,
  P1,Ege,2027-01-06 10:00,2027-01-07 10:00,,,
  F1,Ege,2027-01-07 10:00,,,,
  A1,Zeki,2026-01-06 10:00,2027-01-06,,,
  """

test "compare counts each recent order with a later event, once" with scenarios {
  expected = """
    Seller   Old  Old badge  Points    New  New badge  Change  Next
    Çınar   100%  gold          3/9  33.3%  no badge   down    bronze in 7 good orders
    Işık    100%  gold          1/7  14.2%  no badge   down    bronze in 8 good orders
    Ege       0%  no badge      0/9   0.0%  no badge   same    bronze in 12 good orders

    Badges on 2027-01-06: 0 up, 2 down, 1 same.
    Left out: 1 order placed after that day.
    Passed over: the shipping or cancelling of 4 orders, dated after that day.

    """

  with_tool(() => {
    expect run_on_rows("compare", rows_with_later_events) == CommandResult { stdout: expected }
  })
}

test "a letter names each recent order with a later event" with scenarios {
  expected = """
    == Çınar, on 2027-01-06 ==
    You have no badge, with a score of 3/9 (33.3%).
    The old system gives you gold, with 100%.

                                    Orders  Earned  Possible
    shipped on time                      1       3         3
    caution, the same for everyone               0         6
    your score                                   3         9

    No order held you back.

    7 more good orders today would earn bronze, which takes 80%.

    == Işık, on 2027-01-06 ==
    You have no badge, with a score of 1/7 (14.2%).
    The old system gives you gold, with 100%.

                                    Orders  Earned  Possible
    shipped on time                      1       1         1
    caution, the same for everyone               0         6
    your score                                   1         7

    No order held you back.
    Passed over, as it's dated after this day: the shipping or cancelling of B1.

    8 more good orders today would earn bronze, which takes 80%.

    == Ege, on 2027-01-06 ==
    You have no badge, with a score of 0/9 (0.0%).
    The old system gives you no badge, with 0%.

                                    Orders  Earned  Possible
    not shipped on time                  1       0         3
    exempt, as the courier failed        1       0         0
    not due yet                          2       0         0
    90 or more days old                  1       0         0
    placed after this day                1       0         0
    caution, the same for everyone               0         6
    your score                                   0         9

    Held back by  Why                  Was due     Days old  Points lost
    A1            not shipped on time  2027-01-05         2            3
    Even with no faults, you would have too few recent orders for bronze.
    Not held against you, as the courier failed: A3.
    Passed over, as it's dated after this day: the shipping or cancelling of A1, A10, A2.

    12 more good orders today would earn bronze, which takes 80%.

    """

  with_tool(() => {
    expect run_on_rows("explain", rows_with_later_events) == CommandResult { stdout: expected }
  })
}

test "a bare date is passed over if it's tomorrow's, and an address may wrap" with scenarios {
  text = """
    order_id,seller,placed_at,shipped_at,cancelled_at,cancelled_by,courier_failed,address
    A1,Ege,2027-01-04 10:00,2027-01-04 12:00,,,,"Moda Caddesi 5
    Kadıköy"
    A2,Ege,2027-01-06 10:00,2027-01-07,,,,
    """

  expected = """
    Seller   Old  Old badge  Points    New  New badge  Change  Next
    Ege     100%  gold          3/9  33.3%  no badge   down    bronze in 7 good orders

    Badges on 2027-01-06: 0 up, 1 down, 0 same.
    Passed over: the shipping or cancelling of 1 order, dated after that day.

    """

  with_tool(() => {
    write_file("addressed.csv", text)
    expect run_command("compare addressed.csv --today 2027-01-06")
      == CommandResult { stdout: expected }
  })
}

test "a letter names each order that's passed over, whatever --max-ids is" with scenarios {
  with_tool(() => {
    letters = run_on_rows("explain --max-ids 1", rows_with_later_events)
    expect letters.stdout.contains("the shipping or cancelling of A1, A10, A2.\n")
    expect letters == run_on_rows("explain", rows_with_later_events)

    forecasts = run_on_rows("forecast --max-ids 1", rows_with_later_events).stdout
    expect forecasts.contains("\nShip by 2027-01-06: A2.\nShip by 2027-01-07: A10.\n")
    expect forecasts.contains("the shipping or cancelling of A1, A10, A2.\n")
  })
}

test "compare counts each order whose year needs checking, once" with scenarios {
  expected = """
    Seller  Old  Old badge  Points   New  New badge  Change  Next
    Ege      0%  no badge      0/6  0.0%  no badge   same    bronze in 8 good orders
    Zeki     0%  no badge      0/6  0.0%  no badge   same    bronze in 8 good orders

    Badges on 2027-01-06: 0 up, 0 down, 2 same.
    Left out: 1 order placed after that day.
    Passed over: the shipping or cancelling of 1 order, dated after that day.
    Too old to count, but check the year it was placed: 4 orders.

    """

  with_tool(() => {
    expect run_on_rows("compare", rows_with_doubtful_years) == CommandResult { stdout: expected }
    expect run_on_rows("compare", "A,Ege,2026-01-04 10:00,,2027-01-04 12:00,seller,\n").stdout
      .ends_with(" same.\nToo old to count, but check the year it was placed: 1 order.\n")
  })
}

test "a letter names each order whose year needs checking, whatever --max-ids is" with scenarios {
  expected = """
    == Ege, on 2027-01-06 ==
    You have no badge, with a score of 0/6 (0.0%).
    The old system gives you no badge, with 0%.

                                    Orders  Earned  Possible
    not due yet                          1       0         0
    90 or more days old                  6       0         0
    placed after this day                1       0         0
    caution, the same for everyone               0         6
    your score                                   0         6

    No order held you back.
    Passed over, as it's dated after this day: the shipping or cancelling of P1.
    Too old to count, but check the year it was placed: A1, A2, A3.

    8 more good orders today would earn bronze, which takes 80%.

    == Zeki, on 2027-01-06 ==
    You have no badge, with a score of 0/6 (0.0%).
    The old system gives you no badge, with 0%.

                                    Orders  Earned  Possible
    90 or more days old                  1       0         0
    caution, the same for everyone               0         6
    your score                                   0         6

    No order held you back.
    Too old to count, but check the year it was placed: A1.

    8 more good orders today would earn bronze, which takes 80%.

    """

  with_tool(() => {
    expect run_on_rows("explain --max-ids 1", rows_with_doubtful_years)
      == CommandResult { stdout: expected }
  })
}

test "a forecast names each order whose year needs checking, whatever --max-ids is" with scenarios {
  expected = """
    == Ege, forecast on 2027-01-06 ==
    At 1 good order per 30 days, with no new faults:

    Day         Points  Score  Badge
    2027-01-06     0/6   0.0%  no badge
    2027-01-07     3/9  33.3%  no badge

    Ship by 2027-01-07: P1.
    With all of that late, you would have no badge today.
    Left out: 1 order placed after this day.
    Passed over, as it's dated after this day: the shipping or cancelling of P1.
    Too old to count, but check the year it was placed: A1, A2, A3.

    Having bronze on 2027-01-07 takes 210 good orders per 30 days.

    == Zeki, forecast on 2027-01-06 ==
    At 0 good orders per 30 days, with no new faults:

    Day         Points  Score  Badge
    2027-01-06     0/6   0.0%  no badge
    2027-01-07     0/6   0.0%  no badge

    Too old to count, but check the year it was placed: A1.

    Having bronze on 2027-01-07 takes 240 good orders per 30 days.

    """

  with_tool(() => {
    expect run_on_rows("forecast --days 1 --max-ids 1", rows_with_doubtful_years)
      == CommandResult { stdout: expected }
  })
}
