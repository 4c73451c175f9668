// These tests run the real main, with the real Python module, on a simulated machine.
import server/scenarios { CommandResult, run_command, start_command, write_file }
import ./helpers {
  day, header, last_known_year, prompt_rows, refusal, run_on_rows, unknown_year, with_tool,
}

// A4 is a day too old to be recent, and B1 is only just recent.
const rows_with_later_events = """
  A2,Ege,2027-01-05 10:00,,2072-01-05 12:00,seller,
  A1,Ege,2027-01-04 10:00,2072-01-04 12:00,,,
  A10,Ege,2027-01-06 10:00,2027-01-07 09:00,2027-01-08 09:00,buyer,
  A3,Ege,2026-12-21 10:00,2026-12-24 09:00,,,yes
  A4,Ege,2026-10-08 10:00,2072-10-08 12:00,,,
  A5,Ege,2027-01-07 10:00,2027-01-07 12:00,,,
  B1,Işık,2026-10-09 10:00,2026-10-09 12:00,2027-01-07 00:00,buyer,
  C1,Çınar,2027-01-06 10:00,2027-01-06 23:59,,,
  """

test "compare counts each recent order with a later event, once" with scenarios {
  expected = """
    Seller   Old  Old badge  Points    New  New badge  Change  Next
    Çınar   100%  gold          3/9  33.3%  no badge   down    bronze in 7 good orders
    Işık    100%  gold          1/7  14.2%  no badge   down    bronze in 8 good orders
    Ege       0%  no badge      0/9   0.0%  no badge   same    bronze in 12 good orders

    Badges on 2027-01-06: 0 up, 2 down, 1 same.
    Left out: 1 order placed after that day.
    Passed over: the shipping or cancelling of 4 orders, dated after that day.

    """

  with_tool(() => {
    expect run_on_rows("compare", rows_with_later_events) == CommandResult { stdout: expected }
  })
}

test "a letter names each recent order with a later event" with scenarios {
  expected = """
    == Çınar, on 2027-01-06 ==
    You have no badge, with a score of 3/9 (33.3%).
    The old system gives you gold, with 100%.

                                    Orders  Earned  Possible
    shipped on time                      1       3         3
    caution, the same for everyone               0         6
    your score                                   3         9

    No order held you back.

    7 more good orders today would earn bronze, which takes 80%.

    == Işık, on 2027-01-06 ==
    You have no badge, with a score of 1/7 (14.2%).
    The old system gives you gold, with 100%.

                                    Orders  Earned  Possible
    shipped on time                      1       1         1
    caution, the same for everyone               0         6
    your score                                   1         7

    No order held you back.
    Passed over, as it's dated after this day: the shipping or cancelling of B1.

    8 more good orders today would earn bronze, which takes 80%.

    == Ege, on 2027-01-06 ==
    You have no badge, with a score of 0/9 (0.0%).
    The old system gives you no badge, with 0%.

                                    Orders  Earned  Possible
    not shipped on time                  1       0         3
    exempt, as the courier failed        1       0         0
    not due yet                          2       0         0
    90 or more days old                  1       0         0
    placed after this day                1       0         0
    caution, the same for everyone               0         6
    your score                                   0         9

    Held back by  Why                  Was due     Days old  Points lost
    A1            not shipped on time  2027-01-05         2            3
    Even with no faults, you would have too few recent orders for bronze.
    Not held against you, as the courier failed: A3.
    Passed over, as it's dated after this day: the shipping or cancelling of A1, A10, A2.

    12 more good orders today would earn bronze, which takes 80%.

    """

  with_tool(() => {
    expect run_on_rows("explain", rows_with_later_events) == CommandResult { stdout: expected }
  })
}

test "a bare date is passed over if it's tomorrow's, and an address may wrap" with scenarios {
  text = """
    order_id,seller,placed_at,shipped_at,cancelled_at,cancelled_by,courier_failed,address
    A1,Ege,2027-01-04 10:00,2027-01-04 12:00,,,,"Moda Caddesi 5
    Kadıköy"
    A2,Ege,2027-01-06 10:00,2027-01-07,,,,
    """

  expected = """
    Seller   Old  Old badge  Points    New  New badge  Change  Next
    Ege     100%  gold          3/9  33.3%  no badge   down    bronze in 7 good orders

    Badges on 2027-01-06: 0 up, 1 down, 0 same.
    Passed over: the shipping or cancelling of 1 order, dated after that day.

    """

  with_tool(() => {
    write_file("addressed.csv", text)
    expect run_command("compare addressed.csv --today 2027-01-06")
      == CommandResult { stdout: expected }
  })
}

test "the day turns at midnight in Turkey" {
  midnight = day("2027-01-05").start_of_day() + 21h
  expect date_in_turkey(midnight - 1ms) == day("2027-01-05")
  expect date_in_turkey(midnight) == day("2027-01-06")
}

test "without --today, the clock gives the day" with scenarios {
  with_tool(() => {
    write_file("empty.csv", header)
    today = date_in_turkey(Clock.now())
    expect run_command("compare empty.csv").stdout.ends_with("{today}: 0 up, 0 down, 0 same.\n")
  })
}

test "each refusal has its exit code, and prints no scores" with scenarios {
  with_tool(() => {
    write_file("bad.csv", header + "1,,2027-01-04 10:00,,,,\n")
    write_file("late.csv", header + "1,a,{unknown_year}-01-06 10:00,,,,\n")
    expect run_command("compare bad.csv") == refusal(1, "seller: can't be blank, on line 2")
    expect run_command("compare late.csv --today {unknown_year}-01-06") == refusal(
      1,
      "the old system doesn't have the feast days of {unknown_year}, so it can't classify",
    )
    expect run_command("explain orders.csv --seller Ege")
      == refusal(1, "the file has no seller named Ege")
    expect run_command("compare x") == refusal(2, `"x": no such file or folder`)
    expect run_command("compare orders.csv --today 0000-01-01").exit_code == 2
    expect run_command("--help").stdout.contains("usage")
  })
}

test "a reader that goes away ends the tool with 141" with scenarios {
  with_tool(() => {
    process = start_command("compare orders.csv --today 2027-01-06")
    process.close_output()
    expect process.wait_for_exit(1m) == 141
  })
}

test "a forecast shows each badge that's lost as the orders age" with scenarios {
  expected = """
    == Ege Zeytin, forecast on 2027-01-06 ==
    At 0 good orders per 30 days, with no new faults:

    Day          Points  Score  Badge
    2027-01-06  114/120  95.0%  gold
    2027-01-09    76/82  92.6%  silver
    2027-02-08    38/44  86.3%  bronze
    2027-03-10      0/6   0.0%  no badge
    2027-04-06      0/6   0.0%  no badge

    Keeping gold on every day takes 130 good orders per 30 days.
    There's no higher badge.

    """

  with_tool(() => {
    rows = prompt_rows(38, "E", "Ege Zeytin", "2026-12-10")
    expect run_on_rows("forecast --days 90 --pace 0", rows) == CommandResult { stdout: expected }
  })
}

test "a forecast shows a badge that's lost for one day" with scenarios {
  expected = """
    == Ege Zeytin, forecast on 2027-01-06 ==
    At 129 good orders per 30 days, with no new faults:

    Day          Points  Score  Badge
    2027-01-06  114/120  95.0%  gold
    2027-01-09  112/118  94.9%  silver
    2027-01-10  127/133  95.4%  gold
    2027-02-05  463/469  98.7%  gold

    Keeping gold on every day takes 130 good orders per 30 days.
    There's no higher badge.

    """

  with_tool(() => {
    rows = prompt_rows(38, "E", "Ege Zeytin", "2026-12-10")
    expect run_on_rows("forecast --pace 129", rows) == CommandResult { stdout: expected }
  })
}

test "a forecast lists the deadlines, and says what missing them would cost" with scenarios {
  others = """
    L1,Çınar Kitap,2026-11-16 10:00,2026-11-19 10:00,,,
    C1,Çınar Kitap,2026-10-20 10:00,,2026-10-20 12:00,seller,
    N2,Çınar Kitap,2027-01-05 16:00,,,,
    N10,Çınar Kitap,2027-01-06 09:00,,,,
    N3,Çınar Kitap,2027-01-05 14:59,,,,
    """

  rows = prompt_rows(10, "G", "Çınar Kitap", "2026-12-10")
    + prompt_rows(4, "H", "Çınar Kitap", "2026-12-28")
    + prompt_rows(4, "K", "Çınar Kitap", "2026-11-20")
    + others

  expected = """
    == Çınar Kitap, forecast on 2027-01-06 ==
    At 17 good orders per 30 days, with no new faults:

    Day         Points  Score  Badge
    2027-01-06   50/60  83.3%  bronze
    2027-01-18   67/74  90.5%  silver
    2027-02-05   89/96  92.7%  silver

    Ship by 2027-01-06: N3.
    Ship by 2027-01-07: N10, N2.
    With all of that late, you would have no badge today.

    Keeping bronze on every day takes 0 good orders per 30 days.
    Having silver on 2027-02-05 takes 9 good orders per 30 days.

    """

  with_tool(() => {
    expect run_on_rows("forecast", rows) == CommandResult { stdout: expected }
  })
}

fn rows_of_three_sellers() -> Text {
  prompt_rows(8, "G", "Işık", "2027-01-04") + """
    A1,Işık,2027-01-06 10:00,2027-01-20 10:00,,,yes
    A2,Işık,2026-12-21 10:00,,,,yes
    A3,Işık,2027-01-07 10:00,2027-01-07 11:00,,,
    A4,Işık,2027-01-05 10:00,,2027-01-05 11:00,buyer,
    Z1,Zeki,2026-12-09 10:00,2027-01-08 10:00,,,
    Z2,Zeki,2027-01-04 10:00,2027-01-04 12:00,2027-01-07 09:00,seller,
    Y1,Yıldız Halı,2026-10-08 10:00,2026-10-08 12:00,,,
    """
}

test "whatever is dated after today never happens, and a forecast says so" with scenarios {
  expected = """
    == Işık, forecast on 2027-01-06 ==
    At 9 good orders per 30 days, with no new faults:

    Day         Points  Score  Badge
    2027-01-06   24/30  80.0%  bronze
    2027-01-11   30/36  83.3%  bronze

    Ship by 2027-01-07: A1.
    With all of that late, you would have bronze today.
    Left out: 1 order placed after this day.
    Passed over, as it's dated after this day: the shipping or cancelling of A1.

    Keeping bronze on every day takes 0 good orders per 30 days.
    Having silver on 2027-01-11 takes 54 good orders per 30 days.

    == Zeki, forecast on 2027-01-06 ==
    At 1 good order per 30 days, with no new faults:

    Day         Points  Score  Badge
    2027-01-06    3/12  25.0%  no badge
    2027-01-11    3/11  27.2%  no badge

    Passed over, as it's dated after this day: the shipping or cancelling of Z1, Z2.

    Having bronze on 2027-01-11 takes 60 good orders per 30 days.

    == Yıldız Halı, forecast on 2027-01-06 ==
    At 0 good orders per 30 days, with no new faults:

    Day         Points  Score  Badge
    2027-01-06     0/6   0.0%  no badge
    2027-01-11     0/6   0.0%  no badge

    Having bronze on 2027-01-11 takes 48 good orders per 30 days.

    """

  with_tool(() => {
    expect run_on_rows("forecast --days 5", rows_of_three_sellers())
      == CommandResult { stdout: expected }
  })
}

test "one seller's forecast, for the fewest days at the highest pace" with scenarios {
  expected = """
    == Zeki, forecast on 2027-01-06 ==
    At 1,000,000 good orders per 30 days, with no new faults:

    Day                Points  Score  Badge
    2027-01-06           3/12  25.0%  no badge
    2027-01-07  100002/100011  99.9%  gold

    Passed over, as it's dated after this day: the shipping or cancelling of Z1, Z2.

    Having bronze on 2027-01-07 takes 330 good orders per 30 days.

    """

  with_tool(() => {
    expect run_on_rows("forecast --seller Zeki --days 1 --pace 1000000", rows_of_three_sellers())
      == CommandResult { stdout: expected }
  })
}

test "a forecast runs into a year whose feast days aren't known" with scenarios {
  with_tool(() => {
    today = "{last_known_year}-12-27"
    expect run_on_rows("forecast --days 10 --pace 0", "N1,Zeki,{today} 10:00,,,,\n", today).stdout
      .contains("\n{unknown_year}-01-06     3/9  33.3%  no badge\n")
  })
}

test "a forecast runs on over a year's end" with scenarios {
  expected = """
    == Zeki, forecast on 2030-12-27 ==
    At 7 good orders per 30 days, with no new faults:

    Day         Points  Score  Badge
    2030-12-27   24/30  80.0%  bronze
    2031-01-01   22/28  78.5%  no badge
    2031-01-05   25/31  80.6%  bronze
    2031-01-06   25/31  80.6%  bronze

    Ship by 2030-12-30: N1.
    With all of that late, you would have no badge today.

    Keeping bronze on every day takes 12 good orders per 30 days.
    Having silver on 2031-01-06 takes 36 good orders per 30 days.

    """

  with_tool(() => {
    rows = prompt_rows(8, "G", "Zeki", "2030-12-02") + "N1,Zeki,2030-12-27 10:00,,,,\n"
    expect run_on_rows("forecast --days 10 --pace 7", rows, today: "2030-12-27")
      == CommandResult { stdout: expected }
  })
}

test "a name or an id in a forecast can't control the terminal" with scenarios {
  with_tool(() => {
    letter = run_on_rows("forecast", "x\u{1b}1,a\u{1b}b,2027-01-06 10:00,2027-01-07,,,\n").stdout
    expect letter.contains("\nShip by 2027-01-07: x") and not letter.contains("\u{1b}")
  })
}

test "forecast chooses and orders the sellers as explain does" with scenarios {
  with_tool(() => {
    for choice in ["", "--seller ' C\u{327}ınar Kitap'"] {
      explained = run_command("explain orders.csv --today 2027-01-06 {choice}").stdout
      forecast = run_command("forecast orders.csv --today 2027-01-06 {choice}").stdout
      expect forecast.contains("== Çınar Kitap, forecast on 2027-01-06 ==\n")
      expect forecast.replace(", forecast on", ", on")
          .lines()
          .filter(line => line.starts_with("=="))
        == explained.lines().filter(line => line.starts_with("=="))
    }
  })
}

test "forecast fails as explain does" with scenarios {
  with_tool(() => {
    write_file("bad.csv", header + "1,,2027-01-04 10:00,,,,\n")
    write_file("late.csv", header + "1,a,{unknown_year}-01-06 10:00,,,,\n")
    for arguments in [
      "bad.csv",
      "late.csv --today {unknown_year}-01-06",
      "orders.csv --seller Ege",
      "x",
    ] {
      refused = run_command("explain {arguments}")
      expect refused.exit_code != 0 and run_command("forecast {arguments}") == refused
    }
  })
}

test "--days and --pace take only whole numbers in their ranges" with scenarios {
  with_tool(() => {
    for (option, values) in [
      ("--days", ["0", "91", "-1", "1.5", "week", "''"]),
      ("--pace", ["-1", "1000001", "1.5", "1e3", "1,000", "99999999999999999999"]),
    ] {
      for value in values {
        refused = run_command("forecast orders.csv --today 2027-01-06 {option} {value}")
        expect refused.exit_code == 2 and refused.stdout == "" and refused.stderr.contains(option)
      }

      expect run_command("explain orders.csv --today 2027-01-06 {option} 1").exit_code == 2
    }
  })
}

test "a forecast may end on the last date that can be written, and no later" with scenarios {
  with_tool(() => {
    expect run_command("forecast orders.csv --today 9999-12-01").stdout.contains("\n9999-12-31 ")
    expect run_command("forecast orders.csv --today 9999-12-02")
      == refusal(2, "--days: the forecast can't end after the year 9999")
  })
}

test "--max-ids shortens the line of exempt orders, and no table" with scenarios {
  rows = """
    G1,Zeki,2026-12-21 10:00,2026-12-21 16:00,,,
    G2,Zeki,2026-12-21 10:00,2026-12-21 16:00,,,
    G3,Zeki,2026-12-21 10:00,2026-12-21 16:00,,,
    A2,Zeki,2026-12-14 10:00,2026-12-18 10:00,,,yes
    A10,Zeki,2026-12-14 10:00,2026-12-18 10:00,,,yes
    A3,Zeki,2026-12-14 10:00,2026-12-18 10:00,,,yes
    A1,Zeki,2026-12-14 10:00,2026-12-18 10:00,,,yes
    A4,Zeki,2026-12-14 10:00,2026-12-18 10:00,,,yes
    L1,Zeki,2026-12-15 10:00,2026-12-18 10:00,,,
    L2,Zeki,2026-12-15 10:00,2026-12-18 10:00,,,
    L3,Zeki,2026-12-15 10:00,2026-12-18 10:00,,,
    """

  expected = """
    == Zeki, on 2027-01-06 ==
    You have no badge, with a score of 9/24 (37.5%).
    The old system gives you no badge, with 27%.

                                    Orders  Earned  Possible
    shipped on time                      3       9         9
    not shipped on time                  3       0         9
    exempt, as the courier failed        5       0         0
    caution, the same for everyone               0         6
    your score                                   9        24

    Held back by  Why                  Was due     Days old  Points lost
    L1            not shipped on time  2026-12-16        22            3
    L2            not shipped on time  2026-12-16        22            3
    L3            not shipped on time  2026-12-16        22            3
    Even with no faults, you would have too few recent orders for bronze.
    Not held against you, as the courier failed: A1, A10 and 3 more.

    17 more good orders today would earn bronze, which takes 80%.

    """

  with_tool(() => {
    expect run_on_rows("explain --max-ids 2", rows) == CommandResult { stdout: expected }
    expect run_on_rows("explain --max-ids 1000000", rows)
      == CommandResult { stdout: expected.replace("A1, A10 and 3 more.", "A1, A10, A2, A3, A4.") }
  })
}

test "a line with just --max-ids ids stays whole, and one with another doesn't" with scenarios {
  rows = """
    G1,Ada,2026-12-21 10:00,2026-12-21 16:00,,,
    G2,Ada,2026-12-21 10:00,2026-12-21 16:00,,,
    A3,Ada,2026-12-14 10:00,2026-12-18 10:00,,,yes
    A2,Ada,2026-12-14 10:00,2026-12-18 10:00,,,yes
    A1,Ada,2026-12-14 10:00,2026-12-18 10:00,,,yes
    G1,Zeki,2026-12-21 10:00,2026-12-21 16:00,,,
    Z4,Zeki,2026-12-14 10:00,2026-12-18 10:00,,,yes
    Z3,Zeki,2026-12-14 10:00,2026-12-18 10:00,,,yes
    Z2,Zeki,2026-12-14 10:00,2026-12-18 10:00,,,yes
    Z1,Zeki,2026-12-14 10:00,2026-12-18 10:00,,,yes
    """

  expected = """
    == Ada, on 2027-01-06 ==
    You have no badge, with a score of 6/12 (50.0%).
    The old system gives you no badge, with 40%.

                                    Orders  Earned  Possible
    shipped on time                      2       6         6
    exempt, as the courier failed        3       0         0
    caution, the same for everyone               0         6
    your score                                   6        12

    No order held you back.
    Not held against you, as the courier failed: A1, A2, A3.

    6 more good orders today would earn bronze, which takes 80%.

    == Zeki, on 2027-01-06 ==
    You have no badge, with a score of 3/9 (33.3%).
    The old system gives you no badge, with 20%.

                                    Orders  Earned  Possible
    shipped on time                      1       3         3
    exempt, as the courier failed        4       0         0
    caution, the same for everyone               0         6
    your score                                   3         9

    No order held you back.
    Not held against you, as the courier failed: Z1, Z2, Z3 and 1 more.

    7 more good orders today would earn bronze, which takes 80%.

    """

  with_tool(() => {
    expect run_on_rows("explain --max-ids 3", rows) == CommandResult { stdout: expected }
  })
}

const rows_with_commas_in_ids = """
  "K,2",Zeki,2026-12-14 10:00,2026-12-18 10:00,,,yes
  "K,1",Zeki,2026-12-14 10:00,2026-12-18 10:00,,,yes
  "K,3",Zeki,2026-12-14 10:00,2026-12-18 10:00,,,yes
  A1,Ada,2026-12-14 10:00,2026-12-18 10:00,,,yes
  A2,Ada,2026-12-14 10:00,2026-12-18 10:00,,,yes
  """

test "an id that holds a comma is one id" with scenarios {
  expected = """
    == Zeki, on 2027-01-06 ==
    You have no badge, with a score of 0/6 (0.0%).
    The old system gives you no badge, with 0%.

                                    Orders  Earned  Possible
    exempt, as the courier failed        3       0         0
    caution, the same for everyone               0         6
    your score                                   0         6

    No order held you back.
    Not held against you, as the courier failed: K,1 and 2 more.

    8 more good orders today would earn bronze, which takes 80%.

    """

  with_tool(() => {
    expect run_on_rows("explain --seller Zeki --max-ids 1", rows_with_commas_in_ids)
      == CommandResult { stdout: expected }
  })
}

test "a letter names each order that's passed over, whatever --max-ids is" with scenarios {
  with_tool(() => {
    letters = run_on_rows("explain --max-ids 1", rows_with_later_events)
    expect letters.stdout.contains("the shipping or cancelling of A1, A10, A2.\n")
    expect letters == run_on_rows("explain", rows_with_later_events)

    forecasts = run_on_rows("forecast --max-ids 1", rows_with_later_events).stdout
    expect forecasts.contains("\nShip by 2027-01-06: A2.\nShip by 2027-01-07: A10.\n")
    expect forecasts.contains("the shipping or cancelling of A1, A10, A2.\n")
  })
}

test "--max-ids shortens each deadline by itself" with scenarios {
  rows = prompt_rows(18, "G", "Zeki", "2026-12-21") + """
    C2,Zeki,2027-01-06 15:00,,,,
    C4,Zeki,2027-01-06 15:00,,,,
    C1,Zeki,2027-01-06 15:00,,,,
    C3,Zeki,2027-01-06 15:00,,,,
    B3,Zeki,2027-01-06 09:00,,,,
    B1,Zeki,2027-01-06 09:00,,,,
    B2,Zeki,2027-01-06 09:00,,,,
    D1,Zeki,2027-01-05 09:00,,,,
    D2,Zeki,2027-01-05 09:00,,,,
    """

  expected = """
    == Zeki, forecast on 2027-01-06 ==
    At 27 good orders per 30 days, with no new faults:

    Day          Points  Score  Badge
    2027-01-06    54/60  90.0%  silver
    2027-01-19  114/120  95.0%  gold
    2027-01-20   99/105  94.2%  silver
    2027-01-25  114/120  95.0%  gold
    2027-02-05  135/141  95.7%  gold

    Ship by 2027-01-06: D1, D2.
    Ship by 2027-01-07: B1, B2 and 1 more.
    Ship by 2027-01-08: C1, C2 and 2 more.
    With all of that late, you would have no badge today.

    Keeping silver on every day takes 0 good orders per 30 days.
    Having gold on 2027-02-05 takes 20 good orders per 30 days.

    """

  with_tool(() => {
    expect run_on_rows("forecast --max-ids 2", rows) == CommandResult { stdout: expected }
  })
}

test "the count of the ids that are left has commas" with scenarios {
  var rows = ""
  for number in 1..=1001 { rows += "N{number},Zeki,2027-01-06 09:00,,,,\n" }

  expected = """
    == Zeki, forecast on 2027-01-06 ==
    At 0 good orders per 30 days, with no new faults:

    Day            Points  Score  Badge
    2027-01-06        0/6   0.0%  no badge
    2027-01-07  3003/3009  99.8%  gold

    Ship by 2027-01-07: N1 and 1,000 more.
    With all of that late, you would have no badge today.

    Having bronze on 2027-01-07 takes 0 good orders per 30 days.

    """

  with_tool(() => {
    expect run_on_rows("forecast --days 1 --pace 0 --max-ids 1", rows)
      == CommandResult { stdout: expected }
  })
}

test "--max-ids takes only whole numbers in its range, and isn't for compare" with scenarios {
  var commands: List<Text> = ["compare --max-ids 2"]
  for value in ["0", "1000001", "-1", "1.5", "1e3", "1,000", "all", "''", "99999999999999999999"] {
    commands += ["explain --max-ids {value}", "forecast --max-ids {value}"]
  }

  with_tool(() => {
    for command in commands {
      refused = run_on_rows(command, rows_with_commas_in_ids)
      expect refused.exit_code == 2
        and refused.stdout == ""
        and refused.stderr.contains("--max-ids")
    }
  })
}

test "--help describes --max-ids" with scenarios {
  with_tool(() => {
    for command in ["", "explain", "forecast"] {
      expect run_command("{command} --help").stdout.contains("--max-ids N")
    }
  })
}

test "a forecast shows the badge that's lost while orders wait out a feast" with scenarios {
  rows = prompt_rows(8, "G", "Ege", "2026-04-27") + """
    P1,Ege,2026-05-26 10:00,,,,
    P2,Ege,2026-05-26 10:00,,,,
    P3,Ege,2026-05-26 10:00,,,,
    """

  expected = """
    == Ege, forecast on 2026-05-26 ==
    At 0 good orders per 30 days, with no new faults:

    Day         Points  Score  Badge
    2026-05-26   24/30  80.0%  bronze
    2026-05-27   16/22  72.7%  no badge
    2026-06-01   25/31  80.6%  bronze
    2026-06-02   25/31  80.6%  bronze

    Ship by 2026-06-01: P1, P2, P3.
    With all of that late, you would have no badge today.

    Keeping bronze on every day takes 90 good orders per 30 days.
    Having silver on 2026-06-02 takes 43 good orders per 30 days.

    """

  with_tool(() => {
    expect run_on_rows("forecast --days 7 --pace 0", rows, today: "2026-05-26")
      == CommandResult { stdout: expected }
  })
}

test "a forecast counts each order from its own deadline, or tomorrow if it's today"
    with scenarios {
  rows = prompt_rows(8, "G", "Ege", "2026-12-10") + """
    A1,Ege,2027-01-07 10:00,,,,
    B1,Ege,2027-01-08 10:00,,,,
    B2,Ege,2027-01-08 11:00,,,,yes
    C1,Ege,2027-01-08 15:00,,,,
    """

  expected = """
    == Ege, forecast on 2027-01-08 ==
    At 12 good orders per 30 days, with no new faults:

    Day         Points  Score  Badge
    2027-01-08   24/30  80.0%  bronze
    2027-01-09   19/25  76.0%  no badge
    2027-01-11   28/34  82.3%  bronze

    Ship by 2027-01-08: A1.
    Ship by 2027-01-11: B1, B2.
    Ship by 2027-01-12: C1.
    With all of that late, you would have no badge today.

    Keeping bronze on every day takes 60 good orders per 30 days.
    Having silver on 2027-01-11 takes 100 good orders per 30 days.

    """

  with_tool(() => {
    expect run_on_rows("forecast --days 3", rows, today: "2027-01-08")
      == CommandResult { stdout: expected }
  })
}

// Ege's B orders each just miss: by 364 days, by an event 90 days ago, and by one tomorrow.
const rows_with_doubtful_years = """
  A2,Ege,2026-01-04 10:00,,2027-01-04 12:00,seller,
  \u{200b}A1 \u{2060},Ege,2025-12-21 10:00,2026-12-21 16:00,2026-12-22 10:00,buyer,yes
  B1,Ege,2026-01-05 00:00,2027-01-04 23:00,,,
  A\u{ad}3,Ege,2025-10-09 23:00,2026-10-09 01:00,,,
  B2,Ege,2025-10-08 10:00,2026-10-08 16:00,,,
  B3,Ege,2026-01-04 10:00,2027-01-07 10:00,,,
  P1,Ege,2027-01-06 10:00,2027-01-07 10:00,,,
  F1,Ege,2027-01-07 10:00,,,,
  A1,Zeki,2026-01-06 10:00,2027-01-06,,,
  """

test "compare counts each order whose year needs checking, once" with scenarios {
  expected = """
    Seller  Old  Old badge  Points   New  New badge  Change  Next
    Ege      0%  no badge      0/6  0.0%  no badge   same    bronze in 8 good orders
    Zeki     0%  no badge      0/6  0.0%  no badge   same    bronze in 8 good orders

    Badges on 2027-01-06: 0 up, 0 down, 2 same.
    Left out: 1 order placed after that day.
    Passed over: the shipping or cancelling of 1 order, dated after that day.
    Too old to count, but check the year it was placed: 4 orders.

    """

  with_tool(() => {
    expect run_on_rows("compare", rows_with_doubtful_years) == CommandResult { stdout: expected }
    expect run_on_rows("compare", "A,Ege,2026-01-04 10:00,,2027-01-04 12:00,seller,\n").stdout
      .ends_with(" same.\nToo old to count, but check the year it was placed: 1 order.\n")
  })
}

test "a letter names each order whose year needs checking, whatever --max-ids is" with scenarios {
  expected = """
    == Ege, on 2027-01-06 ==
    You have no badge, with a score of 0/6 (0.0%).
    The old system gives you no badge, with 0%.

                                    Orders  Earned  Possible
    not due yet                          1       0         0
    90 or more days old                  6       0         0
    placed after this day                1       0         0
    caution, the same for everyone               0         6
    your score                                   0         6

    No order held you back.
    Passed over, as it's dated after this day: the shipping or cancelling of P1.
    Too old to count, but check the year it was placed: A1, A2, A3.

    8 more good orders today would earn bronze, which takes 80%.

    == Zeki, on 2027-01-06 ==
    You have no badge, with a score of 0/6 (0.0%).
    The old system gives you no badge, with 0%.

                                    Orders  Earned  Possible
    90 or more days old                  1       0         0
    caution, the same for everyone               0         6
    your score                                   0         6

    No order held you back.
    Too old to count, but check the year it was placed: A1.

    8 more good orders today would earn bronze, which takes 80%.

    """

  with_tool(() => {
    expect run_on_rows("explain --max-ids 1", rows_with_doubtful_years)
      == CommandResult { stdout: expected }
  })
}

test "a forecast names each order whose year needs checking, whatever --max-ids is" with scenarios {
  expected = """
    == Ege, forecast on 2027-01-06 ==
    At 1 good order per 30 days, with no new faults:

    Day         Points  Score  Badge
    2027-01-06     0/6   0.0%  no badge
    2027-01-07     3/9  33.3%  no badge

    Ship by 2027-01-07: P1.
    With all of that late, you would have no badge today.
    Left out: 1 order placed after this day.
    Passed over, as it's dated after this day: the shipping or cancelling of P1.
    Too old to count, but check the year it was placed: A1, A2, A3.

    Having bronze on 2027-01-07 takes 210 good orders per 30 days.

    == Zeki, forecast on 2027-01-06 ==
    At 0 good orders per 30 days, with no new faults:

    Day         Points  Score  Badge
    2027-01-06     0/6   0.0%  no badge
    2027-01-07     0/6   0.0%  no badge

    Too old to count, but check the year it was placed: A1.

    Having bronze on 2027-01-07 takes 240 good orders per 30 days.

    """

  with_tool(() => {
    expect run_on_rows("forecast --days 1 --max-ids 1", rows_with_doubtful_years)
      == CommandResult { stdout: expected }
  })
}
