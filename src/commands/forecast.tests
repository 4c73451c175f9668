// The letter that forecast prints, and its options.
import server/scenarios { CommandResult, run_command, write_file }
import ../helpers {
  header, last_known_year, prompt_rows, refusal, run_on_rows, unknown_year, with_tool,
}

fn rows_of_three_sellers() -> Text {
  prompt_rows(8, "G", "Işık", "2027-01-04") + """
    A1,Işık,2027-01-06 10:00,2027-01-20 10:00,,,yes
    A2,Işık,2026-12-21 10:00,,,,yes
    A3,Işık,2027-01-07 10:00,2027-01-07 11:00,,,
    A4,Işık,2027-01-05 10:00,,2027-01-05 11:00,buyer,
    Z1,Zeki,2026-12-09 10:00,2027-01-08 10:00,,,
    Z2,Zeki,2027-01-04 10:00,2027-01-04 12:00,2027-01-07 09:00,seller,
    Y1,Yıldız Halı,2026-10-08 10:00,2026-10-08 12:00,,,
    """
}

test "a forecast shows each badge that's lost as the orders age" with scenarios {
  expected = """
    == Ege Zeytin, forecast on 2027-01-06 ==
    At 0 good orders per 30 days, with no new faults:

    Day          Points  Score  Badge
    2027-01-06  114/120  95.0%  gold
    2027-01-09    76/82  92.6%  silver
    2027-02-08    38/44  86.3%  bronze
    2027-03-10      0/6   0.0%  no badge
    2027-04-06      0/6   0.0%  no badge

    Keeping gold on every day takes 130 good orders per 30 days.
    There's no higher badge.

    """

  with_tool(() => {
    rows = prompt_rows(38, "E", "Ege Zeytin", "2026-12-10")
    expect run_on_rows("forecast --days 90 --pace 0", rows) == CommandResult { stdout: expected }
  })
}

test "a forecast shows a badge that's lost for one day" with scenarios {
  expected = """
    == Ege Zeytin, forecast on 2027-01-06 ==
    At 129 good orders per 30 days, with no new faults:

    Day          Points  Score  Badge
    2027-01-06  114/120  95.0%  gold
    2027-01-09  112/118  94.9%  silver
    2027-01-10  127/133  95.4%  gold
    2027-02-05  463/469  98.7%  gold

    Keeping gold on every day takes 130 good orders per 30 days.
    There's no higher badge.

    """

  with_tool(() => {
    rows = prompt_rows(38, "E", "Ege Zeytin", "2026-12-10")
    expect run_on_rows("forecast --pace 129", rows) == CommandResult { stdout: expected }
  })
}

test "a forecast lists the deadlines, and says what missing them would cost" with scenarios {
  others = """
    L1,Çınar Kitap,2026-11-16 10:00,2026-11-19 10:00,,,
    C1,Çınar Kitap,2026-10-20 10:00,,2026-10-20 12:00,seller,
    N2,Çınar Kitap,2027-01-05 16:00,,,,
    N10,Çınar Kitap,2027-01-06 09:00,,,,
    N3,Çınar Kitap,2027-01-05 14:59,,,,
    """

  rows = prompt_rows(10, "G", "Çınar Kitap", "2026-12-10")
    + prompt_rows(4, "H", "Çınar Kitap", "2026-12-28")
    + prompt_rows(4, "K", "Çınar Kitap", "2026-11-20")
    + others

  expected = """
    == Çınar Kitap, forecast on 2027-01-06 ==
    At 17 good orders per 30 days, with no new faults:

    Day         Points  Score  Badge
    2027-01-06   50/60  83.3%  bronze
    2027-01-18   67/74  90.5%  silver
    2027-02-05   89/96  92.7%  silver

    Ship by 2027-01-06: N3.
    Ship by 2027-01-07: N10, N2.
    With all of that late, you would have no badge today.

    Keeping bronze on every day takes 0 good orders per 30 days.
    Having silver on 2027-02-05 takes 9 good orders per 30 days.

    """

  with_tool(() => {
    expect run_on_rows("forecast", rows) == CommandResult { stdout: expected }
  })
}

test "a forecast shows the badge that's lost while orders wait out a feast" with scenarios {
  rows = prompt_rows(8, "G", "Ege", "2026-04-27") + """
    P1,Ege,2026-05-26 10:00,,,,
    P2,Ege,2026-05-26 10:00,,,,
    P3,Ege,2026-05-26 10:00,,,,
    """

  expected = """
    == Ege, forecast on 2026-05-26 ==
    At 0 good orders per 30 days, with no new faults:

    Day         Points  Score  Badge
    2026-05-26   24/30  80.0%  bronze
    2026-05-27   16/22  72.7%  no badge
    2026-06-01   25/31  80.6%  bronze
    2026-06-02   25/31  80.6%  bronze

    Ship by 2026-06-01: P1, P2, P3.
    With all of that late, you would have no badge today.

    Keeping bronze on every day takes 90 good orders per 30 days.
    Having silver on 2026-06-02 takes 43 good orders per 30 days.

    """

  with_tool(() => {
    expect run_on_rows("forecast --days 7 --pace 0", rows, today: "2026-05-26")
      == CommandResult { stdout: expected }
  })
}

test "a forecast counts each order from its own deadline, or tomorrow if it's today"
    with scenarios {
  rows = prompt_rows(8, "G", "Ege", "2026-12-10") + """
    A1,Ege,2027-01-07 10:00,,,,
    B1,Ege,2027-01-08 10:00,,,,
    B2,Ege,2027-01-08 11:00,,,,yes
    C1,Ege,2027-01-08 15:00,,,,
    """

  expected = """
    == Ege, forecast on 2027-01-08 ==
    At 12 good orders per 30 days, with no new faults:

    Day         Points  Score  Badge
    2027-01-08   24/30  80.0%  bronze
    2027-01-09   19/25  76.0%  no badge
    2027-01-11   28/34  82.3%  bronze

    Ship by 2027-01-08: A1.
    Ship by 2027-01-11: B1, B2.
    Ship by 2027-01-12: C1.
    With all of that late, you would have no badge today.

    Keeping bronze on every day takes 60 good orders per 30 days.
    Having silver on 2027-01-11 takes 100 good orders per 30 days.

    """

  with_tool(() => {
    expect run_on_rows("forecast --days 3", rows, today: "2027-01-08")
      == CommandResult { stdout: expected }
  })
}

test "whatever is dated after today never happens, and a forecast says so" with scenarios {
  expected = """
    == Işık, forecast on 2027-01-06 ==
    At 9 good orders per 30 days, with no new faults:

    Day         Points  Score  Badge
    2027-01-06   24/30  80.0%  bronze
    2027-01-11   30/36  83.3%  bronze

    Ship by 2027-01-07: A1.
    With all of that late, you would have bronze today.
    Left out: 1 order placed after this day.
    Passed over, as it's dated after this day: the shipping or cancelling of A1.

    Keeping bronze on every day takes 0 good orders per 30 days.
    Having silver on 2027-01-11 takes 54 good orders per 30 days.

    == Zeki, forecast on 2027-01-06 ==
    At 1 good order per 30 days, with no new faults:

    Day         Points  Score  Badge
    2027-01-06    3/12  25.0%  no badge
    2027-01-11    3/11  27.2%  no badge

    Passed over, as it's dated after this day: the shipping or cancelling of Z1, Z2.

    Having bronze on 2027-01-11 takes 60 good orders per 30 days.

    == Yıldız Halı, forecast on 2027-01-06 ==
    At 0 good orders per 30 days, with no new faults:

    Day         Points  Score  Badge
    2027-01-06     0/6   0.0%  no badge
    2027-01-11     0/6   0.0%  no badge

    Having bronze on 2027-01-11 takes 48 good orders per 30 days.

    """

  with_tool(() => {
    expect run_on_rows("forecast --days 5", rows_of_three_sellers())
      == CommandResult { stdout: expected }
  })
}

test "one seller's forecast, for the fewest days at the highest pace" with scenarios {
  expected = """
    == Zeki, forecast on 2027-01-06 ==
    At 1,000,000 good orders per 30 days, with no new faults:

    Day                Points  Score  Badge
    2027-01-06           3/12  25.0%  no badge
    2027-01-07  100002/100011  99.9%  gold

    Passed over, as it's dated after this day: the shipping or cancelling of Z1, Z2.

    Having bronze on 2027-01-07 takes 330 good orders per 30 days.

    """

  with_tool(() => {
    expect run_on_rows("forecast --seller Zeki --days 1 --pace 1000000", rows_of_three_sellers())
      == CommandResult { stdout: expected }
  })
}

test "a forecast runs into a year whose feast days aren't known" with scenarios {
  with_tool(() => {
    today = "{last_known_year}-12-27"
    expect run_on_rows("forecast --days 10 --pace 0", "N1,Zeki,{today} 10:00,,,,\n", today).stdout
      .contains("\n{unknown_year}-01-06     3/9  33.3%  no badge\n")
  })
}

test "a forecast runs on over a year's end" with scenarios {
  expected = """
    == Zeki, forecast on 2030-12-27 ==
    At 7 good orders per 30 days, with no new faults:

    Day         Points  Score  Badge
    2030-12-27   24/30  80.0%  bronze
    2031-01-01   22/28  78.5%  no badge
    2031-01-05   25/31  80.6%  bronze
    2031-01-06   25/31  80.6%  bronze

    Ship by 2030-12-30: N1.
    With all of that late, you would have no badge today.

    Keeping bronze on every day takes 12 good orders per 30 days.
    Having silver on 2031-01-06 takes 36 good orders per 30 days.

    """

  with_tool(() => {
    rows = prompt_rows(8, "G", "Zeki", "2030-12-02") + "N1,Zeki,2030-12-27 10:00,,,,\n"
    expect run_on_rows("forecast --days 10 --pace 7", rows, today: "2030-12-27")
      == CommandResult { stdout: expected }
  })
}

test "a name or an id in a forecast can't control the terminal" with scenarios {
  with_tool(() => {
    letter = run_on_rows("forecast", "x\u{1b}1,a\u{1b}b,2027-01-06 10:00,2027-01-07,,,\n").stdout
    expect letter.contains("\nShip by 2027-01-07: x") and not letter.contains("\u{1b}")
  })
}

test "forecast chooses and orders the sellers as explain does" with scenarios {
  with_tool(() => {
    for choice in ["", "--seller ' C\u{327}ınar Kitap'"] {
      explained = run_command("explain orders.csv --today 2027-01-06 {choice}").stdout
      forecast = run_command("forecast orders.csv --today 2027-01-06 {choice}").stdout
      expect forecast.contains("== Çınar Kitap, forecast on 2027-01-06 ==\n")
      expect forecast.replace(", forecast on", ", on")
          .lines()
          .filter(line => line.starts_with("=="))
        == explained.lines().filter(line => line.starts_with("=="))
    }
  })
}

test "forecast fails as explain does" with scenarios {
  with_tool(() => {
    write_file("bad.csv", header + "1,,2027-01-04 10:00,,,,\n")
    write_file("late.csv", header + "1,a,{unknown_year}-01-06 10:00,,,,\n")
    for arguments in [
      "bad.csv",
      "late.csv --today {unknown_year}-01-06",
      "orders.csv --seller Ege",
      "x",
    ] {
      refused = run_command("explain {arguments}")
      expect refused.exit_code != 0 and run_command("forecast {arguments}") == refused
    }
  })
}

test "--days and --pace take only whole numbers in their ranges" with scenarios {
  with_tool(() => {
    for (option, values) in [
      ("--days", ["0", "91", "-1", "1.5", "week", "''"]),
      ("--pace", ["-1", "1000001", "1.5", "1e3", "1,000", "99999999999999999999"]),
    ] {
      for value in values {
        refused = run_command("forecast orders.csv --today 2027-01-06 {option} {value}")
        expect refused.exit_code == 2 and refused.stdout == "" and refused.stderr.contains(option)
      }

      expect run_command("explain orders.csv --today 2027-01-06 {option} 1").exit_code == 2
    }
  })
}

test "a forecast may end on the last date that can be written, and no later" with scenarios {
  with_tool(() => {
    expect run_command("forecast orders.csv --today 9999-12-01").stdout.contains("\n9999-12-31 ")
    expect run_command("forecast orders.csv --today 9999-12-02")
      == refusal(2, "--days: the forecast can't end after the year 9999")
  })
}
