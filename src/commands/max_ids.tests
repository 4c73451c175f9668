// How --max-ids shortens the lines of ids in both letters.
import server/scenarios { CommandResult, run_command }
import ../helpers { prompt_rows, run_on_rows, with_tool }

const rows_with_commas_in_ids = """
  "K,2",Zeki,2026-12-14 10:00,2026-12-18 10:00,,,yes
  "K,1",Zeki,2026-12-14 10:00,2026-12-18 10:00,,,yes
  "K,3",Zeki,2026-12-14 10:00,2026-12-18 10:00,,,yes
  A1,Ada,2026-12-14 10:00,2026-12-18 10:00,,,yes
  A2,Ada,2026-12-14 10:00,2026-12-18 10:00,,,yes
  """

test "--max-ids shortens the line of exempt orders, and no table" with scenarios {
  rows = """
    G1,Zeki,2026-12-21 10:00,2026-12-21 16:00,,,
    G2,Zeki,2026-12-21 10:00,2026-12-21 16:00,,,
    G3,Zeki,2026-12-21 10:00,2026-12-21 16:00,,,
    A2,Zeki,2026-12-14 10:00,2026-12-18 10:00,,,yes
    A10,Zeki,2026-12-14 10:00,2026-12-18 10:00,,,yes
    A3,Zeki,2026-12-14 10:00,2026-12-18 10:00,,,yes
    A1,Zeki,2026-12-14 10:00,2026-12-18 10:00,,,yes
    A4,Zeki,2026-12-14 10:00,2026-12-18 10:00,,,yes
    L1,Zeki,2026-12-15 10:00,2026-12-18 10:00,,,
    L2,Zeki,2026-12-15 10:00,2026-12-18 10:00,,,
    L3,Zeki,2026-12-15 10:00,2026-12-18 10:00,,,
    """

  expected = """
    == Zeki, on 2027-01-06 ==
    You have no badge, with a score of 9/24 (37.5%).
    The old system gives you no badge, with 27%.

                                    Orders  Earned  Possible
    shipped on time                      3       9         9
    not shipped on time                  3       0         9
    exempt, as the courier failed        5       0         0
    caution, the same for everyone               0         6
    your score                                   9        24

    Held back by  Why                  Was due     Days old  Points lost
    L1            not shipped on time  2026-12-16        22            3
    L2            not shipped on time  2026-12-16        22            3
    L3            not shipped on time  2026-12-16        22            3
    Even with no faults, you would have too few recent orders for bronze.
    Not held against you, as the courier failed: A1, A10 and 3 more.

    17 more good orders today would earn bronze, which takes 80%.

    """

  with_tool(() => {
    expect run_on_rows("explain --max-ids 2", rows) == CommandResult { stdout: expected }
    expect run_on_rows("explain --max-ids 1000000", rows)
      == CommandResult { stdout: expected.replace("A1, A10 and 3 more.", "A1, A10, A2, A3, A4.") }
  })
}

test "a line with just --max-ids ids stays whole, and one with another doesn't" with scenarios {
  rows = """
    G1,Ada,2026-12-21 10:00,2026-12-21 16:00,,,
    G2,Ada,2026-12-21 10:00,2026-12-21 16:00,,,
    A3,Ada,2026-12-14 10:00,2026-12-18 10:00,,,yes
    A2,Ada,2026-12-14 10:00,2026-12-18 10:00,,,yes
    A1,Ada,2026-12-14 10:00,2026-12-18 10:00,,,yes
    G1,Zeki,2026-12-21 10:00,2026-12-21 16:00,,,
    Z4,Zeki,2026-12-14 10:00,2026-12-18 10:00,,,yes
    Z3,Zeki,2026-12-14 10:00,2026-12-18 10:00,,,yes
    Z2,Zeki,2026-12-14 10:00,2026-12-18 10:00,,,yes
    Z1,Zeki,2026-12-14 10:00,2026-12-18 10:00,,,yes
    """

  expected = """
    == Ada, on 2027-01-06 ==
    You have no badge, with a score of 6/12 (50.0%).
    The old system gives you no badge, with 40%.

                                    Orders  Earned  Possible
    shipped on time                      2       6         6
    exempt, as the courier failed        3       0         0
    caution, the same for everyone               0         6
    your score                                   6        12

    No order held you back.
    Not held against you, as the courier failed: A1, A2, A3.

    6 more good orders today would earn bronze, which takes 80%.

    == Zeki, on 2027-01-06 ==
    You have no badge, with a score of 3/9 (33.3%).
    The old system gives you no badge, with 20%.

                                    Orders  Earned  Possible
    shipped on time                      1       3         3
    exempt, as the courier failed        4       0         0
    caution, the same for everyone               0         6
    your score                                   3         9

    No order held you back.
    Not held against you, as the courier failed: Z1, Z2, Z3 and 1 more.

    7 more good orders today would earn bronze, which takes 80%.

    """

  with_tool(() => {
    expect run_on_rows("explain --max-ids 3", rows) == CommandResult { stdout: expected }
  })
}

test "an id that holds a comma is one id" with scenarios {
  expected = """
    == Zeki, on 2027-01-06 ==
    You have no badge, with a score of 0/6 (0.0%).
    The old system gives you no badge, with 0%.

                                    Orders  Earned  Possible
    exempt, as the courier failed        3       0         0
    caution, the same for everyone               0         6
    your score                                   0         6

    No order held you back.
    Not held against you, as the courier failed: K,1 and 2 more.

    8 more good orders today would earn bronze, which takes 80%.

    """

  with_tool(() => {
    expect run_on_rows("explain --seller Zeki --max-ids 1", rows_with_commas_in_ids)
      == CommandResult { stdout: expected }
  })
}

test "--max-ids shortens each deadline by itself" with scenarios {
  rows = prompt_rows(18, "G", "Zeki", "2026-12-21") + """
    C2,Zeki,2027-01-06 15:00,,,,
    C4,Zeki,2027-01-06 15:00,,,,
    C1,Zeki,2027-01-06 15:00,,,,
    C3,Zeki,2027-01-06 15:00,,,,
    B3,Zeki,2027-01-06 09:00,,,,
    B1,Zeki,2027-01-06 09:00,,,,
    B2,Zeki,2027-01-06 09:00,,,,
    D1,Zeki,2027-01-05 09:00,,,,
    D2,Zeki,2027-01-05 09:00,,,,
    """

  expected = """
    == Zeki, forecast on 2027-01-06 ==
    At 27 good orders per 30 days, with no new faults:

    Day          Points  Score  Badge
    2027-01-06    54/60  90.0%  silver
    2027-01-19  114/120  95.0%  gold
    2027-01-20   99/105  94.2%  silver
    2027-01-25  114/120  95.0%  gold
    2027-02-05  135/141  95.7%  gold

    Ship by 2027-01-06: D1, D2.
    Ship by 2027-01-07: B1, B2 and 1 more.
    Ship by 2027-01-08: C1, C2 and 2 more.
    With all of that late, you would have no badge today.

    Keeping silver on every day takes 0 good orders per 30 days.
    Having gold on 2027-02-05 takes 20 good orders per 30 days.

    """

  with_tool(() => {
    expect run_on_rows("forecast --max-ids 2", rows) == CommandResult { stdout: expected }
  })
}

test "the count of the ids that are left has commas" with scenarios {
  var rows = ""
  for number in 1..=1001 { rows += "N{number},Zeki,2027-01-06 09:00,,,,\n" }

  expected = """
    == Zeki, forecast on 2027-01-06 ==
    At 0 good orders per 30 days, with no new faults:

    Day            Points  Score  Badge
    2027-01-06        0/6   0.0%  no badge
    2027-01-07  3003/3009  99.8%  gold

    Ship by 2027-01-07: N1 and 1,000 more.
    With all of that late, you would have no badge today.

    Having bronze on 2027-01-07 takes 0 good orders per 30 days.

    """

  with_tool(() => {
    expect run_on_rows("forecast --days 1 --pace 0 --max-ids 1", rows)
      == CommandResult { stdout: expected }
  })
}

test "--max-ids takes only whole numbers in its range, and isn't for compare" with scenarios {
  var commands: List<Text> = ["compare --max-ids 2"]
  for value in ["0", "1000001", "-1", "1.5", "1e3", "1,000", "all", "''", "99999999999999999999"] {
    commands += ["explain --max-ids {value}", "forecast --max-ids {value}"]
  }

  with_tool(() => {
    for command in commands {
      refused = run_on_rows(command, rows_with_commas_in_ids)
      expect refused.exit_code == 2
        and refused.stdout == ""
        and refused.stderr.contains("--max-ids")
    }
  })
}

test "--help describes --max-ids" with scenarios {
  with_tool(() => {
    for command in ["", "explain", "forecast"] {
      expect run_command("{command} --help").stdout.contains("--max-ids N")
    }
  })
}
