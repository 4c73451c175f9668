// The table that compare prints.
import server/scenarios { CommandResult, run_command }
import ../helpers { prompt_rows, refusal, run_on_rows, unknown_year, with_tool }

test "compare sets the old badges beside the new" with scenarios {
  expected = """
    Seller         Old  Old badge  Points    New  New badge  Change  Next
    Ege Zeytin     86%  bronze      57/63  90.4%  silver     up      gold in 19 good orders
    Çınar Kitap    84%  bronze      58/72  80.5%  bronze     same    silver in 23 good orders
    Yıldız Halı    85%  bronze      23/33  69.6%  no badge   down    bronze in 6 good orders
    Işık Oyuncak  100%  gold         6/12  50.0%  no badge   down    bronze in 6 good orders

    Badges on 2027-01-06: 1 up, 2 down, 1 same.

    """

  with_tool(() => {
    expect run_command("compare orders.csv --today 2027-01-06")
      == CommandResult { stdout: expected }
  })
}

test "orders from after the day are left out openly, and equal scores go by name" with scenarios {
  expected = """
    Seller  Old  Old badge  Points   New  New badge  Change  Next
    a        0%  no badge      0/6  0.0%  no badge   same    bronze in 8 good orders
    b        0%  no badge      0/6  0.0%  no badge   same    bronze in 8 good orders

    Badges on 2027-01-06: 0 up, 0 down, 2 same.
    Left out: 1 order placed after that day.

    """

  with_tool(() => {
    // The old system has the feast days of neither year.
    rows = "1,b,9999-12-31 10:00,,,,\n1,a,0001-01-01 10:00,,,,\n"
    expect run_on_rows("compare", rows) == CommandResult { stdout: expected }
  })
}

test "a score that's just at a bar has the badge, and ties go by the names' bytes" with scenarios {
  var rows = """
    X1,Kurye,2026-12-21 10:00,2026-12-25 12:00,,,yes
    X2,Kurye,2026-12-21 10:00,2026-12-25 12:00,,,yes
    X3,Kurye,2026-12-21 10:00,2026-12-25 12:00,,,yes
    X4,Kurye,2026-12-21 10:00,2026-12-25 12:00,,,yes
    X5,Kurye,2026-12-21 10:00,2026-12-25 12:00,,,yes
    X6,Kurye,2026-12-21 10:00,2026-12-25 12:00,,,yes
    L1,Beş,2026-12-21 10:00,2026-12-25 12:00,,,
    L2,Beş,2026-12-21 10:00,2026-12-25 12:00,,,
    L3,Beş,2026-12-21 10:00,2026-12-25 12:00,,,
    L1,Yedi,2026-12-21 10:00,2026-12-25 12:00,,,

    """

  for (seller, count) in [("Altın", 38), ("Kurye", 18), ("Beş", 5), ("Yedi", 7)] {
    rows += prompt_rows(count, "G", seller, "2026-12-21")
  }

  for seller in ["ışık", "Çınar", "abc", "Zeki", "Işık"] {
    rows += prompt_rows(1, "G", seller, "2026-12-21")
  }

  expected = """
    Seller   Old  Old badge   Points    New  New badge  Change  Next
    Altın   100%  gold       114/120  95.0%  gold       same    -
    Kurye    75%  no badge     54/60  90.0%  silver     up      gold in 20 good orders
    Yedi     88%  bronze       21/30  70.0%  no badge   down    bronze in 5 good orders
    Beş      62%  no badge     15/30  50.0%  no badge   same    bronze in 15 good orders
    Işık    100%  gold           3/9  33.3%  no badge   down    bronze in 7 good orders
    Zeki    100%  gold           3/9  33.3%  no badge   down    bronze in 7 good orders
    abc     100%  gold           3/9  33.3%  no badge   down    bronze in 7 good orders
    Çınar   100%  gold           3/9  33.3%  no badge   down    bronze in 7 good orders
    ışık    100%  gold           3/9  33.3%  no badge   down    bronze in 7 good orders

    Badges on 2027-01-06: 1 up, 6 down, 2 same.

    """

  with_tool(() => {
    expect run_on_rows("compare", rows) == CommandResult { stdout: expected }
  })
}

test "a file with no orders has a table with no sellers" with scenarios {
  expected = """
    Seller  Old  Old badge  Points  New  New badge  Change  Next

    Badges on 2027-01-06: 0 up, 0 down, 0 same.

    """

  with_tool(() => {
    expect run_on_rows("compare", "") == CommandResult { stdout: expected }
  })
}

test "an order of an unknown year refuses the run, even if it was shipped at once" with scenarios {
  with_tool(() => {
    rows = prompt_rows(1, "G", "Ege", "{unknown_year}-01-04")
    expect run_on_rows("compare", rows, today: "{unknown_year}-01-06") == refusal(
      1,
      "the old system doesn't have the feast days of {unknown_year}, so it can't classify",
    )
  })
}
