// The table that compare prints.
import server/scenarios { CommandResult, run_command }
import ../helpers { run_on_rows, with_tool }

test "compare sets the old badges beside the new" with scenarios {
  expected = """
    Seller         Old  Old badge  Points    New  New badge  Change  Next
    Ege Zeytin     86%  bronze      57/63  90.4%  silver     up      gold in 19 good orders
    Çınar Kitap    84%  bronze      58/72  80.5%  bronze     same    silver in 23 good orders
    Yıldız Halı    85%  bronze      23/33  69.6%  no badge   down    bronze in 6 good orders
    Işık Oyuncak  100%  gold         6/12  50.0%  no badge   down    bronze in 6 good orders

    Badges on 2027-01-06: 1 up, 2 down, 1 same.

    """

  with_tool(() => {
    expect run_command("compare orders.csv --today 2027-01-06")
      == CommandResult { stdout: expected }
  })
}

test "orders from after the day are left out openly, and equal scores go by name" with scenarios {
  expected = """
    Seller  Old  Old badge  Points   New  New badge  Change  Next
    a        0%  no badge      0/6  0.0%  no badge   same    bronze in 8 good orders
    b        0%  no badge      0/6  0.0%  no badge   same    bronze in 8 good orders

    Badges on 2027-01-06: 0 up, 0 down, 2 same.
    Left out: 1 order placed after that day.

    """

  with_tool(() => {
    // The old system has the feast days of neither year.
    rows = "1,b,9999-12-31 10:00,,,,\n1,a,0001-01-01 10:00,,,,\n"
    expect run_on_rows("compare", rows) == CommandResult { stdout: expected }
  })
}
