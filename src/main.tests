// What all the commands share: the day, and the exit codes. The rest of their tests are in
// commands/.
import server/scenarios { run_command, start_command, write_file }
import ./helpers { day, header, refusal, unknown_year, with_tool }

test "the day turns at midnight in Turkey" {
  midnight = day("2027-01-05").start_of_day() + 21h
  expect date_in_turkey(midnight - 1ms) == day("2027-01-05")
  expect date_in_turkey(midnight) == day("2027-01-06")
}

test "without --today, the clock gives the day" with scenarios {
  with_tool(() => {
    write_file("empty.csv", header)
    today = date_in_turkey(Clock.now())
    expect run_command("compare empty.csv").stdout.ends_with("{today}: 0 up, 0 down, 0 same.\n")
  })
}

test "each refusal has its exit code, and prints no scores" with scenarios {
  with_tool(() => {
    write_file("bad.csv", header + "1,,2027-01-04 10:00,,,,\n")
    write_file("late.csv", header + "1,a,{unknown_year}-01-06 10:00,,,,\n")
    expect run_command("compare bad.csv") == refusal(1, "seller: can't be blank, on line 2")
    expect run_command("compare late.csv --today {unknown_year}-01-06") == refusal(
      1,
      "the old system doesn't have the feast days of {unknown_year}, so it can't classify",
    )
    expect run_command("explain orders.csv --seller Ege")
      == refusal(1, "the file has no seller named Ege")
    expect run_command("compare x") == refusal(2, `"x": no such file or folder`)
    expect run_command("compare orders.csv --today 0000-01-01").exit_code == 2
    expect run_command("--help").stdout.contains("usage")
  })
}

test "a reader that goes away ends the tool with 141" with scenarios {
  with_tool(() => {
    process = start_command("compare orders.csv --today 2027-01-06")
    process.close_output()
    expect process.wait_for_exit(1m) == 141
  })
}
