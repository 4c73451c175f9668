test "a shortened list can't control the terminal either" {
  expect listed(["b", "a\u{1b}"], 1) == "a\u{fffd} and 1 more"
}
