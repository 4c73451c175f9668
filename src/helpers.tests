// The helpers that tests share.
import time { Date }
import zone { LocalTime }
import server/scenarios { CommandResult, run_command, write_file }
import ./main
import ./old_system { Outcome }
import ./points { ClassifiedOrder }

pub const example: Str = embed "../examples/orders.csv"
pub const header = "order_id,seller,placed_at,shipped_at,cancelled_at,cancelled_by,courier_failed\n"

// These come from the tests' own list of feast days, so that a year that's added there moves them.
const plain_rules: Str = embed "../test/plain_rules.py"
const feast_years: List<Int> = plain_rules.words().filter_map(word => Date.parse(word)?.year)
pub const first_known_year: Int = feast_years.min() else panic("there are feast days")
pub const last_known_year: Int = feast_years.max() else panic("there are feast days")
pub const unknown_year = last_known_year + 1

pub fn day(text: Str) -> Date { Date.read(text) else panic("that's a date") }

pub fn local(text: Str) -> LocalTime { LocalTime.read(text) else panic("that's a time") }

pub fn classified(outcome: Outcome, age_in_days: Int = 0, id: Str = "1") -> ClassifiedOrder {
  ClassifiedOrder { id, age_in_days, due_in_days: 0, outcome, courier_failed: false }
}

pub fn good_today(count: Size) -> List<ClassifiedOrder> { List.filled(count, classified(:on_time)) }

// Rows for orders that were placed and shipped on one day, with ids that count from 1.
pub fn prompt_rows(count: Int, prefix: Str, seller: Str, date: Str) -> Text {
  var rows = ""
  for number in 1..=count {
    rows += "{prefix}{number},{seller},{date} 09:00,{date} 16:00,,,\n"
  }

  rows
}

// Runs the real main, with the real Python module, on a simulated machine. The example is there as
// orders.csv.
pub fn with_tool(scene: fn()) {
  scenarios.run(main.main, autostart: false, files: [("orders.csv", example)], scene)
}

// Runs a command on a file of these rows.
pub fn run_on_rows(command: Str, rows: Str, today: Str = "2027-01-06") -> CommandResult {
  write_file("rows.csv", header + rows)
  run_command("{command} rows.csv --today {today}")
}

// Runs a command on the example, with one piece of its text replaced.
pub fn run_on_edited(command: Str, from: Str, to: Str) -> CommandResult {
  write_file("edited.csv", example.replace(from, to))
  run_command("{command} edited.csv --today 2027-01-06")
}

pub fn refusal(exit_code: u8, message: Str) -> CommandResult {
  CommandResult { exit_code, stderr: "seller-badges: {message}\n" }
}
