// These call the real Python module. test/legacy.py has more cases of its own rules.
import ./helpers { day, header, last_known_year, unknown_year }
import ./order_file

fn orders_of(rows: Str) -> List<Order> { order_file.read_by_seller(header + rows)["a"] }

// An order that's placed on Monday morning, the 14th, is due on Tuesday.
const one_of_each = """
  1,a,2026-12-14 14:59:59,2026-12-15 23:59,,,
  2,a,2026-12-14 10:00,2026-12-16 00:00,,,yes
  3,a,2026-12-14 10:00,,2026-12-14 11:00,seller,
  4,a,2026-12-14 10:00,2026-12-14 11:00:00.002,2026-12-14 11:00:00.001,buyer,
  5,a,2026-12-17 15:00,,,,
  """

test "each outcome comes back, in order, with its deadline" {
  answers = OldSystem.classify(orders_of(one_of_each), day("2026-12-18"))
  expect answers.map(answer => "{answer.outcome.name} {answer.ship_by}") == [
    "on_time 2026-12-15",
    "late 2026-12-15",
    "seller_cancelled 2026-12-15",
    "buyer_cancelled 2026-12-15",
    "pending 2026-12-21",
  ]
}

// The proofs in rules.stet suppose this.
test "an order's answer doesn't depend on the others, or on its courier" {
  given = orders_of(one_of_each)
  today = day("2026-12-18")
  answers = OldSystem.classify(given, today)
  expect OldSystem.classify(given.reversed(), today) == answers.reversed()
  for at, order in given {
    alone = Order { ..order, courier_failed: each(false, true) }
    expect OldSystem.classify([alone], today) == [answers[at]]
  }
}

test "the old rating comes back, with or without a badge" {
  given = orders_of(one_of_each)
  today = day("2026-12-18")
  expect OldSystem.rate(given[..1], today) == OldRating { percent: 100, badge: :gold }
  expect OldSystem.rate(given[..2], today) == OldRating { percent: 50, badge: :no_badge }
  expect OldSystem.rate([], today) == OldRating { percent: 0, badge: :no_badge }
}

test "a deadline isn't guessed in a year whose feast days are unknown" {
  today = day("{last_known_year}-12-31")
  given = orders_of("1,a,{today} 10:00,,,,")
  expect OldSystem.classify(given, today) fails UnknownYear { year: unknown_year }
  expect OldSystem.rate(given, today) fails UnknownYear { year: unknown_year }
}
