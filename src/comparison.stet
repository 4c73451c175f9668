// The table that sets each seller's old badge beside the new one.
import time { Date }
import unicode { Align }
import ./goal
import ./standing { Standing }

type Change = up | down | same

fn change(standing: Standing) -> Change {
  before = standing.old_rating.badge.percent
  after = standing.score.badge().percent
  if after > before { :up } else if after < before { :down } else { :same }
}

fn row(standing: Standing) -> List<Text> {
  score = standing.score
  next_badge = match goal.next_goal(score) {
    some(next) => "{next.badge.title} in {next.good_orders.with_noun("good order", "good orders")}"
    none => "-"
  }

  [
    standing.seller,
    "{standing.old_rating.percent}%",
    standing.old_rating.badge.title,
    score.fraction_text(),
    score.percent_text(),
    score.badge().title,
    change(standing).name,
    next_badge,
  ]
}

fn summary(standings: [Standing], today: Date) -> Text {
  counts = Change.all.map(kind => "{standings.count(each => change(each) == kind)} {kind.name}")
  var text = "Badges on {today}: {counts.join(", ")}.\n"

  // A mistyped date would otherwise drop an order, or one of its events, unnoticed.
  later = standings.sum(each => each.not_placed_yet)
  if later > 0 {
    text += "Left out: {later.with_noun("order", "orders")} placed after that day.\n"
  }

  passed_over = standings.sum(each => each.passed_over_ids.size)
  if passed_over > 0 {
    orders = passed_over.with_noun("order", "orders")
    text += "Passed over: the shipping or cancelling of {orders}, dated after that day.\n"
  }

  doubtful = standings.sum(each => each.doubtful_year_ids.size)
  if doubtful > 0 {
    orders = doubtful.with_noun("order", "orders")
    text += "Too old to count, but check the year it was placed: {orders}.\n"
  }

  text
}

pub fn report(standings: [Standing], today: Date) -> Text {
  // Below the heading, each standing has one row.
  claim before unicode.format_table(table, _) {
    table.size == standings.size + 1 and every at, each in standings { table[at + 1] == row(each) }
  }

  var rows: List<List<Text>> = [
    ["Seller", "Old", "Old badge", "Points", "New", "New badge", "Change", "Next"],
  ]
  rows.append(standings.map(row))
  alignments: List<Align> = [:left, :right, :left, :right, :right]
  unicode.format_table(rows, alignments) + "\n" + summary(standings, today)
}
