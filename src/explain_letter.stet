// The letter that explain prints: where a score comes from, what held it back, and the way up.
import cli
import printf
import time { Date }
import unicode { Align }
import ./badges { Badge }
import ./faults
import ./goal { Goal }
import ./letters { MaxIds, date_warnings, listed }
import ./points { ClassifiedOrder, Verdict, window_days }
import ./score { Score, caution }
import ./standing { Standing }

pub data ExplainOptions {
  seller: Text?,  // explain only this seller's score
  // show at most N ids on a line, and count the rest ("Passed over" and "Too old" show all)
  max_ids: MaxIds?,
}

pub ExplainOptions is cli.Cli { seller as "--seller NAME", max_ids as "--max-ids N" }

fn headline(standing: Standing, today: Date) -> Text {
  score = standing.score
  old_rating = standing.old_rating
  """
    == {printf.replace_control_chars(standing.seller)}, on {today} ==
    You have {score.badge().title}, with a score of {score.fraction_text()} ({score.percent_text()}).
    The old system gives you {old_rating.badge.title}, with {old_rating.percent}%.

    """
}

// Its columns add up to the fraction.
fn points_table(standing: Standing) -> Text {
  var rows: List<List<Text>> = [["", "Orders", "Earned", "Possible"]]
  for verdict in Verdict.all {
    orders = standing.recent.filter(order => order.verdict() == verdict)
    if orders.is_empty() { continue }
    part = Score.of(orders)
    rows.push([verdict.title, "{orders.size}", "{part.earned}", "{part.earned + part.lost}"])
  }

  for (title, count) in [
    ("{window_days} or more days old", standing.too_old),
    ("placed after this day", standing.not_placed_yet),
  ] {
    if count > 0 { rows.push([title, "{count}", "0", "0"]) }
  }

  rows.push(["caution, the same for everyone", "", "0", "{caution}"])
  rows.push(["your score", "", "{standing.score.earned}", "{standing.score.total()}"])
  alignments: List<Align> = [:left, :right, :right, :right]
  unicode.format_table(rows, alignments)
}

fn fault_table(ranked: [ClassifiedOrder], today: Date) -> Text {
  var rows: List<List<Text>> = [["Held back by", "Why", "Was due", "Days old", "Points lost"]]
  for order in ranked {
    rows.push([
      order.id,
      order.verdict().title,
      "{order.ship_by(today)}",
      "{order.age_in_days}",
      "{order.lost()}",
    ])
  }

  alignments: List<Align> = [:left, :left, :left, :right, :right]
  unicode.format_table(rows, alignments)
}

fn what_stood_in_the_way(score: Score, ranked: [ClassifiedOrder], badge: Badge) -> Text {
  count = faults.count_decisive(score, ranked, badge)
    else return "Even with no faults, you would have too few recent orders for {badge.title}.\n"

  which = if count == 1 { "the first order" } else { "the first {count} orders" }
  "Had {which} listed been shipped on time, you would have reached {badge.title}.\n"
}

fn held_back(standing: Standing, next: Goal?, today: Date) -> Text {
  ranked = faults.ranked(standing.recent)
  if ranked.is_empty() { return "No order held you back.\n" }

  var text = fault_table(ranked, today)
  if next is some(wanted) {
    text += what_stood_in_the_way(standing.score, ranked, wanted.badge)
  }

  text
}

fn exemptions(standing: Standing, max_ids: MaxIds?) -> Text {
  ids = standing.recent.filter(order => order.verdict() is :exempt).map(order => order.id)
  if ids.is_empty() { return "" }
  "Not held against you, as the courier failed: {listed(ids, max_ids)}.\n"
}

fn way_up(next: Goal?) -> Text {
  wanted = next else return "There's no higher badge.\n"
  orders = wanted.good_orders.with_noun("more good order", "more good orders")
  "{orders} today would earn {wanted.badge.title}, which takes {wanted.badge.percent}%.\n"
}

pub fn report(standing: Standing, today: Date, options: ExplainOptions) -> Text {
  claim result.contains(date_warnings(standing))

  next = goal.next_goal(standing.score)
  paragraphs = [
    headline(standing, today),
    points_table(standing),
    held_back(standing, next, today)
      + exemptions(standing, options.max_ids)
      + date_warnings(standing),
    way_up(next),
  ]

  paragraphs.join("\n")
}
