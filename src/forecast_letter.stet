// The letter that forecast prints. Its numbers are worked out in forecast.stet.
import cli
import printf
import time { Date }
import unicode { Align }
import ./forecast { Forecast, ForecastLength }
import ./letters { MaxIds, date_warnings, listed }
import ./standing { Standing }

pub data ForecastOptions {
  seller: Text?,  // forecast only this seller's badge
  days: ForecastLength = 30,  // how far to look ahead
  pace: Pace?,  // new good orders per 30 days (default: each seller's own, of the last 30 days)
  // show at most N ids on a line, and count the rest ("Passed over" and "Too old" show all)
  max_ids: MaxIds?,
}

pub type Pace = Int where 0 <= it <= 1_000_000

pub ForecastOptions is cli.Cli {
  seller as "--seller NAME", days as "--days N", pace as "--pace N", max_ids as "--max-ids N"
}

fn date_of(day: Int, today: Date) -> Date {
  today.plus_days(day) else panic("main refuses a forecast that outruns the calendar")
}

fn pace_text(pace: Int) -> Text { "{pace.with_noun("good order", "good orders")} per 30 days" }

fn headline(seller: Str, forecast: Forecast, today: Date) -> Text {
  """
    == {printf.replace_control_chars(seller)}, forecast on {today} ==
    At {pace_text(forecast.pace)}, with no new faults:

    """
}

fn day_table(forecast: Forecast, today: Date) -> Text {
  var rows: List<List<Text>> = [["Day", "Points", "Score", "Badge"]]
  for day in forecast.days_to_show() {
    score = forecast.scores[day]
    rows.push([
      "{date_of(day, today)}",
      score.fraction_text(),
      score.percent_text(),
      score.badge().title,
    ])
  }

  alignments: List<Align> = [:left, :right, :right]
  unicode.format_table(rows, alignments)
}

fn deadlines(standing: Standing, forecast: Forecast, today: Date, max_ids: MaxIds?) -> Text {
  waiting = standing.recent
    .filter(order => order.verdict() is :not_due)
    .sorted_by(order => order.due_in_days)
  if waiting.is_empty() { return "" }

  var text = ""
  for due in waiting.chunks_by(order => order.due_in_days) {
    text += "Ship by {due[0].ship_by(today)}: {listed(due.map(order => order.id), max_ids)}.\n"
  }

  text + "With all of that late, you would have {forecast.if_late.badge().title} today.\n"
}

fn left_out(standing: Standing) -> Text {
  if standing.not_placed_yet == 0 { return "" }
  "Left out: {standing.not_placed_yet.with_noun("order", "orders")} placed after this day.\n"
}

fn keeping(forecast: Forecast) -> Text {
  target = forecast.keeping else return ""
  "Keeping {target.badge.title} on every day takes {pace_text(target.pace)}.\n"
}

fn rising(forecast: Forecast, last_day: Date) -> Text {
  target = forecast.rising else return "There's no higher badge.\n"
  "Having {target.badge.title} on {last_day} takes {pace_text(target.pace)}.\n"
}

pub fn report(standing: Standing, today: Date, options: ForecastOptions) -> Text {
  claim result.contains(date_warnings(standing))

  forecast = Forecast.of(standing.recent, options.days, options.pace)
  paragraphs = [
    headline(standing.seller, forecast, today),
    day_table(forecast, today),
    deadlines(standing, forecast, today, options.max_ids)
      + left_out(standing)
      + date_warnings(standing),
    keeping(forecast) + rising(forecast, date_of(options.days, today)),
  ]

  paragraphs.filter(paragraph => not paragraph.is_empty()).join("\n")
}
