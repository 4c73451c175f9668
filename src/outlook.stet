// The letter that gives one seller their forecast.
import printf
import time { Date }
import unicode { Align }
import ./forecast { Days, Forecast }
import ./standing { Standing }

fn date_of(day: Int, today: Date) -> Date {
  today.plus_days(day) else panic("main refuses a forecast that outruns the calendar")
}

fn pace_text(pace: Int) -> Text { "{pace.with_noun("good order", "good orders")} per 30 days" }

fn headline(seller: Str, forecast: Forecast, today: Date) -> Text {
  """
    == {printf.replace_control_chars(seller)}, forecast on {today} ==
    At {pace_text(forecast.pace)}, with no new faults:

    """
}

fn day_table(forecast: Forecast, today: Date) -> Text {
  var rows: List<List<Text>> = [["Day", "Points", "Score", "Badge"]]
  for day in forecast.days_to_show() {
    score = forecast.scores[day]
    rows.push([
      "{date_of(day, today)}",
      score.fraction_text(),
      score.percent_text(),
      score.badge().title,
    ])
  }

  alignments: List<Align> = [:left, :right, :right]
  unicode.format_table(rows, alignments)
}

fn keeping(forecast: Forecast) -> Text {
  target = forecast.keeping else return ""
  "Keeping {target.badge.title} on every day takes {pace_text(target.pace)}.\n"
}

fn rising(forecast: Forecast, last_day: Date) -> Text {
  target = forecast.rising else return "There's no higher badge.\n"
  "Having {target.badge.title} on {last_day} takes {pace_text(target.pace)}.\n"
}

pub fn report(standing: Standing, today: Date, days: Days, chosen_pace: Size?) -> Text {
  forecast = Forecast.of(standing.recent, days, chosen_pace)
  paragraphs = [
    headline(standing.seller, forecast, today),
    day_table(forecast, today),
    keeping(forecast) + rising(forecast, date_of(days, today)),
  ]

  paragraphs.join("\n")
}
