// seller-badges compare ORDERS [--today DATE]
// seller-badges explain ORDERS [--seller NAME] [--today DATE] [--max-ids N]
// seller-badges forecast ORDERS [--seller NAME] [--today DATE] [--days N] [--pace N] [--max-ids N]
import cli
import io
import system
import time { Date }
import ./comparison
import ./explain_letter { ExplainOptions }
import ./forecast_letter { ForecastOptions }
import ./names { plain_name }
import ./old_system { UnknownYear }
import ./order_file
import ./orders { Order }
import ./sheet { BadFile }
import ./standing { Standing }

// Scores a marketplace's sellers from a CSV file of their orders.
// To shorten the lines of ids in letters, give explain or forecast --max-ids N.
data Options {
  today: Today?,  // the day to score on, such as 2027-01-06 (default: today in Turkey)
  command: Command,
}

// Python's dates begin with the year 1.
type Today = Date where it.year >= 1, "can't be in the year 0"

type Command =
  // list each seller's old and new badge
  | compare(orders: cli.File)
  // tell each seller what held them back, and the way up
  | explain(orders: cli.File, ExplainOptions)
  // tell each seller how their badge will change
  | forecast(orders: cli.File, ForecastOptions)

Options is cli.Cli { today as "--today DATE", command as "COMMAND" }

// Which letter to write, and how.
type LetterKind = explain(ExplainOptions) | forecast(ForecastOptions)

type UnknownSeller { name: Text }
type PastTheCalendar {}

// Turkey has kept to UTC+3 all year since 2016.
fn date_in_turkey(now: Moment) -> Date { time.date(now + 3h) }

fn read_sellers(file: cli.File) -> Map<Text, List<Order>> {
  claim if succeeds {
    any io.read_text(path, _) returned text {
      path == file.path() and order_file.is_read_from(result, text)
    }
  }

  order_file.read_by_seller(io.read_text(file.path()))
}

// The standings of the sellers who get a letter, in the order of their letters.
fn chosen(sellers: Map<Text, List<Order>>, only: Text?, today: Date) -> List<Standing> {
  claim if succeeds {
    result.size == if only is none { sellers.size } else { 1 }
  }

  claim if succeeds {
    every seller, _ in sellers {
      (only is some(name) and name != seller) or any each in result { each.seller == seller }
    }
  }

  claim if succeeds {
    every each in result {
      sellers.get(each.seller) is some(own)
        and each.is_of(each.seller, own, today)
        and each.has_old_answers(own, today)
    }
  }

  if only is some(name) {
    own_orders = sellers.get(name) else fail UnknownSeller { name }
    return [Standing.of(name, own_orders, today)]
  }

  standing.ranking(sellers, today)
}

fn letter(kind: LetterKind, told: Standing, today: Date) -> Text {
  // It's one letter of that kind, to that seller.
  claim explain_letter.report.calls.size + forecast_letter.report.calls.size == 1
  claim match kind {
    :explain(_) => any explain_letter.report(shown, _, _) returned _ { shown == told }
    :forecast(_) => any forecast_letter.report(shown, _, _) returned _ { shown == told }
  }

  match kind {
    :explain(options) => explain_letter.report(told, today, options)
    :forecast(options) => forecast_letter.report(told, today, options)
  }
}

// `asked_for` is --seller, as it was written.
fn letters(
  kind: LetterKind,
  sellers: Map<Text, List<Order>>,
  asked_for: Text?,
  today: Date,
) -> Text {
  // Each seller who is asked for gets one letter.
  claim if succeeds {
    letter.calls.size == if asked_for is none { sellers.size } else { 1 }
  }

  claim if succeeds {
    every seller, _ in sellers {
      (asked_for is some(name) and plain_name(name) != seller)
        or any letter(written, told, _) returned _ { written == kind and told.seller == seller }
    }
  }

  only = asked_for.map(name => plain_name(name))
  chosen(sellers, only, today).map(each => letter(kind, each, today)).join("\n")
}

fn report(command: Command, today: Date) -> Text {
  match command {
    :compare(file) => comparison.report(standing.ranking(read_sellers(file), today), today)
    :explain(file, options) => letters(:explain(options), read_sellers(file), options.seller, today)
    :forecast(file, options) => {
      if today.plus_days(options.days) is none { fail PastTheCalendar {} }
      letters(:forecast(options), read_sellers(file), options.seller, today)
    }
  }
}

fn stop(exit_code: u8, message: Str) -> u8 {
  io.report(exit_code, "seller-badges: {system.unquoted_line(message)}")
}

spec fn is_from_the_file(shown: Standing, today: Date) -> Bool {
  any read_sellers(_) returned sellers {
    sellers.get(shown.seller) is some(own)
      and shown.is_of(shown.seller, own, today)
      and shown.has_old_answers(own, today)
  }
}

// Whatever a command shows of a seller is made from that seller's orders in the file.
claim before explain_letter.report(shown, today, _) { is_from_the_file(shown, today) }
claim before forecast_letter.report(shown, today, _) { is_from_the_file(shown, today) }

claim before comparison.report(all_shown, today) {
  (any read_sellers(_) returned sellers { standing.covers(all_shown, sellers, today) })
    and standing.is_best_first(all_shown)
    and every shown in all_shown { is_from_the_file(shown, today) }
}

pub fn main() -> u8 {
  options = cli.read<Options>("seller-badges") catch e { return cli.report(e) }
  today = options.today else date_in_turkey(Clock.now())
  output = report(options.command, today) catch e {
    return match e {
      BadFile(bad) => stop(1, bad.message)
      UnknownSeller(unknown) => stop(1, "the file has no seller named {unknown.name}")
      UnknownYear(unknown) => {
        stop(
          1,
          "the old system doesn't have the feast days of {unknown.year}, so it can't classify",
        )
      }
      PastTheCalendar(_) => stop(2, "--days: the forecast can't end after the year 9999")
      io.Error(failure) => stop(2, "{failure}")
    }
  }

  io.with_stdout(add => add(output)) catch e { return stop(3, "the output is incomplete: {e}") }
  0
}
