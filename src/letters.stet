// What the letters of explain and forecast share: lists of ids, and the warnings about dates.
import printf
import ./standing { Standing }

// How many ids one line of a letter may show.
pub type MaxIds = Int where 1 <= it <= 1_000_000

// Returns the ids that a line shows, and the number that are left.
fn first_ids(ids: [Text], max_ids: MaxIds?) -> (List<Text>, Int) {
  claim result.0.size == if max_ids is some(most) { min(most, ids.size) } else { ids.size }
  claim result.0 == ids.sorted()[..result.0.size]

  // No order is lost or made up, and a line that has any shows at least one.
  claim result.0.size + result.1 == ids.size
  claim result.0.is_empty() == ids.is_empty()

  var shown = ids.sorted()
  if max_ids is some(most) { shown.truncate(most) }
  left = ids.size - shown.size
  (shown, left)
}

pub fn listed(ids: [Text], max_ids: MaxIds?) -> Text {
  claim if max_ids is some(most) and ids.size > most {
    result
      == printf.replace_control_chars(ids.sorted()[..most].join(", "))
        + " and {(ids.size - most).with_commas()} more"
  } else {
    result == printf.replace_control_chars(ids.sorted().join(", "))
  }

  (shown, left) = first_ids(ids, max_ids)
  text = printf.replace_control_chars(shown.join(", "))
  if left == 0 { text } else { "{text} and {left.with_commas()} more" }
}

// A warning is never shortened, since a seller has to be told of each date that may be mistyped.
fn warning(opening: Str, ids: [Text]) -> Text {
  claim ids.is_empty() or result.ends_with(" {listed(ids, none)}.\n")

  if ids.is_empty() { "" } else { "{opening} {listed(ids, none)}.\n" }
}

// The lines that name the orders whose dates may be mistyped.
pub fn date_warnings(standing: Standing) -> Text {
  claim standing.passed_over_ids.is_empty()
    or result.contains(" {listed(standing.passed_over_ids, none)}.\n")
  claim standing.doubtful_year_ids.is_empty()
    or result.contains(" {listed(standing.doubtful_year_ids, none)}.\n")

  passed_over = "Passed over, as it's dated after this day: the shipping or cancelling of"
  too_old = "Too old to count, but check the year it was placed:"
  warning(passed_over, standing.passed_over_ids) + warning(too_old, standing.doubtful_year_ids)
}
