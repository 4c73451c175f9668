import ./helpers { classified, day, good_today }
import ./old_system { OldRating }

fn told(recent: List<ClassifiedOrder>, seller: Str = "a", to_check: [Text] = []) -> Text {
  old_rating = OldRating { percent: 0, badge: :no_badge }
  score = Score.of(recent)
  standing = Standing {
    seller,
    old_rating,
    score,
    recent,
    too_old: 0,
    not_placed_yet: 2,
    passed_over_ids: to_check,
    doubtful_year_ids: to_check,
  }

  report(standing, day("2027-01-06"), ExplainOptions { seller: none, max_ids: none })
}

test "a faultless seller is only short of orders" {
  expect told(good_today(7)).ends_with(
    "No order held you back.\n\n1 more good order today would earn bronze, which takes 80%.\n"
  )
  expect told([]).contains("\nplaced after this day                2       0         0\n")
}

test "a seller is told how many faults stood in the way" {
  late = [classified(:late), classified(:late)]
  expect told(good_today(11) + late)
    .contains("\nHad the first order listed been shipped on time, you would have reached bronze.\n")
  expect told(good_today(10) + late).contains(
    "\nHad the first 2 orders listed been shipped on time, you would have reached bronze.\n"
  )
}

test "a seller with gold still sees each fault" {
  late = ClassifiedOrder { ..classified(:late, 60, "S-9"), due_in_days: -22 }
  text = told(good_today(100) + [late])
  expect text.ends_with(
    "\nS-9           not shipped on time  2026-12-15        60            1\n\nThere's no higher badge.\n"
  )
}

test "a name or an id can't forge a line, or control the terminal" {
  late = classified(:late, 0, "x\nforged\u{1b}")
  text =
    told([late, ClassifiedOrder { ..late, courier_failed: true }], "a\nforged\u{1b}", [late.id])
  expect not text.contains("\nforged") and not text.contains("\u{1b}")
}
