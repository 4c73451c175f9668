// The badges, from worst to best, each with the score that it takes.

pub table Badge | percent: Int | title: Str {
  no_badge      | 0            | "no badge"
  bronze        | 80           | "bronze"
  silver        | 90           | "silver"
  gold          | 95           | "gold"
}

pub table Badge.next(self) -> Badge? {
  :no_badge => :bronze
  :bronze   => :silver
  :silver   => :gold
  :gold     => none
}

// The next badge is a better one, and none is skipped.
claim every badge: Badge {
  every other: Badge {
    (other.percent > badge.percent)
      == (badge.next() is some(next) and other.percent >= next.percent)
  }
}
