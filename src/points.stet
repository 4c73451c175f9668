// What one classified order earns or loses.
import time { Date }
import ./old_system { Outcome }

// Its days are counted from the day that's scored.
pub data ClassifiedOrder {
  id: Text,
  age_in_days: Int,
  due_in_days: Int,  // negative once its deadline has passed
  outcome: Outcome,
  courier_failed: Bool,
}

// The deadline as a date, given the day that was scored.
pub fn ClassifiedOrder.ship_by(self, today: Date) -> Date {
  claim result.day_number() == today.day_number() + @due_in_days

  today.plus_days(@due_in_days) else panic("the old system gave this deadline as a date")
}

pub const window_days = 90

pub table weight(age_in_days: Int) -> Int {
  0..=29  => 3
  30..=59 => 2
  60..=89 => 1
  else    => 0
}

claim every age: Int { (weight(age) > 0) == (0 <= age < window_days) }
claim every age in 0..90 { weight(age) == 3 - age / 30 }

// The numbers are points for each unit of an order's weight.
pub table Verdict | earns: Int | loses: Int | title: Str {
  good            | 1          | 0          | "shipped on time"
  late            | 0          | 1          | "not shipped on time"
  cancelled       | 0          | 2          | "cancelled by the seller"
  exempt          | 0          | 0          | "exempt, as the courier failed"
  withdrawn       | 0          | 0          | "cancelled by the buyer"
  not_due         | 0          | 0          | "not due yet"
}

// A prompt order keeps its credit if the courier fails, or the failure would lower the score.
table verdict_for(outcome: Outcome, courier_failed: Bool) -> Verdict {
  :on_time                   | _     => :good
  :late or :seller_cancelled | true  => :exempt
  :late                      | false => :late
  :seller_cancelled          | false => :cancelled
  :buyer_cancelled           | _     => :withdrawn
  :pending                   | _     => :not_due
}

pub fn ClassifiedOrder.verdict(self) -> Verdict { verdict_for(@outcome, @courier_failed) }

pub fn ClassifiedOrder.earned(self) -> Int {
  claim result == if @outcome is :on_time { weight(@age_in_days) } else { 0 }

  @verdict().earns * weight(@age_in_days)
}

pub fn ClassifiedOrder.lost(self) -> Int {
  // Only a recent fault of the seller's own costs anything, and each of those does.
  claim result >= 0
  claim (result > 0)
    == (@outcome is :late | :seller_cancelled and not @courier_failed and 0 <= @age_in_days < 90)

  claim if result > 0 {
    result == weight(@age_in_days) * if @outcome is :seller_cancelled { 2 } else { 1 }
  }

  @verdict().loses * weight(@age_in_days)
}
