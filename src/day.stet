// A calendar day in UTC, written as 2027-03-01. It's a number, so that the day after is `day + 1`.
import time { Date }

// From 0001-01-01 to 9999-12-31, since Postgres has no year 0.
pub type Day = distinct Int where -719_162 <= it <= 2_932_896

pub fn today() -> Day { Day(time.date(Clock.now()).day_number()) }

pub fn Day.date(self) -> Date { Date.from_day_number(Int(self)) }

pub Day is Shown, FromText {
  misfit = "must be a date such as 2027-03-01"
  fn text(self) -> Text { "{@date()}" }
  fn read(text: Str) -> Day? { Day.of((try Date.read(text)).day_number()) }
}

expect ["0001-01-01", "2028-02-29", "9999-12-31"].all(text => Day.read(text)?.text() == text)
expect ["0000-12-31", "2027-02-29", "tomorrow"].all(text => Day.read(text) is none)
