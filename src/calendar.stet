// Weeks of the calendar. Growers plan by ISO 8601's week numbers, so a week is written as 2027-W09.
import time { Date }

// Week 0 begins on Monday 1970-01-05, and the last is 9999-W51.
type WeekNumber = Int where 0 <= it <= 418_983

const first_monday = 4  // as a day number, which counts from Thursday 1970-01-01

// A week runs from Monday to Sunday, in UTC. It's stored as its text, which sorts by time.
pub type Week { number: WeekNumber }
pub Week is Equal
pub Week is Ordered

pub Week is Shown, FromText {
  misfit = "must be an ISO week, such as 2027-W09"

  fn text(self) -> Text {
    (year, number) = Date.from_day_number(first_monday + 7 * @number).iso_week()
    "{year}-W{number.zero_pad(2)}"
  }

  fn read(text: Str) -> Week? {
    (year, number) = text.cut_text("-W")
    in_first_week = try Date.of(try year.to_int(), 1, 4)  // January 4 is always in week 1.
    in_year = try u8.of(try (try number).to_int())
    week = try Week.containing(try in_first_week.plus_days(7 * (Int(in_year) - 1)))

    // This refuses another spelling, and a week 53 in a year that has only 52.
    if week.text() == text { week } else { none }
  }
}

fn Week.containing(date: Date) -> Week? {
  Week { number: try WeekNumber.of((date.day_number() - first_monday).floor_div(7)) }
}

pub fn this_week() -> Week {
  Week.containing(time.date(Clock.now())) else panic("the clock is between 1970 and 9999")
}

pub fn Week.plus(self, weeks: Int) -> Week { Week { number: @number + weeks } }

// This is negative if the other week is the later one.
pub fn Week.weeks_after(self, other: Week) -> Int { @number - other.number }

// About ten years. No batch or closure may reach further ahead, which bounds the work of every
// request.
pub const max_weeks_ahead = 520
