// The lab's calendar. A week runs from one Monday at 00:00 UTC to the next.
import time

// A week is named by the date of its Monday.
pub type Week = time.Date

pub fn containing(moment: Moment) -> Week { time.date(moment).monday() }

pub proof fn later_time_is_in_no_earlier_week(earlier: Moment, later: Moment) {
  claim if earlier <= later { containing(earlier) <= containing(later) }
}

// The moment of the week's appraisal, which is also when the next week begins.
pub fn end_of(week: Week) -> Moment { week.start_of_day() + 168h }

// Reads a week from a path, where it's a Monday's date or "current".
pub fn parse(name: Str, now: Moment) -> Week? {
  claim if result is some(week) { week.weekday() == 1 }

  date = if name == "current" { containing(now) } else { try time.Date.parse(name) }
  if date.weekday() == 1 { date } else { none }
}

test "a week turns at midnight on Monday" {
  monday = time.parse("2027-03-01T00:00:00Z") else panic("it's a time")
  expect "{containing(monday)}" == "2027-03-01"
  expect "{containing(monday - 1ms)}" == "2027-02-22"
  expect end_of(containing(monday - 1ms)) == monday
}
