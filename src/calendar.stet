// Which day it is at the retailer's.
import time
import tzdata

pub fn day_of(moment: Moment) -> time.Date {
  berlin = tzdata.load("Europe/Berlin") else panic("the built-in database has Berlin")
  berlin.to_local(moment).date
}

test "the day changes at midnight in Germany" {
  for (moment, day) in [
    ("2026-12-31T22:59:59Z", "2026-12-31"),
    ("2026-12-31T23:00:00Z", "2027-01-01"),
    ("2027-06-30T22:00:00Z", "2027-07-01"),
  ] {
    expect time.parse(moment) is some(parsed) and "{day_of(parsed)}" == day
  }
}
