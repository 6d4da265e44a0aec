// The desk's dates, which are those in Helsinki.
import time
import tzdata

// How long a customer has to send back a ring that's been exchanged or refunded.
const days_to_return = 30

pub fn today(now: Moment) -> time.Date {
  helsinki = tzdata.load("Europe/Helsinki") else panic("that zone is built in")
  helsinki.to_local(now).date
}

// The last day on which the old ring is back in time.
pub fn return_due(approved_at: Moment) -> time.Date {
  today(approved_at).plus_days(days_to_return) else panic("the clock is far out of range")
}

test "the days count from the date in Helsinki" {
  expect "{return_due(time.parse("2027-03-01T21:59:00Z") else never)}" == "2027-03-31"
  expect "{return_due(time.parse("2027-03-01T22:00:00Z") else never)}" == "2027-04-01"
}
