// Days as they're counted in Nairobi, which is three hours ahead of UTC all year.
import time

pub fn today(now: Moment) -> time.Date { time.date(now + 3h) }

test "the day changes at midnight in Nairobi" {
  expect "{today(time.parse("2027-03-01T20:59:59Z") else never)}" == "2027-03-01"
  expect "{today(time.parse("2027-03-01T21:00:00Z") else never)}" == "2027-03-02"
}
