// What day it is, for people on two continents, and which days are closed.
import calls
import time
import ./state { State }
import ./statement_rows

// Nigeria is an hour ahead of UTC all year, and always ahead of Houston. So a day that has begun
// for anyone in the union has begun there.
pub fn today(now: Moment) -> time.Date { time.date(now + 1h) }

pub fn check_not_future(day: time.Date, now: Moment, field: Str) {
  if day > today(now) {
    fail calls.invalid("That date hasn't come yet.", field: field)
  }
}

pub fn check_open(db: State, day: time.Date, field: Str) {
  claim succeeds == (statement_rows.covering(db.statements, day) is none)

  if statement_rows.covering(db.statements, day) is some(number) {
    fail calls.invalid("That day is closed, in statement {number}.", field: field)
  }
}

test "the day changes at midnight in Lagos" {
  day_at = ["2027-03-01T22:59:59Z", "2027-03-01T23:00:00Z"].map(
    moment => "{today(time.parse(moment) else panic("that's a moment"))}"
  )
  expect day_at == ["2027-03-01", "2027-03-02"]
}
