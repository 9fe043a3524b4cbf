import json

// The first days of this time's day, week and month. It's read as an event's time is.
fn first_days(written: Str) -> Text {
  moment = json.decode<Moment>(json.quote(written))
  Interval.all.map(interval => day_text(interval.first_day(moment))).join(" ")
}

test "an interval starts at midnight in UTC, and a week on Monday" {
  expect first_days("2024-01-28T23:59:59.999999Z") == "2024-01-28 2024-01-22 2024-01-01"
  expect first_days("2024-01-29T00:00:00Z") == "2024-01-29 2024-01-29 2024-01-01"
  expect first_days("2024-03-01T00:30:00+01:00") == "2024-02-29 2024-02-26 2024-02-01"
  expect first_days("1969-12-31T23:59:59.999999Z") == "1969-12-31 1969-12-29 1969-12-01"
}

test "the earliest and latest times have their own days, weeks and months" {
  expect first_days("0000-01-01T00:00:00Z") == "0000-01-01 -0001-12-27 0000-01-01"
  expect first_days("0000-01-01T00:00:00+01:00") == "-0001-12-31 -0001-12-27 -0001-12-01"
  expect first_days("9999-12-31T23:59:59-01:00") == "+10000-01-01 9999-12-27 +10000-01-01"
}

test "any date's intervals are those that the library gives" (number: time.DayNumber) {
  date = Date.from_day_number(number)
  days = first_days("{date}T12:00:00Z").words().list().map(word => "{word}")
  expect days[0] == "{date}" and days[2] == "{date.with_day(1)}"
  expect days[1] == if "{date}" < "0000-01-03" { "-0001-12-27" } else { "{date.monday()}" }
}
