import time

fn day_at(timestamp: Str) -> Text {
  days.short(today(time.parse(timestamp) else panic("not a time")))
}

test "the day turns at midnight in Paris, in winter and in summer" {
  expect day_at("2027-01-09T22:59:59Z") == "9 Jan" and day_at("2027-01-09T23:00:00Z") == "10 Jan"
  expect day_at("2027-07-09T21:59:59Z") == "9 Jul" and day_at("2027-07-09T22:00:00Z") == "10 Jul"
}
