test "a day has its date's weekday" (date: time.Date) {
  expect weekday(of(date)) + 1 == date.weekday()
}

test "days are written with the month after the day" {
  day = of(time.Date { year: 2027, month: 3, day: 7 })
  expect [short(day), medium(day), long(day)] == ["7 Mar", "7 Mar 2027", "Sunday 7 March 2027"]
}
