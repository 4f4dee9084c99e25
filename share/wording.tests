fn from_new_year(date: Str) -> Text {
  day_from(time.Date.parse(date) else never, time.Date.parse("2027-01-01") else never)
}

expect from_new_year("2026-12-30") == "Wednesday, Dec 30, 2026"
expect from_new_year("2026-12-31") == "Yesterday, Dec 31"
expect from_new_year("2027-01-01") == "Today, Jan 1"
expect from_new_year("2027-01-02") == "Tomorrow, Jan 2"
expect from_new_year("2027-01-03") == "Sunday, Jan 3"
