fn date(text: Str) -> Date { Date.parse(text) else panic("that isn't a date") }

expect dollars(0) == "$0.00" and dollars(0.05) == "$0.05" and dollars(1_234.50) == "$1,234.50"
expect day(date("2027-01-04")) == "4 Jan 2027" and day(date("2026-12-31")) == "31 Dec 2026"

expect [-2, -1, 0, 1, 2].map(due)
  == ["2 days overdue", "1 day overdue", "Due today", "Due tomorrow", "In 2 days"]
