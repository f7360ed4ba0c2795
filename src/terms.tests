import ./helpers { date }

fn due_after(start: Str, months: Months) -> Text {
  if period(date(start), months).due_date() is some(due) { "{due}" } else { "never" }
}

test due_after {
  "2019-03-31", 84 => "2026-04-01"
  "2019-04-05", 72 => "2025-04-06"
  "2019-04-05", 0  => "2019-04-06"
  "2019-06-30", 6  => "2020-01-01"
  "2019-01-30", 1  => "2019-03-01"
  "2016-02-29", 12 => "2017-03-01"
  "2015-02-28", 60 => "2020-03-01"
  "9999-12-31", 0  => "never"
  "9999-06-30", 7  => "never"
}

test "a period binds on its last day, and not on the next" {
  term = period(date("2019-03-31"), 84)
  expect term.binds_on(date("2026-03-31"))
  expect not term.binds_on(date("2026-04-01"))
}

test "a term stops binding on its due date" (term: Term, day: Date) {
  if term.due_date() is some(due) { expect term.binds_on(day) == (day < due) }
}

test "a year end of 29 February is the month's last day" {
  year_end = YearEnd { month: 2, day: 29 }
  expect year_end.date_in(2020) == date("2020-02-29")
  expect year_end.date_in(2021) == date("2021-02-28")
}
