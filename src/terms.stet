// How long something has to be kept, and the calendar arithmetic of retention periods.
import time { Date }

// What stands between a record and its disposal.
pub type Term =
  | nothing        // It asks for nothing itself, like a folder that only groups others.
  | through(Date)  // It's kept up to and including this day.
  | until_closed   // Its period starts at closing, and the client hasn't closed.
  | unclassified
  | unreadable
  | forever
  | held

// Orders terms from the shortest to the longest. Those with no last day outlast every date, and
// their order only decides which reason is reported.
pub fn Term.rank(self) -> Int {
  match self {
    :nothing => 0
    :through(last) => last.year * 10_000 + last.month * 100 + last.day
    :until_closed => 100_000_000
    :unclassified => 100_000_001
    :unreadable => 100_000_002
    :forever => 100_000_003
    :held => 100_000_004
  }
}

// Whether this term forbids disposal on that day.
pub fn Term.binds_on(self, day: Date) -> Bool {
  claim if not result { self is :nothing or (self is :through(last) and last < day) }

  match self {
    :nothing => false
    :through(last) => day <= last
    :until_closed | :unclassified | :unreadable | :forever | :held => true
  }
}

const last_date = Date { year: 9999, month: 12, day: 31 }

// The first day of disposal, if there's one to put in a calendar.
pub fn Term.due_date(self) -> Date? {
  claim (result is not none) == (self is :through(last) and last < last_date)

  // It's never early, and never late.
  claim if result is some(due) {
    every day: Date { @binds_on(day) == (day < due) }
  }

  :through(last) = self else return none
  proof next_day_is_first_after(last)
  last.plus_days(1)
}

proof fn next_day_is_first_after(last: Date) {
  claim (last.plus_days(1) is not none) == (last < last_date)
  claim if last.plus_days(1) is some(next) {
    every day: Date { (day <= last) == (day < next) }
  }

  if last.plus_days(1) is some(next) {
    prove every day: Date { (day <= last) == (day < next) } by {
      time.epoch_day_is_monotonic(last, day)
    }
  }
}

// Keeping only the longer of two terms loses nothing.
pub proof fn longer_term_binds(shorter: Term, longer: Term, day: Date) {
  claim if shorter.rank() <= longer.rank() and shorter.binds_on(day) { longer.binds_on(day) }
}

// Dates end with the year 9999, so no longer period could be told from forever.
pub type Months = Int where 0 <= it <= 9999 * 12

// The term of a period that starts on that day. One that starts on a month's last day runs to a
// month's last day, so six months from 30 June is 31 December.
pub fn period(start: Date, months: Months) -> Term {
  claim result is :through(_) | :forever
  claim (result is :forever) == (start.year * 12 + start.month + months > 9999 * 12 + 12)
  claim if result is :through(last) {
    last.year * 12 + last.month == start.year * 12 + start.month + months
      and (last.day >= start.day or is_month_end(last))
      and (if is_month_end(start) { is_month_end(last) } else { last.day <= start.day })
  }

  // Nothing is due until after the day that its period starts.
  claim result.binds_on(start)

  last = start.plus_months(months) else return :forever
  :through(if is_month_end(start) { last.with_day(31) } else { last })
}

fn is_month_end(date: Date) -> Bool { date.day == time.days_in_month(date.year, date.month) }

// The day on which a client's financial year ends.
pub data YearEnd { month: time.Month, day: time.Day }

// 29 February stands for the last day of February.
pub fn YearEnd.date_in(self, year: time.Year) -> Date {
  claim result.year == year and result.month == @month
  claim result.day == min(@day, time.days_in_month(year, @month))

  Date { year, month: @month, day: 1 }.with_day(@day)
}

// The end of the financial year that this day is in.
pub fn YearEnd.first_from(self, day: Date) -> Date {
  claim result >= day and result == @date_in(result.year)
  claim every year: time.Year {
    if @date_in(year) >= day { result <= @date_in(year) }
  }

  // So a name that gives just a year has its year end in that year.
  claim if day.month == 1 and day.day == 1 { result.year == day.year }

  same_year = @date_in(day.year)
  if same_year >= day { same_year } else { @date_in(day.year + 1) }
}

// The dates that start a client's periods.
pub data Client { year_end: YearEnd, closed: Date? }
