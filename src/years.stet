// Reads the years and dates in a name. Only a year or a span lets a name match {year}. But people
// write ranges in many more ways, and none may be due early, so a name that matches counts as the
// latest year that any of its numbers could stand for.
import time { Date }

// Any other four digits are more likely an invoice's number, and 1234 mustn't pass for long ago.
pub type RecordYear = Int where 1900 <= it <= 2099

// Where a name has a year, such as 2018, or a span, such as 2018-19, whose `year` is its last.
pub data Mention { start: Int, end: Int, year: RecordYear, is_span: Bool }

// A span's first year is a mention too.
pub fn mentions_in(name: [u8]) -> List<Mention> {
  var mentions = List<Mention>(), at = 0
  while number_after(name, at) is some(number) {
    at = number.end
    year = read_year(number.digits) else continue
    mentions.push(Mention { start: number.start, end: number.end, year, is_span: false })

    next = number_after(name, at) else break
    last = next.ends_span_from(year) else continue
    mentions.push(Mention { start: number.start, end: next.end, year: last, is_span: true })
  }

  mentions
}

// A day in the latest financial year that a name with these mentions stands for. Which year a date
// is in depends on the client's year end, so this can't give the year itself.
pub fn latest_day(name: [u8], mentions: [Mention]) -> Date? {
  mentions
    .map(mention => {
      // Whatever the year end, 1 January is in the financial year that ends in that year.
      new_year = Date { year: latest_year_from(name, mention), month: 1, day: 1 }
      if date_at(name, mention.start) is some(date) and date > new_year { date } else { new_year }
    })
    .max()
}

// Reads each number after a mention, which can stand for a later year in two ways.
fn latest_year_from(name: [u8], mention: Mention) -> RecordYear {
  var latest = mention.year, run_end: RecordYear? = mention.year, at = mention.end
  while number_after(name, at) is some(number) {
    // Two digits stand for a year wherever they are, and however many years that skips. So
    // "FY2015-FY22" counts as 2022, and "2018 March 31" as 2031. A real date's day doesn't.
    is_short_year = number.digits.size == 2 and not is_day_of_date(name, number)
    short_year = if is_short_year { year_ending_in(number.digits, mention.year) } else { none }

    // In an unbroken run of years, even a single digit or a date's day stands for the next one, as
    // in "2018-9" and "2010-11-12". The run may start at the end of a range, as in "2015 to 18-9".
    ends_range =
      at == mention.end and not mention.is_span and is_short_year and is_range_mark(number.gap)
    run_end = if ends_range { short_year } else { number.runs_on_from(run_end) }

    if short_year is some(year) { latest = max(latest, year) }
    if run_end is some(year) { latest = max(latest, year) }
    at = number.end
  }

  latest
}

// Some digits in a name, with no other digit on either side. `gap` is the text that leads up to
// them.
type Number { gap: [u8], digits: [u8], start: Int, end: Int }

const digit_set = ascii_set("0123456789")

fn number_after(name: [u8], at: Int) -> Number? {
  start = at + try name[at..].find_in(digit_set)
  end = name.skip(start, digit_set)
  Number { gap: name[at..start], digits: name[start..end], start, end }
}

// The span's last year, if this is the "-19" or "-2019" after its first.
fn Number.ends_span_from(self, first: RecordYear) -> RecordYear? {
  if not ["-", "_", "–"].any(mark => @gap == mark.bytes) { return none }
  if @digits.size == 2 { year_ending_in(@digits, first) } else { read_year(@digits) }
}

// The year after `last`, if this is its last two digits, or its last one with no letter before it.
// So the 1 in "2010 Q1" isn't 2011.
fn Number.runs_on_from(self, last: RecordYear?) -> RecordYear? {
  previous = try last
  is_short = @digits.size == 2 or (@digits.size == 1 and not @gap.any(byte => byte.is_letter()))
  if not is_short { return none }

  year = try year_ending_in(@digits, previous)
  if year == previous + 1 { year } else { none }
}

fn is_range_mark(gap: [u8]) -> Bool {
  ["-", "–", "—", "_", "to"].any(mark => gap.trim() == mark.bytes)
}

fn read_year(digits: [u8]) -> RecordYear? {
  if digits.size != 4 { return none }
  RecordYear.of(try digits.parse_digits(10))
}

// The earliest year, from `first` on, that ends in these one or two digits.
fn year_ending_in(digits: [u8], first: RecordYear) -> RecordYear? {
  RecordYear.of(first + (try digits.to_int() - first).floor_mod(10.pow(digits.size)))
}

const date_size = "2019-11-05".size

// The real date that starts here, as in 2019-11-05. Either mark may also be _ or a dot.
fn date_at(name: [u8], start: Int) -> Date? {
  written = try name.slice(start, start + date_size)
  if name.get(start - 1) is some('0'..='9') or name.get(start + date_size) is some('0'..='9') {
    return none
  }

  if written[4] is not '-' | '_' | '.' or written[7] is not '-' | '_' | '.' { return none }
  year = try read_year(written[..4])
  Date.of(year, try written[5..7].parse_digits(10), try written[8..].parse_digits(10))
}

// The day comes last in a date, and all dates are equally long. So the date would have to start
// that far before the number's end.
fn is_day_of_date(name: [u8], number: Number) -> Bool {
  date_at(name, number.end - date_size) is not none
}
