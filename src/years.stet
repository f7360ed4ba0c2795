// Reads the years and dates in a name.
import time { Date }

// Any other four digits are more likely an invoice's number, and 1234 mustn't pass for long ago.
pub type RecordYear = Int where 1900 <= it <= 2099

pub data Mention { start: Int, end: Int, year: RecordYear }

const digits = ascii_set("0123456789")

// Finds each year, such as 2018, and each span, such as 2018-19, which counts as its last year.
pub fn years_in(name: [u8]) -> List<Mention> {
  var mentions = List<Mention>(), at = 0
  while at < name.size {
    end = name.skip(at, digits)
    if read_year(name[at..end]) is some(year) {
      mentions.push(Mention { start: at, end, year })
      if read_span_end(name[end..], year) is some((size, last)) {
        mentions.push(Mention { start: at, end: end + size, year: last })
      }
    }

    at = end + 1
  }

  mentions
}

fn read_year(number: [u8]) -> RecordYear? {
  if number.size != 4 { return none }
  RecordYear.of(try number.parse_digits(10))
}

// Reads the "-19" or "-2019" that may follow a span's first year. Returns its size and its year.
fn read_span_end(rest: [u8], first: RecordYear) -> (Int, RecordYear)? {
  tail = try (rest.strip_prefix("-") else rest.strip_prefix("_") else rest.strip_prefix("–"))
  number = tail[..tail.skip(0, digits)]
  last = try if number.size == 2 { year_ending_in(number, first) } else { read_year(number) }
  (rest.size - tail.size + number.size, last)
}

pub fn last_day_meant(name: [u8], mention: Mention) -> Date {
  year = max(last_short_year(name, mention), last_year_run_on(name, mention))

  // Whatever the year end, 1 January is in the financial year that ends in that year.
  new_year = Date { year, month: 1, day: 1 }
  if read_date(name, mention.start) is some(date) and date > new_year { date } else { new_year }
}

// People write a range in more ways than `years_in` reads, such as "FY2015-FY22". So any two digits
// after a year stand for a year too, unless they're a date's day. They make no name match, but one
// that matches anyway mustn't be due early.
fn last_short_year(name: [u8], mention: Mention) -> RecordYear {
  var last = mention.year, at = mention.end
  while at < name.size {
    end = name.skip(at, digits)
    if end - at == 2 and read_date(name, end - date_size) is none {
      if year_ending_in(name[at..end], mention.year) is some(year) { last = max(last, year) }
    }

    at = end + 1
  }

  last
}

const date_size = 10

// The real date that starts here, as in 2019-11-05. Either mark may also be _ or a dot.
fn read_date(name: [u8], start: Int) -> Date? {
  written = try name.slice(start, start + date_size)
  if name.get(start - 1) is some('0'..='9') or name.get(start + date_size) is some('0'..='9') {
    return none
  }

  if written[4] is not '-' | '_' | '.' or written[7] is not '-' | '_' | '.' { return none }
  year = try read_year(written[..4])
  Date.of(year, try written[5..7].parse_digits(10), try written[8..].parse_digits(10))
}

// Where short numbers run on from a year, as in "2018-9" or "2010-11-12", even a single digit or a
// date's day may be the next year.
fn last_year_run_on(name: [u8], mention: Mention) -> RecordYear {
  var year = mention.year, at = mention.end
  while name[at..].find_in(digits) is some(gap_size) {
    gap = name[at..at + gap_size]
    number = name[at + gap_size..name.skip(at + gap_size, digits)]
    is_short_year = number.size == 2 or (number.size == 1 and not gap.any(byte => byte.is_letter()))
    if not is_short_year { break }

    // Only a range may skip years, so that the day in a date isn't taken for 2031.
    later = year_ending_in(number, year) else break
    is_range = at == mention.start + 4 and number.size == 2 and is_range_mark(gap.trim())
    if later != year + 1 and not is_range { break }

    year = later
    at += gap.size + number.size
  }

  year
}

fn is_range_mark(mark: [u8]) -> Bool {
  ["-", "–", "—", "_", "to"].any(known => mark == known.bytes)
}

// The earliest year, from `first` on, that ends in these one or two digits.
fn year_ending_in(number: [u8], first: RecordYear) -> RecordYear? {
  RecordYear.of(first + (try number.to_int() - first).floor_mod(10.pow(number.size)))
}
