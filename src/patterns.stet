// Patterns for paths, such as {client}/{year}/payroll*. A pattern is matched one name at a time, so
// that a folder's progress is shared by everything in it, and can be carried through a link.
import glob
import time { Date }
import ./names { name_key, wildcard_of }
import ./terms { Client }

pub type Pattern { steps: List<Step> } where steps.size > 0

// A step that's `at_any_depth` came after **, so other names may come before its own.
type Step { test: NameTest, at_any_depth: Bool }
type NameTest = client | year(before: Text, after: Text) | wildcard(Text)

pub table Problem  | message: Str {
  not_relative     | "a path starts in the surveyed folder, and has no empty name, . or .."
  unknown_braces   | "only \{client} and \{year} may be in braces"
  client_not_alone | "\{client} has to be a whole name"
  stars_not_alone  | "** has to be a whole name, as in **/*.pdf"
  repeated         | "a path may have \{client} and \{year} only once each"
}

pub fn Pattern.read(text: Str) -> Pattern {
  var steps = List<Step>(), at_any_depth = false
  for name in text.trim_suffix("/").split('/') {
    key = name_key(name)
    if key == "" or key == "." or key == ".." { fail Problem.not_relative }
    if key != "**" { steps.push(Step { test: read_name_test(key), at_any_depth }) }
    at_any_depth = key == "**"
  }

  // A pattern covers all that's below a match, so a final ** adds nothing, and ** alone is *.
  if steps.is_empty() {
    steps.push(Step { test: :wildcard("*"), at_any_depth: false })
  }

  if steps.count(step => step.test is :client) > 1
      or steps.count(step => step.test is :year(..)) > 1 {
    fail Problem.repeated
  }

  Pattern { steps }
}

fn read_name_test(key: Str) -> NameTest {
  if key == "\{client}" { return :client }
  if key.contains("**") { fail Problem.stars_not_alone }
  if key.contains("\{client}") { fail Problem.client_not_alone }
  if key.count("\{year}") > 1 { fail Problem.repeated }
  if key.replace("\{year}", "").bytes.any(byte => byte is '{' | '}') { fail Problem.unknown_braces }

  wildcard = wildcard_of(key)
  (before, rest) = wildcard.cut_text("\{year}")
  if rest is some(after) { :year(before, after) } else { :wildcard(wildcard) }
}

pub fn Pattern.has_client(self) -> Bool { @steps.any(step => step.test is :client) }
pub fn Pattern.has_year(self) -> Bool { @steps.any(step => step.test is :year(..)) }

// How many steps a path has matched so far, and what they found. A financial year is given by a
// `day` in it, since when it ends depends on the client, who may come later in the path.
pub data Progress { matched: Size = 0, client: Client? = none, day: Date? = none }

// Fills in the client and the year that were found higher up the path.
pub fn Progress.after(self, above: Progress) -> Progress {
  Progress { ..self, client: @client else above.client, day: @day else above.day }
}

pub fn Pattern.is_matched(self, progress: Progress) -> Bool { progress.matched == @steps.size }

// Whether the next step may pass over a name, and match a later one.
pub fn Pattern.can_skip(self, progress: Progress) -> Bool { @steps[progress.matched].at_any_depth }

// Matches the next step against a name. `key` and the keys of `clients` come from
// `name_key`, so that a folder can't escape a rule or a hold by its capitals.
pub fn Pattern.advance(
  self,
  progress: Progress,
  key: Str,
  clients: Map<Text, Client>,
) -> Progress? {
  // A step takes its client or its year from this name, and loses nothing that was found before.
  claim if result is some(next) {
    next.matched == progress.matched + 1 and match @steps[progress.matched].test {
      :client => clients.has(key) and next.client == clients.get(key) and next.day == progress.day
      :year(..) => next.day is not none and next.client == progress.client
      :wildcard(_) => next.client == progress.client and next.day == progress.day
    }
  }

  (try @match_step(progress.matched, key, clients)).after(progress)
}

// What one step finds in a name by itself.
pub fn Pattern.match_step(self, step: Size, key: Str, clients: Map<Text, Client>) -> Progress? {
  next = Progress { matched: step + 1 }
  match @steps[step].test {
    :client => Progress { ..next, client: try clients.get(key) }
    :year(before, after) => Progress { ..next, day: try match_year(key, before, after) }
    :wildcard(wildcard) => if glob.matches_wildcard(wildcard, key) { next } else { none }
  }
}

// Whether one more name can take a path from `from` to `to`: by being passed over after **, or by
// matching the next step.
pub spec fn Pattern.leads(
  self,
  from: Progress,
  key: Str,
  clients: Map<Text, Client>,
  to: Progress,
) -> Bool {
  from.matched < @steps.size
    and ((@steps[from.matched].at_any_depth and to == from)
      or (@match_step(from.matched, key, clients) is some(found) and found.after(from) == to))
}

// A name that matches counts as the latest year in it, so "2015 to 2018" is kept as 2018 is.
// Returns a day in that financial year.
fn match_year(name: [u8], before: Str, after: Str) -> Date? {
  mentions = years_in(name)
  is_match = mentions.any(mention => {
    glob.matches_wildcard(before, name[..mention.start])
      and glob.matches_wildcard(after, name[mention.end..])
  })

  if not is_match { return none }

  mentions.map(mention => last_day_meant(name, mention)).max()
}

fn last_day_meant(name: [u8], mention: Mention) -> Date {
  year = max(last_short_year(name, mention), last_year_run_on(name, mention))

  // Whatever the year end, 1 January is in the financial year that ends in that year.
  new_year = Date { year, month: 1, day: 1 }
  if read_date(name, mention.start) is some(date) and date > new_year { date } else { new_year }
}

// People write a range in more ways than `years_in` reads, such as "FY2015-FY22". So any two digits
// after a year stand for a year too, unless they're a date's day. They make no name match, but one
// that matches anyway mustn't be due early.
fn last_short_year(name: [u8], mention: Mention) -> RecordYear {
  var last = mention.year, at = mention.end
  while at < name.size {
    end = name.skip(at, digits)
    if end - at == 2 and read_date(name, end - date_size) is none {
      if year_ending_in(name[at..end], mention.year) is some(year) { last = max(last, year) }
    }

    at = end + 1
  }

  last
}

const date_size = 10

// The real date that starts here, as in 2019-11-05. Either mark may also be _ or a dot.
fn read_date(name: [u8], start: Int) -> Date? {
  written = try name.slice(start, start + date_size)
  if name.get(start - 1) is some('0'..='9') or name.get(start + date_size) is some('0'..='9') {
    return none
  }

  if written[4] is not '-' | '_' | '.' or written[7] is not '-' | '_' | '.' { return none }
  year = try read_year(written[..4])
  Date.of(year, try written[5..7].parse_digits(10), try written[8..].parse_digits(10))
}

// Where short numbers run on from a year, as in "2018-9" or "2010-11-12", even a single digit or a
// date's day may be the next year.
fn last_year_run_on(name: [u8], mention: Mention) -> RecordYear {
  var year = mention.year, at = mention.end
  while name[at..].find_in(digits) is some(gap_size) {
    gap = name[at..at + gap_size]
    number = name[at + gap_size..name.skip(at + gap_size, digits)]
    is_short_year = number.size == 2 or (number.size == 1 and not gap.any(byte => byte.is_letter()))
    if not is_short_year { break }

    // Only a range may skip years, so that the day in a date isn't taken for 2031.
    later = year_ending_in(number, year) else break
    is_range = at == mention.start + 4 and number.size == 2 and is_range_mark(gap.trim())
    if later != year + 1 and not is_range { break }

    year = later
    at += gap.size + number.size
  }

  year
}

fn is_range_mark(mark: [u8]) -> Bool {
  ["-", "–", "—", "_", "to"].any(known => mark == known.bytes)
}

// The earliest year, from `first` on, that ends in these one or two digits.
fn year_ending_in(number: [u8], first: RecordYear) -> RecordYear? {
  RecordYear.of(first + (try number.to_int() - first).floor_mod(10.pow(number.size)))
}

// Any other four digits are more likely an invoice's number, and 1234 mustn't pass for long ago.
type RecordYear = Int where 1900 <= it <= 2099
type Mention { start: Int, end: Int, year: RecordYear }

const digits = ascii_set("0123456789")

// Finds each year, such as 2018, and each span, such as 2018-19, which counts as its last year.
fn years_in(name: [u8]) -> List<Mention> {
  var mentions = List<Mention>(), at = 0
  while at < name.size {
    end = name.skip(at, digits)
    if read_year(name[at..end]) is some(year) {
      mentions.push(Mention { start: at, end, year })
      if read_span_end(name[end..], year) is some((size, last)) {
        mentions.push(Mention { start: at, end: end + size, year: last })
      }
    }

    at = end + 1
  }

  mentions
}

fn read_year(number: [u8]) -> RecordYear? {
  if number.size != 4 { return none }
  RecordYear.of(try number.parse_digits(10))
}

// Reads the "-19" or "-2019" that may follow a span's first year. Returns its size and its year.
fn read_span_end(rest: [u8], first: RecordYear) -> (Int, RecordYear)? {
  tail = try (rest.strip_prefix("-") else rest.strip_prefix("_") else rest.strip_prefix("–"))
  number = tail[..tail.skip(0, digits)]
  last = try if number.size == 2 { year_ending_in(number, first) } else { read_year(number) }
  (rest.size - tail.size + number.size, last)
}
