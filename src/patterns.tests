import random
import ./terms { YearEnd }

const acme = Client { year_end: YearEnd { month: 3, day: 31 }, closed: none }

// Matches a pattern's first step.
fn first_step(pattern: Str, name: Str) -> Progress? {
  clients = Map.of_pairs([(name_key("Café Acme"), acme)])
  Pattern.read(pattern).advance(Progress {}, name_key(name), clients)
}

// The year that a name counts as for Acme.
fn year_of(pattern: Str, name: Str) -> Int? {
  acme.year_end.first_from(try (try first_step(pattern, name)).day).year
}

test year_of {
  `{year}`, "2018"                => 2018
  `{year}`, "2018-19"             => 2019
  `{year}`, "2018_2019"           => 2019
  `{year}`, "2018–19"             => 2019
  `{year}`, "1999-00"             => 2000
  `{year}`, "2019-2018"           => 2019
  `{year}`, "2018-06"             => none
  `{year}`, "2018 old"            => none
  `{year}`, "1234"                => none
  `{year}`, "9999"                => none
  `FY{year}`, "fy2018"            => 2018
  `{year}*`, "2018-19 final"      => 2019
  `{year}*`, "2015 to 2018"       => 2018
  `{year}`, "2018 - 19"           => none
  `{year}*`, "2018-9"             => 2019
  `{year}*`, "2015 - 18"          => 2018
  `{year}*`, "2018 March 31"      => 2031
  `{year}*`, "2018-03-31"         => 2018
  `{year}*`, "2005-06-30"         => 2006
  `{year}*`, "2018-3-31"          => 2031
  `{year}*`, "2019-02-30"         => 2030
  `{year}*`, "2015 to 2019_03.31" => 2019
  `{year}*`, "2010-11-12"         => 2012
  `{year}*`, "1990-99 to 95"      => 2095
  `{year}*`, "2010 Q1"            => 2010
  `{year}*`, "2018 no 190"        => 2018
  `{year}*`, "2099 - 00"          => 2099
  `{year}*`, "20181"              => none
  `*{year}.pdf`, "no 12018.pdf"   => none
  `*{year}.pdf`, "2021 2018.pdf"  => 2021
}

test "names match whatever their capitals, and however an accent is stored" {
  expect first_step("Payroll*", "PAYROLL runs") is not none
  expect first_step("Payroll*", "old payroll") is none
  expect first_step(`{client}`, "CAFE\u{301} ACME") == Progress { matched: 1, client: acme }
  expect first_step(`{client}`, "Cafe Acme") is none
}

test "** lets the next step pass over names, and adds nothing at the end" {
  pattern = Pattern.read("a/**/b")
  expect not pattern.can_skip(Progress {}) and pattern.can_skip(Progress { matched: 1 })
  expect Pattern.read("a/**") == Pattern.read("a/")
  expect Pattern.read("**") == Pattern.read("*")
}

test "a path that has ** passes over folders there, or else is refused" {
  before = each("", " ", "*", "?", "a", `{year}`, `{client}`)
  after = each("", " ", "*", "?", ".pdf", `{year}`, `{client}`)
  is_alone = before.is_blank() and after.is_blank()
  pattern = Pattern.read("a/{before}**{after}/b") catch problem {
    expect not is_alone and problem.message.contains("**/*.pdf")
    return
  }

  expect pattern.can_skip(Progress { matched: 1 })
}

test "a pattern that can't mean what it says is refused" {
  expect Pattern.read(each("", "/a", "a//b", "./a", "a/../b")) fails Problem.not_relative
  expect Pattern.read(`{clinet}`) fails Problem.unknown_braces
  expect Pattern.read(`old {client}`) fails Problem.client_not_alone
  expect Pattern.read(`{year}/{year}`) fails Problem.repeated
  expect Pattern.read(`{year}-{year}`) fails Problem.repeated
  expect Pattern.read(`{client}/{client}`) fails Problem.repeated
}

// A slow model of README.md's table: only * and ? are special.
fn fits(step: [Char], name: [Char]) -> Bool {
  first = step.first() else return name.is_empty()
  if first == '*' {
    return fits(step[1..], name) or (not name.is_empty() and fits(step, name[1..]))
  }

  not name.is_empty() and (first == '?' or first == name[0]) and fits(step[1..], name[1..])
}

test "every mark but * and ? stands for itself, beside a year too" {
  marks = List.filled_by(94, at => Char(u8(33 + at))) + ['é', '–', '’']
  mark = marks[each(0..97)]
  if mark is '/' | '{' | '}' | '0'..='9' | 'A'..='Z' { return }

  for step in [
    "x{mark}",
    "{mark}x",
    "x{mark}x",
    "x{mark}*",
    "*{mark}x",
    "{mark}?",
    "x{mark}{mark}",
  ] {
    if step.contains("**") {
      expect Pattern.read(step) fails Problem.stars_not_alone
      continue
    }

    for name in ["x", "xx", "x*", "?", "x{mark}", "{mark}x", "x{mark}x", "x{mark}{mark}"] {
      expected = fits(step.char_list(), name.char_list())
      expect (first_step(step, name) is not none) == expected
      expect (first_step("\{year}{step}", "2018{name}") is not none) == expected
      expect (first_step("{step}\{year}", "{name}2018") is not none) == expected
    }
  }
}

type FirstYear = Int where 1900 <= it < 2097

test "a year and the next count as the next, whatever joins them" (first: FirstYear, text: Text) {
  joiner = text.char_list().filter(char => char is not '0'..='9').map(char => "{char}").join("")
  if joiner.is_empty() { return }

  second = "{first + 1}"
  third = "{first + 2}"
  for size in [2, 4] {
    span = "{first}{joiner}{second.last_bytes(size)}"
    expect year_of(`*{year}*`, span) == first + 1
    expect year_of(`*{year}*`, "FY{span} final") == first + 1
    expect year_of(`*{year}*`, "{span}{joiner}{third.last_bytes(size)}") == first + 2
  }
}

// A slow model of the year that a name counts as for Acme, written from README.md and NOTES.md. A
// name is drawn as its numbers, each with the text that comes before it.
data Number { gap: Text, digits: Text }

const gaps = ["-", "-", "-", "_", ".", ".", "–", " ", " - ", " to ", "\u{a0}to\u{a0}", "-FY", " Q"]

fn draw_name(edit rng: random.Rng) -> List<Number> {
  year = rng.choice([1900, 1998, 2001, 2010, 2019, 2019, 2096]) else panic("there are choices")
  List.filled_by(rng.between(1, 7), at => {
    near = "{year + rng.below(5)}"
    digits: Text = match if at == 0 and rng.chance(0.7) { 0 } else { rng.below(12) } {
      0..=1 => near
      2..=3 => near.last_bytes(2)
      4..=6 => rng.below(14).zero_pad(2)
      7..=8 => "{28 + rng.below(5)}"
      9 => rng.below(100).zero_pad(2)
      10 => near.last_bytes(1)
      else => rng.below(100_000).zero_pad(5).last_bytes(3 + rng.below(3))
    }

    Number { gap: gaps[rng.below(gaps.size)], digits }
  })
}

fn Number.value(self) -> Int { @digits.to_int() else panic("it has only digits") }
fn Number.is_year(self) -> Bool { @digits.size == 4 and 1900 <= @value() <= 2099 }

fn Number.first_year_from(self, first: Int) -> Int? {
  for year in first..=2099 {
    if "{year}".ends_with(@digits) { return year }
  }

  none
}

// The date that these numbers start with.
fn date_at(numbers: [Number]) -> time.Date? {
  [year, month, day, ..] = numbers else return none
  if not year.is_year() { return none }
  if not [month, day].all(part => part.digits.size == 2 and part.gap[..] is "-" | "_" | ".") {
    return none
  }

  time.Date.of(year.value(), month.value(), day.value())
}

// Each year and each span, with the position of the number after it.
fn years_written(numbers: [Number]) -> List<(Int, Int)> {
  var written = List<(Int, Int)>()
  for at, number in numbers {
    if not number.is_year() { continue }
    written.push((number.value(), at + 1))
    end = numbers.get(at + 1) else continue
    if end.digits.size == 2 and end.gap[..] is "-" | "_" | "–" {
      written.push((end.first_year_from(number.value()) else continue, at + 2))
    }
  }

  written
}

fn latest_year(numbers: [Number]) -> Int? {
  var found = List<Int>()
  for (year, next) in years_written(numbers) {
    found.push(year)
    if date_at(numbers[next - 1..]) is some(date) and date.month > 3 { found.push(date.year + 1) }

    for at in next..numbers.size {
      is_day = at >= 2 and date_at(numbers[at - 2..]) is not none
      if numbers[at].digits.size == 2 and not is_day {
        found.push(numbers[at].first_year_from(year) else continue)
      }
    }

    // Short numbers that run on from it count too, even if they're single digits or a date's day.
    var last = year
    for at in next..numbers.size {
      (gap, size) = (numbers[at].gap, numbers[at].digits.size)
      if size > 2 or (size == 1 and gap.bytes.any(byte => byte.is_letter())) { break }
      later = numbers[at].first_year_from(last) else break
      is_range = size == 2 and numbers[at - 1].is_year() and gap.trim() is "-" | "–" | "_" | "to"
      if later != last + 1 and not is_range { break }
      last = later
      found.push(last)
    }
  }

  found.max()
}

// So that a failure says which name was drawn.
fn shown_with(name: Str, year: Int?) -> Text {
  if year is some(found) { "{name} counts as {found}" } else { "{name} has no year" }
}

test "a name counts as the latest year that its numbers stand for" (seed: u64) {
  var rng = random.new(seed)
  for _ in 0..200 {
    numbers = draw_name(edit rng)
    name = numbers.map(number => number.gap + number.digits).join("")
    counted = year_of(`*{year}*`, name)
    expect shown_with(name, counted) == shown_with(name, latest_year(numbers))
  }
}
