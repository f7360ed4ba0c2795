// A slow model of the year that a name counts as for Acme, written from README.md and NOTES.md. A
// name is drawn as its numbers, each with the text that comes before it.
import random
import time
import ../years { year_of }

data Number { gap: Text, digits: Text }

const gaps = ["-", "-", "-", "_", ".", ".", "–", " ", " - ", " to ", "\u{a0}to\u{a0}", "-FY", " Q"]

fn draw_name(edit rng: random.Rng) -> List<Number> {
  year = rng.choice([1900, 1998, 2001, 2010, 2019, 2019, 2096]) else panic("there are choices")
  List.filled_by(rng.between(1, 7), at => {
    near = "{year + rng.below(5)}"
    digits: Text = match if at == 0 and rng.chance(0.7) { 0 } else { rng.below(12) } {
      0..=1 => near
      2..=3 => near.last_bytes(2)
      4..=6 => rng.below(14).zero_pad(2)
      7..=8 => "{28 + rng.below(5)}"
      9 => rng.below(100).zero_pad(2)
      10 => near.last_bytes(1)
      else => rng.below(100_000).zero_pad(5).last_bytes(3 + rng.below(3))
    }

    Number { gap: gaps[rng.below(gaps.size)], digits }
  })
}

fn Number.value(self) -> Int { @digits.to_int() else panic("it has only digits") }

fn Number.is_year(self) -> Bool { @digits.size == 4 and 1900 <= @value() <= 2099 }

fn Number.first_year_from(self, first: Int) -> Int? {
  for year in first..=2099 {
    if "{year}".ends_with(@digits) { return year }
  }

  none
}

// The date that these numbers start with.
fn date_at(numbers: [Number]) -> time.Date? {
  [year, month, day, ..] = numbers else return none
  if not year.is_year() { return none }
  if not [month, day].all(part => part.digits.size == 2 and part.gap[..] is "-" | "_" | ".") {
    return none
  }

  time.Date.of(year.value(), month.value(), day.value())
}

// Each year and each span, with the position of the number after it.
fn years_written(numbers: [Number]) -> List<(Int, Int)> {
  var written = List<(Int, Int)>()
  for at, number in numbers {
    if not number.is_year() { continue }
    written.push((number.value(), at + 1))
    end = numbers.get(at + 1) else continue
    if end.digits.size == 2 and end.gap[..] is "-" | "_" | "–" {
      written.push((end.first_year_from(number.value()) else continue, at + 2))
    }
  }

  written
}

fn latest_year(numbers: [Number]) -> Int? {
  var found = List<Int>()
  for (year, next) in years_written(numbers) {
    found.push(year)
    if date_at(numbers[next - 1..]) is some(date) and date.month > 3 { found.push(date.year + 1) }

    for at in next..numbers.size {
      is_day = at >= 2 and date_at(numbers[at - 2..]) is not none
      if numbers[at].digits.size == 2 and not is_day {
        found.push(numbers[at].first_year_from(year) else continue)
      }
    }

    // Short numbers that run on from it count too, even if they're single digits or a date's day.
    var last = year
    for at in next..numbers.size {
      (gap, size) = (numbers[at].gap, numbers[at].digits.size)
      if size > 2 or (size == 1 and gap.bytes.any(byte => byte.is_letter())) { break }
      later = numbers[at].first_year_from(last) else break
      is_range = size == 2 and numbers[at - 1].is_year() and gap.trim() is "-" | "–" | "_" | "to"
      if later != last + 1 and not is_range { break }
      last = later
      found.push(last)
    }
  }

  found.max()
}

// So that a failure says which name was drawn.
fn shown_with(name: Str, year: Int?) -> Text {
  if year is some(found) { "{name} counts as {found}" } else { "{name} has no year" }
}

test "a name counts as the latest year that its numbers stand for" (seed: u64) {
  var rng = random.new(seed)
  for _ in 0..200 {
    numbers = draw_name(edit rng)
    name = numbers.map(number => number.gap + number.digits).join("")
    counted = year_of(`*{year}*`, name)
    expect shown_with(name, counted) == shown_with(name, latest_year(numbers))
  }
}
