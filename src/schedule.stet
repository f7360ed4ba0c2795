// The accountant's schedule: her retention periods, clients, holds and files to ignore. Each line
// says something before a colon, and names what it's about after it, so names and paths never need
// quotes.
import time { Date }
import ./ignore_names { NamePattern }
import ./names { name_key }
import ./patterns { Pattern, Progress }
import ./terms { Client, Months, Term, YearEnd }

// `clients` is keyed by `name_key`. `subjects` has one for each rule, client and name to ignore, in
// the order of their lines.
pub data Schedule {
  rules: List<Rule> = [],
  clients: Map<Text, Client> = Map(),
  ignores: List<Ignore> = [],
  subjects: List<Subject> = [],
}

// `text` is the line as she wrote it.
pub data Rule { line: Int, text: Text, pattern: Pattern, retention: Retention }

pub type Retention = after_year_end(Months) | after_closing(Months) | forever | hold

pub data Ignore { line: Int, name: NamePattern }

// The path or the name after a line's colon, as it's `written`.
pub data Subject { line: Int, written: Text, role: Role }

// What the line added: a position in `rules` or `ignores`, or a key of `clients`.
pub type Role = rule(Size) | ignore(Size) | client(Text)

pub data Mistake { line: Int, message: Text }

table Problem      | message: Str {
  unknown_line     | "expected a line that starts with keep, year end, hold or ignore, and has a colon"
  control_char     | "the line has a control character in it"
  bad_keep         | "expected keep forever, or as in keep 7 years after year end, or keep 18 months after closing"
  bad_length       | "expected a whole number of years or months, of at most 9999 years"
  needs_client     | "this period starts from a client's date, so its path needs \{client}"
  needs_year       | "this period starts at a year end, so its path needs \{year}"
  bad_client       | "expected as in year end 31 March, or year end 31 March, closed 2019-06-30"
  bad_year_end     | "expected a year end as a day and a month that exist, such as 5 April"
  bad_closing_date | "expected a closing date that exists, written as 2019-06-30"
  closed_too_early | "expected a closing date of 1900-01-01 or later"
  bad_client_name  | "expected the name of the client's folder, with no slash"
  repeated_client  | "this client is already listed"
}

pub fn Schedule.read(text: Str) -> Schedule {
  // No line is skipped. Each that isn't blank or a comment adds a rule, a client or a name to
  // ignore.
  claim if succeeds {
    result.rules.size + result.clients.size + result.ignores.size
      == text.trim_prefix("\u{feff}").lines().count(written => says_something(written.trim()))
  }

  // No period starts from a closing date that's too long ago to be meant.
  claim if succeeds {
    every _, client in result.clients { has_likely_dates(client) }
  }

  var schedule = Schedule {}
  lines = text.trim_prefix("\u{feff}").lines()
  for index, written in lines {
    line = index + 1
    schedule.add_line(line, written.trim()) catch e {
      message = match e {
        Problem(problem) => problem.message
        patterns.Problem(problem) => problem.message
        ignore_names.Problem(problem) => problem.message
      }

      fail Mistake { line, message }
    }
  }

  schedule
}

spec fn has_likely_dates(client: Client) -> Bool {
  if client.closed is some(closed) { closed >= Date { year: 1900, month: 1, day: 1 } }
}

spec fn says_something(line: [u8]) -> Bool { line.size > 0 and line[0] != '#' }

fn Schedule.add_line(edit self, line: Int, text: Str) {
  claim if succeeds {
    @rules.size + @clients.size + @ignores.size
      == old @rules.size + old @clients.size + old @ignores.size + Int(says_something(text))
  }

  // Comments are checked too, since after a lone CR one would swallow what looks like the next
  // line.
  if text.char_list().any(is_control) { fail Problem.control_char }
  if text.is_empty() or text.starts_with("#") { return }

  (head, some(rest)) = text.cut(':') else fail Problem.unknown_line
  written = rest.trim()
  plain_head = head.lower_ascii().replace(",", " ")
  words = plain_head.words().list()
  role = match words[..] {
    ["keep", ..] => @add_rule(line, text, read_retention(words[1..]), written)
    ["hold", ..] => @add_rule(line, text, :hold, written)
    ["year", "end", ..] => @add_client(written, read_client(words[2..]))
    ["ignore"] => @add_ignore(line, written)
    else => fail Problem.unknown_line
  }

  @subjects.push(Subject { line, written, role })
}

// The last three end a line in some editors.
fn is_control(char: Char) -> Bool {
  (char < ' ' and char != '\t') or char is '\u{85}' | '\u{2028}' | '\u{2029}'
}

fn Schedule.add_rule(edit self, line: Int, text: Str, retention: Retention, path: Str) -> Role {
  pattern = Pattern.read(path)
  if retention is :after_year_end(_) | :after_closing(_) and not pattern.has_client() {
    fail Problem.needs_client
  }

  if retention is :after_year_end(_) and not pattern.has_year() { fail Problem.needs_year }

  @rules.push(Rule { line, text, pattern, retention })
  :rule(@rules.size - 1)
}

fn Schedule.add_client(edit self, name: Str, client: Client) -> Role {
  key = name_key(name)
  if key.is_empty() or key.has('/') { fail Problem.bad_client_name }
  if @clients.has(key) { fail Problem.repeated_client }

  @clients[key] = client
  :client(key)
}

fn Schedule.add_ignore(edit self, line: Int, name: Str) -> Role {
  @ignores.push(Ignore { line, name: NamePattern.read(name) })
  :ignore(@ignores.size - 1)
}

fn read_retention(words: [Str]) -> Retention {
  match words {
    ["forever"] => :forever
    [count, unit, "after", "year", "end"] => :after_year_end(read_length(count, unit))
    [count, unit, "after", "closing"] => :after_closing(read_length(count, unit))
    else => fail Problem.bad_keep
  }
}

fn read_length(count: Str, unit: Str) -> Months {
  months_each = match unit {
    "year" | "years" => 12
    "month" | "months" => 1
    else => fail Problem.bad_length
  }

  number = Months.of(count.to_int() else fail Problem.bad_length) else fail Problem.bad_length
  Months.of(number * months_each) else fail Problem.bad_length
}

fn read_client(words: [Str]) -> Client {
  match words {
    [day, month] => Client { year_end: read_year_end(day, month), closed: none }
    [day, month, "closed", date] => {
      closed = Date.parse(date) else fail Problem.bad_closing_date
      if closed.year < 1900 { fail Problem.closed_too_early }
      Client { year_end: read_year_end(day, month), closed }
    }
    else => fail Problem.bad_client
  }
}

const leap_year = 2000

// The month is a word, since 05-04 is in April to some people and in May to others.
fn read_year_end(day: Str, month: Str) -> YearEnd {
  index = time.month_names.find_where(name => name.equals_no_case_ascii(month))
    else fail Problem.bad_year_end
  date = Date.of(leap_year, index + 1, day.to_int() else fail Problem.bad_year_end)
    else fail Problem.bad_year_end
  YearEnd { month: date.month, day: date.day }
}

// The term that this retention gives to a path in which its rule found this client and year.
pub fn Retention.term(self, found: Progress) -> Term {
  claim (result is :held) == (self is :hold)
  claim if self is :forever { result == :forever }

  // Each period has its whole length, from its own date.
  claim if self is :after_year_end(months)
      and found.client is some(client)
      and found.day is some(day) {
    result == terms.period(client.year_end.first_from(day), months)
  }

  claim if self is :after_closing(months)
      and found.client is some(client)
      and client.closed is some(closed) {
    result == terms.period(closed, months)
  }

  // A client who hasn't closed never loses what's kept until after closing.
  claim if self is :after_closing(_) and found.client is some(client) and client.closed is none {
    result == :until_closed
  }

  // No year's records are due before that year has ended, even if the client closed earlier.
  claim if self is :after_year_end(_) and found.client is some(client) and found.day is some(day) {
    result.binds_on(client.year_end.first_from(day))
  }

  match self {
    :after_year_end(months) => {
      client = found.client else panic("a year end's rule has a client in its path")
      day = found.day else panic("a year end's rule has a year in its path")
      terms.period(client.year_end.first_from(day), months)
    }
    :after_closing(months) => {
      client = found.client else panic("a closing's rule has a client in its path")
      if client.closed is some(closed) { terms.period(closed, months) } else { :until_closed }
    }
    :forever => :forever
    :hold => :held
  }
}
