import ./terms { YearEnd }

const acme = Client { year_end: YearEnd { month: 3, day: 31 }, closed: none }

// Matches a pattern's first step.
fn first_step(pattern: Str, name: Str) -> Progress? {
  clients = Map.of_pairs([(unicode.name_key("Café Acme"), acme)])
  Pattern.read(pattern).advance(Progress {}, unicode.name_key(name), clients)
}

fn year_of(pattern: Str, name: Str) -> Int? { try (try first_step(pattern, name)).year }

test year_of {
  `{year}`, "2018"               => 2018
  `{year}`, "2018-19"            => 2019
  `{year}`, "2018_2019"          => 2019
  `{year}`, "2018–19"            => 2019
  `{year}`, "1999-00"            => 2000
  `{year}`, "2019-2018"          => 2019
  `{year}`, "2018-06"            => none
  `{year}`, "2018 old"           => none
  `{year}`, "1234"               => none
  `{year}`, "9999"               => none
  `FY{year}`, "fy2018"           => 2018
  `{year}*`, "2018-19 final"     => 2019
  `{year}*`, "2015 to 2018"      => 2018
  `{year}`, "2018 - 19"          => none
  `{year}*`, "2018-9"            => 2019
  `{year}*`, "2015 - 18"         => 2018
  `{year}*`, "2018 March 31"     => 2018
  `{year}*`, "2018-03-31"        => 2018
  `{year}*`, "2005-06-30"        => 2006
  `{year}*`, "2018-3-31"         => 2018
  `{year}*`, "2010 Q1"           => 2010
  `{year}*`, "2018 no 190"       => 2018
  `{year}*`, "2099 - 00"         => 2099
  `{year}*`, "20181"             => none
  `*{year}.pdf`, "no 12018.pdf"  => none
  `*{year}.pdf`, "2021 2018.pdf" => 2021
}

test "names match whatever their capitals, and however an accent is stored" {
  expect first_step("Payroll*", "PAYROLL runs") is not none
  expect first_step("Payroll*", "old payroll") is none
  expect first_step(`{client}`, "CAFE\u{301} ACME") == Progress { matched: 1, client: acme }
  expect first_step(`{client}`, "Cafe Acme") is none
}

test "** lets the next step pass over names, and adds nothing at the end" {
  pattern = Pattern.read("a/**/b")
  expect not pattern.can_skip(Progress {}) and pattern.can_skip(Progress { matched: 1 })
  expect Pattern.read("a/**") == Pattern.read("a/")
  expect Pattern.read("**") == Pattern.read("*")
}

test "a pattern that can't mean what it says is refused" {
  expect Pattern.read(each("", "/a", "a//b", "./a", "a/../b")) fails Problem.not_relative
  expect Pattern.read(`{clinet}`) fails Problem.unknown_braces
  expect Pattern.read(`old {client}`) fails Problem.client_not_alone
  expect Pattern.read(`{year}/{year}`) fails Problem.repeated
  expect Pattern.read(`{year}-{year}`) fails Problem.repeated
  expect Pattern.read(`{client}/{client}`) fails Problem.repeated
}

// A slow model of README.md's table: only * and ? are special.
fn fits(step: [Char], name: [Char]) -> Bool {
  first = step.first() else return name.is_empty()
  if first == '*' {
    return fits(step[1..], name) or (not name.is_empty() and fits(step, name[1..]))
  }

  not name.is_empty() and (first == '?' or first == name[0]) and fits(step[1..], name[1..])
}

test "every mark but * and ? stands for itself, beside a year too" {
  marks = List.filled_by(94, at => Char(u8(33 + at))) + ['é', '–', '’']
  mark = marks[each(0..97)]
  if mark is '/' | '{' | '}' | '0'..='9' | 'A'..='Z' { return }

  for step in [
    "x{mark}",
    "{mark}x",
    "x{mark}x",
    "x{mark}*",
    "*{mark}x",
    "{mark}?",
    "x{mark}{mark}",
  ] {
    for name in ["x", "xx", "x*", "?", "x{mark}", "{mark}x", "x{mark}x", "x{mark}{mark}"] {
      expected = fits(step.char_list(), name.char_list())
      expect (first_step(step, name) is not none) == expected
      expect (first_step("\{year}{step}", "2018{name}") is not none) == expected
      expect (first_step("{step}\{year}", "{name}2018") is not none) == expected
    }
  }
}

type FirstYear = Int where 1900 <= it < 2097

test "a year and the next count as the next, whatever joins them" (first: FirstYear, text: Text) {
  joiner = text.char_list().filter(char => char is not '0'..='9').map(char => "{char}").join("")
  if joiner.is_empty() { return }

  second = "{first + 1}"
  third = "{first + 2}"
  for size in [2, 4] {
    span = "{first}{joiner}{second.last_bytes(size)}"
    expect year_of(`*{year}*`, span) == first + 1
    expect year_of(`*{year}*`, "FY{span} final") == first + 1
    expect year_of(`*{year}*`, "{span}{joiner}{third.last_bytes(size)}") == first + 2
  }
}

fn name_matches(pattern: Str, name: Str) -> Bool {
  NamePattern.read(pattern).matches(untrimmed_key(name))
}

test name_matches {
  "thumbs.db", "THUMBS.DB"       => true
  "Thumbs.db", "Thumbs.db.pdf"   => false
  "Thumbs.db", "old Thumbs.db"   => false
  "Thumbs.db", "Thumbs.db "      => false
  "Thumbs.db\u{a0}", "Thumbs.db" => true
  "~$*", "~$draft.docx"          => true
  "~$*", "~$"                    => true
  "~$*", " ~$draft.docx"         => false
  "*.tmp", ".tmp"                => true
  "**.tmp", "a.tmp"              => true
  "?.tmp", ".tmp"                => false
  "Icon?", "Icon\r"              => true
  "Icon?", "Icon"                => false
  "caf?", "CAFE\u{301}"          => true
  "[ab]}", "[AB]}"               => true
  "[ab]", "a"                    => false
  `a\*`, `a\b`                   => true
  `a\`, `a\`                     => true
  `a\*`, "a*"                    => false
}
