import ./terms { YearEnd }

const acme = Client { year_end: YearEnd { month: 3, day: 31 }, closed: none }

// Matches a pattern's first step.
fn first_step(pattern: Str, name: Str) -> Progress? {
  clients = Map.of_pairs([(name_key("Café Acme"), acme)])
  Pattern.read(pattern).advance(Progress {}, name_key(name), clients)
}

test "names match whatever their capitals, and however an accent is stored" {
  expect first_step("Payroll*", "PAYROLL runs") is not none
  expect first_step("Payroll*", "old payroll") is none
  expect first_step(`{client}`, "CAFE\u{301} ACME") == Progress { matched: 1, client: acme }
  expect first_step(`{client}`, "Cafe Acme") is none
}

test "** lets the next step pass over names, and adds nothing at the end" {
  pattern = Pattern.read("a/**/b")
  expect not pattern.can_skip(Progress {}) and pattern.can_skip(Progress { matched: 1 })
  expect Pattern.read("a/**") == Pattern.read("a/")
  expect Pattern.read("**") == Pattern.read("*")
}

test "a path that has ** passes over folders there, or else is refused" {
  before = each("", " ", "*", "?", "a", `{year}`, `{client}`)
  after = each("", " ", "*", "?", ".pdf", `{year}`, `{client}`)
  is_alone = before.is_blank() and after.is_blank()
  pattern = Pattern.read("a/{before}**{after}/b") catch problem {
    expect not is_alone and problem.message.contains("**/*.pdf")
    return
  }

  expect pattern.can_skip(Progress { matched: 1 })
}

test "a pattern that can't mean what it says is refused" {
  expect Pattern.read(each("", "/a", "a//b", "./a", "a/../b")) fails Problem.not_relative
  expect Pattern.read(`{clinet}`) fails Problem.unknown_braces
  expect Pattern.read(`old {client}`) fails Problem.client_not_alone
  expect Pattern.read(`{year}/{year}`) fails Problem.repeated
  expect Pattern.read(`{year}-{year}`) fails Problem.repeated
  expect Pattern.read(`{client}/{client}`) fails Problem.repeated
}

// A slow model of README.md's table: only * and ? are special.
fn fits(step: [Char], name: [Char]) -> Bool {
  first = step.first() else return name.is_empty()
  if first == '*' {
    return fits(step[1..], name) or (not name.is_empty() and fits(step, name[1..]))
  }

  not name.is_empty() and (first == '?' or first == name[0]) and fits(step[1..], name[1..])
}

test "every mark but * and ? stands for itself, beside a year too" {
  marks = List.filled_by(94, at => Char(u8(33 + at))) + ['é', '–', '’']
  mark = marks[each(0..97)]
  if mark is '/' | '{' | '}' | '0'..='9' | 'A'..='Z' { return }

  for step in [
    "x{mark}",
    "{mark}x",
    "x{mark}x",
    "x{mark}*",
    "*{mark}x",
    "{mark}?",
    "x{mark}{mark}",
  ] {
    if step.contains("**") {
      expect Pattern.read(step) fails Problem.stars_not_alone
      continue
    }

    for name in ["x", "xx", "x*", "?", "x{mark}", "{mark}x", "x{mark}x", "x{mark}{mark}"] {
      expected = fits(step.char_list(), name.char_list())
      expect (first_step(step, name) is not none) == expected
      expect (first_step("\{year}{step}", "2018{name}") is not none) == expected
      expect (first_step("{step}\{year}", "{name}2018") is not none) == expected
    }
  }
}
