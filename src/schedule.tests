import ./helpers { date }

const sample = """
  # Periods
  keep 7 years after year end: \{client}/\{year}
  Keep 18 months after closing:\{client}/letters

  keep forever: \{client}/deeds: originals #1
  year end 5 April: O'Brien & Sons
  year end 29 february, closed 2019-06-30: Acme
  hold for enquiry 4471: Acme/2015
  """

test "reads periods, clients and holds" {
  schedule = Schedule.read(sample)
  expect schedule.rules.map(rule => (rule.line, rule.retention))
    == [(2, :after_year_end(84)), (3, :after_closing(18)), (5, :forever), (8, :hold)]
  expect schedule.rules[2].pattern == Pattern.read(`{client}/deeds: originals #1`)
  expect schedule.clients == Map.of_pairs([
    ("o'brien & sons", Client { year_end: YearEnd { month: 4, day: 5 }, closed: none }),
    ("acme", Client { year_end: YearEnd { month: 2, day: 29 }, closed: date("2019-06-30") }),
  ])
}

test "reads a file that was saved on Windows" {
  expect Schedule.read("\u{feff}" + sample.replace("\n", "\r\n")) == Schedule.read(sample)
}

fn problem_in(line: Str) -> Problem? {
  _ = Schedule.read("year end 31 March: Acme\nyear end 5 April: O'Brien\n{line}") catch mistake {
    expect mistake.line == 3
    return Problem.all.first_where(problem => problem.message == mistake.message)
  }

  none
}

test problem_in {
  `keep 1 year after closing: {client}`      => none
  `keep forever`                             => :unknown_line
  `kep forever: a`                           => :unknown_line
  "# old\rkeep forever: a"                   => :control_char
  "# old\u{2028}keep forever: a"             => :control_char
  `keep 7 years: {client}`                   => :bad_keep
  `keep 6,5 years after closing: {client}`   => :bad_keep
  `keep 6.5 years after closing: {client}`   => :bad_length
  `keep -1 years after closing: {client}`    => :bad_length
  `keep 7 weeks after closing: {client}`     => :bad_length
  `keep 10000 years after closing: {client}` => :bad_length
  `keep 9223372036854775807 years after closing: {client}` => :bad_length
  `keep 7 years after closing: letters`      => :needs_client
  `keep 7 years after year end: {year}`      => :needs_client
  `keep 7 years after year end: {client}`    => :needs_year
  `year end 03-31: Birch`                    => :bad_client
  `year end 31 Marhc: Birch`                 => :bad_year_end
  `year end 31st March: Birch`               => :bad_year_end
  `year end 31 April: Birch`                 => :bad_year_end
  `year end 1 May, closed 2019-02-29: Birch` => :bad_closing_date
  `year end 1 May: a/b`                      => :bad_client_name
  `year end 1 May:`                          => :bad_client_name
  `year end 1 May: ACME`                     => :repeated_client
  `year end 1 May: O’Brien`                  => :repeated_client
  `Ignore : Thumbs.db`                       => none
  `ignore Thumbs.db`                         => :unknown_line
  `ignore folders: old`                      => :unknown_line
}

test "a mistake in a path has its line" {
  expect Schedule.read("\nkeep forever: /a") fails Mistake { line: 2, .. }
}

test "each kind of period starts from its own date" {
  client = Client { year_end: YearEnd { month: 4, day: 5 }, closed: date("2019-06-30") }
  found = Progress { client, day: date("2018-01-01") }
  expect Retention.after_year_end(72).term(found) == :through(date("2024-04-05"))
  expect Retention.after_closing(72).term(found) == :through(date("2025-06-30"))
  expect Retention.after_closing(72).term(Progress { client: Client { ..client, closed: none } })
    == :until_closed
}
