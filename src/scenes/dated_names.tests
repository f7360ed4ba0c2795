// The financial year that a name with a range or a date in it is kept with.
import random
import time
import server/scenarios { CommandResult, run_command, write_file }
import ../helpers { date, make_tree }
import ../main { with_schedule }
import ./commands { run_check, run_list, verdicts }
import ./fixtures { list_of, with_loose_years, with_small_files }

test "a range counts as its last year, however it's written" with scenarios {
  rows = [
    ("Acme/06.04.2019-05.04.20/", "2027-04-01"),
    ("Acme/2015 thru 22/", "2029-04-01"),
    ("Acme/2015-16 to 21-22/", "2029-04-01"),
    ("Acme/2015\u{a0}to\u{a0}22/", "2029-04-01"),
    ("Acme/2018 P60/", "2067-04-01"),
    ("Acme/2018 Q4/", "2025-04-01"),
    ("Acme/2018 SA100/", "2025-04-01"),
    ("Acme/2018-03/", "2025-04-01"),
    ("Acme/2019 Q2-20/", "2027-04-01"),
    ("Acme/31 March 2018/", "2025-04-01"),
    ("Acme/6 Apr 2019 to 5 Apr 20/", "2027-04-01"),
    ("Acme/FY2015-FY22/", "2029-04-01"),
  ]
  files = rows.map(((folder, _)) => "{folder}a")
  with_loose_years(files.map(path => path[..]), () => {
    for day in ["2026-06-01", "2029-04-01"] {
      expect run_list(day)
        == CommandResult { stdout: list_of(rows.filter(((_, due)) => due <= day)) }
    }
  })
}

test "a dated name is kept with the financial year that its date is in" with scenarios {
  files = [
    "Acme/2010-11-12/a",
    "Acme/2019-02-30/a",
    "Acme/2019-03-31/a",
    "Acme/2019-04-01 invoice.pdf",
    "Acme/2019.11.25 invoice.pdf",
    "Acme/bank 2019_11_05.pdf",
    "Acme/Nov 2019/a",
    "Birch/2019-11-25 invoice.pdf",
    "Birch/2024/a",
  ]
  with_loose_years(files, ["year end 31 December: Birch"], () => {
    expect run_list("2027-04-01") == CommandResult {
      stdout: list_of([
        ("Acme/2010-11-12/", "2019-04-01"),
        ("Acme/2019-03-31/", "2026-04-01"),
        ("Acme/2019-04-01 invoice.pdf", "2027-04-01"),
        ("Acme/2019.11.25 invoice.pdf", "2027-04-01"),
        ("Acme/Nov 2019/", "2026-04-01"),
        ("Acme/bank 2019_11_05.pdf", "2027-04-01"),
        ("Birch/2019-11-25 invoice.pdf", "2027-01-01"),
      ]),
    }
  })
}

test "a range or a dated name that was listed too early isn't cleared" with scenarios {
  files = [
    "Acme/2015-16 to 21-22/a",
    "Acme/2018 P60.pdf",
    "Acme/2019-02-05 invoice.pdf",
    "Acme/2019-11-05 invoice.pdf",
  ]
  with_loose_years(files, () => {
    rows = files.map(path => "./{path.trim_suffix("a")},1,2\n")
    write_file("list.csv", "path,files,bytes\n" + rows.join(""))
    expect run_check(day: "2026-06-01") == verdicts(1, [
      "./Acme/2015-16 to 21-22/,not due,due 2029-04-01",
      "./Acme/2018 P60.pdf,not due,due 2067-04-01",
      "./Acme/2019-02-05 invoice.pdf,clear,",
      "./Acme/2019-11-05 invoice.pdf,not due,due 2027-04-01",
    ])
  })
}

// From 2014 on, a month's two digits stand for no later year.
test "a dated name's period starts at the first year end on or after its date" with scenarios {
  var rng = random.new(u64(each(0..100)))
  dated = date("2014-01-01").plus_days(rng.below(86 * 365)) else panic("a date before 2100")

  // Half of the year ends are within a day of the date. This finds the first one a day at a time.
  shift = if rng.chance(0.5) { rng.below(3) - 1 } else { rng.below(365) }
  year_end = dated.plus_days(shift) else panic("a near date")
  var ended = dated
  while ended.month != year_end.month or ended != ended.with_day(year_end.day) {
    ended = ended.plus_days(1) else panic("a near date")
  }

  mark = ["-", "_", "."][rng.below(3)]
  name = "bank " + "{dated}".replace("-", mark) + ".pdf"
  (pattern, path) = each((`{client}/*{year}*`, "Cole/{name}"), (`*{year}*/{client}`, "{name}/Cole"))
  client = "year end {year_end.day} {time.month_names[year_end.month - 1]}: Cole"
  with_schedule("keep 0 years after year end: {pattern}\n{client}", () => {
    make_tree([path])
    expect run_list("2200-01-01").stdout.lines()[1].split(',').get(1)
      == "{ended.plus_days(1) else panic("a near date")}"
  })
}

test "a date's marks may differ, and short numbers after a year or a span count" with scenarios {
  rows = [
    ("Acme/04.2019-03.20/", "2026-04-01"),
    ("Acme/05.11.2019/", "2026-04-01"),
    ("Acme/1990-99 to 95/", "2102-04-01"),
    ("Acme/2005.09.30/", "2016-04-01"),
    ("Acme/2015 to 18-9/", "2026-04-01"),
    ("Acme/2018-9/", "2026-04-01"),
  ]
  files = rows.map(((folder, _)) => "{folder}a") + ["Acme/deeds/a"]
  with_loose_years(files.map(path => path[..]), [`keep forever: {client}/deeds`], () => {
    expect run_list("2110-01-01") == CommandResult { stdout: list_of(rows) }
  })
}

test "a date above the clients' folders goes by each client's year end" with scenarios {
  files = ["2019-11-05/Acme/a", "2019-11-05/Birch/a"]
  lines = [
    `keep 7 years after year end: *{year}*/{client}`,
    "year end 31 March: Acme",
    "year end 31 December: Birch",
  ]
  with_small_files(files, lines, () => {
    expect run_command("t s --on 2027-01-09 --why 2019-11-05") == CommandResult {
      stdout: """
        2019-11-05/ isn't due on 2027-01-09
          due 2027-04-01  line 1  2019-11-05/
          due 2027-04-01  line 1  2019-11-05/Acme/
          due 2027-01-01  line 1  2019-11-05/Birch/

        """,
    }
  })
}
