import system { FakeDisk }
import ./classify { classify }
import ./disk
import ./helpers { date, make_tree }
import ./schedule { Schedule }

with Fs, Disk, FileInfo, FileControl = FakeDisk.new()

const usual_lines = [
  `keep 7 years after year end: {client}/{year}`,
  `year end 31 March: Acme`,
  `year end 31 December, closed 2020-06-30: Birch`,
]

// Surveys the folder t, by the usual schedule and these further lines.
fn survey_by(lines: [Str]) -> Survey {
  scanned = disk.read_tree("t")
  written = Schedule.read(usual_lines.join("\n") + "\n" + lines.join("\n"))
  Survey.new(scanned, classify(scanned, written).own)
}

fn due(lines: [Str] = [], on: Str = "2027-01-08") -> List<Text> {
  survey = survey_by(lines)
  survey.due_folders(date(on)).map(id => survey.tree.path(id))
}

test "each client's years are due by that client's year end" {
  make_tree(["Acme/2019/a", "Acme/2020/a", "Birch/2019/a", "Birch/2020/a"])
  expect due(on: "2026-03-31") == []
  expect due(on: "2026-04-01") == ["Acme/2019"]
  expect due(on: "2027-01-01") == ["Acme/2019", "Birch/2019"]
  expect due(on: "2028-01-01") == ["Acme", "Birch"]
}

test "the longest rule wins, whatever their order or depth" {
  make_tree(["Acme/2018/Payroll/a", "Acme/2018/vat/a", "Acme/2020/drafts/a"])
  longer = `keep 10 years after year end: {client}/{year}/payroll`
  shorter = `keep 1 year after year end: {client}/{year}/drafts`
  expect due([longer, shorter]) == ["Acme/2018/vat"]
  expect due([shorter, longer]) == ["Acme/2018/vat"]
}

test "every way of matching ** counts" {
  make_tree(["Acme/old/2012/a", "Acme/old/2012/amended/2024/a", "Acme/old/2012/vat/a"])
  expect due([`keep 7 years after year end: {client}/**/{year}`]) == ["Acme/old/2012/vat"]
}

test "a period after closing never starts for an open client" {
  make_tree(["Acme/letters/a", "Birch/letters/a", "Birch/2024/a"])
  rule = `keep 6 years after closing: {client}/letters`
  expect due([rule], on: "2026-06-30") == []
  expect due([rule], on: "2026-07-01") == ["Birch/letters"]
  expect due([rule], on: "9999-12-31") == ["Birch"]
}

test "what's unclassified is never due, and nor is its folder" {
  make_tree(["Acme/2010/a", "Acme/.notes", "Birch/2010/", "Birch/misc/", "Cole/2010/a"])
  expect due() == ["Acme/2010", "Birch/2010"]
}

test "what's unreadable is never due, and nor is its folder" {
  make_tree(["Acme/2010/x/a", "Acme/2010/x/a!", "Acme/2010/y/a"])
  make_tree(["Acme/2011/x/a", "Acme/2011/x!", "Acme/2012/pipe|"])
  expect due() == ["Acme/2010/y"]
}
