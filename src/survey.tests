import system { FakeDisk }
import ./classify { classify }
import ./disk
import ./helpers { date, make_tree, usual_schedule }
import ./schedule { Schedule }

with Fs, Disk, FileInfo, FileControl = FakeDisk.new()

// Surveys the folder t, by the usual schedule and these further lines.
fn survey_by(lines: [Str]) -> Survey {
  scanned = disk.read_tree("t")
  written = Schedule.read(usual_schedule(lines))
  found = classify(scanned, written)
  Survey.new(scanned, found.own, found.is_ignored)
}

fn due(lines: [Str] = [], on: Str = "2027-01-08") -> List<Text> {
  survey = survey_by(lines)
  survey.due_folders(date(on)).map(id => survey.tree.path(id))
}

test "each client's years are due by that client's year end" {
  make_tree(["Acme/2019/a", "Acme/2020/a", "Birch/2019/a", "Birch/2020/a"])
  expect due(on: "2026-03-31") == []
  expect due(on: "2026-04-01") == ["Acme/2019"]
  expect due(on: "2027-01-01") == ["Acme/2019", "Birch/2019"]
  expect due(on: "2028-01-01") == ["Acme", "Birch"]
}

test "the longest rule wins, whatever their order or depth" {
  make_tree(["Acme/2018/Payroll/a", "Acme/2018/vat/a", "Acme/2020/drafts/a"])
  longer = `keep 10 years after year end: {client}/{year}/payroll`
  shorter = `keep 1 year after year end: {client}/{year}/drafts`
  expect due([longer, shorter]) == ["Acme/2018/vat"]
  expect due([shorter, longer]) == ["Acme/2018/vat"]
}

test "every way of matching ** counts" {
  make_tree(["Acme/old/2012/a", "Acme/old/2012/amended/2024/a", "Acme/old/2012/vat/a"])
  expect due([`keep 7 years after year end: {client}/**/{year}`]) == ["Acme/old/2012/vat"]
}

test "a financial year that's spelled loosely isn't due a year early" {
  name = each("2019 - 20", "2019:20", "2019—20", "2019 to 20", "2018-9-20", "2017 to 20")
  make_tree(["Acme/{name}/a"])
  loose = `keep 7 years after year end: {client}/{year}*`
  expect due([loose], on: "2027-03-31") == []
  expect due([loose], on: "2027-04-01") == ["Acme"]
}

test "a period after closing never starts for an open client" {
  make_tree(["Acme/letters/a", "Birch/letters/a", "Birch/2024/a"])
  rule = `keep 6 years after closing: {client}/letters`
  expect due([rule], on: "2026-06-30") == []
  expect due([rule], on: "2026-07-01") == ["Birch/letters"]
  expect due([rule], on: "9999-12-31") == ["Birch"]
}

test "what's unclassified is never due, and nor is its folder" {
  make_tree(["Acme/2010/a", "Acme/.notes", "Birch/2010/", "Birch/misc/", "Cole/2010/a"])
  expect due() == ["Acme/2010", "Birch/2010"]
}

test "what's unreadable is never due, and nor is its folder" {
  make_tree(["Acme/2010/x/a", "Acme/2010/x/a!", "Acme/2010/y/a"])
  make_tree(["Acme/2011/x/a", "Acme/2011/x!", "Acme/2012/pipe|"])
  expect due() == ["Acme/2010/y"]
}

test "hard links keep each other, whichever is found first" {
  make_tree(["Acme/2010/a", "Acme/2011/a", "Acme/2024/a = Acme/2010/a"])
  make_tree(["Birch/2010/a = Acme/2010/a"])
  expect due(on: "2031-03-31") == ["Acme/2011"]
  expect due(on: "2031-04-01") == ["Acme", "Birch"]
}

test "a symbolic link keeps its document, and not the files beside it" {
  make_tree(["Acme/2010/x/a", "Acme/2010/y/a", "Acme/2024/a -> ../2010/x/a"])
  expect due() == ["Acme/2010/y"]
}

test "an old link to a document that's kept is due" {
  make_tree(["Acme/2010/a -> ../2024/a", "Acme/2024/a"])
  expect due() == ["Acme/2010"]
}

test "a link to a folder keeps all that's in it, and all that its links lead to" {
  make_tree(["Acme/2024/prior -> ../2012", "Acme/2012/x/prior -> ../../2011", "Acme/2012/y/a"])
  make_tree([
    "Acme/2011/next -> ../2012",
    "Acme/2011/a",
    "Acme/2010/a = Acme/2011/a",
    "Acme/2009/a",
  ])
  expect due() == ["Acme/2009"]
}

test "what a kept link passes through stays, but not the rest of it" {
  make_tree(["Acme/2024/a -> ../2013/../2012/hop/x/a", "Acme/2013/z/a", "Acme/2012/hop -> ../2011"])
  make_tree(["Acme/2011/x/a", "Acme/2011/y/a"])
  expect due() == ["Acme/2011/y", "Acme/2013/z"]
}

test "an outside folder keeps what its hard links name, and what its links pass" {
  make_tree(["Acme/2010/a", "Acme/2011/x/a", "Acme/2012/hop -> /here/other", "Acme/2013/a"])
  make_tree(["Acme/2024/bundle -> /here/out", "../out/twin = Acme/2010/a", "../other/a"])
  make_tree(["../out/x/past -> /here/t/Acme/2011/../2012/hop/a"])
  expect due() == ["Acme/2011/x", "Acme/2013"]
}

test "an outside folder's link to a folder above the tree keeps all of the tree" {
  make_tree(["Acme/2010/a", "Acme/2024/bundle -> /here/out", "../out/up -> .."])
  expect due(on: "2031-03-31") == [] and due(on: "2031-04-01") == ["Acme"]
}

test "a link keeps nothing by way of the outside folders above or beside its own" {
  make_tree(["Acme/2010/a", "Acme/2011/bundle -> /here/out", "Acme/2024/bundle -> /here/out/x"])
  make_tree(["../out/x/a", "../out/y/a -> /here/t/Acme/2010/a"])
  expect due(["keep forever: Acme/2011/bundle/y"]) == ["Acme/2010", "Acme/2011"]
}

test "a document isn't due while an unclassified place links to it" {
  make_tree(["Acme/2010/a", "Acme/2011/a", "Acme/2012/a"])
  make_tree(["misc/hard = Acme/2010/a", "misc/soft -> ../Acme/2011/a"])
  expect due() == ["Acme/2012"]
}

test "a broken link keeps its folder, and the one where its document should be" {
  make_tree(["Acme/2010/renamed", "Acme/2011/a -> ../2010/a", "Acme/2012/a"])
  expect due() == ["Acme/2012"]
}

test "a rule that matches a path through a link keeps the link and its folder" {
  make_tree(["Acme/2018/books -> ../2010", "Acme/2010/inner -> ../2009", "Acme/2009/payroll/a"])
  make_tree(["Acme/2009/cycle -> ../2010", "Acme/2008/payroll/a"])
  payroll = `keep 10 years after year end: {client}/{year}/**/payroll`
  expect due([payroll], on: "2028-03-31") == ["Acme/2008"]
  expect due([payroll], on: "2028-04-01") == ["Acme"]
}

test "a linked folder that a rule matches only in part is unclassified" {
  make_tree(["Birch -> Acme", "Acme/2010/a"])
  expect due() == []
}

test "a hold protects its documents wherever their links lead" {
  make_tree(["Acme/2009/a", "Acme/2010/x/a", "Acme/2011/a", "Acme/2012/a", "Acme/2013/a"])
  make_tree(["Birch/2010/hard = Acme/2009/a", "Birch/2010/folder -> ../../Acme/2010"])
  make_tree(["Acme/2010/x/onward -> /here/t/Acme/2011/a", "Birch/2011/a -> ../../Acme/2012/a"])
  expect due(["hold: birch/2010"], on: "9999-12-31") == ["Acme/2012", "Acme/2013", "Birch/2011"]
}

test "a hold may name a document by a path through a link" {
  make_tree(["Acme/2010/books -> ../2009", "Acme/2009/a", "Acme/2008/a"])
  expect due(["hold: Acme/2010/books/a"]) == ["Acme/2008"]
}

test "links to one folder each bring their own client and year to it" {
  make_tree(["Acme/2010/payroll/a", "Acme/2012/books -> ../2010", "Acme/2018/books -> ../2010"])
  make_tree(["Birch/2016/books -> ../../Acme/2010"])
  payroll = `keep 10 years after year end: {client}/{year}/books/payroll`
  expect due([payroll], on: "2026-12-31") == ["Acme/2012"]
  expect due([payroll], on: "2027-01-01") == ["Acme/2012", "Birch"]
}

test "a year below a link is taken with the client above it" {
  make_tree(["Acme/2010/2019/a", "Birch/2010/old -> ../../Acme/2010"])
  nested = `keep 7 years after year end: {client}/*/old/{year}`
  expect due([nested], on: "2026-12-31") == []
  expect due([nested], on: "2027-01-01") == ["Acme", "Birch"]
}

const thumbs = "ignore: thumbs.db"

test "an ignored file needs no rule, and doesn't classify its folder" {
  make_tree(["Thumbs.db", "Acme/Thumbs.db", "Acme/2010/Thumbs.db"])
  make_tree(["Birch/2010/a", "Birch/scans/Thumbs.db"])
  expect due() == ["Acme/2010", "Birch/2010"]
  expect due([thumbs]) == ["Acme", "Birch/2010"]
  expect due([thumbs, `keep 1 year after closing: {client}/scans/*`]) == ["Acme", "Birch/2010"]
}

test "no folder, symbolic link or pipe is ignored, and no file with a longer name" {
  other = each("Thumbs.db/a", "Thumbs.db/", "Thumbs.db -> 2010/a", "Thumbs.db|", "Thumbs.db.pdf")
  make_tree(["Acme/2010/a", "Acme/{other}", "Birch/2010/a"])
  expect due([thumbs]).has("Birch") and not due([thumbs]).has("Acme")
}

test "a hold or a longer period on an ignored file keeps its folder" {
  make_tree(["Acme/2010/Thumbs.db", "Acme/2011/a"])
  line = each(
    "hold: **/*.db",
    "keep forever: **/*.db",
    `keep 30 years after year end: {client}/{year}/*.db`,
  )
  expect due([thumbs, line]) == ["Acme/2011"]
}

test "an ignored file keeps its folder if it's unreadable, or if what's kept links to it" {
  cause = each(
    "Acme/2010/Thumbs.db!",
    "Acme/2024/l -> ../2010/Thumbs.db",
    "Acme/2024/l = Acme/2010/Thumbs.db",
  )
  make_tree(["Acme/2010/Thumbs.db", "Acme/2011/a", cause])
  expect due([thumbs]) == ["Acme/2011"]
}

test "a hold reaches a document through a hard link with an ignored name" {
  make_tree(["Acme/2010/a", "Acme/2011/a", "Birch/2010/Thumbs.db = Acme/2010/a"])
  expect due([thumbs, "hold: Birch"]) == ["Acme/2011"]
}
