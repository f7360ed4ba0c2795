// The report's sections, in the order that they're printed, and --why.
import server/scenarios { CommandResult, run_command }
import ../helpers { seven_years }
import ../main { with_records }
import ./commands { refusal, section }
import ./fixtures { letters_rule, with_small_files }

test "a whole report has its sections in order" with scenarios {
  files = [
    "Acme/2010/a", "Acme/2011/a", "Acme/2011/deeds.pdf", "Acme/2012/a", "Acme/2020/a",
    "Acme/2022/a", "Acme/letters/a",
  ]
  lines = [
    seven_years,
    letters_rule,
    "keep forever: **/deeds.pdf",
    "year end 31 March: Acme",
    "hold for enquiry: Acme/2012",
  ]
  with_small_files(files, lines, () => {
    expect run_command("t s --on 2027-01-09") == CommandResult {
      stdout: """
        Records due for disposal on 2027-01-09

        Folders that are wholly due, largest first
          2 B  1 file  Acme/2010/

        Files that delay others
          Acme/2011/ has 1 file (2 B) due, but waits for:
            kept forever  line 3  Acme/2011/deeds.pdf

        Coming due next
          2027-04-01  2 B  1 file  Acme/2020/
          and 1 more folder, from 2029-04-01

        Holds
          line 5 (hold for enquiry: Acme/2012) covers:
            Acme/2012/

        All files
          2 B   1 file  due, in the folders listed above
          2 B   1 file  due, but in a folder that isn't
          4 B  2 files  within their periods
          2 B   1 file  kept while the client is open
          2 B   1 file  kept forever
          2 B   1 file  on hold

        """,
    }
  })
}

test "due folders are listed, largest first" with scenarios {
  with_records(
    ["Acme/2018/a", "Acme/2019/x/a", "Acme/2019/b", "Acme/2020/a", "Birch/2019/"],
    () => {
      expect section("Folders")
        == ["24 B  2 files  Acme/2019/", "11 B   1 file  Acme/2018/", " 0 B  0 files  Birch/"]
    },
  )
}

test "a folder whose period is over lists what delays it, and why" with scenarios {
  tree = [
    "Acme/2010/a",
    "Acme/2010/x/lease",
    "Acme/2010/payroll/a",
    "Acme/2010/payroll/b",
    "Acme/2011/a",
    "Acme/2011/b",
    "Acme/2011/letter",
    "Acme/2024/lease -> ../2010/x/lease",
    "Birch/2010/letter = Acme/2011/letter",
  ]
  with_records(tree, [`keep forever: {client}/{year}/payroll`, "hold: Birch"], () => {
    expect section("Files") == [
      "Acme/2011/ has 2 files (22 B) due, but waits for:",
      "  on hold  line 5  Acme/2011/letter  (linked from Birch/2010/letter)",
      "Acme/2010/ has 1 file (11 B) due, but waits for:",
      "  kept forever    line 4  Acme/2010/payroll/",
      "  due 2031-04-01  line 1  Acme/2010/x/lease  (linked from Acme/2024/lease)",
    ]
  })
}

test "a stray file delays a client's folder once no year does" with scenarios {
  with_records(["Acme/2010/a", "Acme/2024/a", "Acme/notes", "Birch/2010/a", "Birch/notes"], () => {
    expect section("Files")
      == ["Birch/ has 1 file (12 B) due, but waits for:", "  unclassified    Birch/notes"]
  })
}

test "a folder that a kept link only passes is a cause of delay" with scenarios {
  with_records(["Acme/2010/x/", "Acme/2024/a", "Acme/2024/l -> ../2010/x/../../2024/a"], () => {
    expect section("Files")[1]
      == "  due 2031-04-01  line 1  Acme/2010/x/  (linked from Acme/2024/l)"
  })
}

test "a link that keeps a whole old folder is shown" with scenarios {
  tree = ["Acme/2010/a", "Acme/2023/a", "Acme/2024/old -> ../2010", "Acme/2024/prior -> ../2023"]
  with_records(tree, () => {
    expect section("Files") == [
      "Acme/2010/ waits for:",
      "  due 2031-04-01  line 1  Acme/2010/  (linked from Acme/2024/old)",
    ]
  })
}

test "the calendar has each folder on the day that all of it is due" with scenarios {
  tree = ["Acme/2019/a", "Acme/2020/a", "Acme/2021/x/a", "Acme/2022/a", "Birch/2020/a", "Birch/b"]
  with_records(tree, () => {
    expect section("Coming") == [
      "2027-04-01  11 B  1 file  Acme/2020/",
      "2028-01-01  12 B  1 file  Birch/2020/",
      "and 2 more folders, from 2028-04-01",
    ]
    expect section("Coming", "--months 119988")[2..]
      == ["2028-04-01  13 B   1 file  Acme/2021/", "2029-04-01  46 B  4 files  Acme/"]
    expect section("Coming", "--months 0")
      == ["2027-04-01  11 B  1 file  Acme/2020/", "and 3 more folders, from 2028-01-01"]
  })
}

test "in the calendar, a period from a month's last day ends on one" with scenarios {
  files = ["Acme/2020/a", "Birch/2020/a", "Cole/2019/a", "Dale/2020/a"]
  lines = [
    `keep 6 months after year end: {client}/{year}`,
    "year end 29 February: Acme",
    "year end 30 April: Birch",
    "year end 30 August: Cole",
    "year end 30 June: Dale",
  ]
  with_small_files(files, lines, () => {
    expect run_command("t s --on 2020-01-01 --months 10") == CommandResult {
      stdout: """
        Records due for disposal on 2020-01-01

        Folders that are wholly due, largest first
          none

        Files that delay others
          none

        Coming due next
          2020-03-01  2 B  1 file  Cole/
          2020-09-01  2 B  1 file  Acme/
          2020-11-01  2 B  1 file  Birch/
          and 1 more folder, from 2021-01-01

        All files
          8 B  4 files  within their periods

        """,
    }
  })
}

test "a held folder is never in the calendar" with scenarios {
  with_records(["Acme/2020/a"], ["hold: Acme/2020/a"], () => {
    expect section("Coming") == ["none"]
  })
}

test "a period that ends with the calendar is never due" with scenarios {
  with_records(["Birch/2010/a"], [`keep 7989 years after year end: {client}/{year}`], () => {
    expect run_command("t s --on 9999-12-31 --why .").stdout.lines() == [
      "./ isn't due on 9999-12-31",
      "  kept through 9999-12-31  line 4  ./",
      "  kept through 9999-12-31  line 4  Birch/",
    ]
    expect section("Coming") == ["none"]
  })
}

test "holds are listed with what they cover, and what their links lead to" with scenarios {
  tree = ["Acme/2010/x/a", "Birch/2010/l -> ../../Acme/2010/x", "Birch/2011/a", "Birch/2012/a"]
  with_records(tree, ["hold for the enquiry: Birch/201?"], () => {
    expect section("Holds") == [
      "line 4 (hold for the enquiry: Birch/201?) covers:",
      "  Birch/2010/",
      "  Birch/2011/",
      "  Birch/2012/",
      "and through links:",
      "  on hold  line 4  Acme/2010/x/  (linked from Birch/2010/l)",
    ]
  })
}

test "every file is counted under one standing" with scenarios {
  tree = [
    "Acme/2010/a",
    "Acme/2011/a",
    "Acme/2011/deed",
    "Acme/2012/a",
    "Acme/2024/a",
    "Acme/2024/b = Acme/2024/a",
    "Acme/letters/a",
    "stray",
  ]
  rules = ["keep forever: **/deed", `keep 1 year after closing: {client}/letters`, "hold: */2012"]
  with_records(tree, rules, () => {
    expect section("All files") == [
      "11 B   1 file  due, in the folders listed above",
      "11 B   1 file  due, but in a folder that isn't",
      "11 B  2 files  within their periods",
      "14 B   1 file  kept while the client is open",
      "14 B   1 file  kept forever",
      "11 B   1 file  on hold",
      " 5 B   1 file  unreadable or unclassified, or linked from what is",
    ]
  })
}

test "what's unreadable or unclassified is listed, and the exit code is 1" with scenarios {
  tree = [
    "Acme/2010/a",
    "Acme/2010/a!",
    "Acme/2011/l -> gone",
    "Acme/notes",
    "Cole/2010/a",
    "Cole/b",
  ]
  with_records(tree, () => {
    expect section("Needs attention") == [
      "can't be opened: access is denied  Acme/2010/a",
      "a broken link                      Acme/2011/l",
      "unclassified                       Acme/notes",
      "unclassified                       Cole/",
    ]
    expect run_command("t s").exit_code == 1
    expect not run_command("t s").stdout.contains("Warning")
  })
}

test "an unclassified link is listed, though a path through it is kept" with scenarios {
  line = each("keep forever: **/deeds", "hold: **/deeds")
  with_records(["Acme/2010/deeds/a", "shortcut -> Acme"], [line], () => {
    expect section("Needs attention") == ["unclassified  shortcut"]
    expect run_command("t s").exit_code == 1
  })
}

test "a link to a broken link keeps its folder" with scenarios {
  with_records(["Acme/2010/l -> ../2011/l", "Acme/2011/l -> gone", "Acme/2012/a"], () => {
    expect section("Folders") == ["11 B  1 file  Acme/2012/"]
  })
}

test "--why explains one entry and what's in it" with scenarios {
  with_records(["Acme/2010/a", "Acme/2010/b", "Acme/2024/b = Acme/2010/b"], () => {
    expect run_command("t s --on 2027-01-08 --why Acme/2010/").stdout.lines() == [
      "Acme/2010/ isn't due on 2027-01-08",
      "  due 2031-04-01  line 1  Acme/2010/  (linked from Acme/2024/b)",
      "  due 2017-04-01  line 1  Acme/2010/a",
      "  due 2031-04-01  line 1  Acme/2010/b  (linked from Acme/2024/b)",
    ]
    expect run_command("t s --why Acme/2010/a").stdout.starts_with("Acme/2010/a is due")
    expect run_command("t s --why Acme/2011") == refusal("Acme/2011 isn't among the surveyed paths")
  })
}
