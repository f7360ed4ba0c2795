// How ignored files show in the report, --why, the list and the check.
import io
import server/scenarios { CommandResult, run_command, write_file }
import ../helpers { in_tree, make_tree, seven_years }
import ../main { with_records, with_schedule }
import ./commands { approve, run_check, run_list, section, verdicts }
import ./fixtures { letters_rule, with_small_files, write_files }

const ignore_lines = ["ignore: .DS_Store", "ignore: thumbs.db", "ignore: ~$*", "ignore: .*_store"]

const clutter = "0123456789"

// Runs a scene in which Birch has closed and is wholly due. The files have these contents.
fn with_closed_client(files: [(Str, Str)], more_lines: [Str] = [], scene: fn()) {
  clients = ["year end 31 March: Acme", "year end 5 April, closed 2012-06-30: Birch"]
  lines = [seven_years, letters_rule][..] + clients + more_lines + ignore_lines
  with_schedule(lines.join("\n"), () => {
    for year in ["Acme/2010", "Acme/2023", "Birch/2009"] {
      write_files([("{year}/return.pdf", "return\n")])
    }

    write_files([("Birch/letters/terms.pdf", "terms\n")])
    write_files(files)
    scene()
  })
}

const closed_client_report = """
  Records due for disposal on 2024-06-01

  Folders that are wholly due, largest first
    13 B  2 files  Birch/
     7 B   1 file  Acme/2010/

  Files that delay others
    none

  Coming due next
    2030-04-01  14 B  2 files  Acme/

  All files
    20 B  3 files  due, in the folders listed above
     7 B   1 file  within their periods

  """

test "ignore lines that match nothing get no warning, and no row" with scenarios {
  with_closed_client([], () => {
    expect run_command("t s --on 2024-06-01") == CommandResult { stdout: closed_client_report }
  })
}

test "ignored files are counted only in the last row of all files" with scenarios {
  paths = [".DS_Store", "Birch/.DS_Store", "Acme/2010/Thumbs.db", "Acme/2023/~$draft.docx"]
  with_closed_client(paths.map(path => (path, clutter)), () => {
    expect run_command("t s --on 2024-06-01")
      == CommandResult { stdout: closed_client_report + "  40 B  4 files  ignored\n" }
  })
}

test "a held file is counted as ignored, and a document with an ignored name too is counted"
    with scenarios {
  tree = [
    "Acme/2010/Thumbs.db",
    "Acme/2010/a = Acme/2010/Thumbs.db",
    "Acme/2011/x/a",
    "Acme/2011/x/~$a",
    "Acme/2011/~$b",
  ]
  with_records(tree, ignore_lines[..] + ["hold: **/~$b"], () => {
    expect section("Folders") == ["19 B  1 file  Acme/2010/", "13 B  1 file  Acme/2011/x/"]
    expect section("Files")[0] == "Acme/2011/ has 1 file (13 B) due, but waits for:"
    expect section("All files")
      == ["32 B  2 files  due, in the folders listed above", "47 B  3 files  ignored"]
  })
}

test "a folder with only ignored files needs attention, as does one with an ignored name"
    with scenarios {
  files = [("Birch/~$old/ledger.pdf", "ledger\n"), ("Birch/scans/Thumbs.db", clutter)]
  with_closed_client(files, () => {
    expect run_command("t s --on 2024-06-01") == CommandResult {
      exit_code: 1,
      stdout: """
        Records due for disposal on 2024-06-01

        Folders that are wholly due, largest first
          7 B  1 file  Acme/2010/
          7 B  1 file  Birch/2009/
          6 B  1 file  Birch/letters/

        Files that delay others
          none

        Coming due next
          2030-04-01  14 B  2 files  Acme/

        All files
          20 B  3 files  due, in the folders listed above
           7 B   1 file  within their periods
           7 B   1 file  unreadable or unclassified, or linked from what is
          10 B   1 file  ignored

        Needs attention
          unclassified  Birch/scans/
          unclassified  Birch/~$old/

        """,
    }
  })
}

test "an ignored file needs attention only if it can't be opened" with scenarios {
  tree = ["Thumbs.db", "Acme/Thumbs.db", "Acme/2010/Thumbs.db", "Cole/Thumbs.db", "Cole/2010/a"]
  with_records(tree, ignore_lines, () => {
    expect section("Needs attention") == ["unclassified  Cole/"]
    make_tree(["Acme/Thumbs.db!"])
    expect section("Needs attention") == [
      "can't be opened: access is denied  Acme/Thumbs.db",
      "unclassified                       Cole/",
    ]
  })
}

test "an ignored file isn't delayed, and delays others only if it's kept" with scenarios {
  tree = ["Acme/notes", "Acme/Thumbs.db", "Birch/2010/a", "Birch/Thumbs.db", "Birch/notes"]
  with_records(tree[..] + ["Birch/~$deed"], ignore_lines[..] + ["hold: **/*deed"], () => {
    expect section("Files") == [
      "Birch/ has 1 file (12 B) due, but waits for:",
      "  unclassified          Birch/notes",
      "  on hold       line 8  Birch/~$deed",
    ]
  })
}

test "an ignored file's own period doesn't make a linked folder delayed" with scenarios {
  tree = ["Birch/misc/Thumbs.db", "Acme/l -> ../Birch/misc"]
  lines = ["keep forever: Acme/l", `keep 1 year after closing: {client}/misc/*`]
  with_records(tree, ignore_lines[..] + lines, () => { expect section("Files") == ["none"] })
}

test "an ignored file is due just when its folder is" with scenarios {
  tree = ["Thumbs.db", "Acme/Thumbs.db", "Acme/2024/a", "Birch/Thumbs.db", "Birch/2010/a"]
  (path, day, verdict) = each(
    ("Birch/Thumbs.db", "2017-12-31", "isn't due"),
    ("Birch/Thumbs.db", "2018-01-01", "is due"),
    ("Acme/Thumbs.db", "2018-01-01", "isn't due"),
    ("Thumbs.db", "2040-01-01", "isn't due"),
  )
  with_records(tree, ignore_lines, () => {
    expect run_command("t s --on {day} --why {path}").stdout.lines()[0]
      == "{path} {verdict} on {day}"
  })
}

test "--why gives the first line that ignores a file" with scenarios {
  with_closed_client([("Birch/.DS_Store", clutter)], () => {
    expect run_command("t s --on 2024-06-01 --why Birch") == CommandResult {
      stdout: """
        Birch/ is due on 2024-06-01
          due 2018-07-01  line 2  Birch/
          ignored         line 5  Birch/.DS_Store
          due 2016-04-06  line 1  Birch/2009/
          due 2018-07-01  line 2  Birch/letters/

        """,
    }

    expect run_command("t s --on 2024-06-01 --why Birch/.DS_Store").stdout.lines()
      == ["Birch/.DS_Store is due on 2024-06-01", "  ignored  line 5  Birch/.DS_Store"]
  })
}

test "--why gives a hold on an ignored file at its folder" with scenarios {
  with_records(["Acme/2010/~$a", "Acme/2010/~$b/"], ["ignore: ~$*", "hold: **/~$a"], () => {
    expect run_command("t s --on 2024-06-01 --why Acme/2010").stdout.lines() == [
      "Acme/2010/ isn't due on 2024-06-01",
      "  on hold         line 5  Acme/2010/",
      "  ignored         line 4  Acme/2010/~$a",
      "  due 2017-04-01  line 1  Acme/2010/~$b/",
    ]
  })
}

test "a keep line doesn't pass over an ignored file" with scenarios {
  files = ["Acme/2010/a", "Acme/2010/~$deed.docx"]
  lines = [seven_years, "year end 31 March: Acme", "ignore: ~$*", "keep forever: **/*.docx"]
  with_small_files(files, lines, () => {
    expect run_command("t s --on 2027-01-09 --why Acme/2010") == CommandResult {
      stdout: """
        Acme/2010/ isn't due on 2027-01-09
          kept forever    line 4  Acme/2010/
          due 2017-04-01  line 1  Acme/2010/a
          ignored         line 3  Acme/2010/~$deed.docx

        """,
    }
  })
}

test "--list neither counts an ignored file nor gives it a row" with scenarios {
  files = [("Acme/2011/return.pdf", "return\n"), ("Acme/2011/deeds.pdf", "deeds\n")]
  with_closed_client(files, ["keep forever: **/deeds.pdf"], () => {
    paths = [
      "Acme/.DS_Store",
      "Birch/.DS_Store",
      "Acme/2010/THUMBS.DB",
      "Acme/2011/Thumbs.db",
      "Acme/2011/scans/Thumbs.db",
    ]
    write_files(paths.map(path => (path, clutter)))
    expect run_list() == CommandResult {
      stdout: """
        path,due,rule,files,bytes
        ./Acme/2010/,2017-04-01,{seven_years},1,7
        ./Acme/2011/return.pdf,2018-04-01,{seven_years},1,7
        ./Acme/2011/scans/,2018-04-01,{seven_years},0,0
        ./Birch/,2018-07-01,{letters_rule},2,13

        """,
    }
  })
}

test "a new file changes its row, unless it's ignored" with scenarios {
  files = [("Acme/2011/return.pdf", "return\n"), ("Acme/2011/Thumbs.db.pdf", "scan\n")]
  with_closed_client(files, () => {
    paths = ["Acme/2010/Thumbs.db", "Birch/.DS_Store", "Birch/letters/~$terms.docx"]
    write_files(paths.map(path => (path, clutter)))
    write_file("list.csv", "path,files,bytes\n./Acme/2010/,1,7\n./Acme/2011/,1,7\n./Birch/,2,13\n")
    expect run_check()
      == verdicts(1, ["./Acme/2010/,clear,", "./Acme/2011/,changed,", "./Birch/,clear,"])
  })
}

test "a row isn't changed by an ignored file that takes its name, and isn't cleared"
    with scenarios {
  tree = ["Acme/2010/~$a -> ../2023", "Acme/2010/~$b/", "Acme/2010/deeds", "Acme/2023/a"]
  with_records(tree, ignore_lines[..] + ["keep forever: Acme/2010/deeds"], () => {
    approve()
    for name in ["~$a", "~$b"] {
      io.remove(in_tree("Acme/2010/{name}"))
      make_tree(["Acme/2010/{name}"])
    }

    if each(false, true) { io.remove("t/Acme/2010/deeds") }
    checked = run_check()
    expect checked.exit_code == 1
      and checked.stdout.lines()[1..]
        == ["./Acme/2010/~$a,not due,ignored", "./Acme/2010/~$b/,not due,ignored"]
  })
}

test "an ignored file's hard link needs a row only if its own folder could have gone"
    with scenarios {
  tree = ["Acme/2010/Thumbs.db", "Acme/2011/Thumbs.db = Acme/2010/Thumbs.db", "Acme/2023/a"]
  with_records(tree, ignore_lines, () => {
    make_tree(["{each("", "Acme/")}Thumbs.db = Acme/2010/Thumbs.db"])
    approve()
    expect run_check() == verdicts(0, ["./Acme/2010/,clear,", "./Acme/2011/,clear,"])
    approve(except: ["./Acme/2011/"])
    expect run_check() == verdicts(1, ["./Acme/2010/,needed,./Acme/2011/Thumbs.db"])
  })
}

test "a link that stays needs the row of an ignored file that it leads to" with scenarios {
  tree = ["Acme/2010/Thumbs.db", "Acme/2011/l -> ../2010/Thumbs.db", "Acme/2023/a"]
  with_records(tree, ignore_lines, () => {
    approve(except: ["./Acme/2011/"])
    expect run_check() == verdicts(1, ["./Acme/2010/,needed,./Acme/2011/l"])
  })
}
