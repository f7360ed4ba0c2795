// How --check reads a list and judges each row by itself, and what --paths prints.
import server/scenarios { CommandResult, run_command, write_file }
import ../helpers { seven_years }
import ../main { with_records }
import ./commands { attention_warning, list_header, refusal, run_check, run_list, verdicts }
import ./fixtures { letters_rule, with_small_files, write_files }

test "--check judges each row of a list that has been through a spreadsheet" with scenarios {
  with_records([], ["hold for enquiry: Acme/2011/lease.pdf"], () => {
    write_files([
      ("Acme/2010/return.pdf", "return\n"),
      ("Acme/2011/return.pdf", "return\n"),
      ("Acme/2011/lease.pdf", "lease\n"),
      ("Acme/2012/return.pdf", "return\n"),
      ("Acme/2012/new.pdf", ""),
      ("Acme/2013/return.pdf", "amended\n"),
      ("Acme/2014/bank/march.pdf", "return\n"),
      ("Acme/2017/return.pdf", "return\n"),
      ("Acme/2018/return.pdf", "return\n"),
    ])
    lines = [
      "\u{feff}bytes,approved by,path,due,files",
      "7,partner,./Acme/2018/,01/04/2025,1",
      `"7","partner,`,
      `by letter","./Acme/2010/",01/04/2017,"1"`,
      ",,,,",
      "7,,./Acme/2009/,,1",
      "7,,./Acme/2011/,,1",
      "7,,./Acme/2012/,,1",
      "7,,./Acme/2013/,,1",
      "7,,./Acme/2014/bank,,1",
      "7,,./acme/2017/,,1",
    ]
    write_file("list.csv", lines.join("\r\n") + "\r\n")
    scenarios.main_host().edit_disk(disk => { disk.ignores_case = each(false, true) })
    expect run_check() == verdicts(1, [
      "./Acme/2018/,not due,due 2025-04-01",
      "./Acme/2010/,clear,",
      "./Acme/2009/,gone,",
      "./Acme/2011/,not due,on hold",
      "./Acme/2012/,changed,",
      "./Acme/2013/,changed,",
      "./Acme/2014/bank,changed,",
      "./acme/2017/,gone,",
    ])
  })
}

test "a check exits with 0 if each row is clear or gone, whatever needs attention" with scenarios {
  with_records(["stray.txt", "Acme/2011/lease.pdf", "Acme/2012/return.pdf"], () => {
    write_files([("Acme/2010/return.pdf", "return\n"), ("Acme/2011/return.pdf", "return\n")])
    write_file(
      "list.csv",
      """
        path,due,rule,files,bytes
        ./Acme/2009/,2016-04-01,{seven_years},1,7
        ./Acme/2010/,2017-04-01,{seven_years},1,7
        ./Acme/2011/return.pdf,2018-04-01,{seven_years},1,7

        """,
    )
    rows = ["./Acme/2009/,gone,", "./Acme/2010/,clear,", "./Acme/2011/return.pdf,clear,"]
    expect run_check() == CommandResult { ..verdicts(0, rows), stderr: attention_warning(1) }

    write_file("list.csv", list_header)
    expect run_check() == CommandResult { ..verdicts(0, []), stderr: attention_warning(1) }
  })
}

test "no link is followed to find a row, and a link isn't the folder that it was" with scenarios {
  tree = ["Acme/2009/a", "Acme/2010 -> 2009", "Acme/2011 -> 2009", "Acme/2012/a"]
  with_records(tree, () => {
    write_file(
      "list.csv",
      "path,files,bytes\n./Acme/2010/a,1,11\n./Acme/2011/,1,0\n./Acme/2012/a/b,1,11",
    )
    expect run_check()
      == verdicts(1, ["./Acme/2010/a,gone,", "./Acme/2011/,changed,", "./Acme/2012/a/b,gone,"])
  })
}

test "a list may be made for a later day, but not checked for one" with scenarios {
  with_records(["Acme/2010/a"], () => {
    write_file("list.csv", run_list("2999-01-01").stdout)
    too_late = refusal("a list can't be checked for a day later than today")
    expect run_check(day: "2999-01-01") == too_late and run_check(day: "2027-03-02") == too_late
    expect run_command("TZ=AAA10 t s --on 2027-03-01 --check list.csv") == too_late
    expect run_check(day: "2027-03-01") == verdicts(0, ["./Acme/,clear,"])
    expect run_command("t s --check list.csv") == verdicts(0, ["./Acme/,clear,"])
  })
}

test "a list with a mistake is refused, by its file and line" with scenarios {
  with_records(["Acme/2010/return.pdf", "Acme/2011/return.pdf"], () => {
    expect run_check() == refusal(`"list.csv": no such file or folder`)
    rows = ["./Acme/2010/return.pdf,1,7", "./Acme/2011/,1,7", "./Acme/2010/,1,7"]
    write_file("list.csv", "path,files,bytes\n" + rows.join("\n"))
    expect run_check()
      == refusal("list.csv:4: this path and line 2's are the same, or one is in the other")
  })
}

test "--paths prints just the clear rows, by their real names" with scenarios {
  with_records(["Acme/2011/lease.pdf"], ["hold: Acme/2012"], () => {
    for name in ["2010/return.pdf", "2011/a\tb.pdf", "2012/return.pdf"] {
      write_files([("Acme/{name}", "return\n")])
    }

    rows = [`"""./Acme/2011/a\x09b.pdf"""`, "./Acme/2012/", "./Acme/2009/", "./Acme/2010/"]
    write_file("list.csv", "path,files,bytes\n" + rows.map(row => "{row},1,7\n").join(""))
    folder = each("t", "t/", "./t", "/here/t")
    expect run_command("{folder} s --on 2024-06-01 --check list.csv --paths")
      == CommandResult { exit_code: 1, stdout: "{folder}/Acme/2011/a\tb.pdf\0{folder}/Acme/2010\0" }
  })
}

test "a row that isn't due says why" with scenarios {
  files = [
    "Acme/2010/a", "Acme/2011/a", "Acme/2011/deeds.pdf", "Acme/2012/a", "Acme/2020/a",
    "Acme/2022/a", "Acme/letters/a", "Acme/notes", "Acme/2010/Thumbs.db",
  ]
  lines = [
    seven_years,
    letters_rule,
    "keep forever: **/deeds.pdf",
    "year end 31 March: Acme",
    "hold for enquiry: Acme/2012",
    "ignore: Thumbs.db",
  ]
  with_small_files(files, lines, () => {
    expected = [
      "./Acme/letters/,not due,client is open",
      "./Acme/2011/deeds.pdf,not due,kept forever",
      "./Acme/notes,not due,unclassified",
      "./Acme/2010/Thumbs.db,not due,ignored",
      "./Acme/2010/a,clear,",
    ]
    rows = expected.map(row => "{row.cut(',').0},1,2\n")
    write_file("list.csv", "path,files,bytes\n" + rows.join(""))
    expect run_check(day: "2026-06-01")
      == CommandResult { ..verdicts(1, expected), stderr: attention_warning(1) }
  })
}
