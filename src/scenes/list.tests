// What --list prints.
import server/scenarios { CommandResult }
import ../helpers { seven_years }
import ../main { with_records }
import ./commands { attention_warning, list_header, listed_paths, run_list }
import ./fixtures { write_files }

test "--list has the due folders, and the due files outside them" with scenarios {
  payroll = `keep 10 years after year end: {client}/{year}/payroll*`
  lines = [payroll, "year end 5 April: Smith, Jones", "hold: Acme/2011/lease.pdf"]
  with_records([], lines, () => {
    write_files([
      ("Acme/2010/return.pdf", "return\n"),
      ("Acme/2010/lease.pdf", "lease\n"),
      ("Acme/2011/return.pdf", "return\n"),
      ("Acme/2011/lease.pdf", "lease\n"),
      ("Acme/2012/payroll/p60.pdf", "p60\n"),
      ("Acme/2012/return.pdf", "return\n"),
      ("Acme/2016/payroll/p60.pdf", "p60\n"),
      ("Acme/2016/return.pdf", "return\n"),
      ("Acme/2016/VAT/q1.pdf", "q1\n"),
      ("Acme/2023/return.pdf", "return\n"),
      ("Acme/notes.txt", "notes\n"),
      ("Smith, Jones/2009/return.pdf", "return\n"),
    ])
    expect run_list() == CommandResult {
      exit_code: 1,
      stdout: """
        path,due,rule,files,bytes
        ./Acme/2010/,2017-04-01,{seven_years},2,13
        ./Acme/2011/return.pdf,2018-04-01,{seven_years},1,7
        ./Acme/2012/,2022-04-01,{payroll},2,11
        ./Acme/2016/VAT/,2023-04-01,{seven_years},1,3
        ./Acme/2016/return.pdf,2023-04-01,{seven_years},1,7
        "./Smith, Jones/",2016-04-06,{seven_years},1,7

        """,
      stderr: attention_warning(1),
    }
  })
}

test "a listed path is no formula, and keeps the report's quotes" with scenarios {
  with_records([], ["keep forever: **/deeds", "year end 31 March: =Sum"], () => {
    names = [
      "2023/return.pdf",
      "2023/deeds",
      "2024/deeds",
      "2024/a\tb.pdf",
      `2024/the "final" one.pdf`,
    ]
    for name in names { write_files([("=Sum/{name}", "return\n")]) }
    expect run_list("2031-04-01") == CommandResult {
      stdout: list_header
        + "./=Sum/2023/return.pdf,2030-04-01,{seven_years},1,7\n"
        + `"""./=Sum/2024/a\x09b.pdf"""`
        + ",2031-04-01,{seven_years},1,7\n"
        + `"./=Sum/2024/the ""final"" one.pdf"`
        + ",2031-04-01,{seven_years},1,7\n",
    }
  })
}

test "the list is sorted name by name, and has due links" with scenarios {
  tree = ["Acme/2010/a", "Acme/2010/l -> a", "Acme 2/2010/a", "Acme/2011/"]
  with_records(tree, ["year end 31 March: Acme 2", "hold: Acme/2010/a"], () => {
    expect listed_paths() == ["./Acme/2010/l", "./Acme/2011/", "./Acme 2/"]
  })
}

test "a loose file at the top is listed, though all of the tree is due" with scenarios {
  lines = [`keep 1 year after closing: {client}`, "year end 5 April, closed 2020-01-31: Cole"]
  with_records(["Birch/2010/a", "Cole"], lines, () => {
    expect listed_paths() == ["./Birch/", "./Cole"]
  })
}
