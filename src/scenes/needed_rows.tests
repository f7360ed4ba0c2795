// A check clears no row that a link which stays still needs.
import io
import server/scenarios { CommandResult, write_file }
import ../helpers { make_tree }
import ../main { with_records }
import ./commands { approve, listed_paths, run_check, verdicts }

const chain = [
  "Acme/2009/a.pdf",
  "Acme/2010/a.pdf",
  "Acme/2011/a.pdf",
  "Acme/2012/a.pdf",
  "Acme/2023/a.pdf",
  "Acme/2012/prior -> ../2011/a.pdf",
  "Acme/2011/prior -> ../2010/a.pdf",
]

const needed_rows = [
  "./Acme/2010/,needed,./Acme/2011/prior", "./Acme/2011/,needed,./Acme/2012/prior",
]

test "rows that only need each other are clear" with scenarios {
  with_records(chain, () => {
    if each(false, true) { make_tree(["Acme/2010/next -> ../2012"]) }
    approve()
    expect run_check() == verdicts(0, [
      "./Acme/2009/,clear,", "./Acme/2010/,clear,", "./Acme/2011/,clear,", "./Acme/2012/,clear,",
    ])
  })
}

test "a row that's removed keeps what it links to, and that keeps more" with scenarios {
  with_records(chain, () => {
    if each(false, true) { make_tree(["Acme/2010/next -> ../2012"]) }
    approve(except: ["./Acme/2012/"])
    expect run_check() == verdicts(1, ["./Acme/2009/,clear,", needed_rows[0], needed_rows[1]])
  })
}

test "a row that has changed keeps what it links to" with scenarios {
  with_records(chain, () => {
    approve()
    make_tree(["Acme/2012/new.pdf"])
    expect run_check() == verdicts(1, [
      "./Acme/2009/,clear,",
      needed_rows[0],
      needed_rows[1],
      "./Acme/2012/,changed,",
    ])
  })
}

test "a new link from a year that's kept makes a row not due" with scenarios {
  with_records(chain, () => {
    approve()
    make_tree(["Acme/2023/old -> ../2009/a.pdf"])
    expect run_check() == verdicts(1, [
      "./Acme/2009/,not due,due 2030-04-01",
      "./Acme/2010/,clear,",
      "./Acme/2011/,clear,",
      "./Acme/2012/,clear,",
    ])
    expect listed_paths() == ["./Acme/2010/", "./Acme/2011/", "./Acme/2012/"]
  })
}

test "a row is needed by way of an outside folder, a hard link or a link that passes it"
    with scenarios {
  link = each("-> /here/out", "= Acme/2009/a.pdf", "-> ../2009/../2023/a.pdf")
  with_records(chain, () => {
    make_tree(["Acme/2012/l {link}", "../out/back -> ../t/Acme/2009/a.pdf"])
    approve(except: ["./Acme/2012/"])
    expect run_check()
      == verdicts(1, ["./Acme/2009/,needed,./Acme/2012/l", needed_rows[0], needed_rows[1]])
  })
}

test "a row isn't said to be needed by a link of its own" with scenarios {
  tree = ["Acme/2010/x/a", "Acme/2010/x/l -> a", "Acme/2011/l -> ../2010/x/l", "Acme/2023/a"]
  with_records(tree, () => {
    approve(except: ["./Acme/2011/"])
    expect run_check() == verdicts(1, ["./Acme/2010/,needed,./Acme/2011/l"])
  })
}

test "once what --paths printed is deleted, those rows are gone" with scenarios {
  with_records(chain, () => {
    approve(except: ["./Acme/2012/"])
    expect run_check("--paths") == CommandResult { exit_code: 1, stdout: "t/Acme/2009\0" }
    io.remove_tree("t/Acme/2009")
    expect run_check() == verdicts(1, ["./Acme/2009/,gone,", needed_rows[0], needed_rows[1]])
  })
}

test "a link that passes a due folder doesn't need the rows in it" with scenarios {
  with_records(["Acme/2010/a", "Acme/2010/b", "Acme/2011/l -> ../2010/a"], () => {
    write_file("list.csv", "path,files,bytes\n./Acme/2010/a,1,11\n./Acme/2010/b,1,11")
    expect run_check()
      == verdicts(1, ["./Acme/2010/a,needed,./Acme/2011/l", "./Acme/2010/b,clear,"])
  })
}

test "a link that a kept one only passes needs no row, until a due link stays for it"
    with scenarios {
  tree = [
    "Acme/2023/a -> ../2012/hop/x/a",
    "Acme/2012/hop -> ../2011",
    "Acme/2011/x/a",
    "Acme/2011/y/a",
  ]
  with_records(tree, () => {
    approve()
    expect run_check() == verdicts(0, ["./Acme/2011/y/,clear,"])
    make_tree(["Acme/2010/l -> ../2012"])
    expect run_check() == verdicts(1, ["./Acme/2011/y/,needed,./Acme/2010/l"])
  })
}

// README.md gives this among the limits.
test "a link that a kept one only passes may be left with a broken link behind it" with scenarios {
  tree = ["Acme/2010/a", "Acme/2011/hop -> /here/out", "Acme/2023/a -> ../2011/hop/a", "../out/a"]
  with_records(tree[..] + ["../out/back -> ../t/Acme/2010/a"], () => {
    approve()
    expect run_check() == verdicts(0, ["./Acme/2010/,clear,"])
    io.remove_tree("t/Acme/2010")
    expect io.stat("t/Acme/2011/hop") is not none and io.stat("t/Acme/2023/a") is not none
    expect run_check().stderr.contains("couldn't look into Acme/2011/hop,")
    io.remove("out/back")
    expect run_check() == verdicts(0, ["./Acme/2010/,gone,"])
  })
}
