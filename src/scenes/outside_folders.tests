// Links that leave the tree, and what they keep by the links that lead back.
import file_details
import server/scenarios { CommandResult, run_command }
import ../helpers { make_tree }
import ../main { with_records }
import ./commands { refusal, section }

test "a held link to the folder above keeps the tree, in any capitals" with scenarios {
  with_records(["Acme/2010/a", "Birch/2010/office -> /HERE"], ["hold: Birch"], () => {
    scenarios.main_host().edit_disk(disk => { disk.ignores_case = true })
    expect section("Folders") == ["none"]
  })
}

test "a held link to an outside folder keeps what's linked from there" with scenarios {
  tree = [
    "Acme/2010/lease.pdf",
    "Acme/2011/a",
    "Acme/2014/bundle -> /here/out",
    "../out/lease.pdf -> ../t/Acme/2010/lease.pdf",
  ]
  with_records(tree, ["hold: Acme/2014"], () => {
    expect section("Folders") == ["11 B  1 file  Acme/2011/"]
    expect run_command("t s --on 2027-01-09 --why Acme/2010/lease.pdf") == CommandResult {
      stdout: """
        Acme/2010/lease.pdf isn't due on 2027-01-09
          on hold  line 4  Acme/2010/lease.pdf  (linked from Acme/2014/bundle)

        """,
    }
  })
}

test "a period is carried through further outside folders, and round their cycles" with scenarios {
  tree = [
    "Acme/2010/lease.pdf",
    "Acme/2024/bundle -> /here/A",
    "../A/sub/more -> ../../B",
    "../B/again -> ../A",
    "../B/lease.pdf -> ../t/Acme/2010/lease.pdf",
  ]
  with_records(tree, () => {
    expect section("Folders", day: "2031-03-31") == ["none"]
    expect section("Folders", day: "2031-04-01") == ["19 B  2 files  Acme/"]
  })
}

test "an outside folder of plain files changes nothing, until it has a broken link" with scenarios {
  tree = ["Acme/2010/a", "Acme/2014/templates -> /here/out", "../out/a", "../out/x/b"]
  with_records(tree, ["hold: Acme/2014"], () => {
    expect section("Folders") == ["11 B  1 file  Acme/2010/"]
    expect section("All files")
      == ["11 B  1 file  due, in the folders listed above", " 0 B  1 file  on hold"]
    expect section("Notes")
      == ["Acme/2014/templates leads out of the tree, where nothing was surveyed"]
    expect run_command("t s").exit_code == 0

    make_tree(["../out/x/l -> gone"])
    expect run_command("t s") == refusal(
      "s:4: this hold reaches Acme/2014/templates, which may link to any other document, "
        + "and can't be followed: /here/out/x/l (a broken link)"
    )
  })
}

test "a fault outside needs attention at the link in the tree, and is named" with scenarios {
  (lines, mode, fault) = each(
    (["../out/x/l -> gone"], 0o700, "/here/out/x/l (a broken link)"),
    (["../out/x/l -> l"], 0o700, "/here/out/x/l (a broken link)"),
    (["../out/x/a"], 0o100, "/here/out/x (can't be listed: access is denied)"),
    (["../out/x/a"], 0o400, "/here/out/x (can't be listed: access is denied)"),
    (["../out/x/a\nb -> gone"], 0o700, `"/here/out/x/a\x0ab" (a broken link)`),
  )
  tree = ["Acme/2010/a", "Acme/2011/a", "Acme/2012/l -> /here/out", "../out/z -> ../t/Acme/2011/a"]
  with_records(tree[..] + lines, () => {
    file_details.chmod("out/x", mode)
    expect section("Needs attention") == ["a link that can't be followed: {fault}  Acme/2012/l"]
    expect section("Folders") == ["11 B  1 file  Acme/2010/"]
    expect run_command("t s").stdout.lines()[2].starts_with("Warning: the survey couldn't look")
    expect run_command("t s").exit_code == 1
  })
}

test "a link out of the tree gets a note, and an idle rule gets none" with scenarios {
  with_records(["Acme/2010/l -> /here/s"], [`keep forever: {client}/deads`], () => {
    expect section("Notes") == ["Acme/2010/l leads out of the tree, where nothing was surveyed"]
    expect run_command("t s").exit_code == 0
  })
}

test "the note on a link out of the tree says whether links lead back" with scenarios {
  tree = ["Acme/2010/a -> /here/out", "Acme/2010/b -> /here/out/x", "../out/x/a", "../out/x/a!"]
  with_records(tree[..] + ["../out/x/pipe|", "../out/y/back -> /here/t/Acme"], () => {
    expect section("Notes") == [
      "Acme/2010/a leads out of the tree, where nothing was surveyed except the links that lead back in",
      "Acme/2010/b leads out of the tree, where nothing was surveyed",
    ]
    expect run_command("t s").exit_code == 0
  })
}
