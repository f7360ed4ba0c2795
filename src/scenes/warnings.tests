// The warnings of the report, the list and the check.
import io
import server/scenarios { CommandResult, run_command, write_file }
import ../helpers { make_tree, seven_years }
import ../main { with_records }
import ./commands {
  attention_warning, list_header, refusal, run_check, run_list, section, verdicts,
}
import ./fixtures { list_of, with_loose_years }

test "a folder that can't be listed puts a warning above the due folders" with scenarios {
  with_records(["Acme/2010/a", "Acme/2024/a", "Acme/2024!"], () => {
    expect run_command("t s").stdout.lines()[2].starts_with("Warning: the survey couldn't look")
    expect section("Folders") == ["11 B  1 file  Acme/2010/"]
  })
}

test "an idle rule puts a warning above the due folders, and above a verdict" with scenarios {
  with_records(["Acme/2011/deeds/a"], ["keep forever: **/deads", "keep forever: wills"], () => {
    warning = """
      Warning: line 4 (keep forever: **/deads) matches nothing.
      Warning: line 5 (keep forever: wills) matches nothing.
      If a path there is misspelled, what it was meant to keep may be shown as due.

      """
    expect run_command("t s").stdout
      .starts_with("Records due for disposal on 2027-03-01\n\n{warning}\nFolders")
    expect run_command("t s --why Acme/2011").stdout.starts_with("{warning}Acme/2011/ is due")
    expect section("Notes") == []
  })
}

test "--list puts its warnings on standard error" with scenarios {
  with_records(["Acme/2023/a"], ["keep forever: **/deads"], () => {
    expect run_list() == CommandResult {
      stdout: list_header,
      stderr: """
        Warning: line 4 (keep forever: **/deads) matches nothing.
        If a path there is misspelled, what it was meant to keep may be shown as due.

        """,
    }
  })
}

test "a check is refused if the report would be, and warns of an idle rule" with scenarios {
  with_records(["Acme/2010/a"], ["keep forever: **/deads"], () => {
    write_file("list.csv", run_list().stdout)
    expect run_check()
      == CommandResult { ..verdicts(0, ["./Acme/,clear,"]), stderr: run_list().stderr }
    write_file("s", "hold: Acne")
    expect run_check() == refusal("s:1: this hold matches nothing, so it would protect nothing")
  })
}

test "where the survey can't look, --list warns and --check refuses" with scenarios {
  with_records(["Acme/2010/a", "Acme/2023/a", "Acme/2023!"], () => {
    listed = run_list()
    expect listed.stdout == "{list_header}./Acme/2010/,2017-04-01,{seven_years},1,11\n"
    expect listed.exit_code == 1 and listed.stderr.starts_with("Warning: the survey couldn't look")
    write_file("list.csv", listed.stdout)
    expect run_check() == refusal(
      "the survey couldn't look into Acme/2023/, where a link could keep anything; "
        + "the report says what needs attention"
    )
  })
}

test "the list and the check warn of a broken link, and of what needs attention" with scenarios {
  with_loose_years(["Acme/2011/lease", "Acme/2024/a", "stray"], () => {
    make_tree(["Acme/2024/lease -> ../2010/lease"])
    stderr = """
      Warning: Acme/2024/lease is a broken link, so its document may be shown as due.
      Warning: the report has 2 rows under "Needs attention".

      """
    stdout = list_of([("Acme/2011/", "2018-04-01")])
    cleared = verdicts(0, ["./Acme/2011/,clear,"])
    paths = CommandResult { stdout: "t/Acme/2011\0" }
    write_file("list.csv", stdout)
    expect run_list("2026-06-01") == CommandResult { exit_code: 1, stdout, stderr }
    expect run_check("", "2026-06-01") == CommandResult { ..cleared, stderr }
    expect run_check("--paths", "2026-06-01") == CommandResult { ..paths, stderr }

    io.remove("t/Acme/2024/lease")
    expect run_check("", "2026-06-01") == CommandResult { ..cleared, stderr: attention_warning(1) }

    io.remove("t/stray")
    expect run_list("2026-06-01") == CommandResult { stdout }
    expect run_check("", "2026-06-01") == cleared
    expect run_check("--paths", "2026-06-01") == paths
  })
}

test "broken links come after the other warnings, in the report's order and quotes" with scenarios {
  tree = [
    "Acme/2010/b -> b",
    "Acme/2010/a\nb -> gone",
    "Acme/2011/l -> /here/out",
    "../out/l -> gone",
  ]
  with_records(tree, ["keep forever: wills"], () => {
    expect run_list().stderr.lines()[2..] == [
      "Warning: line 4 (keep forever: wills) matches nothing.",
      "If a path there is misspelled, what it was meant to keep may be shown as due.",
      `Warning: "Acme/2010/a\x0ab" is a broken link, so its document may be shown as due.`,
      "Warning: Acme/2010/b is a broken link, so its document may be shown as due.",
      `Warning: the report has 3 rows under "Needs attention".`,
    ]
    expect run_list().stderr.starts_with("Warning: the survey couldn't look into 1 place,")

    write_file("list.csv", list_header)
    expect run_check() == refusal(
      "the survey couldn't look into Acme/2011/l, where a link could keep anything; "
        + "the report says what needs attention"
    )
  })
}
