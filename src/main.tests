// Runs the real main on a simulated machine, and tries its command line. The other scenes are in
// scenes/, by subject, and the slow models are in models/.
import io
import server/scenarios { run_command, write_file }
import ./helpers { make_tree, usual_schedule }
import ./scenes/commands { refusal, section }

// Runs a scene with this schedule in the file s, and an empty folder t to survey.
pub fn with_schedule(text: Str, scene: fn()) {
  scenarios.run(main, autostart: false, () => {
    write_file("s", text)
    io.make_folders("t")
    scene()
  })
}

// Runs a scene with this tree in t, and the usual schedule with these further lines.
pub fn with_records(tree: [Str], more_lines: [Str] = [], scene: fn()) {
  with_schedule(usual_schedule(more_lines), () => {
    make_tree(tree)
    scene()
  })
}

test "the day is today unless it's given" with scenarios {
  with_records([], () => {
    expect run_command("t s").stdout.starts_with("Records due for disposal on 2027-03-01\n")
    expect run_command("TZ=AAA10 t s").stdout
      .starts_with("Records due for disposal on 2027-02-28\n")
    expect section("Folders") == ["none"]
  })
}

test "a survey that can't be made prints no report" with scenarios {
  with_records(["file"], () => {
    expect run_command("t x") == refusal(`"x": no such file or folder`)
    expect run_command("x s") == refusal(`"x": no such file or folder`)
    expect run_command("t/file s").exit_code == 2
    expect run_command("t s --on 2027-02-30").exit_code == 2
    write_file("s", "\nkeep forever: \{clinet}")
    expect run_command("t s") == refusal(`s:2: only {client} and {year} may be in braces`)
  })
}

test "options that ask for two kinds of output are a mistake" with scenarios {
  with_records(["Acme/2010/a"], () => {
    result = run_command("t s {each("--list --why Acme", "--list --check s", "--check s --why .")}")
    expect result.exit_code == 2 and result.stdout == "" and result.stderr.contains("only one of")
  })
}

test "--paths without --check is a mistake" with scenarios {
  with_records(["Acme/2010/a"], () => {
    result = run_command("t s --paths {each("", "--list", "--why Acme")}")
    expect result.exit_code == 2 and result.stdout == "" and result.stderr.contains("needs --check")
  })
}
