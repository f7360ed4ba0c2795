// Lines of the schedule that stop the survey, and lines that only look as if they should.
import server/scenarios { CommandResult, run_command, write_file }
import ../helpers { make_tree, seven_years, usual_schedule }
import ../main { with_records }
import ./commands { refusal, run_list, section }
import ./fixtures { letters_rule, list_of, with_loose_years, with_small_files }

test "a closing date before 1900 stops the survey" with scenarios {
  client = "year end 31 March, closed {each("0224-06-30", "1899-12-31", "0000-01-01")}: Cole"
  with_records(["Cole/letters/terms.pdf"], [letters_rule, client], () => {
    expect run_command("t s") == refusal("s:5: expected a closing date of 1900-01-01 or later")
  })
}

test "a client may have closed on the first day of 1900" with scenarios {
  client = "year end 31 March, closed 1900-01-01: Cole"
  with_records(["Cole/2010/a", "Cole/letters/terms.pdf"], [letters_rule, client], () => {
    expect run_command("t s --on 2027-01-09 --why Cole/letters/terms.pdf") == CommandResult {
      stdout: """
        Cole/letters/terms.pdf is due on 2027-01-09
          due 1906-01-02  line 4  Cole/letters/terms.pdf

        """,
    }
  })
}

const two_stars = "** has to be a whole name, as in **/*.pdf"

test "a name with ** and more in it is a mistake, whether or not it matches" with scenarios {
  line = "{each("hold", "keep forever")}: Acme/2014/{each("**.pdf", "**.doc", "a**", "***", "**x/b.pdf")}"
  with_loose_years(["Acme/2014/a.pdf", "Acme/2014/x/b.pdf"], [line], () => {
    expect run_list("2026-06-01") == refusal("s:3: {two_stars}")
  })
}

test "**/*.pdf holds at any depth, and an ignore line may have ** in its name" with scenarios {
  files = ["Acme/2014/a.pdf", "Acme/2014/x/b.pdf", "Acme/2014/y/c.txt", "Acme/2014/y/d.tmp"]
  with_loose_years(files, ["hold: Acme/2014/**/*.pdf", "ignore: **.tmp"], () => {
    expect run_list("2026-06-01")
      == CommandResult { stdout: list_of([("Acme/2014/y/", "2021-04-01")]) }
  })
}

test "an ignore line needs one name, with more than wildcards in it" with scenarios {
  (name, message) = each(
    (
      each("Acme/Thumbs.db", "Thumbs.db/", "**/Thumbs.db", `{client}`, "a\{b"),
      "expected one file's name, with no / or \{ in it",
    ),
    (
      each("*.*", "*", "**", "???", "..", "", "*\u{a0}"),
      "expected a name that has more than *, ? and dots",
    ),
  )
  with_records(["Acme/Thumbs.db"], ["ignore: .DS_Store", "ignore: {name}"], () => {
    expect run_command("t s") == refusal("s:5: {message}")
  })
}

const use_wildcard = "; ? can stand for a mark in a name that isn't there yet"

test "a comment after a path or a name, or quotes around one, stops the survey" with scenarios {
  (line, advice) = each(
    ("keep forever: **/deeds  # title deeds", "a comment needs a line of its own{use_wildcard}"),
    (`keep forever: "Acme/2011/deeds"`, "a name or a path takes no quotes{use_wildcard}"),
    (`keep forever: Acme\2011\deeds`, "the names in a path are joined by /{use_wildcard}"),
    ("hold: Acme  # enquiry", "a comment needs a line of its own{use_wildcard}"),
    ("year end 5 April: Cole  # new", "a comment needs a line of its own"),
  )
  with_records(["Acme/2011/deeds/title.pdf", "Cole/2011/a"], [line], () => {
    expected = refusal("s:4: this line matches nothing: {advice}")
    expect run_command("t s --on 2027-01-08") == expected
    expect run_command("t s --on 2027-01-08 --why Acme/2011") == expected
  })
}

test "names that really have such marks can be kept, and be clients" with scenarios {
  tree = ["Acme/2011/box #1/a", `Acme/2012/"old"/a`, "Cole #2/2011/a"]
  lines = ["keep forever: **/box #1", `keep forever: **/"old"`, "year end 5 April: cole #2"]
  with_records(tree, lines + ["keep forever: **/box ?2"], () => {
    expect section("Folders") == ["14 B  1 file  Cole #2/"]
  })
}

test "marks in a listed client's name are no slip, wherever the client is listed" with scenarios {
  name = each("Smith, Jones (UK)", "Cole #2", `"Q" Ltd`)
  var lines: List<Text> = ["keep forever: {name.lower_ascii()}/deeds", "year end 31 March: {name}"]
  if each(false, true) { lines.reverse() }
  with_records(["{name}/2010/a"], lines.map(line => line[..]), () => {
    report = run_command("t s")
    expect report.exit_code == 0
    expect report.stdout.lines()[2]
      .ends_with("(keep forever: {name.lower_ascii()}/deeds) matches nothing.")
  })
}

test "a client's name excuses no other marks, and no hold that matches nothing" with scenarios {
  slip = "this line matches nothing: a line has one path, in which punctuation stands for itself{use_wildcard}"
  (line, message) = each(
    ("keep forever: Smith, Jones (UK)/deeds, wills", slip),
    ("keep forever: Smith, Jones (UK), Acme/deeds", slip),
    ("keep forever: Smith, Jones*/deeds", slip),
    (
      "hold for enquiry: Smith, Jones (UK)/2014",
      "this hold matches nothing, so it would protect nothing",
    ),
  )
  with_records(["Smith, Jones (UK)/2010/a"], [line, "year end 31 March: Smith, Jones (UK)"], () => {
    expect run_command("t s") == refusal("s:4: {message}")
  })
}

test "a backslash in a path stands for itself" with scenarios {
  with_records(["Acme/2010/deeds/a", `Acme/2011/scans\a`, "Acme/2012/a", "Office deeds/a"], () => {
    write_file("s", usual_schedule([`keep forever: **\deeds`]))
    expect run_command("t s") == refusal("s:4: {two_stars}")

    write_file("s", usual_schedule([`keep forever: *\deeds`]))
    expect run_command("t s") == refusal(
      "s:4: this line matches nothing: the names in a path are joined by /{use_wildcard}"
    )

    write_file("s", usual_schedule([`hold: **/scans\a`]))
    expect section("Folders") == ["17 B  1 file  Acme/2010/", "11 B  1 file  Acme/2012/"]
  })
}

test "stray marks in an ignore line are a mistake, unless a file has them" with scenarios {
  (name, advice) = each(
    ("Thumbs.db # Windows", "a comment needs a line of its own"),
    (`"Thumbs.db"`, "a name or a path takes no quotes"),
    (`Acme\Thumbs.db`, "the names in a path are joined by /"),
    ("Thumbs.db, .DS_Store", "a line has one path, in which punctuation stands for itself"),
  )
  tree = ["Acme/2010/Thumbs.db", "Acme/2011/{name}/a", "Acme/2012/{name} -> ../2011"]
  with_records(tree, ["ignore: *thumbs*", "ignore: {name}"], () => {
    expect run_command("t s") == refusal("s:5: this line matches nothing: {advice}{use_wildcard}")
    make_tree(["Acme/2010/{name}"])
    expect run_command("t s").exit_code == 0
  })
}

test "of several lines with slips, the first is named, whatever its kind" with scenarios {
  slips = [
    ("ignore: Thumbs.db # Windows", use_wildcard),
    ("keep forever: **/deeds # title deeds", use_wildcard),
    ("year end 5 April: Cole # new", ""),
  ]
  first = each(0..3)
  ordered = slips[first..] + slips[..first]
  lines = [seven_years, "year end 31 March: Acme"][..] + ordered.map(((line, _)) => line)
  with_small_files(["Acme/2010/a", "Acme/2010/Thumbs.db"], lines, () => {
    expect run_command("t s --on 2027-01-09 --list")
      == refusal("s:3: this line matches nothing: a comment needs a line of its own{ordered[0].1}")
  })
}
