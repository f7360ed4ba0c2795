// Straight and curly apostrophes match each other in the schedule, but not in an exact path.
import io
import random
import server/scenarios { CommandResult, run_command, write_file }
import ../helpers { seven_years }
import ../main { with_schedule }
import ./commands { refusal, run_check, run_list, verdicts }
import ./fixtures { list_of, with_loose_years, with_small_files, write_files }

test "a hold, a rule and a client match whichever apostrophe a name has" with scenarios {
  files = [
    "Acme/2011/O'Brien letter",
    "Acme/2012/O’Brien letter",
    "Acme/2013/O‘Brien letter",
    "Acme/2014/OBrien letter",
    "Acme/2015/Directors' minutes/a",
    "Acme/2016/Directors’ minutes/a",
    "D’Arcy/2010/a",
    "D’Arcy/2024/a",
  ]
  lines = [
    "year end 5 April: D'Arcy",
    "hold: **/O'Brien*",
    `keep forever: {client}/*/Directors’ minutes`,
  ]
  with_loose_years(files, lines, () => {
    expect run_list("2026-06-01") == CommandResult {
      stdout: list_of([("Acme/2014/", "2021-04-01"), ("D’Arcy/2010/", "2017-04-06")]),
    }
  })
}

test "a path in a list or after --why needs its own apostrophe" with scenarios {
  with_loose_years(["D’Arcy/2010/a"], ["year end 5 April: D'Arcy"], () => {
    write_file("list.csv", "path,files,bytes\n./D'Arcy/,1,2\n./D’Arcy/,1,2\n")
    expect run_check() == verdicts(0, ["./D'Arcy/,gone,", "./D’Arcy/,clear,"])
    expect run_command("t s --why D’Arcy").stdout.starts_with("D’Arcy/ is due")
    expect run_command("t s --why D‘Arcy") == refusal("D‘Arcy isn't among the surveyed paths")
  })
}

const apostrophes = ["'", "‘", "’"]

// Draws the kind of each apostrophe.
fn respelled(edit rng: random.Rng, text: Str) -> Text {
  text.char_list()
    .map(char => if char == '\'' { apostrophes[rng.below(3)] } else { "{char}" })
    .join("")
}

// The report, but with straight apostrophes.
fn straight_report(tree: [Text], lines: [Text]) -> CommandResult {
  io.remove_tree("t")
  write_files(tree.map(path => (path[..], "x\n")))
  write_file("s", lines.join("\n"))
  result = run_command("t s")
  CommandResult { ..result, stdout: result.stdout.replace("‘", "'").replace("’", "'") }
}

// There's a line for each way in which the schedule is compared with a name.
test "swapping apostrophes, in the tree or the schedule, changes nothing else" with scenarios {
  var rng = random.new(u64(each(0..60)))
  lines = [
    `keep 7 years after year end: {client}/year's {year}'s end`,
    "year end 31 March: D'Arcy",
    "year end 31 March: O'Neill #2",
    "year end 31 March: Ma's, Pa's",
    "keep forever: Ma's, Pa's/deeds",
    "keep forever: **/Directors' m?nutes",
    "keep forever: **/O?Hara",
    "hold: **/O'Brien*",
    "ignore: Jo's notes (old)",
  ]

  // A client's name is drawn just once, so that it has just one folder.
  (darcy, oneill) = (respelled(edit rng, "D'Arcy"), respelled(edit rng, "O'Neill #2"))
  documents = ["Directors' minutes", "O'Hara", "O'Brien letter", "Jo's notes (old)", "a"]
  var plain: List<Text> = ["O'Neill #2/year's 2010's end/a"]
  var swapped: List<Text> = ["{oneill}/year's 2010's end/a"]
  for at, document in documents {
    path = "{2010 + at}'s end/{document}"
    plain.push("D'Arcy/year's {path}")
    swapped.push("{darcy}/year's {respelled(edit rng, path)}")
  }

  with_schedule("", () => {
    expected = straight_report(plain, lines.map(line => Text(line)))
    expect expected.exit_code == 0
    expect straight_report(swapped, lines.map(line => respelled(edit rng, line))) == expected
  })
}

test "a client who's listed with two kinds of apostrophe is listed twice" with scenarios {
  lines = [seven_years, "year end 31 March: O'Brien", "year end 5 April: O’Brien"]
  with_small_files(["O'Brien/2010/a"], lines, () => {
    expect run_command("t s --on 2027-01-09") == refusal("s:3: this client is already listed")
  })
}
