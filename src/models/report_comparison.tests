// Compares the report and --why with the slow model of the survey, on drawn practices.
import random
import server/scenarios { run_command }
import ../helpers { date }
import ../main { with_schedule }
import ./practices { Feature, Mix }
import ./survey_model { Practice, folder_of, is_at_or_in, no_day }
import ../scenes/commands { section }

// The rows below a heading, with one space between their words.
fn rows_of(heading: Str, day: Str) -> List<Text> {
  rows = section(heading, "--months 119988", day).filter(row => row != "none")
  rows.map(row => row.words().list().join(" "))
}

fn expect_report(practice: Practice, due_days: Map<Text, Text>, day: Str) {
  var due = List<Text>(), coming = List<Text>()
  for item in practice.items.filter(item => item.shape is :folder) {
    own = due_days[item.path]
    above = due_days.get(folder_of(item.path)) else no_day
    if own <= day and day < above { due.push(practice.row(item.path)) }
    if day < own and own < above { coming.push("{own} {practice.row(item.path)}") }
  }

  listed = rows_of("Folders", day)
  expect listed.sorted() == due.sorted()
  expect listed.map(row => row.cut(' ').0.to_int() else panic("a size")).reversed().is_sorted()

  events = rows_of("Coming", day)
  expect events.sorted() == coming.sorted()
  expect events.map(row => row.cut(' ').0).is_sorted()
}

// Each problem is listed, or is in a folder that's listed for having nothing else.
fn expect_attention(practice: Practice, day: Str) {
  problems = practice.problems()
  listed = rows_of("Needs attention", day).map(row => Text(row.words().last() else panic("a path")))
  for item in practice.items.filter(item => practice.is_leaf(item)) {
    is_listed = if practice.is_ignored(item) {
      listed.has(item.path)
    } else {
      listed.any(above => is_at_or_in(item.path, above.trim_suffix("/")))
    }

    expect is_listed == problems.has(item.path)
  }
}

fn expect_why(practice: Practice, due_days: Map<Text, Text>, day: Str, path: Str) {
  printed = run_command("t s --on {day} --why {path}").stdout.lines()
  verdict = if due_days[path] <= day { "is due" } else { "isn't due" }
  expect printed.any(line => line.replace("/ ", " ") == "{path} {verdict} on {day}")

  shown = printed
    .filter(line => line.starts_with("  "))
    .map(row => if row.strip_prefix("  due ") is some(rest) {
      rest.cut(' ').0
    } else if row.starts_with("  ignored ") {
      "ignored"
    } else {
      no_day
    })

  ignored = practice.items.filter(item => practice.is_ignored(item)).map(item => item.path)
  inside = practice.items_in(path).map(item => item.path).sorted()
  expect shown.join(" ")
    == ([Text(path)] + inside)
      .map(each => if ignored.has(each) { Text("ignored") } else { due_days[each] })
      .join(" ")
}

fn expect_model(seed: u64, features: [Feature]) {
  var rng = random.new(seed)
  practice = practices.draw(edit rng, features)
  due_days = practice.due_days()

  // Most days are ones on which something comes due, or the day before.
  near = rng.choice(due_days.values().filter(day => day != no_day)) else "2027-01-08"
  day = "{date(near).plus_days(-rng.below(2)) else panic("a recent date")}"

  with_schedule(practices.schedule_text(practice), () => {
    practices.make_items(practice)
    exit_code = run_command("t s --on {day}").exit_code
    if practice.has_doubtful_hold() {
      expect exit_code == 2
      return
    }

    expect exit_code == if practice.problems().is_empty() { 0 } else { 1 }
    expect_attention(practice, day)
    expect_report(practice, due_days, day)
    for item in practice.items { expect_why(practice, due_days, day, item.path) }
  })
}

test "the due folders, the calendar and --why are the model's, in 300 practices" with scenarios {
  expect_model(u64(each(0..300)), [])
}

test "they're the model's too in 300 practices whose links leave the tree" with scenarios {
  expect_model(u64(each(0..300)), [:outside_folders])
}

test "they're the model's too in 300 practices with ignored files" with scenarios {
  expect_model(u64(each(0..150)), each([:ignored_files], [:ignored_files, :outside_folders]))
}

test "they're the model's too in 200 practices with dated names" with scenarios {
  set_time_limit(120s)
  expect_model(u64(each(0..200)), [:dated_names])
}

test "the due folders, the calendar and --why are the model's, in any practice" (
  seed: u64,
  mix: Mix,
) with scenarios {
  expect_model(seed, practices.features_in(mix))
}
