// Compares --list and --check with the slow model of the survey, on drawn practices.
import io
import random
import server/scenarios { CommandResult, run_command, write_file }
import ../helpers { in_tree, make_tree }
import ../main { with_schedule }
import ./practices { Feature, Mix }
import ./survey_model { Item, Practice, is_at_or_in, no_day }
import ../scenes/commands {
  approve, attention_warning, list_header, run_check, run_list, section, verdicts,
}

fn shown(item: Item) -> Text {
  if item.shape is :folder { "./{item.path}/" } else { "./{item.path}" }
}

// The report's own warnings, each of the model's broken links, and how much needs attention.
fn expected_warnings(practice: Practice, day: Str) -> Text {
  report = run_command("t s --on {day}").stdout
  var text: Text = ""
  if report.split_text("\n\n").first_where(part => part.starts_with("Warning")) is some(own) {
    text = "{own}\n"
  }

  broken = practice.items.filter(item => practice.is_broken(item)).map(item => item.path)
  for path in broken.sorted_by(path => path.split('/').map(name => Text(name))) {
    text.add("Warning: {path} is a broken link, so its document may be shown as due.\n")
  }

  rows = section("Needs attention", day: day).size
  if rows > 0 { text + attention_warning(rows) } else { text }
}

// The list is the model's, and names a rule where --why does. If it's checked whole, it's all
// clear.
fn expect_list(practice: Practice, due_days: Map<Text, Text>, day: Str, warnings: Str) {
  schedule_lines = practices.schedule_text(practice).lines().map(line => Text(line))
  items = practice.listed(due_days, day)
  rows = items.map(item => {
    why = run_command("t s --on {day} --why {item.path}").stdout.cut_text("\n  due ").1 else ""
    line = why.words().get(2)?.to_int() else panic("--why gives a line")
    (files, bytes) = practice.amount(item.path)
    "{shown(item)},{due_days[item.path]},{schedule_lines[line - 1]},{files},{bytes}\n"
  })

  listed = run_list(day)
  expect listed.stdout == list_header + rows.join("")
  expect listed.exit_code == if practice.problems().is_empty() { 0 } else { 1 }
  expect listed.stderr == warnings

  write_file("list.csv", listed.stdout)
  checked = run_check(day: day)
  if practice.hiding_links().is_empty() {
    lines = items.map(item => "{shown(item)},clear,")
    expect checked
      == CommandResult { ..verdicts(0, lines.map(line => line[..])), stderr: listed.stderr }
  } else {
    expect checked.exit_code == 2 and checked.stdout == ""
  }
}

// Checks a list of any items, a few of them miscounted, and deletes what's cleared.
fn expect_check(
  edit rng: random.Rng,
  practice: Practice,
  due_days: Map<Text, Text>,
  day: Str,
  warnings: Str,
) {
  var drawn = copy practice.items, rows = List<Item>(), ready = List<Text>()
  var list = "path,files,bytes\n"
  rng.shuffle(edit drawn)
  for item in drawn {
    overlaps = rows.any(row => is_at_or_in(row.path, item.path) or is_at_or_in(item.path, row.path))
    if overlaps or rng.chance(if due_days[item.path] <= day { 0.3 } else { 0.9 }) { continue }
    (files, bytes) = practice.amount(item.path)
    is_miscounted = rng.chance(0.1)
    list.add("{shown(item)},{files},{bytes + Int(is_miscounted)}\n")
    rows.push(item)
    if due_days[item.path] <= day and not is_miscounted and not practice.is_ignored(item) {
      ready.push(item.path)
    }
  }

  write_file("list.csv", list)
  due = practice.items.filter(item => due_days[item.path] <= day)
  cleared = practice.cleared(due, ready)
  checked = run_check(day: day)
  expect checked.exit_code == if cleared.size == rows.size { 0 } else { 1 }
  printed = checked.stdout.lines()[1..]
  expect printed.size == rows.size
  for at, row in rows {
    verdict = printed[at].strip_prefix("{shown(row)},") else panic("the rows keep their order")
    if practice.is_ignored(row) {
      expect verdict == "not due,ignored"
    } else if due_days[row.path] == no_day {
      expect verdict.starts_with("not due,") and not verdict.contains(",due ")
    } else if due_days[row.path] > day {
      expect verdict == "not due,due {due_days[row.path]}"
    } else if not ready.has(row.path) {
      expect verdict == "changed,"
    } else if cleared.has(row.path) {
      expect verdict == "clear,"
    } else {
      expect practice.keepers(due, cleared, row.path).any(link => verdict == "needed,./{link}")
    }
  }

  paths = cleared.map(path => "t/{path}\0").join("")
  expect checked.stderr == warnings
  expect run_check("--paths", day) == CommandResult { ..checked, stdout: paths }
  staying = practice.items
    .filter(item => not cleared.any(row => is_at_or_in(item.path, row)))
    .filter(item => (io.stat(in_tree(item.path)) catch _ { none }) is not none)
  for path in cleared { io.remove_tree(in_tree(path)) }
  for item in staying { expect io.stat(in_tree(item.path)) is not none }
}

fn expect_disposal(seed: u64, features: [Feature]) {
  var rng = random.new(seed)
  practice = practices.draw_for_disposal(edit rng, features)
  due_days = practice.due_days()
  day = if rng.chance(0.5) { "2027-01-08" } else { "2024-06-01" }
  with_schedule(practices.schedule_text(practice), () => {
    practices.make_items(practice)
    if practice.has_doubtful_hold() {
      expect run_list(day).exit_code == 2
      return
    }

    warnings = expected_warnings(practice, day)
    expect_list(practice, due_days, day, warnings)
    if practice.hiding_links().is_empty() {
      expect_check(edit rng, practice, due_days, day, warnings)
    }
  })
}

test "the list and its check are the model's and break no link, in 400 practices" with scenarios {
  set_time_limit(120s)
  expect_disposal(u64(each(0..200)), each([], [:outside_folders]))
}

test "the list and its check are the model's too in 400 practices with ignored files"
    with scenarios {
  set_time_limit(120s)
  expect_disposal(u64(each(0..200)), each([:ignored_files], [:ignored_files, :outside_folders]))
}

test "the list and its check are the model's and break no link, in any practice" (
  seed: u64,
  mix: Mix,
) with scenarios {
  expect_disposal(seed, practices.features_in(mix))
}

// Between the list and its check, some ignored files go, and others come as new files or hard
// links.
test "ignored files that come or go change no row, in 200 practices" with scenarios {
  var rng = random.new(u64(each(0..200)))
  practice = practices.draw_for_disposal(edit rng, [:ignored_files])
  with_schedule(practices.schedule_text(practice) + "\nignore: ~$*", () => {
    practices.make_items(practice)
    if practice.has_doubtful_hold() { return }
    approve()

    folders = practice.items.filter(item => item.shape is :folder).map(item => item.path)
    for number, item in practice.items {
      name = "{folders[rng.below(folders.size)]}/~${number}"
      if rng.chance(0.3) {
        make_tree([if item.shape is :file(_) { "{name} = {item.path}" } else { name }])
      }

      if practice.is_ignored(item) and rng.chance(0.5) { io.remove(in_tree(item.path)) }
    }

    checked = run_check().stdout
    expect checked.starts_with("path,status,detail\n")
    expect not checked.contains(",changed,") and not checked.contains(",gone,")
  })
}
