// disposal FOLDER SCHEDULE
//
// Surveys the client folders in FOLDER by a retention schedule, and prints what's due for disposal.
// Exits with 1 if something is unreadable or unclassified, and with 2 if there's no report.
// A check of a list exits with 1 if any row is neither clear nor gone.
import cli
import io
import system
import time { Date }
import zone
import ./assessment { Assessment }
import ./attention
import ./clearance
import ./disk
import ./listing
import ./report { Report }
import ./schedule { Mistake, Schedule }
import ./terms { Months }
import ./warnings
import ./wording

// The survey changes no file, and starts no program that could.
claim never uses files except [files.read]
claim never uses programs

// No list is made or checked without its warnings.
claim before listing.write(_, _) { warn returned _ }
claim before clearance.judge(_, _, _) { warn returned _ }

// Lists the client folders that are due for disposal under a retention schedule. Changes nothing.
data Options {
  folder: cli.File,     // the folder that holds the clients' folders
  schedule: cli.File,   // the retention periods, clients and holds
  on: Date?,            // survey as of this day, written as 2027-04-01, in place of today
  months: Months = 12,  // how many months the calendar looks ahead
  why: Text?,           // explain just this file or folder, named by its path below FOLDER
  list: Bool,           // print all that's due as CSV, to be signed off
  check: cli.File?,     // say which rows of such a list may be deleted now
  paths: Bool,          // with --check, print just the paths that are clear, for xargs -0
}
  where Int(list) + Int(check is not none) + Int(why is not none) <= 1,
    "give only one of --list, --check and --why",
    check is not none or not paths, "--paths needs --check"

Options is cli.Cli {
  folder as "FOLDER",
  schedule as "SCHEDULE",
  on as "--on DATE",
  why as "--why PATH",
  check as "--check FILE"
}

// Why there's no report.
data Refusal { message: Text }

fn refusal_at(file: cli.File, mistake: Mistake) -> Refusal {
  Refusal { message: "{file.text()}:{mistake.line}: {mistake.message}" }
}

fn read_schedule(file: cli.File) -> Schedule {
  text = io.read_text(file.path()) catch e { fail Refusal { message: "{e}" } }
  Schedule.read(text) catch e { fail refusal_at(file, e) }
}

fn read_list(file: cli.File) -> List<listing.Row> {
  contents = io.read(file.path()) catch e { fail Refusal { message: "{e}" } }
  listing.read(contents) catch e { fail refusal_at(file, e) }
}

fn today() -> Date {
  local = zone.local(system.time_zone()) catch e { fail Refusal { message: "{e}" } }
  local.to_local(Clock.now()).date
}

// For output that other programs read, which has no room for warnings.
fn warn(assessment: Assessment) {
  lines = warnings.for_list(assessment)
  if not lines.is_empty() { io.print_error(lines.join("\n")) }
}

fn print(output: [u8]) {
  io.with_stdout(add => add(output)) catch e {
    fail Refusal { message: "the report is incomplete: {e}" }
  }
}

fn survey_folder(options: Options, take schedule: Schedule) -> Assessment {
  tree = disk.read_tree(options.folder.path()) catch e { fail Refusal { message: "{e}" } }
  Assessment.new(tree, schedule) catch e { fail refusal_at(options.schedule, e) }
}

fn check_list(options: Options, take schedule: Schedule, day: Date, file: cli.File) -> u8 {
  if day > today() {
    fail Refusal { message: "a list can't be checked for a day later than today" }
  }

  rows = read_list(file)
  assessment = survey_folder(options, schedule)
  survey = assessment.survey
  if warnings.reason_not_to_check(survey.tree) is some(message) { fail Refusal { message } }

  warn(assessment)
  statuses = clearance.judge(survey, day, rows)
  if options.paths {
    print(clearance.clear_paths(options.folder.text(), rows, statuses))
  } else {
    print(clearance.write(survey.tree, rows, statuses))
  }

  if statuses.all(status => status.is_settled()) { 0 } else { 1 }
}

// The whole report, or just what --why asks for.
fn report_text(options: Options, assessment: Assessment, day: Date) -> Text {
  report = Report { assessment, day, months: options.months }
  path = options.why else return report.text()
  id = assessment.survey.tree.find(path)
    else fail Refusal { message: "{wording.quoted(path)} isn't among the surveyed paths" }
  report.why(id)
}

fn run(options: Options) -> u8 {
  schedule = read_schedule(options.schedule)
  day = options.on else today()
  if options.check is some(file) { return check_list(options, schedule, day, file) }

  assessment = survey_folder(options, schedule)
  if options.list {
    warn(assessment)
    print(listing.write(assessment, day))
  } else {
    print(report_text(options, assessment, day))
  }

  if attention.needing_attention(assessment).is_empty() { 0 } else { 1 }
}

fn main() -> u8 {
  options = cli.read<Options>("disposal") catch e { return cli.report(e) }
  run(options) catch e { io.report(2, "disposal: {system.unquoted_line(e.message)}") }
}
