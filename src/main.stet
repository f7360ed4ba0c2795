// disposal FOLDER SCHEDULE
//
// Surveys the client folders in FOLDER by a retention schedule, and prints what's due for disposal.
// Exits with 1 if something is unreadable or unclassified, and with 2 if there's no report.
import cli
import io
import system
import time { Date }
import zone
import ./assessment { Assessment }
import ./disk
import ./listing
import ./report { Report }
import ./schedule { Mistake, Schedule }
import ./terms { Months }
import ./wording

// The survey changes no file, and starts no program that could.
claim never uses files except [files.read]
claim never uses programs

// Lists the client folders that are due for disposal under a retention schedule. Changes nothing.
data Options {
  folder: cli.File,     // the folder that holds the clients' folders
  schedule: cli.File,   // the retention periods, clients and holds
  on: Date?,            // survey as of this day, written as 2027-04-01, in place of today
  months: Months = 12,  // how many months the calendar looks ahead
  why: Text?,           // explain just this file or folder, named by its path below FOLDER
  list: Bool,           // print all that's due as CSV, to be signed off
} where not (list and why is not none), "give only one of --list and --why"

Options is cli.Cli {
  folder as "FOLDER", schedule as "SCHEDULE", on as "--on DATE", why as "--why PATH"
}

// Why there's no report.
data Refusal { message: Text }

fn refusal_at(schedule: cli.File, mistake: Mistake) -> Refusal {
  Refusal { message: "{schedule.text()}:{mistake.line}: {mistake.message}" }
}

fn read_schedule(file: cli.File) -> Schedule {
  text = io.read_text(file.path()) catch e { fail Refusal { message: "{e}" } }
  Schedule.read(text) catch e { fail refusal_at(file, e) }
}

fn today() -> Date {
  local = zone.local(system.time_zone()) catch e { fail Refusal { message: "{e}" } }
  local.to_local(Clock.now()).date
}

// For output that other programs read, which has no room for warnings.
fn warn(report: Report) {
  warnings = report.warnings()
  if not warnings.is_empty() { io.print_error(warnings.trim_suffix("\n")) }
}

fn run(options: Options) -> u8 {
  schedule = read_schedule(options.schedule)
  day = options.on else today()
  tree = disk.read_tree(options.folder.path()) catch e { fail Refusal { message: "{e}" } }
  assessment = Assessment.new(tree, schedule) catch e { fail refusal_at(options.schedule, e) }
  report = Report { assessment, day, months: options.months }
  text = if options.list {
    warn(report)
    listing.write(report.assessment, day)
  } else if options.why is some(path) {
    id = report.assessment.survey.tree.find(path)
      else fail Refusal { message: "{wording.quoted(path)} isn't among the surveyed paths" }
    report.why(id)
  } else {
    report.text()
  }

  io.with_stdout(add => add(text)) catch e {
    fail Refusal { message: "the report is incomplete: {e}" }
  }

  if report.needs_attention() { 1 } else { 0 }
}

fn main() -> u8 {
  options = cli.read<Options>("disposal") catch e { return cli.report(e) }
  run(options) catch e { io.report(2, "disposal: {system.unquoted_line(e.message)}") }
}
