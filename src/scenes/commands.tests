// Runs the program's commands in a scene, and says what they should print. The schedule is in the
// file s, the tree in the folder t and any list in list.csv.
import server/scenarios { CommandResult, run_command, write_file }

// The lines below a heading of the report, without their indent.
pub fn section(heading: Str, options: Str = "", day: Str = "2027-01-08") -> List<Text> {
  report = run_command("t s --on {day} {options}").stdout
  found = report.split_text("\n\n").first_where(part => part.starts_with(heading)) else return []
  found.lines()[1..].map(line => Text(line.trim_prefix("  ")))
}

pub fn refusal(message: Str) -> CommandResult {
  CommandResult { exit_code: 2, stderr: "disposal: {message}\n" }
}

pub const list_header = "path,due,rule,files,bytes\n"

pub fn run_list(day: Str = "2024-06-01") -> CommandResult { run_command("t s --on {day} --list") }

pub fn listed_paths(day: Str = "2024-06-01") -> List<Text> {
  run_list(day).stdout.lines()[1..].map(row => Text(row.cut(',').0))
}

// Makes the list, and takes out the rows for these paths.
pub fn approve(except: [Str] = []) {
  rows = run_list().stdout.lines().map(row => Text(row))
  write_file("list.csv", rows.filter(row => not except.has(row.cut(',').0)).join("\n"))
}

// Checks the list in the file list.csv.
pub fn run_check(options: Str = "", day: Str = "2024-06-01") -> CommandResult {
  run_command("t s --on {day} --check list.csv {options}")
}

pub fn verdicts(exit_code: Int, rows: [Str]) -> CommandResult {
  CommandResult { exit_code, stdout: "path,status,detail\n" + rows.map(row => "{row}\n").join("") }
}

pub fn attention_warning(rows: Int) -> Text {
  "Warning: the report has {rows} {if rows == 1 { "row" } else { "rows" }} under \"Needs attention\".\n"
}
