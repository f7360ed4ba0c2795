// The disposal list, which is signed off weeks before anything on it is deleted.
import codec
import csv
import system
import time { Date }
import ./assessment { Assessment }
import ./schedule { Mistake }
import ./tree { Amount }
import ./wording

// What was approved. `path` is as `Tree.path` gives it. `amount` is none if a count is larger than
// any tree's.
pub data Row { path: Text, is_folder: Bool, amount: Amount? }

pub fn write(assessment: Assessment, day: Date) -> Text {
  survey = assessment.survey
  var text = "path,due,rule,files,bytes\n"
  for id in survey.due_entries(day) {
    due = survey.kept[id].term.due_date() else panic("what's due has had a period")
    rule = survey.kept[id].rule else panic("a period comes from a rule")
    amount = survey.measure(survey.tree.subtree(id))
    cells: List<Text> = [
      wording.listed_entry(survey.tree, id),
      "{due}",
      assessment.schedule.rules[rule].text,
      "{amount.files}",
      "{amount.bytes}",
    ]
    csv.add_exact_row(edit text, cells, ',', :lf)
  }

  text
}

// Reads a list that may have been through a spreadsheet. Fails with the first line that's wrong.
pub fn read(contents: [u8]) -> List<Row> {
  // Bytes that aren't UTF-8 do no harm in other columns, and no listed path has them unescaped.
  text = system.decode_file_name(contents)
  var reader = csv.reader(text, ',')
  columns = read_header(edit reader)
  var rows = List<Row>(), taken = TakenPaths {}
  while next_row(edit reader) {
    line = reader.line
    cells = columns.map(column => reader.row.get(column) else "")
    if cells.all(cell => cell.is_empty()) { continue }

    row = read_row(cells[0], cells[1], cells[2]) catch e {
      fail Mistake { line, message: e.message }
    }

    if taken.add(row.path, line) is some(earlier) {
      fail Mistake {
        line,
        message: "this path and line {earlier}'s are the same, or one is in the other",
      }
    }

    rows.push(row)
  }

  rows
}

fn next_row(edit reader: csv.Reader) -> Bool {
  reader.next() catch e { fail Mistake { line: e.line, message: "{e.kind.message()}" } }
}

// The positions of the columns path, files and bytes.
fn read_header(edit reader: csv.Reader) -> List<Size> {
  while next_row(edit reader) and reader.row.all(cell => cell.is_empty()) {}

  ["path", "files", "bytes"].map(name => {
    if reader.row.count(cell => cell == name) != 1 {
      fail Mistake { line: reader.line, message: "expected just one column headed {name}" }
    }

    reader.row.find_where(cell => cell == name) else panic("it was counted")
  })
}

table Problem | message: Str {
  bad_path    | "expected a path just as --list prints it, such as ./Acme/2010/"
  bad_count   | "expected files and bytes in plain digits"
}

fn read_row(shown: Str, files: Str, bytes: Str) -> Row {
  written = unquoted(shown) else fail Problem.bad_path
  below = written.strip_prefix("./") else fail Problem.bad_path
  is_folder = below.ends_with("/")
  path = below.trim_suffix("/")

  // Each path has just one spelling, which rules out any quote or escape that isn't needed.
  if not path.split('/').all(is_name) or wording.listed(path, is_folder) != shown {
    fail Problem.bad_path
  }

  if not is_digits(files) or not is_digits(bytes) { fail Problem.bad_count }
  Row { path, is_folder, amount: amount_of(files, bytes) }
}

// Undoes `wording.quoted`, but also accepts some text that it never gives.
fn unquoted(shown: Str) -> Text? {
  inside = shown.strip_prefix("\"") else return Text(shown)
  var rest = (try inside.strip_suffix("\"")).bytes, bytes = List<u8>()
  while rest.cut('\\') is (plain, some(escape)) {
    bytes.extend(plain)
    if escape.starts_with("x") {
      bytes.extend(try codec.from_hex(try escape.slice(1, 3)))
      rest = escape[3..]
    } else {
      bytes.push(try escape.first())
      rest = escape[1..]
    }
  }

  system.decode_file_name(bytes + rest)
}

fn is_name(name: Str) -> Bool { name is not "" | "." | ".." and not name.has('\0') }

fn is_digits(count: Str) -> Bool {
  not count.is_empty() and count.bytes.all(byte => byte.is_digit())
}

fn amount_of(files: Str, bytes: Str) -> Amount? {
  Amount { files: try files.to_int(), bytes: i128.parse(bytes) catch _ { return none } }
}

// The rows' paths so far, as a tree of names. A name's key has the number of the one above it.
type TakenPaths { names: Map<(Size, Text), Taken> = Map() }

// `line` is the first whose path has this name, and `is_last` says whether it ends there.
type Taken { number: Size, line: Int, is_last: Bool }

// Returns an earlier line whose path is the same, or is above or below this one.
fn TakenPaths.add(edit self, path: Str, line: Int) -> Int? {
  names = path.split('/').list()
  var above: Size = 0
  for at, name in names {
    is_last = at == names.size - 1
    taken = @names.get_or_insert((above, name), Taken { number: @names.size + 1, line, is_last })
    if taken.line != line and (taken.is_last or is_last) { return taken.line }
    above = taken.number
  }

  none
}
