// Schedules and files that the scenes of several subjects share.
import io
import ../helpers { in_tree, make_tree }
import ../main { with_schedule }
import ./commands { list_header }

// Makes these files below the folder t, with these contents.
pub fn write_files(files: [(Str, Str)]) {
  for (path, contents) in files {
    make_tree([path])
    io.save(in_tree(path), contents)
  }
}

// Runs a scene with just these lines in the schedule. Each of these files has two bytes.
pub fn with_small_files(files: [Str], lines: [Str], scene: fn()) {
  with_schedule(lines.join("\n"), () => {
    write_files(files.map(path => (path, "x\n")))
    scene()
  })
}

pub const letters_rule = `keep 6 years after closing: {client}/letters`

pub const any_year = `keep 7 years after year end: {client}/*{year}*`

// Runs a scene in which a name may have more than its year. Each of these files has two bytes.
pub fn with_loose_years(files: [Str], more_lines: [Str] = [], scene: fn()) {
  with_small_files(files, [any_year, "year end 31 March: Acme"][..] + more_lines, scene)
}

// A list of these paths and due dates, each with one file of two bytes.
pub fn list_of(rows: [(Str, Str)]) -> Text {
  list_header + rows.map(((path, due)) => "./{path},{due},{any_year},1,2\n").join("")
}
