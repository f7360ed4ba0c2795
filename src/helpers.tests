// Helpers that several modules' tests share.
import file_details
import io
import system
import time { Date }

pub fn date(text: Str) -> Date { Date.parse(text) else panic("a test's date is valid") }

pub const seven_years = `keep 7 years after year end: {client}/{year}`

// The schedule that most tests use. Any further lines are numbered from 4.
pub fn usual_schedule(more_lines: [Str] = []) -> Text {
  clients = ["year end 31 March: Acme", "year end 31 December, closed 2020-06-30: Birch"]
  ([seven_years][..] + clients + more_lines).join("\n")
}

// Makes files below the folder t, from lines of these forms:
//
//     a/file             a file that holds its own path
//     a/folder/          an empty folder
//     a/link -> target   a symbolic link
//     a/name = b/file    a hard link
//     a/pipe|            a named pipe
//     a/name!            takes every permission from what an earlier line made
pub fn make_tree(lines: [Str]) {
  io.make_folders("t")
  for line in lines {
    (link, target) = line.cut_text(" -> ")
    (name, original) = link.cut_text(" = ")
    path = in_tree(name.trim_chars(marks))
    if name.cut_last('/') is (folder, some(_)) { io.make_folders(in_tree(folder)) }
    if target is some(to) {
      file_details.make_symlink(system.any_path(to), path)
    } else if original is some(from) {
      file_details.make_hard_link(in_tree(from), path)
    } else if name.ends_with("|") {
      file_details.make_pipe(path, 0o644)
    } else if name.ends_with("!") {
      file_details.chmod(path, 0)
    } else if not name.ends_with("/") {
      io.save(path, name, durable: false)
    }
  }
}

const marks = ascii_set("|!")

pub fn in_tree(name: Str) -> Path { system.any_path("t/{name}") }
