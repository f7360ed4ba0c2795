// The words for paths, sizes, terms, rules and troubles.
import codec
import printf
import system
import unicode
import ./schedule { Rule }
import ./terms { Term }
import ./tree { Amount, Fault, Id, Tree, Trouble, top }

// The entry's path, with a slash after a folder's.
pub fn path(tree: Tree, id: Id) -> Text {
  if id == top { return "./" }
  quoted(with_slash(tree.path(id), tree.entries[id].kind is :folder))
}

// A path as a disposal list has it. It starts with ./ so that no spreadsheet takes it for a
// formula.
pub fn listed(path: Str, is_folder: Bool) -> Text {
  shown = quoted(with_slash(path, is_folder))
  if shown.strip_prefix("\"") is some(rest) { "\"./{rest}" } else { "./{shown}" }
}

pub fn listed_entry(tree: Tree, id: Id) -> Text {
  listed(tree.path(id), tree.entries[id].kind is :folder)
}

fn with_slash(path: Str, is_folder: Bool) -> Text {
  if is_folder { "{path}/" } else { path }
}

// Quotes a path that could be misread. Someone will delete by these paths, so no two may look the
// same for want of a control character, and none may forge a line of the report.
pub fn quoted(text: Str) -> Text {
  is_plain = text == unicode.trim(text)
    and not text.starts_with("\"")
    and not text.char_list().any(char => char.is_unsafe_to_print())
  if is_plain { return text }

  var shown = "\""
  for char in text.chars {
    if char.is_unsafe_to_print() {
      for byte in system.raw_name_bytes("{char}") { shown.add("\\x{codec.hex([byte])}") }
    } else {
      if char is '"' | '\\' { shown.push('\\') }
      shown.push_char(char)
    }
  }

  shown + "\""
}

pub fn files(amount: Amount) -> Text { amount.files.with_noun("file", "files") }

pub fn size(amount: Amount) -> Text {
  bytes = Int.of(amount.bytes) else return "over {printf.format_size(Int.max_value(), :decimal)}"
  printf.format_size(bytes, :decimal)
}

pub fn term(kept: Term) -> Text {
  match kept {
    :nothing => "no period"
    :through(last) => if kept.due_date() is some(due) { "due {due}" } else { "kept through {last}" }
    :until_closed => "client is open"
    :unclassified => "unclassified"
    :unreadable => "unreadable"
    :forever => "kept forever"
    :held => "on hold"
  }
}

pub fn rule(written: Rule) -> Text {
  "line {written.line} ({quoted(written.text.replace("\t", " "))})"
}

pub fn trouble(found: Trouble) -> Text {
  match found {
    :unopened(reason) => "can't be opened: {reason}"
    :unlisted(reason) => "can't be listed: {reason}"
    :unexamined(reason) => "can't be examined: {reason}"
    :not_a_document => "a pipe, socket or device"
    :broken_link => "a broken link"
    :unfollowed(reason) => "a link that can't be followed: {reason}"
    :unseen_target => "a link to something that the survey didn't find"
    :fault_outside(fault) => "a link that can't be followed: {place_at_fault(fault.value)}"
  }
}

pub fn place_at_fault(fault: Fault) -> Text { "{quoted(fault.path)} ({trouble(fault.trouble)})" }
