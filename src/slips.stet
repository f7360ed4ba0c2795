// A comment after a path, or quotes around it, would be read as part of a folder's name, and the
// line would then protect nothing. Real names have such marks too, so the schedule alone can't
// tell. A line that has one is a mistake unless the tree has what it names.
import ./classify { Classification }
import ./names { name_key, untrimmed_key }
import ./schedule { Mistake, Schedule }
import ./tree { Tree }

pub table Slip | advice: Str {
  comment      | "a comment needs a line of its own"
  quotes       | "a name or a path takes no quotes"
  backslash    | "the names in a path are joined by /"
  punctuation  | "a line has one path, in which punctuation stands for itself"
}

// The marks that are unusual even in a client's name.
pub fn slip_in_name(name: Str) -> Slip? {
  if name.has('#') { return :comment }

  // An apostrophe further on is just O'Brien's.
  is_quoted = name.char_list().any(char => char is '"' | '`' | '“' | '”' | '„' | '«' | '»')
    or name.trim().char_list().first() is some('\'' | '‘' | '’')
  if is_quoted { :quotes } else { none }
}

pub fn slip_in_path(path: Str) -> Slip? {
  for name in path.split('/') {
    if slip_in_name(name) is some(slip) { return slip }
  }

  if path.has('\\') { return :backslash }
  if path.find_in(punctuation) is not none { :punctuation } else { none }
}

// These start a remark, a list of paths or a shell's set of characters.
const punctuation = ascii_set(",;:|([")

// The first line that has a slip's marks, and names nothing in the tree.
pub fn find_mistake(schedule: Schedule, tree: Tree, found: Classification) -> Mistake? {
  if schedule.suspects.is_empty() { return none }

  var present = Set<Text>()
  for entry in tree.entries {
    key = name_key(entry.name)
    if schedule.clients.has(key) { present.add(key) }
  }

  for suspect in schedule.suspects {
    advice: Text = match suspect.subject {
      :rule(position) => {
        if not found.matches[position].is_empty() { continue }
        advice_on_path(suspect.written, schedule) else continue
      }
      :ignore(position) => {
        name = schedule.ignores[position].name
        if tree.entries.any(
          entry => entry.kind is :file and name.matches(untrimmed_key(entry.name))
        ) {
          continue
        }

        advice_on_path(suspect.written, schedule) else continue
      }
      :client(key) => {
        if present.has(key) { continue }
        (slip_in_name(suspect.written) else panic("a suspect name has a slip's marks")).advice
      }
    }

    return Mistake { line: suspect.line, message: "this line matches nothing: {advice}" }
  }

  none
}

fn advice_on_path(path: Str, schedule: Schedule) -> Text? {
  slip = try slip_in_path(without_clients(path, schedule))
  "{slip.advice}; ? can stand for a mark in a name that isn't there yet"
}

// The marks in a listed client's name are meant, whether it's listed before the path or after.
fn without_clients(path: Str, schedule: Schedule) -> Text {
  path.split('/').filter(step => not schedule.clients.has(name_key(step))).join("/")
}
