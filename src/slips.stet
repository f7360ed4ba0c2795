// A comment after a path, or quotes around it, would be read as part of a folder's name, and the
// line would then protect nothing. Real names have such marks too, so the schedule alone can't
// tell. A line that has one is a mistake unless the tree has what it names.
import ./classify { Classification }
import ./ignoring
import ./names { name_key }
import ./schedule { Mistake, Role, Schedule, Subject }
import ./tree { Tree }

table Slip    | advice: Str {
  comment     | "a comment needs a line of its own"
  quotes      | "a name or a path takes no quotes"
  backslash   | "the names in a path are joined by /"
  punctuation | "a line has one path, in which punctuation stands for itself"
}

// The marks that are unusual even in a client's name.
fn slip_in_name(name: Str) -> Slip? {
  if name.has('#') { return :comment }

  // An apostrophe further on is just O'Brien's.
  is_quoted = name.char_list().any(char => char is '"' | '`' | '“' | '”' | '„' | '«' | '»')
    or name.trim().char_list().first() is some('\'' | '‘' | '’')
  if is_quoted { :quotes } else { none }
}

fn slip_in_path(path: Str) -> Slip? {
  for name in path.split('/') {
    if slip_in_name(name) is some(slip) { return slip }
  }

  if path.has('\\') { return :backslash }
  if path.find_in(punctuation) is not none { :punctuation } else { none }
}

// These start a remark, a list of paths or a shell's set of characters.
const punctuation = ascii_set(",;:|([")

// A line that has a slip's marks.
type Suspect { line: Int, role: Role, slip: Slip }

// The first line that has a slip's marks, and names nothing in the tree.
pub fn find_mistake(schedule: Schedule, tree: Tree, found: Classification) -> Mistake? {
  suspects = schedule.subjects.filter_map(subject => {
    Suspect { line: subject.line, role: subject.role, slip: try slip_in(subject, schedule) }
  })

  if suspects.is_empty() { return none }

  present = clients_in(tree, schedule)
  mistaken = try suspects.first_where(suspect => match suspect.role {
    :rule(position) => found.matches[position].is_empty()
    :ignore(position) => not ignoring.matches_any(schedule.ignores[position], tree)
    :client(key) => not present.has(key)
  })

  Mistake { line: mistaken.line, message: "this line matches nothing: {mistaken.advice()}" }
}

fn Suspect.advice(self) -> Text {
  match @role {
    :rule(_) | :ignore(_) => "{@slip.advice}; ? can stand for a mark in a name that isn't there yet"
    :client(_) => @slip.advice
  }
}

// The keys of the listed clients that anything in the tree is named after.
fn clients_in(tree: Tree, schedule: Schedule) -> Set<Text> {
  var present = Set<Text>()
  for entry in tree.entries {
    key = name_key(entry.name)
    if schedule.clients.has(key) { present.add(key) }
  }

  present
}

fn slip_in(subject: Subject, schedule: Schedule) -> Slip? {
  match subject.role {
    :rule(_) | :ignore(_) => slip_in_path(without_clients(subject.written, schedule))
    :client(_) => slip_in_name(subject.written)
  }
}

// The marks in a listed client's name are meant, whether it's listed before the path or after.
fn without_clients(path: Str, schedule: Schedule) -> Text {
  path.split('/').filter(step => not schedule.clients.has(name_key(step))).join("/")
}
