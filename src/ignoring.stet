// Finds the files that the schedule says to ignore, such as Thumbs.db.
import ./names { untrimmed_key }
import ./schedule { Ignore, Schedule }
import ./tree { Entry, Tree }

// Whether this is a file whose own name matches an ignore line.
pub spec fn is_ignored_file(schedule: Schedule, entry: Entry) -> Bool {
  entry.kind is :file and any ignore in schedule.ignores { matches(ignore, entry) }
}

spec fn matches(ignore: Ignore, entry: Entry) -> Bool {
  ignore.name.matches(untrimmed_key(entry.name)) returns _
    and ignore.name.matches(untrimmed_key(entry.name))
}

pub spec fn marks_ignored(tree: Tree, schedule: Schedule, is_ignored: [Bool]) -> Bool {
  is_ignored.size == tree.entries.size
    and every id, entry in tree.entries { is_ignored[id] == is_ignored_file(schedule, entry) }
}

// Whether each entry is ignored.
pub fn ignored_files(tree: Tree, schedule: Schedule) -> List<Bool> {
  claim marks_ignored(tree, schedule, result)

  tree.entries.map(entry => first_line(schedule, entry) is not none)
}

// The number of the first line that ignores this entry.
pub fn first_line(schedule: Schedule, entry: Entry) -> Int? {
  claim (result is not none) == is_ignored_file(schedule, entry)

  first_match(schedule.ignores, entry)
}

// Whether a line matches any file, even one that an earlier line matches too.
pub fn matches_any(ignore: Ignore, tree: Tree) -> Bool {
  alone = [ignore]
  tree.entries.any(entry => first_match(alone, entry) is not none)
}

fn first_match(ignores: [Ignore], entry: Entry) -> Int? {
  if entry.kind is not :file or ignores.is_empty() { return none }

  key = untrimmed_key(entry.name)
  ignores.first_where(ignore => ignore.name.matches(key))?.line
}
