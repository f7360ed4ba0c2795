// Finds the files that the schedule says to overlook, such as Thumbs.db.
import ./patterns { untrimmed_key }
import ./schedule { Schedule }
import ./tree { Entry, Tree }

// Whether each entry is ignored.
pub fn ignored_files(tree: Tree, schedule: Schedule) -> List<Bool> {
  tree.entries.map(entry => first_line(schedule, entry) is not none)
}

// The number of the first line that ignores this entry.
pub fn first_line(schedule: Schedule, entry: Entry) -> Int? {
  if entry.kind is not :file or schedule.ignores.is_empty() { return none }

  key = untrimmed_key(entry.name)
  schedule.ignores.first_where(ignore => ignore.name.matches(key))?.line
}
