// The terms in which claims say what can be reached from where. They go by the tree alone, and not
// by the ties that they're used to check.
import ./tree { Id, Tree }

// Whether one step leads from `from` to `to`: into a folder, along a symbolic link, or to another
// name of the same file. Either may be an outside folder, numbered as in a Survey.
pub spec fn leads_to(tree: Tree, from: Id, to: Id) -> Bool {
  first_outside = tree.entries.size
  if from >= first_outside {
    folder = tree.outside.get(from - first_outside) else return false
    folder.targets.has(to) or any next in folder.onward { to == first_outside + next }
  } else if to >= first_outside {
    tree.entries[from].exit is some(exit) and to == first_outside + exit
  } else {
    tree.entries[to].parent == from
      or tree.entries[from].target == to
      or tree.entries[from].document == tree.entries[to].document
  }
}

// Whether this is a link that passes the entry, or an outside folder with such a link in it.
pub spec fn goes_by(tree: Tree, from: Id, passed: Id) -> Bool {
  if from < tree.entries.size { return tree.entries[from].way.has(passed) }
  tree.outside.get(from - tree.entries.size) is some(folder) and folder.way.has(passed)
}

// Whether `to` is the folder of `from`, or is on its way.
pub spec fn rests_on(tree: Tree, from: Id, to: Id) -> Bool {
  goes_by(tree, from, to) or (from < tree.entries.size and tree.entries[from].parent == to)
}

// Whether each entry after the first is directly in the one before it.
pub spec fn is_descent(tree: Tree, ids: [Id]) -> Bool {
  every at in 1..ids.size {
    ids[at] < tree.entries.size and tree.entries[ids[at]].parent == ids[at - 1]
  }
}
