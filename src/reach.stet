// The terms in which claims say what can be reached from where. They go by the tree alone, and not
// by the ties that they're used to check.
import ./tree { Id, Tree }

// The position in `tree.outside` that an id stands for. This undoes `Tree.outside_id` without
// calling it, so that a slip there breaks a proof.
spec fn outside_position(tree: Tree, id: Id) -> Size? { Size.of(id - tree.entries.size) }

// Whether one step leads from `from` to `to`: into a folder, along a symbolic link, or to another
// name of the same file. Either may be an outside folder.
pub spec fn leads_to(tree: Tree, from: Id, to: Id) -> Bool {
  if outside_position(tree, from) is some(position) {
    folder = tree.outside.get(position) else return false
    folder.targets.has(to) or (outside_position(tree, to) is some(next) and folder.onward.has(next))
  } else if outside_position(tree, to) is some(exit) {
    tree.entries[from].exit == exit
  } else {
    tree.entries[to].parent == from
      or tree.entries[from].target == to
      or tree.entries[from].document == tree.entries[to].document
  }
}

// Whether this is a link that passes the entry, or an outside folder with such a link in it.
pub spec fn goes_by(tree: Tree, from: Id, passed: Id) -> Bool {
  position = outside_position(tree, from) else return tree.entries[from].way.has(passed)
  tree.outside.get(position) is some(folder) and folder.way.has(passed)
}

// Whether `to` is the folder of `from`, or is on its way.
pub spec fn rests_on(tree: Tree, from: Id, to: Id) -> Bool {
  goes_by(tree, from, to) or (from < tree.entries.size and tree.entries[from].parent == to)
}

// Whether each entry after the first is directly in the one before it.
pub spec fn is_descent(tree: Tree, ids: [Id]) -> Bool {
  every at in 1..ids.size {
    ids[at] < tree.entries.size and tree.entries[ids[at]].parent == ids[at - 1]
  }
}
