// Decides how long each entry has to stay, and which folders are due.
import time { Date }
import ./obligations { Obligation, Tie, spread }
import ./tree { Id, Tree, top }

// Each list has an obligation for each entry.
pub type Survey {
  pub readonly tree: Tree,
  pub readonly own: List<Obligation>,      // what the entry's path and condition ask for
  pub readonly carried: List<Obligation>,  // the longest that covers the entry and all that's in it
  pub readonly kept: List<Obligation>,     // the longest that its removal would break
}

pub fn Survey.new(take tree: Tree, take own: List<Obligation>) -> Survey {
  carried = spread(own, covering_ties(tree))
  kept = spread(carried, supporting_ties(tree))
  Survey { tree, own, carried, kept }
}

// What covers a folder covers its contents, and what covers a link covers what it leads to.
fn covering_ties(tree: Tree) -> List<Tie> {
  var ties = List<Tie>()
  for id, entry in tree.entries {
    if entry.parent is some(parent) { ties.push(Tie { from: parent, to: id }) }
    if entry.target is some(target) { ties.push(Tie { from: id, to: target, is_link: true }) }
    tie_names(edit ties, id, entry.document)
  }

  ties
}

// What stays needs its folder, and a link needs all that it passes. That says nothing of what else
// is in those folders, which is why these are spread apart from the covering ties, and after them.
fn supporting_ties(tree: Tree) -> List<Tie> {
  var ties = List<Tie>()
  for id, entry in tree.entries {
    if entry.parent is some(parent) { ties.push(Tie { from: id, to: parent }) }
    for passed in entry.way { ties.push(Tie { from: id, to: passed, is_link: true }) }
    tie_names(edit ties, id, entry.document)
  }

  ties
}

// A document's names keep each other, by way of the first.
fn tie_names(edit ties: List<Tie>, name: Id, first_name: Id) {
  if name == first_name { return }
  ties.push(Tie { from: name, to: first_name, is_link: true })
  ties.push(Tie { from: first_name, to: name, is_link: true })
}

// Whether the entry can be removed on that day, with all that's in it.
pub fn Survey.is_due(self, id: Id, day: Date) -> Bool { not @kept[id].term.binds_on(day) }

// The outermost folders that are due. The top is never one of them, so its folders are listed.
pub fn Survey.due_folders(self, day: Date) -> List<Id> {
  @tree.ids().filter(id => @is_outermost_due_folder(id, day))
}

pub fn Survey.is_outermost_due_folder(self, id: Id, day: Date) -> Bool {
  entry = @tree.entries[id]
  parent = entry.parent else return false
  entry.kind is :folder and @is_due(id, day) and (parent == top or not @is_due(parent, day))
}
