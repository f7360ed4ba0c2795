// Decides how long each entry has to stay, and which folders are due.
import time { Date }
import ./obligations { Obligation, Tie, spread }
import ./tree { Id, Tree, top }

// Each list has an obligation for each entry.
pub type Survey {
  pub readonly tree: Tree,
  pub readonly own: List<Obligation>,      // what the entry's path and condition ask for
  pub readonly carried: List<Obligation>,  // the longest that covers the entry and all that's in it
  pub readonly kept: List<Obligation>,     // the longest that its removal would break
}

pub fn Survey.new(take tree: Tree, take own: List<Obligation>) -> Survey {
  carried = spread(own, covering_ties(tree))
  kept = spread(carried, supporting_ties(tree))
  Survey { tree, own, carried, kept }
}

// What covers a folder covers its contents.
fn covering_ties(tree: Tree) -> List<Tie> {
  var ties = List<Tie>()
  for id, entry in tree.entries {
    if entry.parent is some(parent) { ties.push(Tie { from: parent, to: id }) }
  }

  ties
}

// What stays needs its folder. That says nothing of the folder's other contents, which is why these
// are spread apart from the covering ties, and after them.
fn supporting_ties(tree: Tree) -> List<Tie> {
  var ties = List<Tie>()
  for id, entry in tree.entries {
    if entry.parent is some(parent) { ties.push(Tie { from: id, to: parent }) }
  }

  ties
}

// Whether the entry can be removed on that day, with all that's in it.
pub fn Survey.is_due(self, id: Id, day: Date) -> Bool { not @kept[id].term.binds_on(day) }

// The outermost folders that are due. The top is never one of them, so its folders are listed.
pub fn Survey.due_folders(self, day: Date) -> List<Id> {
  @tree.ids().filter(id => @is_outermost_due_folder(id, day))
}

fn Survey.is_outermost_due_folder(self, id: Id, day: Date) -> Bool {
  entry = @tree.entries[id]
  parent = entry.parent else return false
  entry.kind is :folder and @is_due(id, day) and (parent == top or not @is_due(parent, day))
}
