// Decides how long each entry has to stay, and which folders are due.
part survey_proofs

import time { Date }
import ./obligations { Obligation, passes, spread }
import ./reach { goes_by, is_descent, leads_to }
import ./terms
import ./ties { covering_ties, supporting_ties }
import ./tree { Amount, Entry, Id, Tree, is_within, top }

// Each list has a place for each entry, and `carried` and `kept` for each outside folder too.
pub type Survey {
  pub readonly tree: Tree,
  pub readonly own: List<Obligation>,      // what the entry's path and condition ask for
  pub readonly carried: List<Obligation>,  // the longest that covers the entry and all that's in it
  pub readonly kept: List<Obligation>,     // the longest that its removal would break
  pub readonly is_ignored: List<Bool>,
}
  claim @own.size == @tree.entries.size
  claim are_files(@tree, @is_ignored)
  claim @carried.size == @tree.id_count() and @kept.size == @carried.size
  claim every id in 0..@own.size { @own[id].term.rank() <= @carried[id].term.rank() }
  claim every id in 0..@kept.size { @carried[id].term.rank() <= @kept[id].term.rank() }
  claim every id, entry in @tree.entries { covers(@carried, id, entry) }
  claim every id, entry in @tree.entries { supports(@kept, id, entry) }
  claim every id, entry in @tree.entries {
    if entry.exit is some(exit) { passes(@carried, id, @tree.outside_id(exit)) }
  }
  claim every position, folder in @tree.outside {
    (every target in folder.targets { passes(@carried, @tree.outside_id(position), target) })
      and (every next in folder.onward {
        passes(@carried, @tree.outside_id(position), @tree.outside_id(next))
      })
      and every passed in folder.way { passes(@kept, @tree.outside_id(position), passed) }
  }

pub spec fn are_files(tree: Tree, is_marked: [Bool]) -> Bool {
  is_marked.size == tree.entries.size and every id, entry in tree.entries {
    if is_marked[id] { entry.kind is :file }
  }
}

spec fn covers(carried: [Obligation], id: Int, entry: Entry) -> Bool {
  (if entry.parent is some(parent) { passes(carried, parent, id) })
    and (if entry.target is some(target) { passes(carried, id, target) })
    and passes(carried, id, entry.document)
    and passes(carried, entry.document, id)
}

spec fn supports(kept: [Obligation], id: Int, entry: Entry) -> Bool {
  (if entry.parent is some(parent) { passes(kept, id, parent) })
    and every passed in entry.way { passes(kept, id, passed) }
}

pub fn Survey.new(
  take tree: Tree,
  take own: List<Obligation>,
  take is_ignored: List<Bool>,
) -> Survey {
  require own.size == tree.entries.size
  proved require are_files(tree, is_ignored)
  claim result.tree == old tree and result.own == old own and result.is_ignored == old is_ignored

  carried = spread(own, covering_ties(tree), tree.id_count())
  kept = spread(carried, supporting_ties(tree), tree.id_count())
  Survey { tree, own, carried, kept, is_ignored }
}

// Whether removing the entry on that day would break an obligation.
pub fn Survey.is_kept(self, id: Id, day: Date) -> Bool { @kept[id].term.binds_on(day) }

// Whether the entry can be removed on that day, with all that's in it. An ignored file goes only
// when its folder does, and the top never goes.
pub fn Survey.is_due(self, id: Id, day: Date) -> Bool {
  claim if result { not @is_kept(id, day) }
  claim if id < @own.size and not @is_ignored[id] { result == not @is_kept(id, day) }
  claim if id < @own.size
      and @is_ignored[id]
      and @tree.entries[id].parent is some(parent)
      and @tree.entries[parent].kind is :folder {
    result == (parent != top and not @is_kept(parent, day))
  }

  if @is_kept(id, day) { return false }

  // The check asks this of outside folders too, which have no place in `is_ignored`.
  if @tree.is_outside(id) or not @is_ignored[id] { return true }

  parent = @tree.entries[id].parent else return false
  parent != top and @tree.entries[parent].kind is :folder and not @is_kept(parent, day)
}

// Adds up those of these entries that aren't ignored.
pub fn Survey.measure(self, ids: [Id]) -> Amount {
  @tree.measure(ids.filter(id => not @is_ignored[id]))
}

// The outermost folders that are due. The top is never one of them, so its folders are listed.
pub fn Survey.due_folders(self, day: Date) -> List<Id> {
  claim every id in result { id < @kept.size and not @kept[id].term.binds_on(day) }

  // Every due folder is listed, or else the one above it is due too.
  claim every id, entry in @tree.entries {
    if entry.kind is :folder and entry.parent is some(parent) and not @kept[id].term.binds_on(day) {
      result.has(id) or (parent != top and not @kept[parent].term.binds_on(day))
    }
  }

  @tree.ids().filter(id => @is_outermost_due_folder(id, day))
}

// Those folders, and the due files and links outside them, in the tree's order.
pub fn Survey.due_entries(self, day: Date) -> List<Id> {
  claim every id in result {
    top < id < @own.size and @is_due(id, day) and not @is_ignored[id]
  }

  // Everything that's due is listed, or else its folder is due too.
  claim every id, entry in @tree.entries {
    if entry.parent is some(parent) and @is_due(id, day) {
      result.has(id) == (parent == top or not @is_due(parent, day))
    }
  }

  @tree.ids().filter(id => @is_outermost_due(id, day))
}

pub fn Survey.is_outermost_due_folder(self, id: Id, day: Date) -> Bool {
  @tree.entries[id].kind is :folder and @is_outermost_due(id, day)
}

fn Survey.is_outermost_due(self, id: Id, day: Date) -> Bool {
  parent = @tree.entries[id].parent else return false
  @is_due(id, day) and (parent == top or not @is_due(parent, day))
}
