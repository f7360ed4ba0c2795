// Decides how long each entry has to stay, and which folders are due.
part survey_proofs

import time { Date }
import ./obligations { Obligation, Tie, is_honored, spread }
import ./reach { goes_by, is_descent, leads_to, rests_on }
import ./terms
import ./tree { Amount, Entry, Id, OutsideFolder, Tree, is_within, top }

// Each list has a place for each entry. In `carried` and `kept`, those of the outside folders
// come next, so that many links to a folder with many ways back need few ties.
pub type Survey {
  pub readonly tree: Tree,
  pub readonly own: List<Obligation>,      // what the entry's path and condition ask for
  pub readonly carried: List<Obligation>,  // the longest that covers the entry and all that's in it
  pub readonly kept: List<Obligation>,     // the longest that its removal would break
  pub readonly is_ignored: List<Bool>,
}
  claim @own.size == @tree.entries.size
  claim are_files(@tree, @is_ignored)
  claim @carried.size == @own.size + @tree.outside.size and @kept.size == @carried.size
  claim every id in 0..@own.size { @own[id].term.rank() <= @carried[id].term.rank() }
  claim every id in 0..@kept.size { @carried[id].term.rank() <= @kept[id].term.rank() }
  claim every id, entry in @tree.entries { covers(@carried, id, entry) }
  claim every id, entry in @tree.entries { supports(@kept, id, entry) }
  claim every id, entry in @tree.entries {
    if entry.exit is some(exit) { passes(@carried, id, @own.size + exit) }
  }
  claim every at, folder in @tree.outside {
    (every target in folder.targets { passes(@carried, @own.size + at, target) })
      and (every next in folder.onward { passes(@carried, @own.size + at, @own.size + next) })
      and every passed in folder.way { passes(@kept, @own.size + at, passed) }
  }

pub spec fn are_files(tree: Tree, is_marked: [Bool]) -> Bool {
  is_marked.size == tree.entries.size and every id, entry in tree.entries {
    if is_marked[id] { entry.kind is :file }
  }
}

pub spec fn passes(obligations: [Obligation], from: Int, to: Int) -> Bool {
  0 <= from < obligations.size
    and 0 <= to < obligations.size
    and obligations[from].term.rank() <= obligations[to].term.rank()
}

spec fn covers(carried: [Obligation], id: Int, entry: Entry) -> Bool {
  (if entry.parent is some(parent) { passes(carried, parent, id) })
    and (if entry.target is some(target) { passes(carried, id, target) })
    and passes(carried, id, entry.document)
    and passes(carried, entry.document, id)
}

spec fn supports(kept: [Obligation], id: Int, entry: Entry) -> Bool {
  (if entry.parent is some(parent) { passes(kept, id, parent) })
    and every passed in entry.way { passes(kept, id, passed) }
}

pub fn Survey.new(
  take tree: Tree,
  take own: List<Obligation>,
  take is_ignored: List<Bool>,
) -> Survey {
  require own.size == tree.entries.size
  proved require are_files(tree, is_ignored)
  claim result.tree == old tree and result.own == old own and result.is_ignored == old is_ignored

  count = tree.entries.size + tree.outside.size
  carried = spread(own, all_covering_ties(tree), count)
  kept = spread(carried, all_supporting_ties(tree), count)
  Survey { tree, own, carried, kept, is_ignored }
}

pub fn all_covering_ties(tree: Tree) -> List<Tie> {
  claim has_all_covering_ties(result, tree)

  covering_ties(tree) + outside_covering_ties(tree)
}

pub fn all_supporting_ties(tree: Tree) -> List<Tie> {
  claim every from: Id {
    every to: Id {
      if rests_on(tree, from, to) { has_tie(result, from, to) }
    }
  }

  supporting_ties(tree) + outside_supporting_ties(tree)
}

// What covers a folder covers its contents, and what covers a link covers what it leads to.
fn covering_ties(tree: Tree) -> List<Tie> {
  claim every id, entry in tree.entries { has_covering_ties(result, id, entry) }

  var ties = List<Tie>()
  for id, entry in tree.entries {
    if entry.parent is some(parent) { ties.push(Tie { from: parent, to: id }) }
    if entry.target is some(target) { ties.push(Tie { from: id, to: target, is_link: true }) }
    tie_names(edit ties, id, entry.document)
  }

  ties
}

// What stays needs its folder, and a link needs all that it passes. That says nothing of what else
// is in those folders, which is why these are spread apart from the covering ties, and after them.
fn supporting_ties(tree: Tree) -> List<Tie> {
  claim every id, entry in tree.entries { has_supporting_ties(result, id, entry) }

  var ties = List<Tie>()
  for id, entry in tree.entries {
    if entry.parent is some(parent) { ties.push(Tie { from: id, to: parent }) }
    for passed in entry.way { ties.push(Tie { from: id, to: passed, is_link: true }) }
    tie_names(edit ties, id, entry.document)
  }

  ties
}

// What covers a link to an outside folder covers all that can be reached from there.
fn outside_covering_ties(tree: Tree) -> List<Tie> {
  claim every id, entry in tree.entries {
    if entry.exit is some(exit) { has_tie(result, id, tree.entries.size + exit) }
  }

  claim every at, folder in tree.outside { has_outside_ties(result, tree.entries.size, at, folder) }

  first = tree.entries.size
  var ties = List<Tie>()
  for id, entry in tree.entries {
    if entry.exit is some(exit) { ties.push(Tie { from: id, to: first + exit, is_link: true }) }
  }

  for at, folder in tree.outside {
    ties.append(folder.targets.map(target => Tie { from: first + at, to: target }))
    ties.append(folder.onward.map(next => Tie { from: first + at, to: first + next }))
  }

  ties
}

fn outside_supporting_ties(tree: Tree) -> List<Tie> {
  claim every at, folder in tree.outside {
    every passed in folder.way { has_tie(result, tree.entries.size + at, passed) }
  }

  var ties = List<Tie>()
  for at, folder in tree.outside {
    for passed in folder.way { ties.push(Tie { from: tree.entries.size + at, to: passed }) }
  }

  ties
}

pub spec fn has_tie(ties: [Tie], from: Int, to: Int) -> Bool {
  any tie in ties { tie.from == from and tie.to == to }
}

spec fn has_covering_ties(ties: [Tie], id: Int, entry: Entry) -> Bool {
  (if entry.parent is some(parent) { has_tie(ties, parent, id) })
    and (if entry.target is some(target) { has_tie(ties, id, target) })
    and (entry.document == id
      or (has_tie(ties, id, entry.document) and has_tie(ties, entry.document, id)))
}

spec fn has_supporting_ties(ties: [Tie], id: Int, entry: Entry) -> Bool {
  (if entry.parent is some(parent) { has_tie(ties, id, parent) })
    and every passed in entry.way { has_tie(ties, id, passed) }
}

spec fn has_outside_ties(ties: [Tie], first: Int, at: Int, folder: OutsideFolder) -> Bool {
  (every target in folder.targets { has_tie(ties, first + at, target) })
    and every next in folder.onward { has_tie(ties, first + at, first + next) }
}

// Whether these include all of the covering ties.
pub spec fn has_all_covering_ties(ties: [Tie], tree: Tree) -> Bool {
  (every id, entry in tree.entries {
    has_covering_ties(ties, id, entry)
      and if entry.exit is some(exit) { has_tie(ties, id, tree.entries.size + exit) }
  }) and every at, folder in tree.outside { has_outside_ties(ties, tree.entries.size, at, folder) }
}

// Such ties carry an obligation along any step.
pub proof fn carried_by_ties(tree: Tree, ties: [Tie], obligations: [Obligation], from: Id, to: Id) {
  require obligations.size == tree.entries.size + tree.outside.size
  require has_all_covering_ties(ties, tree), every tie in ties { is_honored(obligations, tie) }
  claim if leads_to(tree, from, to) { passes(obligations, from, to) }
}

// A document's names keep each other, by way of the first.
fn tie_names(edit ties: List<Tie>, name: Id, first_name: Id) {
  if name == first_name { return }
  ties.push(Tie { from: name, to: first_name, is_link: true })
  ties.push(Tie { from: first_name, to: name, is_link: true })
}

// Whether removing the entry on that day would break an obligation.
pub fn Survey.is_kept(self, id: Id, day: Date) -> Bool { @kept[id].term.binds_on(day) }

// Whether the entry can be removed on that day, with all that's in it. An ignored file goes only
// when its folder does, and the top never goes.
pub fn Survey.is_due(self, id: Id, day: Date) -> Bool {
  claim if result { not @is_kept(id, day) }
  claim if id < @own.size and not @is_ignored[id] { result == not @is_kept(id, day) }
  claim if id < @own.size
      and @is_ignored[id]
      and @tree.entries[id].parent is some(parent)
      and @tree.entries[parent].kind is :folder {
    result == (parent != top and not @is_kept(parent, day))
  }

  if @is_kept(id, day) { return false }
  if @is_ignored.get(id) != true { return true }

  parent = @tree.entries[id].parent else return false
  parent != top and @tree.entries[parent].kind is :folder and not @is_kept(parent, day)
}

// Adds up those of these entries that aren't ignored.
pub fn Survey.measure(self, ids: [Id]) -> Amount {
  @tree.measure(ids.filter(id => not @is_ignored[id]))
}

// The outermost folders that are due. The top is never one of them, so its folders are listed.
pub fn Survey.due_folders(self, day: Date) -> List<Id> {
  claim every id in result { id < @kept.size and not @kept[id].term.binds_on(day) }

  // Every due folder is listed, or else the one above it is due too.
  claim every id, entry in @tree.entries {
    if entry.kind is :folder and entry.parent is some(parent) and not @kept[id].term.binds_on(day) {
      result.has(id) or (parent != top and not @kept[parent].term.binds_on(day))
    }
  }

  @tree.ids().filter(id => @is_outermost_due_folder(id, day))
}

// Those folders, and the due files and links outside them, in the tree's order.
pub fn Survey.due_entries(self, day: Date) -> List<Id> {
  claim every id in result {
    top < id < @own.size and @is_due(id, day) and not @is_ignored[id]
  }

  // Everything that's due is listed, or else its folder is due too.
  claim every id, entry in @tree.entries {
    if entry.parent is some(parent) and @is_due(id, day) {
      result.has(id) == (parent == top or not @is_due(parent, day))
    }
  }

  @tree.ids().filter(id => @is_outermost_due(id, day))
}

pub fn Survey.is_outermost_due_folder(self, id: Id, day: Date) -> Bool {
  @tree.entries[id].kind is :folder and @is_outermost_due(id, day)
}

fn Survey.is_outermost_due(self, id: Id, day: Date) -> Bool {
  parent = @tree.entries[id].parent else return false
  @is_due(id, day) and (parent == top or not @is_due(parent, day))
}
