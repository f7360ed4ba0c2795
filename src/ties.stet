// Builds the ties along which obligations pass among a tree's entries and its outside folders.
part ties_proofs

import ./obligations { Obligation, Tie, is_honored, passes }
import ./reach { leads_to, rests_on }
import ./tree { Entry, Id, Tree }

// What covers a folder covers its contents, and what covers a link covers what it leads to. For a
// link to an outside folder, that's all that can be reached from there.
pub fn covering_ties(tree: Tree) -> List<Tie> {
  claim has_all_covering_ties(result, tree)

  var ties = List<Tie>()
  for id, entry in tree.entries {
    if entry.parent is some(parent) { ties.push(Tie { from: parent, to: id }) }
    if entry.target is some(target) { ties.push(Tie { from: id, to: target, is_link: true }) }
    tie_names(edit ties, id, entry.document)
  }

  for id, entry in tree.entries {
    exit = entry.exit else continue
    ties.push(Tie { from: id, to: tree.outside_id(exit), is_link: true })
  }

  for position, folder in tree.outside {
    from = tree.outside_id(position)
    ties.append(folder.targets.map(target => Tie { from, to: target }))
    ties.append(folder.onward.map(next => Tie { from, to: tree.outside_id(next) }))
  }

  ties
}

// What stays needs its folder, and a link needs all that it passes. That says nothing of what else
// is in those folders, which is why these are spread apart from the covering ties, and after them.
pub fn supporting_ties(tree: Tree) -> List<Tie> {
  claim every from: Id {
    every to: Id {
      if rests_on(tree, from, to) { has_tie(result, from, to) }
    }
  }

  var ties = List<Tie>()
  for id, entry in tree.entries {
    invariant every done in 0..id { is_supported(ties, done, tree.entries[done]) }

    if entry.parent is some(parent) { ties.push(Tie { from: id, to: parent }) }
    for passed in entry.way { ties.push(Tie { from: id, to: passed, is_link: true }) }
    tie_names(edit ties, id, entry.document)
  }

  for position, folder in tree.outside {
    invariant every done in 0..position {
      every passed in tree.outside[done].way { has_tie(ties, tree.outside_id(done), passed) }
    }

    from = tree.outside_id(position)
    ties.append(folder.way.map(passed => Tie { from, to: passed }))
  }

  ties
}

// A document's names keep each other, by way of the first.
fn tie_names(edit ties: List<Tie>, name: Id, first_name: Id) {
  if name == first_name { return }
  ties.push(Tie { from: name, to: first_name, is_link: true })
  ties.push(Tie { from: first_name, to: name, is_link: true })
}
