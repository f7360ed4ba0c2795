// The terms and the lemma for the claims about ties.
part of ties

pub spec fn has_tie(ties: [Tie], from: Int, to: Int) -> Bool {
  any tie in ties { tie.from == from and tie.to == to }
}

// Whether these include all of the covering ties.
pub spec fn has_all_covering_ties(ties: [Tie], tree: Tree) -> Bool {
  (every id, entry in tree.entries {
    is_entry_tied(ties, id, entry)
      and if entry.exit is some(exit) { has_tie(ties, id, tree.outside_id(exit)) }
  })
    and every position, folder in tree.outside {
      (every target in folder.targets { has_tie(ties, tree.outside_id(position), target) })
        and every next in folder.onward {
          has_tie(ties, tree.outside_id(position), tree.outside_id(next))
        }
    }
}

spec fn is_entry_tied(ties: [Tie], id: Int, entry: Entry) -> Bool {
  (if entry.parent is some(parent) { has_tie(ties, parent, id) })
    and (if entry.target is some(target) { has_tie(ties, id, target) })
    and (entry.document == id
      or (has_tie(ties, id, entry.document) and has_tie(ties, entry.document, id)))
}

spec fn is_supported(ties: [Tie], id: Int, entry: Entry) -> Bool {
  (if entry.parent is some(parent) { has_tie(ties, id, parent) })
    and every passed in entry.way { has_tie(ties, id, passed) }
}

// Such ties carry an obligation along any step.
pub proof fn carried_by_ties(tree: Tree, ties: [Tie], obligations: [Obligation], from: Id, to: Id) {
  require obligations.size == tree.id_count()
  require has_all_covering_ties(ties, tree), every tie in ties { is_honored(obligations, tie) }
  claim if leads_to(tree, from, to) { passes(obligations, from, to) }
}
