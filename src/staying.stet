// What's due but isn't cleared will stay, so it keeps what it links to as if its period weren't
// over.
part staying_proofs

import time { Date }
import ./obligations { Obligation, Tie, is_honored, passes, spread }
import ./reach { goes_by, leads_to, rests_on }
import ./survey { Survey, kept_around }
import ./terms { Term }
import ./ties { carried_by_ties, covering_ties, has_all_covering_ties, has_tie, supporting_ties }
import ./tree { Id, Tree, is_within }

// `rows` are the due entries that could be cleared. At each one's id, the result has a link that
// needs it, if any does.
pub fn links_needing(survey: Survey, day: Date, rows: [Id]) -> List<Id?> {
  claim marks_what_stays(survey, day, rows, result)

  // If the rows have every due file and link, none of them is needed.
  claim if every id: Id {
    if is_due_file(survey, day, id) { is_in_any(survey.tree, rows, id) }
  } {
    every link in result { link is none }
  }

  row_of = rows_around(survey.tree, rows)
  links = spread_staying(survey, day, row_of)
  proof spread_settles(survey, day, rows, row_of, links)
  prove every id: Id {
    every row in rows {
      if is_within(survey.tree, id, row) { id < row_of.size and row_of[id] is not none }
    }
  } by {
    same_row_within(survey.tree, rows, row_of, id, row)
  }

  links
}

// What stays has no period, so this term is just a mark, which `spread` carries as it would any
// other. Any but `:nothing` would do. Only the link that brought the mark is read afterward.
const staying_mark: Term = :forever

fn spread_staying(survey: Survey, day: Date, row_of: [Id?]) -> List<Id?> {
  require row_of.size == survey.own.size
  claim is_spread(survey, day, row_of, result)
  claim if every id: Id {
    if is_due_file(survey, day, id) { row_of[id] is not none }
  } {
    every link in result { link is none }
  }

  tree = survey.tree
  own = List.filled_by(tree.entries.size, id => {
    stays = row_of[id] is none and tree.entries[id].kind is not :folder and survey.is_due(id, day)
    Obligation { term: if stays { staying_mark } else { :nothing }, source: id, link: id }
  })

  prove every id in 0..own.size {
    own[id].term
      == if row_of[id] is none and is_due_file(survey, day, id) { staying_mark } else { :nothing }
  }

  ties = staying_ties(survey, day, row_of)
  staying = spread(own, ties, survey.kept.size)
  prove every from: Id {
    every to: Id {
      if leads_to(tree, from, to) { passes(staying, from, to) }
    }
  } by {
    carried_by_ties(tree, ties, staying, from, to)
  }

  staying.map(obligation => link_of(obligation))
}

fn staying_ties(survey: Survey, day: Date, row_of: [Id?]) -> List<Tie> {
  require row_of.size == survey.own.size
  claim has_all_covering_ties(result, survey.tree) and has_ties_to_rows(result, survey.tree, row_of)

  // An entry's first tie is to its row, so the link that a row is needed by is never one of its
  // own.
  ties = ties_to_rows(survey.tree, row_of) + covering_ties(survey.tree)
  named = ties.map(tie => Tie { ..tie, takes_over: survey.is_due(tie.from, day) })
  prove every from: Int {
    every to: Int {
      if has_tie(ties, from, to) { has_tie(named, from, to) }
    }
  }

  named
}

// The link that marked an entry as staying, if one did.
fn link_of(obligation: Obligation) -> Id? {
  if obligation.term is :nothing { return none }
  some(obligation.link else panic("each obligation starts at a link"))
}

// For each entry, the row that it is or is in.
fn rows_around(tree: Tree, rows: [Id]) -> List<Id?> {
  claim are_rows_around(tree, rows, result)

  var row_of = List<Id?>.filled(tree.entries.size, none)
  for id in rows { row_of[id] = id }
  for id, entry in tree.entries {
    if entry.parent is some(parent) and row_of[parent] is some(row) { row_of[id] = row }
  }

  row_of
}

// A row goes or stays as a whole, so whatever needs any of it keeps it all.
fn ties_to_rows(tree: Tree, row_of: [Id?]) -> List<Tie> {
  claim has_ties_to_rows(result, tree, row_of)

  // A link's way has just the first name of a folder that's mounted twice.
  var row_of_any_name = copy row_of
  for id, entry in tree.entries {
    invariant every at, row in row_of {
      if row is not none { row_of_any_name[at] == row }
    }

    if row_of_any_name[entry.document] is none { row_of_any_name[entry.document] = row_of[id] }
  }

  supporting_ties(tree).filter_map(tie => Tie { ..tie, to: try row_of_any_name[tie.to] })
}
