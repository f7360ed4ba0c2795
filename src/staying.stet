// What's due but isn't cleared will stay, so it keeps what it links to as if its period weren't
// over.
import time { Date }
import ./obligations { Obligation, Tie, spread }
import ./survey { Survey, all_covering_ties, all_supporting_ties }
import ./tree { Id, Tree }

// `rows` are the due entries that could be cleared. At each one's id, the result has a link that
// needs it, if any does.
pub fn links_needing(survey: Survey, day: Date, rows: [Id]) -> List<Id?> {
  tree = survey.tree
  row_of = rows_around(tree, rows)
  own = List.filled_by(tree.entries.size, id => {
    stays = row_of[id] is none and tree.entries[id].kind is not :folder and survey.is_due(id, day)
    Obligation { term: if stays { :forever } else { :nothing }, source: id, link: id }
  })

  // An entry's first tie is to its row, so the link that a row is needed by is never one of its
  // own.
  var ties = ties_to_rows(tree, row_of) + all_covering_ties(tree)
  for edit tie in ties { tie.takes_over = survey.is_due(tie.from, day) }

  staying = spread(own, ties, survey.kept.size)
  staying.map(obligation => if obligation.term is :nothing { none } else { obligation.link })
}

// For each entry, the row that it is or is in.
fn rows_around(tree: Tree, rows: [Id]) -> List<Id?> {
  var row_of = List<Id?>.filled(tree.entries.size, none)
  for id in rows { row_of[id] = id }
  for id, entry in tree.entries {
    if entry.parent is some(parent) and row_of[parent] is some(row) { row_of[id] = row }
  }

  row_of
}

// A row goes or stays as a whole, so whatever needs any of it keeps it all.
fn ties_to_rows(tree: Tree, row_of: [Id?]) -> List<Tie> {
  // A link's way has just the first name of a folder that's mounted twice.
  var row_of_any_name = copy row_of
  for id, entry in tree.entries {
    if row_of_any_name[entry.document] is none { row_of_any_name[entry.document] = row_of[id] }
  }

  all_supporting_ties(tree).filter_map(tie => Tie { ..tie, to: try row_of_any_name[tie.to] })
}
