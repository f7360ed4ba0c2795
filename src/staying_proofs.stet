// The terms and lemmas for the claims about what stays.
part of staying

// Whether the entry is one of these rows, or is in one.
pub spec fn is_in_any(tree: Tree, rows: [Id], id: Id) -> Bool {
  any row in rows { is_within(tree, id, row) }
}

pub spec fn is_due_file(survey: Survey, day: Date, id: Id) -> Bool {
  id < survey.own.size and survey.tree.entries[id].kind is not :folder and survey.is_due(id, day)
}

// Whether the entry goes with a row that no link needs.
pub spec fn goes(tree: Tree, rows: [Id], links: [Id?], id: Id) -> Bool {
  any row in rows {
    row < links.size and links[row] is none and is_within(tree, id, row)
  }
}

// Whether each due file or link that doesn't go is marked in `links`, and so is all that it leads
// to, and nothing goes that's marked or is on the way of what is.
pub spec fn marks_what_stays(survey: Survey, day: Date, rows: [Id], links: [Id?]) -> Bool {
  tree = survey.tree
  links.size == survey.kept.size
    and (every id: Id {
      if is_due_file(survey, day, id) and not goes(tree, rows, links, id) { links[id] is not none }
    })
    and every from: Id {
      every to: Id {
        if from < links.size and links[from] is not none {
          (if leads_to(tree, from, to) { to < links.size and links[to] is not none })
            and if to == from or goes_by(tree, from, to) { not goes(tree, rows, links, to) }
        }
      }
    }
}

spec fn is_marked(links: [Id?], id: Id) -> Bool { id < links.size and links[id] is not none }

// The same a step at a time, where `row_of` gives each entry's row.
spec fn is_spread(survey: Survey, day: Date, row_of: [Id?], links: [Id?]) -> Bool {
  row_of.size == survey.own.size
    and links.size == survey.kept.size
    and (every id: Id {
      if is_due_file(survey, day, id) and row_of[id] is none { is_marked(links, id) }
    })
    and (every from: Id {
      every to: Id {
        if is_marked(links, from) and leads_to(survey.tree, from, to) { is_marked(links, to) }
      }
    })
    and every from: Id {
      every to: Id {
        if is_marked(links, from)
            and rests_on(survey.tree, from, to)
            and to < row_of.size
            and row_of[to] is some(row) {
          is_marked(links, row)
        }
      }
    }
}

spec fn has_ties_to_rows(ties: [Tie], tree: Tree, row_of: [Id?]) -> Bool {
  every from: Id {
    every to: Id {
      if rests_on(tree, from, to) and to < row_of.size and row_of[to] is some(row) {
        has_tie(ties, from, row)
      }
    }
  }
}

spec fn are_rows_around(tree: Tree, rows: [Id], row_of: [Id?]) -> Bool {
  row_of.size == tree.entries.size
    and (every row in rows { row < row_of.size and row_of[row] is not none })
    and (every id, entry in tree.entries {
      if entry.parent is some(parent) and row_of[parent] is not none {
        row_of[id] == row_of[parent]
      }
    })
    and every id, around in row_of {
      if around is some(row) { rows.has(row) and is_within(tree, id, row) }
    }
}

// Whether the trail starts at a due file or link, and follows folders and links to `id`, or to a
// link that passes it.
pub spec fn would_keep(survey: Survey, day: Date, trail: [Id], id: Id) -> Bool {
  trail.size > 0
    and is_due_file(survey, day, trail[0])
    and (every at in 1..trail.size { leads_to(survey.tree, trail[at - 1], trail[at]) })
    and (id == trail[trail.size - 1] or goes_by(survey.tree, trail[trail.size - 1], id))
}

proof fn spread_settles(survey: Survey, day: Date, rows: [Id], row_of: [Id?], links: [Id?]) {
  require are_rows_around(survey.tree, rows, row_of), is_spread(survey, day, row_of, links)
  claim marks_what_stays(survey, day, rows, links)

  prove every id: Id {
    if is_due_file(survey, day, id) and not goes(survey.tree, rows, links, id) {
      is_marked(links, id)
    }
  } by {
    if row_of[id] is some(row) { marked_within(survey, day, row_of, links, id, row) }
  }

  prove every from: Id {
    every to: Id {
      every row in rows {
        if is_marked(links, from)
            and (to == from or goes_by(survey.tree, from, to))
            and is_within(survey.tree, to, row) {
          is_marked(links, row)
        }
      }
    }
  } by {
    row_is_marked(survey, day, rows, row_of, links, from, to, row)
  }
}

// A mark goes up to the outermost row, and down from there.
proof fn row_is_marked(
  survey: Survey,
  day: Date,
  rows: [Id],
  row_of: [Id?],
  links: [Id?],
  from: Id,
  to: Id,
  row: Id,
) {
  require are_rows_around(survey.tree, rows, row_of),
    is_spread(survey, day, row_of, links),
    rows.has(row)
  require is_marked(links, from),
    to == from or goes_by(survey.tree, from, to),
    is_within(survey.tree, to, row)
  claim is_marked(links, row)

  if from != row {
    touched = if to == from { survey.tree.entries[from].parent else from } else { to }
    same_row_within(survey.tree, rows, row_of, touched, row)
    if row_of[row] is some(outermost) { marked_within(survey, day, row_of, links, row, outermost) }
  }
}

proof fn marked_within(survey: Survey, day: Date, row_of: [Id?], links: [Id?], id: Id, folder: Id) {
  require is_spread(survey, day, row_of, links), is_within(survey.tree, id, folder)
  claim if is_marked(links, folder) { is_marked(links, id) }
  decreases id

  if id != folder and survey.tree.entries[id].parent is some(parent) {
    marked_within(survey, day, row_of, links, parent, folder)
  }
}

proof fn same_row_within(tree: Tree, rows: [Id], row_of: [Id?], id: Id, row: Id) {
  require are_rows_around(tree, rows, row_of), rows.has(row), is_within(tree, id, row)
  claim id < row_of.size and row_of[id] is not none and row_of[id] == row_of[row]
  decreases id

  if id != row and tree.entries[id].parent is some(parent) {
    same_row_within(tree, rows, row_of, parent, row)
  }
}

// No link that stays loses anything on its way, whether it's due or not.
pub proof fn no_link_is_broken(
  survey: Survey,
  day: Date,
  rows: [Id],
  links: [Id?],
  link: Id,
  passed: Id,
) {
  require marks_what_stays(survey, day, rows, links),
    every row in rows { row < survey.own.size and survey.is_due(row, day) }
  require link < survey.own.size,
    survey.tree.entries[link].kind is :link,
    goes_by(survey.tree, link, passed)
  claim goes(survey.tree, rows, links, link) or not goes(survey.tree, rows, links, passed)

  // The survey has already kept the way of a link that isn't due.
  prove every row in rows {
    if is_within(survey.tree, passed, row) { is_due_file(survey, day, link) }
  } by {
    kept_around(survey, passed, row)
  }
}

// What a due file or link would keep goes only if that does too.
pub proof fn nothing_needed_goes(
  survey: Survey,
  day: Date,
  rows: [Id],
  links: [Id?],
  trail: [Id],
  id: Id,
) {
  require marks_what_stays(survey, day, rows, links), would_keep(survey, day, trail, id)
  claim goes(survey.tree, rows, links, trail[0]) or not goes(survey.tree, rows, links, id)

  marked_along(survey, day, rows, links, trail, trail.size - 1)
}

proof fn marked_along(
  survey: Survey,
  day: Date,
  rows: [Id],
  links: [Id?],
  trail: [Id],
  steps: Int,
) {
  require marks_what_stays(survey, day, rows, links), 0 <= steps < trail.size
  require every at in 1..trail.size { leads_to(survey.tree, trail[at - 1], trail[at]) }
  claim if is_marked(links, trail[0]) { is_marked(links, trail[steps]) }
  decreases steps

  if steps > 0 { marked_along(survey, day, rows, links, trail, steps - 1) }
}
