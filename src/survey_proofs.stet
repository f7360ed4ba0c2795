// The claim that nothing kept is ever due, and its lemmas.
part of survey

// Whether removing the first entry of `descent` on that day would lose something that must be kept.
// Take any entry whose own term still binds, and follow any trail of folders and links from it, in
// the tree or outside. The descent ends where the trail does, or at something that a link there has
// to pass. Either may be just one entry.
pub spec fn would_lose(survey: Survey, day: Date, trail: [Id], descent: [Id]) -> Bool {
  trail.size > 0
    and trail[0] < survey.own.size
    and survey.own[trail[0]].term.binds_on(day)
    and (every at in 1..trail.size { leads_to(survey.tree, trail[at - 1], trail[at]) })
    and descent.size > 0
    and is_descent(survey.tree, descent)
    and (descent[descent.size - 1] == trail[trail.size - 1]
      or goes_by(survey.tree, trail[trail.size - 1], descent[descent.size - 1]))
}

// Nothing that must be kept is lost, by going by the list of due folders or by a verdict on any one
// entry.
pub proof fn nothing_kept_is_due(survey: Survey, day: Date, trail: [Id], descent: [Id]) {
  require would_lose(survey, day, trail, descent)
  claim descent[0] < survey.kept.size and not survey.is_due(descent[0], day)
  claim not survey.due_folders(day).has(descent[0])

  carried_along(survey, trail, trail.size - 1)
  kept_above(survey, descent, descent.size - 1)

  // The term can only have grown on its way to the folder, so it still binds there.
  terms.longer_term_binds(survey.own[trail[0]].term, survey.kept[descent[0]].term, day)
}

pub proof fn carried_along(survey: Survey, trail: [Id], steps: Size) {
  require steps < trail.size, trail[0] < survey.own.size
  require every at in 1..trail.size { leads_to(survey.tree, trail[at - 1], trail[at]) }
  claim passes(survey.carried, trail[0], trail[steps])

  if steps > 0 { carried_along(survey, trail, steps - 1) }
}

proof fn kept_above(survey: Survey, descent: [Id], steps: Size) {
  require steps < descent.size, descent[steps] < survey.kept.size, is_descent(survey.tree, descent)
  claim passes(survey.kept, descent[steps], descent[0])

  if steps > 0 { kept_above(survey, descent, steps - 1) }
}

// A folder is kept for as long as anything in it.
pub proof fn kept_around(survey: Survey, id: Id, folder: Id) {
  require folder < survey.own.size, is_within(survey.tree, id, folder)
  claim id < survey.own.size and passes(survey.kept, id, folder)
  decreases id

  if id != folder and survey.tree.entries[id].parent is some(parent) {
    kept_around(survey, parent, folder)
  }
}
