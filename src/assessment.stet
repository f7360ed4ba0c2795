// Joins the steps from a tree and a schedule to a survey that can be reported. A report can only be
// made from an Assessment, so what's claimed here holds of every report.
import time { Date }
import ./classify { classify, has_no_rule, is_classified, satisfies }
import ./holds { Doubt }
import ./ignoring { marks_ignored }
import ./matching { Attempt, gets_to, is_match }
import ./reach { leads_to }
import ./schedule { Mistake, Schedule }
import ./searches { matches_below }
import ./slips
import ./survey { Survey }
import ./terms
import ./tree { Id, Tree }
import ./wording

// `matches` lists the entries that each rule matched. `is_unclassified` says of each entry whether
// it `has_no_rule`, so it doesn't mark a folder for the sake of what's in it.
pub type Assessment {
  pub readonly schedule: Schedule,
  pub readonly survey: Survey,
  pub readonly matches: List<List<Id>>,
  pub readonly is_unclassified: List<Bool>,
}
  // With `survey.nothing_kept_is_due`, this says that nothing which must be kept is ever due.
  claim every id in 0..@survey.own.size {
    every day: Date {
      if must_keep(@survey.tree, @schedule, id, day) { @survey.own[id].term.binds_on(day) }
    }
  }

  claim every id in 0..@survey.own.size {
    if has_hold(@survey.tree, @schedule, id) { @survey.own[id].term is :held }
  }

  // Nothing is ignored but a file whose own name matches an ignore line, and each of those is.
  claim marks_ignored(@survey.tree, @schedule, @survey.is_ignored)

  // No hold has reached a broken link, or a place that could have links the survey doesn't know of.
  claim every id, entry in @survey.tree.entries {
    not (@survey.carried[id].term is :held and entry.may_lose_hold())
  }

// Whether an entry has to be kept on that day for its own sake, going just by the tree and the
// schedule.
pub spec fn must_keep(tree: Tree, schedule: Schedule, id: Id, day: Date) -> Bool {
  entry = tree.entries.get(id) else return false
  entry.trouble is not none or has_no_rule(tree, schedule, id) or any attempt: Attempt {
    applies(tree, schedule, id, attempt)
      and if attempt.term(schedule) returns term { term.binds_on(day) }
  }
}

pub spec fn has_hold(tree: Tree, schedule: Schedule, id: Id) -> Bool {
  any attempt: Attempt {
    applies(tree, schedule, id, attempt)
      and attempt.rule < schedule.rules.size
      and schedule.rules[attempt.rule].retention is :hold
  }
}

// Whether this is a match of the entry's own path, or of one that goes through it as a link.
pub spec fn applies(tree: Tree, schedule: Schedule, id: Id, attempt: Attempt) -> Bool {
  (gets_to(tree, schedule, id, attempt) and is_match(schedule, attempt))
    or (tree.entries.get(id)?.target is some(target) and any at_link: Attempt {
      gets_to(tree, schedule, id, at_link) and not is_match(schedule, at_link) and any depth: Int {
        matches_below(tree, schedule, target, at_link, attempt, depth)
      }
    })
}

// Fails with the line of the schedule that can't be honored.
pub fn Assessment.new(take tree: Tree, take schedule: Schedule) -> Assessment {
  claim if succeeds {
    result.survey.tree == old tree and identical(result.schedule, old schedule)
  }

  found = classify(tree, schedule)
  prove every id in 0..found.own.size {
    every day: Date {
      if must_keep(tree, schedule, id, day) { found.own[id].term.binds_on(day) }
    }
  } by {
    own_term_binds(tree, schedule, id, found.own[id].term, day)
  }

  prove every id in 0..found.own.size {
    if has_hold(tree, schedule, id) { found.own[id].term is :held }
  } by {
    hold_outranks_all(tree, schedule, id, found.own[id].term)
  }

  if slips.find_mistake(schedule, tree, found) is some(mistake) { fail mistake }

  surveyed = Survey.new(tree, found.own, found.is_ignored)
  if holds.find_doubt(schedule, found, surveyed) is some(doubt) {
    fail Mistake { line: schedule.rules[doubt.rule].line, message: explain(doubt, surveyed) }
  }

  Assessment {
    schedule,
    survey: surveyed,
    matches: found.matches,
    is_unclassified: found.is_unclassified,
  }
}

proof fn own_term_binds(tree: Tree, schedule: Schedule, id: Id, own: terms.Term, day: Date) {
  require id < tree.entries.size, is_classified(tree, schedule, id, own)
  require if tree.entries[id].trouble is not none { own is :unreadable | :forever | :held }
  claim if must_keep(tree, schedule, id, day) { own.binds_on(day) }

  // Each rule that applies gives a term no longer than `own`.
  prove every attempt: Attempt {
    if applies(tree, schedule, id, attempt) { satisfies(own, schedule, attempt) }
  }
}

proof fn hold_outranks_all(tree: Tree, schedule: Schedule, id: Id, own: terms.Term) {
  require id < tree.entries.size, is_classified(tree, schedule, id, own)
  claim if has_hold(tree, schedule, id) { own is :held }
}

// Start where a hold applies, and follow any trail of folders and links. If there's a report, the
// trail ends at no broken link, and at nothing else whose contents or target the survey couldn't
// see, whatever other rules apply.
pub proof fn no_hold_is_in_doubt(assessment: Assessment, trail: [Id]) {
  require trail.size > 0 and trail[trail.size - 1] < assessment.survey.own.size
  require has_hold(assessment.survey.tree, assessment.schedule, trail[0])
  require every at in 1..trail.size { leads_to(assessment.survey.tree, trail[at - 1], trail[at]) }
  claim if assessment.survey.tree.entries[trail[trail.size - 1]].trouble is some(trouble) {
    trouble is :unopened(_) | :not_a_document
  }

  survey.carried_along(assessment.survey, trail, trail.size - 1)
}

fn explain(doubt: Doubt, surveyed: Survey) -> Text {
  match doubt.cause {
    :matches_nothing => "this hold matches nothing, so it would protect nothing"
    :loses_trail(id) => {
      reaches = "this hold reaches {wording.path(surveyed.tree, id)}"
      match surveyed.tree.entries[id].trouble {
        some(:broken_link) => "{reaches}, a broken link whose document could be anywhere"
        some(:fault_outside(fault)) => "{reaches}, which may link to any other document, "
          + "and can't be followed: {wording.place_at_fault(fault.value)}"
        else => "{reaches}, which can't be read and may link to any other document"
      }
    }
  }
}
