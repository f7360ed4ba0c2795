// A hold is an order, so a survey that can't be sure of honoring one gives no report.
import ./classify { Classification }
import ./schedule { Schedule }
import ./survey { Survey }
import ./tree { Id }

// `rule` is the hold's position in the schedule's rules.
pub data Doubt { rule: Size, cause: Cause }

pub type Cause =
  | matches_nothing  // It's misspelled, or its folder was renamed.
  | loses_trail(Id)  // It reaches this entry, whose documents could be anywhere.

pub fn find_doubt(schedule: Schedule, found: Classification, survey: Survey) -> Doubt? {
  claim if result is none {
    every id, entry in survey.tree.entries {
      not (survey.carried[id].term is :held and entry.may_lose_hold())
    }
  }

  for id, entry in survey.tree.entries {
    obligation = survey.carried[id]
    if obligation.term is :held and entry.may_lose_hold() {
      rule = obligation.rule else panic("a hold comes from a rule")
      return Doubt { rule, cause: :loses_trail(id) }
    }
  }

  for position, rule in schedule.rules {
    if rule.retention is :hold and found.matches[position].is_empty() {
      return Doubt { rule: position, cause: :matches_nothing }
    }
  }

  none
}
