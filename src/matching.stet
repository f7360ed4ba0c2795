// Takes the schedule's rules along paths, one name at a time.
import ./names { name_key }
import ./patterns { Progress }
import ./schedule { Schedule }
import ./terms { Term }
import ./tree { Id, Tree }

// A rule that has matched a path, or may yet match something below it.
pub data Attempt { rule: Size, progress: Progress }

// The term that a matched rule gives.
pub fn Attempt.term(self, schedule: Schedule) -> Term {
  schedule.rules[@rule].retention.term(@progress)
}

pub fn Attempt.after(self, above: Progress) -> Attempt {
  Attempt { ..self, progress: @progress.after(above) }
}

// Whether this is that attempt, or differs from it only by having found a later day.
pub spec fn Attempt.covers(self, other: Attempt) -> Bool {
  @rule == other.rule
    and @progress.matched == other.progress.matched
    and @progress.client == other.progress.client
    and match other.progress.day {
      some(day) => @progress.day is some(own) and day <= own
      none => @progress.day is none
    }
}

pub spec fn is_match(schedule: Schedule, attempt: Attempt) -> Bool {
  attempt.rule < schedule.rules.size
    and schedule.rules[attempt.rule].pattern.is_matched(attempt.progress)
}

// Whether a rule gets from `from` to `to` by taking in one more name.
pub spec fn is_step(schedule: Schedule, name: Str, from: Attempt, to: Attempt) -> Bool {
  from.rule < schedule.rules.size
    and to.rule == from.rule
    and name_key(name) returns _
    and schedule.rules[from.rule].pattern.leads(
      from.progress,
      name_key(name),
      schedule.clients,
      to.progress,
    )
}

// The same step as from `from.after(above)` to `to`, but without what was found above.
pub spec fn step_without(
  schedule: Schedule,
  name: Str,
  from: Attempt,
  above: Progress,
  to: Attempt,
) -> Attempt {
  require is_step(schedule, name, from.after(above), to)
  claim is_step(schedule, name, from, result) and result.after(above) == to

  if to == from.after(above) and schedule.rules[from.rule].pattern.can_skip(from.progress) {
    return from
  }

  found = schedule.rules[from.rule].pattern.match_step(
    from.progress.matched,
    name_key(name),
    schedule.clients,
  ) else return from
  Attempt { ..from, progress: found.after(from.progress) }
}

// Whether a rule gets this far along an entry's own path. Every rule starts at the top.
pub spec fn gets_to(tree: Tree, schedule: Schedule, id: Id, attempt: Attempt) -> Bool {
  decreases id

  entry = tree.entries.get(id) else return false
  parent = entry.parent
    else return attempt.rule < schedule.rules.size and attempt.progress == Progress {}
  any above: Attempt {
    gets_to(tree, schedule, parent, above) and is_step(schedule, entry.name, above, attempt)
  }
}

pub spec fn follows(schedule: Schedule, name: Str, attempts: [Attempt], next: Attempt) -> Bool {
  any attempt in attempts { is_step(schedule, name, attempt, next) }
}

// The attempts that have just matched, and those that go on.
pub data Outcome { matched: List<Attempt> = [], going_on: List<Attempt> = [] }

// Takes each attempt one name further.
pub fn advance(schedule: Schedule, attempts: [Attempt], name: Str) -> Outcome {
  claim every next: Attempt {
    result.matched.has(next)
      == (follows(schedule, name, attempts, next) and is_match(schedule, next))
  }

  claim every next: Attempt {
    result.going_on.has(next)
      == (follows(schedule, name, attempts, next) and not is_match(schedule, next))
  }

  if attempts.is_empty() { return Outcome {} }

  var matched = List<Attempt>(), going_on = List<Attempt>()
  key = name_key(name)
  for at, attempt in attempts {
    invariant every next: Attempt {
      matched.has(next)
        == (follows(schedule, name, attempts[..at], next) and is_match(schedule, next))
    }

    invariant every next: Attempt {
      going_on.has(next)
        == (follows(schedule, name, attempts[..at], next) and not is_match(schedule, next))
    }

    prove every next: Attempt {
      follows(schedule, name, attempts[..at + 1], next)
        == (follows(schedule, name, attempts[..at], next) or is_step(schedule, name, attempt, next))
    }

    pattern = schedule.rules[attempt.rule].pattern
    if pattern.can_skip(attempt.progress) { going_on.push(attempt) }
    progress = pattern.advance(attempt.progress, key, schedule.clients) else continue
    next = Attempt { rule: attempt.rule, progress }
    if pattern.is_matched(progress) { matched.push(next) } else { going_on.push(next) }
  }

  // With several ** in a pattern, there can be very many ways to get equally far.
  Outcome { matched, going_on: Set.of(going_on).keys() }
}

// A hold that could match something out of sight is taken to do so. `above` has the attempts that
// came to this entry, and `going_on` what became of them.
pub fn presumed_holds(
  tree: Tree,
  schedule: Schedule,
  id: Id,
  above: [Attempt],
  going_on: [Attempt],
) -> List<Attempt> {
  entry = tree.entries[id]

  // A step has to match a broken link's name, or a hold with ** would reach every one of them.
  if entry.trouble is some(:broken_link) {
    key = name_key(entry.name)
    return above.filter(attempt => {
      rule = schedule.rules[attempt.rule]
      rule.retention is :hold
        and rule.pattern.advance(attempt.progress, key, schedule.clients) is not none
    })
  }

  if not tree.entries[entry.target else id].may_hide_links() { return [] }
  going_on.filter(attempt => schedule.rules[attempt.rule].retention is :hold)
}
