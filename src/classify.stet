// Works out what each entry has to be kept for on its own account, from its path.
import unicode
import ./obligations { Obligation }
import ./patterns { Progress }
import ./schedule { Schedule }
import ./terms { Term }
import ./tree { Id, Tree, top }

// A rule that has matched a path, or may yet match something below it.
type Attempt { rule: Size, progress: Progress }

// `is_covered` says that a rule has matched the folder's path, or one above it.
type Visit { folder: Id, attempts: List<Attempt>, is_covered: Bool }

// `own` has an obligation for each entry. A rule's is on the entry whose path it matched, or on the
// link that the path went through, and isn't repeated below. `matches` lists those entries for each
// rule.
pub data Classification { own: List<Obligation>, matches: List<List<Id>> }

pub fn classify(tree: Tree, schedule: Schedule) -> Classification {
  claim result.own.size == tree.entries.size

  // What's unreadable is never due, whatever its path.
  claim every id, entry in tree.entries {
    if entry.trouble is not none { result.own[id].term is :unreadable | :forever | :held }
  }

  var found = Classification {
    own: List.filled_by(tree.entries.size, id => Obligation { term: :nothing, source: id }),
    matches: List.filled(schedule.rules.size, List<Id>()),
  }

  var searches = Searches {}
  all_rules = List.filled_by(schedule.rules.size, rule => Attempt { rule, progress: Progress {} })
  var pending: List<Visit> = [Visit { folder: top, attempts: all_rules, is_covered: false }]
  while pending.pop() is some(visit) {
    for id in tree.entries[visit.folder].children {
      entry = tree.entries[id]
      (matched, attempts) = advance(schedule, visit.attempts, tree, id)
      for attempt in matched { found.record(schedule, id, attempt) }
      if entry.target is some(target) and tree.entries[target].kind is :folder {
        for at_link in attempts {
          for attempt in searches.through_link(tree, schedule, target, at_link) {
            found.record(schedule, id, attempt)
          }
        }
      }

      // A folder with no rule is judged by what's in it, but an empty one has nothing to go by.
      is_covered = visit.is_covered or not matched.is_empty()
      if not entry.children.is_empty() {
        pending.push(Visit { folder: id, attempts, is_covered })
      } else if not is_covered {
        found.lengthen(id, :unclassified, none)
      }
    }
  }

  for id, entry in tree.entries {
    if entry.trouble is not none { found.lengthen(id, :unreadable, none) }
  }

  found
}

// The matches below a link's target, for each rule and number of steps already matched. They don't
// depend on the client and year found so far, so a library that every year links to is searched
// once.
type Searches { results: Map<(Id, Attempt), List<Attempt>> = Map() }

// Finds the ways that an attempt at a link's own path can match a path through the link. They're
// recorded for the link, which then keeps all that it leads to. Keeping only what was matched would
// let the link be removed first, and the next survey would not see that obligation.
fn Searches.through_link(
  edit self,
  tree: Tree,
  schedule: Schedule,
  target: Id,
  at_link: Attempt,
) -> List<Attempt> {
  above = at_link.progress
  start = Attempt { ..at_link, progress: Progress { matched: above.matched } }
  found = @results.get_or_insert_by((target, start), () => search(tree, schedule, target, start))
  found.map(attempt => {
    below = attempt.progress
    client = above.client else below.client
    Attempt { ..attempt, progress: Progress { ..below, client, year: above.year else below.year } }
  })
}

fn search(tree: Tree, schedule: Schedule, target: Id, start: Attempt) -> List<Attempt> {
  var found = Set<Attempt>(), entered = Set<(Id, Attempt)>()
  var pending: List<(Id, Attempt)> = [(target, start)]
  while pending.pop() is some((folder, attempt)) {
    if not entered.add((folder, attempt)) { continue }  // Links can form cycles.
    for id in tree.entries[folder].children {
      (matched, going_on) = advance(schedule, [attempt], tree, id)
      found.extend(matched)
      inner = tree.entries[id].target else id
      if tree.entries[inner].kind is :folder {
        for next in going_on { pending.push((inner, next)) }
      }
    }
  }

  found.keys()
}

// Takes each attempt one name further. Returns those that have now matched, and those that go on.
fn advance(
  schedule: Schedule,
  attempts: [Attempt],
  tree: Tree,
  id: Id,
) -> (List<Attempt>, List<Attempt>) {
  var matched = List<Attempt>(), going_on = List<Attempt>()
  if attempts.is_empty() { return (matched, going_on) }

  entry = tree.entries[id]
  key = unicode.name_key(entry.name)
  for attempt in attempts {
    pattern = schedule.rules[attempt.rule].pattern
    if pattern.can_skip(attempt.progress) { going_on.push(attempt) }
    progress = pattern.advance(attempt.progress, key, schedule.clients) else continue
    next = Attempt { rule: attempt.rule, progress }
    if pattern.is_matched(progress) { matched.push(next) } else { going_on.push(next) }
  }

  // A hold that could match something out of sight is taken to do so.
  if tree.entries[entry.target else id].may_hide_links() {
    matched.extend(going_on.filter(attempt => schedule.rules[attempt.rule].retention is :hold))
  }

  // With several ** in a pattern, there can be very many ways to get equally far.
  (matched, Set.of(going_on).keys())
}

fn Classification.record(edit self, schedule: Schedule, id: Id, attempt: Attempt) {
  @lengthen(id, schedule.rules[attempt.rule].retention.term(attempt.progress), attempt.rule)
  if @matches[attempt.rule].last() != id { @matches[attempt.rule].push(id) }
}

fn Classification.lengthen(edit self, id: Id, term: Term, rule: Size?) {
  if @own[id].term.rank() < term.rank() { @own[id] = Obligation { term, source: id, rule } }
}
