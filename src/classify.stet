// Works out what each entry has to be kept for on its own account, from its path.
import ./ignoring { is_ignored_file, marks_ignored }
import ./matching { Attempt, advance, gets_to, is_match, presumed_holds }
import ./obligations { Obligation }
import ./patterns { Progress }
import ./schedule { Schedule }
import ./searches { Searches, matches_below }
import ./terms { Term }
import ./tree { Id, Tree, top }

// `own` has an obligation for each entry. A rule's is on the entry whose path it matched, or on the
// link that the path went through, and isn't repeated below. `matches` lists those entries for each
// rule. An entry that `is_unclassified` may have a longer term than that, for another reason. One
// that `is_ignored` needs no rule, but has the term of any that matches it.
pub data Classification {
  own: List<Obligation>,
  matches: List<List<Id>>,
  is_unclassified: List<Bool>,
  is_ignored: List<Bool>,
}

// Whether a rule matches the entry's own path, or that of a folder above it.
pub spec fn is_covered(tree: Tree, schedule: Schedule, id: Id) -> Bool {
  decreases id

  parent = tree.entries.get(id)?.parent else return false
  is_covered(tree, schedule, parent) or any attempt: Attempt {
    gets_to(tree, schedule, id, attempt) and is_match(schedule, attempt)
  }
}

// Whether a term is at least as long as the one that a matched rule gives.
pub spec fn satisfies(term: Term, schedule: Schedule, attempt: Attempt) -> Bool {
  attempt.term(schedule) returns _ and attempt.term(schedule).rank() <= term.rank()
}

// A later day never gives a shorter term.
proof fn satisfies_covered(term: Term, schedule: Schedule, kept: Attempt, found: Attempt) {
  claim if kept.covers(found) and satisfies(term, schedule, kept) {
    satisfies(term, schedule, found)
  }
}

// What the schedule asks of an entry's own term.
pub spec fn is_classified(tree: Tree, schedule: Schedule, id: Id, term: Term) -> Bool {
  opaque
  has_own_rules(tree, schedule, id, term)
    and has_linked_rules(tree, schedule, id, term)
    and is_kept_if_uncovered(tree, schedule, id, term)
}

// Each rule or hold that matches its path counts, in each way that it matches.
pub spec fn has_own_rules(tree: Tree, schedule: Schedule, id: Id, term: Term) -> Bool {
  every attempt: Attempt {
    if gets_to(tree, schedule, id, attempt) and is_match(schedule, attempt) {
      satisfies(term, schedule, attempt)
    }
  }
}

// So does each that matches a path through it, if it's a link.
pub spec fn has_linked_rules(tree: Tree, schedule: Schedule, id: Id, term: Term) -> Bool {
  target = tree.entries.get(id)?.target else return true
  every at_link: Attempt {
    every found: Attempt {
      every depth: Int {
        if gets_to(tree, schedule, id, at_link)
            and not is_match(schedule, at_link)
            and matches_below(tree, schedule, target, at_link, found, depth) {
          satisfies(term, schedule, found)
        }
      }
    }
  }
}

// Whether no rule covers this, and it's a link, a file that isn't ignored, or a folder with nothing
// but ignored files.
pub spec fn has_no_rule(tree: Tree, schedule: Schedule, id: Id) -> Bool {
  entry = tree.entries.get(id) else return false
  id != top
    and not is_ignored_file(schedule, entry)
    and (every child in entry.children { is_ignored_file(schedule, tree.entries[child]) })
    and not is_covered(tree, schedule, id)
}

// What has no rule is never due. Nothing else is unclassified.
pub spec fn is_kept_if_uncovered(tree: Tree, schedule: Schedule, id: Id, term: Term) -> Bool {
  if has_no_rule(tree, schedule, id) {
    term is :unclassified | :unreadable | :forever | :held
  } else {
    term is not :unclassified
  }
}

// How the rules stand at an entry. Only one that has something in it needs its `attempts`.
type Position { attempts: List<Attempt>, is_covered: Bool }

spec fn is_position(tree: Tree, schedule: Schedule, id: Id, position: Position) -> Bool {
  id < tree.entries.size
    and position.is_covered == is_covered(tree, schedule, id)
    and if not tree.entries[id].children.is_empty() {
      every attempt: Attempt {
        position.attempts.has(attempt)
          == (gets_to(tree, schedule, id, attempt) and not is_match(schedule, attempt))
      }
    }
}

pub fn classify(tree: Tree, schedule: Schedule) -> Classification {
  claim result.own.size == tree.entries.size
  claim every id, obligation in result.own { is_classified(tree, schedule, id, obligation.term) }
  claim marks_ignored(tree, schedule, result.is_ignored)
  claim result.is_unclassified.size == tree.entries.size
  claim every id, marked in result.is_unclassified { marked == has_no_rule(tree, schedule, id) }

  // What's unreadable is never due, whatever its path.
  claim every id, entry in tree.entries {
    if entry.trouble is not none { result.own[id].term is :unreadable | :forever | :held }
  }

  is_ignored = ignoring.ignored_files(tree, schedule)
  var own: List<Obligation> = [longest_obligation(tree, schedule, top, [], false)]
  var matches = List.filled(schedule.rules.size, List<Id>())
  var is_unclassified: List<Bool> = [false]
  var positions: List<Position> = [at_top(tree, schedule)]
  var cache = Searches.new()
  for id in 1..tree.entries.size {
    invariant own.size == id and positions.size == id and cache.are_right(tree, schedule)
    invariant every done, position in positions {
      if tree.entries[done].children.last() is some(last) and id <= last {
        is_position(tree, schedule, done, position)
      }
    }

    parent = tree.entries[id].parent else panic("only the top has no parent")
    visited = visit(tree, schedule, is_ignored, id, positions[parent], edit cache)
    for attempt in visited.applying {
      if matches[attempt.rule].last() != id { matches[attempt.rule].push(id) }
    }

    own.push(visited.obligation)
    is_unclassified.push(visited.is_unclassified)
    positions.push(take visited.position)

    // Every folder may have an attempt for each rule, so they're dropped once it's finished.
    if tree.entries[parent].children.last() == id { positions[parent].attempts = [] }
  }

  Classification { own, matches, is_unclassified, is_ignored }
}

fn at_top(tree: Tree, schedule: Schedule) -> Position {
  claim is_position(tree, schedule, top, result)

  attempts = List.filled_by(schedule.rules.size, rule => Attempt { rule, progress: Progress {} })
  Position { attempts, is_covered: false }
}

// `applying` has the rules that give the entry a term.
type Visit {
  position: Position,
  applying: List<Attempt>,
  obligation: Obligation,
  is_unclassified: Bool,
}

fn visit(
  tree: Tree,
  schedule: Schedule,
  is_ignored: [Bool],
  id: Id,
  above: Position,
  edit cache: Searches,
) -> Visit {
  proved require id < tree.entries.size
    and tree.entries[id].parent is some(parent)
    and is_position(tree, schedule, parent, above)
  proved require cache.are_right(tree, schedule), marks_ignored(tree, schedule, is_ignored)
  claim cache.are_right(tree, schedule)
  claim is_position(tree, schedule, id, result.position)
  claim result.is_unclassified == has_no_rule(tree, schedule, id)
  claim is_classified(tree, schedule, id, result.obligation.term)
  claim if tree.entries[id].trouble is not none {
    result.obligation.term is :unreadable | :forever | :held
  }

  entry = tree.entries[id]
  outcome = advance(schedule, above.attempts, entry.name)
  prove every next: Attempt {
    gets_to(tree, schedule, id, next)
      == matching.follows(schedule, entry.name, above.attempts, next)
  }

  var applying =
    outcome.matched + presumed_holds(tree, schedule, id, above.attempts, outcome.going_on)
  if entry.target is some(target) and not tree.entries[target].children.is_empty() {
    for at, at_link in outcome.going_on {
      invariant every done in outcome.going_on[..at] {
        every found: Attempt {
          every depth: Int {
            if matches_below(tree, schedule, target, done, found, depth) {
              any kept in applying { kept.covers(found) }
            }
          }
        }
      }

      applying.append(cache.through_link(tree, schedule, target, at_link))
    }
  }

  // A folder with no rule is judged by what's in it, but ignored files are nothing to go by.
  covered = above.is_covered or not outcome.matched.is_empty()
  prove if not outcome.matched.is_empty() { outcome.matched.has(outcome.matched[0]) }
  prove covered == is_covered(tree, schedule, id)
  is_unclassified =
    not covered and not is_ignored[id] and entry.children.all(child => is_ignored[child])
  Visit {
    obligation: longest_obligation(tree, schedule, id, applying, is_unclassified),
    position: Position {
      attempts: if entry.children.is_empty() { [] } else { outcome.going_on },
      is_covered: covered,
    },
    applying,
    is_unclassified,
  }
}

fn longest_obligation(
  tree: Tree,
  schedule: Schedule,
  id: Id,
  applying: [Attempt],
  is_unclassified: Bool,
) -> Obligation {
  claim every attempt in applying { satisfies(result.term, schedule, attempt) }
  claim every kept in applying {
    every found: Attempt {
      if kept.covers(found) { satisfies(result.term, schedule, found) }
    }
  } by {
    satisfies_covered(result.term, schedule, kept, found)
  }

  claim if is_unclassified {
    result.term is :unclassified | :unreadable | :forever | :held
  } else {
    result.term is not :unclassified
  }

  claim if tree.entries[id].trouble is not none { result.term is :unreadable | :forever | :held }

  var longest = Obligation { term: :nothing, source: id }
  for at, attempt in applying {
    invariant longest.term is not :unclassified
    invariant every done in applying[..at] { satisfies(longest.term, schedule, done) }

    longest.lengthen(attempt.term(schedule), attempt.rule)
  }

  if is_unclassified { longest.lengthen(:unclassified, none) }
  if tree.entries[id].trouble is not none { longest.lengthen(:unreadable, none) }
  longest
}
