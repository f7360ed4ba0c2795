// Finds the paths that a rule matches through a link to a folder.
import ./matching { Attempt, advance, is_match, is_step, presumed_holds }
import ./patterns { Progress }
import ./schedule { Schedule }
import ./tree { Id, Tree }

// An attempt that has got as far as this folder.
data Stop { folder: Id, attempt: Attempt }

// Whether `start` becomes the match `found` along a path of at most `depth` names below the folder.
// The path may go through any links, and round any cycle of them.
pub spec fn matches_below(
  tree: Tree,
  schedule: Schedule,
  folder: Id,
  start: Attempt,
  found: Attempt,
  depth: Int,
) -> Bool {
  decreases max(depth, 0)

  if depth <= 0 or folder >= tree.entries.size { return false }
  any id in tree.entries[folder].children {
    any next: Attempt {
      is_step(schedule, tree.entries[id].name, start, next)
        and if is_match(schedule, next) {
          next == found
        } else {
          matches_below(tree, schedule, tree.entries[id].target else id, next, found, depth - 1)
        }
    }
  }
}

// The matches below a link's target, for each rule and number of steps already matched. They don't
// depend on the client and year found so far, and later searches use them, so a library that every
// year links to isn't searched again for each.
pub type Searches { results: Map<Stop, List<Attempt>> = Map() }

pub spec fn Searches.are_right(self, tree: Tree, schedule: Schedule) -> Bool {
  every start, found in @results { has_every_match(tree, schedule, start, found) }
}

// Whether these cover all the matches below a stop, whatever was found above it.
spec fn has_every_match(tree: Tree, schedule: Schedule, start: Stop, matches: [Attempt]) -> Bool {
  every above: Progress {
    every found: Attempt {
      every depth: Int {
        if matches_below(tree, schedule, start.folder, start.attempt.after(above), found, depth) {
          any below in matches { below.after(above).covers(found) }
        }
      }
    }
  }
}

pub fn Searches.new() -> Searches {
  claim every tree: Tree {
    every schedule: Schedule { result.are_right(tree, schedule) }
  }

  Searches {}
}

// Finds the ways that an attempt at a link's own path can match a path through the link. They're
// recorded for the link, which then keeps all that it leads to. Keeping only what was matched would
// let the link be removed first, and the next survey would not see that obligation.
pub fn Searches.through_link(
  edit self,
  tree: Tree,
  schedule: Schedule,
  target: Id,
  at_link: Attempt,
) -> List<Attempt> {
  proved require @are_right(tree, schedule)
  claim @are_right(tree, schedule)
  claim every found: Attempt {
    every depth: Int {
      if matches_below(tree, schedule, target, at_link, found, depth) {
        any kept in result { kept.covers(found) }
      }
    }
  }

  start = Stop { folder: target, attempt: at_link }
  if @recall(tree, schedule, start) is some(matches) { return matches }

  matches = only_latest(@search(tree, schedule, start.without_findings()))
  @results[start.without_findings()] = matches
  matches.map(below => below.after(at_link.progress))
}

// Of the matches that differ only in their days, the latest gives the longest term. A library may
// have thousands of dated names, and every link that reaches it would otherwise get them all.
fn only_latest(matches: [Attempt]) -> List<Attempt> {
  claim every found in matches {
    any kept in result { kept.covers(found) }
  }

  var latest = Map<(Attempt, Bool), Attempt>()
  for at, found in matches {
    invariant every key, kept in latest { key == apart_from_day(kept) }
    invariant every done in matches[..at] {
      latest.get(apart_from_day(done)) is some(kept) and kept.covers(done)
    }

    edit kept = latest.get_or_insert(apart_from_day(found), found)
    if found.progress.day is some(day) and kept.progress.day is some(known) and known < day {
      kept = found
    }
  }

  latest.values()
}

// The attempt without its day, and whether it has one.
fn apart_from_day(attempt: Attempt) -> (Attempt, Bool) {
  progress = attempt.progress
  (Attempt { ..attempt, progress: Progress { ..progress, day: none } }, progress.day is not none)
}

fn Stop.without_findings(self) -> Stop {
  Stop {
    ..self,
    attempt: Attempt { ..@attempt, progress: Progress { matched: @attempt.progress.matched } },
  }
}

// The matches below a stop, if a search has started there before.
fn Searches.recall(self, tree: Tree, schedule: Schedule, stop: Stop) -> List<Attempt>? {
  proved require @are_right(tree, schedule)
  claim if result is some(matches) { has_every_match(tree, schedule, stop, matches) }

  (try @results.get(stop.without_findings())).map(below => below.after(stop.attempt.progress))
}

fn Searches.search(self, tree: Tree, schedule: Schedule, start: Stop) -> List<Attempt> {
  proved require @are_right(tree, schedule)
  claim has_every_match(tree, schedule, start, result)

  var found = Set<Attempt>(), reached = Set<Stop>(), pending: List<Stop> = [start]
  reached.add(start)
  while pending.pop() is some(stop) {
    invariant reached.has(start)
    invariant every other: Stop {
      if reached.has(other) {
        pending.has(other) or is_searched(tree, schedule, other, found, reached)
      }
    }

    spec (found_before, reached_before, pending_before) = (found, reached, pending)
    (matched, onward) = if @recall(tree, schedule, stop) is some(known) {
      (known, List<Stop>())
    } else {
      look_in(tree, schedule, stop)
    }

    found.extend(matched)
    queue_new(onward, edit reached, edit pending)
    prove every x in found_before.keys() { found.keys().has(x) }
    prove every x in reached_before.keys() { reached.has(x) and reached.keys().has(x) }
    prove is_searched(tree, schedule, stop, found, reached)
    prove every other: Stop {
      if is_searched(tree, schedule, other, found_before, reached_before) {
        is_searched(tree, schedule, other, found, reached)
      }
    }
  }

  prove every above: Progress {
    every wanted: Attempt {
      every depth: Int {
        if matches_below(tree, schedule, start.folder, start.attempt.after(above), wanted, depth) {
          any below in found.keys() { below.after(above).covers(wanted) }
        }
      }
    }
  } by {
    nothing_is_missed(tree, schedule, found, reached, start, above, wanted, depth)
  }

  found.keys()
}

// Links can form cycles, so no stop is queued twice.
fn queue_new(stops: [Stop], edit reached: Set<Stop>, edit pending: List<Stop>) {
  claim every stop: Stop {
    reached.has(stop) == ((old reached).has(stop) or stops.has(stop))
  }

  claim every stop: Stop {
    if (old pending).has(stop) or (reached.has(stop) and not (old reached).has(stop)) {
      pending.has(stop)
    }
  }

  for stop in stops {
    if reached.add(stop) { pending.push(stop) }
  }
}

// Takes an attempt to each name in its folder. Returns the matches, and the stops to go on from.
fn look_in(tree: Tree, schedule: Schedule, stop: Stop) -> (List<Attempt>, List<Stop>) {
  claim stop.folder < tree.entries.size
  claim every id in tree.entries[stop.folder].children {
    is_taken_in(tree, schedule, stop.attempt, id, result.0, result.1)
  }

  var matched = List<Attempt>(), onward = List<Stop>()
  children = tree.entries[stop.folder].children
  for at, id in children {
    invariant every done in children[..at] {
      is_taken_in(tree, schedule, stop.attempt, done, matched, onward)
    }

    outcome = advance(schedule, [stop.attempt], tree.entries[id].name)
    matched.extend(outcome.matched)
    matched.append(presumed_holds(tree, schedule, id, [stop.attempt], outcome.going_on))
    folder = tree.entries[id].target else id
    if not tree.entries[folder].children.is_empty() {
      onward.append(outcome.going_on.map(attempt => Stop { folder, attempt }))
    }
  }

  (matched, onward)
}

// Whether all that an attempt can become at this entry is among the matches or the stops.
spec fn is_taken_in(
  tree: Tree,
  schedule: Schedule,
  attempt: Attempt,
  id: Id,
  matched: [Attempt],
  stops: [Stop],
) -> Bool {
  entry = tree.entries.get(id) else return false
  folder = entry.target else id
  every next: Attempt {
    if is_step(schedule, entry.name, attempt, next) {
      if is_match(schedule, next) {
        matched.has(next)
      } else {
        folder < tree.entries.size
          and (tree.entries[folder].children.is_empty()
            or stops.has(Stop { folder, attempt: next }))
      }
    }
  }
}

// Whether all of a stop's matches have been found, or else it has been taken to each of its names.
spec fn is_searched(
  tree: Tree,
  schedule: Schedule,
  stop: Stop,
  found: Set<Attempt>,
  reached: Set<Stop>,
) -> Bool {
  if has_every_match(tree, schedule, stop, found.keys()) { return true }
  stop.folder < tree.entries.size and every id in tree.entries[stop.folder].children {
    is_taken_in(tree, schedule, stop.attempt, id, found.keys(), reached.keys())
  }
}

// Once every stop that was reached has been searched, a path of any length stays among those stops
// until it matches.
proof fn nothing_is_missed(
  tree: Tree,
  schedule: Schedule,
  found: Set<Attempt>,
  reached: Set<Stop>,
  stop: Stop,
  above: Progress,
  wanted: Attempt,
  depth: Int,
) {
  require every other: Stop {
    if reached.has(other) { is_searched(tree, schedule, other, found, reached) }
  }

  require reached.has(stop)
  claim if matches_below(tree, schedule, stop.folder, stop.attempt.after(above), wanted, depth) {
    any below in found.keys() { below.after(above).covers(wanted) }
  }

  decreases max(depth, 0)

  if depth <= 0 or has_every_match(tree, schedule, stop, found.keys()) { return }
  prove every id in tree.entries[stop.folder].children {
    every next: Attempt {
      if is_step(schedule, tree.entries[id].name, stop.attempt.after(above), next)
          and (if is_match(schedule, next) {
            next == wanted
          } else {
            matches_below(tree, schedule, tree.entries[id].target else id, next, wanted, depth - 1)
          }) {
        any below in found.keys() { below.after(above).covers(wanted) }
      }
    }
  } by {
    plain = matching.step_without(schedule, tree.entries[id].name, stop.attempt, above, next)
    prove is_taken_in(tree, schedule, stop.attempt, id, found.keys(), reached.keys())
    prove is_match(schedule, plain) == is_match(schedule, next)
    onward = Stop { folder: tree.entries[id].target else id, attempt: plain }
    if not is_match(schedule, next) {
      // The match is further down, so that folder isn't empty, and was queued.
      prove not tree.entries[onward.folder].children.is_empty()
      prove reached.keys().has(onward)
      prove reached.has(onward)
      nothing_is_missed(tree, schedule, found, reached, onward, above, wanted, depth - 1)
    }
  }
}
