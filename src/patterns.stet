// Patterns for paths, such as {client}/{year}/payroll*. A pattern is matched one name at a time, so
// that a folder's progress is shared by everything in it, and can be carried through a link.
import glob
import time { Date }
import ./names { name_key, wildcard_of }
import ./terms { Client }
import ./years

pub type Pattern { steps: List<Step> } where steps.size > 0

// A step that's `at_any_depth` came after **, so other names may come before its own.
type Step { test: NameTest, at_any_depth: Bool }
type NameTest = client | year(before: Text, after: Text) | wildcard(Text)

pub table Problem  | message: Str {
  not_relative     | "a path starts in the surveyed folder, and has no empty name, . or .."
  unknown_braces   | "only \{client} and \{year} may be in braces"
  client_not_alone | "\{client} has to be a whole name"
  stars_not_alone  | "** has to be a whole name, as in **/*.pdf"
  repeated         | "a path may have \{client} and \{year} only once each"
}

pub fn Pattern.read(text: Str) -> Pattern {
  var steps = List<Step>(), at_any_depth = false
  for name in text.trim_suffix("/").split('/') {
    key = name_key(name)
    if key == "" or key == "." or key == ".." { fail Problem.not_relative }
    if key != "**" { steps.push(Step { test: read_name_test(key), at_any_depth }) }
    at_any_depth = key == "**"
  }

  // A pattern covers all that's below a match, so a final ** adds nothing, and ** alone is *.
  if steps.is_empty() {
    steps.push(Step { test: :wildcard("*"), at_any_depth: false })
  }

  if steps.count(step => step.test is :client) > 1
      or steps.count(step => step.test is :year(..)) > 1 {
    fail Problem.repeated
  }

  Pattern { steps }
}

fn read_name_test(key: Str) -> NameTest {
  if key == "\{client}" { return :client }
  if key.contains("**") { fail Problem.stars_not_alone }
  if key.contains("\{client}") { fail Problem.client_not_alone }
  if key.count("\{year}") > 1 { fail Problem.repeated }
  if key.replace("\{year}", "").bytes.any(byte => byte is '{' | '}') { fail Problem.unknown_braces }

  wildcard = wildcard_of(key)
  (before, rest) = wildcard.cut_text("\{year}")
  if rest is some(after) { :year(before, after) } else { :wildcard(wildcard) }
}

pub fn Pattern.has_client(self) -> Bool { @steps.any(step => step.test is :client) }
pub fn Pattern.has_year(self) -> Bool { @steps.any(step => step.test is :year(..)) }

// How many steps a path has matched so far, and what they found. A financial year is given by a
// `day` in it, since when it ends depends on the client, who may come later in the path.
pub data Progress { matched: Size = 0, client: Client? = none, day: Date? = none }

// Fills in the client and the year that were found higher up the path.
pub fn Progress.after(self, above: Progress) -> Progress {
  Progress { ..self, client: @client else above.client, day: @day else above.day }
}

pub fn Pattern.is_matched(self, progress: Progress) -> Bool { progress.matched == @steps.size }

// Whether the next step may pass over a name, and match a later one.
pub fn Pattern.can_skip(self, progress: Progress) -> Bool { @steps[progress.matched].at_any_depth }

// Matches the next step against a name. `key` and the keys of `clients` come from
// `name_key`, so that a folder can't escape a rule or a hold by its capitals.
pub fn Pattern.advance(
  self,
  progress: Progress,
  key: Str,
  clients: Map<Text, Client>,
) -> Progress? {
  // A step takes its client or its year from this name, and loses nothing that was found before.
  claim if result is some(next) {
    next.matched == progress.matched + 1 and match @steps[progress.matched].test {
      :client => clients.has(key) and next.client == clients.get(key) and next.day == progress.day
      :year(..) => next.day is not none and next.client == progress.client
      :wildcard(_) => next.client == progress.client and next.day == progress.day
    }
  }

  (try @match_step(progress.matched, key, clients)).after(progress)
}

// What one step finds in a name by itself.
pub fn Pattern.match_step(self, step: Size, key: Str, clients: Map<Text, Client>) -> Progress? {
  next = Progress { matched: step + 1 }
  match @steps[step].test {
    :client => Progress { ..next, client: try clients.get(key) }
    :year(before, after) => Progress { ..next, day: try day_in_year_named(key, before, after) }
    :wildcard(wildcard) => if glob.matches_wildcard(wildcard, key) { next } else { none }
  }
}

// Whether one more name can take a path from `from` to `to`: by being passed over after **, or by
// matching the next step.
pub spec fn Pattern.leads(
  self,
  from: Progress,
  key: Str,
  clients: Map<Text, Client>,
  to: Progress,
) -> Bool {
  from.matched < @steps.size
    and ((@steps[from.matched].at_any_depth and to == from)
      or (@match_step(from.matched, key, clients) is some(found) and found.after(from) == to))
}

// Matches a name that has a year or a span between these wildcards. The day is in the latest year
// that the whole name stands for, so "2015 to 2018" is kept as 2018 is, whichever of them matched.
fn day_in_year_named(name: [u8], before: Str, after: Str) -> Date? {
  mentions = years.mentions_in(name)
  is_match = mentions.any(mention => {
    glob.matches_wildcard(before, name[..mention.start])
      and glob.matches_wildcard(after, name[mention.end..])
  })

  if is_match { years.latest_day(name, mentions) } else { none }
}
