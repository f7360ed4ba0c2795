// Says where something that must be kept may be shown as due. Each warning is a list of lines, with
// no line ends, and is empty if there's nothing to warn of.
import ./assessment { Assessment }
import ./attention
import ./tree { Id, Tree }
import ./wording

// What comes at the top of the report, and of --why.
pub fn for_report(assessment: Assessment) -> List<Text> {
  hidden_links(assessment.survey.tree) + idle_rules(assessment)
}

// What comes with a list or a check. They have no "Needs attention", so more lines stand in for it.
pub fn for_list(assessment: Assessment) -> List<Text> {
  claim every id, entry in assessment.survey.tree.entries {
    if entry.trouble is some(:broken_link) { result.has(broken_link(assessment.survey.tree, id)) }
  }

  for_report(assessment) + needs_attention(assessment)
}

// Where the report only warns that links may be hidden, a check refuses, for this reason.
pub fn reason_not_to_check(tree: Tree) -> Text? {
  place = wording.path(tree, try places_hiding_links(tree).first())
  "{could_not_look_into(place)}; the report says what needs attention"
}

fn hidden_links(tree: Tree) -> List<Text> {
  count = places_hiding_links(tree).size
  if count == 0 { return [] }

  [
    "Warning: {could_not_look_into(count.with_noun("place"))} below.",
    "Put right what needs attention, and survey again, before you dispose of anything.",
  ]
}

fn places_hiding_links(tree: Tree) -> List<Id> {
  var places = List<Id>()
  for id, entry in tree.entries {
    if entry.may_hide_links() { places.push(id) }
  }

  places
}

fn could_not_look_into(places: Str) -> Text {
  "the survey couldn't look into {places}, where a link could keep anything"
}

// A misspelled path can't be told from one whose folders have all gone, or are yet to come.
fn idle_rules(assessment: Assessment) -> List<Text> {
  var lines = List<Text>()
  for position, rule in assessment.schedule.rules {
    if assessment.matches[position].is_empty() {
      lines.push("Warning: {wording.rule(rule)} matches nothing.")
    }
  }

  if lines.is_empty() { return [] }
  lines + ["If a path there is misspelled, what it was meant to keep may be shown as due."]
}

fn needs_attention(assessment: Assessment) -> List<Text> {
  tree = assessment.survey.tree
  rows = attention.needing_attention(assessment)
  if rows.is_empty() { return [] }

  broken = rows.filter(id => tree.entries[id].trouble is some(:broken_link))
  broken.map(id => broken_link(tree, id))
    + ["Warning: the report has {rows.size.with_noun("row")} under \"Needs attention\"."]
}

fn broken_link(tree: Tree, id: Id) -> Text {
  "Warning: {wording.path(tree, id)} is a broken link, so its document may be shown as due."
}
