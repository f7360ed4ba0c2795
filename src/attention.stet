// Finds what the survey couldn't judge, which only a person can put right.
import ./assessment { Assessment }
import ./tree { Id, top }

// What's unreadable, and the outermost entries that are wholly unclassified, in the tree's order.
pub fn needing_attention(assessment: Assessment) -> List<Id> {
  claim every id, entry in assessment.survey.tree.entries {
    if entry.trouble is not none { result.has(id) }
  }

  tree = assessment.survey.tree
  entries = tree.entries

  // The assessment marks only what has no rule itself. This takes in the folders that have nothing
  // else, and leaves out what's listed as unreadable.
  var is_wholly_unclassified = List.filled(entries.size, false)
  for id in reverse 1..entries.size {
    children = entries[id].children.filter(child => not assessment.survey.is_ignored[child])
    is_wholly_unclassified[id] = (assessment.is_unclassified[id] and entries[id].trouble is none)
      or (not children.is_empty() and children.all(child => is_wholly_unclassified[child]))
  }

  tree.ids().filter(id => {
    entries[id].trouble is not none
      or (is_wholly_unclassified[id] and not is_wholly_unclassified[entries[id].parent else top])
  })
}
