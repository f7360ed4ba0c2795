// Counts every file under just one standing.
import time { Date }
import ./survey { Survey }
import ./tree { Amount, Id, top }

pub table Standing | words: Str {
  due              | "due, in the folders listed above"
  due_alone        | "due, but in a folder that isn't"
  in_period        | "within their periods"
  until_closed     | "kept while the client is open"
  forever          | "kept forever"
  held             | "on hold"
  unjudged         | "unreadable or unclassified, or linked from what is"
  ignored          | "ignored"
}

pub data Total { standing: Standing, amount: Amount }

// Leaves out the standings that no file has.
pub fn totals(survey: Survey, day: Date) -> List<Total> {
  var groups = List.filled(Standing.all.size, List<Id>())
  for id in survey.tree.ids() { groups[Int(standing_of(survey, id, day))].push(id) }

  Standing.all
    .map(standing => Total { standing, amount: survey.tree.measure(groups[Int(standing)]) })
    .filter(total => total.amount.files > 0)
}

fn standing_of(survey: Survey, id: Id, day: Date) -> Standing {
  if survey.is_ignored[id] { return :ignored }
  if survey.is_due(id, day) {
    is_listed = survey.tree.entries[id].parent is some(parent)
      and parent != top
      and survey.is_due(parent, day)
    return if is_listed { :due } else { :due_alone }
  }

  match survey.kept[id].term {
    :nothing => panic("what has no term is due")
    :through(_) => :in_period
    :until_closed => :until_closed
    :unclassified | :unreadable => :unjudged
    :forever => :forever
    :held => :held
  }
}
