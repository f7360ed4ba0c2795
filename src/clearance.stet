// Judges whether what was approved is still safe to delete.
import csv
import system
import time { Date }
import ./listing { Row }
import ./staying { goes, is_due_file, would_keep }
import ./survey { Survey }
import ./terms { Term }
import ./tree { Id, Tree, is_named, is_within }
import ./wording

pub type Status = gone | ignored | not_due(Term) | changed | needed(link: Id) | clear(Id)

// Whether the entry is deleted with a row that's clear.
pub spec fn is_cleared(tree: Tree, statuses: [Status], id: Id) -> Bool {
  any status in statuses { status is :clear(row) and is_within(tree, id, row) }
}

// Each row's status on that day.
pub fn judge(survey: Survey, day: Date, rows: [Row]) -> List<Status> {
  claim result.size == rows.size

  // Nothing is cleared unless it's on the list, is due, and has what was approved.
  claim every at, status in result {
    if status is :clear(id) {
      is_named(survey.tree, id, rows[at].path.split('/').list())
        and survey.is_due(id, day)
        and not survey.is_ignored[id]
        and rows[at].is_folder == (survey.tree.entries[id].kind is :folder)
        and rows[at].amount == survey.measure(survey.tree.subtree(id))
    }
  }

  // A row is changed only by what isn't ignored.
  claim every at, status in result {
    if status is :changed {
      any id in 0..survey.own.size {
        is_named(survey.tree, id, rows[at].path.split('/').list())
          and not survey.is_ignored[id]
          and (rows[at].is_folder != (survey.tree.entries[id].kind is :folder)
            or rows[at].amount != survey.tree.measure(
              survey.tree.subtree(id).filter(inner => not survey.is_ignored[inner])
            ))
      }
    }
  }

  // Deleting all that's cleared breaks no link that stays, whether that link is due or not.
  claim every link, entry in survey.tree.entries {
    if entry.kind is :link and not is_cleared(survey.tree, result, link) {
      every passed in entry.way { not is_cleared(survey.tree, result, passed) }
    }
  }

  // Nor does it lose anything that can be reached from a due file or link that stays.
  claim every trail: List<Id> {
    every id: Id {
      if would_keep(survey, day, trail, id) and not is_cleared(survey.tree, result, trail[0]) {
        not is_cleared(survey.tree, result, id)
      }
    }
  }

  // Rows that only need each other are clear, so none is needed unless something due is left out.
  claim if every id: Id {
    if is_due_file(survey, day, id) {
      is_cleared(survey.tree, judge_each_alone(survey, day, rows), id)
    }
  } {
    every status in result { status is not :needed(_) }
  }

  alone = judge_each_alone(survey, day, rows)
  ready = alone.filter_map(status => if status is :clear(id) { id } else { none })
  needing = staying.links_needing(survey, day, ready)
  statuses = alone.map(status => if status is :clear(id) and needing[id] is some(link) {
    :needed(link)
  } else {
    status
  })

  prove every id: Id {
    is_cleared(survey.tree, statuses, id) == goes(survey.tree, ready, needing, id)
  }

  prove every link, entry in survey.tree.entries {
    every passed in entry.way {
      if entry.kind is :link {
        goes(survey.tree, ready, needing, link) or not goes(survey.tree, ready, needing, passed)
      }
    }
  } by {
    staying.no_link_is_broken(survey, day, ready, needing, link, passed)
  }

  prove every trail: List<Id> {
    every id: Id {
      if would_keep(survey, day, trail, id) {
        goes(survey.tree, ready, needing, trail[0]) or not goes(survey.tree, ready, needing, id)
      }
    }
  } by {
    staying.nothing_needed_goes(survey, day, ready, needing, trail, id)
  }

  statuses
}

fn judge_each_alone(survey: Survey, day: Date, rows: [Row]) -> List<Status> {
  found = survey.tree.find_each(rows.map(row => row.path[..]))
  List.filled_by(rows.size, at => judge_alone(survey, day, rows[at], found[at]))
}

// A row's status if no link needs it.
fn judge_alone(survey: Survey, day: Date, row: Row, found: Id?) -> Status {
  id = found else return :gone
  if survey.is_ignored[id] { return :ignored }
  if not survey.is_due(id, day) { return :not_due(survey.kept[id].term) }

  tree = survey.tree
  is_folder = tree.entries[id].kind is :folder
  if row.is_folder != is_folder or row.amount != survey.measure(tree.subtree(id)) {
    return :changed
  }

  :clear(id)
}

// Whether the row asks nothing more of anyone.
pub fn Status.is_settled(self) -> Bool { self is :clear(_) | :gone }

pub fn write(tree: Tree, rows: [Row], statuses: [Status]) -> Text {
  var text = "path,status,detail\n"
  for at, row in rows {
    (word, detail) = match statuses[at] {
      :gone => ("gone", Text(""))
      :ignored => ("not due", "ignored")
      :not_due(term) => ("not due", wording.term(term))
      :changed => ("changed", "")
      :needed(link) => ("needed", wording.listed_entry(tree, link))
      :clear(_) => ("clear", "")
    }

    csv.add_exact_row(edit text, [wording.listed(row.path, row.is_folder), word, detail], ',', :lf)
  }

  text
}

// The clear rows, for xargs -0. None has a last slash, which would have rm follow a link.
pub fn clear_paths(folder: Str, rows: [Row], statuses: [Status]) -> List<u8> {
  var output = List<u8>()
  for at, row in rows {
    if statuses[at] is :clear(_) {
      output.extend(system.raw_name_bytes("{folder}/{row.path}\0"))
    }
  }

  output
}
