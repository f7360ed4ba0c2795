// Finds the files that stop a folder from being due.
import time { Date }
import ./survey { Survey }
import ./terms { Term }
import ./tree { Amount, Id, top }

// `waiting` is what's due in the folder. A cause is a file, or a subfolder that's kept as a whole.
pub data Delay { folder: Id, waiting: Amount, causes: List<Id> }

// The outermost delayed folders, starting with those that have the most bytes waiting.
pub fn delays(survey: Survey, day: Date) -> List<Delay> {
  tree = survey.tree
  var found = List<Delay>(), pending = tree.entries[top].children.reversed()
  while pending.pop() is some(id) {
    if survey.is_due(id, day) or tree.entries[id].kind is not :folder { continue }
    if is_delayed(survey, id, day) {
      waiting = survey.measure(tree.subtree(id).filter(inner => survey.is_due(inner, day)))
      found.push(Delay { folder: id, waiting, causes: causes_in(survey, id, day) })
    } else if not survey.carried[id].term.binds_on(day) {
      pending.extend(tree.entries[id].children.reversed())
    }
  }

  found.sort_by(delay => -delay.waiting.bytes)
  found
}

// Whether a folder that isn't due would be expected to be.
fn is_delayed(survey: Survey, folder: Id, day: Date) -> Bool {
  tree = survey.tree
  carried = survey.carried[folder]

  // A link keeps it as a whole, though a period in it is over.
  if carried.term.binds_on(day) {
    return carried.link is not none
      and tree.subtree(folder)
        .any(id => not survey.is_ignored[id] and has_run_out(survey.own[id].term, day))
  }

  // Its own period is over. Or it has none, and only loose files keep it from going with the rest.
  children = tree.entries[folder].children
  staying = children.filter(child => survey.is_kept(child, day))
  has_run_out(carried.term, day)
    or (children.any(child => survey.is_due(child, day))
      and staying.all(id => tree.entries[id].kind is not :folder))
}

fn has_run_out(term: Term, day: Date) -> Bool { term is :through(_) and not term.binds_on(day) }

// Whether an entry that's kept stays on its own account, and not for the sake of its contents.
fn is_cause(survey: Survey, id: Id, day: Date) -> Bool {
  survey.carried[id].term.binds_on(day)
    or not survey.tree.entries[id].children.any(child => survey.is_kept(child, day))
}

fn causes_in(survey: Survey, folder: Id, day: Date) -> List<Id> {
  var causes = List<Id>(), pending: List<Id> = [folder]
  while pending.pop() is some(id) {
    if not survey.is_kept(id, day) { continue }
    if is_cause(survey, id, day) {
      causes.push(id)
    } else {
      pending.extend(survey.tree.entries[id].children.reversed())
    }
  }

  causes
}
