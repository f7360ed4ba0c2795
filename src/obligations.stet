// Obligations, and how they pass from one entry to another.
import ./terms { Term }
import ./tree { Id }

// A term, and the reason for it.
pub data Obligation {
  term: Term,
  source: Id,          // the entry at which it arose
  rule: Size? = none,  // its position in the schedule's rules, if it came from one
  link: Id? = none,    // the first link that carried it, or the last that took over
}

// Takes this term in place of its own, if it's longer.
pub fn Obligation.lengthen(edit self, term: Term, rule: Size?) {
  if @term.rank() < term.rank() { self = Obligation { ..self, term, rule } }
}

// `to` has to be kept for at least as long as `from`. A link that `takes_over` is given as the one
// that carried an obligation, even if another did before it.
pub data Tie { from: Id, to: Id, is_link: Bool = false, takes_over: Bool = false }

pub spec fn is_honored(obligations: [Obligation], tie: Tie) -> Bool {
  tie.from < obligations.size
    and tie.to < obligations.size
    and obligations[tie.from].term.rank() <= obligations[tie.to].term.rank()
}

pub spec fn passes(obligations: [Obligation], from: Int, to: Int) -> Bool {
  0 <= from < obligations.size
    and 0 <= to < obligations.size
    and obligations[from].term.rank() <= obligations[to].term.rank()
}

pub spec fn is_free(obligations: [Obligation]) -> Bool {
  every obligation in obligations { obligation.term is :nothing }
}

// Gives each entry the longest obligation that can reach it along the ties, which may form cycles.
// Any places from `own.size` up to `count` have no obligation of their own, and only pass them on.
pub fn spread(own: [Obligation], ties: [Tie], count: Size) -> List<Obligation> {
  require own.size <= count
  claim result.size == count
  claim every id in 0..own.size { own[id].term.rank() <= result[id].term.rank() }
  claim every tie in ties { is_honored(result, tie) }
  claim if is_free(own) { is_free(result) }

  outgoing = group_by_start(ties, count)
  var longest =
    List.filled_by(count, id => own.get(id) else Obligation { term: :nothing, source: id })

  // The longest terms are taken first, so no entry's is raised twice.
  var pending = List.filled_by(count, id => id)
  prove every tie in ties { pending[tie.from] == tie.from and pending.has(tie.from) }
  pending.sort_by_int(id => longest[id].term.rank())
  while pending.pop() is some(from) {
    // Only a tie that starts at a pending entry can still be broken.
    invariant every tie in ties { pending.has(tie.from) or is_honored(longest, tie) }

    obligation = longest[from]
    for at, tie in outgoing[from] {
      invariant longest.size == count and longest[from] == obligation
      invariant every done in outgoing[from][..at] { is_honored(longest, done) }
      invariant every other in ties {
        other.from == from or pending.has(other.from) or is_honored(longest, other)
      }

      if longest[tie.to].term.rank() < obligation.term.rank() {
        longest[tie.to] = obligation.passed_along(tie)
        pending.push(tie.to)
      }
    }
  }

  longest
}

fn Obligation.passed_along(self, tie: Tie) -> Obligation {
  is_named = tie.is_link and (@link is none or tie.takes_over)
  if is_named { Obligation { ..self, link: tie.from } } else { self }
}

fn group_by_start(ties: [Tie], entry_count: Size) -> List<List<Tie>> {
  claim result.size == entry_count
  claim every tie in ties { tie.from < entry_count and result[tie.from].has(tie) }
  claim every id in 0..entry_count {
    every tie in result[id] { tie.from == id }
  }

  var outgoing = List.filled(entry_count, List<Tie>())
  for tie in ties { outgoing[tie.from].push(tie) }
  outgoing
}
