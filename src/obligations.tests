type Place = Int where 0 <= it < 6

test "spreading agrees with passing terms along until nothing changes" (
  given: [Term; 6],
  pairs: List<(Place, Place)>,
) {
  own = List.filled_by(6, id => Obligation { term: given[id], source: id })
  var expected = given
  for _ in 0..6 {
    for (from, to) in pairs {
      if expected[from].rank() > expected[to].rank() { expected[to] = expected[from] }
    }
  }

  for id, obligation in spread(own, pairs.map(((from, to)) => Tie { from, to }), 6) {
    expect obligation.term == expected[id]
    expect own[obligation.source].term == expected[id]
  }
}
