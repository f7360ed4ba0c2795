import ./helpers { date }
import ./tree { Entry }

// No test can mount a folder, so this tree is made by hand.
test "a link that passes a folder which is mounted twice needs it by either name" {
  var mounted = Tree.new()
  mounted.add(1, Entry { name: "first", kind: :folder, document: 1 })
  mounted.add(1, Entry { name: "second", kind: :folder, document: 1 })
  mounted.add(1, Entry { name: "link", kind: :link, document: 3, way: [3, 1] })
  own = mounted.ids().map(id => Obligation { term: :through(date("2017-03-31")), source: id })
  surveyed = Survey.new(mounted, own, own.map(_ => false))
  row = each(1, 2)
  expect links_needing(surveyed, date("2024-06-01"), [row])[row] == 3
}
