import system { FakeDisk }
import ./helpers { make_tree }

with Fs, Disk, FileInfo, FileControl = FakeDisk.new()

fn Tree.at(self, path: Str) -> read Entry {
  @entries[@find(path) else panic("the test made {path}")]
}

fn Tree.troubles(self) -> List<(Text, Trouble)> {
  var found = List<(Text, Trouble)>()
  for id, entry in @entries {
    if entry.trouble is some(trouble) { found.push((@path(id), trouble)) }
  }

  found
}

test "every name is recorded, with each folder before its contents" {
  make_tree(["b/.hidden", "a/x/one", "a/y/", "c"])
  scanned = read_tree("t")
  expect scanned.ids().map(id => scanned.path(id))
    == ["", "a", "a/x", "a/x/one", "a/y", "b", "b/.hidden", "c"]
  expect scanned.subtree(1) == [1, 2, 3, 4]
  expect scanned.at("a/x/one").size == 7 and scanned.at("a/y").kind == :folder
  expect scanned.troubles() == []
}

test "hard links are names of one document" {
  make_tree(["a/one", "a/two", "b/one = a/one"])
  scanned = read_tree("t")
  expect scanned.at("b/one").document == scanned.at("a/one").document
  expect scanned.at("a/two").document != scanned.at("a/one").document
  expect scanned.measure(scanned.ids()) == tree.Amount { files: 3, bytes: 10 }
}

test "what can't be read is recorded, and the walk goes on" {
  make_tree(["a/secret", "a/secret!", "b/inside", "b!", "c/pipe|", "d/name", "e"])
  file_details.chmod("t/d", 0o400)
  scanned = read_tree("t")
  expect scanned.troubles() == [
    ("a/secret", :unopened(:denied)),
    ("b", :unlisted(:denied)),
    ("c/pipe", :not_a_document),
    ("d/name", :unexamined(:denied)),
  ]
  expect scanned.at("e").kind == :file
}

test "a failing disk never makes a folder look complete" {
  make_tree(["a/x/one", "a/two", "b/three"])
  Fs.failing_calls = [each(0..40)]
  scanned = read_tree("t") catch _ { return }
  troubled = scanned.troubles().map(((path, _)) => path)
  for path in ["a/x/one", "a/two", "b/three"] {
    expect scanned.find(path) is not none or troubled.any(above => path.starts_with(above))
  }
}
