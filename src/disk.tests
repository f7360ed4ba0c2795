import system { FakeDisk }
import ./helpers { make_tree }

with Fs, Disk, FileInfo, FileControl = FakeDisk.new()

fn Tree.at(self, path: Str) -> read Entry {
  @entries[@find(path) else panic("the test made {path}")]
}

fn Tree.troubles(self) -> List<(Text, Trouble)> {
  var found = List<(Text, Trouble)>()
  for id, entry in @entries {
    if entry.trouble is some(trouble) { found.push((@path(id), trouble)) }
  }

  found
}

test "every name is recorded, with each folder before its contents" {
  make_tree(["b/.hidden", "a/x/one", "a/y/", "c"])
  scanned = read_tree("t")
  expect scanned.ids().map(id => scanned.path(id))
    == ["", "a", "a/x", "a/x/one", "a/y", "b", "b/.hidden", "c"]
  expect scanned.subtree(1) == [1, 2, 3, 4]
  expect scanned.at("a/x/one").size == 7 and scanned.at("a/y").kind == :folder
  expect scanned.troubles() == []
}

test "hard links are names of one document" {
  make_tree(["a/one", "a/two", "b/one = a/one"])
  scanned = read_tree("t")
  expect scanned.at("b/one").document == scanned.at("a/one").document
  expect scanned.at("a/two").document != scanned.at("a/one").document
  expect scanned.measure(scanned.ids()) == tree.Amount { files: 3, bytes: 10 }
}

test "what can't be read is recorded, and the walk goes on" {
  make_tree(["a/secret", "a/secret!", "b/inside", "b!", "c/pipe|", "d/name", "e"])
  file_details.chmod("t/d", 0o400)
  scanned = read_tree("t")
  expect scanned.troubles() == [
    ("a/secret", :unopened(:denied)),
    ("b", :unlisted(:denied)),
    ("c/pipe", :not_a_document),
    ("d/name", :unexamined(:denied)),
  ]
  expect scanned.at("e").kind == :file
}

test "a failing disk never makes a folder look complete" {
  make_tree(["a/x/one", "a/two", "b/three"])
  Fs.failing_calls = [each(0..40)]
  scanned = read_tree("t") catch _ { return }
  troubled = scanned.troubles().map(((path, _)) => path)
  for path in ["a/x/one", "a/two", "b/three"] {
    expect scanned.find(path) is not none or troubled.any(above => path.starts_with(above))
  }
}

test "a failing disk never makes an outside folder look as if it had no way back" {
  make_tree(["doc", "link -> ../out", "../out/x/more -> ../../other", "../other/back -> ../t/doc"])
  Fs.failing_calls = [each(0..80)]
  scanned = read_tree("t") catch _ { return }
  expect scanned.outside.any(folder => not folder.targets.is_empty())
    or scanned.entries.any(entry => entry.may_hide_links())
}

fn Tree.target_of(self, link: Str) -> Text? { @path(try @at(link).target) }
fn Tree.way_of(self, link: Str) -> List<Text> { @at(link).way.map(id => @path(id)) }

test "a link is followed through other links, and .. starts from where they lead" {
  make_tree(["a/x/", "a/doc", "b/doc", "b/hop -> ../a/x", "c -> b/hop/../doc"])
  scanned = read_tree("t")
  expect scanned.target_of("c") == "a/doc"
  expect scanned.way_of("c") == ["c", "b", "b/hop", "a", "a/x", "a/doc"]
}

test "a link may leave the tree and come back" {
  make_tree(["doc", "absolute -> /here/t/doc", "around -> ../t/doc", "aliased -> /here/alias/doc"])
  make_tree(["twin -> ../outside"])
  file_details.make_symlink("t", "alias")
  file_details.make_hard_link("t/doc", "outside")
  scanned = if each(false, true) { read_tree("t") } else { read_tree("alias") }
  for link in ["absolute", "around", "aliased", "twin"] { expect scanned.target_of(link) == "doc" }
}

test "a link above the tree leads to all of it, and one beside it to none" {
  make_tree(["above -> ..", "root -> /", "beside -> ../t2"])
  io.make_folders("t2")
  scanned = read_tree("t")
  expect scanned.target_of("above") == "" and scanned.target_of("root") == ""
  expect scanned.target_of("beside") is none
  expect scanned.troubles() == []
}

test "a link is followed on a disk that ignores capitals" {
  Fs.ignores_case = true
  make_tree(["a/doc", "link -> A/DOC"])
  expect read_tree("t").target_of("link") == "a/doc"
}

test "a link that can't be followed is unreadable, and its way is still known" {
  make_tree(["a -> x/gone", "b -> b", "c -> x/doc/more", "d -> y/doc", "e -> z/doc"])
  make_tree(["x/doc", "y/doc", "y!", "z/doc"])
  file_details.chmod("t/z", 0o100)
  scanned = read_tree("t")
  expect scanned.troubles() == [
    ("a", :broken_link),
    ("b", :broken_link),
    ("c", :broken_link),
    ("d", :unfollowed(:denied)),
    ("e", :unseen_target),
    ("y", :unlisted(:denied)),
    ("z", :unlisted(:denied)),
  ]
  expect scanned.way_of("a") == ["a", "x"]
}

// Where a link to each of these ends, and its trouble. The folder z can be searched but not listed.
const endings: List<(Text, Text?, Trouble?)> = [
  ("/", "", none),
  ("/here", "", none),
  ("/here/t", "", none),
  ("/here/t/a", "a", none),
  ("/here/t/a/doc", "a/doc", none),
  ("/here/t/a/gone", none, :broken_link),
  ("/here/t/z/doc", none, :unseen_target),
  ("/here/t2", none, none),
]

fn expect_ending(scanned: Tree, link: Str, ending: (Text, Text?, Trouble?)) {
  expect (scanned.target_of(link), scanned.at(link).trouble) == (ending.1, ending.2)
}

fn make_places() {
  make_tree(["a/doc", "z/doc"])
  io.make_folders("t2")
  file_details.chmod("t/z", 0o100)
}

test "where a link ends doesn't depend on how it or the surveyed folder is spelled" {
  Fs.ignores_case = true
  make_places()
  ending = endings[each(0..8)]
  names =
    ending.0.split('/').map(name => if each(false, true) { name.upper_ascii() } else { Text(name) })
  make_tree(["link -> {each("", "../..", "/here/t2/../..")}{names.join("/")}"])
  expect_ending(read_tree(system.any_path(each("t", "T", "/HERE/t"))), "link", ending)
}

// Moves t/deep down until its path, from the root, has this many bytes. Returns that path below t.
fn bury(size: Int) -> Text {
  var path = ""
  while "/here/t/deep{path}".size < size {
    room = size - "/here/t/deep{path}/".size
    name = "n".repeat(if room > 250 { 200 } else { room })
    io.make_folders("t/new")
    io.rename("t/deep", "t/new/{name}")
    io.rename("t/new", "t/deep")
    path = "/{name}{path}"
  }

  "deep{path}"
}

test "where a link ends doesn't depend on the length of its own path, or of one on its way" {
  make_places()
  ending = endings[each(0..8)]
  make_tree([
    "deep/link -> {ending.0}",
    "deep/x/doc",
    "deep/near -> x/../link",
    "deep/lost -> x/a/b",
  ])
  make_tree(["deep/inner -> x/doc", "deep/past -> x/doc/a"])
  folder = bury(each(3995, 4000, 4001, 4088, 4089, 4090, 4091, 4094, 4095, 4096, 9000))
  scanned = read_tree("t")
  expect_ending(scanned, "{folder}/link", ending)
  expect_ending(scanned, "{folder}/near", ending)
  expect scanned.target_of("{folder}/inner") == "{folder}/x/doc"
  expect scanned.at("{folder}/lost").trouble == :broken_link
  expect scanned.at("{folder}/past").trouble == :broken_link
}
