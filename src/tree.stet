// What the survey knows of the folders. It has no field for a file's times, so that nothing can
// come to depend on them.
import system { FsError }

// An entry's position in `Tree.entries`.
pub type Id = Size

// The surveyed folder.
pub const top: Id = 0

pub type Kind = file | folder | link | other

// Why an entry doesn't count as readable.
pub type Trouble =
  | unopened(FsError)    // a file
  | unlisted(FsError)    // a folder
  | unexamined(FsError)  // a name whose kind couldn't be learned
  | not_a_document       // a pipe, a socket or a device
  | broken_link          // a link to nothing, or a loop of links
  | unfollowed(FsError)  // a link that may lead anywhere
  | unseen_target        // a link to something in the tree that's new, or in an unlisted folder

// One name in a folder.
pub data Entry {
  name: Text,
  parent: Id?,
  kind: Kind,
  document: Id,  // the first entry for the same file, which differs for its other hard links
  size: Int = 0,
  trouble: Trouble? = none,
  children: List<Id> = [],
  target: Id? = none,  // where a link ends, if that's in the tree
  way: List<Id> = [],  // the entries that a link passes, even if it's broken or ends outside
}

// Whether there may be links at or below this entry whose targets the survey doesn't know.
pub fn Entry.may_hide_links(self) -> Bool {
  trouble = @trouble else return false
  match trouble {
    :unlisted(_) | :unexamined(_) | :unfollowed(_) | :unseen_target => true
    :unopened(_) | :not_a_document | :broken_link => false
  }
}

// Each folder is followed directly by all that's in it.
pub data Tree { entries: List<Entry> = [] }

pub fn Tree.add(edit self, take entry: Entry) -> Id {
  id = @entries.size
  if entry.parent is some(parent) { @entries[parent].children.push(id) }
  @entries.push(entry)
  id
}

pub fn Tree.ids(self) -> List<Id> { List.filled_by(@entries.size, id => Size(id)) }

// The entry and all that's in it.
pub fn Tree.subtree(self, id: Id) -> List<Id> {
  var last = id
  while @entries[last].children.last() is some(child) { last = child }
  List.filled_by(last - id + 1, offset => Size(id + offset))
}

// The path from the top, whose own is empty.
pub fn Tree.path(self, id: Id) -> Text {
  var names = List<Str>(), at = id
  while @entries[at].parent is some(parent) {
    names.push(@entries[at].name)
    at = parent
  }

  names.reversed().join("/")
}

// Finds an entry by its path from the top, without following links.
pub fn Tree.find(self, path: Str) -> Id? {
  var at = top
  for name in path.split('/') {
    if name == "" or name == "." { continue }
    at = try @entries[at].children.first_where(child => @entries[child].name == name)
  }

  at
}

// A number of files, where anything but a folder counts as one. A few sparse files can have more
// bytes than an Int holds.
pub data Amount { files: Int = 0, bytes: i128 = 0 }

// Adds up these entries, counting a document's bytes once however many names it has among them.
pub fn Tree.measure(self, ids: [Id]) -> Amount {
  var amount = Amount {}, counted = Set<Id>()
  for id in ids {
    entry = @entries[id]
    if entry.kind is :folder { continue }
    amount.files += 1
    if counted.add(entry.document) { amount.bytes += entry.size }
  }

  amount
}
