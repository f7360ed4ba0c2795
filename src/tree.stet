// What the survey knows of the folders. It has no field for a file's times, so that nothing can
// come to depend on them.
import system { FsError }

// An entry's position in `Tree.entries`. Obligations pass through outside folders too, so where
// they're spread, an id may also be one from `Tree.outside_id`.
pub type Id = Size

// The surveyed folder.
pub const top: Id = 0

pub type Kind = file | folder | link | other

// Why an entry doesn't count as readable.
pub type Trouble =
  | unopened(FsError)    // a file
  | unlisted(FsError)    // a folder
  | unexamined(FsError)  // a name whose kind couldn't be learned
  | not_a_document       // a pipe, a socket or a device
  | broken_link          // a link to nothing, or a loop of links
  | unfollowed(FsError)  // a link that may lead anywhere
  | unseen_target        // a link to something in the tree that's new, or in an unlisted folder
  // a link to an outside folder that can't be wholly searched
  | fault_outside(Frozen<Fault>)

// A trouble outside the tree, and the absolute path of what has it.
pub data Fault { path: Text, trouble: Trouble }

// One name in a folder.
pub data Entry {
  name: Text,
  parent: Id? = none,
  kind: Kind,
  document: Id,  // the first entry for the same file, which differs for its other hard links
  size: Int = 0,
  trouble: Trouble? = none,
  children: List<Id> = [],
  target: Id? = none,  // where a link ends, if that's in the tree
  way: List<Id> = [],  // the entries that a link passes, even if it's broken or ends outside
  exit: Size? = none,  // where a link ends, if that's a folder in `Tree.outside`
}

// A folder outside the tree that a link can reach. It has no names, so that nothing in it can be
// listed, counted or matched against the schedule.
pub data OutsideFolder {
  targets: List<Id> = [],   // the entries that its symbolic and hard links lead to
  way: List<Id> = [],       // the entries that its links pass
  onward: List<Size> = [],  // the outside folders that are in it, or that its links lead to
  fault: Frozen<Fault>? = none,
}

// Whether there may be links at or below this entry whose targets the survey doesn't know.
pub fn Entry.may_hide_links(self) -> Bool {
  trouble = @trouble else return false
  match trouble {
    :unlisted(_) | :unexamined(_) | :unfollowed(_) | :unseen_target | :fault_outside(_) => true
    :unopened(_) | :not_a_document | :broken_link => false
  }
}

// Whether a hold on this entry may be meant for documents that the survey can't trace.
pub fn Entry.may_lose_hold(self) -> Bool { @may_hide_links() or @trouble is some(:broken_link) }

pub type Tree {
  pub readonly entries: List<Entry>,
  pub readonly outside: List<OutsideFolder> = [],
  trail: List<Id>,  // the latest entry at each depth, below which the next may be added
}
  claim @entries.size > 0 and @entries[top].parent is none and @entries[top].target is none

  // `parent` and `children` say the same, and no child is listed twice.
  claim every id in 1..@entries.size {
    @entries[id].parent is some(parent) and parent < id and @entries[parent].children.has(id)
  }
  claim every id, entry in @entries {
    every child in entry.children { child < @entries.size and @entries[child].parent == id }
  }
  claim every entry in @entries { is_rising(entry.children) }

  // Each folder is followed directly by all that's in it.
  claim every id, entry in @entries {
    if entry.parent is some(parent) { is_unbroken(@entries, parent, id) }
  }
  claim is_rising(@trail)
  claim every id in @trail {
    id < @entries.size and is_unbroken(@entries, id, @entries.size)
  }

spec fn is_rising(ids: [Id]) -> Bool {
  every later in 0..ids.size {
    every earlier in 0..later { ids[earlier] < ids[later] }
  }
}

// Whether nothing from outside the folder comes between it and `end`.
spec fn is_unbroken(entries: [Entry], folder: Int, end: Int) -> Bool {
  every id, entry in entries {
    if folder < id < end { entry.parent is some(parent) and parent >= folder }
  }
}

// Whether the entry is that folder, or is in it at any depth.
pub spec fn is_within(tree: Tree, id: Int, folder: Int) -> Bool {
  decreases id

  id == folder
    or (0 <= id < tree.entries.size
      and tree.entries[id].parent is some(parent)
      and parent < id
      and is_within(tree, parent, folder))
}

// A tree that has only its top.
pub fn Tree.new() -> Tree {
  Tree { entries: [Entry { name: "", kind: :folder, document: top }], trail: [top] }
}

// Adds an entry to the latest one that's a level above it. The top's depth is 0.
pub fn Tree.add(edit self, depth: Int, take entry: Entry) {
  require 1 <= depth <= @trail.size

  id = @entries.size
  parent = @trail[depth - 1]
  @entries[parent].children.push(id)
  @entries.push(Entry { ..entry, parent, children: [] })
  @trail.truncate(depth)
  @trail.push(id)
}

pub fn Tree.latest_at(self, depth: Int) -> Id? { @trail.get(depth) }

pub fn Tree.mark(edit self, id: Id, trouble: Trouble) { @entries[id].trouble = trouble }

pub fn Tree.set_target(edit self, link: Id, target: Id) {
  require link != top

  @entries[link].target = target
}

pub fn Tree.set_way(edit self, link: Id, take way: List<Id>) { @entries[link].way = way }

pub fn Tree.set_exit(edit self, link: Id, exit: Size) { @entries[link].exit = exit }

pub fn Tree.add_outside(edit self, take folder: OutsideFolder) { @outside.push(folder) }

// The outside folders' ids come after the entries'. With ids of their own, many links to a folder
// that has many ways back need few ties.
pub fn Tree.outside_id(self, position: Size) -> Int { @entries.size + position }

pub fn Tree.is_outside(self, id: Id) -> Bool { id >= @entries.size }

// How many ids the entries and the outside folders have between them.
pub fn Tree.id_count(self) -> Int { @outside_id(@outside.size) }

// For each outside folder, the nearest wanted one that it reaches without entering the tree.
pub fn Tree.nearest_outside(self, is_wanted: fn(OutsideFolder) -> Bool) -> List<Size?> {
  var reached_from = List.filled(@outside.size, List<Size>())
  var nearest = List<Size?>(), pending = Deque<Size>()
  for position, folder in @outside {
    for next in folder.onward { reached_from[next].push(position) }
    nearest.push(if is_wanted(folder) { position } else { none })
    if is_wanted(folder) { pending.push_back(position) }
  }

  while pending.pop_front() is some(position) {
    for earlier in reached_from[position] {
      if nearest[earlier] is not none { continue }
      nearest[earlier] = nearest[position]
      pending.push_back(earlier)
    }
  }

  nearest
}

pub fn Tree.ids(self) -> List<Id> { List.filled_by(@entries.size, id => Size(id)) }

// The entry and all that's in it.
pub fn Tree.subtree(self, id: Id) -> List<Id> {
  require id < @entries.size
  claim every inner in 0..@entries.size { result.has(inner) == is_within(self, inner, id) }
  claim is_rising(result) and every inner in result { inner < @entries.size }

  var last = id
  while @entries[last].children.last() is some(child) {
    // All up to `last` is in the folder, and anything more that's in it is below `last`.
    invariant id <= last < @entries.size and is_unbroken(@entries, id, last + 1)
    invariant every later in last + 1..@entries.size {
      @entries[later].parent is some(parent) and not id <= parent < last
    }

    last = child
  }

  prove every inner in 0..@entries.size { is_within(self, inner, id) == (id <= inner <= last) } by {
    run_is_folder(self, id, last, inner)
  }

  run = List.filled_by(last - id + 1, offset => Size(id + offset))
  prove every inner in id..last + 1 { run[inner - id] == inner and run.has(inner) }
  run
}

// A run of entries that nothing breaks into, and nothing later belongs to, is just what's in its
// first.
proof fn run_is_folder(tree: Tree, first: Id, last: Id, id: Id) {
  require first <= last < tree.entries.size, id < tree.entries.size
  require is_unbroken(tree.entries, first, last + 1)
  require every later in last + 1..tree.entries.size {
    tree.entries[later].parent is some(parent) and not first <= parent <= last
  }

  claim is_within(tree, id, first) == (first <= id <= last)
  decreases id

  if tree.entries[id].parent is some(parent) { run_is_folder(tree, first, last, parent) }
}

// The path from the top, whose own is empty.
pub fn Tree.path(self, id: Id) -> Text {
  var names = List<Str>(), at = id
  while @entries[at].parent is some(parent) {
    names.push(@entries[at].name)
    at = parent
  }

  names.reversed().join("/")
}

// Finds an entry by its path from the top, without following links.
pub fn Tree.find(self, path: Str) -> Id? {
  var at = top
  for name in path.split('/') {
    if name == "" or name == "." { continue }
    at = try @entries[at].children.first_where(child => @entries[child].name == name)
  }

  at
}

// Whether just these names lead from the top to the entry, with no link followed.
pub spec fn is_named(tree: Tree, id: Int, names: [Str]) -> Bool {
  decreases names.size

  entry = tree.entries.get(id) else return false
  last = names.last() else return id == top
  entry.name == last
    and entry.parent is some(parent)
    and is_named(tree, parent, names[..names.size - 1])
}

// Finds many entries by just the paths that `path` gives, however large their folders are.
pub fn Tree.find_each(self, paths: [Str]) -> List<Id?> {
  claim result.size == paths.size
  claim every at, found in result {
    if found is some(id) { is_named(self, id, paths[at].split('/').list()) }
  }

  var children = Map<(Id, Str), Id>()
  for id, entry in @entries {
    invariant is_index(self, children)

    if entry.parent is some(parent) { children[(parent, entry.name)] = id }
  }

  paths.map(path => @descend(children, path.split('/').list()))
}

spec fn is_index(tree: Tree, children: Map<(Id, Str), Id>) -> Bool {
  every key, id in children {
    id < tree.entries.size and tree.entries[id].parent == key.0 and tree.entries[id].name == key.1
  }
}

fn Tree.descend(self, children: Map<(Id, Str), Id>, names: [Str]) -> Id? {
  proved require is_index(self, children)
  claim if result is some(id) { is_named(self, id, names) }

  var id = top
  for name in names { id = try children.get((id, name)) }

  id
}

// A number of files, where anything but a folder counts as one. A few sparse files can have more
// bytes than an Int holds.
pub data Amount { files: Int = 0, bytes: i128 = 0 }

// Adds up these entries, counting a document's bytes once however many names it has among them.
pub fn Tree.measure(self, ids: [Id]) -> Amount {
  var amount = Amount {}, counted = Set<Id>()
  for id in ids {
    entry = @entries[id]
    if entry.kind is :folder { continue }
    amount.files += 1
    if counted.add(entry.document) { amount.bytes += entry.size }
  }

  amount
}
