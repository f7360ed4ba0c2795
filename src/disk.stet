// Reads a tree of folders from the disk. What can't be read is recorded, and never left out.
import file_details
import file_trees { WalkEntry }
import io
import system { FsError }
import unix { Metadata }
import ./links { Identity, Place }
import ./tree { Entry, Id, Kind, Tree, Trouble, top }

type Scan {
  tree: Tree = Tree {},
  documents: Map<Identity, Id> = Map(),
  trail: List<Id> = [],  // the latest entry at each depth
}

pub fn read_tree(path: Path) -> Tree {
  folder = io.Folder.open_to_read(path)
  var scan = Scan {}
  scan.add("", 0, file_details.metadata_of(folder))
  file_trees.walk_in(folder, entry => {
    match entry.event {
      :found(_) => scan.add_found(entry)
      :failed(reason) => scan.add_failure(entry, reason)
      :leaving(_) => {}
    }

    :enter
  })

  top_place = links.place_of(io.real_path(path))
  for id in scan.tree.ids() {
    if scan.tree.entries[id].kind is :link { scan.trace_link(id, top_place) }
  }

  scan.tree
}

fn Scan.trace_link(edit self, id: Id, top_place: Place) {
  journey = links.follow(top_place + links.place_of(@tree.path(id)))
  edit entry = @tree.entries[id]
  entry.way = journey.passed.filter_map(passed => @documents.get(passed))
  match journey.ending {
    :arrives(place, identity) => if @documents.get(identity) is some(target) {
      entry.target = target
    } else if is_within(top_place, place) {
      entry.target = top  // A folder above the tree has all of the tree in it.
    } else if is_within(place, top_place) {
      entry.trouble = :unseen_target
    }
    :broken => entry.trouble = :broken_link
    :failed(reason) => entry.trouble = :unfollowed(reason)
  }
}

fn is_within(inner: Place, outer: Place) -> Bool { inner.first_items(outer.size) == outer[..] }

fn Scan.add_found(edit self, entry: WalkEntry) {
  found = file_trees.metadata_of(entry) catch e { return @add_unexamined(entry, e.reason) }
  metadata = found else return @add_unexamined(entry, :changed)
  @add(system.decode_file_name(entry.name), entry.depth, metadata)
  match metadata.kind {
    :file => if open_failure(entry) is some(reason) { @mark(entry, :unopened(reason)) }

    // The walk won't enter what has only just become a folder.
    :folder => if entry.event is not :found(:folder) { @mark(entry, :unlisted(:changed)) }
    :link => {}
    :pipe | :socket | :char_device | :block_device | :unknown => @mark(entry, :not_a_document)
  }
}

// Only opening a file takes in its access lists and the rules of a file server.
fn open_failure(entry: WalkEntry) -> FsError? {
  file = file_trees.open_entry(entry) catch e { return e.reason }
  if file is none { :changed } else { none }
}

// The walk reports a folder that it can't list after finding it, and any other failure instead.
fn Scan.add_failure(edit self, entry: WalkEntry, reason: FsError) {
  was_found = @trail.get(entry.depth) is some(id)
    and @tree.entries[id].name == system.decode_file_name(entry.name)
  if was_found { @mark(entry, :unlisted(reason)) } else { @add_unexamined(entry, reason) }
}

fn Scan.add_unexamined(edit self, entry: WalkEntry, reason: FsError) {
  @add(system.decode_file_name(entry.name), entry.depth, none)
  @mark(entry, :unexamined(reason))
}

fn Scan.mark(edit self, entry: WalkEntry, trouble: Trouble) {
  @tree.entries[@trail[entry.depth]].trouble = trouble
}

fn Scan.add(edit self, take name: Text, depth: Int, metadata: Metadata?) {
  @trail.truncate(depth)
  id = @tree.entries.size
  var entry = Entry { name, parent: @trail.last(), kind: :other, document: id }
  if metadata is some(known) {
    entry.kind = kind_of(known.kind)
    entry.document = @documents.get_or_insert(links.identity(known), id)
    if known.kind is :file { entry.size = known.size }
  }

  @trail.push(@tree.add(entry))
}

table kind_of(kind: system.FileKind) -> Kind {
  :file   => :file
  :folder => :folder
  :link   => :link
  :pipe or :socket or :char_device or :block_device or :unknown => :other
}
