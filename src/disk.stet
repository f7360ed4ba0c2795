// Reads a tree of folders from the disk. What can't be read is recorded, and never left out.
import file_details
import file_trees { WalkEntry }
import io
import system { FsError }
import unix { Metadata }
import ./links { Identity, Place }
import ./tree { Entry, Id, Kind, Tree, Trouble, top }

type Scan { tree: Tree, documents: Map<Identity, Id> }

pub fn read_tree(path: Path) -> Tree {
  folder = io.Folder.open_to_read(path)
  top_identity = links.identity(file_details.metadata_of(folder))
  var scan = Scan { tree: Tree.new(), documents: Map.of_pairs([(top_identity, top)]) }
  file_trees.walk_in(folder, entry => {
    match entry.event {
      :found(_) => scan.add_found(entry)
      :failed(reason) => scan.add_failure(entry, reason)
      :leaving(_) => {}
    }

    :enter
  })

  top_place = links.place_of(io.real_path(path))
  for id in scan.tree.ids() {
    if scan.tree.entries[id].kind is :link { scan.trace_link(id, top_place) }
  }

  scan.tree
}

fn Scan.trace_link(edit self, id: Id, top_place: Place) {
  journey = links.follow(top_place + links.place_of(@tree.path(id)))
  @tree.set_way(id, journey.passed.filter_map(passed => @documents.get(passed)))
  match journey.ending {
    :arrives(place, identity) => if @documents.get(identity) is some(target) {
      @tree.set_target(id, target)
    } else {
      @trace_unfound(id, place, identity, top_place) catch e {
        @tree.mark(id, :unfollowed(e.reason))
      }
    }
    :broken => @tree.mark(id, :broken_link)
    :failed(reason) => @tree.mark(id, :unfollowed(reason))
  }
}

// The link ends at this place, which the walk didn't find.
fn Scan.trace_unfound(edit self, id: Id, place: Place, identity: Identity, top_place: Place) {
  if links.lineage(top_place).has(identity) {
    @tree.set_target(id, top)  // A folder above the tree has all of the tree in it.
  } else if links.lineage(place).any(folder => @documents.has(folder)) {
    @tree.mark(id, :unseen_target)
  }
}

fn Scan.add_found(edit self, entry: WalkEntry) {
  found = file_trees.metadata_of(entry) catch e { return @add_unexamined(entry, e.reason) }
  metadata = found else return @add_unexamined(entry, :changed)
  @add(system.decode_file_name(entry.name), entry.depth, metadata)
  match metadata.kind {
    :file => if open_failure(entry) is some(reason) { @mark(entry, :unopened(reason)) }

    // The walk won't enter what has only just become a folder.
    :folder => if entry.event is not :found(:folder) { @mark(entry, :unlisted(:changed)) }
    :link => {}
    :pipe | :socket | :char_device | :block_device | :unknown => @mark(entry, :not_a_document)
  }
}

// Only opening a file takes in its access lists and the rules of a file server.
fn open_failure(entry: WalkEntry) -> FsError? {
  file = file_trees.open_entry(entry) catch e { return e.reason }
  if file is none { :changed } else { none }
}

// The walk reports a folder that it can't list after finding it, and any other failure instead.
fn Scan.add_failure(edit self, entry: WalkEntry, reason: FsError) {
  was_found = @tree.latest_at(entry.depth) is some(id)
    and @tree.entries[id].name == system.decode_file_name(entry.name)
  if was_found { @mark(entry, :unlisted(reason)) } else { @add_unexamined(entry, reason) }
}

fn Scan.add_unexamined(edit self, entry: WalkEntry, reason: FsError) {
  @add(system.decode_file_name(entry.name), entry.depth, none)
  @mark(entry, :unexamined(reason))
}

fn Scan.mark(edit self, entry: WalkEntry, trouble: Trouble) {
  @tree.mark(@tree.latest_at(entry.depth) else panic("it was added first"), trouble)
}

fn Scan.add(edit self, take name: Text, depth: Int, metadata: Metadata?) {
  id = @tree.entries.size
  var entry = Entry { name, kind: :other, document: id }
  if metadata is some(known) {
    entry.kind = kind_of(known.kind)
    entry.document = @documents.get_or_insert(links.identity(known), id)
    if known.kind is :file { entry.size = known.size }
  }

  @tree.add(depth, entry)
}

table kind_of(kind: system.FileKind) -> Kind {
  :file   => :file
  :folder => :folder
  :link   => :link
  :pipe or :socket or :char_device or :block_device or :unknown => :other
}
