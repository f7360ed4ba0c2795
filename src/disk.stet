// Reads a tree of folders from the disk. What can't be read is recorded, and never left out.
import file_details
import file_trees { WalkEntry }
import io
import system { FsError }
import unix { Metadata }
import ./links { Identity, Place }
import ./tree { Entry, Fault, Id, Kind, OutsideFolder, Tree, Trouble, top }

// `outside` has the outside folders that were reached, in the order of `Tree.outside`. They go by
// place and not by identity, since a folder that's mounted twice has links that lead two ways.
type Scan {
  tree: Tree,
  documents: Map<Identity, Id>,
  outside: Map<Place, Size> = Map(),
  unsearched: Deque<Place> = Deque(),
}

pub fn read_tree(path: Path) -> Tree {
  folder = io.Folder.open_to_read(path)
  top_identity = links.identity(file_details.metadata_of(folder))
  var scan = Scan { tree: Tree.new(), documents: Map.of_pairs([(top_identity, top)]) }
  file_trees.walk_in(folder, entry => {
    match entry.event {
      :found(_) => scan.add_found(entry)
      :failed(reason) => scan.add_failure(entry, reason)
      :leaving(_) => {}
    }

    :enter
  })

  top_place = links.place_of(io.real_path(path))
  for id in scan.tree.ids() {
    if scan.tree.entries[id].kind is :link { scan.trace_link(id, top_place) }
  }

  while scan.unsearched.pop_front() is some(place) {
    searched = scan.search_outside(place, top_place)
    scan.tree.add_outside(searched)
  }

  mark_faults_outside(edit scan.tree)
  scan.tree
}

// What a link, or a name in an outside folder, leads to.
type End = entry(Id) | outside_folder(Size) | outside_file | unknown(Trouble)

fn Scan.trace_link(edit self, id: Id, top_place: Place) {
  (way, end) = @trace(top_place + links.place_of(@tree.path(id)), top_place)
  @tree.set_way(id, way)
  match end {
    :entry(target) => @tree.set_target(id, target)
    :outside_folder(exit) => @tree.set_exit(id, exit)
    :outside_file => {}
    :unknown(trouble) => @tree.mark(id, trouble)
  }
}

// The entries that the link at this place passes, and its end.
fn Scan.trace(edit self, link: Place, top_place: Place) -> (List<Id>, End) {
  journey = links.follow(link)
  end: End = match journey.ending {
    :arrives(place, metadata) => @arrive(place, metadata, top_place) catch e {
      :unknown(:unfollowed(e.reason))
    }
    :broken => :unknown(:broken_link)
    :failed(reason) => :unknown(:unfollowed(reason))
  }

  (journey.passed.filter_map(passed => @documents.get(passed)), end)
}

fn Scan.arrive(edit self, place: Place, metadata: Metadata, top_place: Place) -> End {
  identity = links.identity(metadata)
  if not @documents.has(identity) {
    // A folder above the tree has all of the tree in it.
    if links.lineage(top_place).has(identity) { return :entry(top) }
    if links.lineage(place).any(folder => @documents.has(folder)) {
      return :unknown(:unseen_target)
    }
  }

  @locate(place, metadata)
}

// Says what's at a place that isn't a link. An outside folder that's new is left to be searched.
fn Scan.locate(edit self, place: Place, metadata: Metadata) -> End {
  if @documents.get(links.identity(metadata)) is some(id) { return :entry(id) }
  if metadata.kind is not :folder { return :outside_file }
  if not @outside.has(place) { @unsearched.push_back(place) }
  :outside_folder(@outside.get_or_insert(place, @outside.size))
}

// Looks at each name in an outside folder. It goes on after a fault, as the rest may lead back too.
fn Scan.search_outside(edit self, take place: Place, top_place: Place) -> OutsideFolder {
  (folder, names) = {
    opened = links.open_folder(place)
    (opened, opened.list_names())
  } catch e {
    return OutsideFolder { fault: fault_at(place, :unlisted(e.reason)) }
  }

  var found = OutsideFolder {}
  for name in names {
    place.push(name)
    (way, end) = {
      metadata = file_details.metadata_in(folder, name) else fail folder.error(name, :changed)
      if metadata.kind is :link { @trace(place, top_place) } else { ([], @locate(place, metadata)) }
    } catch e {
      ([], :unknown(:unexamined(e.reason)))
    }

    found.way.extend(way)
    match end {
      :entry(target) => found.targets.push(target)
      :outside_folder(next) => found.onward.push(next)
      :outside_file => {}
      :unknown(trouble) => if found.fault is none { found.fault = fault_at(place, trouble) }
    }

    _ = place.pop()
  }

  found
}

fn fault_at(place: Place, trouble: Trouble) -> Frozen<Fault> {
  Frozen.of(Fault { path: links.text_of(place), trouble })
}

// A link can't be followed if there's a fault anywhere in the outside folders that it reaches.
fn mark_faults_outside(edit tree: Tree) {
  faulty = tree.nearest_outside(folder => folder.fault is not none)
  for id in 0..tree.entries.size {
    exit = tree.entries[id].exit else continue
    position = faulty[exit] else continue
    tree.mark(
      id,
      :fault_outside(tree.outside[position].fault else panic("it was found by its fault")),
    )
  }
}

fn Scan.add_found(edit self, entry: WalkEntry) {
  found = file_trees.metadata_of(entry) catch e { return @add_unexamined(entry, e.reason) }
  metadata = found else return @add_unexamined(entry, :changed)
  @add(system.decode_file_name(entry.name), entry.depth, metadata)
  match metadata.kind {
    :file => if open_failure(entry) is some(reason) { @mark(entry, :unopened(reason)) }

    // The walk won't enter what has only just become a folder.
    :folder => if entry.event is not :found(:folder) { @mark(entry, :unlisted(:changed)) }
    :link => {}
    :pipe | :socket | :char_device | :block_device | :unknown => @mark(entry, :not_a_document)
  }
}

// Only opening a file takes in its access lists and the rules of a file server.
fn open_failure(entry: WalkEntry) -> FsError? {
  file = file_trees.open_entry(entry) catch e { return e.reason }
  if file is none { :changed } else { none }
}

// The walk reports a folder that it can't list after finding it, and any other failure instead.
fn Scan.add_failure(edit self, entry: WalkEntry, reason: FsError) {
  was_found = @tree.latest_at(entry.depth) is some(id)
    and @tree.entries[id].name == system.decode_file_name(entry.name)
  if was_found { @mark(entry, :unlisted(reason)) } else { @add_unexamined(entry, reason) }
}

fn Scan.add_unexamined(edit self, entry: WalkEntry, reason: FsError) {
  @add(system.decode_file_name(entry.name), entry.depth, none)
  @mark(entry, :unexamined(reason))
}

fn Scan.mark(edit self, entry: WalkEntry, trouble: Trouble) {
  @tree.mark(@tree.latest_at(entry.depth) else panic("it was added first"), trouble)
}

fn Scan.add(edit self, take name: Text, depth: Int, metadata: Metadata?) {
  id = @tree.entries.size
  var entry = Entry { name, kind: :other, document: id }
  if metadata is some(known) {
    entry.kind = kind_of(known.kind)
    entry.document = @documents.get_or_insert(links.identity(known), id)
    if known.kind is :file { entry.size = known.size }
  }

  @tree.add(depth, entry)
}

table kind_of(kind: system.FileKind) -> Kind {
  :file   => :file
  :folder => :folder
  :link   => :link
  :pipe or :socket or :char_device or :block_device or :unknown => :other
}
