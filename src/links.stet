// Follows a symbolic link one name at a time, as Linux does, to learn what it passes on its way as
// well as where it ends. It asks the disk, and not the surveyed tree, since a link may leave the
// tree and come back, or spell a name in other capitals on a disk that ignores them.
import file_details
import io
import system { FsError }
import unix { Metadata }

// A device and an inode, which are the same for all of a file's names.
pub type Identity = (Int, Int)

pub fn identity(metadata: Metadata) -> Identity { (metadata.device, metadata.inode) }

// The names of an absolute path that has no links before its last name.
pub type Place = List<Text>

pub type Ending = arrives(Place, Metadata) | broken | failed(FsError)

// `passed` has each folder, link and file that was looked up.
pub data Journey { passed: List<Identity>, ending: Ending }

const max_links = 40  // Linux gives up after this many.

// Linux takes a path of up to 4,095 bytes, and std a few less. Folders may go deeper.
const max_path_bytes = 4000

pub fn place_of(path: Str) -> Place {
  path.split('/').filter(name => name != "").map(name => Text(name))
}

pub fn text_of(place: [Text]) -> Text { "/" + place.join("/") }

pub fn follow(link: Place) -> Journey {
  var passed = List<Identity>()
  ending = travel(link, edit passed) catch e { :failed(e.reason) }
  Journey { passed, ending }
}

fn travel(link: Place, edit passed: List<Identity>) -> Ending {
  var here = copy link, ahead = List<Text>(), links_followed = 0
  ahead.push(here.pop() else panic("a link has a name"))
  while ahead.pop() is some(name) {
    if name == "" or name == "." { continue }
    if name == ".." {
      _ = here.pop()
      continue
    }

    here.push(name)
    metadata = examine(here) else return :broken
    passed.push(identity(metadata))
    if metadata.kind is :link {
      links_followed += 1
      if links_followed > max_links { return :broken }
      target = system.decode_file_name(target_of(here))
      if target.starts_with("/") { here.clear() } else { _ = here.pop() }
      for step in target.split('/').list().reversed() { ahead.push(step) }
    } else if metadata.kind is not :folder and not ahead.is_empty() {
      return :broken
    }
  }

  destination = examine(here) else return :broken
  :arrives(here, destination)
}

// The folders that a place is in, from the root down. Places are compared by these, since a disk
// may take several spellings for one name.
pub fn lineage(place: Place) -> List<Identity> {
  var folders = List<Identity>()
  for depth in 0..place.size {
    metadata = examine(place[..depth]) else fail io.error(path_of(place[..depth]), :changed)
    folders.push(identity(metadata))
  }

  folders
}

fn examine(place: [Text]) -> Metadata? {
  if names_that_fit(place) == place.size { return file_details.metadata(path_of(place), false) }
  file_details.metadata_in(open_folder(place[..place.size - 1]), place[place.size - 1])
}

fn target_of(link: [Text]) -> List<u8> {
  if names_that_fit(link) == link.size { return file_details.link_target(path_of(link)) }
  file_details.link_target_in(open_folder(link[..link.size - 1]), link[link.size - 1])
}

// How many of a place's first names can be given as one path.
fn names_that_fit(place: [Text]) -> Size {
  var bytes = 0
  for count, name in place {
    bytes += 1 + name.size
    if bytes > max_path_bytes { return count }
  }

  place.size
}

// Goes a name at a time once the path is too long.
pub fn open_folder(place: [Text]) -> io.Folder {
  fitting = names_that_fit(place)
  var folder = io.Folder.open_to_read(path_of(place[..fitting]))
  for name in place[fitting..] { folder = folder.subfolder(name) }
  folder
}

// A link's text chooses this path, which is only ever examined or listed. No file is opened by it.
fn path_of(place: [Text]) -> Path { system.any_path(text_of(place)) }
