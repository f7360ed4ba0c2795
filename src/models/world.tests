// A slow model of the spec, on paths as text. Its small world has few places, so that links meet.
// It shares no code with the program or with the other models.
import file_details
import io
import system
import server/scenarios { write_file }
import ../helpers { in_tree, make_tree, usual_schedule }
import ../main { with_schedule }
import ../scenes/commands { section }

table Folder | path: Str    | due_from: Str {
  oldest     | "Acme/2010"  | "2017-04-01"
  old        | "Acme/2019"  | "2026-04-01"
  recent     | "Acme/2024"  | "2031-04-01"
  other      | "Birch/2019" | "2027-01-01"
  misc       | "Birch/misc" | "never"
}

// What's in each of those folders. The last is made only by a hard link or a symbolic one.
table Part | suffix: Str {
  whole    | ""
  inner    | "/x"
  deep     | "/x/a"
  loose    | "/b"
  linked   | "/l"
}

type Change =
  | hard_link(Folder, to: Folder)
  | symbolic_link(Folder, to: Folder, Part)
  | hold(Folder, is_whole: Bool)
  | deny(Folder)
  | touch(Folder, Part)

type Changes = List<Change> where it.size <= 8

table Day | text: Str {
  early   | "2026-03-31"
  soon    | "2026-04-01"
  now     | "2027-01-08"
  late    | "2031-04-01"
}

data World {
  paths: List<Text> = ["Acme", "Birch"],
  shares: List<(Text, Text)> = [],  // Whoever must keep the first must keep the second.
  protected: List<Text> = [],
  holds: List<Text> = [],
}

fn World.apply(edit self, change: Change) {
  match change {
    :hard_link(folder, to) => {
      (link, target) = ("{folder.path}/l", "{to.path}/b")
      if @paths.has(link) { return }
      make_tree(["{link} = {target}"])
      @paths.push(link)
      @shares.extend([(link, target), (target, link)])
    }
    :symbolic_link(folder, to, part) => {
      (link, target) = ("{folder.path}/l", "{to.path}{part.suffix}")
      if @paths.has(link) or not @paths.has(target) { return }
      make_tree(["{link} -> ../../{target}"])
      @paths.push(link)
      @shares.push((link, target))
    }
    :hold(folder, is_whole) => {
      path = if is_whole { "{folder.path}" } else { "{folder.path}/b" }
      @holds.push("hold: {path}")
      @protected.push(path)
    }
    :deny(folder) => {
      make_tree(["{folder.path}/b!"])
      @protected.push("{folder.path}/b")
    }
    :touch(folder, part) => if part is not :linked {
      long_ago = system.FileTime.of(Moment.epoch())
      file_details.set_times(in_tree("{folder.path}{part.suffix}"), long_ago, long_ago)
    }
  }
}

// The path itself, and each folder on the way down to it.
fn way_to(path: Str) -> List<Text> {
  names = path.split('/').list()
  List.filled_by(names.size, last => names[..last + 1].join("/"))
}

fn World.must_keep(self, day: Day) -> List<Text> {
  var kept = copy @protected
  for folder in Folder.all {
    if day.text < folder.due_from { kept.push(folder.path) }
  }

  for _ in @shares {
    for (link, target) in @shares {
      if way_to(link).any(above => kept.has(above)) { kept.push_unique(target) }
    }
  }

  @paths.filter(path => way_to(path).any(above => kept.has(above)))
}

fn World.due_folders(self, day: Day) -> List<Text> {
  staying = @must_keep(day).flat_map(way_to)
  due = @paths.filter(path => not staying.has(path))
  due
    .filter(path => not ["/a", "/b", "/l"].any(file => path.ends_with(file)))
    .filter(path => not way_to(path).any(above => above != path and due.has(above)))
}

fn listed_as_due(day: Day) -> List<Text> {
  rows = section("Folders", day: day.text)
  rows.filter_map(row => Text(try (try row.cut_last(' ').1).strip_suffix("/")))
}

test "the due folders are the model's, and disposing of them loses nothing that must be kept" (
  changes: Changes,
  day: Day,
) with scenarios {
  with_schedule("", () => {
    var world = World {}
    for folder in Folder.all {
      make_tree(["{folder.path}/x/a", "{folder.path}/b"])
      world.paths.extend(["", "/x", "/x/a", "/b"].map(suffix => "{folder.path}{suffix}"))
    }

    for change in changes { world.apply(change) }
    write_file("s", usual_schedule(world.holds.map(line => line[..])))

    listed = listed_as_due(day)
    expect listed.sorted() == world.due_folders(day).sorted()

    for path in listed { io.remove_tree(in_tree(path)) }
    for path in world.must_keep(day) { expect io.stat(in_tree(path)) is not none }
    expect listed_as_due(day) == []
  })
}
