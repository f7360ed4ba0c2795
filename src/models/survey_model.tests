// A slow model of the whole survey, written from SPEC.md and NOTES.md. It works on paths and dates
// as text, and shares no code with the program.

pub type Shape =
  | folder
  | file(original: Text)  // the path at which it was first made, which is also its contents
  | link(to: Text)        // the path of another item, which may be a link too
  | broken_link(into: Text)
  | pipe

pub data Item { path: Text, shape: Shape, is_denied: Bool = false }

pub type Order = after_year_end(years: Int) | after_closing(years: Int) | forever | hold

// `steps` are the names in the line's path. The last is never **.
pub data Line { order: Order, steps: List<Text> }

// The surveyed folder has the path "", and isn't among the items. The paths of what's `outside` it
// start with "../". `ignores` has the names on the ignore lines, with no wildcards.
pub data Practice {
  items: List<Item> = [],
  outside: List<Item> = [],
  lines: List<Line> = [],
  ignores: List<Text> = [],
}

pub fn Practice.everything(self) -> List<Item> { @items + @outside }

pub const client_lines = [
  "year end 31 March: Acme",
  "year end 31 December, closed 2020-06-30: Birch",
]

// These sort before and after every date.
const always = "0"
pub const no_day = "never"

table year_named(name: Str) -> Int? {
  "2010"    => 2010
  "2018-19" => 2019
  "2024"    => 2024
  else      => none
}

// The years that a name counts as for Acme and for Birch, if it may have more than its year.
table years_found(name: Str) -> (Int, Int)? {
  "2010"             => (2010, 2010)
  "2018-19"          => (2019, 2019)
  "2024"             => (2024, 2024)
  "fy2015-fy19"      => (2019, 2019)
  "2018-03-31"       => (2018, 2018)
  "2018-04-01"       => (2019, 2018)
  "bank_2018.12.31"  => (2019, 2018)
  "2018-11-05_to_20" => (2020, 2020)
  else               => none
}

pub fn folder_of(path: Str) -> Text {
  if path.cut_last('/') is (folder, some(_)) { folder } else { "" }
}

pub fn is_at_or_in(path: Str, folder: Str) -> Bool {
  path == folder or path.starts_with("{folder}/")
}

pub fn Practice.items_in(self, folder: Str) -> List<Item> {
  @items.filter(item => folder_of(item.path) == folder)
}

pub fn Practice.is_ignored(self, item: Item) -> Bool {
  item.shape is :file(_)
    and @ignores.any(name => "/{item.path}".lower_ascii().ends_with("/{name.lower_ascii()}"))
}

// Whether this is a file, a link or a folder with nothing but ignored files.
pub fn Practice.is_leaf(self, item: Item) -> Bool {
  @items_in(item.path).all(inner => @is_ignored(inner))
}

// Where a path ends, once any links are followed.
fn Practice.resolve(self, path: Str) -> Text {
  if @everything().first_where(item => item.path == path)?.shape is some(:link(to)) {
    @resolve(to)
  } else {
    path
  }
}

// A path that matches a line's first steps. It names the item `at`, and `link` is the first
// link that it goes through.
data Match { at: Text = "", link: Text? = none, client: Text = "", years: (Int, Int) = (0, 0) }

// The paths that are one name longer.
fn Practice.longer(self, shorter: Match) -> List<Match> {
  folder = @resolve(shorter.at)
  link = if shorter.link is none and folder != shorter.at { some(shorter.at) } else { shorter.link }
  @items_in(folder).map(item => Match { ..shorter, at: item.path, link })
}

fn fit(step: Str, path: Match) -> Match? {
  name = (path.at.cut_last('/').1 else path.at).lower_ascii()
  match step {
    `{client}` => if name == "acme" or name == "birch" {
      Match { ..path, client: name }
    } else {
      none
    }
    `{year}` => Match { ..path, years: (try year_named(name), try year_named(name)) }
    `*{year}*` => Match { ..path, years: try years_found(name) }
    "*" => path
    else => if name == step.lower_ascii() { path } else { none }
  }
}

fn Practice.matches(self, steps: [Text]) -> List<Match> {
  var found: List<Match> = [Match {}]
  for step in steps {
    if step != "**" {
      found = found.flat_map(path => @longer(path)).filter_map(path => fit(step, path))
      continue
    }

    var done = 0
    while done < found.size {
      for path in @longer(found[done]) { found.push_unique(path) }
      done += 1
    }
  }

  found
}

fn due_by(order: Order, path: Match) -> Text {
  match (order, path.client[..]) {
    (:after_year_end(years), "acme") => "{path.years.0 + years}-04-01"
    (:after_year_end(years), _) => "{path.years.1 + years + 1}-01-01"
    (:after_closing(years), "birch") => "{2020 + years}-07-01"
    else => no_day
  }
}

// All that an obligation on this path covers: whatever can be opened from it, wherever that is.
fn Practice.covered_by(self, start: Str) -> List<Item> {
  everything = @everything()
  var covered = everything.filter(item => item.path == start), done = 0
  while done < covered.size {
    from = copy covered[done]
    for item in everything {
      is_covered = is_at_or_in(item.path, from.path)
        or from.shape == :link(item.path)
        or (from.shape is :file(_) and from.shape == item.shape)
      if is_covered { covered.push_unique(item) }
    }

    done += 1
  }

  covered
}

// A link to a broken link leads to nothing either.
pub fn Practice.is_broken(self, item: Item) -> Bool {
  @everything().any(end => end.path == @resolve(item.path) and end.shape is :broken_link(_))
}

fn is_unlisted(item: Item) -> Bool { item.is_denied and item.shape is :folder }

// Whether this is a link to an outside folder, from which a broken link or an unlisted folder can
// be reached without coming back into the tree.
fn Practice.cannot_be_followed(self, link: Item) -> Bool {
  var ends: List<Text> = [@resolve(link.path)], done = 0
  while done < ends.size {
    end = copy ends[done]
    for item in @outside.filter(item => is_at_or_in(item.path, end)) {
      if is_unlisted(item) or @is_broken(item) { return not @is_broken(link) }
      ends.push_unique(@resolve(item.path))
    }

    done += 1
  }

  false
}

fn Practice.is_unreadable(self, item: Item) -> Bool {
  item.is_denied or item.shape is :pipe or @is_broken(item) or @cannot_be_followed(item)
}

// The files, links and empty folders that no line covers by their own paths, ignored files aside.
fn Practice.unclassified(self) -> List<Text> {
  matched = @lines.flat_map(line => @matches(line.steps)).filter(path => path.link is none)
  @items
    .filter(item => @is_leaf(item) and not @is_ignored(item))
    .map(item => item.path)
    .filter(path => not matched.any(above => is_at_or_in(path, above.at)))
}

// The first day on which each item can be removed, with all that's in it.
pub fn Practice.due_days(self) -> Map<Text, Text> {
  var obligations = @unclassified().map(path => (path, Text(no_day)))
  for item in @items {
    if @is_unreadable(item) { obligations.push((item.path, no_day)) }
  }

  for line in @lines {
    for path in @matches(line.steps) {
      obligations.push((path.link else path.at, due_by(line.order, path)))
    }
  }

  var days = Map.of(@items, item => (item.path, Text(always)))
  for (start, day) in obligations {
    needed = @covered_by(start).flat_map(item => {
      if item.shape is :broken_link(into) { [item.path, into] } else { [item.path] }
    })

    for item in @items {
      if days[item.path] < day and needed.any(path => is_at_or_in(path, item.path)) {
        days[item.path] = day
      }
    }
  }

  for item in @items.filter(item => @is_ignored(item)) {
    days[item.path] = days.get(folder_of(item.path)) else no_day
  }

  days
}

// The places that the survey can't look into.
pub fn Practice.hiding_links(self) -> List<Item> {
  @items.filter(item => is_unlisted(item) or @cannot_be_followed(item))
}

// Whether a hold matches nothing, or reaches a broken link, or may reach into a folder that can't
// be listed or a link that can't be followed.
pub fn Practice.has_doubtful_hold(self) -> Bool {
  hiding = @hiding_links()
  @lines.filter(line => line.order is :hold).any(line => {
    held = @matches(line.steps).flat_map(path => @covered_by(path.link else path.at))
    searched = List.filled_by(line.steps.size, count => @matches(line.steps[..count])).join([])
    named = List
      .filled_by(line.steps.size, count => copy line.steps[..count])
      .filter(steps => steps.last() != "**")
      .flat_map(steps => @matches(steps))
    held.is_empty()
      or @items
        .filter(item => @is_broken(item))
        .any(item => held.has(item) or named.any(path => path.at == item.path))
      or hiding.any(
        item => held.has(item) or searched.any(path => @resolve(path.at) == @resolve(item.path))
      )
  })
}

// What a person has to put right: all that's unreadable or unclassified.
pub fn Practice.problems(self) -> List<Text> {
  @items.filter(item => @is_unreadable(item)).map(item => item.path) + @unclassified()
}

// The files and bytes at or in this path.
pub fn Practice.amount(self, path: Str) -> (Int, Int) {
  files = @items.filter(
    item => is_at_or_in(item.path, path) and item.shape is not :folder and not @is_ignored(item)
  )
  originals = files.filter_map(item => if item.shape is :file(original) { original } else { none })
  (files.size, Set.of(originals).keys().sum(original => original.size))
}

// A folder's row in the report, as in "24 B 2 files Acme/2019/".
pub fn Practice.row(self, folder: Str) -> Text {
  (files, bytes) = @amount(folder)
  "{bytes} B {files.with_noun("file", "files")} {folder}/"
}

// What's on the disposal list for that day, in order.
pub fn Practice.listed(self, due_days: Map<Text, Text>, day: Str) -> List<Item> {
  @items
    .filter(item => due_days[item.path] <= day < (due_days.get(folder_of(item.path)) else no_day))
    .sorted_by(item => item.path.split('/').map(name => Text(name)))
}

// The files and links that are due but aren't cleared, and that keep some of this row.
pub fn Practice.keepers(self, due: [Item], cleared: [Text], row: Str) -> List<Text> {
  due
    .filter(
      item => item.shape is not :folder and not cleared.any(above => is_at_or_in(item.path, above))
    )
    .filter(item => not is_at_or_in(item.path, row))
    .filter(item => @covered_by(item.path).any(kept => is_at_or_in(kept.path, row)))
    .map(item => item.path)
}

// Those of these due and unchanged rows that are clear.
pub fn Practice.cleared(self, due: [Item], rows: [Text]) -> List<Text> {
  var cleared = copy rows
  while cleared.find_where(row => not @keepers(due, cleared, row).is_empty()) is some(needed) {
    _ = cleared.remove(needed)
  }

  cleared
}
