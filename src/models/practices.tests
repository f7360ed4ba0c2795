// Draws small practices for the model. Names and steps are few, so that rules overlap and links
// meet.
import random { Rng }
import ../helpers { make_tree }
import ./survey_model { Item, Line, Order, Practice, Shape }

const clients = ["Acme", "BIRCH", "Acme", "BIRCH", "Cole"]
const years = ["2010", "2018-19", "2024", "2010", "2018-19", "Deeds"]
const names = ["2010", "2024", "Acme", "Deeds", "misc", "misc"]
const steps = ["*", "**", "**", "deeds", "misc", "2010"]

fn one_of(edit rng: Rng, choices: [Str]) -> Text { choices[rng.below(choices.size)] }

// What a practice may have besides its plain folders, files, links and rules.
pub type Feature = outside_folders | dated_names | ignored_files

// The features are always added in the same order, so that a seed draws just one practice.
fn add_features(edit rng: Rng, edit practice: Practice, features: [Feature]) {
  for feature in Feature.all.filter(feature => features.has(feature)) {
    match feature {
      :outside_folders => add_outside(edit rng, edit practice)
      :dated_names => add_dated(edit rng, edit practice)
      :ignored_files => add_ignored(edit rng, edit practice)
    }
  }
}

// A test's parameter, which says of each feature whether to have it.
pub type Mix = [Bool; Feature.all.size]

pub fn features_in(mix: Mix) -> List<Feature> { Feature.all.filter(feature => mix[Int(feature)]) }

pub fn draw(edit rng: Rng, features: [Feature]) -> Practice {
  var practice = Practice {}
  for _ in 0..rng.between(5, 24) { add_item(edit rng, edit practice) }

  // Denying a folder with something in it would hide that from the survey, but not from the model.
  if rng.chance(0.25) {
    denied = copy practice.items[rng.below(practice.items.size)]
    is_empty_folder = denied.shape is :folder and practice.items_in(denied.path).is_empty()
    for edit item in practice.items {
      if is_empty_folder { item.is_denied = item.path == denied.path }
      if denied.shape is :file(_) { item.is_denied = item.shape == denied.shape }
    }
  }

  if rng.chance(0.8) {
    practice.lines.push(Line { order: :after_year_end(7), steps: [`{client}`, `{year}`] })
  }

  for _ in 0..rng.between(1, 4) { practice.lines.push(draw_line(edit rng)) }
  rng.shuffle(edit practice.lines)
  add_features(edit rng, edit practice, features)
  practice
}

// A practice in which most things are due, and have links among them.
pub fn draw_for_disposal(edit rng: Rng, features: [Feature]) -> Practice {
  var practice = Practice {}
  var folders: List<Text> = ["Acme/2010", "Acme/2018-19", "BIRCH/2010", "BIRCH/2018-19"]
  if rng.chance(0.4) { folders.push("Acme/2024") }
  folders += folders.map(year => "{year}/misc")
  for path in [Text("Acme"), "BIRCH"][..] + folders {
    practice.items.push(Item { path, shape: :folder })
  }

  for number in 0..rng.between(4, 14) {
    path = "{folders[rng.below(folders.size)]}/n{number}"
    practice.items.push(Item { path, shape: draw_shape(edit rng, practice.items, folders, path) })
  }

  practice.lines.push(Line { order: :after_year_end(7), steps: [`{client}`, `{year}`] })
  if rng.chance(0.4) { practice.lines.push(draw_line(edit rng)) }
  add_features(edit rng, edit practice, features)
  practice
}

// Adds ignore lines, and things of every shape by the names on them. Other items have two of those
// names, and so do the rules' steps.
fn add_ignored(edit rng: Rng, edit practice: Practice) {
  practice.ignores = ["thumbs.db", one_of(edit rng, [".DS_Store", "misc", "deeds", "n1"])]
  homes = practice.items
    .filter(item => item.shape is :folder and not item.is_denied)
    .map(item => item.path)
  readable = practice.items.filter(item => not item.is_denied)
  for folder in homes + [Text("")] {
    path = if folder == "" { "Thumbs.db" } else { "{folder}/Thumbs.db" }
    if rng.chance(0.5) { continue }
    shape = if homes.is_empty() or rng.chance(0.5) {
      :file(path)
    } else {
      draw_shape(edit rng, readable, homes, path)
    }

    practice.items.push(Item { path, shape })
  }
}

const dated_names = [
  "FY2015-FY19", "2018-03-31", "2018-04-01", "bank_2018.12.31", "2018-11-05_to_20",
]

// Lets the rules match more than a year, and adds files with dates and ranges for names.
fn add_dated(edit rng: Rng, edit practice: Practice) {
  for edit line in practice.lines {
    at = line.steps.find(`{year}`) else continue
    line.steps[at] = `*{year}*`
    if rng.chance(0.5) { line.steps.insert(at, "**") }
  }

  for folder in practice.items.filter(item => item.shape is :folder and not item.is_denied) {
    for name in dated_names {
      path = "{folder.path}/{name}"
      if rng.chance(0.2) { practice.items.push(Item { path, shape: :file(path) }) }
    }
  }
}

// Their names are ones that the rules would match, if they were in the tree.
const outside_folders = ["../A", "../A/2010", "../A/2010/Deeds", "../B", "../B/misc", "../C"]

// Adds folders beside the tree, with links from it to them, among them and back.
fn add_outside(edit rng: Rng, edit practice: Practice) {
  for path in outside_folders { practice.outside.push(Item { path, shape: :folder }) }
  if rng.chance(0.15) {
    path = "{one_of(edit rng, outside_folders)}/locked"
    practice.outside.push(Item { path, shape: :folder, is_denied: true })
  }

  homes = practice.items
    .filter(item => item.shape is :folder and not item.is_denied)
    .map(item => item.path)
  for number in 0..rng.between(3, 12) {
    out_there = copy practice.outside[rng.below(practice.outside.size)].path
    if rng.chance(0.35) and rng.choice(homes) is some(home) {
      practice.items.push(Item { path: "{home}/out{number}", shape: :link(out_there) })
      continue
    }

    path = "{one_of(edit rng, outside_folders)}/n{number}"
    shape = if rng.chance(0.3) or homes.is_empty() {
      :link(out_there)
    } else {
      draw_shape(edit rng, practice.items, homes, path)
    }

    practice.outside.push(Item { path, shape })
  }
}

fn add_item(edit rng: Rng, edit practice: Practice) {
  folders = practice.items.filter(item => item.shape is :folder).map(item => item.path)
  folder = if rng.chance(0.12) { "" } else { rng.choice(folders) else "" }
  depth = if folder == "" { 0 } else { folder.count("/") + 1 }
  name = one_of(
    edit rng,
    if depth == 0 { clients[..] } else if depth == 1 { years[..] } else { names[..] },
  )
  path = if folder == "" { name } else { "{folder}/{name}" }
  if practice.items.any(item => item.path == path) { return }

  is_folder = folders.is_empty() or (depth < 4 and rng.chance(if depth < 2 { 0.85 } else { 0.35 }))
  shape = if is_folder { :folder } else { draw_shape(edit rng, practice.items, folders, path) }
  practice.items.push(Item { path, shape })
}

fn draw_shape(edit rng: Rng, items: [Item], folders: [Text], path: Str) -> Shape {
  folder = folders[rng.below(folders.size)]
  match rng.below(30) {
    0 => :pipe
    1 => :broken_link(folder)
    2..=7 => :link(folder)
    8..=12 => :link(items[rng.below(items.size)].path)
    13..=18 => rng.choice(items.filter(item => item.shape is :file(_)))?.shape else :file(path)
    else => :file(path)
  }
}

fn draw_line(edit rng: Rng) -> Line {
  length = rng.between(0, 12)
  order: Order = match rng.below(8) {
    0 => :hold
    1 => :forever
    2..=3 => :after_closing(length)
    else => :after_year_end(length)
  }

  var path: List<Text> = match order {
    :after_year_end(_) => [`{client}`, `{year}`]
    :after_closing(_) => [`{client}`]
    :forever | :hold => [one_of(edit rng, ["*", "acme", `{client}`]), one_of(edit rng, steps)]
  }

  if rng.chance(0.1) { path.reverse() }
  for _ in 0..rng.below(4) {
    path.insert(
      if rng.chance(0.6) { path.size } else { rng.below(path.size) },
      one_of(edit rng, steps),
    )
  }

  if path.last() == "**" { path.push("deeds") }
  Line { order, steps: path }
}

// Makes the practice's items below the folder t, and beside it.
pub fn make_items(practice: Practice) {
  for item in practice.everything() {
    up = if item.path.starts_with("../") { "/here/t/" } else { "../".repeat(item.path.count("/")) }
    make_tree([
      match item.shape {
        :folder => "{item.path}/"
        :file(original) => if original == item.path {
          item.path
        } else {
          "{item.path} = {original}"
        }
        :link(to) => "{item.path} -> {up}{to}"
        :broken_link(into) => "{item.path} -> {up}{into}/gone"
        :pipe => "{item.path}|"
      },
    ])
  }

  for item in practice.everything() {
    if item.is_denied { make_tree(["{item.path}!"]) }
  }
}

pub fn schedule_text(practice: Practice) -> Text {
  rules = practice.lines.map(line => {
    head: Text = match line.order {
      :after_year_end(length) => "keep {length} years after year end"
      :after_closing(length) => "keep {length} years after closing"
      :forever => "keep forever"
      :hold => "hold"
    }

    "{head}: {line.steps.join("/")}"
  })

  rules.join("\n")
    + "\n"
    + survey_model.client_lines.join("\n")
    + practice.ignores.map(name => "\nignore: {name}").join("")
}
