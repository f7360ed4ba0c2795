// How a name in the schedule is compared with one in the tree.
import unicode

// What a name is compared by, in the schedule and in the tree. Besides capitals and how an accent
// is stored, it disregards the kind of an apostrophe, which can't be seen on a screen.
pub fn name_key(name: Str) -> Text {
  key = unicode.name_key(name)
  if key.is_ascii() { key } else { key.replace("‘", "'").replace("’", "'") }
}

// Like `name_key`, but space at either end counts. A path that matches too much only keeps
// more, but a name that did would have a document ignored. No name has a slash of its own.
pub fn untrimmed_key(name: Str) -> Text { name_key("/{name}/") }

// A key as a wildcard for glob, to which a single backslash would escape what follows it.
pub fn wildcard_of(key: Str) -> Text { key.replace(`\`, `\\`) }
