// The names on ignore lines, such as ~$*. Each is matched against a file's own name, at any depth.
import glob
import unicode
import ./names { untrimmed_key, wildcard_of }

pub table Problem | message: Str {
  not_one_name    | "expected one file's name, with no / or \{ in it"
  only_wildcards  | "expected a name that has more than *, ? and dots"
}

pub type NamePattern { wildcard: Text }

pub fn NamePattern.read(text: Str) -> NamePattern {
  name = unicode.trim(text)
  if name.bytes.any(byte => byte is '/' | '{') { fail Problem.not_one_name }
  if name.bytes.all(byte => byte is '*' | '?' | '.') { fail Problem.only_wildcards }
  NamePattern { wildcard: wildcard_of(untrimmed_key(name)) }
}

// `key` comes from `untrimmed_key`.
pub fn NamePattern.matches(self, key: Str) -> Bool { glob.matches_wildcard(@wildcard, key) }
