fn name_matches(pattern: Str, name: Str) -> Bool {
  NamePattern.read(pattern).matches(untrimmed_key(name))
}

test name_matches {
  "thumbs.db", "THUMBS.DB"       => true
  "Thumbs.db", "Thumbs.db.pdf"   => false
  "Thumbs.db", "old Thumbs.db"   => false
  "Thumbs.db", "Thumbs.db "      => false
  "Thumbs.db\u{a0}", "Thumbs.db" => true
  "~$*", "~$draft.docx"          => true
  "~$*", "~$"                    => true
  "~$*", " ~$draft.docx"         => false
  "*.tmp", ".tmp"                => true
  "**.tmp", "a.tmp"              => true
  "?.tmp", ".tmp"                => false
  "Icon?", "Icon\r"              => true
  "Icon?", "Icon"                => false
  "caf?", "CAFE\u{301}"          => true
  "[ab]}", "[AB]}"               => true
  "[ab]", "a"                    => false
  `a\*`, `a\b`                   => true
  `a\`, `a\`                     => true
  `a\*`, "a*"                    => false
}
