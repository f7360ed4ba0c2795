test slip_in_path {
  `{client}/**/FY{year}/pay?roll*` => none
  "O'Brien & Sons/St. Mary’s-2"    => none
  "**/deeds  # title deeds"        => :comment
  "**/deeds#title"                 => :comment
  `"Acme/2011/deeds"`              => :quotes
  "'Acme/2011/deeds'"              => :quotes
  "“Acme/2011/deeds”"              => :quotes
  "Acme/2011/‘title deeds’"        => :quotes
  "`Acme/2011/deeds`"              => :quotes
  `Acme\2011\deeds`                => :backslash
  "**/deeds, **/wills"             => :punctuation
  "**/deeds; title deeds"          => :punctuation
  "**/deeds (title deeds)"         => :punctuation
  "**/deeds|wills"                 => :punctuation
  "Acme/201[0-9]/deeds"            => :punctuation
  "**/deeds keep forever: wills"   => :punctuation
}

test slip_in_name {
  "Smith, J. (Holdings)" => none
  "Acme  # since 2003"   => :comment
  `"Acme"`               => :quotes
}
