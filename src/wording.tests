test quoted {
  "O'Brien & Sons/Café" => "O'Brien & Sons/Café"
  "a\n  b"              => `"a\x0a  b"`
  "\u{a0}Acme/"         => "\"\u{a0}Acme/\""
  "a\u{3000}"           => "\"a\u{3000}\""
  "a "                  => `"a "`
  `"a\x0a"`             => `"\"a\\x0a\""`
}

test listed {
  "=Sum/2010", true => "./=Sum/2010/"
  "a\tb", false     => `"./a\x09b"`
  " a", false       => `"./ a"`
  "a ", true        => "./a /"
  `"Q" Ltd`, true   => `"./\"Q\" Ltd/"`
}

expect quoted(system.decode_file_name(['a', 0xff])) == `"a\xff"`
expect size(Amount { bytes: 1500 }) == "1.5 kB"
expect size(Amount { bytes: i128(Int.max_value()) * 2 }) == "over 9.2 EB"
