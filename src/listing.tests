fn row(path: Str, is_folder: Bool, files: Int, bytes: i128) -> Row {
  Row { path, is_folder, amount: Amount { files, bytes } }
}

// The line at which this list is refused.
fn refused_at(text: Str) -> Int? {
  _ = read(text) catch e { return e.line }
  none
}

// A list of these paths, from line 2.
fn list_of(paths: [Str]) -> Text {
  var text = "path,files,bytes\n"
  for path in paths { csv.add_exact_row(edit text, [Text(path), "1", "7"], ',') }
  text
}

test "a list may have been through a spreadsheet" {
  lines = [
    "\u{feff},,,",
    `bytes,by,"path",by,files,`,
    "\"7\",\"partner,\r\nby letter\",\"./a, b/\",,\"1\",",
    "",
    `,"",,,,`,
    ",a remark,,,,",
    "0070,,./c,,02",
    "0,,./d/e/,,0,,,more",
  ]
  expect read(lines.join(each("\n", "\r\n")) + each("", "\n"))
    == [row("a, b", true, 1, 7), row("c", false, 2, 70), row("d/e", true, 0, 0)]
}

test "only a path has to be UTF-8" {
  expect read(concat(["path,files,bytes,by\n./a,1,7,Jos", [0xe9]])) == [row("a", false, 1, 7)]
  expect read(concat(["files,bytes,path\n1,7,./Jos", [0xe9]])) fails Mistake { line: 2, .. }
}

test refused_at {
  "path,files,bytes\n"                       => none
  ""                                         => 1
  "path,files\n./a,1\n"                      => 1
  "\n\nPath,files,bytes\n"                   => 3
  "path,files,bytes,files\n"                 => 1
  "path;files;bytes\n"                       => 1
  "./a,1,7\n"                                => 1
  "path,files,bytes\n./a,1\n"                => 2
  "path,files,bytes\n./a\"b,1,7\n"           => 2
  "path,files,bytes\n\"./a\"b,1,7\n"         => 2
  "path,files,bytes\n\n\"./a,1,7\n./b,1,7\n" => 3
  "path,files,bytes\n./a,1,7,\"x\ny\"\n,1,7\n" => 4
}

test "a count is plain digits" {
  count = each("", " 1", "1 ", "+1", "-1", "1.0", `"1,000"`, "1E+12", "1_0", "0x1", "١")
  expect refused_at("path,files,bytes\n./a,{count},7") == 2
  expect refused_at("path,files,bytes\n./a,1,{count}") == 2
}

test "a count may be of any size" {
  most = "path,files,bytes\n./a,1,18446744073709551614"
  expect read(most) == [row("a", false, 1, i128(Int.max_value()) * 2)]
  expect read(most + "0".repeat(40))[0].amount is none
  expect read("path,files,bytes\n./a,{"9".repeat(20)},7")[0].amount is none
}

test "a path that --list could never print is refused" {
  path = each(
    "",
    ".",
    "./",
    ".//",
    "a",
    "/a",
    "../a",
    "./..",
    "./a/../b",
    "././a",
    "./a/.",
    "./a//b",
    "./a//",
    " ./a",
    "./a ",
    "./ a",
    "./a\tb",
    "./a\nb",
    `./"a"`,
    `"`,
    `"./a"`,
    `"./a `,
    `"./a\"`,
    `"./\x61 "`,
    `"./a\x0A"`,
    `"./a\x0"`,
    `"./a\t"`,
    `"./a\x00"`,
    `"./a\x2fb "`,
    `"./\xc3\xa9"`,
    `"./a"b "`,
  )
  expect refused_at(list_of(["./fine", path])) == 3
}

test "a path may not repeat, or lie within another row's" {
  expect refused_at(list_of(["./a/", "./b", each("./a/", "./a", "./a/b/c")])) == 4
  expect refused_at(list_of(["./a/b/c", "./a/d", each("./a/", "./a/b", "./a/d/e"), "./a/"])) == 4
  expect refused_at(list_of(["./a/b", "./a/b c/", "./a/bc", "./A/b", "./b/a/b", "./a b"])) is none
}

// Pieces of names that need quotes or escapes, or that look as if they had them.
table Piece | bytes: [u8] {
  letter    | "a"
  space     | " "
  wide      | "\u{a0}"
  quote     | "\""
  comma     | ","
  backslash | "\\"
  escape    | "x0a"
  newline   | "\n"
  carriage  | "\r"
  mark      | "\u{feff}"
  reversal  | "\u{202e}"
  lead      | [0xc2]
  trail     | [0x85]
  stand_in  | "\u{10fe85}"
  private   | "\u{10fe41}"
  slash     | "/"
  dot       | "."
}

fn expect_read_back(name_bytes: [u8], is_folder: Bool) {
  path = system.decode_file_name(name_bytes)
  if path.has('\0') or path.split('/').any(name => ["", ".", ".."].has(name)) { return }
  expect read(list_of([wording.listed(path, is_folder)])) == [row(path, is_folder, 1, 7)]
}

test "every path of three odd pieces is read back as it was listed" {
  for first in Piece.all {
    for second in Piece.all {
      for third in Piece.all {
        for is_folder in [false, true] {
          expect_read_back(concat([first.bytes, second.bytes, third.bytes]), is_folder)
        }
      }
    }
  }
}

test "any path is read back as it was listed" (name_bytes: List<u8>, is_folder: Bool) {
  expect_read_back(name_bytes, is_folder)
}
