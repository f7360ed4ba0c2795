// Lines up text in columns.
import unicode { Align }

// `last` is printed exactly as it is, and isn't padded, so it's the place for a path.
pub data TableRow { cells: List<Text>, last: Text }

pub fn table_of(rows: [TableRow], alignments: [Align], indent: Str = "  ") -> Text {
  if rows.is_empty() { return "{indent}none\n" }

  // The mark at the end of each row has its other cells padded.
  aligned = unicode.format_table(rows.map(row => row.cells + ["|"]), alignments)
  var text = ""
  for index, line in aligned.lines() {
    text.add("{indent}{line.trim_suffix("|")}{rows[index].last}\n")
  }

  text
}
