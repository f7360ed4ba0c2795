// Lays out a survey for the accountant to read.
import time { Date }
import unicode { Align }
import ./survey { Survey }
import ./wording

pub fn report(survey: Survey, day: Date) -> Text {
  sections = ["Records due for disposal on {day}\n", due_section(survey, day)]
  sections.join("\n")
}

fn due_section(survey: Survey, day: Date) -> Text {
  tree = survey.tree
  var due = survey.due_folders(day).map(id => (id, tree.measure(tree.subtree(id))))
  due.sort_by(((_, amount)) => -amount.bytes)
  rows = due.map(((id, amount)) => {
    Row { cells: [wording.size(amount), wording.files(amount)], last: wording.path(tree, id) }
  })

  "Folders that are wholly due, largest first\n" + table_of(rows, [:right, :right])
}

// `last` is printed exactly as it is, and isn't padded, so it's the place for a path.
type Row { cells: List<Text>, last: Text }

fn table_of(rows: [Row], alignments: [Align]) -> Text {
  if rows.is_empty() { return "  none\n" }

  // The mark at the end of each row has its other cells padded.
  aligned = unicode.format_table(rows.map(row => row.cells + ["|"]), alignments)
  var text = ""
  for index, line in aligned.lines() { text.add("  {line.trim_suffix("|")}{rows[index].last}\n") }
  text
}
