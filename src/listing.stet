// The disposal list, which is signed off weeks before anything on it is deleted.
import csv
import time { Date }
import ./assessment { Assessment }
import ./wording

pub fn write(assessment: Assessment, day: Date) -> Text {
  survey = assessment.survey
  var text = "path,due,rule,files,bytes\n"
  for id in survey.due_entries(day) {
    due = survey.kept[id].term.due_date() else panic("what's due has had a period")
    rule = survey.kept[id].rule else panic("a period comes from a rule")
    amount = survey.tree.measure(survey.tree.subtree(id))
    cells: List<Text> = [
      wording.listed_entry(survey.tree, id),
      "{due}",
      assessment.schedule.rules[rule].text,
      "{amount.files}",
      "{amount.bytes}",
    ]
    csv.add_exact_row(edit text, cells, ',', :lf)
  }

  text
}
