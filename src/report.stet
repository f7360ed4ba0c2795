// Lays out a survey for the accountant to read.
import time { Date }
import ./assessment { Assessment }
import ./attention
import ./calendar
import ./delays { delays }
import ./ignoring
import ./layout { TableRow, table_of }
import ./schedule { Rule }
import ./survey { Survey }
import ./terms { Months }
import ./totals { totals }
import ./tree { Amount, Id, Tree }
import ./warnings
import ./wording

// `months` is how far the calendar looks.
pub data Report { assessment: read Assessment, day: Date, months: Months }

pub fn Report.text(self) -> Text {
  sections = [
    "Records due for disposal on {@day}\n",
    @warnings_section(),
    @due_section(),
    @delays_section(),
    @calendar_section(),
    @holds_section(),
    @totals_section(),
    @attention_section(),
    @notes_section(),
  ]

  sections.filter(section => not section.is_empty()).join("\n")
}

// In place of the whole report, says how long one entry stays, and each of those directly in it.
pub fn Report.why(self, id: Id) -> Text {
  claim result.starts_with(@warnings_section() + @verdict(id))

  rows = [@why_row(id)] + @tree().entries[id].children.map(child => @why_row(child))
  @warnings_section() + @verdict(id) + table_of(rows, [])
}

fn Report.why_row(self, id: Id) -> TableRow {
  line = ignoring.first_line(@assessment.schedule, @tree().entries[id]) else return @reason_row(id)
  TableRow { cells: ["ignored", "line {line}"], last: @path(id) }
}

fn Report.verdict(self, id: Id) -> Text {
  claim (result == "{@path(id)} is due on {@day}\n") == @survey().is_due(id, @day)

  words = if @survey().is_due(id, @day) { "is due" } else { "isn't due" }
  "{@path(id)} {words} on {@day}\n"
}

fn Report.survey(self) -> read Survey { @assessment.survey }
fn Report.rules(self) -> [Rule] { @assessment.schedule.rules }
fn Report.tree(self) -> read Tree { @survey().tree }
fn Report.path(self, id: Id) -> Text { wording.path(@tree(), id) }
fn Report.measure(self, id: Id) -> Amount { @survey().measure(@tree().subtree(id)) }

fn Report.warnings_section(self) -> Text {
  warnings.for_report(@assessment).map(line => "{line}\n").join("")
}

fn Report.due_section(self) -> Text {
  var due = @survey().due_folders(@day).map(id => (id, @measure(id)))
  due.sort_by(((_, amount)) => -amount.bytes)
  rows = due.map(((id, amount)) => {
    TableRow { cells: [wording.size(amount), wording.files(amount)], last: @path(id) }
  })

  "Folders that are wholly due, largest first\n" + table_of(rows, [:right, :right])
}

fn Report.delays_section(self) -> Text {
  blocks = delays(@survey(), @day).map(delay => {
    waiting = "{wording.files(delay.waiting)} ({wording.size(delay.waiting)})"
    has_due = if delay.waiting.files > 0 { " has {waiting} due, but" } else { "" }
    "  {@path(delay.folder)}{has_due} waits for:\n"
      + table_of(delay.causes.map(id => @reason_row(id)), [], indent: "    ")
  })

  "Files that delay others\n" + if blocks.is_empty() { "  none\n" } else { blocks.join("") }
}

// Says how long an entry stays, by which line of the schedule, and which link brought that to it.
fn Report.reason_row(self, id: Id) -> TableRow {
  kept = @survey().kept[id]
  line = if kept.rule is some(rule) { "line {@rules()[rule].line}" } else { "" }
  link = if kept.link is some(from) and from != id { "  (linked from {@path(from)})" } else { "" }
  TableRow { cells: [wording.term(kept.term), line], last: @path(id) + link }
}

fn Report.calendar_section(self) -> Text {
  events = calendar.upcoming(@survey(), @day)
  shown = calendar.count_within(events, @day, @months)
  rows = events[..shown].map(event => {
    amount = @measure(event.folder)
    TableRow {
      cells: ["{event.date}", wording.size(amount), wording.files(amount)],
      last: @path(event.folder),
    }
  })

  var text = "Coming due next\n" + table_of(rows, [:left, :right, :right])
  if events.get(shown) is some(next) {
    more = (events.size - shown).with_noun("more folder", "more folders")
    text.add("  and {more}, from {next.date}\n")
  }

  text
}

fn Report.holds_section(self) -> Text {
  var text = ""
  for position, rule in @rules() {
    if rule.retention is not :hold { continue }
    text.add("  {wording.rule(rule)} covers:\n")
    for id in @assessment.matches[position] { text.add("    {@path(id)}\n") }
  }

  linked = @tree().ids().filter(id => @is_held_by_link(id))
  if not linked.is_empty() {
    text.add("  and through links:\n")
    text.add(table_of(linked.map(id => @reason_row(id)), [], indent: "    "))
  }

  if text.is_empty() { "" } else { "Holds\n" + text }
}

// Whether a hold reaches this entry through a link, and doesn't cover its folder.
fn Report.is_held_by_link(self, id: Id) -> Bool {
  carried = @survey().carried
  is_folder_held = @tree().entries[id].parent is some(parent) and carried[parent].term is :held
  carried[id].term is :held and carried[id].link is not none and not is_folder_held
}

fn Report.totals_section(self) -> Text {
  rows = totals(@survey(), @day).map(total => {
    cells = [wording.size(total.amount), wording.files(total.amount)]
    TableRow { cells, last: total.standing.words }
  })

  "All files\n" + table_of(rows, [:right, :right])
}

fn Report.attention_section(self) -> Text {
  rows = attention.needing_attention(@assessment).map(id => {
    trouble = @tree().entries[id].trouble
    problem = if trouble is some(found) { wording.trouble(found) } else { "unclassified" }
    TableRow { cells: [problem], last: @path(id) }
  })

  if rows.is_empty() { "" } else { "Needs attention\n" + table_of(rows, []) }
}

fn Report.notes_section(self) -> Text {
  var notes = ""
  ways_back =
    @tree().nearest_outside(folder => not (folder.targets.is_empty() and folder.way.is_empty()))
  for id, entry in @tree().entries {
    if entry.kind is :link and entry.target is none and entry.trouble is none {
      leads_back = entry.exit is some(exit) and ways_back[exit] is not none
      exception = if leads_back { " except the links that lead back in" } else { "" }
      notes.add("  {@path(id)} leads out of the tree, where nothing was surveyed{exception}\n")
    }
  }

  if notes.is_empty() { "" } else { "Notes\n" + notes }
}
