# Notes

## Rules that must always hold
1. A folder is listed as due only when everything inside is readable, classified and past its period.
2. Copying a file, and so changing its date, never changes when it is due.
3. No period ends early, whatever the month's length or the year end.
4. No name counts as earlier than a year that README.md's rules for names find in it.
5. A mistake in the schedule stops the survey. No line is skipped or guessed at.
6. Swapping one kind of apostrophe for another in a name never changes which lines match it.
7. The program never changes or removes a file, even with `--check` and `--paths`.
8. Nothing in the tree is listed as due while a kept or held link needs it, or it can be opened through
   such a link, even by a way that leaves the tree. So a shared document, ignored or not, has the longest
   period or hold of any place that links to it. The exception is a link that stays only because another
   passes through it, which doesn't keep the rest of the folder that it leads to, in the tree or outside.
9. No broken link is passed over in silence. There's no report while a hold reaches one, and a list or a
   check warns of any other.
10. Nothing is cleared unless it's on the list, is due, and has the files and bytes that were approved.
11. Deleting all that's cleared breaks no link that stays in the tree.
12. If nothing has changed, a whole list checked on its own day is all clear, or the check refuses.
13. Nothing is ignored but a plain file whose own name matches an `ignore` line, and such files never
    make a row `changed` by coming or going.

## Other rules

### The schedule
- A client has one year end. If it has changed, give the one that's later in the calendar year.
  29 February means the last day of February.
- A closing date is the day the engagement ended. It starts the periods that are written
  `after closing`, and never shortens another.
- A period that starts on a month's last day ends on a month's last day. One that would end after
  the year 9999 is forever.
- Space at either end of a name in a path doesn't count, so `**` may have spaces round it. It does count
  in a file's name for an `ignore` line, so `Thumbs.db` doesn't match `Thumbs.db `.
- It takes `??` to match `ß` or `İ`. An apostrophe doesn't match a look-alike such as `ʼ` or `´`.
- Two `year end` lines whose names match each other list one client twice, which is a mistake.
- An `ignore` line has no other word before its colon. It matches a file even if an earlier line does
  too, and goes by a hard link's own name.
- A line that matches nothing is a mistake if its path or its name to ignore has `#`, a quotation mark,
  a backslash or one of `,;:|([`, or if its client's name has `#` or a quotation mark. Marks in a step
  that's just a listed client's name, capitals aside, don't count. For another name with such a mark
  that isn't there yet, write `?` in the mark's place, as the message says.
- Any other `keep` line that matches nothing is warned of with its text, in `--why` too, in the
  schedule's order, and doesn't change the exit code. An `ignore` line gets no such warning.

### Years in names
- A year is four digits from 1900 to 2099, or a span joined by -, – or _.
- Two digits are read from every year and span before them, so `1990-99 to 95` counts as 2095.
- A date's two marks may differ. Its year is from 1900 to 2099 too, and no other digit may touch the
  date. Its month is two digits like any other, so `2005.09.30` counts as 2009.
- A short number that comes next after a year, a span or a range such as `2015 to 18` also counts if it
  ends the following year, and so on from there. That goes for a date's day, so `2010-11-12` counts as
  2012, and for a single digit if no letter comes between, as in `2018-9`.

### Folders and links
- Readable means that a folder can be listed, a file can be opened, or a link leads to something.
  Contents aren't read. Pipes, sockets and devices count as unreadable. An ignored file that can't be
  opened needs attention.
- A folder that no rule covers is due when all that's in it is, if that's more than ignored files.
- A name is classified only by its own path. A link doesn't classify what it leads to, and a rule that
  matches a path through a link doesn't classify the link. An unclassified link keeps what it leads to.
- An obligation doesn't run backward along a symbolic link. An old link to a kept or held document
  is due with its own folder, since removing it loses nothing.
- A rule or a hold that matches a path through a link to a folder keeps all of that folder. So with
  `keep forever: **/deeds`, a link to a year that has deeds keeps that whole year forever.
- A link that can't be followed is treated as a folder that can't be listed is. A hold reaches either
  one if it covers it, or could match something in it.
- A hold reaches a broken link if it covers it, or if a step of its path matches the link's name, as in
  `hold: Acme/*/books/ledger` where `books` is broken. That `**` could pass over the link isn't enough.
- Any other broken link keeps the folders on its way, since its document may have been renamed there.
  It doesn't keep the other folders in them.
- No link can be followed unless every folder above the tree can be searched.

### Outside the tree
- A link to a folder above the tree keeps the whole tree, and a path through it is read as if it led
  to the surveyed folder. What else is in that folder isn't searched, since it could keep no more.
- Any other link that ends outside is noted in the report if it can be followed. A link to an outside
  folder keeps what the symbolic and hard links there lead to or pass, at any depth and through further
  outside folders. It's the link in the tree that's given as "linked from". Nothing outside is listed
  or counted.
- If an outside folder can't be listed, or has a name that can't be examined or a link that's broken
  or can't be followed, each link that reaches it from the tree can't be followed. The message names
  the nearest such place. The link still keeps whatever was found. Files out there needn't open.

### The report
- Today is the local date. The report describes the tree as it was read, so it's best made just before
  disposing.
- Only the outermost due folders are listed. The surveyed folder itself never is.
- Sizes are files' lengths, with a hard-linked file counted once in each row. They aren't the space
  that deleting would free.
- A folder is delayed if its own period is over, if a link keeps all of it though a period in it is
  over, or if it has no period and only loose files keep it from going with what's due in it.
- The calendar has a folder on the day that all of it is due, unless the folder above is due on that
  day too. It always has the next such day, however far off.
- An ignored file that keeps its folder is named among the delays and holds, though it's still counted
  as `ignored`.
- A path with a control character, a byte that isn't UTF-8 or a space at either end is shown in
  quotes, with `\xNN` for each byte that can't be printed.

### The list and the check
- It's a mistake to give two of `--list`, `--check` and `--why`, or `--paths` without `--check`.
- The report's warnings come before those of broken links. A check that refuses gives none. A broken
  link outside the tree has no line of its own, since the link that reaches it can't be followed: the
  list warns of that, and the check refuses.
- A list is sorted name by name, by the names' bytes. A path there has quotes just when it has them in
  the report, with `./` inside them. A CSV field is quoted only for a comma or a quotation mark.
- A list that's checked may have a byte-order mark, CRLF, any field quoted, rows of any length and
  other columns, which needn't be UTF-8. Its header is the first row that isn't empty, and names
  `path`, `files` and `bytes` once each, in small letters. A row with none of those three is skipped.
- The check refuses a list with broken quoting, a count that isn't plain digits, a path that isn't
  spelled just as `--list` would, or a path that repeats or lies within another row's, last slashes
  aside. It names the first line at fault, which for two rows is the later.
- A row's names have to be there byte for byte, even on a disk that ignores capitals, and no link is
  followed to find it. A count that's too large to be true is just `changed`.
- A row that names an ignored file is `not due`, even if its folder is due.
- A due file or link that isn't cleared keeps all that it would if its period weren't over, by hard
  links and outside folders too. A row with anything kept so is `needed`, and all of it stays and keeps
  others. The detail is a due link outside the row. Rows that only need each other are clear.
- `--paths` puts a slash after FOLDER as it was given, even if it ends with one.
