# Reviews

## 2027-01-09, at c1e8659

I read the code, and tried the built program on a real disk: spans of years, the edges of periods,
names that look like ignored ones, one client inside another, a link 3,000 folders deep, a rename
during a check, and lists that were piped in, cut short or doubled. A million files took 3 to 7 seconds
with 100 `**` holds, 20 ignore lines, 20,000 links or a list of 637,000 rows.

I also took 3,000 drawn trees, with odd names, both kinds of link and outside folders, from `--list`
through `rm`. No kept document was lost, no link that stayed in the tree was broken, and adding ignored
files changed no list. One tree met the outside-link limit that the owner has already accepted.

Each case below is as of 2027-01-09, and starts from this schedule:

    keep 7 years after year end: {client}/{year}
    year end 31 March: Acme

### Bugs

1. **A range that starts with a span is cleared years early, with no warning.** Change the rule's path
   to `{client}/{year}*`, and make the file `Acme/2015-16 to 21-22/a`.
   - Right: it isn't due until 2029-04-01, as its last year ended on 2022-03-31. NOTES.md says that a
     span is a year, that any two digits after `to` lengthen a year, and that a name with several
     years counts as the latest. `2015 to 22`, `2015-2016 to 22` and `2015-16 to 2021-22` are all kept.
   - Seen: it counts as 2016. It's listed as due since 2023-04-01, `--check` says `clear`, and both
     exit with 0. `2015-16 to 22` and `2015-16 - 21-22` are listed with that date too.

2. **An ignored file is called unclassified, and keeps a due folder.** This one loses nothing. Add
   `ignore: desktop.ini`. Make `Acme/2010/a` and `Acme/2010/desktop.ini`, and hard-link the second as
   `Acme/Scans/desktop.ini`, as a tool that merges duplicates would. `Scans` has nothing else in it.
   - Right: `Acme/2010/` is due, as it is when `Scans` is empty. README.md says that an ignored file is
     never unclassified, and that a folder with only ignored files is classified as an empty one is.
   - Seen: no folder is due, and `Acme/2010/` waits for
     `unclassified  Acme/2010/desktop.ini  (linked from Acme/Scans/desktop.ini)`.

### For the owner to decide

Each of these follows README.md or NOTES.md, but could cost a record. I saw them all.

- **Other ways to write a range count as its first year, with no warning.** Under `*{year}*`, these
  are listed as due since 2022-04-01: `FY2015-FY22`, `2015 to '22`, `2015 to Mar 22`, `2015 thru 22`,
  and `2015‑22` with a non-breaking hyphen or a minus sign. README.md names only the first kind.
  Should a name like these be unclassified?
- **A hold misses a path through an outside folder, if it matches anywhere else.** With
  `hold: Acme/*/books/ledger`, let `Acme/2012/books/ledger` be a file, and let `Acme/2011/books` link
  to an outside folder whose `ledger` links to `Acme/2010/ledger`. The check clears `Acme/2010/` and
  `Acme/2011/`, with no warning. Should such a hold stop the survey?
- **The check says nothing of a kept link that's broken.** `Acme/2024/lease` links to `../2010/lease`,
  which is now `Acme/2011/lease`. The check clears `Acme/2011/` and exits with 0. `--list` exits with 1,
  but doesn't say why. Should both warn?
- **A folder that's renamed during a check can be missed altogether.** `Acme/2024/lease` links to
  `Acme/2011/lease`, so a row for `Acme/2011/` is `not due`. I renamed `2024` to `2023-24` while the
  check was reading 100,000 files in `Acme/2010`. The row was `clear`, with exit 0 and no warning.
- **An ignored file can hide that a hold's documents have moved.** With `ignore: Thumbs.db` and
  `hold: Acme/2014/enquiry/*`, leave only `Thumbs.db` there, and put the letters in `Acme/2013`. The
  check clears `Acme/2013/`. With the folder empty, it refuses, as the hold matches nothing. This bears
  on the open question in NOTES.md.
- **A straight apostrophe doesn't match a curly one.** `hold: **/O'Brien*` holds
  `Acme/2011/O'Brien letter`, while the year that has `O’Brien letter` is cleared with no warning.
- **A link that's only passed doesn't keep its folder in the tree either.** With `hold: Acme/2024`,
  link `Acme/2024/a` to `../2011/prev/a`, and `Acme/2011/prev` to `../2010`. `prev` reads `on hold`,
  yet `Acme/2010/b`, which opens through it, is cleared. The owner has accepted this for outside
  folders. If it's meant here too, rule 8 in NOTES.md should say so.
- **A new document can be cleared without having been signed for.** With `ignore: *.pdf`, a row for
  `Acme/` stays `clear` after `Acme/2026.pdf` is added. With no ignore line, a row stays `clear` after
  a file in it is swapped for another of the same length.
- **A misspelled `keep` line doesn't stop the check.** With `keep forever: {client}/*/deads`, the year
  that has `deeds` is cleared, with exit 0. There's a warning, but `--paths | xargs rm` won't wait for it.
