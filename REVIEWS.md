# Reviews

## 2027-01-09, at c1e8659

I read the code, and tried the built program on a real disk: spans of years, the edges of periods,
names that look like ignored ones, one client inside another, a link 3,000 folders deep, a rename
during a check, and lists that were piped in, cut short or doubled. A million files took 3 to 7 seconds
with 100 `**` holds, 20 ignore lines, 20,000 links or a list of 637,000 rows.

I also took 3,000 drawn trees, with odd names, both kinds of link and outside folders, from `--list`
through `rm`. No kept document was lost, no link that stayed in the tree was broken, and adding ignored
files changed no list. One tree met the outside-link limit that the owner has already accepted.

Each case below is as of 2027-01-09, and starts from this schedule:

    keep 7 years after year end: {client}/{year}
    year end 31 March: Acme

### Bugs

1. **A range that starts with a span is cleared years early, with no warning.** Change the rule's path
   to `{client}/{year}*`, and make the file `Acme/2015-16 to 21-22/a`.
   - Right: it isn't due until 2029-04-01, as its last year ended on 2022-03-31. NOTES.md says that a
     span is a year, that any two digits after `to` lengthen a year, and that a name with several
     years counts as the latest. `2015 to 22`, `2015-2016 to 22` and `2015-16 to 2021-22` are all kept.
   - Seen: it counts as 2016. It's listed as due since 2023-04-01, `--check` says `clear`, and both
     exit with 0. `2015-16 to 22` and `2015-16 - 21-22` are listed with that date too.

2. **An ignored file is called unclassified, and keeps a due folder.** This one loses nothing. Add
   `ignore: desktop.ini`. Make `Acme/2010/a` and `Acme/2010/desktop.ini`, and hard-link the second as
   `Acme/Scans/desktop.ini`, as a tool that merges duplicates would. `Scans` has nothing else in it.
   - Right: `Acme/2010/` is due, as it is when `Scans` is empty. README.md says that an ignored file is
     never unclassified, and that a folder with only ignored files is classified as an empty one is.
   - Seen: no folder is due, and `Acme/2010/` waits for
     `unclassified  Acme/2010/desktop.ini  (linked from Acme/Scans/desktop.ini)`.

### For the owner to decide

Each of these follows README.md or NOTES.md, but could cost a record. I saw them all.

- **Other ways to write a range count as its first year, with no warning.** Under `*{year}*`, these
  are listed as due since 2022-04-01: `FY2015-FY22`, `2015 to '22`, `2015 to Mar 22`, `2015 thru 22`,
  and `2015‑22` with a non-breaking hyphen or a minus sign. README.md names only the first kind.
  Should a name like these be unclassified?
- **A hold misses a path through an outside folder, if it matches anywhere else.** With
  `hold: Acme/*/books/ledger`, let `Acme/2012/books/ledger` be a file, and let `Acme/2011/books` link
  to an outside folder whose `ledger` links to `Acme/2010/ledger`. The check clears `Acme/2010/` and
  `Acme/2011/`, with no warning. Should such a hold stop the survey?
- **The check says nothing of a kept link that's broken.** `Acme/2024/lease` links to `../2010/lease`,
  which is now `Acme/2011/lease`. The check clears `Acme/2011/` and exits with 0. `--list` exits with 1,
  but doesn't say why. Should both warn?
- **A folder that's renamed during a check can be missed altogether.** `Acme/2024/lease` links to
  `Acme/2011/lease`, so a row for `Acme/2011/` is `not due`. I renamed `2024` to `2023-24` while the
  check was reading 100,000 files in `Acme/2010`. The row was `clear`, with exit 0 and no warning.
- **An ignored file can hide that a hold's documents have moved.** With `ignore: Thumbs.db` and
  `hold: Acme/2014/enquiry/*`, leave only `Thumbs.db` there, and put the letters in `Acme/2013`. The
  check clears `Acme/2013/`. With the folder empty, it refuses, as the hold matches nothing. This bears
  on the open question in NOTES.md.
- **A straight apostrophe doesn't match a curly one.** `hold: **/O'Brien*` holds
  `Acme/2011/O'Brien letter`, while the year that has `O’Brien letter` is cleared with no warning.
- **A link that's only passed doesn't keep its folder in the tree either.** With `hold: Acme/2024`,
  link `Acme/2024/a` to `../2011/prev/a`, and `Acme/2011/prev` to `../2010`. `prev` reads `on hold`,
  yet `Acme/2010/b`, which opens through it, is cleared. The owner has accepted this for outside
  folders. If it's meant here too, rule 8 in NOTES.md should say so.
- **A new document can be cleared without having been signed for.** With `ignore: *.pdf`, a row for
  `Acme/` stays `clear` after `Acme/2026.pdf` is added. With no ignore line, a row stays `clear` after
  a file in it is swapped for another of the same length.
- **A misspelled `keep` line doesn't stop the check.** With `keep forever: {client}/*/deads`, the year
  that has `deeds` is cleared, with exit 0. There's a warning, but `--paths | xargs rm` won't wait for it.

## 2027-01-09, at ab18be0

I looked where the review above didn't, and its two bugs are still open. These held, on a real disk:
denied permissions with and without holds, a limit of 20 open files, a full output device, time zones,
the first and last dates, odd ways to give FOLDER, lists with CR line ends, and 45,000 odd names from
`--list` through `--paths`. A million files took 470 MiB, and 600 MiB to check, near README.md's figures.

I also took 1,389 drawn trees through three rounds of deleting, years apart. The report, its delays and
the list agreed, and deleting made nothing that stayed due any sooner. I didn't try mounts or shares.

Each case below is as of 2027-01-09.

### Bugs

1. **A year that's named by its first and last days is cleared a year early, with no warning.** Make the
   file `Acme/6 Apr 2019 to 5 Apr 20/a`, and use this schedule:

       keep 7 years after year end: {client}/*{year}*
       year end 5 April: Acme

   - Right: it isn't due until 2027-04-06. NOTES.md says that the next year's last two digits *always*
     lengthen a year. `Apr 2019 to Apr 20` and `6 Apr 2019 to 5 Apr 2020` are both kept until then.
   - Seen: it counts as 2019. It's due since 2026-04-06, and `--check` says `clear` and exits with 0.
     So it goes for `06.04.2019-05.04.20`, `2019-04 to 20-04` and `2019 Q2-20`.
   - Also seen: `2015 to 22` with no-break spaces counts as 2015, and is cleared. NOTES.md says that any
     two digits after `to` lengthen a year, so it's due on 2029-04-06.

2. **A folder of links to clients turns a second's survey into minutes.** Make `Library`, with 1,000
   folders of 100 files. For N from 0 to 1999, make the file `Client N/2024/a`, link `Client N/library`
   to `../Library`, and link `Active/Client N` to `../Client N`. Give each client a `year end` line, and:

       keep 7 years after year end: {client}/{year}
       keep forever: Library
       keep forever: {client}/library
       keep forever: Active

   Then add `hold: **/Client N` for N from 1 to 10.
   - Right: about a second. With `Active` renamed to `Working`, the same rows take 0.7 s. README.md warns
     only of a rule that names a link before its `**`, and none here does.
   - Seen: 218 s. With just `keep forever: **/deeds` in place of the holds, it's 22 s against 0.4 s.

### For the owner to decide

I saw each of these, and all but the last could cost a record with no warning. They start from the
schedule at the top of this file.

- **A copied tree loses what its absolute links kept.** Link `Acme/2024/lease` to `Acme/2010/lease` by
  its absolute path, and copy the tree with `cp -a`, as when moving to a new disk. While the old tree
  is still there, the check clears the copy's `Acme/2010/`. Only the full report notes that the link
  leads out of the tree. Should `--list` and `--check` say so too?
- **A date or a short span is taken for the year in which the financial year ends.** Under `{year}*`,
  `Acme/2019-11-05 invoice.pdf` is listed as due since 2026-04-01, though its year ended on 2020-03-31.
  A folder named `1920`, for 2019/20, has been due since 1927.
- **A recent year inside an old one goes with it.** `Acme/2010/2026/a`, as after a slip of the mouse,
  leaves `Acme/2010/` due. And where `keep 6 years after closing: {client}` is the only rule, a client
  who closed in 2012 and came back is wholly due, with `Weiss/2026/a`. Should these warn?
- **A folder that has no `year end` line can take another client's closing date.** In that last case,
  `Weiß/` is listed as due too, since its name differs from `Weiss` only as capitals do.
- **A hold that matches somewhere can miss its other documents.** `hold: Acme/2014/**.pdf` holds
  `2014/a.pdf`, but `2014/x/b.pdf` is due. `hold: **/Müller*` misses that name in Latin-1, as an old zip
  file may leave it. `hold: **/YILMAZ*` misses `Yılmaz`.
- **Deleting can make the schedule a mistake.** List a client `Taxi #1`, or add
  `keep 10 years after year end: {client}/{year}/Payroll (PAYE)`, and delete the last such folder once
  it's clear. README.md says that the same check then gives `gone`. It refuses with 2 until the line is
  edited, as NOTES.md has it, and for the client it says only "a comment needs a line of its own".

A survey also asks another program to give up its write lease on a file, such as a file server may hold.
When that program didn't answer, the survey waited 45 s for the one file, and then reported rightly.
