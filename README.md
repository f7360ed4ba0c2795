# Records due for disposal

`disposal` helps an accountant to clear out old client files without losing anything that she must keep.
She writes a schedule, which gives her retention periods, each client's year end and closing date, and
any holds, which are orders to preserve records. The program surveys her client folders by that
schedule. It reports which folders are due for disposal, which files delay others, and what comes due
next. It goes by paths and links, and never by a file's date. It changes nothing, so the deleting is
left to her.

## Try it

The program runs on Linux. From the top of this project, build it and move to an empty folder:

    stet build
    cp tmp/main tmp/disposal
    export PATH="$PWD/tmp:$PATH"
    cd "$(mktemp -d)"

Make a client with five years of records, of which the latest links to an old lease. Then write a schedule.

```sh
for year in 2015 2016 2017 2019 2024; do
  mkdir -p clients/Acme/$year
  echo accounts > clients/Acme/$year/accounts.txt
done
echo lease > clients/Acme/2016/lease.txt
ln -s ../2016/lease.txt clients/Acme/2024/lease.txt

cat > schedule.txt <<'END'
keep 7 years after year end: {client}/{year}
year end 31 March: Acme
hold for tax enquiry: Acme/2017
END
```

Ask for the report. Without `--on`, it would be as of today.

```sh
disposal clients schedule.txt --on 2025-06-01
```
```text
Records due for disposal on 2025-06-01

Folders that are wholly due, largest first
  9 B  1 file  Acme/2015/

Files that delay others
  Acme/2016/ has 1 file (9 B) due, but waits for:
    due 2031-04-01  line 1  Acme/2016/lease.txt  (linked from Acme/2024/lease.txt)

Coming due next
  2026-04-01  9 B  1 file  Acme/2019/
  and 2 more folders, from 2031-04-01

Holds
  line 3 (hold for tax enquiry: Acme/2017) covers:
    Acme/2017/

All files
   9 B   1 file  due, in the folders listed above
   9 B   1 file  due, but in a folder that isn't
  24 B  4 files  within their periods
   9 B   1 file  on hold
```

Only 2015 can go as a whole, since 2016 has the lease and 2017 is on hold. Now make the list of all
that's due, which is what gets signed off.

```sh
disposal clients schedule.txt --on 2025-06-01 --list > list.csv
cat list.csv
```
```text
path,due,rule,files,bytes
./Acme/2015/,2022-04-01,keep 7 years after year end: {client}/{year},1,9
./Acme/2016/accounts.txt,2023-04-01,keep 7 years after year end: {client}/{year},1,9
```

Suppose that someone files a letter under 2015 after that. Check the list just before you delete.

```sh
echo letter > clients/Acme/2015/letter.txt
disposal clients schedule.txt --on 2025-06-01 --check list.csv
```
```text
path,status,detail
./Acme/2015/,changed,
./Acme/2016/accounts.txt,clear,
```

The check notices that 2015 has changed, so only the second row may be deleted.

## What you can rely on

These promises are proved, which means that they hold for every schedule and every set of folders, as
the program read them:

- Nothing is found due while anything in it is on hold, within its period, unreadable, or a document
  that no line of your schedule covers. Files that you've said to ignore need no such line.
- A document isn't found due while a record that you must keep links to it. A link that stays only
  because another passes through it doesn't count as such a record.
- No line of your schedule is skipped. Whatever a `keep` line matches is kept for that line's whole
  period, even if another line gives a shorter one.
- No date in the calendar is early.
- The check clears a row only if it's due, and still comes to the files and bytes that the list gives.
  Deleting all that it clears breaks no link that stays in the surveyed folder.

The compiler also checks that the program changes no file and starts no other program.

Some jobs that those promises rest on are only tested. The main ones are reading the disk and the list,
deciding what a line means and which names it matches, finding the year in a name, adding up files and
bytes, and printing the answers. Nothing can tell whether your schedule says what you meant. So read the
[limits](#limits) before you delete anything.
[The proofs and tests in detail](#the-proofs-and-tests-in-detail) has the exact terms.

## The report

The report is as of today, unless `--on` gives another day. Its calendar looks a year ahead, or five
with `--months 60`. With `--why Acme/2016`, the program explains just that file or folder, and each
entry that's directly in it.

It exits with 0, or with 1 if anything is unreadable or unclassified, or with 2 if there's no report.
A million files take 4 to 9 seconds and 450 MB once the disk's cache is warm, but the limits name some
webs of links that take much longer.

## The schedule

The schedule is a text file. Each line gives a period, a client, a hold or a name to ignore.

    keep 7 years after year end: {client}/{year}
    keep 10 years after year end: {client}/{year}/payroll*
    keep 6 years after closing: {client}/engagement
    keep forever: {client}/deeds

    year end 31 March: Acme Ltd
    year end 5 April, closed 2019-06-30: O'Brien

    hold for tax enquiry 4471: Acme Ltd/2014

    ignore: Thumbs.db
    ignore: .DS_Store
    ignore: ~$*

These periods are only an example. A period is in years or months, and a record is due on the day
after it ends. The words after `hold` are your own. A line that starts with # is a comment.
Nothing may follow a path on its line, and names and paths take no quotes. A closing date before 1900
is refused.

A path starts in the surveyed folder, which with all that's in it is called the tree. The path
ignores capitals, and covers everything below what it matches.
**Where several lines apply, the longest wins.** What none covers is unclassified, and is never due.
Wherever the schedule ignores capitals, the apostrophes `'`, `‘` and `’` match each other too. Paths in
the output, in a list and after `--why` are exact. The limits name some spellings that go wrong.

| In a path | Matches |
|-|-|
| `{client}` | a folder named as on a `year end` line |
| `{year}` | the year in which the financial year *ends*, as in 2019, 2018-19 or, with `FY{year}`, FY2019 |
| `*`, `?` | any characters, or any one, within a name |
| `**` | any number of folders, so `hold: **/Acme Ltd` holds each folder of that name |

`**` has to be a whole name. `**.pdf` is a mistake in a `keep` or `hold` path, so write `**/*.pdf`.

A name that matches `{year}` may have more in it, as with `*{year}*`. It counts as the latest year that
it stands for:
- Each number of exactly two digits, anywhere after a year, also stands for the first year from that one
  on that ends in those digits, unless that's past 2099. So `FY2015-FY22` counts as 2022. `2018 P60`
  counts as 2060, and is kept too long.
- A real date written as year, month and day (four, two and two digits, joined by `-`, `_` or `.`) also
  stands for the year of the client's first year end on or after it. The rule above passes over its day.
  So with a year end of 31 March, `2019-11-05 invoice.pdf` counts as 2020, and `2019-03-31` as 2019.

A symbolic link keeps what it leads to for as long as the link must be kept. It also keeps each folder
and link that it passes on the way, but not the rest of what's in them. If it leads to a folder outside
the tree, that folder is searched for links back in, which count as its own. The names of a hard-linked
file are all kept for the longest of their periods, but a copy is judged by its own path. Holds travel
in the same way. A hold stops the survey if it matches nothing, not even an ignored file, or reaches a
broken link or a folder that can't be listed. NOTES.md has the finer rules.

An `ignore` line gives one name, with `*` and `?` as in a path, capitals aside. It matches files of
that name at any depth, but no folder or symbolic link. The name can't have `/` or `{`, or be nothing
but `*`, `?` and dots. For a mark such as `#`, write `?`, or the line is a mistake once it matches nothing.
Here `**` is just the same as `*`.

An ignored file needs no rule of its own, and goes when its folder does. It's counted only in the last
row of "All files", has no row in `--list`, and reads `ignored` in `--why`. So it may come or go between a
list and its check, but make the list afresh if you change these lines. A folder with only ignored files
is unclassified unless a line covers it. **An ignored file still keeps its folder** if it can't be
opened, or if a hold, a longer period or a kept link reaches it. The limits give one more case.

## From listing to deleting

These are the steps for your own folders, with their names in place of `clients` and `schedule.txt`.

1. Make the list, for today or for the day on which you'll delete. Keep it outside the clients' folder.

       disposal clients schedule.txt --on 2027-04-01 --list > list.csv

   It has each folder that's due, and each due file or link in a folder that stays. It exits as the
   report does.

   Read any warnings, which go to standard error, here and in the check. Besides the report's, there's
   one for each broken link, and a count of what needs attention. They don't change the check's exit code.

       Warning: Acme/2024/lease is a broken link, so its document may be shown as due.
       Warning: the report has 2 rows under "Needs attention".

2. Have it signed off. In a spreadsheet you may remove or reorder rows, and add or move columns. Only
   `path`, `files` and `bytes` are read, so leave those as they are, and save it as CSV in UTF-8.

3. On the day, check it. That surveys afresh, and prints `path,status,detail` for each row.

       disposal clients schedule.txt --check list.csv

   | Status | The first that applies |
   |-|-|
   | `gone` | Nothing of exactly that name is there. |
   | `not due` | The detail says why, as in `on hold`, `due 2031-04-01` or `ignored`. |
   | `changed` | Its files or bytes differ, or a folder has become something else, or the reverse. |
   | `needed` | The link in the detail is due but isn't cleared, so it stays, and it keeps some of this row. |
   | `clear` | It may be deleted. |

   It exits with 0 if every row is clear or gone, and otherwise with 1. It refuses, with 2 and no output,
   if the list has a mistake, if `--on` is later than today, or if the report would be refused or
   couldn't look somewhere. It takes about as long as the report, and 550 to 650 MB for a million files.

4. Delete the rows that are clear. `--paths` prints just those, even when others aren't clear.

       disposal clients schedule.txt --check list.csv --paths | xargs -0 -r rm -r --

   Nobody should be changing the folders meanwhile. Delete all that's clear, since those rows may link
   to each other. The same check then gives `gone` for them, unless the deleting makes it refuse. That
   happens if a line with a mark such as `#` now matches nothing. It also happens if the survey reaches
   a link outside the tree that's now broken, until that link is removed.

**Contents aren't compared.** The check goes by a row's number of files and their total bytes. It won't
notice an edit that keeps a file's length, or a file in a folder that's renamed or swapped for another
of the same length.

## Limits

Each of these can leave something listed as due that you meant to keep.

In the schedule:
- A misspelled `keep` line protects nothing. If it matches nothing, it gets a warning at the top.
- An `ignore` line that's too wide, such as `*.pdf`, lets documents go uncounted with their folders.
- An ignored file is enough for a hold to match. So a hold whose documents have moved may not stop the
  survey.
- A hold misses a name that's stored in Latin-1, as an old zip file may leave `Müller`. And `YILMAZ`
  misses `Yılmaz`.
- `Weiß` and `Weiss` count as one name, so a folder called `Weiß` takes the dates of the client `Weiss`.

In years and dates:
- A recent year inside an old one, such as `Acme/2010/2026`, goes with the old one, unless a rule has
  `{client}/**/{year}`.
- If a client who has closed comes back, and only an `after closing` rule covers the new years, they go
  with the old ones too.
- `1920` is the year 1920, and not 2019-20.
- A date is only read year first. `05.11.2019` and `Nov 2019` count as 2019, whatever the year end.
  And a range that looks like a date is read as one, so `04.2019-03.20` is taken for 20 March 2019.

In folders and links:
- A folder that's renamed during a check can be missed, and then its links keep nothing.
- A copied tree loses what its absolute links kept, since they still lead to the original.
- A folder that can't be listed, and that no hold reaches, may hide links to anything. It gets a
  warning at the top, and needs attention.
- A broken link that no hold reaches doesn't keep its document, if that has moved or its folder has
  been renamed. The link needs attention, and the list and the check warn of it, but still go ahead.
- A link that stays only because another passes through it doesn't keep the rest of the folder that it
  leads to, in the tree or outside. That's so even if it reads `on hold`.
- A line's path matches nothing by way of a folder outside the tree. Name the link to that folder.

These lose nothing:
- Lines with `**` can be very slow if there's a folder of links to clients who all link to one library.
  They can also be slow if a rule names a link before its `**`, and many such links reach one large
  folder, or if it has `**` after `{year}`, and many dated folders link to one.
- An ignored file keeps its own folder if it's hard-linked into an unclassified folder that has only
  ignored files. It's then given as `unclassified` among the delays.
- Deleting the last name with a mark such as `#` makes its line a mistake. The report and the check then
  refuse until you edit or remove that line.

## The proofs and tests in detail

All that follows is proved for any tree and any schedule, as they were read.

These claims are about the schedule:
- Reading a schedule skips no line. Each that isn't blank or a comment adds a rule, a client or a
  name to ignore, or else the schedule is refused. No client that's read has a closing date before 1900.
- A period runs its whole length from the client's year end or closing date. One that starts at closing
  never ends for a client who's open. The year end is the client's first on or after the day that was
  read from the name, where a plain year is read as its 1 January.
- Whatever a `keep` or `hold` line matches is kept for at least as long as that line says, however the
  lines overlap. If the path goes through links to folders in the tree, the first link is kept that
  long too. A path through an outside folder matches nothing.
- If no line covers it, a link, a file that isn't ignored, or a folder that's empty but for ignored
  files is unclassified, and never due. Nothing else is unclassified on its own account, though what
  one of these keeps can read `unclassified` too.
- Just those files are ignored whose own names match an `ignore` line. Each is due just when its folder
  is, unless that's the surveyed one, and is never listed or cleared by itself.

These are about what's due:
- Nothing is due while anything in it is held, unreadable, unclassified or within its period on its own
  account, or can be reached from such an entry through folders and links, even by way of outside
  folders. What those links pass on their way isn't due either, but **a link that's only passed doesn't
  keep the rest of the folder that it leads to**, in the tree or outside. All this goes for the list of
  due folders, the entries that `--list` chooses and the verdict line of `--why`.
- No date in the calendar is early: on that day and after it, all of the folder is due.
- No report is made while a hold reaches, through any folders and links, anything in the tree that's
  a broken link, or a folder that couldn't be listed, or that may hide a link in some other way.

These are about the list and the check:
- The check clears only what's at exactly a row's path, is due, is a folder just if the row says so,
  and has the row's files and bytes. A folder's count looks at all that's in it, and nothing else.
  Reading the list, and adding up the files and bytes, are only tested.
- A row is `changed` only if what's at its path isn't ignored, and differs from the row in kind, or in
  its count with the ignored files left out. That this count stays the same when they come or go is
  only tested.
- Nothing that's cleared lies on the way of a link that stays in the tree, or can be reached through
  folders and links from a due file or link that stays. Links outside the tree can still be broken.
- No row is `needed` if every due file and link is in a row that was found due and unchanged. That a
  whole list comes back like that, when nothing has changed, is only tested.
- Each link in the tree that was found broken has a line among the warnings for a list or a check.
  Their words, their order and that they're printed are only tested.

The proofs stop at these jobs, which are only tested:
- What a line of the schedule means, and whether one name matches one step of a path or an `ignore`
  line: capitals, apostrophes, wildcards, clients' names, and the years and dates in a name.
- Reading the disk, and following its links. That includes that files' dates make no difference.
- Finding today's date.
- Searching the folders outside the tree, and taking a fault there as one of the link in the tree.
- Stopping for a line that matches nothing, or for a hold that might match inside an unlisted folder
  or behind a broken link.
- That nothing is kept longer than it need be, and that a good schedule gets a report.
- The rest of the report's text: printing those lists, with their paths and dates, the sums of sizes,
  the delays, how far the calendar looks, what needs attention, its own warnings and the exit code.
- Printing the disposal list, the check's statuses and details, and `--paths`. The check's refusals,
  and which status a row gets if it isn't clear.

A slow model is compared with the due list, the calendar, `--why`, the sizes, what needs attention and
the exit code, on drawn trees and schedules, with and without folders outside, ignored files and dated
names. It's also compared with `--list` and its warnings, and with `--check` on drawn lists, whose clear
rows are then deleted. A second model's test deletes the due folders, and looks for anything lost.
A third model is compared with the year in drawn names.

test/cost.py checks that long schedules and some common webs of links don't multiply the time or
memory, and test/check.py that a long list doesn't multiply the time. Denied permissions are tried on
a simulated disk and on a real one. Under root, test/permissions.py gives up the capabilities that
override a file's mode. A disk that ignores capitals and a folder that's mounted twice are only
simulated, and access lists and network shares aren't tried.

## For programmers

`stet prove` proves the claims, and `stet test --scripts` runs the tests. NOTES.md has the rules that
must always hold. A run starts in src/main.stet, and src/assessment.stet joins the steps of a survey.
A module's own tests are beside it. The tests in src/scenes run the whole program, with a file for each
subject. The slow models are in src/models, and share no code with the program or with each other.
The scripts in test/ try the built program, and test/readme.py runs the example above.
