# Notes

## Open questions
- **Does an obligation run backward along a symbolic link?** Taken as no. A link keeps what it leads
  to, but an old link to a kept or held document is due with its own folder, since removing it loses
  nothing. The names of a hard-linked document all keep each other.
- **What if a folder can't be listed?** It may hold links to anything. If it's under a hold, the
  survey refuses to report. Otherwise the survey reports, warns at the top and exits with 1.
- **What is a client's closing date?** Taken as the day the engagement ended. It starts the periods
  that are written `after closing`, and never shortens another.
- **What are the "largest" folders?** Taken in both senses: only the outermost due folders are
  listed, and those with the most bytes come first.

## Rules that must always hold
1. A folder is listed as due only when everything inside is readable, classified and past its period.
2. A shared document is kept for the longest obligation of any place that links to it, and so is
   everything that such a link needs in order to work.
3. A hold protects its documents wherever their links lead within the tree.
4. Copying a file, and so changing its date, never changes when it is due.
5. No period ends early, whatever the month's length or the year end.
6. A mistake in the schedule stops the survey. No line is skipped or guessed at.
7. The survey never changes or removes a file.
