# Notes

## Open questions about the spec
None.

## Rules that must always hold
1. A combined issue satisfies each number that it covers, and counts as one item.
2. No issue is called missing or overdue during a declared suspension, or before it's due.
3. Every other expected issue that we don't hold is reported once, and none that we hold is.
4. Expanding the coverage ranges gives exactly the issues held, and what `coverage` prints reads back
   as just those on the same day.
5. A title's numbers and cover dates only go forward, so no number or day belongs to two issues.
6. A citation that agrees with the pattern is never flagged, and one that doesn't always is. If its
   date has two readings, it only has to agree by one.
7. A suggested correction is always an issue of the expected run.
8. The run has just the issues that the patterns call for, less any that are wholly suspended or
   start after `ceased`. They're the same however far ahead it's predicted.
9. No accepted holdings take in a volume that begins after next year.
10. A change of pattern never drops an old issue that comes before the new pattern's first in both
    date and numbers.
11. What's said of a citation never depends on the other rows of its file. A row with the wrong number
    of cells is always reported.
12. `claims --all` lists exactly the gaps that belong to a subscription, each once. Nothing is claimed
    that's held, suspended, not yet due or not subscribed to.
13. If each day's output is appended to the sent file, in the order of the days and with or without
    `--ranges`, no issue is claimed again in under 30 days, or more than three times.
14. With `--ranges`, each gap that would have been printed is in just one row, and the exit code is the
    same. A row's range takes in no other expected issue, no number that's held and no suspended day.
15. A claim never counts for an issue whose cover date began after it was sent.
16. A range in the sent file is never refused just because the patterns don't expect one of its ends.

## Other rules
- "During a suspension" goes by the issue's cover date, and not by the day of the report. Gaps from
  before a suspension are still reported while it lasts.
- An issue is due on the last day of its cover date, plus the title's `lag`, and is reported from the
  next day.
- A late issue is missing if a later issue is held or the title has ceased, and is otherwise overdue.
- If the pattern combines 7/8, listing just 7 lists the whole of 7/8.
- Numbering follows the calendar through a suspension, so the suspended numbers are skipped. If a
  journal took up where it left off, staff say so with a new pattern.
- A pattern repeats each year, so fortnightlies and volumes longer than a year can't be described.
- Titles are matched without regard to case or to spaces at either end.
- Today is the date in the machine's time zone, unless `--today` gives it. Without `--until`, `run`
  stops at the end of this year, or of the year of `--since` if that's later.
- Volume and issue numbers are whole numbers of up to nine digits, and dates are in English and in
  the years 0 to 9999. Supplements, and issues that are combined across volumes, can't be described.
  Holdings and sent claims are refused if they take in an issue whose number has counted up past nine
  digits.
- Volume numbers never go back, so a new series has to be a title of its own.
- An issue that's wholly inside a suspension isn't in the expected run. One that's partly inside is,
  but is never reported as late. Suspensions that meet or overlap count as one.
- A pattern whose first issue starts after a `suspended since` date is refused, until that suspension
  has an end, even if the date is inside the pattern's `from` date. The end of 9999 counts as no end.
- A `from` date has to be one at which an issue of its pattern starts. It may be a bare year only if
  that year's first issue opens a volume. If it gives one number for a combined issue, that's the
  issue's first.
- At a change, the new pattern's first issue is the one that its `from` line names, even if that's
  suspended. Where two `from` dates overlap, an old issue that starts in both has to come before both
  first issues.
- If a title gives its `lag` or one `season` twice, the later line counts.
- A day that a month is too short for, as in `on 30`, means its last day.
- `Winter 2021` may mean the winter that starts or ends in 2021. A citation or a conversion takes
  either, and the patterns file refuses it. After another date, as in `Fall 2020/Winter 2021`, it's
  the one that ends in 2021, but a suspension that joins the two with a dash is refused.
- Before another date, `Winter 2021` is the one that starts in 2021. If that would begin after the
  other date, as in `Winter 2021/Spring 2021`, a citation or the command line takes the one that ends
  in 2021, and the patterns and the subscriptions refuse it. So it is with a dash, and with any season
  that crosses New Year.
- `2011/12` is two years, and so is `2012-13`, since there's no such month.
- Second copies count once, and so does an issue that's listed beside a combined one that covers it.
- A held issue that wasn't predicted stays in the coverage, as a range of its own. If it combines
  expected issues it satisfies their numbers, and if its numbers aren't in the run it's marked "not
  expected". In the holdings, a range's ends have to be expected issues.
- Listing a whole volume lists all of its expected issues, even those that aren't due yet.
- The limit on holdings is the title's first volume whose first expected issue starts after next
  year. A title with no such volume has no limit. With `--title`, only that title is held to it.
- A title with no row in the holdings has nothing held, so all of its due issues are reported.
- Blank rows in CSV are skipped, however many cells they have. Broken quoting or a bad header stops
  the command, and so does a row with too many or too few cells, except in the citations.
- An unknown title or an unreadable cell in the holdings, the subscriptions or the sent file stops the
  command. In the citations it's reported, and the other rows are still checked.
- A subscription is refused if one of its dates has two readings, if it ends before it starts, or if
  it shares a day with a row of its title above it. Its seasons are its title's.
- The whole subscriptions file is checked, and sets the suppliers' order and spelling, whatever
  `--title` says. Suppliers are matched as titles are, and a blank one is like any other.
- A title's holdings and sent claims are checked even if it has no subscription. With `--title`, only
  that title's ranges and volumes are checked against its run.
- A row of the sent file is skipped unread if its `sent` is blank, or if its `title`, `issues` and
  `sent` are those three words, in any case. A claim that's dated after today is still checked.
- A claim for one number of a combined issue counts for the whole issue, even if that number is now
  held. A claim for a lone issue with no number in the run counts for nothing, and isn't refused.
  One for a lone volume with no expected issues is refused, but a range may start or end at one.
- A range isn't refused as backward if both of its ends are in one combined issue, as in `1(8-7)`.
- A claim counts whoever supplied the title then, and even if it was sent before the issue was due.
  One that was sent before the issue's cover date began isn't refused.
- A claim that's dated after today holds nothing back.
- With `--ranges`, any expected issue that isn't in the row ends it, such as one that's partly
  suspended, isn't subscribed to, or is left out for lack of `--all`. So does a held issue that wasn't
  predicted. A change of pattern doesn't, and nor does a change of supplier in `gaps`.
- A range of gaps may start or end with just the numbers that are lacking of a combined issue.
- In a citation, issue `7-8` means the combined `7/8`. It only fits if one issue has both numbers.
- Corrections are ranked: a swap of volume and issue, then a small slip in one field, then a larger
  change to one field. Both numbers are changed only if a reading of the cited date picks out one
  issue. No issue that starts after next year is suggested.
- A citation that doesn't fit, and whose numbers belong to an issue that starts after next year, is
  "no such issue".
- A citation's problem is "title was suspended" only if every reading of its date is wholly suspended.
- In CSV output, a cell that a spreadsheet would run as a formula gets a leading `'`, which is taken
  off again when the file is read.
