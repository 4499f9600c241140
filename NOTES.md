# Notes

## Open questions about the spec
None.

## Rules that must always hold
1. A combined issue satisfies each number that it covers, and counts as one item.
2. No issue is called missing or overdue during a declared suspension, or before it's due.
3. Every other expected issue that we don't hold is reported once, and none that we hold is.
4. Expanding the coverage ranges gives exactly the issues held, and what `coverage` prints reads back
   as just those on the same day.
5. A title's numbers and cover dates only go forward, so no number or day belongs to two issues.
6. A citation that agrees with the pattern is never flagged, and one that doesn't always is. If its
   date has two readings, it only has to agree by one.
7. A suggested correction is always an issue of the expected run.
8. The run has just the issues that the patterns call for, less any that are wholly suspended or
   start after `ceased`. They're the same however far ahead it's predicted.
9. No accepted holdings take in a volume that begins after next year.
10. A change of pattern never drops an old issue that comes before the new pattern's first in both
    date and numbers.
11. What's said of a citation never depends on the other rows of its file. A row with the wrong number
    of cells is always reported.
12. `claims --all` lists exactly the gaps that belong to a subscription, each once. Nothing is claimed
    that's held, suspended, not yet due or not subscribed to.
13. If each day's output is appended to the sent file, in the order of the days and with or without
    `--ranges`, no issue is claimed again in under 30 days, or more than three times.
14. With `--ranges`, each gap that would have been printed is in just one row, and the exit code is the
    same. A row's range takes in no other expected issue, no number that's held and no suspended day.
15. A claim never counts for an issue whose cover date began after it was sent, though it isn't
    refused for that. From that first day up to today, a claim for any of an issue's numbers counts
    for the whole issue. It doesn't matter whether the issue was due, who supplied the title then, or
    whether that number has come since.
16. A range in the sent file is never refused just because the patterns don't expect one of its ends.

## Other rules

### Names, numbers and dates
- Titles are matched without regard to case or to spaces at either end. So are suppliers, and a blank
  one is like any other.
- Volume and issue numbers are whole numbers of up to nine digits. Holdings and sent claims are refused
  if they take in an issue whose number has counted up past that.
- Dates are in English and in the years 0 to 9999. `2012-13` is two years, since there's no such month.
- Today is the date in the machine's time zone, unless `--today` gives it. Without `--until`, `run`
  stops at the end of this year, or of the year of `--since` if that's later.
- `Winter 2021`, like any season that crosses New Year, is read by where it stands:
  - Alone, it may start or end in 2021. A citation or a conversion takes either, `--since` and
    `--until` span both, and the patterns and the subscriptions refuse it.
  - After another date, as in `Fall 2020/Winter 2021`, it ends in 2021.
  - Before another date, it starts in 2021. If it would then begin after the other date, as in
    `Winter 2021/Spring 2021`, a citation or the command line takes the one that ends in 2021, and the
    patterns and the subscriptions refuse it.
  - A dash between the two dates means the same as a slash, but such a suspension is refused.

### Patterns
- A pattern can't describe supplements, or issues that are combined across volumes.
- Volume numbers never go back, so a new series has to be a title of its own.
- A `from` date has to be one at which an issue of its pattern starts. It may be a bare year only if
  that year's first issue opens a volume. If it gives one number for a combined issue, that's the
  issue's first.
- At a change, the new pattern's first issue is the one that its `from` line names, even if that's
  suspended.
- If a title gives its `lag` or one `season` twice, the later line counts.
- A day that a month is too short for, as in `on 30`, means its last day.

### Suspensions
- "During a suspension" goes by the issue's cover date, and not by the day of the report. Gaps from
  before a suspension are still reported while it lasts.
- Suspensions that meet or overlap count as one.
- Numbering follows the calendar through a suspension, so the suspended numbers are skipped. If a
  journal took up where it left off, staff say so with a new pattern.
- A pattern whose first issue starts after a `suspended since` date is refused, until that suspension
  has an end, even if the date is inside the pattern's `from` date. The end of 9999 counts as no end.

### Holdings and gaps
- If the pattern combines 7/8, listing just 7 lists the whole of 7/8. Second copies count once, and so
  does an issue that's listed beside a combined one that covers it.
- A held issue that wasn't predicted stays in the coverage, as a range of its own. If it combines
  expected issues it satisfies their numbers, and if its numbers aren't in the run it's marked "not
  expected".
- Listing a whole volume lists even those of its issues that aren't due yet.
- For the limit on holdings, a volume begins when its first expected issue starts.
- A title with no row in the holdings has nothing held, so all of its due issues are reported.
- A range of gaps may start or end with just the numbers that are lacking of a combined issue.

### Reading and writing CSV
- Blank rows are skipped, however many cells they have. Broken quoting or a bad header stops the
  command. So does an unknown title, an unreadable cell or a row with too many or too few cells,
  except in the citations, where it's reported and the other rows are still checked.
- In the holdings and the sent file, a lone volume with no expected issues is refused. So is a range
  that runs backward, unless both of its ends are in one combined issue, as in `1(8-7)`.
- A claim for a lone issue with no number in the run counts for nothing, and isn't refused.
- A row of the sent file repeats the header if its `title`, `issues` and `sent` are those three words,
  in any case. A row that's skipped isn't checked, but a claim that's dated after today is.
- A subscription is refused if it ends before it starts. Its seasons are its title's.
- A title's holdings and sent claims are checked even if it has no subscription. With `--title`, only
  that title's ranges and volumes are checked against its run. The whole subscriptions file is still
  checked, and sets the suppliers' order and spelling.
- In the output, a cell that a spreadsheet would run as a formula gets a leading `'`, which is taken
  off again when the file is read.

### Citations
- Issue `7-8` means the combined `7/8`. It only fits if one issue has both numbers.
- Corrections are ranked: a swap of volume and issue, then a small slip in one field, then a larger
  change to one field.
- A citation that doesn't fit, and whose numbers belong to an issue that starts after next year, is
  "no such issue".
- A citation's problem is "title was suspended" only if every reading of its date is wholly suspended.
