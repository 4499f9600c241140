# gapfinder

Predicts a journal's volumes, issues and cover dates from its publishing pattern, then finds missing
issues and citations whose numbers and dates disagree. It also says what to claim from each supplier.

Build it with `stet build -o gapfinder`, and try it on the files in examples/:

    ./gapfinder run examples/patterns.txt --title "Coastal Studies" --since 2020 --until 2021
    ./gapfinder date examples/patterns.txt "Coastal Studies" 12 11
    ./gapfinder number examples/patterns.txt "Coastal Studies" "August 2019"
    ./gapfinder coverage examples/patterns.txt examples/holdings.csv
    ./gapfinder expand examples/patterns.txt examples/holdings.csv
    ./gapfinder citations examples/patterns.txt examples/citations.csv
    ./gapfinder gaps examples/patterns.txt examples/holdings.csv --today 2022-08-15

The last one prints:

    title                 issue      date              due         status
    Coastal Studies       13(4)      Jan 2020          2020-03-01  missing
    Coastal Studies       14(10/11)  Jul/Aug 2021      2021-09-30  missing
    Coastal Studies       15(3)      Apr 2022          2022-05-30  overdue
    Alpine Botany Review  4(4)       Winter 1947/1948  1948-02-29  missing

A late issue is *missing* if a later one is held or the title has ceased, and otherwise *overdue*.
Leave out the years that you never took with `--subscriptions FILE`, or the early ones with `--since`.
Every command takes `--csv` and `--help`. The exit code is 1 if there are gaps, issues to claim or bad
citations or a conversion finds nothing, 2 for input that can't be used, and 3 if the output couldn't
be written (or 141 for a closed pipe).

## A run of gaps on one row

A year later, if nothing more has come, `--ranges` keeps the list short:

    ./gapfinder gaps examples/patterns.txt examples/holdings.csv --ranges --today 2023-08-15

    title                 issue        date                  due         status
    Coastal Studies       13(4)        Jan 2020              2020-03-01  missing
    Coastal Studies       14(10/11)    Jul/Aug 2021          2021-09-30  missing
    Coastal Studies       15(3)-16(3)  Apr 2022 to Apr 2023  2022-05-30  overdue
    Alpine Botany Review  4(4)         Winter 1947/1948      1948-02-29  missing

`claims` takes it too, and its CSV can still be appended to the sent file. The numbers and dates
are written as `coverage` writes them, and `due` is that of the row's first gap.

Gaps share a row only if all of their other cells are the same. An issue that's held ends a run, and
so does any other expected issue that isn't listed, such as one that you didn't subscribe to. So does
any suspension between two gaps, even if it skips no number, though `coverage` writes its ranges across
one. The end of a volume doesn't end a run, and nor does a renewal with the same supplier.

## The daily routine

Start once with an empty file for the claims that you send:

    touch sent.csv

Then each day, bring the holdings up to date and see what to claim. Leave out `--today` in real use.

    ./gapfinder claims examples/patterns.txt examples/holdings.csv examples/subscriptions.csv \
      --sent sent.csv --today 2022-08-15

    supplier         title            issues     date          due         claims  action  sent
    Tidewater Press  Coastal Studies  14(10/11)  Jul/Aug 2021  2021-09-30  0       claim   2022-08-15
    Tidewater Press  Coastal Studies  15(3)      Apr 2022      2022-05-30  0       claim   2022-08-15

Send those claims, and record them by appending the same report as CSV:

    ./gapfinder claims examples/patterns.txt examples/holdings.csv examples/subscriptions.csv \
      --sent sent.csv --today 2022-08-15 --csv >> sent.csv

Don't append the output of a run with an earlier `--today` than a claim that's already in the file.
A claim that's dated after today holds nothing back, so the same issue could be claimed too often.

The next day it says `Nothing to claim.`, and `--all` shows why:

    ./gapfinder claims examples/patterns.txt examples/holdings.csv examples/subscriptions.csv \
      --sent sent.csv --today 2022-08-16 --all

    supplier         title            issues     date          due         claims  action    sent
    Harbour Agency   Coastal Studies  13(4)      Jan 2020      2020-03-01  0       too late
    Tidewater Press  Coastal Studies  14(10/11)  Jul/Aug 2021  2021-09-30  1       wait
    Tidewater Press  Coastal Studies  15(3)      Apr 2022      2022-05-30  1       wait

Those are the gaps that belong to a subscription, which this lists too:

    ./gapfinder gaps examples/patterns.txt examples/holdings.csv \
      --subscriptions examples/subscriptions.csv --today 2022-08-16

`claims` counts the claims already made, and each gap gets the first action that applies:

| Action | When |
|-|-|
| `wait` | Its latest claim was under 30 days ago. |
| `give up` | It has three claims or more. |
| `too late` | It has none, and today is more than its subscription's `window` days after it was due. |
| `claim` | Otherwise. Only these rows have a `sent` date, and only they make the exit code 1. |

Rows go by supplier, in the order that the subscriptions first name them, and then in the order of
`gaps`. The command also takes `--title` and `--since`.

## Patterns

    title Coastal Studies
      lag 30 days
      from Oct 2018 as 12(1)
        volume Oct-Jun Jul+Aug Sep
        suspended Apr 2020 to Jun 2020
      from Oct 2021 as 15(1)
        volume Oct Jan Apr Jul

Indentation is optional, and a line that starts with `#` is a comment.

| Line | Meaning |
|-|-|
| `title NAME` | Starts a title. |
| `lag 30 days` | Issues are due this long after their cover dates end. It's 0 by default. |
| `season Winter Jan/Mar` | Changes a season's months. By default Spring is Mar/May, and so on to Winter, which is Dec/Feb. |
| `from Oct 2018 as 12(1)` | Starts a pattern at this issue, and ends the last one. Patterns go oldest first, after any `lag` and `season`. One with no `volume` line keeps the last one's issues, and only renumbers. |
| `volume ISSUES` | A volume's issues, in order. For several volumes a year, write a line for each. |
| `continuous` | This pattern's issue numbers don't go back to 1 with each volume. |
| `combined 14(3/4)` | These issues were combined just once. |
| `suspended DATE to DATE` | Nothing is expected in this time. You can also write `suspended DATE` or, until the title comes back, `suspended since DATE`. |
| `ceased DATE` | No issue starts after this date. |

| Issues | Meaning |
|-|-|
| `Mar`, `Spring`, `Year` | One issue. |
| `Oct-Jun` | One issue in each of these months. |
| `Jul/Aug` | One issue with one number. |
| `Jul+Aug`, `Summer*3` | One combined issue, with two numbers or with three. |
| `Jan-Jun on Thursday`, `Jan-Dec on 1 15` | At the end of a line, `on` gives each plain month an issue on each of those days. |

A pattern repeats each year, so it can't describe a fortnightly, or a volume longer than a year.

At a change of pattern, the old one keeps each issue that starts within the `from` date, if all of its
days and numbers come before the new first issue's. So `from Fall 2021`, for an October issue, keeps
September's. Its other issues from that date on are dropped.

Dates may be written as `2020`, `2020-07`, `2020-07-15`, `Jul 2020`, `15 July 2020`, `Jul/Aug 2020`,
`2020 Jul-Aug` or `Winter 2020/21`. One like `2010-11`, whose last two digits are both a month and the
next year, is refused here, so write `Nov 2010` or `2010/11`. On the command line it's the month.

## Holdings, subscriptions, sent claims and citations

All are CSV files with a header, and other columns are ignored.

- **Holdings** need `title` and `issues`. A title may have many rows, and a cell may list several of
  `12(3)`, `12(7/8)`, `12(1-6)`, `12(1)-14(6)`, `12` and `12-14`. A range or a whole volume stands
  for the expected issues in it. What `coverage --csv` prints is itself a holdings file. An entry is
  refused if it names a volume that begins after next year, or a higher one, as `12-140` would.
- **Subscriptions** need `title`, `from`, `to`, `supplier` and `window`. One runs from the first day of
  `from` to the last of `to`, which are cover dates as in the patterns, and `window` is a number of
  days. In those three a blank sets no limit, and the supplier may be blank too. A title may have many
  rows in any order, but no two may share a day. An issue belongs to the earliest subscription that
  it shares a day with.
- **Sent claims** need `title`, `issues`, as in the holdings, and `sent`, which is one day. A claim
  counts for each expected issue of which it names any number, if it was sent on or after the first
  day of that issue's cover date. An issue's claims on one day count once, and those after today
  don't count. The file may be empty, and rows that repeat its header or have a blank `sent` are
  skipped. To append to it, it has to be empty or have all eight columns of `claims --csv`, in their
  order. Since the patterns may change after a claim is sent, a range here needn't start or end at an
  expected issue. It names each one that has a number between its written ends, those included, and
  counts for nothing if there's none. It's still refused if it runs backwards, or names a volume that
  begins after next year.
- **Citations** need `id`, `title`, `volume`, `issue` and `date`, and `issue` may be blank. One fits
  if an expected issue has its numbers and shares a day with its date. Each of the others gets up to
  three corrections, likeliest first. A date with two readings, such as `Winter 2021` or `2010-11`,
  may fit by either, so a wrong citation can pass when it has one. A row with too many or too few
  cells is reported as an `unreadable row`, with the line that it starts on for its id, as in `line 3`.

## What's proved

The proofs start once the files have been read, and stop before a report is laid out. They're about
the answers that are given, and don't rule out a crash. They all take the patterns as they are now,
so a range that was saved before the patterns changed may stand for other issues, and holdings that
have it may be refused.

**The run.** src/schedule.stet says what a title's patterns mean, and prediction is proved to agree.

- Every issue that a pattern calls for is in the run, with its numbers and days, unless it's wholly
  suspended or starts after `ceased`. The run has no other issue, and two are only merged where a
  `combined` line says so.
- A change of pattern never drops an old issue that comes before the new pattern's first in both date
  and numbers. If several later patterns have started by then, it has to come before each one's first.
  Finding a first issue's day from its `from` line is only tested.
- How far ahead a command predicts doesn't change the issues, or whether the patterns conflict. It
  only leaves off whole volumes, which come after both the year and the volume that it needs.
- Numbers and dates only go forward. A change of pattern is a conflict just if its first issue
  doesn't come after the last one published.

**Holdings and coverage.**

- A range stands for just the expected issues between its written ends. It's refused if an end isn't
  expected.
- A combined issue satisfies each number that it covers. Listing an expected one several times, or
  by its separate numbers, gives one item. No listed issue is lost, and none is made up.
- Nothing that's held is of a volume that begins after next year, or of a higher one. This sets no
  limit on a title that has no such volume, such as one that has ceased or is still suspended.
- Expanding the coverage ranges gives exactly the issues held. The text that's printed for each range
  reads back as just its issues, and listing those again gives the same holdings.

**Gaps.**

- No issue is reported before it's due, if its cover date touches a suspension, or if it ends before
  `--since`. Every other number in the run is reported just if no held issue covers it.
- Each issue is reported once and in order, with just the numbers that it lacks, its due date, and
  the status that's described above.

**Runs of gaps.** `--ranges` first groups a title's neighbouring gaps that have the same status, or in
`claims` the same supplier, count and action. The grouping is only tested. Within a group:

- Each gap is in just one range, and the ranges are in order.
- Between its ends, a range has no other expected issue, no number that's held and no suspended day.
- Two ranges are only kept apart if a suspension, or an expected or held issue, lies between them.

**Subscriptions and claims.**

- A subscription is refused as an overlap just if it shares a day with another of the same title.
- Of a title's gaps, just those that share a day with a subscription get an action, each once. They
  take their supplier and window from the earliest. So nothing is claimed that's held, suspended, not
  yet due or not subscribed to.
- A claimed range names just the expected issues that have a number between its written ends, whether
  or not those ends are expected. Telling a range from a lone issue or volume is only tested, and so
  is refusing one for a volume that's too far ahead or a number that's too long.
- An issue counts as claimed on just the days, from the first of its cover date up to today, on which
  a claim named any of its numbers.
- Given the days that are found for it, each gap gets the first action that applies. None is claimed
  if it has three such days, or one under 30 days ago. Finding a gap's days among those of all the
  titles is only tested.

**Citations.**

- A citation fits just if one expected issue has both its numbers and its date.
- Every correction is an expected issue that starts by next year, and is one of these:
  - the issue with the cited numbers
  - an issue with the cited date, if just the volume or just the issue is wrong, or they're swapped
  - the only issue with the cited date, or with one reading of it.
- All such issues are offered, up to three, and none twice. A citation that gives no issue is offered
  whole volumes: the one that it cites, and those that have its date.

## What's only tested

- Reading the patterns, dates and CSV, and any range that isn't written as coverage prints it.
- That what's said of a citation doesn't depend on the other rows, and that a row with the wrong number
  of cells is reported.
- That each command predicts far enough ahead, and passes every row of a file to the proved code.
- That holdings of lower volumes aren't refused as too far ahead, even when coverage is read back.
- Choosing the issues for `run`, `date` and `number`, wording cover dates, and printing the reports.
- That `gaps --subscriptions` and `claims` print the right rows, and the order and names of suppliers.
- That an appended report is read back as its claims, so that over many days no issue is claimed again
  in under 30 days, or a fourth time.
- The cells that are printed for a run of gaps, and that `--ranges` leaves the exit code as it was.
- That the coverage ranges are as few as can be, when every issue held was expected.
- The problem and the change that are named for a citation, and the ranking of its corrections. That's
  a rule of thumb, which also decides which three are offered if there are more.

Besides the examples, every command is compared with generated publishing histories. Those have
weeklies, days of the month, seasons, annuals, several volumes a year, changes of pattern, one-off
combined issues, suspensions and titles that have ceased, and their gaps are checked with and without
`--since`. So are holdings that weren't predicted, subscriptions, claims, `--ranges`, and citations of
whole volumes.

With 5,000 titles of 70 years each, `coverage` and `gaps` take about a second, and so do 200,000
citations. With a subscription for each year and 100,000 claims sent, `claims` takes three. A report
is held in memory, so listing all 4.5 million of those issues takes 1.5 GB, and reporting them all as
gaps takes 2.3 GB. Claiming them all as CSV takes 1.7 GB.
