# gapfinder

gapfinder is a command for staff who keep track of journals. You tell it how each title is published
and which issues you hold. It predicts the volumes, issues and cover dates, and lists the issues that
are missing. It also finds citations whose numbers and dates disagree, and says what to claim from
each supplier.

Build it with `stet build -o gapfinder`. The examples below then run as shown from the project's top
folder. Some pass `--today` so that their answers don't change, and you can leave that out in real use.

## Finding the gaps

You need two files. The first gives each title's publishing [patterns](#patterns):

```console
$ cat examples/patterns.txt
# Volumes start in October. It was monthly with a combined summer issue, and is now quarterly.
title Coastal Studies
  lag 30 days
  from Oct 2018 as 12(1)
    volume Oct-Jun Jul+Aug Sep
    suspended Apr 2020 to Jun 2020
  from Oct 2021 as 15(1)
    volume Oct Jan Apr Jul

# Its numbering stood still during the war, and then took up where it had left off.
title Alpine Botany Review
  from Spring 1938 as 1(1)
    volume Spring Summer Fall Winter
    suspended Spring 1940 to Winter 1945/46
  from Spring 1946 as 3(1)
    ceased Winter 1947/48
```

So Coastal Studies began volume 12 in October 2018. It had an issue each month from October to June,
one combined issue for July and August, and one for September. Each is due 30 days after its cover
date ends.

The second file lists your [holdings](#the-csv-files). There, `12` is a whole volume, `13(1-3)` is the
first three issues of volume 13, and `14(3/4)` is one combined issue:

```console
$ cat examples/holdings.csv
title,issues
Coastal Studies,"12, 13(1-3), 13(5-6)"
Coastal Studies,13(10/11)-14(2)
Coastal Studies,14(3/4)
Coastal Studies,14(5-9)
Coastal Studies,14(12)-15(2)
Alpine Botany Review,1-3
Alpine Botany Review,4(1-3)
```

`gaps` compares the two, and lists each issue that was due before today and isn't held:

```console
$ ./gapfinder gaps examples/patterns.txt examples/holdings.csv --today 2022-08-15
title                 issue      date              due         status
Coastal Studies       13(4)      Jan 2020          2020-03-01  missing
Coastal Studies       14(10/11)  Jul/Aug 2021      2021-09-30  missing
Coastal Studies       15(3)      Apr 2022          2022-05-30  overdue
Alpine Botany Review  4(4)       Winter 1947/1948  1948-02-29  missing
```

A late issue is *missing* if a later one is held or the title has ceased, and otherwise it's *overdue*.
To leave out the early years, pass `--since 2021`, and to see one title, pass `--title NAME`.

## Checking citations

Put the citations in a CSV file, and `citations` checks them against the same patterns:

```console
$ cat examples/citations.csv
id,title,volume,issue,date
c1,Coastal Studies,12,11,August 2019
c2,Coastal Studies,13,2,Nov 2020
c3,Coastal Studies,2,15,Jan 2022
c4,Coastal Studies,13,8,May 2020
c5,Alpine Botany Review,9,1,Spring 1946
```

```console
$ ./gapfinder citations examples/patterns.txt examples/citations.csv --today 2022-08-15
id  title                 cited  cited date   problem                    likely  likely date  change
c2  Coastal Studies       13(2)  Nov 2020     numbers and date disagree  13(2)   Nov 2019     date
c2  Coastal Studies       13(2)  Nov 2020     numbers and date disagree  14(2)   Nov 2020     volume
c3  Coastal Studies       2(15)  Jan 2022     no such issue              15(2)   Jan 2022     volume and issue swapped
c4  Coastal Studies       13(8)  May 2020     title was suspended
c5  Alpine Botany Review  9(1)   Spring 1946  no such issue              3(1)    Spring 1946  volume
```

The first citation fits, so it isn't listed. Each of the others gets a row for each of up to three
corrections, likeliest first, or a single row if there's none to offer.

## Converting numbers and dates

`date` finds the cover date of a volume or an issue, and `number` goes the other way. `run` lists all
the expected issues.

```console
$ ./gapfinder date examples/patterns.txt "Coastal Studies" 12 11
title            issue      date
Coastal Studies  12(10/11)  Jul/Aug 2019
$ ./gapfinder number examples/patterns.txt "Coastal Studies" "August 2019"
title            issue      date
Coastal Studies  12(10/11)  Jul/Aug 2019
$ ./gapfinder run examples/patterns.txt --title "Coastal Studies" --since 2020-03 --until 2020-10
title            issue      date
Coastal Studies  13(6)      Mar 2020
Coastal Studies  13(10/11)  Jul/Aug 2020
Coastal Studies  13(12)     Sep 2020
Coastal Studies  14(1)      Oct 2020
```

## Printing your coverage

`coverage` writes what you hold as compact ranges, and `expand` lists it an issue at a time:

```console
$ ./gapfinder coverage examples/patterns.txt examples/holdings.csv
title                 issues        items  dates
Coastal Studies       12(1)-13(3)   14     Oct 2018 to Dec 2019
Coastal Studies       13(5)-14(2)   6      Feb 2020 to Nov 2020
Coastal Studies       14(3/4)       1      Dec 2020 to Jan 2021
Coastal Studies       14(5-9)       5      Feb 2021 to Jun 2021
Coastal Studies       14(12)-15(2)  3      Sep 2021 to Jan 2022
Alpine Botany Review  1(1)-4(3)     15     Spring 1938 to Fall 1947
$ ./gapfinder expand examples/patterns.txt examples/holdings.csv | tail -n 2
Alpine Botany Review  4(2)       Summer 1947
Alpine Botany Review  4(3)       Fall 1947
```

## A run of gaps on one row

If nothing more has come a year after the first report, `--ranges` keeps the list short:

```console
$ ./gapfinder gaps examples/patterns.txt examples/holdings.csv --ranges --today 2023-08-15
title                 issue        date                  due         status
Coastal Studies       13(4)        Jan 2020              2020-03-01  missing
Coastal Studies       14(10/11)    Jul/Aug 2021          2021-09-30  missing
Coastal Studies       15(3)-16(3)  Apr 2022 to Apr 2023  2022-05-30  overdue
Alpine Botany Review  4(4)         Winter 1947/1948      1948-02-29  missing
```

The numbers and dates are written as `coverage` writes them, and `due` is that of the row's first gap.

Gaps share a row only if all of their other cells are the same. A held issue ends a run, even if it
wasn't predicted. So does any expected issue that isn't listed, such as one that you didn't subscribe
to. So does any suspension between two gaps, even if it skips no number. The end of a volume doesn't
end a run, and nor does a change of pattern or a renewal. A change of supplier ends one only in `claims`.

## Claiming from suppliers each day

To claim issues, you need a third file, which says who supplied each title and when. Its `window` is
the number of days after an issue is due in which it may first be claimed.

```console
$ cat examples/subscriptions.csv
title,from,to,supplier,window
Coastal Studies,2019,2020,Harbour Agency,180
Coastal Studies,2021,,Tidewater Press,365
```

Start once with an empty file for the claims that you send:

```console
$ touch sent.csv
```

Then each day, bring the holdings up to date and see what to claim:

```console
$ ./gapfinder claims examples/patterns.txt examples/holdings.csv examples/subscriptions.csv \
    --sent sent.csv --today 2022-08-15
supplier         title            issues     date          due         claims  action  sent
Tidewater Press  Coastal Studies  14(10/11)  Jul/Aug 2021  2021-09-30  0       claim   2022-08-15
Tidewater Press  Coastal Studies  15(3)      Apr 2022      2022-05-30  0       claim   2022-08-15
```

Send those claims, and record them by appending the same report as CSV:

```console
$ ./gapfinder claims examples/patterns.txt examples/holdings.csv examples/subscriptions.csv \
    --sent sent.csv --today 2022-08-15 --csv >> sent.csv
```

Don't append the output of a run with an earlier `--today` than a claim that's already in the file.
A claim that's dated after today holds nothing back, so the same issue could be claimed too often.

The next day it says `Nothing to claim.`, and `--all` shows why:

```console
$ ./gapfinder claims examples/patterns.txt examples/holdings.csv examples/subscriptions.csv \
    --sent sent.csv --today 2022-08-16 --all
supplier         title            issues     date          due         claims  action    sent
Harbour Agency   Coastal Studies  13(4)      Jan 2020      2020-03-01  0       too late
Tidewater Press  Coastal Studies  14(10/11)  Jul/Aug 2021  2021-09-30  1       wait
Tidewater Press  Coastal Studies  15(3)      Apr 2022      2022-05-30  1       wait
```

The `claims` column counts the claims already made, and each gap gets the first action that applies:

| Action | When |
|-|-|
| `wait` | Its latest claim was under 30 days ago. |
| `give up` | It has three claims or more. |
| `too late` | It has none, and today is more than its subscription's `window` days after it was due. |
| `claim` | Otherwise. Only these rows have a `sent` date, and only they make the exit code 1. |

Rows go by supplier, in the order that the subscriptions first name them, and then in the order of
`gaps`. The command also takes `--title`, `--since` and `--ranges`. With `--ranges`, its CSV can still
be appended to the sent file.

`claims` looks only at the gaps that belong to a subscription, and `gaps` can keep to those too:

```console
$ ./gapfinder gaps examples/patterns.txt examples/holdings.csv \
    --subscriptions examples/subscriptions.csv --today 2022-08-16
title            issue      date          due         status
Coastal Studies  13(4)      Jan 2020      2020-03-01  missing
Coastal Studies  14(10/11)  Jul/Aug 2021  2021-09-30  missing
Coastal Studies  15(3)      Apr 2022      2022-05-30  overdue
$ echo $?
1
```

## Options and exit codes

Every command takes `--csv`, `--today` and `--help`.

| Exit code | Meaning |
|-|-|
| 0 | Nothing needs attention. |
| 1 | There are gaps, issues to claim or bad citations, or a conversion found nothing. |
| 2 | The input can't be used. |
| 3 | The output couldn't be written. For a closed pipe, the code is 141. |

## Patterns

The patterns file is made of these lines. Indentation is optional, and a line that starts with `#` is
a comment.

| Line | Meaning |
|-|-|
| `title NAME` | Starts a title. |
| `lag 30 days` | Issues are due this long after their cover dates end. It's 0 by default. |
| `season Winter Jan/Mar` | Changes a season's months. By default Spring is Mar/May, and so on to Winter, which is Dec/Feb. |
| `from Oct 2018 as 12(1)` | Starts a pattern at this issue, and ends the last one. Patterns go oldest first, after any `lag` and `season`. One with no `volume` line keeps the last one's issues, and only renumbers. |
| `volume ISSUES` | A volume's issues, in order. For several volumes a year, write a line for each. |
| `continuous` | This pattern's issue numbers don't go back to 1 with each volume. |
| `combined 14(3/4)` | These issues were combined just once. |
| `suspended DATE to DATE` | Nothing is expected in this time. You can also write `suspended DATE` or, until the title comes back, `suspended since DATE`. |
| `ceased DATE` | No issue starts after this date. |

A `volume` line lists its issues in these words:

| Issues | Meaning |
|-|-|
| `Mar`, `Spring`, `Year` | One issue. |
| `Oct-Jun` | One issue in each of these months. |
| `Jul/Aug` | One issue with one number. |
| `Jul+Aug`, `Summer*3` | One combined issue, with two numbers or with three. |
| `Jan-Jun on Thursday`, `Jan-Dec on 1 15` | At the end of a line, `on` gives each plain month an issue on each of those days. |

At a change of pattern, the old one keeps each issue that starts within the `from` date, if all of its
days and numbers come before the new first issue's. So `from Fall 2021`, for an October issue, keeps
September's. Its other issues from that date on are dropped.

Dates may be written as `2020`, `2020-07`, `2020-07-15`, `Jul 2020`, `15 July 2020`, `Jul/Aug 2020`,
`2020 Jul-Aug` or `Winter 2020/21`. One like `2010-11`, whose last two digits are both a month and the
next year, is refused here, so write `Nov 2010` or `2010/11`. On the command line it's the month.

## The CSV files

Each has a header that names its columns, and any other columns are ignored.

- **Holdings** need `title` and `issues`. A title may have many rows, and a cell may list several of
  `12(3)`, `12(7/8)`, `12(1-6)`, `12(1)-14(6)`, `12` and `12-14`. A range or a whole volume stands
  for the expected issues in it. What `coverage --csv` prints is itself a holdings file. An entry is
  refused if it names a volume that begins after next year, or a higher one, as `12-140` would. A range
  is refused if an end isn't expected, unless it has the same issue at both ends. That's taken as a
  lone issue, which needn't be expected, so `1(13-13)` means `1(13)`.
- **Subscriptions** need `title`, `from`, `to`, `supplier` and `window`. One runs from the first day of
  `from` to the last of `to`, which are cover dates as in the patterns, and `window` is a number of
  days. In those three a blank sets no limit, and the supplier may be blank too. A title may have many
  rows in any order, but no two may share a day. An issue belongs to the earliest subscription that
  it shares a day with.
- **Sent claims** need `title`, `issues`, as in the holdings, and `sent`, which is one day. A claim
  counts for each expected issue of which it names any number, if it was sent on or after the first
  day of that issue's cover date. An issue's claims on one day count once, and those after today
  don't count. The file may be empty, and rows that repeat its header or have a blank `sent` are
  skipped. To append to it, it has to be empty or have all eight columns of `claims --csv`, in their
  order. Since the patterns may change after a claim is sent, a range here needn't start or end at an
  expected issue. It names each one that has a number between its written ends, those included, and
  counts for nothing if there's none. It's still refused if it runs backwards, or names a volume that
  begins after next year.
- **Citations** need `id`, `title`, `volume`, `issue` and `date`, and `issue` may be blank. One fits
  if an expected issue has its numbers and shares a day with its date. A date with two readings, such
  as `Winter 2021` or `2010-11`, may fit by either, so a wrong citation can pass when it has one. A row
  with too many or too few cells is reported as an `unreadable row`, with the line that it starts on
  for its id, as in `line 3`.

## Limits

- A pattern repeats each year, so it can't describe a fortnightly, or a volume longer than a year.
- `2018/19` is two whole calendar years. For a July-to-June title, write `Jul 2018/Jun 2019`.
- An old pattern runs up to the next `from` date. If a monthly ends with volume 2 in December 2021, and
  a quarterly follows in March, write `from 2022 as 3(1)`. With `from Mar 2022`, the monthly would go
  on through February.
- An issue that's partly suspended is still expected, but is never reported as missing or overdue.
- The holdings refuse supplements, and open ranges such as `1-`.
- `coverage` writes its ranges across a suspension. If you save them as your holdings, and later
  shorten the suspension, they take in issues that never came.
- If an option is given twice, only the last counts, so keep all your claims in one sent file.
- A row in the sent file is refused if a later pattern makes its volume begin after next year, even if
  `claims` wrote that row.

## What's proved

The proofs start once the files have been read, and stop before a report is laid out. They're about
the answers that are given, and don't rule out a crash. They all take the patterns as they are now,
so a range that was saved before the patterns changed may stand for other issues, and holdings that
have it may be refused.

**The run.** src/schedule.stet says what a title's patterns mean, and prediction is proved to agree.

- Every issue that a pattern calls for is in the run, with its numbers and days, unless it's wholly
  suspended or starts after `ceased`. The run has no other issue, and two are only merged where a
  `combined` line says so.
- A change of pattern never drops an old issue that comes before the new pattern's first in both date
  and numbers. If several later patterns have started by then, it has to come before each one's first.
  Finding a first issue's day from its `from` line is only tested.
- How far ahead a command predicts doesn't change the issues, or whether the patterns conflict. It
  only leaves off whole volumes, which come after both the year and the volume that it needs.
- Numbers and dates only go forward. A change of pattern is a conflict just if its first issue
  doesn't come after the last one published.

**Holdings and coverage.**

- A range stands for just the expected issues between its written ends. It's refused if an end isn't
  expected. The exception is a range with the same issue at both ends, such as `1(13-13)`, which is
  taken as that lone issue.
- A combined issue satisfies each number that it covers. Listing an expected one several times, or
  by its separate numbers, gives one item. No listed issue is lost, and none is made up.
- Nothing that's held is of a volume that begins after next year, or of a higher one. This sets no
  limit on a title that has no such volume, such as one that has ceased or is still suspended.
- Expanding the coverage ranges gives exactly the issues held. The text that's printed for each range
  reads back as just its issues, and listing those again gives the same holdings.

**Gaps.**

- No issue is reported before it's due, if its cover date touches a suspension, or if it ends before
  `--since`. Every other number in the run is reported just if no held issue covers it.
- Each issue is reported once and in order, with just the numbers that it lacks, its due date, and
  the status that's described above.

**Runs of gaps.** `--ranges` first groups a title's neighbouring gaps that have the same status, or in
`claims` the same supplier, count and action. The grouping is only tested. Within a group:

- Each gap is in just one range, and the ranges are in order.
- Between its ends, a range has no other expected issue, no number that's held and no suspended day.
- Two ranges are only kept apart if a suspension, or an expected or held issue, lies between them.

**Subscriptions and claims.**

- A subscription is refused as an overlap just if it shares a day with another of the same title.
- Of a title's gaps, just those that share a day with a subscription get an action, each once. They
  take their supplier and window from the earliest. So nothing is claimed that's held, suspended, not
  yet due or not subscribed to.
- A claimed range names just the expected issues that have a number between its written ends, whether
  or not those ends are expected. Telling a range from a lone issue or volume is only tested, and so
  is refusing one for a volume that's too far ahead or a number that's too long.
- An issue counts as claimed on just the days, from the first of its cover date up to today, on which
  a claim named any of its numbers.
- Given the days that are found for it, each gap gets the first action that applies. None is claimed
  if it has three such days, or one under 30 days ago. Finding a gap's days among those of all the
  titles is only tested.

**Citations.**

- A citation fits just if one expected issue has both its numbers and its date.
- Every correction is an expected issue that starts by next year, and is one of these:
  - the issue with the cited numbers
  - an issue with the cited date, if just the volume or just the issue is wrong, or they're swapped
  - the only issue with the cited date, or with one reading of it.
- All such issues are offered, up to three, and none twice. A citation that gives no issue is offered
  whole volumes: the one that it cites, and those that have its date.

## What's only tested

Tests check these, and no proof does:

- Reading the patterns, dates and CSV, and any range that isn't written as coverage prints it.
- That what's said of a citation doesn't depend on the other rows, and that a row with the wrong number
  of cells is reported.
- That each command predicts far enough ahead, and passes every row of a file to the proved code.
- That holdings of lower volumes aren't refused as too far ahead, even when coverage is read back.
- Choosing the issues for `run`, `date` and `number`, wording cover dates, and printing the reports.
- That `gaps --subscriptions` and `claims` print the right rows, and the order and names of suppliers.
- That an appended report is read back as its claims, so that over many days no issue is claimed again
  in under 30 days, or a fourth time.
- The cells that are printed for a run of gaps, and that `--ranges` leaves the exit code as it was.
- That the coverage ranges are as few as can be, when every issue held was expected.
- The problem and the change that are named for a citation, and the ranking of its corrections. That's
  a rule of thumb, which also decides which three are offered if there are more.

Besides the examples, every command is compared with generated publishing histories. Those have
weeklies, days of the month, seasons, annuals, several volumes a year, changes of pattern, one-off
combined issues, suspensions and titles that have ceased, and their gaps are checked with and without
`--since`. So are holdings that weren't predicted, subscriptions, claims, `--ranges`, and citations of
whole volumes.

## Speed and memory

With 5,000 titles of 70 years each, `coverage` and `gaps` take about a second, and so do 200,000
citations. With a subscription for each year and 100,000 claims sent, `claims` takes three. A report
is held in memory, so listing all 4.5 million of those issues takes 1.5 GB, and reporting them all as
gaps takes 2.3 GB. Claiming them all as CSV takes 1.7 GB.
