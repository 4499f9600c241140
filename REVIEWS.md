# Reviews

## 2027-01-08, of 4ec529c

I read all of the code and ran the built program. About 450 generated titles went through
`coverage` and back, `citations`, `number`, and seven days of appending claims with and without
`--ranges`. They had odd names, changes of pattern, suspensions and unpredicted combined issues. Some
3,600 garbled patterns files gave no panic. I also tried the years 0 and 9999, byte-order marks, CR
line endings, text that isn't UTF-8, a sent file with no last newline, a link, a pipe, a full disk,
and changing the patterns after claims had been sent. I found one bug.

### Bug: a row that `claims --ranges` wrote stops `claims`, once a suspension is recorded

Staff claim a run of issues, the supplier answers that the title is suspended, and they record that:

    : > sent.csv
    ./gapfinder claims examples/patterns.txt examples/holdings.csv examples/subscriptions.csv \
      --sent sent.csv --ranges --today 2022-11-15 --csv >> sent.csv
    sed '/volume Oct Jan Apr Jul/a suspended since Jul 2022' examples/patterns.txt > patterns.txt
    ./gapfinder claims patterns.txt examples/holdings.csv examples/subscriptions.csv \
      --sent sent.csv --ranges --today 2022-12-20

- **Right answer:** one row, a second claim for `15(3)`, and exit code 1. That's what the same steps
  give without `--ranges`. The option only changes how gaps are printed, README.md says that its CSV
  can be appended, and the sent file is a true record that nobody has edited.
- **What it did:** no report, exit code 2, and
  `sent.csv:2: 15(4) isn't an expected issue, so a range can't end at it`. No other title's claims
  are listed either, except by `--title`, on any day until someone rewrites the old row by hand.

The ticket's weekly, claimed as `12(10-31)`, fails in the same way after `suspended since Jun 2022`,
`ceased May 2022`, or a change to monthly with `from Jun 2022 as 12(22)`. NOTES.md does say that a
range's ends have to be expected issues. But these were when the program wrote them, and it lets a
lone claim for such an issue pass.

### For the owner to decide

Each of these follows README.md or NOTES.md, but could hurt. The likeliest harm is first. M is
`from Jan 2022 as 1(1)` with `volume Jan-Dec`.

1. **Old claims count against a new issue that reuses their number.** M's `1(4)` is claimed in May,
   June and July 2022. Staff then add `suspended Apr 2022 to Mar 2023` and `from Apr 2023 as 1(4)`.
   April 2023's issue doesn't come, and on 2023-05-05 `claims` says `Nothing to claim.` It has given
   up on an issue that was never claimed. Should a claim count if it was sent before the cover date?
2. **Shortening a suspension makes saved coverage hold issues that never came.** With M suspended
   from April to June, `1(1-3), 1(7-9)` is printed as `1(1-9)`. If that's kept as the holdings, and
   the suspension is corrected to April alone, `gaps` reports nothing. The first holdings give `1(5)`
   and `1(6)`. A run of gaps crosses a suspension too, which is the open question in NOTES.md.
3. **An issue that's partly suspended is never reported.** An annual with `suspended Apr 2020` still
   has its 2020 issue in `run`. If that never comes, `gaps` says nothing, even years later.
4. **Some holdings hide gaps with no warning from `gaps`.** For M, `1(3/40)`, a slip for `1(3/4)`,
   hides the rest of the year, and only `coverage` marks it "not expected". Listing volume `1` in
   March holds all twelve issues.
5. **Appending runs with earlier and earlier `--today` claims too often.** Runs for 20, 10, 5 and 1 May
   claimed `1(4)` four times. README.md warns of it, but the command doesn't.
6. **A date with two readings passes by either.** M's `1(1)` and `1(12)` both fit `Winter 2022`.
7. **A citation is slow if its volume is unknown and its year is far off,** as with volume 0 in 9999.
   It costs about 11 ms a title, so one for each of 5,000 titles took 56 s, in place of under 1 s.

## 2027-01-08, of f604faa

The code is as it was for the review above, whose bug is still open. I read all of it, and tried what
that review didn't. For 79 generated titles, every issue up to 2040 was cited as `run` prints it, a
sample went through `date`, `number` and `run --since --until`, and 1,975 citations were checked both
alone and in one file. I also tried academic years, other spellings of dates and titles, time zones,
repeated options, control characters, and a daily and a weekly of 177 years. The sent file was cut
short at each byte, given mixed line endings, and appended to by two runs at once. There was no panic.
I found two small bugs, both in citations.

### Bug 1: a citation gets a false correction, which goes away if another row is added

Here 2029 is a slip for 2019:

    printf 'title Q\nfrom Spring 2000 as 1(1)\nvolume Spring Summer Fall Winter\n' > q.txt
    printf 'id,title,volume,issue,date\nc1,Q,20,2,2029\n' > q.csv
    ./gapfinder citations q.txt q.csv --today 2027-01-08

- **Right answer:** one correction, `20(2)` of Summer 2019. NOTES.md says that both numbers are changed
  only if the cited date picks out one issue, and `number q.txt Q 2029` lists five.
- **What it did:** it also offered `29(4)`, of Winter 2028/2029, as a change of `volume and issue`.
  Add the row `c2,Q,200,2,2029`, and c1 no longer gets that offer.

Twelve of the generated citations did this. Each was dated the year after next, in a title whose
volumes end with an issue that crosses New Year. In five of them it was the only correction offered.

### Bug 2: a right citation of a combined winter and spring issue is flagged

    printf 'title W\nfrom Winter 2019/20 as 1(1)\nvolume Winter+Spring Summer+Fall\n' > w.txt
    printf 'id,title,volume,issue,date\nc1,W,2,1/2,Winter 2021/Spring 2021\n' > w.csv
    ./gapfinder citations w.txt w.csv --today 2027-01-08

- **Right answer:** `Every citation fits.` NOTES.md says that a citation or a conversion takes either
  meaning of `Winter 2021`, unless it comes after another date. `Winter 2021` and `Winter/Spring 2021`
  both fit this issue, and `Summer 2021/Fall 2021` fits the next.
- **What it did:** `unreadable date`, and exit code 1. `number w.txt W "Winter 2021/Spring 2021"` exits
  with 2, in place of giving `2(1/2)`.

### For the owner to decide

None of these breaks a written rule, but each could hurt. The first three give no warning.

1. **An academic year is read as two whole calendar years.** Take an annual that's
   `from Jul 2015 as 1(1)` with `volume Jul/Jun`, whose issue for 2018/19 is `4(1)`. Should such a date
   mean the title's own publishing year?
   - `ceased 2021/22` still expects Jul 2022/Jun 2023, and `gaps` calls that issue missing.
   - `suspended 2018/19` also stops `3(1)` and `5(1)` from ever being reported.
   - `3(1)` and `5(1)` both pass when they're cited as `2018/19`. `6(1)` is flagged, but `4(1)` isn't
     among its three corrections.
2. **If an option is given twice, only the last counts.** With `--sent 2022.csv --sent 2023.csv` the
   first file is ignored, so an issue that it has as claimed yesterday is claimed again. With two
   `--title`s, the first title's gaps are left out. Should a repeat be refused?
3. **A change of pattern can invent issues.** A monthly, `from Jan 2020 as 1(1)`, ends in December 2021
   and turns quarterly. With `from Mar 2022 as 4(1)`, it still expects `3(1)` and `3(2)` in January and
   February. The likelier `from Mar 2022 as 3(1)` is refused, and the message doesn't say what to write.
4. **Some right citations are flagged for their spelling.** `2020 Dec-2021 Jan`, `2020-2021 Winter`,
   `Dec 24-31, 2020` and `12/2020` are unreadable dates. A title is unknown if it has a no-break or
   doubled space inside it, or Turkish capitals, as `IŞIK` has for `Işık`.
5. **Very many suspensions make a title slow.** For a daily since 1850 with 2,000 single days suspended,
   `date` took 21 s when given the year 2019 for a volume, and 80 s for volume 999999. Without those
   lines, the latter took under a second.
