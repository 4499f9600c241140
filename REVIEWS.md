# Reviews

## 2027-01-08, of 4ec529c

I read all of the code and ran the built program. About 450 generated titles went through
`coverage` and back, `citations`, `number`, and seven days of appending claims with and without
`--ranges`. They had odd names, changes of pattern, suspensions and unpredicted combined issues. Some
3,600 garbled patterns files gave no panic. I also tried the years 0 and 9999, byte-order marks, CR
line endings, text that isn't UTF-8, a sent file with no last newline, a link, a pipe, a full disk,
and changing the patterns after claims had been sent. I found one bug.

### Bug: a row that `claims --ranges` wrote stops `claims`, once a suspension is recorded

Staff claim a run of issues, the supplier answers that the title is suspended, and they record that:

    : > sent.csv
    ./gapfinder claims examples/patterns.txt examples/holdings.csv examples/subscriptions.csv \
      --sent sent.csv --ranges --today 2022-11-15 --csv >> sent.csv
    sed '/volume Oct Jan Apr Jul/a suspended since Jul 2022' examples/patterns.txt > patterns.txt
    ./gapfinder claims patterns.txt examples/holdings.csv examples/subscriptions.csv \
      --sent sent.csv --ranges --today 2022-12-20

- **Right answer:** one row, a second claim for `15(3)`, and exit code 1. That's what the same steps
  give without `--ranges`. The option only changes how gaps are printed, README.md says that its CSV
  can be appended, and the sent file is a true record that nobody has edited.
- **What it did:** no report, exit code 2, and
  `sent.csv:2: 15(4) isn't an expected issue, so a range can't end at it`. No other title's claims
  are listed either, except by `--title`, on any day until someone rewrites the old row by hand.

The ticket's weekly, claimed as `12(10-31)`, fails in the same way after `suspended since Jun 2022`,
`ceased May 2022`, or a change to monthly with `from Jun 2022 as 12(22)`. NOTES.md does say that a
range's ends have to be expected issues. But these were when the program wrote them, and it lets a
lone claim for such an issue pass.

### For the owner to decide

Each of these follows README.md or NOTES.md, but could hurt. The likeliest harm is first. M is
`from Jan 2022 as 1(1)` with `volume Jan-Dec`.

1. **Old claims count against a new issue that reuses their number.** M's `1(4)` is claimed in May,
   June and July 2022. Staff then add `suspended Apr 2022 to Mar 2023` and `from Apr 2023 as 1(4)`.
   April 2023's issue doesn't come, and on 2023-05-05 `claims` says `Nothing to claim.` It has given
   up on an issue that was never claimed. Should a claim count if it was sent before the cover date?
2. **Shortening a suspension makes saved coverage hold issues that never came.** With M suspended
   from April to June, `1(1-3), 1(7-9)` is printed as `1(1-9)`. If that's kept as the holdings, and
   the suspension is corrected to April alone, `gaps` reports nothing. The first holdings give `1(5)`
   and `1(6)`. A run of gaps crosses a suspension too, which is the open question in NOTES.md.
3. **An issue that's partly suspended is never reported.** An annual with `suspended Apr 2020` still
   has its 2020 issue in `run`. If that never comes, `gaps` says nothing, even years later.
4. **Some holdings hide gaps with no warning from `gaps`.** For M, `1(3/40)`, a slip for `1(3/4)`,
   hides the rest of the year, and only `coverage` marks it "not expected". Listing volume `1` in
   March holds all twelve issues.
5. **Appending runs with earlier and earlier `--today` claims too often.** Runs for 20, 10, 5 and 1 May
   claimed `1(4)` four times. README.md warns of it, but the command doesn't.
6. **A date with two readings passes by either.** M's `1(1)` and `1(12)` both fit `Winter 2022`.
7. **A citation is slow if its volume is unknown and its year is far off,** as with volume 0 in 9999.
   It costs about 11 ms a title, so one for each of 5,000 titles took 56 s, in place of under 1 s.
