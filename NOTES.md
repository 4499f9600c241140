# Notes

## Open questions about the spec
- **Does "during a declared suspension" mean the issue's date or the day of the report?** We take
  the issue's. One whose cover date shares even a day with a suspension is never reported. Gaps from
  before a suspension are still reported while it lasts.
- **When is an issue due?** On the last day of its cover date, plus the title's `lag`, which is 0
  unless staff give one. It's reported from the next day.
- **How does overdue differ from missing?** A late issue is missing if a later issue is held or the
  title has ceased, and is otherwise overdue.
- **If the pattern combines 7/8 and staff list only 7, what do they hold?** We take it as the whole
  of 7/8, since the pattern says that no separate 7 exists.
- **Does numbering pause during a suspension?** We let it follow the calendar, so the suspended
  numbers are skipped. If a journal took up where it left off, staff say so with a new pattern.

## Rules that must always hold
1. A combined issue satisfies each number that it covers, and counts as one item.
2. No issue is called missing or overdue during a declared suspension, or before it's due.
3. Every other expected issue that we don't hold is reported, and none that we hold is.
4. Expanding the coverage ranges gives exactly the issues held.
5. A title's numbers and cover dates only go forward, so no number or day belongs to two issues.
6. A citation that agrees with the pattern is never flagged, and one that doesn't always is.
7. A suggested correction is always an issue of the expected run.
