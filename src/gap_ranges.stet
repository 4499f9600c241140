// Runs of gaps, each of which is printed on one row, as in 12(10-31).
import ./coverage { Ends }
import ./gaps { Gap }
import ./holdings { Holdings }
import ./run { Run }

// These two gaps and all between them. A gap that's on its own is both.
pub data GapRange { first: Gap, last: Gap }

pub fn GapRange.of(gap: Gap) -> GapRange { GapRange { first: gap, last: gap } }

pub fn GapRange.notation(self) -> Text {
  Ends { first: @first.lacking, last: @last.lacking }.notation()
}

pub fn GapRange.dates(self) -> Text { @first.issue.cover.text_through(@last.issue.cover) }

// Joins gaps into as few ranges as can be.
pub fn join(found: [Gap], expected: Run, held: Holdings) -> List<GapRange> {
  var ranges = List<GapRange>()
  for gap in found {
    if ranges.last() is some(range) and are_neighbors(range.last, gap, expected, held) {
      ranges[ranges.size - 1].last = gap
    } else {
      ranges.push(GapRange.of(gap))
    }
  }

  ranges
}

// A range stands for every expected issue between its ends, so it can't pass over one, whatever
// kept that from being listed. What's held between the two may not be in the run at all.
fn are_neighbors(earlier: Gap, later: Gap, expected: Run, held: Holdings) -> Bool {
  expected.find(earlier.lacking) is some(at)
    and expected.find(later.lacking) == at + 1
    and not held.has_any_from(earlier.lacking, later.lacking)
}
