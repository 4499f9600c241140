// Runs of gaps, each of which is printed on one row, as in 12(10-31).
import ./coverage { Ends }
import ./gaps { Gap }
import ./holdings { Holdings }
import ./label { Label }
import ./run { Run }
import ./title { Title }

// These two gaps and all between them. A gap that's on its own is both.
pub data GapRange { first: Gap, last: Gap }

pub fn GapRange.of(gap: Gap) -> GapRange { GapRange { first: gap, last: gap } }

pub fn GapRange.notation(self) -> Text {
  Ends { first: @first.lacking, last: @last.lacking }.notation()
}

pub fn GapRange.dates(self) -> Text { @first.issue.cover.text_through(@last.issue.cover) }

// Some of these numbers are between its written ends, or at one.
spec fn GapRange.takes_in(self, numbers: Label) -> Bool {
  not numbers.is_before(@first.lacking) and not @last.lacking.is_before(numbers)
}

// Joins gaps into as few ranges as can be.
pub fn join(found: [Gap], title: Title, expected: Run, held: Holdings) -> List<GapRange> {
  proved require gaps.are_gaps_in(found, title, expected, held)

  // The ranges are in order and apart, so each gap is in just one.
  claim every gap in found {
    any range in result { range.takes_in(gap.lacking) }
  }

  claim are_in_order(result)

  // No range reports or claims an issue that isn't one of these gaps, or a number that's held.
  claim every range in result { range.has_only(found, expected, held) }

  // No range spans a suspended day.
  claim every range in result { not spans_suspension(range.first, range.last, title) }

  // None could be joined to the next.
  claim every at in 1..result.size {
    are_parted(result[at - 1].last, result[at].first, title, expected, held)
  }

  var ranges = List<GapRange>()
  for done, gap in found {
    invariant ranges.last()?.last == found[..done].last()
    invariant every earlier in found[..done] {
      any range in ranges { range.takes_in(earlier.lacking) }
    }

    invariant every range in ranges { range.has_only(found, expected, held) }
    invariant every range in ranges { not spans_suspension(range.first, range.last, title) }

    if ranges.last() is some(range) and are_neighbors(range.last, gap, title, expected, held) {
      ranges[ranges.size - 1].last = gap
    } else {
      ranges.push(GapRange.of(gap))
    }
  }

  ranges
}

spec fn are_in_order(ranges: [GapRange]) -> Bool {
  every j in 0..ranges.size {
    every i in 0..j { ranges[i].last.lacking.is_before(ranges[j].first.lacking) }
  }
}

spec fn GapRange.has_only(self, found: [Gap], expected: Run, held: Holdings) -> Bool {
  found.has(@first)
    and found.has(@last)
    and (@first == @last or @first.lacking.is_before(@last.lacking))
    and (every item in held.items { not @takes_in(item) })
    and every issue in expected.issues {
      if @takes_in(issue.label) {
        any gap in found { gap.issue == issue }
      }
    }
}

// Some day is suspended, from the start of one's cover date to the end of the other's.
spec fn spans_suspension(first: Gap, last: Gap, title: Title) -> Bool {
  any suspension in title.suspensions {
    first.issue.cover.span.first.day_number() <= suspension.last.day_number()
      and suspension.first.day_number() <= last.issue.cover.span.last.day_number()
  }
}

// A suspension lies between the two, or an issue that's expected or held.
spec fn are_parted(earlier: Gap, later: Gap, title: Title, expected: Run, held: Holdings) -> Bool {
  spans_suspension(earlier, later, title)
    or (any issue in expected.issues {
      is_between(issue.label, earlier.issue.label, later.issue.label)
    })
    or any item in held.items { is_between(item, earlier.lacking, later.lacking) }
}

spec fn is_between(label: Label, earlier: Label, later: Label) -> Bool {
  earlier.is_before(label) and label.is_before(later)
}

// A range stands for every expected issue between its ends, so it can't pass over one, whatever
// kept that from being listed. What's held between the two may not be in the run at all. Nor
// can it pass over a suspension, which a supplier would read as asking for issues that never were.
fn are_neighbors(earlier: Gap, later: Gap, title: Title, expected: Run, held: Holdings) -> Bool {
  proved require earlier.is_in(title, expected, held), later.is_in(title, expected, held)
  proved require earlier.issue.label.is_before(later.issue.label)
  claim result == not are_parted(earlier, later, title, expected, held)

  has_suspension = title.suspensions.any(span => {
    earlier.issue.cover.span.is_before(span) and span.is_before(later.issue.cover.span)
  })

  not has_suspension
    and expected.find(earlier.lacking) is some(at)
    and expected.find(later.lacking) == at + 1
    and not held.has_any_from(earlier.lacking, later.lacking)
}
