// Checks a citation against the expected run, and suggests what its author meant.
import time { Date }
import ./cover { Span }
import ./label { Label, Reference }
import ./run { Issue, Run }

// `dates` has each reading of the cited date.
pub data Citation { numbers: Reference, dates: List<Span> }

pub fn Citation.fits(self, expected: Run) -> Bool {
  // It fits just if one expected issue has both its numbers and its date.
  claim result == any issue in expected.issues {
    @numbers.names(issue.label) and any date in @dates {
      date.first.day_number() <= issue.cover.span.last.day_number()
        and issue.cover.span.first.day_number() <= date.last.day_number()
    }
  }

  @numbered(expected).any(issue => issue.is_dated(@dates))
}

// The issues that its numbers refer to, whatever its date is.
pub fn Citation.numbered(self, expected: Run) -> List<Issue> {
  expected.in_volume(@numbers.volume_number()).filter(issue => @numbers.names(issue.label))
}

// What a correction changes. Between equally likely corrections, the earlier case goes first.
pub table Change | description: Str {
  swap           | "volume and issue swapped"
  date           | "date"
  issue          | "issue"
  volume         | "volume"
  numbers        | "volume and issue"
}

// For a citation of a whole volume, `issue` is any issue of the volume that's suggested.
pub data Correction { issue: Issue, change: Change }

const max_corrections = 3

// For a citation that doesn't fit, returns the likeliest corrections first.
pub fn Citation.corrections(self, expected: Run, today: Date) -> List<Correction> {
  claim every correction in result { @is_related(correction.issue, expected) }
  claim every correction in result {
    @may_mean(correction.issue, expected) and starts_by_next_year(correction.issue, today)
  }

  // All that it may mean is offered, unless three other things are.
  claim result.size <= 3
  claim result.size == 3 or every issue in expected.issues {
    if @may_mean(issue, expected) and starts_by_next_year(issue, today) {
      any correction in result { @is_same_offer(correction.issue, issue) }
    }
  }

  // Nothing is offered twice.
  claim every j in 0..result.size {
    every i in 0..j { not @is_same_offer(result[i].issue, result[j].issue) }
  }

  ranked = @candidates(expected)
    .filter(correction => correction.issue.may_be_cited(today))
    .sorted_by(correction => @rank(correction))

  var best = List<Correction>()
  for done, correction in ranked {
    invariant best.size == 3 or every at in 0..done {
      any kept in best { @is_same_offer(kept.issue, ranked[at].issue) }
    }

    is_repeat = best.any(other => @suggests_the_same(other.issue.label, correction.issue.label))
    if best.size < max_corrections and not is_repeat { best.push(correction) }
  }

  best
}

// It's an expected issue, and has the cited numbers or the cited date.
spec fn Citation.is_related(self, issue: Issue, expected: Run) -> Bool {
  expected.issues.has(issue) and (@numbers.names(issue.label) or issue.is_dated(@dates))
}

// The issue has the cited numbers. Or it has the cited date, and either that picks it out or only
// one thing about the numbers is wrong.
spec fn Citation.may_mean(self, issue: Issue, expected: Run) -> Bool {
  @numbers.names(issue.label) or any date in @dates { @is_suggested_by(date, issue, expected) }
}

spec fn Citation.is_suggested_by(self, date: Span, issue: Issue, expected: Run) -> Bool {
  date.overlaps(issue.cover.span)
    and (is_one_change_from(@numbers, issue.label) or every other in expected.issues {
      if date.overlaps(other.cover.span) { other == issue }
    })
}

spec fn is_one_change_from(cited: Reference, actual: Label) -> Bool {
  :issue(label) = cited else return true
  label.volume == actual.volume
    or (actual.has_number(label.first) and actual.has_number(label.last))
    or (label.first == label.last == actual.volume and actual.has_number(label.volume))
}

spec fn starts_by_next_year(issue: Issue, today: Date) -> Bool {
  issue.cover.span.first.year - today.year <= 1
}

// A citation that gives no issue is offered whole volumes.
spec fn Citation.is_same_offer(self, a: Issue, b: Issue) -> Bool {
  a.label == b.label or (@numbers is :volume(_) and a.label.volume == b.label.volume)
}

fn Citation.candidates(self, expected: Run) -> List<Correction> {
  claim every correction in result { @is_related(correction.issue, expected) }
  claim every correction in result { @may_mean(correction.issue, expected) }
  claim every issue in expected.issues {
    if @may_mean(issue, expected) {
      any correction in result { correction.issue == issue }
    }
  }

  var found = @numbered(expected).map(issue => Correction { issue, change: :date })
  for done, date in @dates {
    invariant every issue in expected.issues {
      if @numbers.names(issue.label)
          or any at in 0..done { @is_suggested_by(@dates[at], issue, expected) } {
        any correction in found { correction.issue == issue }
      }
    }

    found.append(@candidates_on(date, expected))
  }

  found
}

fn Citation.candidates_on(self, date: Span, expected: Run) -> List<Correction> {
  claim every correction in result {
    expected.issues.has(correction.issue) and @is_suggested_by(date, correction.issue, expected)
  }

  claim every issue in expected.issues {
    if @is_suggested_by(date, issue, expected) {
      any correction in result { correction.issue == issue }
    }
  }

  // A date that several issues share is too little to go on by itself.
  dated = expected.dated(date)
  dated
    .map(issue => Correction { issue, change: change_to(@numbers, issue.label) })
    .filter(correction => correction.change != :numbers or dated.size == 1)
}

fn Citation.suggests_the_same(self, a: Label, b: Label) -> Bool {
  if @numbers is :volume(_) { a.volume == b.volume } else { a == b }
}

// What has to change for the cited numbers to become `actual`.
fn change_to(cited: Reference, actual: Label) -> Change {
  claim (result != :numbers) == is_one_change_from(cited, actual)

  :issue(label) = cited else return :volume
  swapped = Label { volume: label.first, first: label.volume, last: label.volume }
  if label.volume == actual.volume {
    :issue
  } else if label.first == label.last and actual.contains(swapped) {
    :swap
  } else if actual.contains(Label { ..label, volume: actual.volume }) {
    :volume
  } else {
    :numbers
  }
}

// Lower is likelier: a swap, then a small slip in one field, then any change to one, then to two.
fn Citation.rank(self, correction: Correction) -> (Int, Int, Int) {
  actual = correction.issue
  cited_number = if @numbers is :issue(label) { label.first } else { actual.label.first }
  is_small = match correction.change {
    :swap => true
    :date => @dates.any(date => is_date_slip(date, actual.cover.span))
    :issue => is_slip(cited_number, actual.label.first) or is_slip(cited_number, actual.label.last)
    :volume => is_slip(@numbers.volume_number(), actual.label.volume)
    :numbers => false
  }

  (if is_small { 0 } else { 1 }, Int(correction.change), (cited_number - actual.label.first).abs())
}

// Whether one number is easily written for the other: it's off by one, or has a digit that's
// mistyped, or two that are transposed.
fn is_slip(cited: Int, actual: Int) -> Bool {
  if (cited - actual).abs() <= 1 { return true }

  written = "{cited}"
  meant = "{actual}"
  if written.size != meant.size or written.size == 1 { return false }

  match List.filled_by(written.size, at => at).filter(at => written[at] != meant[at]) {
    [_] => true
    [a, b] => b == a + 1 and written[a] == meant[b] and written[b] == meant[a]
    else => false
  }
}

// Whether the cited date is within four weeks of the real one, or has a slip in just its year.
fn is_date_slip(cited: Span, actual: Span) -> Bool {
  days_apart =
    max(time.days_between(cited.last, actual.first), time.days_between(actual.last, cited.first))

  days_apart <= 28 or [actual.first.year, actual.last.year].any(year => {
    is_slip(cited.first.year, year)
      and moved_to(cited, year) is some(moved)
      and moved.overlaps(actual)
  })
}

fn moved_to(span: Span, year: Int) -> Span? {
  months = (year - span.first.year) * 12
  Span.of(try span.first.plus_months(months), try span.last.plus_months(months))
}
