// The expected run: every issue that a title's patterns predict.
import time { Date }
import ./calendar { Planned }
import ./cover { Cover, Span }
import ./label { Label }
import ./title { Pattern, Title }

pub data Issue { label: Label, cover: Cover }

pub Issue is Shown {
  fn text(self) -> Text { "{@label} {@cover}" }
}

// Whether its cover date shares a day with any reading of a date.
pub fn Issue.is_dated(self, readings: [Span]) -> Bool {
  claim result == any span in readings {
    span.first.day_number() <= @cover.span.last.day_number()
      and @cover.span.first.day_number() <= span.last.day_number()
  }

  readings.any(span => span.overlaps(@cover.span))
}

pub fn Issue.ends_before(self, since: Span?) -> Bool {
  since is some(start) and @cover.span.is_before(start)
}

fn Issue.is_before(self, later: Issue) -> Bool {
  // The run's claim rests on this meaning.
  claim result
    == ((@label.volume, @label.last) < (later.label.volume, later.label.first)
      and @cover.span.last.day_number() < later.cover.span.first.day_number())

  @label.is_before(later.label) and @cover.span.is_before(later.cover.span)
}

pub type Run { pub readonly issues: List<Issue> = [] }
  // Numbers and dates only go forward, so no number and no day belongs to two issues.
  claim every j in 0..@issues.size {
    every i in 0..j { @issues[i].is_before(@issues[j]) }
  }

// A change of pattern would take the numbers or the dates backward.
pub data Conflict { earlier: Issue, later: Issue }

// A title that's still published has no last issue, so a prediction stops at the end of a volume,
// once it has passed both this year and this volume.
pub data Horizon { year: Int, volume: Int = 0 }

const last_year = 9999

pub fn predict(title: Title, horizon: Horizon) -> Run {
  var run = Run {}
  for at, pattern in title.patterns {
    run.follow(title, pattern, title.patterns.get(at + 1)?.start, horizon)
  }

  run
}

// Adds a pattern's issues, up to the start of the next pattern if there's one.
fn Run.follow(edit self, title: Title, pattern: Pattern, next_start: Date?, horizon: Horizon) {
  var previous: Label? = none

  // The publishing year that holds the pattern's start may have begun in the year before.
  for year in pattern.start.year - 1..=last_year {
    for planned in pattern.calendar.plan(year) {
      day = planned.cover.span.first
      if day < pattern.start { continue }
      if next_start is some(end) and day >= end { return }
      if title.ceased is some(end) and day > end { return }

      label = next_label(pattern, previous, planned)

      // Every pattern gets its first issue, so that a conflict shows whatever the horizon is.
      is_past_horizon =
        planned.opens_volume and day.year > horizon.year and label.volume > horizon.volume
      if is_past_horizon and next_start is none and previous is not none { return }

      @add(Issue { label, cover: planned.cover }, title)
      previous = label
    }
  }
}

fn next_label(pattern: Pattern, previous: Label?, planned: Planned) -> Label {
  (volume, first) = match previous {
    none => (pattern.volume, pattern.number)
    some(label) if not planned.opens_volume => (label.volume, label.last + 1)
    some(label) => (label.volume + 1, if pattern.is_continuous { label.last + 1 } else { 1 })
  }

  Label { volume, first, last: first + planned.width - 1 }
}

// An issue that's wholly inside a suspension was never published, so a later pattern may use its
// numbers. One that's only partly inside may have been, so it stays.
fn Run.add(edit self, issue: Issue, title: Title) {
  if @issues.last() is some(earlier) and not earlier.is_before(issue) {
    fail Conflict { earlier, later: issue }
  }

  if title.is_suspended_throughout(issue.cover.span) { return }

  if @issues.last() is some(earlier)
      and title.combined.any(both => both.contains(earlier.label) and both.contains(issue.label)) {
    @issues[@issues.size - 1] = earlier.combined_with(issue)
  } else {
    @issues.push(issue)
  }
}

fn Issue.combined_with(self, later: Issue) -> Issue {
  Issue {
    label: Label { ..@label, last: later.label.last },
    cover: Cover {
      span: Span { first: @cover.span.first, last: later.cover.span.last },
      wording: @cover.wording.through(later.cover.wording),
    },
  }
}

// Returns the position of the issue that covers all of these numbers.
pub fn Run.find(self, label: Label) -> Size? {
  claim if result is some(at) { at < @issues.size and @issues[at].label.contains(label) }
  claim if result is none {
    every issue in @issues { not issue.label.contains(label) }
  }

  at = @issues.partition_point(issue => issue.label.is_before(label))
  if at < @issues.size and @issues[at].label.contains(label) { at } else { none }
}

pub fn Run.in_volume(self, volume: Int) -> [Issue] {
  claim every issue in result { @issues.has(issue) }
  claim every issue in @issues { result.has(issue) == (issue.label.volume == volume) }

  from = @issues.partition_point(issue => issue.label.volume < volume)
  @issues[from..@issues.partition_point(issue => issue.label.volume <= volume)]
}

// The issues whose cover dates share a day with `span`.
pub fn Run.dated(self, span: Span) -> [Issue] {
  claim every issue in result { @issues.has(issue) }
  claim every issue in @issues { result.has(issue) == span.overlaps(issue.cover.span) }
  claim if result.size > 1 { result[0] != result[1] }

  from = @issues.partition_point(issue => issue.cover.span.is_before(span))
  @issues[from..@issues.partition_point(issue => not span.is_before(issue.cover.span))]
}
