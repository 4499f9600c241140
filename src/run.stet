// The expected run: every issue that a title's patterns predict.
import time { Date }
import ./calendar { Planned }
import ./cover { Cover, Span }
import ./label { Label }
import ./schedule { Scheduled }
import ./title { Pattern, Title }

pub data Issue { label: Label, cover: Cover }

pub Issue is Shown {
  fn text(self) -> Text { "{@label} {@cover}" }
}

// Whether its cover date shares a day with any reading of a date.
pub fn Issue.is_dated(self, readings: [Span]) -> Bool {
  claim result == any span in readings {
    span.first.day_number() <= @cover.span.last.day_number()
      and @cover.span.first.day_number() <= span.last.day_number()
  }

  readings.any(span => span.overlaps(@cover.span))
}

// An article may be cited a little ahead of its cover date, but not years ahead.
pub fn Issue.may_be_cited(self, today: Date) -> Bool { @cover.span.first.year <= today.year + 1 }

pub fn Issue.ends_before(self, since: Span?) -> Bool {
  since is some(start) and @cover.span.is_before(start)
}

fn Issue.is_before(self, later: Issue) -> Bool {
  // The run's claim rests on this meaning.
  claim result
    == ((@label.volume, @label.last) < (later.label.volume, later.label.first)
      and @cover.span.last.day_number() < later.cover.span.first.day_number())

  @label.is_before(later.label) and @cover.span.is_before(later.cover.span)
}

pub type Run { pub readonly issues: List<Issue> = [] }
  // Numbers and dates only go forward, so no number and no day belongs to two issues.
  claim every j in 0..@issues.size {
    every i in 0..j { @issues[i].is_before(@issues[j]) }
  }

// A change of pattern would take the numbers or the dates backward.
pub data Conflict { earlier: Issue, later: Issue }

// A title that's still published has no last issue, so a prediction stops at the end of a volume,
// once it has passed both this year and this volume.
pub data Horizon { year: Int, volume: Int = 0 }

const last_year = 9999

pub fn predict(title: Title, horizon: Horizon) -> Run {
  // Whether it's refused doesn't depend on the horizon, and nor do its issues: the horizon only
  // says how much of the whole run there is.
  claim fails == any at in 0..title.patterns.size { schedule.goes_backward(title, at) }
  claim if succeeds { horizon.cuts(schedule.whole_run(title), result.scheduled()) }

  // No planned issue is skipped, unless it's wholly suspended or past the horizon.
  claim if succeeds {
    every planned in schedule.called_for(title, title.patterns.size) {
      result.accounts_for(planned, title, horizon)
    }
  } by {
    schedule.nothing_is_skipped(title, title.patterns.size)
  }

  // A change of pattern never drops an old issue that comes before the new pattern's first.
  claim if succeeds {
    every at in 0..title.patterns.size {
      every planned in schedule.carried_on(title, at) {
        if planned.is_ahead_of(title.patterns[at + 1..]) {
          result.accounts_for(planned, title, horizon)
        }
      }
    }
  } by {
    schedule.nothing_earlier_is_dropped(title)
  }

  // None is made up, none is wholly suspended, and none starts after the title has ceased.
  claim if succeeds {
    every issue in result.issues {
      issue.scheduled().is_made_of(schedule.called_for(title, title.patterns.size), title)
    }
  } by {
    schedule.nothing_is_made_up(title, title.patterns.size)
  }

  claim if succeeds {
    every issue in result.issues { schedule.was_publishing(title, issue.cover.span) }
  }

  var run = Run {}
  for at in 0..title.patterns.size {
    invariant horizon.cuts(schedule.run_before(title, at), run.scheduled())

    // Only the last pattern stops at the horizon.
    invariant at == title.patterns.size or run.scheduled() == schedule.run_before(title, at)

    run.follow(title, at, horizon)
  }

  run
}

spec fn Run.accounts_for(self, planned: Scheduled, title: Title, horizon: Horizon) -> Bool {
  title.has_no_working_day_in(planned.cover.span)
    or horizon.is_passed_by(planned)
    or any issue in @issues { issue.scheduled().includes(planned) }
}

// `part` is the start of `whole`, and lacks only whole volumes that are past the horizon.
spec fn Horizon.cuts(self, whole: [Scheduled], part: [Scheduled]) -> Bool {
  part.is_prefix_of(whole) and every at in part.size..whole.size {
    @is_passed_by(whole[at]) and every issue in part { issue.volume < whole[at].volume }
  }
}

spec fn Horizon.is_passed_by(self, issue: Scheduled) -> Bool {
  issue.cover.span.first.year > @year and issue.volume > @volume
}

spec fn Issue.scheduled(self) -> Scheduled {
  Scheduled { volume: @label.volume, first: @label.first, last: @label.last, cover: @cover }
}

spec fn Run.scheduled(self) -> [Scheduled] { @issues.map(issue => issue.scheduled()) }

// Adds the issues of the pattern at `at`, until a later pattern replaces them.
fn Run.follow(edit self, title: Title, at: Size, horizon: Horizon) {
  require at < title.patterns.size
  proved require @scheduled() == schedule.run_before(title, at)
  claim fails == schedule.goes_backward(title, at)
  claim if succeeds {
    @scheduled() == schedule.run_before(title, at + 1)
      or (at + 1 == title.patterns.size
        and horizon.cuts(schedule.run_before(title, at + 1), @scheduled()))
  }

  pattern = title.patterns[at]
  is_last_pattern = at + 1 == title.patterns.size
  var previous: Label? = none
  spec all = schedule.of_pattern(title, at)
  spec var seen = 0  // how many planned issues the loops have come to, in force or not

  // The publishing year that holds the pattern's start may have begun in the year before.
  for year in pattern.applies_from.year - 1..last_year + 1 {
    invariant seen == schedule.planned_before(pattern, year).size
    invariant @has_followed(title, at, schedule.count_in_force(title, at, seen), previous)

    proof schedule.year_is_next(pattern, year, 10_000)
    for done, planned in pattern.calendar.plan(year) {
      invariant seen == schedule.planned_before(pattern, year).size + done
      invariant @has_followed(title, at, schedule.count_in_force(title, at, seen), previous)

      prove planned == schedule.ever_planned(pattern)[seen]
      proof schedule.next_planned(title, at, seen)
      spec taken = schedule.count_in_force(title, at, seen)
      spec seen += 1

      day = planned.cover.span.first
      if day < pattern.applies_from { continue }
      if title.ceased is some(end) and day > end { return }

      label = next_label(pattern, previous, planned)
      issue = Issue { label, cover: planned.cover }
      proof schedule.next_numbered(title, at, taken)
      prove schedule.carried_on(title, at).get(taken) == issue.scheduled()
      if issue.is_replaced(title, at) { return }
      prove all.get(taken) == issue.scheduled()

      // Every pattern gets its first issue, so that a conflict shows whatever the horizon is.
      is_past_horizon =
        planned.opens_volume and day.year > horizon.year and label.volume > horizon.volume
      if is_past_horizon and is_last_pattern and previous is not none {
        proof may_stop(self, title, at, taken, previous, horizon)
        return
      }

      prove taken == 0 or all[taken - 1].is_before(all[taken]) by {
        schedule.pattern_goes_forward(title, at)
      }

      @add(issue, title)
      previous = label
    }
  }
}

// Whether this issue of the pattern at `at` gives way to a later pattern. That needn't be the next
// one, which may itself be replaced before its first issue.
fn Issue.is_replaced(self, title: Title, at: Size) -> Bool {
  require at < title.patterns.size
  claim result == schedule.is_replaced(title, at, @scheduled())

  day = @cover.span.first
  next = title.patterns.get(at + 1) else return false
  next.applies_from <= day
    and title.patterns[at + 1..].any(later => later.applies_from <= day and not @precedes(later))
}

fn Issue.precedes(self, pattern: Pattern) -> Bool {
  @cover.span.last < pattern.first_issue_day
    and (@label.volume, @label.last) < (pattern.volume, pattern.number)
}

// The run has had the first `taken` of the pattern's issues, of which `previous` was the last.
spec fn Run.has_followed(self, title: Title, at: Int, taken: Int, previous: Label?) -> Bool {
  require 0 <= at < title.patterns.size, 0 <= taken <= schedule.of_pattern(title, at).size

  all = schedule.of_pattern(title, at)
  if @scheduled() != schedule.published(title, schedule.run_before(title, at), all[..taken]) {
    return false
  }

  label = previous else return taken == 0
  taken > 0
    and not schedule.goes_backward(title, at)
    and label.volume == all[taken - 1].volume
    and label.last == all[taken - 1].last
    and @ends_by(all[taken - 1])
}

spec fn Run.ends_by(self, issue: Scheduled) -> Bool {
  last = @issues.last() else return true
  (last.label.volume < issue.volume
      or (last.label.volume == issue.volume and last.label.last <= issue.last))
    and last.cover.span.last.day_number() <= issue.cover.span.last.day_number()
}

proof fn may_stop(run: Run, title: Title, at: Int, taken: Int, previous: Label?, horizon: Horizon) {
  require 0 <= at < title.patterns.size

  spec all = schedule.of_pattern(title, at)

  require 0 < taken < all.size, run.has_followed(title, at, taken, previous)
  require all[taken - 1].volume < all[taken].volume, horizon.is_passed_by(all[taken])

  claim horizon.cuts(schedule.run_before(title, at + 1), run.scheduled())

  schedule.pattern_goes_forward(title, at)
  schedule.later_volumes_only_add(title, schedule.run_before(title, at), all, taken)
}

fn next_label(pattern: Pattern, previous: Label?, planned: Planned) -> Label {
  (volume, first) = match previous {
    none => (pattern.volume, pattern.number)
    some(label) if not planned.opens_volume => (label.volume, label.last + 1)
    some(label) => (label.volume + 1, if pattern.is_continuous { label.last + 1 } else { 1 })
  }

  Label { volume, first, last: first + planned.width - 1 }
}

// An issue that's wholly inside a suspension was never published, so a later pattern may use its
// numbers. One that's only partly inside may have been, so it stays.
fn Run.add(edit self, issue: Issue, title: Title) {
  claim fails == ((old @issues).last() is some(earlier) and not earlier.is_before(issue))
  claim if succeeds {
    @scheduled() == schedule.with_issue(title, (old self).scheduled(), issue.scheduled())
      and @ends_by(issue.scheduled())
  }

  if @issues.last() is some(earlier) and not earlier.is_before(issue) {
    fail Conflict { earlier, later: issue }
  }

  if title.is_suspended_throughout(issue.cover.span) { return }

  if @issues.last() is some(earlier)
      and title.combined.any(both => both.contains(earlier.label) and both.contains(issue.label)) {
    @issues[@issues.size - 1] = earlier.combined_with(issue)
  } else {
    @issues.push(issue)
  }
}

fn Issue.combined_with(self, later: Issue) -> Issue {
  Issue {
    label: Label { ..@label, last: later.label.last },
    cover: Cover {
      span: Span { first: @cover.span.first, last: later.cover.span.last },
      wording: @cover.wording.through(later.cover.wording),
    },
  }
}

// Returns the position of the issue that covers all of these numbers.
pub fn Run.find(self, label: Label) -> Size? {
  claim if result is some(at) { at < @issues.size and @issues[at].label.contains(label) }
  claim if result is none {
    every issue in @issues { not issue.label.contains(label) }
  }

  at = @issues.partition_point(issue => issue.label.is_before(label))
  if at < @issues.size and @issues[at].label.contains(label) { at } else { none }
}

pub fn Run.in_volume(self, volume: Int) -> [Issue] {
  claim every issue in result { @issues.has(issue) }
  claim every issue in @issues { result.has(issue) == (issue.label.volume == volume) }

  from = @issues.partition_point(issue => issue.label.volume < volume)
  @issues[from..@issues.partition_point(issue => issue.label.volume <= volume)]
}

// The issues that have any of these numbers.
pub fn Run.overlapping(self, label: Label) -> [Issue] {
  claim every issue in result { @issues.has(issue) }
  claim every issue in @issues { result.has(issue) == label.overlaps(issue.label) }

  @between(label, label)
}

// The issues that have a number from the start of `first` to the end of `last`.
pub fn Run.between(self, first: Label, last: Label) -> [Issue] {
  require not last.is_before(first)
  claim every issue in result { @issues.has(issue) }
  claim every issue in @issues {
    result.has(issue) == (not issue.label.is_before(first) and not last.is_before(issue.label))
  }

  from = @issues.partition_point(issue => issue.label.is_before(first))
  @issues[from..@issues.partition_point(issue => not last.is_before(issue.label))]
}

// The first volume whose first issue starts after `year`.
pub fn Run.first_volume_after(self, year: Int) -> Int? {
  claim if result is some(volume) {
    any issue in @issues { issue.label.volume == volume }
  }

  claim every issue in @issues {
    @has_begun(issue.label.volume, year)
      != (result is some(volume) and volume <= issue.label.volume)
  }

  latest = @issues.last_where(issue => issue.cover.span.first.year <= year)
    else return @issues.first()?.label.volume
  @issues.first_where(issue => issue.label.volume > latest.label.volume)?.label.volume
}

spec fn Run.has_begun(self, volume: Int, year: Int) -> Bool {
  any issue in @issues {
    issue.label.volume == volume and issue.cover.span.first.year <= year
  }
}

// The issues whose cover dates share a day with `span`.
pub fn Run.dated(self, span: Span) -> [Issue] {
  claim every issue in result { @issues.has(issue) }
  claim every issue in @issues { result.has(issue) == span.overlaps(issue.cover.span) }
  claim if result.size > 1 { result[0] != result[1] }

  from = @issues.partition_point(issue => issue.cover.span.is_before(span))
  @issues[from..@issues.partition_point(issue => not span.is_before(issue.cover.span))]
}
