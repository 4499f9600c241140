// What a title's patterns mean, from its first issue to the end of the calendar. None of this is
// built. The claims of `run.predict` compare its answer with it, and it knows of no horizon.
part schedule_lemmas

import ./calendar { Planned }
import ./cover { Cover, Span }
import ./label { Label }
import ./title { Pattern, Title }

// An issue, with numbers that can't overflow.
pub spec data Scheduled { volume: Int, first: Int, last: Int, cover: Cover }

pub spec fn Scheduled.is_before(self, later: Scheduled) -> Bool {
  @is_numbered_before(later) and @cover.span.is_before(later.cover.span)
}

spec fn Scheduled.is_numbered_before(self, later: Scheduled) -> Bool {
  @volume < later.volume or (@volume == later.volume and @last < later.first)
}

spec fn Scheduled.is_part_of(self, label: Label) -> Bool {
  @volume == label.volume and label.first <= @first and @last <= label.last
}

// It has all of the other's numbers and days.
pub spec fn Scheduled.includes(self, other: Scheduled) -> Bool {
  @volume == other.volume
    and @first <= other.first
    and other.last <= @last
    and @cover.span.contains(other.cover.span)
}

// It's one of these issues, or a `combined` line names it, and it starts and ends as they do.
pub spec fn Scheduled.is_made_of(self, issues: [Scheduled], title: Title) -> Bool {
  issues.has(self)
    or (title.combined.any(label => @is_part_of(label))
      and issues.any(part => @includes(part) and part.first == @first)
      and issues.any(part => @includes(part) and part.last == @last))
}

pub spec fn was_publishing(title: Title, span: Span) -> Bool {
  has_ceased = title.ceased is some(last_day) and span.first > last_day
  not has_ceased and not title.has_no_working_day_in(span)
}

// What a pattern's calendar plans in the publishing years before `year`.
pub spec fn planned_before(pattern: Pattern, year: Int) -> [Planned] {
  require year <= 10_000
  decreases year - pattern.applies_from.year + 1

  if year < pattern.applies_from.year { return [] }
  planned_before(pattern, year - 1) + pattern.calendar.plan(year - 1)
}

pub spec fn ever_planned(pattern: Pattern) -> [Planned] { planned_before(pattern, 10_000) }

// The pattern at `at` could hold from its start until the title ceases.
pub spec fn is_in_force(title: Title, at: Int, issue: Planned) -> Bool {
  require 0 <= at < title.patterns.size

  title.patterns[at].applies_from <= issue.cover.span.first and not is_too_late(title, issue)
}

pub spec fn is_too_late(title: Title, issue: Planned) -> Bool {
  title.ceased is some(last_day) and last_day < issue.cover.span.first
}

// The issues that the pattern at `at` would call for if it never changed, with their numbers.
pub spec fn carried_on(title: Title, at: Int) -> [Scheduled] {
  opaque

  require 0 <= at < title.patterns.size

  pattern = title.patterns[at]
  numbered(pattern, ever_planned(pattern).filter(issue => is_in_force(title, at, issue)))
}

// All of its days and all of its numbers come before the pattern's first issue.
spec fn Scheduled.precedes(self, pattern: Pattern) -> Bool {
  @cover.span.last.day_number() < pattern.first_issue_day.day_number()
    and (@volume < pattern.volume or (@volume == pattern.volume and @last < pattern.number))
}

spec fn Scheduled.starts_before(self, pattern: Pattern) -> Bool {
  @cover.span.first.day_number() < pattern.applies_from.day_number()
}

// It comes before the first issue of each of these patterns that has started.
pub spec fn Scheduled.is_ahead_of(self, patterns: [Pattern]) -> Bool {
  every pattern in patterns { @precedes(pattern) or @starts_before(pattern) }
}

// From the next pattern's start, an issue has to precede each later pattern that has started.
pub spec fn is_replaced(title: Title, at: Int, issue: Scheduled) -> Bool {
  require 0 <= at < title.patterns.size

  next = title.patterns.get(at + 1) else return false
  not issue.starts_before(next) and any later in title.patterns[at + 1..] {
    not issue.starts_before(later) and not issue.precedes(later)
  }
}

// The issues that the pattern at `at` calls for. They stop at the first that's replaced.
pub spec fn of_pattern(title: Title, at: Int) -> [Scheduled] {
  opaque

  require 0 <= at < title.patterns.size
  claim result.size <= carried_on(title, at).size

  issues = carried_on(title, at)
  issues[..issues.find_where(issue => is_replaced(title, at, issue)) else issues.size]
}

// All that the patterns before the one at `at` call for, whether or not it was suspended.
pub spec fn called_for(title: Title, at: Int) -> [Scheduled] {
  require 0 <= at <= title.patterns.size

  if at == 0 { [] } else { called_for(title, at - 1) + of_pattern(title, at - 1) }
}

spec fn numbered(pattern: Pattern, issues: [Planned]) -> [Scheduled] {
  claim result.size == issues.size

  issue = issues.last() else return []
  earlier = numbered(pattern, issues[..issues.size - 1])
  earlier + [numbered_after(earlier.last(), pattern, issue)]
}

pub spec fn numbered_after(earlier: Scheduled?, pattern: Pattern, issue: Planned) -> Scheduled {
  var volume = pattern.volume, used = pattern.number - 1
  if earlier is some(previous) {
    volume = if issue.opens_volume { previous.volume + 1 } else { previous.volume }
    used = if issue.opens_volume and not pattern.is_continuous { 0 } else { previous.last }
  }

  Scheduled { volume, first: used + 1, last: used + issue.width, cover: issue.cover }
}

// All that's ever expected of the title.
pub spec fn whole_run(title: Title) -> [Scheduled] { run_before(title, title.patterns.size) }

// What the patterns before the one at `at` publish.
pub spec fn run_before(title: Title, at: Int) -> [Scheduled] {
  require 0 <= at <= title.patterns.size

  if at == 0 {
    []
  } else {
    published(title, run_before(title, at - 1), of_pattern(title, at - 1))
  }
}

pub spec fn published(title: Title, run: [Scheduled], issues: [Scheduled]) -> [Scheduled] {
  issue = issues.last() else return run
  with_issue(title, published(title, run, issues[..issues.size - 1]), issue)
}

// A suspended issue is left out, and neighbours that a `combined` line names become one.
pub spec fn with_issue(title: Title, run: [Scheduled], issue: Scheduled) -> [Scheduled] {
  if title.has_no_working_day_in(issue.cover.span) { return run }
  if run.last() is some(earlier)
      and any label in title.combined { earlier.is_part_of(label) and issue.is_part_of(label) } {
    return run[..run.size - 1] + [joined(earlier, issue)]
  }

  run + [issue]
}

spec fn joined(a: Scheduled, b: Scheduled) -> Scheduled {
  (one, other) = (a.cover.span, b.cover.span)
  span = Span {
    first: if one.first.day_number() <= other.first.day_number() { one.first } else { other.first },
    last: if one.last.day_number() <= other.last.day_number() { other.last } else { one.last },
  }

  Scheduled {
    volume: a.volume,
    first: min(a.first, b.first),
    last: max(a.last, b.last),
    cover: Cover { span, wording: a.cover.wording.through(b.cover.wording) },
  }
}

// The first issue of the pattern at `at` doesn't come after the last one that was published.
pub spec fn goes_backward(title: Title, at: Int) -> Bool {
  require 0 <= at < title.patterns.size

  run_before(title, at).last() is some(earlier)
    and of_pattern(title, at).first() is some(later)
    and not earlier.is_before(later)
}
