// The facts about a schedule that the proof of `run.predict` needs.
part of schedule

// A year's plan comes right after those of the years before it.
pub proof fn year_is_next(pattern: Pattern, year: Int, end: Int) {
  require pattern.applies_from.year - 1 <= year < end <= 10_000
  decreases end - year
  claim (planned_before(pattern, year) + pattern.calendar.plan(year)).is_prefix_of(
    planned_before(pattern, end)
  )

  if year + 1 < end { year_is_next(pattern, year, end - 1) }
}

proof fn plans_are_in_order(pattern: Pattern, year: Int) {
  require year <= 10_000
  decreases year - pattern.applies_from.year + 1
  claim calendar.is_in_order(planned_before(pattern, year))
  claim every issue in planned_before(pattern, year) {
    pattern.calendar.ends_before_year(issue, year)
  }

  if year >= pattern.applies_from.year { plans_are_in_order(pattern, year - 1) }
}

proof fn numbers_count_up(pattern: Pattern, issues: [Planned]) {
  spec all = numbered(pattern, issues)
  claim every at in 0..all.size {
    all[at] == numbered_after(all.get(at - 1), pattern, issues[at])
  }

  claim every at in 0..all.size {
    all[at].cover == issues[at].cover and all[at].first <= all[at].last
  }

  claim every j in 0..all.size {
    every i in 0..j { all[i].is_numbered_before(all[j]) }
  }

  if issues.size > 0 { numbers_count_up(pattern, issues[..issues.size - 1]) }
}

pub spec fn goes_forward(issues: [Scheduled]) -> Bool {
  every j in 0..issues.size {
    every i in 0..j { issues[i].is_before(issues[j]) }
  }
}

pub proof fn pattern_goes_forward(title: Title, at: Int) {
  require 0 <= at < title.patterns.size
  claim goes_forward(of_pattern(title, at))

  carried_on_goes_forward(title, at)
}

proof fn carried_on_goes_forward(title: Title, at: Int) {
  require 0 <= at < title.patterns.size
  claim goes_forward(carried_on(title, at))
  claim every issue in carried_on(title, at) { issue.first <= issue.last }

  pattern = title.patterns[at]
  plans_are_in_order(pattern, 10_000)
  filter_keeps_order(title, at, ever_planned(pattern))
  numbers_count_up(pattern, ever_planned(pattern).filter(issue => is_in_force(title, at, issue)))
}

proof fn filter_keeps_order(title: Title, at: Int, issues: [Planned]) {
  require 0 <= at < title.patterns.size, calendar.is_in_order(issues)
  claim calendar.is_in_order(issues.filter(issue => is_in_force(title, at, issue)))

  if issues.size > 0 { filter_keeps_order(title, at, issues[..issues.size - 1]) }
}

// How many are in force, of the first `seen` that are planned.
pub spec fn count_in_force(title: Title, at: Int, seen: Int) -> Int {
  opaque

  require 0 <= at < title.patterns.size, 0 <= seen <= ever_planned(title.patterns[at]).size
  claim 0 <= result <= min(seen, carried_on(title, at).size)
  claim if seen == ever_planned(title.patterns[at]).size { result == carried_on(title, at).size }

  ever_planned(title.patterns[at])[..seen].filter(issue => is_in_force(title, at, issue)).size
}

// What becomes of the next planned issue.
pub proof fn next_planned(title: Title, at: Int, seen: Int) {
  require 0 <= at < title.patterns.size, 0 <= seen < ever_planned(title.patterns[at]).size

  spec pattern = title.patterns[at]
  spec planned = ever_planned(pattern)
  spec all = carried_on(title, at)
  spec taken = count_in_force(title, at, seen)
  claim if is_in_force(title, at, planned[seen]) {
    count_in_force(title, at, seen + 1) == taken + 1
      and all.get(taken) == numbered_after(all.get(taken - 1), pattern, planned[seen])
  } else {
    count_in_force(title, at, seen + 1) == taken
  }

  claim if is_too_late(title, planned[seen]) { taken == all.size } by {
    plans_are_in_order(pattern, 10_000)
    filter_none(planned[seen..], issue => is_in_force(title, at, issue))
  }

  filter_join(planned[..seen + 1], planned[seen + 1..], issue => is_in_force(title, at, issue))
  kept = planned.filter(issue => is_in_force(title, at, issue))
  prove if is_in_force(title, at, planned[seen]) { kept.get(taken) == planned[seen] }
  numbers_count_up(pattern, kept)
}

// The pattern either has the next issue that it would carry on with, or ends there.
pub proof fn next_numbered(title: Title, at: Int, taken: Int) {
  require 0 <= at < title.patterns.size

  spec all = of_pattern(title, at)

  require 0 <= taken <= all.size, taken < carried_on(title, at).size

  spec issue = carried_on(title, at)[taken]
  claim all.get(taken - 1) == carried_on(title, at).get(taken - 1)
  claim if is_replaced(title, at, issue) { taken == all.size } else { all.get(taken) == issue }
}

// Once a new volume has opened, nothing that's published changes the run so far.
pub proof fn later_volumes_only_add(
  title: Title,
  run: [Scheduled],
  issues: [Scheduled],
  taken: Int,
) {
  require 0 <= taken < issues.size, goes_forward(issues)
  require every issue in published(title, run, issues[..taken]) {
    issue.volume < issues[taken].volume
  }

  decreases issues.size

  spec so_far = published(title, run, issues[..taken])
  spec whole = published(title, run, issues)
  claim so_far.is_prefix_of(whole)
  claim every at in so_far.size..whole.size {
    whole[at].volume >= issues[taken].volume
      and whole[at].cover.span.first.year >= issues[taken].cover.span.first.year
  }

  rest = issues[..issues.size - 1]
  if taken < rest.size { later_volumes_only_add(title, run, rest, taken) }
}

proof fn published_in_turn(title: Title, some_issues: [Scheduled], more: [Scheduled]) {
  claim published(title, published(title, [], some_issues), more)
    == published(title, [], some_issues + more)

  if more.size > 0 { published_in_turn(title, some_issues, more[..more.size - 1]) }
}

proof fn published_at_once(title: Title, at: Int) {
  require 0 <= at <= title.patterns.size
  claim run_before(title, at) == published(title, [], called_for(title, at))

  if at > 0 {
    published_at_once(title, at - 1)
    published_in_turn(title, called_for(title, at - 1), of_pattern(title, at - 1))
  }
}

pub proof fn nothing_is_skipped(title: Title, at: Int) {
  require 0 <= at <= title.patterns.size
  claim skips_none(title, called_for(title, at), run_before(title, at))

  published_at_once(title, at)
  publishing_skips_none(title, called_for(title, at))
}

spec fn skips_none(title: Title, issues: [Scheduled], run: [Scheduled]) -> Bool {
  every planned in issues {
    title.has_no_working_day_in(planned.cover.span) or any issue in run { issue.includes(planned) }
  }
}

proof fn publishing_skips_none(title: Title, issues: [Scheduled]) {
  claim skips_none(title, issues, published(title, [], issues))

  if issues.size > 0 { publishing_skips_none(title, issues[..issues.size - 1]) }
}

pub proof fn nothing_earlier_is_dropped(title: Title) {
  claim every at in 0..title.patterns.size { drops_nothing_earlier(title, at) } by {
    pattern_drops_nothing_earlier(title, at)
  }
}

spec fn drops_nothing_earlier(title: Title, at: Int) -> Bool {
  require 0 <= at < title.patterns.size

  every issue in carried_on(title, at) {
    if issue.is_ahead_of(title.patterns[at + 1..]) {
      called_for(title, title.patterns.size).has(issue)
    }
  }
}

proof fn pattern_drops_nothing_earlier(title: Title, at: Int) {
  require 0 <= at < title.patterns.size
  claim drops_nothing_earlier(title, at)

  issues = carried_on(title, at)
  prove every i in 0..issues.size {
    is_replaced(title, at, issues[i]) or of_pattern(title, at).get(i) == issues[i]
  } by {
    only_replaced_are_dropped(title, at, i)
  }

  pattern_is_called_for(title, at, title.patterns.size)
}

// Once an issue is replaced, so are all that follow it.
proof fn only_replaced_are_dropped(title: Title, at: Int, i: Int) {
  require 0 <= at < title.patterns.size, 0 <= i < carried_on(title, at).size

  spec issues = carried_on(title, at)
  claim is_replaced(title, at, issues[i]) or of_pattern(title, at).get(i) == issues[i]

  carried_on_goes_forward(title, at)
  end = of_pattern(title, at).size
  prove if end < i {
    is_replaced(title, at, issues[end]) and issues[end].is_before(issues[i])
  }
}

proof fn pattern_is_called_for(title: Title, at: Int, end: Int) {
  require 0 <= at < end <= title.patterns.size
  decreases end
  claim every issue in of_pattern(title, at) { called_for(title, end).has(issue) }

  if at + 1 < end { pattern_is_called_for(title, at, end - 1) }
}

pub proof fn nothing_is_made_up(title: Title, at: Int) {
  require 0 <= at <= title.patterns.size
  claim every issue in run_before(title, at) { issue.is_made_of(called_for(title, at), title) }
  claim every issue in run_before(title, at) { was_publishing(title, issue.cover.span) }

  published_at_once(title, at)
  none_is_called_for_after_ceasing(title, at)
  publishing_makes_none_up(title, called_for(title, at))
}

spec fn start_before_ceasing(title: Title, issues: [Scheduled]) -> Bool {
  last_day = title.ceased else return true
  every issue in issues { issue.cover.span.first <= last_day }
}

proof fn none_is_called_for_after_ceasing(title: Title, at: Int) {
  require 0 <= at <= title.patterns.size
  claim start_before_ceasing(title, called_for(title, at))

  if at > 0 {
    none_is_called_for_after_ceasing(title, at - 1)
    pattern = title.patterns[at - 1]
    numbers_count_up(
      pattern,
      ever_planned(pattern).filter(issue => is_in_force(title, at - 1, issue)),
    )
    prove start_before_ceasing(title, carried_on(title, at - 1))
    prove start_before_ceasing(title, of_pattern(title, at - 1))
  }
}

proof fn publishing_makes_none_up(title: Title, issues: [Scheduled]) {
  require start_before_ceasing(title, issues)
  claim every issue in published(title, [], issues) { issue.is_made_of(issues, title) }
  claim every issue in published(title, [], issues) { was_publishing(title, issue.cover.span) }

  if issues.size > 0 { publishing_makes_none_up(title, issues[..issues.size - 1]) }
}
