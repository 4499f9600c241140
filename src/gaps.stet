// Finds the expected issues that should be here by now, and aren't.
import time { Date }
import ./cover { Span }
import ./holdings { Holdings }
import ./run { Issue }
import ./title { Title }

pub type Status =
  | missing  // A later issue is held, or the title has ceased.
  | overdue  // Nothing later has come, so it may just be late.

// `lacking` is all of the issue's numbers, unless a held combined issue covers some of them.
pub data Gap { issue: Issue, lacking: List<Int>, due: Date, status: Status }

pub fn find(title: Title, expected: [Issue], held: Holdings, today: Date) -> List<Gap> {
  // No issue is reported before it's due, or during a suspension.
  claim every gap in result { is_past_due(gap.issue, title, today) }
  claim every gap in result { is_clear_of_suspensions(gap.issue.cover.span, title) }

  // Only expected issues are reported, and only for numbers that no held issue covers.
  claim every gap in result { expected.has(gap.issue) and not gap.lacking.is_empty() }
  claim every gap in result {
    every number in gap.lacking { lacks(held, gap.issue, number) }
  }

  // Every other number that isn't held is reported.
  claim every issue in expected {
    every number in issue.label.first..=issue.label.last {
      if lacks(held, issue, number)
          and is_past_due(issue, title, today)
          and is_clear_of_suspensions(issue.cover.span, title) {
        any gap in result { gap.issue == issue and gap.lacking.has(number) }
      }
    }
  }

  expected.filter_map(issue => gap_at(issue, title, held, today))
}

spec fn is_past_due(issue: Issue, title: Title, today: Date) -> Bool {
  today.day_number() > issue.cover.span.last.day_number() + title.lag_days
}

spec fn is_clear_of_suspensions(span: Span, title: Title) -> Bool {
  every suspension in title.suspensions {
    span.last.day_number() < suspension.first.day_number()
      or span.first.day_number() > suspension.last.day_number()
  }
}

spec fn lacks(held: Holdings, issue: Issue, number: Int) -> Bool {
  issue.label.first <= number <= issue.label.last and every item in held.items {
    item.volume != issue.label.volume or number < item.first or number > item.last
  }
}

fn gap_at(issue: Issue, title: Title, held: Holdings, today: Date) -> Gap? {
  claim (result is not none)
    == (is_past_due(issue, title, today)
      and is_clear_of_suspensions(issue.cover.span, title)
      and not lacking_numbers(issue, held).is_empty())
  claim if result is some(gap) {
    gap.issue == issue and gap.lacking == lacking_numbers(issue, held)
  }

  // An issue that's due after the calendar ends is never late.
  due = try issue.cover.span.last.plus_days(title.lag_days)
  if today.day_number() <= due.day_number() { return none }
  if title.is_suspended([issue.cover.span]) { return none }

  lacking = lacking_numbers(issue, held)
  if lacking.is_empty() { return none }
  Gap { issue, lacking, due, status: status_of(issue, title, held, today) }
}

fn lacking_numbers(issue: Issue, held: Holdings) -> List<Int> {
  claim every number in result { lacks(held, issue, number) }
  claim every number in issue.label.first..=issue.label.last {
    if lacks(held, issue, number) { result.has(number) }
  }

  label = issue.label
  var lacking = List<Int>()
  for number in label.first..label.last + 1 {
    if not held.has(label.volume, number) { lacking.push(number) }
  }

  lacking
}

fn status_of(issue: Issue, title: Title, held: Holdings, today: Date) -> Status {
  has_ceased = title.ceased is some(last_day) and last_day < today
  holds_later = held.items.last() is some(latest)
    and (latest.volume, latest.last) > (issue.label.volume, issue.label.last)
  if has_ceased or holds_later { :missing } else { :overdue }
}
