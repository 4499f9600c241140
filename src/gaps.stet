// Finds the expected issues that should be here by now, and aren't.
import time { Date }
import ./cover { Span }
import ./holdings { Holdings }
import ./label { Label }
import ./run { Issue, Run }
import ./title { Title }

pub type Status =
  | missing  // A later issue is held, or the title has ceased.
  | overdue  // Nothing later has come, so it may just be late.

// `lacking` is all of the issue's numbers, unless a held combined issue covers some of them.
pub data Gap { issue: Issue, lacking: Label, due: Date, status: Status }

// Leaves out the issues that end before `since`.
pub fn find(title: Title, expected: Run, held: Holdings, since: Span?, today: Date) -> List<Gap> {
  proved require held.has_whole_issues_of(expected)

  // No issue is reported before it's due, or during a suspension.
  claim every gap in result { is_past_due(gap.issue, title, today) }
  claim every gap in result { is_clear_of_suspensions(gap.issue.cover.span, title) }

  // Only expected issues are reported, and only for numbers that no held issue covers.
  claim every gap in result {
    expected.issues.has(gap.issue) and is_asked_for(gap.issue, since)
  }

  claim every gap in result { is_just_what_lacks(gap.lacking, gap.issue, held) }

  // Every other number that isn't held is reported.
  claim every issue in expected.issues {
    every number in issue.label.first..=issue.label.last {
      if lacks(held, issue, number)
          and is_asked_for(issue, since)
          and is_past_due(issue, title, today)
          and is_clear_of_suspensions(issue.cover.span, title) {
        any gap in result { gap.issue == issue and gap.lacking.has_number(number) }
      }
    }
  }

  // They're in order, so a combined issue is reported once.
  claim every j in 0..result.size {
    every i in 0..j { result[i].issue.label.is_before(result[j].issue.label) }
  }

  claim every gap in result { gap.has_due_date_and_status(title, held, today) }
  claim are_gaps_in(result, title, expected, held)

  var found = List<Gap>()
  for done, issue in expected.issues {
    invariant every gap in found { expected.issues[..done].has(gap.issue) }

    if issue.ends_before(since) { continue }
    if gap_at(issue, title, held, today) is some(gap) { found.push(gap) }
  }

  found
}

// They're in order, and each is some numbers that aren't held, of an expected issue that's clear of
// any suspension.
pub spec fn are_gaps_in(found: [Gap], title: Title, expected: Run, held: Holdings) -> Bool {
  (every gap in found { gap.is_in(title, expected, held) }) and every j in 0..found.size {
    every i in 0..j { found[i].issue.label.is_before(found[j].issue.label) }
  }
}

pub spec fn Gap.is_in(self, title: Title, expected: Run, held: Holdings) -> Bool {
  expected.issues.has(@issue)
    and is_clear_of_suspensions(@issue.cover.span, title)
    and @issue.label.contains(@lacking)
    and every item in held.items { not item.overlaps(@lacking) }
}

spec fn is_asked_for(issue: Issue, since: Span?) -> Bool {
  start = since else return true
  issue.cover.span.last.day_number() >= start.first.day_number()
}

spec fn is_past_due(issue: Issue, title: Title, today: Date) -> Bool {
  today.day_number() > issue.cover.span.last.day_number() + title.lag_days
}

spec fn is_clear_of_suspensions(span: Span, title: Title) -> Bool {
  every suspension in title.suspensions {
    span.last.day_number() < suspension.first.day_number()
      or span.first.day_number() > suspension.last.day_number()
  }
}

spec fn lacks(held: Holdings, issue: Issue, number: Int) -> Bool {
  issue.label.first <= number <= issue.label.last and every item in held.items {
    item.volume != issue.label.volume or number < item.first or number > item.last
  }
}

// The label has each number that's lacking, and no held one lies between them.
spec fn is_just_what_lacks(label: Label, issue: Issue, held: Holdings) -> Bool {
  label.volume == issue.label.volume
    and every number: Int { label.has_number(number) == lacks(held, issue, number) }
}

spec fn Gap.has_due_date_and_status(self, title: Title, held: Holdings, today: Date) -> Bool {
  label = @issue.label
  holds_later = any item in held.items {
    item.volume > label.volume or (item.volume == label.volume and item.last > label.last)
  }

  @due.day_number() == @issue.cover.span.last.day_number() + title.lag_days
    and (@status == :missing) == (holds_later or (title.ceased is some(day) and today > day))
}

fn gap_at(issue: Issue, title: Title, held: Holdings, today: Date) -> Gap? {
  claim (result is not none)
    == (is_past_due(issue, title, today)
      and is_clear_of_suspensions(issue.cover.span, title)
      and any number in issue.label.first..=issue.label.last { lacks(held, issue, number) })
  claim if result is some(gap) {
    gap.issue == issue and gap.has_due_date_and_status(title, held, today)
  }

  claim if result is some(gap) and held.has_no_part_of(issue.label) {
    is_just_what_lacks(gap.lacking, issue, held)
  }

  // An issue that's due after the calendar ends is never late.
  due = try issue.cover.span.last.plus_days(title.lag_days)
  if today.day_number() <= due.day_number() { return none }
  if title.is_suspended([issue.cover.span]) { return none }

  lacking = try lacking_numbers(issue, held)
  Gap { issue, lacking, due, status: status_of(issue, title, held, today) }
}

// A held issue can only cover one end of an expected one, so what's left is all in a row.
fn lacking_numbers(issue: Issue, held: Holdings) -> Label? {
  claim if result is some(found) {
    found.volume == issue.label.volume
      and lacks(held, issue, found.first)
      and lacks(held, issue, found.last)
  }

  claim every number in issue.label.first..=issue.label.last {
    if lacks(held, issue, number) { result is some(found) and found.has_number(number) }
  }

  label = issue.label
  var lacking: Label? = none
  for number in label.first..label.last + 1 {
    if not held.has(label.volume, number) {
      lacking = Label { volume: label.volume, first: lacking?.first else number, last: number }
    }
  }

  lacking
}

fn status_of(issue: Issue, title: Title, held: Holdings, today: Date) -> Status {
  has_ceased = title.ceased is some(last_day) and last_day < today
  holds_later = held.items.last() is some(latest)
    and (latest.volume, latest.last) > (issue.label.volume, issue.label.last)
  if has_ceased or holds_later { :missing } else { :overdue }
}
