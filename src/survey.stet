// Selects a title's gaps for a report, and groups them into its rows.
import time { Date }
import ./chase { Decision, Verdict }
import ./cover { Span }
import ./gap_ranges { GapRange }
import ./gaps { Gap, Status }
import ./inventory { Shelf }
import ./sent { Sent }
import ./subscriptions { Subscriptions }
import ./title { Title }

// A title's gaps, beside what they were found from.
pub type Survey { title: read Title, shelf: Shelf, today: Date, found: List<Gap> }
  claim @are_gaps(@found)

pub spec fn Survey.are_gaps(self, selected: [Gap]) -> Bool {
  gaps.are_gaps_in(selected, @title, @shelf.expected, @shelf.held)
}

pub fn Survey.of(title: Title, take shelf: Shelf, since: Span?, today: Date) -> Survey {
  proved require shelf.held.has_whole_issues_of(shelf.expected)

  found = gaps.find(title, shelf.expected, shelf.held, since, today)
  Survey { title, shelf, today, found }
}

pub fn Survey.keep_subscribed(edit self, taken: Subscriptions) {
  @found.retain(gap => taken.covering(@title, gap.issue.cover.span) is not none)
}

// What to do about each gap that belongs to a subscription. Unless it `lists_all`, it keeps just
// those that are to be claimed today.
pub fn Survey.decide(self, taken: Subscriptions, made: Sent, lists_all: Bool) -> List<Decision> {
  claim @are_gaps(result.map(each => each.gap))

  var decisions = chase.decide(@title, @found, taken, made, @today)
  prove @are_gaps(decisions.map(each => each.gap))
  if not lists_all { decisions.retain(each => each.verdict.action == :send_claim) }
  decisions
}

pub fn Survey.by_status(self, joins_runs: Bool) -> List<(GapRange, Status)> {
  @group(@found, gap => gap, gap => gap.status, joins_runs)
}

pub fn Survey.by_verdict(self, decided: [Decision], joins_runs: Bool) -> List<(GapRange, Verdict)> {
  proved require @are_gaps(decided.map(each => each.gap))

  @group(decided, each => each.gap, each => each.verdict, joins_runs)
}

// Gives each row's gaps, with the key that they share. Unless it `joins_runs`, a row has one gap.
fn Survey.group<T, K: Equal + Plain>(
  self,
  selected: [T],
  gap_of: fn(T) -> Gap,
  key: fn(T) -> K,
  joins_runs: Bool,
) -> List<(GapRange, K)> {
  proved require @are_gaps(selected.map(gap_of))

  if not joins_runs {
    return selected.map(item => (GapRange.of(gap_of(item)), key(item)))
  }

  var rows = List<(GapRange, K)>()
  proof chunks_are_gaps(self, selected, gap_of, key)
  for alike in selected.chunks_by(key) {
    for range in gap_ranges.join(alike.map(gap_of), @title, @shelf.expected, @shelf.held) {
      rows.push((range, key(alike[0])))
    }
  }

  rows
}

// Splitting a title's gaps by a key leaves each part fit to be joined.
proof fn chunks_are_gaps<T: Exact, K: Equal + Exact>(
  survey: Survey,
  items: [T],
  gap_of: fn(T) -> Gap,
  key: fn(T) -> K,
) {
  require survey.are_gaps(items.map(gap_of))
  claim every chunk in items.chunks_by(key) { survey.are_gaps(chunk.map(gap_of)) }
  decreases items.size

  if items.chunks_by(key).first() is some(first) {
    chunks_are_gaps(survey, items[first.size..], gap_of, key)
  }
}
