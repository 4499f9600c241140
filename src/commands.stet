// Each command's report, worked out from input that has already been read.
import time { Date }
import ./chase { Verdict }
import ./cover { Span }
import ./coverage { Range }
import ./date_rules
import ./gap_ranges { GapRange }
import ./inventory { Inventory, Shelf }
import ./label { Label, Reference }
import ./report { Report }
import ./run { Horizon, Issue, Run }
import ./sent { Sent }
import ./subscriptions { Subscriptions }
import ./survey { Survey }
import ./title { Title }

// Something on the command line can't be used.
pub data BadArgument { message: Text }

fn unreadable_date(text: Str) -> BadArgument {
  BadArgument { message: "can't read the date '{text}'" }
}

fn read_limit(title: Title, text: Str) -> Span {
  date_rules.as_limit(text, title.seasons) else fail unreadable_date(text)
}

fn read_since(title: Title, since: Str?) -> Span? { read_limit(title, try since) }

fn issue_row(title: Title, issue: Issue) -> List<Text> {
  [title.name, "{issue.label}", "{issue.cover}"]
}

const issue_columns: List<Text> = ["title", "issue", "date"]

pub fn expected_run(titles: [Title], since: Str?, until: Str?, today: Date) -> Report {
  var report = Report { columns: issue_columns, if_empty: "No issues are expected in that time." }
  for title in titles {
    start = read_since(title, since)
    usual_last_year = max(today.year, start?.last.year else today.year)
    end = read_limit(title, until else usual_last_year.zero_pad(4))
    expected = run.predict(title, Horizon { year: end.last.year })
    for issue in expected.issues {
      if issue.ends_before(start) or end.is_before(issue.cover.span) { continue }
      report.rows.push(issue_row(title, issue))
    }
  }

  report
}

// Converts a volume, or one issue of it, to cover dates.
pub fn dates_of(title: Title, volume: Str, issue: Str) -> Report {
  wanted = Reference.read(volume, issue)
    else fail BadArgument { message: "expected a volume and an issue such as 12 3 or 12 7/8" }
  expected = run.predict(title, Horizon { year: 0, volume: wanted.volume_number() })
  found = expected.in_volume(wanted.volume_number()).filter(each => {
    if wanted is :issue(label) { each.label.overlaps(label) } else { true }
  })

  conversion(title, found, "No issue is expected with that number.")
}

// Converts a cover date to the issues that share a day with it.
pub fn numbers_of(title: Title, date: Str) -> Report {
  readings = date_rules.on_command_line(date, title.seasons)
  latest = readings.last() else fail unreadable_date(date)
  expected = run.predict(title, Horizon { year: latest.last.year })
  found = expected.issues.filter(issue => issue.is_dated(readings))
  if title.is_suspended(readings) {
    conversion(title, found, "No issue is expected then: the title was suspended.")
  } else {
    conversion(title, found, "No issue is expected then.")
  }
}

fn conversion(title: Title, found: [Issue], if_empty: Str) -> Report {
  rows = found.map(issue => issue_row(title, issue))
  Report { columns: issue_columns, rows, if_empty, needs_attention: found.is_empty() }
}

// The titles that a command is asked about, and what's held of them as of today. A title's listings
// are only checked against its run when a report comes to it, so any report may fail with a
// `BadLine` of the holdings.
pub data Collection { titles: List<Title>, listed: Inventory, today: Date }

fn Collection.shelf(self, title: Title) -> Shelf { @listed.shelf(title, 0, @today) }

fn Collection.survey(self, title: Title, since: Str?) -> Survey {
  shelf = @listed.shelf(title, @today.year, @today)
  Survey.of(title, shelf, read_since(title, since), @today)
}

pub fn coverage_ranges(collection: Collection) -> Report {
  var report = Report { columns: ["title", "issues", "items", "dates"], if_empty: nothing_held }
  for title in collection.titles {
    shelf = collection.shelf(title)
    for range in coverage.compress(shelf.held.items, shelf.expected) {
      report.rows.push([
        title.name,
        range.notation(shelf.expected),
        "{range.expand(shelf.expected).size}",
        dates_held(range, shelf.expected),
      ])
    }
  }

  report
}

pub fn held_issues(collection: Collection) -> Report {
  var report = Report { columns: issue_columns, if_empty: nothing_held }
  for title in collection.titles {
    shelf = collection.shelf(title)
    for item in shelf.held.items {
      report.rows.push([title.name, "{item}", dates_held(:single(item), shelf.expected)])
    }
  }

  report
}

const nothing_held = "No issues are held."

// A combined issue that wasn't predicted takes the dates of the issues that it stands in for.
fn dates_held(range: Range, expected: Run) -> Text {
  (first, last) = match range {
    :stretch(from, to) => (from, to)
    :single(item) => {
      (some(from), some(to)) = (
        expected.find(Label { ..item, last: item.first }),
        expected.find(Label { ..item, first: item.last }),
      ) else return "not expected"
      (from, to)
    }
  }

  expected.issues[first].cover.text_through(expected.issues[last].cover)
}

pub data GapQuery {
  since: Text? = none,
  taken: Subscriptions? = none,  // Leave out the gaps that belong to none of these.
  joins_runs: Bool = false,
}

pub fn late_issues(collection: Collection, query: GapQuery = GapQuery {}) -> Report {
  var rows = List<List<Text>>()
  for title in collection.titles {
    var survey = collection.survey(title, query.since)
    if query.taken is some(taken) { survey.keep_subscribed(taken) }
    for (range, status) in survey.by_status(query.joins_runs) {
      rows.push([title.name, range.notation(), range.dates(), "{range.first.due}", status.name])
    }
  }

  Report {
    columns: ["title", "issue", "date", "due", "status"],
    needs_attention: not rows.is_empty(),
    rows,
    if_empty: "No issues are missing or overdue.",
  }
}

pub data ClaimQuery {
  taken: Subscriptions,
  made: Sent,
  since: Text? = none,
  lists_all: Bool = false,  // Also list the gaps that aren't to be claimed today.
  joins_runs: Bool = false,
}

// The rows go by supplier, and then in the order of `late_issues`.
pub fn claims_due(collection: Collection, query: ClaimQuery) -> Report {
  suppliers = query.taken.suppliers
  var by_supplier = List.filled(suppliers.size, List<List<Text>>()), has_claim = false
  for title in collection.titles {
    survey = collection.survey(title, query.since)
    decisions = survey.decide(query.taken, query.made, query.lists_all)
    for (range, verdict) in survey.by_verdict(decisions, query.joins_runs) {
      has_claim = has_claim or verdict.action == :send_claim
      row = claim_row(suppliers[verdict.supplier], title, range, verdict, collection.today)
      by_supplier[verdict.supplier].push(row)
    }
  }

  var report = Report {
    columns: ["supplier", "title", "issues", "date", "due", "claims", "action", "sent"],
    if_empty: "Nothing to claim.",
    needs_attention: has_claim,
  }

  for rows in take by_supplier { report.rows.append(rows) }
  report
}

// What's printed as CSV can be appended to the sent file, since only a new claim's row has a date.
fn claim_row(
  supplier: Str,
  title: Title,
  range: GapRange,
  verdict: Verdict,
  today: Date,
) -> List<Text> {
  [
    supplier,
    title.name,
    range.notation(),
    range.dates(),
    "{range.first.due}",
    "{verdict.claims_made}",
    verdict.action.word,
    if verdict.action == :send_claim { "{today}" } else { "" },
  ]
}
