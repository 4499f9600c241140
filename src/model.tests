// The commands have to agree with the made-up histories of src/history.tests.
import time { Date, Day }
import ./audit
import ./catalog
import ./commands { ClaimQuery, GapQuery }
import ./fixtures { collection_of }
import ./history { Elapsed, History, Lag, Made, Plan, day_text, first_day, last_day, month_text }
import ./input
import ./label { Label }
import ./sent
import ./subscriptions

fn after(day: Date, days: Int) -> Date { day.plus_days(days) else panic("it's in the calendar") }

fn rows_of(issues: [Made]) -> List<List<Text>> {
  issues.map(issue => ["J", issue.label(), issue.date])
}

// Which of a history's issues have come.
data Arrivals {
  is_held: [Bool; 7],       // for each issue in turn, and then over again
  months_stopped: Elapsed,  // for how long none has come, at the end of 2004
}

fn Arrivals.held(self, issues: [Made]) -> List<Made> {
  var held = List<Made>()
  for at, issue in issues {
    if @is_held[at % 7] and issue.start <= last_day(59 - @months_stopped) { held.push(issue) }
  }

  held
}

// The first volume that begins after next year.
fn first_too_far(issues: [Made], today: Date) -> Int? {
  openings = issues.chunks_by(issue => issue.volume).map(volume => copy volume[0])
  openings.first_where(issue => issue.start.year > today.year + 1)?.volume
}

// It's in reverse, and has a row for each number of a combined issue.
fn holdings_file(held: [Made]) -> Text {
  var text = "title,issues\n"
  for issue in held.reversed() {
    for number in issue.first..=issue.last { text.add("J,{issue.volume}({number})\n") }
  }

  text
}

// A date on the command line.
type When = month(Elapsed) | day(Elapsed, Day) | year_of(Elapsed)

data Written { text: Text, start: Date, end: Date }

fn When.written(self) -> Written {
  match self {
    :month(month) => Written {
      text: month_text(month),
      start: first_day(month),
      end: last_day(month),
    }
    :day(month, number) => {
      day = first_day(month).with_day(number)
      Written { text: day_text(day), start: day, end: day }
    }
    :year_of(month) => {
      january = month - month % 12
      Written {
        text: "{2000 + month / 12}",
        start: first_day(january),
        end: last_day(january + 11),
      }
    }
  }
}

test "the run and both conversions match the history" (plan: Plan, when: When, until: When) {
  History { patterns, issues } = plan.history()
  titles = catalog.read(patterns).titles()
  expect commands.expected_run(titles, none, none, first_day(59)).rows
    == rows_of(issues.filter(issue => issue.start.year <= 2004))

  date = when.written()
  last = until.written()
  expect commands.expected_run(titles, date.text, last.text, first_day(0)).rows
    == rows_of(issues.filter(issue => issue.end >= date.start and issue.start <= last.end))

  dated = issues.filter(issue => issue.end >= date.start and issue.start <= date.end)
  expect commands.numbers_of(titles[0], date.text).rows == rows_of(dated)
  for issue in dated {
    expect commands.dates_of(titles[0], "{issue.volume}", "{issue.last}").rows == rows_of([issue])
  }

  volume = dated.last()?.volume else 1
  expect commands.dates_of(titles[0], "{volume}", "").rows
    == rows_of(issues.filter(issue => issue.volume == volume))
}

test "the run since a date has that date's issues, whatever day it is" (
  plan: Plan,
  when: When,
  now: Elapsed,
) {
  History { patterns, issues } = plan.history()
  since = when.written()
  today = first_day(now)
  last_year = max(today.year, since.end.year)
  expect commands.expected_run(catalog.read(patterns).titles(), since.text, none, today).rows
    == rows_of(issues.filter(issue => issue.end >= since.start and issue.start.year <= last_year))
}

test "the printed coverage expands to the issues held, and is as short as can be" (
  plan: Plan,
  arrivals: Arrivals,
) {
  History { patterns, issues } = plan.history()
  known = catalog.read(patterns)
  held = arrivals.held(issues)
  today = first_day(59)
  ranges = commands.coverage_ranges(collection_of(known, holdings_file(held), today))
  expect commands.held_issues(collection_of(known, ranges.to_csv(), today)).rows == rows_of(held)
  expect ranges.rows.sum(row => row[2].to_int() else panic("it's a count")) == held.size

  starts = List
    .filled_by(issues.size, at => at)
    .count(at => held.has(issues[at]) and (at == 0 or not held.has(issues[at - 1])))
  expect ranges.rows.size == starts
}

// What --ranges should make of these rows, whose numbers, date and due day start at column `at`.
// `odd` is what's held that may not have been predicted.
fn in_ranges(
  rows: [List<Text>],
  at: Int,
  plan: Plan,
  issues: [Made],
  odd: [Label] = [],
) -> List<List<Text>> {
  var runs = List<List<List<Text>>>()
  for i, row in rows {
    if i == 0 or not share_row(rows[i - 1], row, at, plan, issues, odd) { runs.push([]) }
    runs[runs.size - 1].push(row)
  }

  runs.map(run => {
    var row = copy run[0]
    [_, .., last] = run else return row
    (volume, numbers) = last[at].cut('(')
    row[at] = if row[at].starts_with("{volume}(") {
      "{row[at].trim_suffix(")")}-{numbers else panic("it's a label")}"
    } else {
      "{row[at]}-{last[at]}"
    }

    row[at + 1] = "{row[at + 1]} to {last[at + 1]}"
    row
  })
}

fn share_row(row: [Text], next: [Text], at: Int, plan: Plan, issues: [Made], odd: [Label]) -> Bool {
  position = issues.find_where(issue => issue.date == row[at + 1]) else panic("it's expected")
  [from, to] = fixtures.labels("{row[at]} {next[at]}") else panic("each has one label")
  row[..at] == next[..at]
    and row[at + 3..] == next[at + 3..]
    and issues[position + 1].date == next[at + 1]
    and plan.days_suspended(Made { ..issues[position], end: issues[position + 1].end }) == 0
    and not odd.any(label => from < label and label < to)
}

test "the gaps match the history" (
  plan: Plan,
  arrivals: Arrivals,
  month: Elapsed,
  extra_days: Lag,
  when: When,
) {
  History { patterns, issues } = plan.history()
  known = catalog.read(patterns)
  var held = arrivals.held(issues)
  today = after(first_day(59 - month), extra_days)
  since = when.written()
  if first_too_far(issues, today) is some(limit) and held.any(issue => issue.volume >= limit) {
    too_far = collection_of(known, holdings_file(held), today)
    expect commands.late_issues(too_far) fails input.BadLine { .. }
    held.retain(issue => issue.volume < limit)
  }

  var late = List<List<Text>>(), late_since = List<List<Text>>()
  for issue in issues {
    due = after(issue.end, plan.lag)
    if today <= due or plan.days_suspended(issue) > 0 or held.has(issue) { continue }

    has_ceased = plan.ceased() is some(end) and today > end
    status = if has_ceased or held.any(other => other.start > issue.start) {
      "missing"
    } else {
      "overdue"
    }

    row: List<Text> = ["J", issue.label(), issue.date, "{due}", status]
    late.push(row)
    if issue.end >= since.start { late_since.push(row) }
  }

  collection = collection_of(known, holdings_file(held), today)
  expect commands.late_issues(collection).rows == late
  expect commands.late_issues(collection, GapQuery { since: since.text }).rows == late_since

  ranges = commands.late_issues(collection, GapQuery { since: since.text, joins_runs: true })
  expect ranges.rows == in_ranges(late_since, 1, plan, issues)
  expect ranges.needs_attention == not late_since.is_empty()
}

type Supplier = north | north_in_capitals | west | blank

table Supplier.text(self) -> Str {
  :north             => "North"
  :north_in_capitals => "NORTH"
  :west              => "=West, Ltd"
  :blank             => ""
}

type Wait = Int where 0 <= it <= 2
type Length = Int where 0 <= it <= 700

// The plan for one subscription. It starts `wait` days after the last, so an issue often meets two.
data Renewal { wait: Wait, days: Length, supplier: Supplier, window: Length?, row: Wait }

data SubscriptionPlan {
  from: Elapsed,
  renewals: [Renewal; 3],
  has_no_start: Bool,
  has_no_end: Bool,
}

data Subscription { start: Date?, end: Date?, renewal: Renewal }

// Earliest first.
fn SubscriptionPlan.by_date(self) -> List<Subscription> {
  var dated = List<Subscription>(), free_from = first_day(@from)
  for renewal in @renewals {
    start = after(free_from, renewal.wait)
    dated.push(Subscription { start, end: after(start, renewal.days), renewal })
    free_from = after(start, renewal.days + 1)
  }

  if @has_no_start { dated[0].start = none }
  if @has_no_end { dated[2].end = none }
  dated
}

fn SubscriptionPlan.in_file_order(self) -> List<Subscription> {
  @by_date().sorted_by(each => each.renewal.row)
}

fn SubscriptionPlan.file(self) -> Text {
  var text = "title,from,to,supplier,window\n"
  for Subscription { start, end, renewal } in @in_file_order() {
    from = start.map(day => day_text(day)) else ""
    to = end.map(day => "{day}") else ""
    text.add(
      "j,{from},{to},\"{renewal.supplier.text()}\",{renewal.window.map(n => "{n}") else ""}\n"
    )
  }

  text
}

fn SubscriptionPlan.renewal_for(self, issue: Made) -> Renewal? {
  @by_date()
    .first_where(
      each => (each.start else issue.end) <= issue.end
        and (each.end else issue.start) >= issue.start
    )?.renewal
}

table Age       | days: Int {
  long_ago      | 400
  two_months    | 60
  month_and_day | 31
  month         | 30
  under_a_month | 29
  today         | 0
  tomorrow      | -1
}

// A claim for all the issues but a few at each end, so that claims often meet gaps and each other.
data Letter { left_off_start: Elapsed, left_off_end: Elapsed, age: Age }

fn Letter.issues(self, issues: [Made]) -> [Made] {
  rest = issues[min(@left_off_start, issues.size)..]
  rest[..max(rest.size - @left_off_end, 0)]
}

fn sent_file(letters: [Letter], issues: [Made], today: Date) -> Text {
  var text = "title,issues,sent\n"
  for letter in letters {
    named = letter.issues(issues)
    (some(first), some(last)) = (named.first(), named.last()) else continue
    entry = "{first.volume}({first.last})-{last.volume}({last.last})"
    text.add("J,{entry},{after(today, -letter.age.days)}\n")
  }

  text
}

test "the subscribed gaps and the claims match the history" (
  plan: Plan,
  arrivals: Arrivals,
  subscribed: SubscriptionPlan,
  letters: [Letter; 6],
  when: When,
) {
  History { patterns, issues } = plan.history()
  known = catalog.read(patterns)
  titles = known.titles()
  today = last_day(59)
  since = when.written()
  held = arrivals.held(issues)
  claimable = issues.filter(issue => issue.start <= today)

  collection = collection_of(known, holdings_file(held), today)
  all_gaps = commands.late_issues(collection, GapQuery { since: since.text }).rows
  suppliers = subscribed.in_file_order().map(each => "{each.renewal.supplier.text()}")
  var gaps = List<List<Text>>(), rows = List<List<Text>>()
  for issue in claimable {
    gap = all_gaps.first_where(row => row[1] == issue.label()) else continue
    renewal = subscribed.renewal_for(issue) else continue
    gaps.push(gap)

    due = after(issue.end, plan.lag)
    ages = Set.of(
      letters
        .filter(letter => issue.start <= after(today, -letter.age.days) <= today)
        .filter(letter => letter.issues(claimable).has(issue))
        .map(letter => letter.age.days)
    ).keys()
    action = match (ages.min(), renewal.window) {
      (some(latest), _) if latest < 30 => "wait"
      (some(_), _) if ages.size >= 3 => "give up"
      (none, some(window)) if today > after(due, window) => "too late"
      else => "claim"
    }

    supplier = suppliers.first_where(name => name.equals_no_case_ascii(renewal.supplier.text()))
      else panic("it's in the file")
    date = if action == "claim" { "2004-12-31" } else { "" }
    rows.push([supplier, "J", issue.label(), issue.date, "{due}", "{ages.size}", action, date])
  }

  rows.sort_by(row => suppliers.find(row[0]) else panic("it's in the file"))
  to_claim = rows.filter(row => row[6] == "claim")

  taken = subscriptions.read(subscribed.file(), known)
  made = sent.read(sent_file(letters, claimable, today), known, titles, today)
  gap_query = GapQuery { since: since.text, taken }
  expect commands.late_issues(collection, gap_query).rows == gaps
  expect commands.late_issues(collection, GapQuery { ..gap_query, joins_runs: true }).rows
    == in_ranges(gaps, 1, plan, issues)
  for lists_all in [false, true] {
    query = ClaimQuery { taken, made, since: since.text, lists_all }
    report = commands.claims_due(collection, query)
    expect report.rows == if lists_all { rows } else { to_claim }
    expect report.needs_attention == not to_claim.is_empty()

    ranges = commands.claims_due(collection, ClaimQuery { ..query, joins_runs: true })
    expect ranges.rows == in_ranges(report.rows, 2, plan, issues)
    expect ranges.needs_attention == report.needs_attention
  }
}

// A run of the daily routine, some days after the last. What's held may be quite different.
data Visit { days_later: Lag, lists_all: Bool, joins_runs: Bool, held: [fixtures.NearLabel; 3] }

test "if the output is appended, an issue is claimed 30 days apart, and three times at most" (
  plan: Plan,
  subscribed: SubscriptionPlan,
  visits: [Visit; 7],
) {
  History { patterns, issues } = plan.history()
  known = catalog.read(patterns)
  titles = known.titles()
  taken = subscriptions.read(subscribed.file(), known)
  var today = first_day(48), file = "", claimed = Map<Text, List<Date>>()
  for visit in visits {
    today = after(today, visit.days_later)
    held = visit.held
      .map(near => near.label())
      .filter(label => issues.any(issue => issue.volume == label.volume and issue.start <= today))
    collection =
      collection_of(known, "title,issues\nJ,{held.map(label => "{label}").join(";")}", today)
    made = sent.read(file, known, titles, today)
    query = ClaimQuery { taken, made, lists_all: visit.lists_all }
    report = commands.claims_due(collection, query)

    // If ranges are appended, the later counts show that they claimed just this report's issues.
    ranges = commands.claims_due(collection, ClaimQuery { ..query, joins_runs: true })
    file.add(if visit.joins_runs { ranges.to_csv() } else { report.to_csv() })

    // An issue keeps its cover date, whichever of its numbers are lacking.
    for row in report.rows {
      edit days = claimed.get_or_insert(row[3], [])
      expect row[5] == "{days.size}"
      if row[6] != "claim" { continue }

      expect days.size < 3 and days.all(day => after(day, 30) <= today)
      days.push(today)
    }
  }
}

// One end of a range in the sent file. The patterns may never have called for it.
data End { near: fixtures.NearLabel, is_whole_volume: Bool }

fn End.text(self) -> Text {
  if @is_whole_volume { "{@near.volume}" } else { "{@near.label()}" }
}

// Its first and last numbers, each after its volume. No history counts up to a million.
fn End.bounds(self) -> ((Int, Int), (Int, Int)) {
  Label { volume, first, last } = @near.label()
  if @is_whole_volume {
    ((volume, 0), (volume, 1_000_000))
  } else {
    ((volume, first), (volume, last))
  }
}

test "a sent range counts for just the expected issues between its ends, whatever those are" (
  plan: Plan,
  ends: [End; 4],
) {
  History { patterns, issues } = plan.history()
  known = catalog.read(patterns)
  titles = known.titles()
  for from in ends {
    for to in ends {
      (start, end) = (from.bounds().0, to.bounds().1)
      if start > end { continue }

      // By then, every issue of the history has begun, and so has every volume that an end names.
      file = "title,issues,sent\nJ,{from.text()}-{to.text()},2010-01-01"
      made = sent.read(file, known, titles, first_day(120))
      for issue in issues {
        Made { volume, first, last, .. } = issue
        is_between = List
          .filled_by(last - first + 1, at => (volume, first + at))
          .any(number => start <= number and number <= end)
        expect made.days_for(titles[0], Label { volume, first, last }).is_empty() != is_between
      }
    }
  }
}

test "held issues that weren't predicted are covered, and satisfy just their numbers" (
  plan: Plan,
  odd: List<fixtures.NearLabel>,
) {
  History { patterns, issues } = plan.history()
  known = catalog.read(patterns)
  today = first_day(59)
  var held = odd.map(near => near.label())
  if plan.ceased() is none {
    // A volume that's past the end of the history would begin after next year too.
    limit = first_too_far(issues, today) else (issues[issues.size - 1].volume + 1)
    held.retain(label => label.volume < limit)
  }

  collection =
    collection_of(known, "title,issues\nJ,{held.map(label => "{label}").join(";")}", today)
  ranges = commands.coverage_ranges(collection)
  items = commands.held_issues(collection).rows
  expect commands.held_issues(collection_of(known, ranges.to_csv(), today)).rows == items
  expect ranges.rows.sum(row => row[2].to_int() else panic("it's a count")) == items.size

  var late = List<Text>()
  for issue in issues {
    if time.days_between(issue.end, today) <= plan.lag or plan.days_suspended(issue) > 0 {
      continue
    }

    // Listing a part of an expected issue lists all of it.
    in_volume = held.filter(label => label.volume == issue.volume)
    if in_volume.any(label => issue.first <= label.first and label.last <= issue.last) { continue }

    lacking = List
      .filled_by(issue.last - issue.first + 1, at => issue.first + at)
      .filter(number => not in_volume.any(label => label.first <= number <= label.last))
    if (lacking.first(), lacking.last()) is (some(first), some(last)) {
      late.push(Made { ..issue, first, last }.label())
    }
  }

  rows = commands.late_issues(collection).rows
  expect rows.map(row => copy row[1]) == late
  expect commands.late_issues(collection, GapQuery { joins_runs: true }).rows
    == in_ranges(rows, 1, plan, issues, held)
}

// Gives the coverage, having checked that it reads back, or else why the entry was refused.
fn coverage_of(entry: Str, known: catalog.Catalog, today: Date) -> Text {
  collection = collection_of(known, "title,issues\nJ,{entry}", today)
  ranges = commands.coverage_ranges(collection).to_csv() catch input.BadLine(e) { return e.message }

  expect commands.held_issues(collection_of(known, ranges, today)).rows
    == commands.held_issues(collection).rows
  ranges
}

test "the day only decides whether holdings name a volume that begins after next year" (
  plan: Plan,
  now: Elapsed,
) {
  History { patterns, issues } = plan.history()
  known = catalog.read(patterns)

  // It may be years before the title begins.
  today = first_day(now).plus_months(-24) else panic("it's in the calendar")
  limit = first_too_far(issues, today)
  near = limit else issues.last()?.volume else 0

  for volume in max(near - 1, 0)..=near + 1 {
    // The history doesn't say when its next volume would begin.
    if volume > near and limit is none and plan.ceased() is none { continue }

    for form in ["V", "V(1)", "V(999)", "V(1/2)", "V(1-2)", "0-V", "V-0", "0(1)-V(1)"] {
      entry = form.replace("V", "{volume}")
      expect coverage_of(entry, known, today)
        == if limit is some(first) and volume >= first {
          "volume {volume} can't be held yet: volumes from {first} on begin after next year"
        } else {
          coverage_of(entry, known, fixtures.day("9999-12-31"))
        }
    }
  }
}

// The issue has the cited volume or the cited number, or has them the other way round.
fn is_near(volume: Int, number: Int, issue: Made) -> Bool {
  issue.volume == volume
    or issue.first <= number <= issue.last
    or (issue.volume == number and issue.first <= volume <= issue.last)
}

test "a citation is flagged just if its issue has another date" (plan: Plan, month: Elapsed) {
  History { patterns, issues } = plan.history()
  cited = issues.filter(issue => issue.start.year <= 2004)
  var text = "id,title,volume,issue,date\n"
  for issue in cited {
    text.add("{issue.label()},J,{issue.volume},{issue.last},{month_text(month)}\n")
  }

  report = audit.check_citations(text, catalog.read(patterns), first_day(59))
  by_id = report.rows.group_by(row => copy row[0])
  dated = issues.filter(issue => issue.is_in_month(month))
  for issue in cited {
    rows = by_id.get(issue.label()) else []
    if issue.is_in_month(month) {
      expect rows.is_empty()
      continue
    }

    likely =
      [issue] + dated.filter(other => dated.size == 1 or is_near(issue.volume, issue.last, other))
    offered =
      likely.count(other => rows.any(row => row[5] == other.label() and row[6] == other.date))
    expect offered == rows.size and offered == min(likely.size, 3)
  }
}

test "a whole volume is flagged just if none of its issues has the date" (plan: Plan, when: When) {
  History { patterns, issues } = plan.history()
  date = when.written()
  last_volume = issues.last_where(issue => issue.start.year <= 2004)?.volume else 0
  var text = "id,title,volume,issue,date\n"
  for volume in 0..=last_volume { text.add("{volume},J,{volume},,{date.text}\n") }

  report = audit.check_citations(text, catalog.read(patterns), first_day(59))
  dated = issues.filter(issue => issue.end >= date.start and issue.start <= date.end)
  for volume in 0..=last_volume {
    rows = report.rows.filter(row => row[0] == "{volume}")
    expect rows.is_empty() == dated.any(issue => issue.volume == volume)
    if rows.is_empty() { continue }

    likely = Set.of(
      (issues.filter(issue => issue.volume == volume) + dated).map(issue => "{issue.volume}")
    )
    offered = rows.map(row => copy row[5]).filter(cell => not cell.is_empty())
    expect likely.has_all(Set.of(offered)) and Set.of(offered).size == min(likely.size, 3)
  }
}

type YearsOn = Int where 0 <= it <= 3

// A citation that's dated near the end of next year, where the predicted run may stop.
data Ahead { near: fixtures.NearLabel, has_issue: Bool, years_on: YearsOn }

const date_forms: List<Text> = ["Y", "Jan Y", "Dec Y", "Jan/Jun Y", "Winter Y", "Fall/Spring Y"]

test "what's said of a citation is the same alone as among any others" (
  plan: Plan,
  years_in: YearsOn,
  drawn: [Ahead; 4],
) {
  known = catalog.read(plan.history().patterns)
  today = first_day(12 * years_in)
  header = "id,title,volume,issue,date\n"

  // The first row takes the run past every other row's date.
  var rows: List<Text> = ["far,J,999,1,2012\n"]
  for Ahead { near, has_issue, years_on } in drawn {
    issue = if has_issue { near.label().numbers_text() } else { "" }
    for form in date_forms {
      date = form.replace("Y", "{today.year + years_on}")
      rows.push("id,J,{near.volume},{issue},{date}\n")
    }
  }

  expect audit.check_citations(header + rows.join(""), known, today).rows
    == rows.flat_map(row => audit.check_citations(header + row, known, today).rows)
}
