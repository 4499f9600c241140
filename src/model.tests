// Makes up a journal's history, walking through it a month at a time, and writes the files that
// staff would. The commands have to agree with the history. Making it uses none of their code.
import time { Date }
import ./audit
import ./catalog
import ./commands
import ./fixtures
import ./input
import ./inventory

// What comes out in a month. The last two take up the next month as well.
type Kind = single | nothing | two_months_one_number | two_months_two_numbers

type Offset = Int where 0 <= it <= 11
type Elapsed = Int where 0 <= it <= 59  // months since January 2000
type Lag = Int where 0 <= it <= 70

data Era { volume_month: Offset, kinds: [Kind; 12], least_months: Offset, is_continuous: Bool }

data Plan {
  eras: [Era; 3],
  suspended_from: Elapsed,
  suspended_months: Offset,
  lag: Lag,
  is_held: [Bool; 7],  // for each issue in turn, and then over again
}

data Made { volume: Int, first: Int, last: Int, first_month: Int, last_month: Int }

data History { patterns: Text, issues: List<Made> }

const names = ["Jan", "Feb", "Mar", "Apr", "May", "Jun", "Jul", "Aug", "Sep", "Oct", "Nov", "Dec"]

// What starts this many months into the volume. A volume always starts with an issue.
fn Era.kind_at(self, offset: Int) -> Kind {
  if offset > 0 and @kind_at(offset - 1) is :two_months_one_number | :two_months_two_numbers {
    return :nothing
  }

  kind = @kinds[offset]
  if (offset == 0 and kind == :nothing) or (offset == 11 and kind != :nothing) {
    :single
  } else {
    kind
  }
}

fn Era.offset_of(self, month: Int) -> Int { (month + 12 - @volume_month) % 12 }

fn Era.lines(self) -> Text {
  var text = "volume"
  for offset in 0..12 {
    name = names[(@volume_month + offset) % 12]
    next = names[(@volume_month + offset + 1) % 12]
    match @kind_at(offset) {
      :single => text.add(" {name}")
      :nothing => {}
      :two_months_one_number => text.add(" {name}/{next}")
      :two_months_two_numbers => text.add(" {name}+{next}")
    }
  }

  if @is_continuous { "{text}\ncontinuous\n" } else { "{text}\n" }
}

fn month_text(month: Int) -> Text { "{names[month % 12]} {2000 + month / 12}" }

fn first_day(month: Int) -> Date {
  Date { year: 2000 + month / 12, month: month % 12 + 1, day: 1 }
}

fn Plan.is_suspended(self, month: Int) -> Bool {
  @suspended_from <= month < @suspended_from + @suspended_months
}

fn Plan.history(self) -> History {
  var patterns = "title J\nlag {@lag} days\n", issues = List<Made>()
  var begun = 0, change_at = 0, free_at = 0, volume = 0, number = 0
  for month in 0..60 {
    is_change = begun < 3
      and month >= max(change_at, free_at)
      and @eras[begun].kind_at(@eras[begun].offset_of(month)) != :nothing
    if is_change { begun += 1 }
    if begun == 0 { continue }

    era = @eras[begun - 1]
    kind = era.kind_at(era.offset_of(month))
    if kind == :nothing { continue }

    opens_volume = era.offset_of(month) == 0
    if opens_volume { volume += 1 }
    number = if opens_volume and not era.is_continuous { 1 } else { number + 1 }
    if is_change {
      patterns.add("from {month_text(month)} as {volume}({number})\n{era.lines()}")
      change_at = month + 1 + 2 * era.least_months
    }

    first = number
    if kind == :two_months_two_numbers { number += 1 }
    last_month = if kind == :single { month } else { month + 1 }
    free_at = last_month + 1
    if not (@is_suspended(month) and @is_suspended(last_month)) {
      issues.push(Made { volume, first, last: number, first_month: month, last_month })
    }
  }

  if @suspended_months > 0 {
    last = @suspended_from + @suspended_months - 1
    patterns.add("suspended {month_text(@suspended_from)} to {month_text(last)}\n")
  }

  History { patterns: "{patterns}ceased 2004\n", issues }
}

fn Made.label(self) -> Text {
  if @first == @last { "{@volume}({@first})" } else { "{@volume}({@first}/{@last})" }
}

fn Made.date(self) -> Text {
  if @first_month == @last_month { return month_text(@first_month) }
  opening = if @last_month % 12 == 0 {
    month_text(@first_month)
  } else {
    "{names[@first_month % 12]}"
  }

  "{opening}/{month_text(@last_month)}"
}

fn rows_of(issues: [Made]) -> List<List<Text>> {
  issues.map(issue => ["J", issue.label(), issue.date()])
}

fn Plan.held(self, issues: [Made]) -> List<Made> {
  var held = List<Made>()
  for at, issue in issues {
    if @is_held[at % 7] { held.push(issue) }
  }

  held
}

// It's in reverse, and has a row for each number of a combined issue.
fn holdings_file(held: [Made]) -> Text {
  var text = "title,issues\n"
  for issue in held.reversed() {
    for number in issue.first..=issue.last { text.add("J,{issue.volume}({number})\n") }
  }

  text
}

test "the run and both conversions match the history" (plan: Plan, month: Elapsed) {
  History { patterns, issues } = plan.history()
  titles = catalog.read(patterns).titles()
  expect commands.expected_run(titles, none, none, first_day(59)).rows == rows_of(issues)

  dated = issues.filter(issue => issue.first_month <= month <= issue.last_month)
  expect commands.numbers_of(titles[0], month_text(month)).rows == rows_of(dated)
  for issue in dated {
    expect commands.dates_of(titles[0], "{issue.volume}", "{issue.last}").rows == rows_of([issue])
  }
}

test "the printed coverage expands to the issues held, and is as short as can be" (plan: Plan) {
  History { patterns, issues } = plan.history()
  known = catalog.read(patterns)
  held = plan.held(issues)
  ranges = commands.coverage_ranges(known.titles(), inventory.read(holdings_file(held), known))
  expect commands.held_issues(known.titles(), inventory.read(ranges.to_csv(), known)).rows
    == rows_of(held)
  expect ranges.rows.sum(row => row[2].to_int() else panic("it's a count")) == held.size

  starts = List
    .filled_by(issues.size, at => at)
    .count(at => held.has(issues[at]) and (at == 0 or not held.has(issues[at - 1])))
  expect ranges.rows.size == starts
}

test "the gaps match the history" (plan: Plan, month: Elapsed, extra_days: Lag) {
  History { patterns, issues } = plan.history()
  known = catalog.read(patterns)
  held = plan.held(issues)
  today = first_day(month).plus_days(extra_days) else panic("it's in the calendar")

  var late = List<(Text, Text)>()
  for issue in issues {
    is_due = time.days_between(first_day(issue.last_month + 1), today) >= plan.lag
    is_excused = plan.is_suspended(issue.first_month) or plan.is_suspended(issue.last_month)
    is_missing = today.year > 2004 or held.any(other => other.first_month > issue.first_month)
    if is_due and not is_excused and not held.has(issue) {
      late.push((issue.label(), if is_missing { "missing" } else { "overdue" }))
    }
  }

  listed = inventory.read(holdings_file(held), known)
  report = commands.late_issues(known.titles(), listed, none, today)
  expect report.rows.map(row => (copy row[1], copy row[4])) == late
}

test "a citation is flagged just if its issue has another date" (plan: Plan, month: Elapsed) {
  History { patterns, issues } = plan.history()
  var text = "id,title,volume,issue,date\n"
  for issue in issues {
    text.add("{issue.label()},J,{issue.volume},{issue.last},{month_text(month)}\n")
  }

  rows = audit.check_citations(text, catalog.read(patterns), first_day(59)).rows
  for issue in issues {
    suggested = rows.filter(row => row[0] == issue.label()).map(row => (copy row[5], copy row[6]))
    if issue.first_month <= month <= issue.last_month {
      expect suggested.is_empty()
    } else {
      expect suggested.has((issue.label(), issue.date()))
      expect suggested.all(((label, date)) => rows_of(issues).has(["J", label, date]))
    }
  }
}

// Lines that make sense alone, at the ends of the calendar and of the numbers as well as between.
const odd_lines: List<Text> = [
  "from 0000 as 0(0)\nvolume Year\nceased 0003",
  "from Dec 9990 as 1(1)\nvolume Winter Spring*999",
  "from Jan 9995 as 3(2)\nvolume Jan-Feb on 31\nvolume Dec on Fri",
  "from Dec 9999 as 999999999(999999999)\nvolume Dec",
  "from Mar 9992 as 2(5)",
  "continuous",
  "suspended since 9996",
  "suspended Winter 9991/92",
  "combined 3(2/3)",
  "ceased 9999",
]

type OddLine = Int where 0 <= it < 10

test "odd input is answered or refused, and never crashes a command" (
  lines: [OddLine; 3],
  has_long_lag: Bool,
  near: fixtures.NearLabel,
  text: Text,
) {
  lag = if has_long_lag { 999_999_999 } else { 0 }
  known = catalog.read(
    "title J\nlag {lag} days\n{lines.map(at => copy odd_lines[at]).join("\n")}"
  ) catch _ {
    return
  }

  titles = known.titles()
  today = Date { year: 9999, month: 12, day: 31 }
  label = near.label()

  for date in ["0000", "Winter 0000", "Winter 9999", "9999-12-31", "9995/96", text] {
    _ = commands.numbers_of(titles[0], date) catch commands.BadArgument(_) {}
    cited = "id,title,volume,issue,date\n1,J,{label.volume},{label.numbers_text()},{date}"
    _ = audit.check_citations(cited, known, today) catch input.BadLine(_) {}
  }

  for held in ["{label}", "{label}-3", "1(0/999999999)", text] {
    listed = inventory.read("title,issues\nJ,{held}", known) catch _ { continue }
    _ = commands.coverage_ranges(titles, listed) catch input.BadLine(_) {}
    _ = commands.late_issues(titles, listed, none, today) catch input.BadLine(_) {}
  }
}
