// A title's publishing year: which issues come out, and which of them start a volume.
import time { Date, Day, Month }
import ./cover { Cover, Months, Span, Wording, whole_year }
import ./dates { Period, Seasons }

// How many issue numbers one issue takes. It's more than one for a combined issue.
type Width = Int where 1 <= it

// An issue that the calendar calls for, before it's numbered.
pub data Planned { cover: Cover, width: Width, opens_volume: Bool }

// The days of a month on which issues come out. Weekday 1 is Monday.
type Days = weekday(Int) | of_month(List<Day>)

// One issue, or with `days`, one on each of those days.
type Slot { months: Months, wording: Wording, width: Width, opens_volume: Bool, days: Days? = none }

// The publishing year starts with the first slot, in whatever month that is.
pub type Calendar { slots: List<Slot> = [], months_used: Int = 0 }
  // The slots go round the year once, in order.
  claim @months_used <= 12 and every slot in @slots { slot.end(@slots[0]) <= @months_used }
  claim every j in 0..@slots.size {
    every i in 0..j { @slots[i].end(@slots[0]) <= @slots[j].start(@slots[0]) }
  }

// How many months into the publishing year it starts.
spec fn Slot.start(self, opening: Slot) -> Int {
  (@months.first - opening.months.first).floor_mod(12)
}

spec fn Slot.end(self, opening: Slot) -> Int {
  @start(opening) + (@months.last - @months.first).floor_mod(12) + 1
}

pub type Problem = no_issues | unknown_issue(Text) | out_of_order(Text) | unknown_days

pub fn Problem.message(self) -> Text {
  match self {
    :no_issues => "a volume needs its issues, as in: volume Oct-Jun Jul+Aug Sep"
    :unknown_issue(word) =>
      "can't read the issue '{word}': write Mar, Jan-Jun, Jan/Feb, Jul+Aug, Summer*3 or Year"
    :out_of_order(word) =>
      "'{word}' is out of order or overlaps another issue: a pattern goes round the year once"
    :unknown_days => "expected a weekday or days of the month, as in: on Thursday, or: on 1 15"
  }
}

pub fn Calendar.new() -> Calendar { Calendar {} }

pub fn Calendar.is_empty(self) -> Bool { @slots.is_empty() }

// Adds the year's next volume, given the words for its issues, and perhaps "on" and their days.
pub fn Calendar.add_volume(edit self, words: [Str], seasons: Seasons) {
  days_at = words.find_where(word => word == "on") else words.size
  if days_at == 0 { fail Problem.no_issues }

  opening = @slots.size
  for word in words[..days_at] {
    issues = read_issues(word, seasons) else fail Problem.unknown_issue(word)
    for parts in issues { @add_issue(parts, word) }
  }

  @slots[opening].opens_volume = true
  if days_at == words.size { return }

  // Only plain months are split into days, so a weekly can have a single summer issue.
  days = read_days(words[days_at + 1..]) else fail Problem.unknown_days
  for edit slot in @slots[opening..] {
    is_plain_month = slot.wording == :months and month_count(slot.months) == 1 and slot.width == 1
    if is_plain_month { slot.days = days }
  }
}

const weekdays: [Str; 7] = [
  "monday", "tuesday", "wednesday", "thursday", "friday", "saturday", "sunday",
]

fn read_days(words: [Str]) -> Days? {
  if words is [word] and word.size >= 3 {
    return :weekday(try weekdays.find_where(name => name.starts_with(word.lower_ascii())) + 1)
  }

  var days = List<Day>()
  for word in words { days.push(try Day.of(try word.parse_digits(10))) }
  if days.is_empty() { none } else { :of_month(days) }
}

// A day that the month is too short for means its last day.
fn Days.has(self, date: Date) -> Bool {
  claim if self is :weekday(weekday) { result == (date.weekday() == weekday) }
  claim if self is :of_month(days) {
    result == any day in days {
      day == date.day or (day > date.day and cover.is_end_of_month(date))
    }
  }

  match self {
    :weekday(weekday) => date.weekday() == weekday
    :of_month(days) => days.any(day => date.with_day(day) == date)
  }
}

fn Calendar.add_issue(edit self, parts: [Slot], word: Str) {
  opening = parts[0]
  closing = parts[parts.size - 1]
  first_month = (@slots.first() else opening).months.first
  for part in parts {
    start = (part.months.first - first_month).floor_mod(12)
    end = start + month_count(part.months)
    if start < @months_used or end > 12 { fail Problem.out_of_order(word) }
    @months_used = end
  }

  @slots.push(Slot {
    months: Months { first: opening.months.first, last: closing.months.last },
    wording: opening.wording.through(closing.wording),
    width: parts.sum(part => part.width),
    opens_volume: false,
  })
}

fn month_count(months: Months) -> Int { (months.last - months.first).floor_mod(12) + 1 }

// Returns the issues that a word stands for, each as the parts that are combined in it.
fn read_issues(word: Str, seasons: Seasons) -> List<List<Slot>>? {
  if word.cut('-') is (from, some(to)) {
    (some(:month(first)), some(:month(last))) =
      (Period.read(from), Period.read(to)) else return none
    return List.filled_by(month_count(Months { first, last }), n => [
      monthly((first - 1 + n) % 12 + 1),
    ])
  }

  var parts = List<Slot>()
  for part in word.split('+') { parts.push(try read_part(part, seasons)) }
  [parts]
}

fn monthly(month: Month) -> Slot {
  Slot {
    months: Months { first: month, last: month },
    wording: :months,
    width: 1,
    opens_volume: false,
  }
}

// Reads Mar, Jan/Feb, Summer or Year, with an optional count of numbers as in Summer*3.
fn read_part(text: Str, seasons: Seasons) -> Slot? {
  (name, count) = text.cut('*')
  width = try Width.of(try (count else "1").parse_digits_max(10, 999))
  if name.equals_no_case_ascii("year") {
    return Slot { months: whole_year, wording: :years, width, opens_volume: false }
  }

  (from, to) = name.cut('/')
  opening = try Period.read(from)
  closing = try Period.read(to else from)
  wording: Wording = match (opening, closing) {
    (:season(first), :season(last)) => :seasons(first, last)
    else => :months
  }

  Slot { months: seasons.between(opening, closing), wording, width, opens_volume: false }
}

// The issues of the publishing year that starts in `year`, in order. It leaves out any whose dates
// fall outside the years 0 to 9999.
pub fn Calendar.plan(self, year: Int) -> List<Planned> {
  require -1 <= year <= 9999
  claim never panics
  claim every issue: Planned {
    result.has(issue) == any slot in @slots { slot.calls_for(issue, @slots[0], year) }
  }

  claim is_in_order(result)
  claim every issue in result { @is_in_months(issue, year, 0, 12) }

  var planned = List<Planned>()
  for done, slot in @slots {
    invariant planned.size <= done * 4_000_000 and done <= 12
    invariant every issue: Planned {
      planned.has(issue) == any at in 0..done { @slots[at].calls_for(issue, @slots[0], year) }
    }

    invariant is_in_order(planned)
    invariant done == 0 or done <= @slots[done - 1].end(@slots[0])
    invariant every issue in planned {
      done > 0 and @is_in_months(issue, year, 0, @slots[done - 1].end(@slots[0]))
    }

    is_next_year = slot.months.first < @slots[0].months.first
    span = slot.months.starting_in(if is_next_year { year + 1 } else { year }) else continue
    issues = slot.issues(span)
    prove every issue in issues {
      @is_in_months(issue, year, slot.start(@slots[0]), slot.end(@slots[0]))
    }

    planned.append(issues)
  }

  planned
}

fn Slot.issues(self, span: Span) -> List<Planned> {
  claim never panics
  claim result.size <= 4_000_000
  claim every issue: Planned { result.has(issue) == @has_issue(issue, span) }
  claim is_in_order(result)

  days = @days else return [
    Planned {
      cover: Cover { span, wording: @wording },
      width: @width,
      opens_volume: @opens_volume,
    },
  ]

  var issues = List<Planned>()
  dates = span.first.through(span.last)
  for done, date in dates {
    invariant issues.size <= done and is_in_order(issues)
    invariant issues.is_empty() == every at in 0..done { not days.has(dates[at]) }
    invariant every issue: Planned {
      issues.has(issue)
        == (@has_issue(issue, span)
          and issue.cover.span.first.day_number() < span.first.day_number() + done)
    }

    if not days.has(date) { continue }
    issues.push(Planned {
      cover: Cover { span: Span.of_day(date), wording: :days },
      width: @width,
      opens_volume: @opens_volume and issues.is_empty(),
    })
  }

  issues
}

spec fn Slot.calls_for(self, issue: Planned, opening: Slot, year: Int) -> Bool {
  require -1 <= year <= 9999

  years_on = (opening.months.first - 1 + @start(opening)) / 12
  @months.starting_in(year + years_on) is some(span) and @has_issue(issue, span)
}

// Of the issues on a slot's days, only the first may open a volume.
spec fn Slot.has_issue(self, issue: Planned, span: Span) -> Bool {
  if issue.width != @width { return false }
  days = @days
    else return issue.cover == Cover { span, wording: @wording }
      and issue.opens_volume == @opens_volume

  date = issue.cover.span.first
  is_first = every earlier: Date {
    if span.first.day_number() <= earlier.day_number() < date.day_number() { not days.has(earlier) }
  }

  issue.cover == Cover { span: Span.of_day(date), wording: :days }
    and span.first.day_number() <= date.day_number() <= span.last.day_number()
    and days.has(date)
    and issue.opens_volume == (@opens_volume and is_first)
}

pub spec fn is_in_order(issues: [Planned]) -> Bool {
  every j in 0..issues.size {
    every i in 0..j { issues[i].cover.span.is_before(issues[j].cover.span) }
  }
}

// The months are counted from the start of the publishing year, and `to` is left out.
spec fn Calendar.is_in_months(self, issue: Planned, year: Int, from: Int, to: Int) -> Bool {
  opening = @slots.first() else return false
  start = year * 12 + opening.months.first
  start + from <= month_number(issue.cover.span.first)
    and month_number(issue.cover.span.last) < start + to
}

pub spec fn Calendar.ends_before_year(self, issue: Planned, year: Int) -> Bool {
  opening = @slots.first() else return false
  month_number(issue.cover.span.last) < year * 12 + opening.months.first
}

spec fn month_number(date: Date) -> Int { date.year * 12 + date.month }

proof fn months_go_forward(a: Date, b: Date) {
  about month_number(a), month_number(b)
  claim if month_number(a) < month_number(b) { a.day_number() < b.day_number() }
}
