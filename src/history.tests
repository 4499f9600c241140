// Makes up a journal's history, walking through it a month at a time, and writes the patterns that
// staff would. It uses none of the program's code, so that src/model.tests can judge that by it.
import time { Date, Day }

// What starts in a month. `single` is split into days if its volume has any.
table Kind               | months: Int | numbers: Int | style: Style {
  single                 | 1           | 1            | :month
  nothing                | 1           | 0            | :month
  two_months_one_number  | 2           | 1            | :month
  two_months_two_numbers | 2           | 2            | :month
  season                 | 3           | 1            | :season
  season_three_numbers   | 3           | 3            | :season
  two_seasons            | 6           | 2            | :season
  annual                 | 12          | 1            | :year
}

pub type Style = day | month | season | year
pub type Elapsed = Int where 0 <= it <= 59  // months since January 2000
pub type Lag = Int where 0 <= it <= 70
type Offset = Int where 0 <= it <= 11
type Weekday = Int where 0 <= it <= 6
type Few = Int where 0 <= it <= 2

type Days = whole_month | weekly(Weekday) | twice_a_month(Day, Day)

data Era {
  volume_month: Offset,
  kinds: [Kind; 12],
  more_volumes: [Offset; 2],  // An issue that starts this many months in opens a volume too.
  days: [Days; 3],            // for each of the year's volumes
  least_months: Offset,
  lead_months: Offset,  // how early its `from` date may start
  is_continuous: Bool,
  reuses_suspended_numbers: Bool,
}

// A suspension. It starts `wait` months after the last one, so the two often meet.
data Pause { wait: Few, first_day: Day?, months: Offset }

// The first issue from this month on is combined, just once, with up to `more` that follow it.
data Join { month: Elapsed, more: Few }

pub type Plan {
  eras: [Era; 3],
  has_winter_in_january: Bool,
  suspended_from: Elapsed,
  pauses: [Pause; 2],
  joins: [Join; 2],
  ceased_in_2004: (Offset, Day)?,
  pub lag: Lag,
}

pub data Made {
  volume: Int,
  first: Int,
  last: Int,
  start: Date,
  end: Date,
  style: Style,
  date: Text = "",
  is_joined: Bool = false,
}

// Unless the title ceases, the issues go on to 2006, which is past all that the tests ask about.
pub data History { patterns: Text, issues: List<Made> }

const names = ["Jan", "Feb", "Mar", "Apr", "May", "Jun", "Jul", "Aug", "Sep", "Oct", "Nov", "Dec"]
const seasons = ["Winter", "Spring", "Summer", "Fall"]
const weekdays = ["Saturday", "Sun", "Monday", "Tues", "Wed", "Thursday", "Fri"]  // from 1 Jan 2000

pub fn month_text(month: Int) -> Text { "{names[month % 12]} {2000 + month / 12}" }

pub fn day_text(day: Date) -> Text { "{day.day} {names[day.month - 1]} {day.year}" }

pub fn first_day(month: Int) -> Date {
  Date { year: 2000 + month / 12, month: month % 12 + 1, day: 1 }
}

pub fn last_day(month: Int) -> Date { first_day(month).with_day(31) }

fn Plan.months_into_winter(self, month: Int) -> Int {
  (if @has_winter_in_january { month } else { month + 1 }) % 12
}

fn Plan.name_of(self, month: Int, style: Style) -> Str {
  if style == :season { seasons[@months_into_winter(month) / 3] } else { names[month % 12] }
}

// A month of an era's publishing year.
data Step { kind: Kind, opens_volume: Bool, days: Days }

// The year always starts with an issue. A kind that doesn't fit where it falls becomes a single.
fn Plan.steps(self, era: Era) -> List<Step> {
  var steps = List<Step>(), free_at = 0, volumes = 0
  for offset, wanted in era.kinds {
    month = era.volume_month + offset
    fits = offset + wanted.months <= 12
      and (wanted != :nothing or offset > 0)
      and (wanted != :annual or month == 0)
      and (wanted.style != :season or @months_into_winter(month) % 3 == 0)
    kind: Kind = if offset < free_at { :nothing } else if fits { wanted } else { :single }
    free_at = max(free_at, offset + kind.months)

    opens_volume = offset == 0 or (kind != :nothing and era.more_volumes.has(offset))
    if opens_volume { volumes += 1 }
    steps.push(Step { kind, opens_volume, days: era.days[volumes - 1] })
  }

  steps
}

fn Plan.lines(self, era: Era) -> Text {
  var text = "", ending = ""
  for offset, step in @steps(era) {
    if step.opens_volume { text.add("{ending}volume") }
    ending = match step.days {
      :whole_month => "\n"
      :weekly(weekday) => " on {weekdays[weekday]}\n"
      :twice_a_month(one, other) => " on {one} {other}\n"
    }

    month = era.volume_month + offset
    opening = @name_of(month, step.kind.style)
    closing = @name_of(month + step.kind.months - 1, step.kind.style)
    match step.kind {
      :nothing => {}
      :single | :season => text.add(" {opening}")
      :two_months_one_number => text.add(" {opening}/{closing}")
      :two_months_two_numbers | :two_seasons => text.add(" {opening}+{closing}")
      :season_three_numbers => text.add(" {opening}*3")
      :annual => text.add(" Year")
    }
  }

  if era.is_continuous { "{text}{ending}continuous\n" } else { "{text}{ending}" }
}

// The first and last day of each issue that starts in this month.
fn Step.covers(self, month: Int) -> List<(Date, Date)> {
  end = last_day(month + @kind.months - 1)
  if @kind != :single { return [(first_day(month), end)] }

  all = first_day(month).through(end)
  days = match @days {
    :whole_month => return [(first_day(month), end)]
    :weekly(weekday) => all.filter(day => time.days_between(first_day(0), day) % 7 == weekday)
    :twice_a_month(one, other) =>
      all.filter(day => day.day == min(one, end.day) or day.day == min(other, end.day))
  }

  days.map(day => (day, day))
}

// Numbers this month's issues, given the volume and the number that were last used.
fn Step.issues(self, era: Era, month: Int, last_volume: Int, last_number: Int) -> List<Made> {
  if @kind == :nothing { return [] }

  var issues = List<Made>(), volume = last_volume, number = last_number
  for at, (start, end) in @covers(month) {
    opens_volume = @opens_volume and at == 0
    if opens_volume { volume += 1 }
    first = if opens_volume and not era.is_continuous { 1 } else { number + 1 }
    number = first + @kind.numbers - 1
    style: Style = if start == end { :day } else { @kind.style }
    issues.push(Made { volume, first, last: number, start, end, style })
  }

  issues
}

pub fn Plan.ceased(self) -> Date? {
  (month, day) = try @ceased_in_2004
  first_day(48 + month).with_day(day)
}

fn Plan.suspensions(self) -> List<(Date, Date)> {
  var found = List<(Date, Date)>(), month: Int = @suspended_from
  for pause in @pauses {
    month += pause.wait
    start = first_day(month).with_day(pause.first_day else 1)
    month += pause.months
    if pause.months > 0 { found.push((start, last_day(month - 1))) }
  }

  found
}

pub fn Plan.days_suspended(self, issue: Made) -> Int {
  @suspensions().sum(((start, end)) => {
    max(0, time.days_between(max(start, issue.start), min(end, issue.end)) + 1)
  })
}

pub fn Plan.history(self) -> History {
  var patterns = @opening_lines(), issues = List<Made>()
  var begun = 0, begun_at = -1, change_at = 0, free_at = 0, volume = 0, number = 0
  years = @eras.map(era => @steps(era))
  for month in 0..84 {
    if @ceased() is some(end) and first_day(month) > end { break }

    steps = List.filled_by(3, at => years[at][(month + 12 - @eras[at].volume_month) % 12])
    is_change = begun < 3 and month >= max(change_at, free_at) and steps[begun].kind != :nothing
    if is_change { begun += 1 }
    if begun == 0 or steps[begun - 1].kind == :nothing { continue }

    era = @eras[begun - 1]
    step = steps[begun - 1]
    free_at = month + step.kind.months
    var of_old_era = List<Made>()
    if is_change and begun > 1 {
      of_old_era = steps[begun - 2].issues(@eras[begun - 2], month, volume, number)
    }

    if is_change and era.reuses_suspended_numbers and issues.last() is some(latest) {
      (volume, number) = (latest.volume, latest.last)
    }

    of_era = step.issues(era, month, volume, number)
    if is_change {
      first = of_era[0]
      date = @from_date(era, month, begun_at)
      patterns.add("from {date} as {first.volume}({first.first})\n{@lines(era)}")
      begun_at = month
      change_at = month + 1 + 2 * era.least_months

      // In the month of the change, the old era goes on up to the new one's first issue.
      of_old_era.retain(
        issue => issue.end < first.start
          and (issue.volume, issue.last) < (first.volume, first.first)
      )
    }

    for issue in of_old_era + of_era {
      (volume, number) = (issue.volume, issue.last)
      if @was_published(issue) { issues.push(issue) }
    }
  }

  for join in @joins { join.apply(edit issues) }
  for edit issue in issues { issue.date = @cover_date(issue) }
  History { patterns: patterns + @closing_lines(issues), issues }
}

// A date of under a year, which starts after the last era did, and whose first issue is in `month`.
fn Plan.from_date(self, era: Era, month: Int, last_begun_at: Int) -> Text {
  steps = @steps(era)
  earliest = max(last_begun_at + 1, month - min(era.lead_months, 10))
  var from = month
  while from > earliest and steps[(from + 11 - era.volume_month) % 12].kind == :nothing {
    from -= 1
  }

  if from == month { month_text(month) } else { "{month_text(from)}/{month_text(month)}" }
}

fn Plan.was_published(self, issue: Made) -> Bool {
  if @ceased() is some(end) and issue.start > end { return false }
  @days_suspended(issue) <= time.days_between(issue.start, issue.end)
}

fn Join.apply(self, edit issues: List<Made>) {
  at = issues.find_where(issue => issue.start >= first_day(@month)) else return
  for _ in 0..@more {
    if issues.get(at + 1)?.volume != issues[at].volume { return }

    next = issues.remove(at + 1)
    styles = [issues[at].style, next.style]
    style: Style = if styles.has(:day) {
      :day
    } else if styles[0] == styles[1] {
      next.style
    } else {
      :month
    }

    issues[at] = Made { ..issues[at], last: next.last, end: next.end, style, is_joined: true }
  }
}

fn Plan.opening_lines(self) -> Text {
  var text = "title J\nlag {@lag} days\n"
  if @has_winter_in_january {
    for at, season in seasons {
      text.add("season {season} {names[at * 3]}/{names[at * 3 + 2]}\n")
    }
  }

  text
}

fn Plan.closing_lines(self, issues: [Made]) -> Text {
  var text = ""
  for issue in issues {
    if issue.is_joined { text.add("combined {issue.label()}\n") }
  }

  for (start, end) in @suspensions() {
    from = if start.day == 1 { "{names[start.month - 1]} {start.year}" } else { day_text(start) }
    text.add("suspended {from} to {names[end.month - 1]} {end.year}\n")
  }

  end = @ceased() else return text
  if end == last_day(59) { "{text}ceased 2004\n" } else { "{text}ceased {end}\n" }
}

fn Plan.cover_date(self, issue: Made) -> Text {
  Made { start, end, style, .. } = issue
  if style == :year { return "{start.year}" }
  if start == end { return day_text(start) }
  if style == :day { return "{day_text(start)}/{day_text(end)}" }

  opening = @name_of(start.month - 1, style)
  closing = @name_of(end.month - 1, style)
  match (opening == closing, start.year == end.year) {
    (true, true) => "{opening} {start.year}"
    (true, false) => "{opening} {start.year}/{end.year}"
    (false, true) => "{opening}/{closing} {start.year}"
    (false, false) => "{opening} {start.year}/{closing} {end.year}"
  }
}

pub fn Made.label(self) -> Text {
  if @first == @last { "{@volume}({@first})" } else { "{@volume}({@first}/{@last})" }
}

pub fn Made.is_in_month(self, month: Int) -> Bool {
  @start <= last_day(month) and first_day(month) <= @end
}
