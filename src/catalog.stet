// The patterns file, which describes each title. README.md gives its format.
import time
import unicode
import ./calendar { Calendar, Planned }
import ./cover { Span, end_of_calendar }
import ./date_rules
import ./dates { Period }
import ./label { Label }
import ./run { Horizon }
import ./title { Pattern, Title }
import ./input

pub type Catalog { by_name: Map<Text, Title> }

// Case doesn't matter in a title's name.
pub fn Catalog.find(self, name: Str) -> read Title? { @by_name.get(unicode.name_key(name)) }

// Finds the title that a line of another file names.
pub fn Catalog.named_at(self, line: Int, name: Str) -> read Title {
  @find(name) else fail input.BadLine { line, message: "no pattern is given for '{name}'" }
}

pub fn Catalog.titles(self) -> List<Title> { @by_name.values() }

data Line { number: Int, keyword: Text, rest: Text }

fn Line.mistake(self, message: Str) -> input.BadLine { input.BadLine { line: @number, message } }

pub fn read(text: Str) -> Catalog {
  var by_name = Map<Text, Title>()
  for lines in sections(meaningful_lines(text), "title") {
    title = read_title(lines)
    key = unicode.name_key(title.name)
    if by_name.has(key) { fail lines[0].mistake("'{title.name}' is described twice") }
    by_name[key] = title
  }

  Catalog { by_name }
}

fn meaningful_lines(text: Str) -> List<Line> {
  var lines = List<Line>()
  for at, line in text.trim_prefix("\u{feff}").lines() {
    keyword = line.words().first() else continue
    if keyword.starts_with("#") { continue }
    lines.push(Line { number: at + 1, keyword, rest: line.trim().trim_prefix(keyword).trim() })
  }

  lines
}

// Starts a new section at each line that has this keyword.
fn sections(lines: [Line], keyword: Str) -> List<List<Line>> {
  var found = List<List<Line>>()
  for line in lines {
    if line.keyword == keyword or found.is_empty() { found.push([]) }
    found[found.size - 1].push(line)
  }

  found
}

fn read_title(lines: [Line]) -> Title {
  parts = sections(lines, "from")
  heading = lines[0]
  if heading.keyword != "title" or heading.rest.is_empty() {
    fail heading.mistake("expected a title, as in: title Coastal Studies")
  }

  if parts.size == 1 {
    fail heading.mistake("a title needs a pattern, which begins with 'from'")
  }

  var title = Title { name: heading.rest }
  for line in parts[0][1..] {
    match line.keyword {
      "season" => read_season(edit title, line)
      "lag" => title.lag_days = read_lag(line)
      else => fail line.mistake("expected 'season', 'lag' or 'from'")
    }
  }

  for part in parts[1..] { read_pattern(edit title, part) }
  for at, pattern in title.patterns { check_resumption(title, pattern, parts[at + 1][0]) }

  check_numbering(title, heading)
  title
}

fn read_lag(line: Line) -> Int {
  if line.rest.words().list() is [count, "days" | "day"]
      and label.read_number(count) is some(days) {
    return days
  }

  fail line.mistake("expected a number of days, as in: lag 45 days")
}

fn read_season(edit title: Title, line: Line) {
  words = line.rest.split_in(ascii_set(" \t/")).filter(word => not word.is_empty())
  (season, opening, closing) = match words.map(word => Period.read(word)) {
    [some(:season(season)), some(:month(only))] => (season, only, only)
    [some(:season(season)), some(:month(first)), some(:month(last))] => (season, first, last)
    else => fail line.mistake("expected a season and its months, as in: season Winter Jan/Mar")
  }

  title.seasons.months[Int(season)] = cover.Months { first: opening, last: closing }
}

// Reads a `from` line and the lines below it.
fn read_pattern(edit title: Title, lines: [Line]) {
  heading = lines[0]
  (date, numbers) = heading.rest.cut_text(" as ")
  first = Label.read(numbers else "")
    else fail heading.mistake("expected the first issue, as in: from Oct 2018 as 12(1)")
  opening = date_rules.exact(date, title.seasons, heading.number)
  if title.ceased is not none { fail heading.mistake("a pattern can't follow 'ceased'") }

  applies_from = opening.first
  var calendar = Calendar.new(), is_continuous = false
  for line in lines[1..] {
    match line.keyword {
      "volume" => calendar.add_volume(line.rest.words().list(), title.seasons) catch e {
        fail line.mistake(e.message())
      }
      "continuous" if line.rest.is_empty() => is_continuous = true
      "suspended" => title.suspensions.push(read_suspension(title, line))
      "combined" => title.combined.push(read_combined(line))
      "ceased" if title.ceased is none => {
        last_day = date_rules.exact(line.rest, title.seasons, line.number).last
        if last_day < applies_from { fail line.mistake("it ceased before this pattern began") }

        title.ceased = last_day
      }
      else => fail line.mistake(
        "expected 'volume', 'continuous', 'combined', 'suspended' or one 'ceased'"
      )
    }
  }

  if title.patterns.last() is some(earlier) {
    if applies_from <= earlier.applies_from { fail heading.mistake("patterns go oldest first") }

    if calendar.is_empty() {
      calendar = earlier.calendar
      is_continuous = is_continuous or earlier.is_continuous
    }
  }

  issue = first_issue(title, calendar, opening, first, heading)
  title.patterns.push(Pattern {
    applies_from,
    first_issue_day: issue.cover.span.first,
    volume: first.volume,
    number: first.first,
    calendar,
    is_continuous,
  })
}

// A date that misses its issue would shift every later number without any sign.
fn first_issue(
  title: Title,
  calendar: Calendar,
  opening: Span,
  first: Label,
  heading: Line,
) -> Planned {
  if calendar.is_empty() { fail heading.mistake("this pattern needs a 'volume' line") }

  var planned = List<Planned>()
  for year in opening.first.year - 1..=opening.last.year { planned.append(calendar.plan(year)) }

  issue = planned.first_where(each => opening.contains(Span.of_day(each.cover.span.first)))
    else fail heading.mistake("no issue of this pattern starts at that date")
  if time.days_between(opening.first, opening.last) >= 364 and not issue.opens_volume {
    fail heading.mistake("give the first issue's month or season too")
  }

  width = first.last - first.first + 1
  if width > 1 and width != issue.width and not title.combined.has(first) {
    fail heading.mistake("the pattern doesn't combine {first} in its issue of {issue.cover}")
  }

  issue
}

fn read_combined(line: Line) -> Label {
  if Label.read(line.rest) is some(label) and label.first < label.last { return label }
  fail line.mistake("expected a combined issue, as in: combined 14(3/4)")
}

fn read_suspension(title: Title, line: Line) -> Span {
  if line.rest.strip_prefix("since ") is some(date) {
    return Span {
      first: date_rules.exact(date, title.seasons, line.number).first,
      last: end_of_calendar,
    }
  }

  (from, some(to)) = line.rest.cut_text(" to ")
    else return date_rules.as_suspension(line.rest, title.seasons, line.number)
  Span.of(
    date_rules.exact(from, title.seasons, line.number).first,
    date_rules.exact(to, title.seasons, line.number).last,
  ) else fail line.mistake("the suspension ends before it starts")
}

// A suspension that was left open would hide every issue of a title that has come back.
fn check_resumption(title: Title, pattern: Pattern, heading: Line) {
  first_day = pattern.first_issue_day
  if title.suspensions.any(span => span.first < first_day and span.last == end_of_calendar) {
    fail heading.mistake(
      "this pattern starts in a suspension that has no end: write 'suspended DATE to DATE'"
    )
  }
}

fn check_numbering(title: Title, heading: Line) {
  volume = title.combined.map(label => label.volume).max() else 0
  expected = run.predict(title, Horizon { year: 0, volume }) catch conflict {
    fail heading.mistake("a change of pattern puts {conflict.later} after {conflict.earlier}")
  }

  for label in title.combined {
    is_made = expected.find(label) is some(at) and expected.issues[at].label == label
    if not is_made {
      fail heading.mistake("whole expected issues don't make up the combined {label}")
    }
  }
}
