// Reads dates as staff and authors write them.
import time { Date, Month, YearMonth }
import unicode
import ./cover { Months, Season, Span, whole_year }

// The months that each season means to a title, in the order of `Season.all`.
pub data Seasons { months: [Months; 4] }

pub const usual_seasons = Seasons {
  months: [
    Months { first: 3, last: 5 },
    Months { first: 6, last: 8 },
    Months { first: 9, last: 11 },
    Months { first: 12, last: 2 },
  ],
}

// A named part of the year.
pub type Period = month(Month) | season(Season)

// Reads a month or a season, in any case. A month may be cut down to three letters or more.
pub fn Period.read(word: Str) -> Period? {
  name = word.lower_ascii()
  if name == "autumn" { return :season(:fall) }
  if Season.from_name(name) is some(season) { return :season(season) }
  if name.size < 3 { return none }

  at = try time.month_names.find_where(month => month.lower_ascii().starts_with(name))
  :month(at + 1)
}

pub fn Seasons.months_of(self, period: Period) -> Months {
  match period {
    :month(month) => Months { first: month, last: month }
    :season(season) => @months[Int(season)]
  }
}

// The months from the start of one period to the end of another.
pub fn Seasons.between(self, opening: Period, closing: Period) -> Months {
  Months { first: @months_of(opening).first, last: @months_of(closing).last }
}

// Returns each span that `text` could mean, and none if it isn't a date. Winter 2021 may end or
// begin in that year, and those come earliest first. 2011-12 is a month or two years, in that
// order.
pub fn readings(text: Str, seasons: Seasons) -> List<Span> {
  if Date.parse(unicode.trim(text)) is some(day) { return [Span.of_day(day)] }

  tokens = tokenize(text) else return []
  spans: List<Span?> = match tokens {
    [:year(year)] => [whole_year.starting_in(year)]
    [:year(first), last] =>
      [months_of_years(whole_year, first, last)] + in_year(first, last, seasons)
    else => named_readings(tokens, seasons)
  }

  ([numeric_month(text)] + spans).filter_map(span => span)
}

// Like `readings`, for a citation or the command line. There, a winter that would begin after the
// date that follows it, as in Winter 2021/Spring 2021, is the one that ends in its year.
pub fn lenient_readings(text: Str, seasons: Seasons) -> List<Span> {
  found = readings(text, seasons)
  if found.is_empty()
      and tokenize(text) is some([:period(opening), :year(year), :period(closing), :year(last)])
      and seasons.months_of(opening).crosses_new_year()
      and months_of_years(seasons.between(opening, closing), year - 1, :year(last)) is some(span) {
    return [span]
  }

  found
}

// Reads a month that's written as 2011-12.
pub fn numeric_month(text: Str) -> Span? {
  month = try YearMonth.parse(unicode.trim(text))
  Span { first: month.first_day(), last: month.last_day() }
}

// Whether it runs between two dates of which one has two readings, as Spring 1940-Winter 1945 does.
// With a slash it's a single cover date, such as Fall 2020/Winter 2021, whose meaning is settled.
pub fn has_unclear_end(text: Str, seasons: Seasons) -> Bool {
  tokens = tokenize(text) else return false
  [:period(opening), :year(_), :period(closing), _] = tokens else return false
  not text.has('/') and [opening, closing].any(end => seasons.months_of(end).crosses_new_year())
}

type Token = year(Int) | number(Int) | period(Period)

const separators = ascii_set(" ,./-+")

fn tokenize(text: Str) -> List<Token>? {
  var tokens = List<Token>()
  plain = unicode.words(text).join(" ").replace("–", "-")
  for word in plain.split_in(separators) {
    if word.is_empty() { continue }
    tokens.push(match (word.parse_digits(10), word.size) {
      (some(year), 4) => :year(year)
      (some(number), 1..=2) => :number(number)
      else => :period(try Period.read(word))
    })
  }

  tokens
}

fn in_year(year: Int, token: Token, seasons: Seasons) -> List<Span?> {
  if token is :period(period) { touching_year(seasons.months_of(period), year) } else { [] }
}

// The forms that name a month or a season.
fn named_readings(tokens: [Token], seasons: Seasons) -> List<Span?> {
  match tokens {
    [:period(period), :year(year)] => touching_year(seasons.months_of(period), year)

    [:period(a), :period(b), :year(year)] | [:year(year), :period(a), :period(b)] =>
      touching_year(seasons.between(a, b), year)

    [:number(day), :period(:month(month)), :year(year)]
      | [:period(:month(month)), :number(day), :year(year)]
      | [:year(year), :period(:month(month)), :number(day)] => [
        Date.of(year, month, day).map(date => Span.of_day(date)),
      ]

    [:period(period), :year(year), next] => in_two_years(seasons.months_of(period), year, next)
    [:period(a), :period(b), :year(year), next] => in_two_years(seasons.between(a, b), year, next)
    [:period(a), :year(year), :period(b), last] => [
      months_of_years(seasons.between(a, b), year, last),
    ]

    [
      :number(day),
      :period(:month(month)),
      :year(year),
      :number(last_day),
      :period(:month(last_month)),
      :year(last_year),
    ] => [days(Date.of(year, month, day), Date.of(last_year, last_month, last_day))]

    else => []
  }
}

fn days(first: Date?, last: Date?) -> Span? { Span.of(try first, try last) }

fn touching_year(months: Months, year: Int) -> List<Span?> {
  if months.crosses_new_year() {
    [months.starting_in(year - 1), months.starting_in(year)]
  } else {
    [months.starting_in(year)]
  }
}

// Reads Winter 2020/21. If the months don't cross New Year, they may be in either year.
fn in_two_years(months: Months, year: Int, next: Token) -> List<Span?> {
  if closing_year(year, next) != year + 1 { return [] }
  if months.crosses_new_year() {
    [months.starting_in(year)]
  } else {
    [months.starting_in(year), months.starting_in(year + 1)]
  }
}

// From the first month in one year to the last month in another.
fn months_of_years(months: Months, year: Int, last: Token) -> Span? {
  last_month = try Date.of(try closing_year(year, last), months.last, 1)
  days(Date.of(year, months.first, 1), last_month.year_month().last_day())
}

// Two digits can only stand for the year after `year`.
fn closing_year(year: Int, token: Token) -> Int? {
  match token {
    :year(last) => last
    :number(digits) if digits == (year + 1) % 100 => year + 1
    else => none
  }
}
