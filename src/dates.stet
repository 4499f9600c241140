// Reads dates as staff and authors write them. src/date_rules.stet says which readings count where.
import time { Date, Month, YearMonth }
import unicode
import ./cover { Months, Season, Span, whole_year }

// The months that each season means to a title, in the order of `Season.all`.
pub data Seasons { months: [Months; 4] }

pub const usual_seasons = Seasons {
  months: [
    Months { first: 3, last: 5 },
    Months { first: 6, last: 8 },
    Months { first: 9, last: 11 },
    Months { first: 12, last: 2 },
  ],
}

// A named part of the year.
pub type Period = month(Month) | season(Season)

// Reads a month or a season, in any case. A month may be cut down to three letters or more.
pub fn Period.read(word: Str) -> Period? {
  name = word.lower_ascii()
  if name == "autumn" { return :season(:fall) }
  if Season.from_name(name) is some(season) { return :season(season) }
  if name.size < 3 { return none }

  at = try time.month_names.find_where(month => month.lower_ascii().starts_with(name))
  :month(at + 1)
}

pub fn Seasons.months_of(self, period: Period) -> Months {
  match period {
    :month(month) => Months { first: month, last: month }
    :season(season) => @months[Int(season)]
  }
}

// The months from the start of one period to the end of another.
pub fn Seasons.between(self, opening: Period, closing: Period) -> Months {
  Months { first: @months_of(opening).first, last: @months_of(closing).last }
}

// What a written date could mean.
pub type Meaning =
  | unreadable
  | only(Span)
  | either_year(earlier: Span, later: Span)  // Winter 2021, or May 2020/21
  | month_or_years(month: Span, years: Span)  // 2011-12
  | from_year_before(Span)  // Winter 2021/Spring 2021, if that winter began in 2020

pub data Written {
  meaning: Meaning,

  // It runs between two dates of which one has two readings, as Spring 1940-Winter 1945 does. With
  // a slash it's a single cover date, such as Fall 2020/Winter 2021, whose meaning is settled.
  has_unclear_end: Bool = false,
}

pub fn parse(text: Str, seasons: Seasons) -> Written {
  trimmed = unicode.trim(text)
  if Date.parse(trimmed) is some(day) { return Written { meaning: :only(Span.of_day(day)) } }

  tokens = tokenize(text) else return Written { meaning: :unreadable }
  match tokens {
    [:year(year), :number(digits)] => Written { meaning: month_or_years(trimmed, year, digits) }
    [:period(opening), :year(year), :period(closing), last] => {
      has_crossing_end = [opening, closing].any(end => seasons.months_of(end).crosses_new_year())
      Written {
        meaning: between_dates(opening, year, closing, last, seasons),
        has_unclear_end: has_crossing_end and not text.has('/'),
      }
    }
    else => Written { meaning: meaning_of(tokens, seasons) }
  }
}

type Token = year(Int) | number(Int) | period(Period)

const separators = ascii_set(" ,./-+")

fn tokenize(text: Str) -> List<Token>? {
  var tokens = List<Token>()
  plain = unicode.words(text).join(" ").replace("–", "-")
  for word in plain.split_in(separators) {
    if word.is_empty() { continue }
    tokens.push(match (word.parse_digits(10), word.size) {
      (some(year), 4) => :year(year)
      (some(number), 1..=2) => :number(number)
      else => :period(try Period.read(word))
    })
  }

  tokens
}

// Reads 2011-12. Only with a plain hyphen can it be a month.
fn month_or_years(text: Str, year: Int, digits: Int) -> Meaning {
  as_years = months_of_years(whole_year, year, :number(digits))
  month = YearMonth.parse(text) else return only(as_years)
  as_month = Span { first: month.first_day(), last: month.last_day() }
  if as_years is some(years) { :month_or_years(as_month, years) } else { :only(as_month) }
}

// Reads Fall 2020/Spring 2021. A winter that would begin after the date that follows it can only be
// the one that ends in its year.
fn between_dates(
  opening: Period,
  year: Int,
  closing: Period,
  last: Token,
  seasons: Seasons,
) -> Meaning {
  months = seasons.between(opening, closing)
  if months_of_years(months, year, last) is some(span) { return :only(span) }
  if seasons.months_of(opening).crosses_new_year()
      and months_of_years(months, year - 1, last) is some(span)
      and last is :year(_) {
    return :from_year_before(span)
  }

  :unreadable
}

// The forms whose punctuation makes no difference.
fn meaning_of(tokens: [Token], seasons: Seasons) -> Meaning {
  match tokens {
    [:year(year)] => only(whole_year.starting_in(year))
    [:year(year), :year(last)] => only(months_of_years(whole_year, year, :year(last)))

    [:period(period), :year(year)] | [:year(year), :period(period)] =>
      touching_year(seasons.months_of(period), year)

    [:period(a), :period(b), :year(year)] | [:year(year), :period(a), :period(b)] =>
      touching_year(seasons.between(a, b), year)

    [:number(day), :period(:month(month)), :year(year)]
      | [:period(:month(month)), :number(day), :year(year)]
      | [:year(year), :period(:month(month)), :number(day)] =>
        only(Date.of(year, month, day).map(date => Span.of_day(date)))

    [:period(period), :year(year), next] => in_two_years(seasons.months_of(period), year, next)
    [:period(a), :period(b), :year(year), next] => in_two_years(seasons.between(a, b), year, next)

    [
      :number(day),
      :period(:month(month)),
      :year(year),
      :number(last_day),
      :period(:month(last_month)),
      :year(last_year),
    ] => only(days(Date.of(year, month, day), Date.of(last_year, last_month, last_day)))

    else => :unreadable
  }
}

fn only(span: Span?) -> Meaning {
  if span is some(found) { :only(found) } else { :unreadable }
}

fn days(first: Date?, last: Date?) -> Span? { Span.of(try first, try last) }

fn touching_year(months: Months, year: Int) -> Meaning {
  if months.crosses_new_year() {
    either_year(months, year - 1)
  } else {
    only(months.starting_in(year))
  }
}

// Reads Winter 2020/21. If the months don't cross New Year, they may be in either year.
fn in_two_years(months: Months, year: Int, next: Token) -> Meaning {
  if closing_year(year, next) != year + 1 { return :unreadable }
  if months.crosses_new_year() { only(months.starting_in(year)) } else { either_year(months, year) }
}

// The months start in `year` or the next. At the calendar's ends there's room for just one of
// those.
fn either_year(months: Months, year: Int) -> Meaning {
  match (months.starting_in(year), months.starting_in(year + 1)) {
    (some(earlier), some(later)) => :either_year(earlier, later)
    (earlier, later) => only(earlier else later)
  }
}

// From the first month in one year to the last month in another.
fn months_of_years(months: Months, year: Int, last: Token) -> Span? {
  last_month = try Date.of(try closing_year(year, last), months.last, 1)
  days(Date.of(year, months.first, 1), last_month.year_month().last_day())
}

// Two digits can only stand for the year after `year`.
fn closing_year(year: Int, token: Token) -> Int? {
  match token {
    :year(last) => last
    :number(digits) if digits == (year + 1) % 100 => year + 1
    else => none
  }
}
