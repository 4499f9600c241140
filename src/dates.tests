import ./cover { Cover }
import ./date_rules

fn days_text(span: Span) -> Text { "{span.first}..{span.last}" }

fn read(text: Str) -> Text {
  match parse(text, usual_seasons).meaning {
    :unreadable => ""
    :only(span) => days_text(span)
    :either_year(a, b) | :month_or_years(a, b) => "{days_text(a)} or {days_text(b)}"
    :from_year_before(span) => "moved back to {days_text(span)}"
  }
}

test "days, months and years are read in their usual spellings" {
  expect read(each("2020-07-15", "15 Jul 2020", "July 15, 2020", "2020 Jul 15"))
    == "2020-07-15..2020-07-15"
  expect read(each("2020-09", "Sep 2020", "Sept. 2020", " 2020 SEPTEMBER "))
    == "2020-09-01..2020-09-30"
  expect read(each("Jul/Aug 2020", "July–August 2020", "2020 Jul-Aug")) == "2020-07-01..2020-08-31"
  expect read("2020") == "2020-01-01..2020-12-31"
  expect read(each("1999/00", "1999-2000")) == "1999-01-01..2000-12-31"
}

test "2011-12 is a month or two years, and 2011/12 is two years" {
  expect read("2011-12") == "2011-12-01..2011-12-31 or 2011-01-01..2012-12-31"
  expect read("2011/12") == "2011-01-01..2012-12-31"
}

test "a date that crosses New Year has two readings, unless it gives both years" {
  expect read("Winter 2020") == "2019-12-01..2020-02-29 or 2020-12-01..2021-02-28"
  expect read(each("Winter 2020/21", "Dec/Feb 2020/2021", "Dec 2020/Feb 2021"))
    == "2020-12-01..2021-02-28"
  expect read(each("Fall 2020", "autumn 2020")) == "2020-09-01..2020-11-30"
  expect read("May 2020/21") == "2020-05-01..2020-05-31 or 2021-05-01..2021-05-31"
}

test "what isn't a date has no reading" {
  expect read(each("", "Jul", "Ju 2020", "30 Feb 2020", "2020-13", "2021/2020", "20200", "n.d."))
    == ""
  expect read(each("Winter 2020/22", "Mar 2021/Jan 2020", "1 Spring 2020", "Mär 2020")) == ""
}

test "only a winter is moved back, and only to the year before" {
  expect read("Winter 2021/Spring 2021") == "moved back to 2020-12-01..2021-05-31"

  text = each(
    "Fall 2021/Spring 2021",
    "Dec 2021/Feb 2021",
    "Winter 2021/Fall 2020",
    "Winter 2021/Spring 21",
    "Winter 0000/Spring 0000",
  )
  expect read(text) == ""
}

test "a date that can be read as it's written isn't moved back" {
  expect read("Winter 2021") == "2020-12-01..2021-02-28 or 2021-12-01..2022-02-28"
  expect read("Winter 2021/Dec 2021") == "2021-12-01..2021-12-31"
  expect read("Winter 2021-Fall 2022") == "2021-12-01..2022-11-30"
  expect read("Winter 2021/Spring 22") == "2021-12-01..2022-05-31"
}

type AnyYear = Int where 0 <= it <= 9998

test "a printed cover date reads back as the same days" (
  year: AnyYear,
  months: Months,
  opening: Season,
  closing: Season,
) {
  span = months.starting_in(year) else panic("it ends by 9999")
  expect read("{Cover { span, wording: each(:months, :days) }}") == days_text(span)

  of_seasons = usual_seasons.between(:season(opening), :season(closing)).starting_in(year)
    else panic("it ends by 9999")
  cover = Cover { span: of_seasons, wording: :seasons(opening, closing) }
  expect read("{cover}") == days_text(of_seasons)
}

test "any text has at most two readings" (text: Text, seasons: Seasons) {
  expect date_rules.in_citation(text, seasons).size <= 2
}
