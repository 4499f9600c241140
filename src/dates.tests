import ./cover { Cover }

fn read(text: Str) -> Text {
  readings(text, usual_seasons).map(span => "{span.first}..{span.last}").join(" or ")
}

test "days, months and years are read in their usual spellings" {
  expect read(each("2020-07-15", "15 Jul 2020", "July 15, 2020", "2020 Jul 15"))
    == "2020-07-15..2020-07-15"
  expect read(each("2020-09", "Sep 2020", "Sept. 2020", " 2020 SEPTEMBER "))
    == "2020-09-01..2020-09-30"
  expect read(each("Jul/Aug 2020", "July–August 2020", "2020 Jul-Aug")) == "2020-07-01..2020-08-31"
  expect read("2020") == "2020-01-01..2020-12-31"
  expect read(each("1999/00", "1999-2000")) == "1999-01-01..2000-12-31"
}

test "2011-12 is a month or two years, and 2011/12 is two years" {
  expect read("2011-12") == "2011-12-01..2011-12-31 or 2011-01-01..2012-12-31"
  expect read("2011/12") == "2011-01-01..2012-12-31"
}

test "a date that crosses New Year has two readings, unless it gives both years" {
  expect read("Winter 2020") == "2019-12-01..2020-02-29 or 2020-12-01..2021-02-28"
  expect read(each("Winter 2020/21", "Dec/Feb 2020/2021", "Dec 2020/Feb 2021"))
    == "2020-12-01..2021-02-28"
  expect read(each("Fall 2020", "autumn 2020")) == "2020-09-01..2020-11-30"
  expect read("May 2020/21") == "2020-05-01..2020-05-31 or 2021-05-01..2021-05-31"
}

test "what isn't a date has no reading" {
  expect read(each("", "Jul", "Ju 2020", "30 Feb 2020", "2020-13", "2021/2020", "20200", "n.d."))
    == ""
  expect read(each("Winter 2020/22", "Mar 2021/Jan 2020", "1 Spring 2020", "Mär 2020")) == ""
}

test "leniency only moves a winter, and only to the year before" {
  text = each(
    "Fall 2021/Spring 2021",
    "Dec 2021/Feb 2021",
    "Winter 2021/Fall 2020",
    "Winter 2021/Spring 21",
    "Winter 0000/Spring 0000",
  )
  expect lenient_readings(text, usual_seasons).is_empty()
}

test "leniency doesn't change a date that can be read without it" {
  text =
    each("Winter 2021", "Winter 2021/Dec 2021", "Winter 2021-Fall 2022", "Winter 2021/Spring 22")
  expect not read(text).is_empty()
  expect lenient_readings(text, usual_seasons) == readings(text, usual_seasons)
}

type AnyYear = Int where 0 <= it <= 9998

test "a printed cover date reads back as the same days" (
  year: AnyYear,
  months: Months,
  opening: Season,
  closing: Season,
) {
  span = months.starting_in(year) else panic("it ends by 9999")
  expect readings("{Cover { span, wording: each(:months, :days) }}", usual_seasons) == [span]

  of_seasons = usual_seasons.between(:season(opening), :season(closing)).starting_in(year)
    else panic("it ends by 9999")
  cover = Cover { span: of_seasons, wording: :seasons(opening, closing) }
  expect readings("{cover}", usual_seasons) == [of_seasons]
}

test "any text has at most two readings" (text: Text, seasons: Seasons) {
  expect readings(text, seasons).size <= 2
}
