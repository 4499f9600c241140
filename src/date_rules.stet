// What each place that takes a date makes of one that could be read in two ways. A question may be
// answered by either reading, but a file that says what's expected or owed has to leave no doubt.
import time { Date }
import unicode
import ./cover { Cover, Span }
import ./dates { Meaning, Seasons }
import ./input { BadLine }

// A citation may fit by any of these. There are none if it isn't a date.
pub fn in_citation(text: Str, seasons: Seasons) -> List<Span> {
  every_reading(dates.parse(text, seasons).meaning)
}

// As in a citation, except that 2010-11 is never two years. The readings come earliest first.
pub fn on_command_line(text: Str, seasons: Seasons) -> List<Span> {
  meaning = dates.parse(text, seasons).meaning
  if meaning is :month_or_years(month, _) { [month] } else { every_reading(meaning) }
}

// --since and --until span both readings.
pub fn as_limit(text: Str, seasons: Seasons) -> Span? {
  readings = on_command_line(text, seasons)
  Span { first: (try readings.first()).first, last: (try readings.last()).last }
}

// The patterns and the subscriptions refuse a date unless it has just one meaning.
pub fn exact(text: Str, seasons: Seasons, line: Int) -> Span {
  only_reading(dates.parse(text, seasons).meaning, text, line)
}

// A suspension that's written without "to" also needs each of its ends to have just one meaning.
pub fn as_suspension(text: Str, seasons: Seasons, line: Int) -> Span {
  written = dates.parse(text, seasons)
  if written.has_unclear_end {
    fail BadLine {
      line,
      message: could_mean_two(text, "write it as in Fall 2019 to Winter 2020/21"),
    }
  }

  only_reading(written.meaning, text, line)
}

// The day that a claim was sent.
pub fn one_day(text: Str, seasons: Seasons, line: Int) -> Date {
  meaning = dates.parse(text, seasons).meaning
  if meaning is :only(span) and span.first == span.last { return span.first }
  fail BadLine { line, message: "can't read '{text}' as one day: write it as in 2022-06-01" }
}

fn every_reading(meaning: Meaning) -> List<Span> {
  match meaning {
    :unreadable => []
    :only(span) | :from_year_before(span) => [span]
    :either_year(one, other) | :month_or_years(one, other) => [one, other]
  }
}

fn only_reading(meaning: Meaning, text: Str, line: Int) -> Span {
  message = match meaning {
    :only(span) => return span
    :unreadable | :from_year_before(_) => "can't read the date '{text}'"
    :either_year(_, _) => could_mean_two(text, "write it as in Winter 2020/21")
    :month_or_years(month, _) => {
      as_month = Cover { span: month, wording: :months }
      as_years = unicode.trim(text).replace("-", "/")
      could_mean_two(text, "write {as_month} or {as_years}")
    }
  }

  fail BadLine { line, message }
}

fn could_mean_two(text: Str, advice: Str) -> Text { "'{text}' could mean two dates: {advice}" }
