// Cover dates. Each one is a span of days, however it's worded, so any two can be compared.
import time { Date, Month }

pub const start_of_calendar = Date { year: 0, month: 1, day: 1 }
pub const end_of_calendar = Date { year: 9999, month: 12, day: 31 }

pub data Span { first: Date, last: Date } where first.day_number() <= last.day_number()

pub fn Span.of(first: Date, last: Date) -> Span? {
  if first.day_number() <= last.day_number() { Span { first, last } } else { none }
}

pub fn Span.of_day(day: Date) -> Span {
  claim every number: Int { result.has_day(number) == (number == day.day_number()) }

  Span { first: day, last: day }
}

// The claims about the run and about corrections rest on what these comparisons mean in days.
pub spec fn Span.has_day(self, number: Int) -> Bool {
  @first.day_number() <= number <= @last.day_number()
}

// Whether the two have a day in common.
pub fn Span.overlaps(self, other: Span) -> Bool {
  claim result == (@has_day(other.first.day_number()) or other.has_day(@first.day_number()))

  @first.day_number() <= other.last.day_number() and other.first.day_number() <= @last.day_number()
}

pub fn Span.contains(self, other: Span) -> Bool {
  claim result == (@has_day(other.first.day_number()) and @has_day(other.last.day_number()))

  @first.day_number() <= other.first.day_number() and other.last.day_number() <= @last.day_number()
}

pub fn Span.is_before(self, other: Span) -> Bool {
  claim result == (@first.day_number() < other.first.day_number() and not @overlaps(other))

  @last.day_number() < other.first.day_number()
}

// Months that come round every year. They cross New Year if `last` is less than `first`.
pub data Months { first: Month, last: Month }

pub const whole_year = Months { first: 1, last: 12 }

pub fn Months.crosses_new_year(self) -> Bool { @last < @first }

pub spec fn is_end_of_month(date: Date) -> Bool {
  date.day == time.days_in_month(date.year, date.month)
}

// Returns the days of these months when they start in `year`, or none past the calendar's ends.
pub fn Months.starting_in(self, year: Int) -> Span? {
  spec last_year = if @last < @first { year + 1 } else { year }
  claim (result is not none) == (0 <= year and last_year <= 9999)
  claim if result is some(Span { first, last }) {
    first.year == year
      and first.month == @first
      and first.day == 1
      and last.year == last_year
      and last.month == @last
      and is_end_of_month(last)
  }

  first = try Date.of(year, @first, 1)
  last = try Date.of(if @crosses_new_year() { first.year + 1 } else { first.year }, @last, 1)
  Span.of(first, last.year_month().last_day())
}

pub table Season | word: Str {
  spring         | "Spring"
  summer         | "Summer"
  fall           | "Fall"
  winter         | "Winter"
}

// How a cover gives its date.
pub type Wording = days | months | seasons(Season, Season) | years

// The wording of a date that runs from one worded like this to one worded like `last`.
pub fn Wording.through(self, last: Wording) -> Wording {
  match (self, last) {
    (:seasons(opening, _), :seasons(_, closing)) => :seasons(opening, closing)
    (:years, :years) => :years
    (:days, _) | (_, :days) => :days
    else => :months
  }
}

pub data Cover { span: Span, wording: Wording }

pub Cover is Shown {
  fn text(self) -> Text {
    Span { first, last } = @span
    match @wording {
      :days => range_text(day_text(first), day_text(last))
      :months => periods_text(month_name(first.month), month_name(last.month), @span)
      :seasons(opening, closing) => periods_text(opening.word, closing.word, @span)
      :years => range_text(year_text(first), year_text(last))
    }
  }
}

// Names the time from one cover date to a later one.
pub fn Cover.text_through(self, last: Cover) -> Text {
  if self == last { "{self}" } else { "{self} to {last}" }
}

fn periods_text(opening: Str, closing: Str, span: Span) -> Text {
  first_year = year_text(span.first)
  last_year = year_text(span.last)
  if opening == closing or first_year == last_year {
    "{range_text(opening, closing)} {range_text(first_year, last_year)}"
  } else {
    "{opening} {first_year}/{closing} {last_year}"
  }
}

fn range_text(first: Str, last: Str) -> Text {
  if first == last { first } else { "{first}/{last}" }
}

fn day_text(day: Date) -> Text { "{day.day} {month_name(day.month)} {year_text(day)}" }

fn year_text(day: Date) -> Text { day.year.zero_pad(4) }

fn month_name(month: Month) -> Str { time.month_names[month - 1].first_bytes(3) }
