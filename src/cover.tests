fn worded(first: Month, last: Month, wording: Wording) -> Text {
  span = Months { first, last }.starting_in(2020) else panic("2020 is in the calendar")
  "{Cover { span, wording }}"
}

test "a cover date is printed as the cover words it" {
  expect worded(3, 3, :months) == "Mar 2020"
  expect worded(7, 8, :months) == "Jul/Aug 2020"
  expect worded(12, 1, :months) == "Dec 2020/Jan 2021"
  expect worded(3, 8, :seasons(:spring, :summer)) == "Spring/Summer 2020"
  expect worded(12, 2, :seasons(:winter, :winter)) == "Winter 2020/2021"
  expect worded(9, 2, :seasons(:fall, :winter)) == "Fall 2020/Winter 2021"
  expect worded(1, 12, :years) == "2020"
  expect worded(2, 2, :days) == "1 Feb 2020/29 Feb 2020"
}

expect Months { first: 12, last: 2 }.starting_in(9999) is none

type January = Int where 1 <= it <= 6

fn between(a: January, b: January) -> Span {
  Span {
    first: Date { year: 2020, month: 1, day: min(a, b) },
    last: Date { year: 2020, month: 1, day: max(a, b) },
  }
}

test "spans compare as their days do" (a: January, b: January, c: January, d: January) {
  one = between(a, b)
  other = between(c, d)
  days = one.first.through(one.last)
  other_days = other.first.through(other.last)
  expect one.overlaps(other) == other_days.any(day => days.has(day))
  expect one.contains(other) == other_days.all(day => days.has(day))
  expect one.is_before(other) == days.all(day => other_days.all(later => day < later))
}
