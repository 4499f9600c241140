import ./fixtures { day, labels, sample, title_of }
import ./title { Title }

// The gaps of 2022 and before.
fn ranges(title: Title, listed: Str) -> Text {
  expected = run.predict(title, run.Horizon { year: 2023 })
  held = Holdings.of(labels(listed), expected)
  found = gaps.find(title, expected, held, none, day("2023-01-01"))
  join(found, title, expected, held).map(range => range.notation()).join(", ")
}

// The sample, without its suspension.
fn unbroken() -> Title { title_of("from Oct 2019 as 1(1); volume Oct Jul+Aug Sep") }

fn monthly(more: Str) -> Title {
  title_of("from Jan 2022 as 1(1); volume Jan-Jun Jul+Aug Sep-Dec; {more}")
}

test "a held issue ends a run, and the end of a volume doesn't" {
  expect ranges(unbroken(), "") == "1(1)-4(1)"
  expect ranges(sample(), "1(2) 3(1) 3(4)") == "1(1), 1(4)-2(2/3), 3(2/3), 4(1)"
  expect ranges(monthly(""), "1(1/6) 1(11)") == "1(7/8-10), 1(12)"
  expect ranges(monthly(""), "1(1/12)") == ""
}

test "a held issue that wasn't predicted ends a run too" {
  expect ranges(unbroken(), "1(5)") == "1(1-4), 2(1)-4(1)"
  expect ranges(sample(), "2(4)") == "1(1)-2(2/3), 3(1)-4(1)"
}

test "a run goes on across a change of pattern" {
  expect ranges(monthly("from Oct 2022 as 5(1); volume Oct Dec"), "") == "1(1)-5(2)"
}

test "any suspension between two gaps ends a run, and one outside it doesn't" {
  expect ranges(monthly("suspended Mar 2022 to Apr 2022"), "") == "1(1-2), 1(5-12)"
  expect ranges(sample(), "") == "1(1)-2(2/3), 3(1)-4(1)"

  quarterly = "from Jan 2022 as 1(1); volume Jan Apr Jul Oct; suspended"
  expect ranges(title_of("{quarterly} {each("1 May 2022", "30 Jun 2022")}"), "") == "1(1-2), 1(3-4)"
  expect ranges(title_of("{quarterly} {each("31 Dec 2021", "since Nov 2022")}"), "") == "1(1-4)"
}

test "a range never takes in an issue that's partly suspended" {
  expect ranges(monthly("suspended Aug 2022"), "") == "1(1-6), 1(9-12)"
}

test "a range starts or ends with just what's lacking of a combined issue" {
  expect ranges(monthly(""), "1(6/7)") == "1(1-5), 1(8-12)"
  expect ranges(monthly(""), "1(8/9)") == "1(1-7), 1(10-12)"
}

test "a held issue that only joins the ends of two combined ones still parts them" {
  expect ranges(title_of("from Jan 2022 as 1(1); volume Jan+Feb Mar+Apr"), "1(2/3)") == "1(1), 1(4)"
}
