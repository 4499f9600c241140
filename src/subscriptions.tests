import csv
import ./fixtures { day }

fn known() -> Catalog {
  catalog.read("""
    title J
    from 2000 as 1(1)
    volume Year
    title K
    season Winter Jan/Mar
    from 2000 as 1(1)
    volume Year
    """)
}

// The rows are separated by semicolons.
fn taken(rows: Str) -> Subscriptions {
  read("title,from,to,supplier,window\n{rows.replace("; ", "\n")}", known())
}

fn mistake(rows: Str) -> Text {
  _ = taken(rows) catch e { return "{e.line}: {e.message}" }
  "accepted"
}

fn covering(rows: Str, name: Str, date: Str) -> Subscription? {
  title = known().named_at(0, name)
  taken(rows).covering(title, date_rules.exact(date, title.seasons, 0))
}

test "a subscription runs from the first day of one date to the last of the other" {
  (name, dates, first, last) = each(
    ("J", "2020,2020", "2020-01-01", "2020-12-31"),
    ("J", "Jul/Aug 2019,Winter 2019/20", "2019-07-01", "2020-02-29"),
    ("J", "15 March 2020,2020-03-15", "2020-03-15", "2020-03-15"),
    ("J", "Mar 2020,", "2020-03-01", "9999-12-31"),
    ("J", " ,Mar 2020", "0000-01-01", "2020-03-31"),
    ("K", "Winter 2020,Winter 2020", "2020-01-01", "2020-03-31"),
  )

  expect covering("{name},{dates},,", name, "2019/20")?.span
    == Span { first: day(first), last: day(last) }
}

test "an issue belongs to the earliest subscription of its title that shares a day with it" {
  rows = "J,Feb 2021,,,; K,,,,; j,2019,2019,,; J,Jun 2020,2021-01-01,,"
  expect covering(rows, "J", each("2018", "Jan/May 2020", "2021-01-02")) is none
  expect covering(rows, "J", "2018/19")?.line == 4
  expect covering(rows, "J", each("Winter 2020/21", "2021"))?.line == 5
  expect covering(rows, "J", "2021-02-01")?.line == 2
  expect covering("K,,,,", "J", "2020") is none
}

test "suppliers are matched as titles are, and kept as they're first written" {
  rows = "K,,, Éditions ,; J,2020,2020,,; J,2019,2019,ÉDITIONS,; J,2018,2018,West,; J,2021,, ,"
  expect taken(rows).suppliers == ["Éditions", "", "West"]
  expect ["2018", "2019", "2020", "2021"].filter_map(year => covering(rows, "J", year)?.supplier)
    == [2, 0, 1, 1]
}

test "a window is a whole number of days, of any size" {
  expect covering("J,,,,0", "J", "2020")?.window == 0
  expect covering("J,,,, 9999999999 ", "J", "2020")?.window == 9_999_999_999
  expect covering("J,,,,{each("", "99999999999999999999")}", "J", "2020")
    is some(Subscription { window: none, .. })

  window = each("-1", "+1", "1.5", "90 days", "1e3")
  expect mistake("J,,,,{window}")
    == "2: can't read the window '{window}': write a number of days, as in 90"
}

test "a mistake is reported with its line" {
  (row, message) = each(
    ("X,,,,", "no pattern is given for 'X'"),
    (",2020,,,", "no pattern is given for ''"),
    ("J,soon,,,", "can't read the date 'soon'"),
    ("J,Winter 2020,,,", "'Winter 2020' could mean two dates: write it as in Winter 2020/21"),
    ("J,,2010-11,,", "'2010-11' could mean two dates: write Nov 2010 or 2010/11"),
    ("J,2020-01-01,2019,,", "the subscription ends before it starts"),
    ("k,,2020-01-01,,", "this subscription shares a day with the one on line 2"),
  )

  expect mistake("K,2020,,,; {row}; X,,,,") == "3: {message}"
  expect mistake("J,,,") == "2: {csv.ErrorKind.wrong_cell_count.message()}"
  expect read(each("", "title,from,to,supplier"), known()) fails BadLine { line: 1, .. }
}

type January = Int where 1 <= it <= 31
type Length = Int where 0 <= it <= 5

test "the first row that shares a day with one above it is refused" (
  rows: List<(January, Length)>,
) {
  var lines = List<Text>(), used = Set<Int>(), refused_line: Int? = none
  for at, (first, length) in rows {
    last = min(first + length, 31)
    lines.push("J,{first} Jan 2020,{last} Jan 2020,,")
    for number in first..=last {
      if not used.add(number) { refused_line = refused_line else (at + 2) }
    }
  }

  expect mistake(lines.join("; ")).cut(':').0.to_int() == refused_line
}
