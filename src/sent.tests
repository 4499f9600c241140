import ./fixtures { day, labels }
import ./inventory

// Each of J's volumes has 1, 2/3 and 4. Volume 1 is 2020, so in 2022 the fifth is too far ahead.
fn known() -> Catalog {
  catalog.read("""
    title J
    from Jan 2020 as 1(1)
    volume Jan Jul+Aug Oct
    title K
    from 2020 as 1(1)
    volume Year
    """)
}

// The rows are separated by bars. Only J is asked about.
fn sent(rows: Str) -> Sent {
  text = "title,issues,sent\n{rows.replace(" | ", "\n")}"
  read(text, known(), known().titles()[..1], day("2022-06-01"))
}

// How many claims count for each of J's first four issues.
fn counts(rows: Str) -> List<Int> {
  labels("1(1) 1(2/3) 1(4) 2(1)").map(issue => sent(rows).days_for(known().titles()[0], issue).size)
}

fn mistake(rows: Str) -> Text {
  _ = sent(rows) catch BadLine(e) { return "{e.line}: {e.message}" }
  "accepted"
}

test "a claim counts for each expected issue of which it names any number" {
  expect counts("j,{each("1(2)", "1(3)", "1(2/3)")},2022-01-01") == [0, 1, 0, 0]
  expect counts("J,1(1/2),2022-01-01") == [1, 1, 0, 0]
  expect counts("J,{each("1", "1(1-4)", "1(0/999999999)")},2022-01-01") == [1, 1, 1, 0]
  expect counts("J,{each("1(3)-2(1)", "1(3/4); 2")},2022-01-01") == [0, 1, 1, 1]
  expect counts("{each("J,1(5)", "J,", "J,4", "K,1")},2022-01-01") == [0, 0, 0, 0]
}

test "an issue's claims on one day count once, and those after today don't count" {
  expect counts("J,1(2),2022-01-01 | J,1(3),1 Jan 2022 | J,1,2022-01-01") == [1, 1, 1, 0]
  expect counts("J,1(2),2022-06-01 | J,1,2022-06-02 | J,1(3-4),2022-05-31") == [0, 2, 1, 0]
}

test "a claim counts from the first day of its issue's cover date" {
  expect counts("J,{each("1", "1(1-4)", "1(1/3)")},2020-06-30") == [1, 0, 0, 0]
  expect counts("J,1-2,2020-07-01") == [1, 1, 0, 0]
  expect counts("J,1(3),2020-07-01") == [0, 1, 0, 0]
  expect counts("J,1,2019-12-31") == [0, 0, 0, 0]
}

test "a row with a blank date is skipped, whatever else it has" {
  expect counts("J,1, | X,1, | J,soon,  | title,issues,sent | J,2,2022-01-01") == [0, 0, 0, 1]
}

test "a claim is sent on one day" {
  date = each("2022", "2022-01", "Jan 2022", "Winter 2021", "2022-02-30", "yes")
  expect mistake("J,1,2022-01-01 | {each("J", "K")},1,{date}")
    == "3: can't read '{date}' as one day: write it as in 2022-06-01"
}

test "a range needn't start or end at an expected issue" {
  expect counts("J,{each("1(1-9)", "0-1", "0(7)-1(4/5)", "1(0/1)-2(0)")},2022-01-01")
    == [1, 1, 1, 0]
  expect counts("J,{each("1(0-2)", "0-1(2)")},2022-01-01") == [1, 1, 0, 0]
  expect counts("J,{each("1(5)-2", "1(9)-2(9)")},2022-01-01") == [0, 0, 0, 1]
  expect counts("J,{each("1(5-9)", "0-0", "0-1(0)", "1(5)-1")},2022-01-01") == [0, 0, 0, 0]
}

test "a range can't run backward, unless it stays within one issue" {
  issues = each("1(4-1)", "1(9-5)", "1(9-1)", "1(3/4-1/2)", "2(0)-1(9)", "1-0")
  expect mistake("J,{issues},2022-01-01") == "2: a range ends before it starts"
  expect counts("J,1(3-2),2022-01-01") == [0, 1, 0, 0]
}

test "a range can't reach years ahead, or take in a number of ten digits" {
  expect mistake("J,1(9)-5(9),2022-01-01")
    == "2: volume 5 can't be held yet: volumes from 5 on begin after next year"

  long = catalog.read("title J\nfrom 2020 as 1(999999999)\nvolume Jan-Feb")
  expect read(
    "title,issues,sent\nJ,0-1,2022-01-01",
    long,
    long.titles(),
    day("2022-06-01"),
  ) fails BadLine { message: "1(1000000000) has a number of more than nine digits", .. }
}

test "all else is refused just as in the holdings, even in a claim after today" {
  title = each("J", "K", "X")
  issues = each("1", "0", "1(9)", "1(1-4)", "2-1", "one", "1(1000000000)", "4(4)", "5(1)", "1-140")
  as_held = {
    listed = inventory.read("title,issues\n{title},{issues}", known())
    _ = listed.shelf(known().titles()[0], 2022, day("2022-06-01"))
    "accepted"
  } catch BadLine(e) {
    "{e.line}: {e.message}"
  }

  expect mistake("{title},{issues},{each("2022-01-01", "2030-01-01")}") == as_held
}
