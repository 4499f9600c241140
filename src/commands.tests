import ./catalog
import ./fixtures { collection_of, day, title_of }

// Volume 10 is 2010. Each year opens a volume, so a horizon that's a year short loses an issue.
fn annual() -> Title { title_of("from 2001 as 1(1); volume Year") }

fn issues_in(report: Report) -> Text { report.rows.map(row => copy row[1]).join(" ") }

test "a date takes in all of its years, in both of its readings" {
  (date, issues) = each(("2010/11", "10(1) 11(1)"), ("Winter 2010", "9(1) 10(1) 11(1)"))
  expect issues_in(numbers_of(annual(), date)) == issues
  expect issues_in(expected_run([annual()], date, date, day("2005-01-01"))) == issues
}

test "coverage reads back, whatever CSV has to do to the title's name" {
  name =
    each("Mind, Brain", "The \"Lancet\"", "=Plus", "'=Plus", "'Tis", "@Large", "A\tB", "Études")
  known = catalog.read("title {name}\nfrom 2001 as 1(1)\nvolume Year")
  holdings = "title,issues\n\"{name.replace("\"", "\"\"").replace("'=", "''=")}\",1-2; 4"
  today = day("2005-01-01")
  ranges = coverage_ranges(collection_of(known, holdings, today)).to_csv()
  expect issues_in(held_issues(collection_of(known, ranges, today))) == "1(1) 2(1) 4(1)"
}

test "the run since a later year isn't empty" {
  expect issues_in(expected_run([annual()], "2006", none, day("2005-12-01"))) == "6(1)"
}

test "any kind of space may stand in holdings and dates" {
  space = each("\t", "\u{a0}", "\u{2009}", "\u{202f}")
  known = catalog.read("title J\nfrom 2001 as 1(1)\nvolume Year")
  holdings = "title,{space}issues\nJ,1{space}(1);{space}3"
  expect issues_in(held_issues(collection_of(known, holdings, day("2005-01-01")))) == "1(1) 3(1)"
  expect issues_in(numbers_of(annual(), each("Oct{space}2010", "2010-11{space}"))) == "10(1)"
}

test "run every day, it claims a gap every 30 days until the third, whatever the title's name" {
  name = each("J", "title", "Mind, Brain", "The \"Lancet\"", "=Plus", "'=Plus", "A\tB", "Études")
  known = catalog.read("title {name}\nfrom 2001 as 1(1)\nvolume Year")
  titles = known.titles()
  cell = "\"{name.replace("\"", "\"\"").replace("'=", "''=")}\""
  taken = subscriptions.read("title,from,to,supplier,window\n{cell},,,,1", known)

  var file = "", claimed = List<Text>()
  for today in day("2001-12-30").through(day("2002-04-15")) {
    made = sent.read(file, known, titles, today)
    report = claims_due(collection_of(known, "title,issues", today), ClaimQuery { taken, made })
    file.add(report.to_csv())
    if report.needs_attention { claimed.push("{today}") }
  }

  expect claimed == ["2002-01-01", "2002-01-31", "2002-03-02"]
}
