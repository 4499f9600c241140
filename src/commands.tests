import ./audit
import ./catalog
import ./fixtures { NearLabel, collection_of, day, title_of }
import ./input

// Volume 10 is 2010. Each year opens a volume, so a horizon that's a year short loses an issue.
fn annual() -> Title { title_of("from 2001 as 1(1); volume Year") }

fn issues_in(report: Report) -> Text { report.rows.map(row => copy row[1]).join(" ") }

test "a date takes in all of its years, in both of its readings" {
  (date, issues) = each(("2010/11", "10(1) 11(1)"), ("Winter 2010", "9(1) 10(1) 11(1)"))
  expect issues_in(numbers_of(annual(), date)) == issues
  expect issues_in(expected_run([annual()], date, date, day("2005-01-01"))) == issues
}

test "coverage reads back, whatever CSV has to do to the title's name" {
  name =
    each("Mind, Brain", "The \"Lancet\"", "=Plus", "'=Plus", "'Tis", "@Large", "A\tB", "Études")
  known = catalog.read("title {name}\nfrom 2001 as 1(1)\nvolume Year")
  holdings = "title,issues\n\"{name.replace("\"", "\"\"").replace("'=", "''=")}\",1-2; 4"
  today = day("2005-01-01")
  ranges = coverage_ranges(collection_of(known, holdings, today)).to_csv()
  expect issues_in(held_issues(collection_of(known, ranges, today))) == "1(1) 2(1) 4(1)"
}

test "the run since a later year isn't empty" {
  expect issues_in(expected_run([annual()], "2006", none, day("2005-12-01"))) == "6(1)"
}

test "any kind of space may stand in holdings and dates" {
  space = each("\t", "\u{a0}", "\u{2009}", "\u{202f}")
  known = catalog.read("title J\nfrom 2001 as 1(1)\nvolume Year")
  holdings = "title,{space}issues\nJ,1{space}(1);{space}3"
  expect issues_in(held_issues(collection_of(known, holdings, day("2005-01-01")))) == "1(1) 3(1)"
  expect issues_in(numbers_of(annual(), each("Oct{space}2010", "2010-11{space}"))) == "10(1)"
}

test "run every day, it claims a gap every 30 days until the third, whatever the title's name" {
  name = each("J", "title", "Mind, Brain", "The \"Lancet\"", "=Plus", "'=Plus", "A\tB", "Études")
  known = catalog.read("title {name}\nfrom 2001 as 1(1)\nvolume Year")
  titles = known.titles()
  cell = "\"{name.replace("\"", "\"\"").replace("'=", "''=")}\""
  taken = subscriptions.read("title,from,to,supplier,window\n{cell},,,,1", known)

  var file = "", claimed = List<Text>()
  for today in day("2001-12-30").through(day("2002-04-15")) {
    made = sent.read(file, known, titles, today)
    report = claims_due(collection_of(known, "title,issues", today), ClaimQuery { taken, made })
    file.add(report.to_csv())
    if report.needs_attention { claimed.push("{today}") }
  }

  expect claimed == ["2002-01-01", "2002-01-31", "2002-03-02"]
}

// Lines that make sense alone, at the ends of the calendar and of the numbers as well as between.
const odd_lines: List<Text> = [
  "from 0000 as 0(0)\nvolume Year\nceased 0003",
  "from Dec 9990 as 1(1)\nvolume Winter Spring*999",
  "from Jan 9995 as 3(2)\nvolume Jan-Feb on 31\nvolume Dec on Fri",
  "from Dec 9999 as 999999999(999999999)\nvolume Dec",
  "from Mar 9992 as 2(5)",
  "continuous",
  "suspended since 9996",
  "suspended Winter 9991/92",
  "combined 3(2/3)",
  "ceased 9999",
]

type OddLine = Int where 0 <= it < 10

test "odd input is answered or refused, and never crashes a command" (
  lines: [OddLine; 3],
  has_long_lag: Bool,
  near: NearLabel,
  text: Text,
) {
  lag = if has_long_lag { 999_999_999 } else { 0 }
  known = catalog.read(
    "title J\nlag {lag} days\n{lines.map(at => copy odd_lines[at]).join("\n")}"
  ) catch _ {
    return
  }

  titles = known.titles()
  today = Date { year: 9999, month: 12, day: 31 }
  label = near.label()

  for date in ["0000", "Winter 0000", "Winter 9999", "9999-12-31", "9995/96", text] {
    _ = numbers_of(titles[0], date) catch BadArgument(_) {}
    cited = "id,title,volume,issue,date\n1,J,{label.volume},{label.numbers_text()},{date}"
    _ = audit.check_citations(cited, known, today) catch input.BadLine(_) {}
  }

  for held in ["{label}", "{label}-3", "1(0/999999999)", text] {
    collection = collection_of(known, "title,issues\nJ,{held}", today) catch _ { continue }
    _ = coverage_ranges(collection) catch input.BadLine(_) {}
    _ = late_issues(collection) catch input.BadLine(_) {}
    _ = late_issues(collection, GapQuery { joins_runs: true }) catch input.BadLine(_) {}
  }
}
