import ./cover { Cover }
import ./fixtures { title_of }

fn run_of(text: Str) -> Text {
  catalog = read(text)
  title = catalog.find(" COASTAL studies") else panic("the test describes it")
  run.predict(title, Horizon { year: 2021 }).issues.map(issue => "{issue}").join(", ")
}

test "a title's history is read in order" {
  text = """
    \u{feff}# A comment
    title Other
      from 1990 as 1(1)
        volume Year

    title Coastal Studies
      season Winter Jan/Mar
      from Oct 2018 as 12(1)
        volume Oct Jul+Aug
      from Winter 2020 as 13(40)
        volume Winter Fall
        continuous
        suspended Sep 2020 to Mar 2021
      from Fall 2021 as 13(41)
        ceased 2021
    """
  expect run_of(text)
    == "12(1) Oct 2018, 12(2/3) Jul/Aug 2019, 13(1) Oct 2019, 13(40) Winter 2020, 13(41) Fall 2021"
}

test "a suspension may be one date, or have no end" {
  text =
    "title Coastal Studies\nfrom 2018 as 1(1)\nvolume Year\nsuspended 2019\nsuspended since 2021"
  expect run_of(text) == "1(1) 2018, 3(1) 2020"
}

test "suspensions that meet count as one" {
  start = "title Coastal Studies\nfrom Dec 2019 as 1(1)\nvolume Winter\nceased 2020\nsuspended 2020"
  expect run_of("{start}\nsuspended 2021") == "1(1) Winter 2019/2020"
  expect run_of("{start}\nsuspended since 2021-01-02")
    == "1(1) Winter 2019/2020, 2(1) Winter 2020/2021"
}

test "a pattern that only renumbers stays continuous" {
  text = "title Coastal Studies\nfrom 2019 as 1(1)\nvolume Year\ncontinuous\nfrom 2020 as 5(7)"
  expect run_of(text) == "1(1) 2019, 5(7) 2020, 6(8) 2021"
}

test "a combined month and a one-month season aren't split into days" {
  text = "title Coastal Studies\nseason Fall Oct\nfrom 2021 as 1(1)\nvolume Jan Jul*2 Fall on 1 15"
  expect run_of(text) == "1(1) 1 Jan 2021, 1(2) 15 Jan 2021, 1(3/4) Jul 2021, 1(5) Fall 2021"
}

// The lines of `text` are separated by semicolons.
fn mistake(text: Str) -> Text {
  _ = read(text.replace("; ", "\n")) catch e { return "{e.line}: {e.message}" }
  "accepted"
}

test "a mistake in a title's heading is reported with its line" {
  expect mistake(each("volume Jan", "title")) == "1: expected a title, as in: title Coastal Studies"
  expect mistake("title J") == "1: a title needs a pattern, which begins with 'from'"
  expect mistake("title J; volume Jan; from 2020 as 1(1)")
    == "2: expected 'season', 'lag' or 'from'"
  expect mistake("title J; lag {each("3", "3 months", "-3 days")}; from 2020 as 1(1)")
    == "2: expected a number of days, as in: lag 45 days"
  expect mistake("title J; season Winter Jan-Mar; from 2020 as 1(1)")
    == "2: expected a season and its months, as in: season Winter Jan/Mar"
  expect mistake("title J; from 2020 as 1(1); volume Jan; title j; from 2020 as 1(1); volume Jan")
    == "4: 'j' is described twice"
}

test "a pattern has to name its first issue exactly" {
  expect mistake("title J; from Jan 2020")
    == "2: expected the first issue, as in: from Oct 2018 as 12(1)"
  expect mistake("title J; from Jan 2020 as 1(1)") == "2: this pattern needs a 'volume' line"
  expect mistake("title J; from Aug 2020 as 1(1); volume Jan Jul+Aug")
    == "2: no issue of this pattern starts at that date"
  expect mistake("title J; from 2020 as 1(1); volume Oct-Sep")
    == "2: give the first issue's month or season too"
  expect mistake("title J; from Winter 2020 as 1(1); volume Winter")
    == "2: 'Winter 2020' could mean two dates: write it as in Winter 2020/21"
  expect mistake("title J; from Jan 2020 as 1(1/2); volume Jan")
    == "2: the pattern doesn't combine 1(1/2) in its issue of Jan 2020"
}

test "a history that contradicts itself is refused" {
  start = "title J; from Jan 2020 as 5(1); volume Jan-Dec"
  expect mistake("{start}; from Jan 2020 as 6(1)") == "4: patterns go oldest first"
  expect mistake("{start}; from Jan 2021 as 5(12)")
    == "1: a change of pattern puts 5(12) Jan 2021 after 5(12) Dec 2020"
  expect mistake("{start}; suspended 2022 to 2021") == "4: the suspension ends before it starts"
  expect mistake("{start}; volume Jan")
    == "4: 'Jan' is out of order or overlaps another issue: a pattern goes round the year once"
  expect mistake("{start}; suspended soon") == "4: can't read the date 'soon'"
  expect mistake("{start}; ceased 2019") == "4: it ceased before this pattern began"
  expect mistake("{start}; ceased 2021; from 2022 as 9(1)") == "5: a pattern can't follow 'ceased'"
}

test "issues may be combined once" {
  text = "title Coastal Studies\nfrom 2020 as 1(1)\nvolume Jan Jul+Aug Dec\ncombined 1(2/4)"
  expect run_of(text)
    == "1(1) Jan 2020, 1(2/4) Jul/Dec 2020, 2(1) Jan 2021, 2(2/3) Jul/Aug 2021, 2(4) Dec 2021"
}

test "only whole expected issues can be combined" {
  start = "title J; from 2020 as 1(1); volume Jan Jul+Aug Dec"
  expect mistake("{start}; combined 1(4)")
    == "4: expected a combined issue, as in: combined 14(3/4)"
  label = each("1(1/2)", "9(4/5)", "0(1/3)")
  expect mistake("{start}; combined {label}")
    == "1: whole expected issues don't make up the combined {label}"
}

test "a title can't be taken up again while its suspension has no end" {
  expect mistake("title J; from 2019 as 1(1); volume Year; suspended since 2020; from 2022 as 2(1)")
    == "5: this pattern starts in a suspension that has no end: write 'suspended DATE to DATE'"
}

test "a suspension with no end is refused just if it starts before a pattern's first issue" {
  (date, is_refused) = each(
    ("Aug 2021", true),
    ("Sep 2021", true),
    ("Fall 2021", true),
    ("30 Sep 2021", true),
    ("1 Oct 2021", false),
    ("Nov 2021", false),
  )

  earlier = each("# It has only one pattern.; #", "from Jan 2021 as 1(1); volume Jan-Dec")
  expect mistake("title J; {earlier}; from Fall 2021 as 2(1); volume Oct; suspended since {date}")
    == if is_refused {
      "4: this pattern starts in a suspension that has no end: write 'suspended DATE to DATE'"
    } else {
      "accepted"
    }
}

test "each pattern is published in the end, unless the title stopped again after it began" {
  (resumed, suspended) = (each(2020..=2023), each(2018..=2024))
  suspension = "suspended {each("since ", "", "2018 to ")}{suspended}"
  var lines: List<Text> = ["title J", "from 2019 as 1(1)\nvolume Year", "from {resumed} as 9(1)"]
  lines.insert(each(2, 3), suspension)

  stopped_again = suspension.contains("since") and suspended >= resumed
  known = read(lines.join("\n")) catch _ {
    expect suspension.contains("since") and not stopped_again
    return
  }

  issues = run.predict(known.titles()[0], Horizon { year: 2030 }).issues
  expect stopped_again or issues.any(issue => issue.label.volume >= 9)
}

test "a winter with one year is refused at the end of a dashed suspension too" {
  expect mistake("title J; from 1939 as 1(1); volume Year; suspended Spring 1940-Winter 1945")
    == "4: 'Spring 1940-Winter 1945' could mean two dates: write it as in Fall 2019 to Winter 2020/21"
}

fn suspensions_of(season_line: Str, dates: Str) -> List<Span>? {
  text = "title J\n{season_line}\nfrom 1939 as 1(1)\nvolume Year\nsuspended {dates}"
  known = read(text) catch _ { return none }
  copy known.titles()[0].suspensions
}

test "a suspension means the same with a dash as with 'to', or is refused with both" {
  season_line = each("", "season Winter Jan/Mar", "season Summer Dec/Feb")
  from = "{each("Feb", "Summer", "Fall", "Winter")} 1940"
  to = "{each("Feb", "Summer", "Fall", "Winter")} {each(1940, 1941, 1945)}"
  expect suspensions_of(season_line, "{from}{each("-", " – ")}{to}")
    == suspensions_of(season_line, "{from} to {to}")
}

test "a suspension may be one cover date, as it's printed" {
  expect suspensions_of("", each("Fall 1940/Winter 1941", "Fall 1940 to Winter 1940-41"))
    == (suspensions_of("", "Sep 1940 to Feb 1941") else panic("it's a suspension"))
}

test "a pattern may start in the winter that holds its January issue" {
  expect run_of("title Coastal Studies\nfrom Winter 2020/21 as 1(1)\nvolume Jan Jul")
    == "1(1) Jan 2021, 1(2) Jul 2021"
}

test "a pattern may start with an issue that was combined just once" {
  text = "title Coastal Studies\nfrom Oct/Nov 2021 as 1(10/11)\nvolume Jan-Dec\ncombined 1(10/11)"
  expect run_of(text) == "1(10/11) Oct/Nov 2021, 1(12) Dec 2021"
}

test "a title may be described from any of its issues, by any date that picks that one out" {
  (start, calendar) = each(
    ("2018", "Jan Jul"),
    ("Oct 2018", "Oct-Sep"),
    ("Fall 2018", "Fall Winter Spring+Summer"),
    ("Dec 2018", "Dec/Jan Jun"),
    ("2018", "Jan-Feb on 1 15"),
  )

  is_combined = each(false, true)
  lines = if is_combined { "volume {calendar}; combined 2(1/2)" } else { "volume {calendar}" }
  horizon = Horizon { year: 2030 }
  issues = run.predict(title_of("from {start} as 1(1); {lines}"), horizon).issues
  for at, issue in issues {
    // A `combined` line can't name issues from before the title's first.
    if issue.label.volume != 2 or (is_combined and issue.label.first > 1) { continue }

    day_after = issues[at - 1].cover.span.last.plus_days(1) else panic("it's in the calendar")
    lead_up = Span { first: day_after, last: issue.cover.span.first }
    for date in [issue.cover, Cover { span: lead_up, wording: :days }] {
      title = title_of("from {date} as {issue.label}; {lines}")
      expect run.predict(title, horizon).issues == issues[at..]
    }
  }
}

fn issues_of(lines: Str) -> List<run.Issue> {
  copy run.predict(title_of(lines), Horizon { year: 2022 }).issues
}

test "a change of pattern keeps just the old issues that come before the new one's first" {
  earlier =
    "from Jan 2020 as 1(1); volume {each("Jan-Dec", "Jan Feb+Mar Sep/Oct", "Jan-Dec on 1 14 15")}"
  (date, calendar) = each(
    ("Fall 2021", "Oct Jan Apr Jul"),
    ("2021", "Mar Sep"),
    ("2021/22", "Winter"),
    ("Oct 2021", "Jan-Dec on 15"),
    ("Winter 2020/21", "Feb"),
  )

  start = date_rules.exact(date, dates.usual_seasons, 1).first
  carried_on = issues_of(earlier)
  for numbers in ["1(13)", "2(1)", "2(2)", "2(3)", "2(9)", "2(10)", "2(29)", "3(1)"] {
    later = "from {date} as {numbers}; volume {calendar}"
    new_issues = issues_of(later)
    first = new_issues[0]
    kept = carried_on.filter(issue => {
      issue.cover.span.last < first.cover.span.first
        and (issue.label.volume, issue.label.last) < (first.label.volume, first.label.first)
    })

    // Only an issue from before the `from` date can conflict.
    if carried_on[kept.size].cover.span.first < start {
      expect mistake("title J; {earlier}; {later}").starts_with("1: a change of pattern puts")
    } else {
      expect issues_of("{earlier}; {later}") == kept + new_issues
    }
  }
}

fn late_2021(lines: Str) -> Text {
  issues_of("from Aug 2021 as 1(8); volume Jan-Dec; {lines}; ceased 2021")
    .map(issue => "{issue}")
    .join(", ")
}

test "an issue that's kept at a change may be suspended or combined" {
  change = "from Fall 2021 as 2(1); volume Oct"
  expect late_2021("suspended Sep 2021; {change}") == "1(8) Aug 2021, 2(1) Oct 2021"
  expect late_2021("combined 1(8/9); {change}") == "1(8/9) Aug/Sep 2021, 2(1) Oct 2021"
}

test "the old pattern ends at the new one's first issue, even if that's suspended" {
  expect late_2021("from Fall 2021 as 2(1); volume Oct Dec; suspended Oct 2021")
    == "1(8) Aug 2021, 1(9) Sep 2021, 2(2) Dec 2021"
}

test "a pattern that's replaced before its first issue makes no conflict" {
  expect late_2021("from Fall 2021 as 2(1); volume Nov; from Oct 2021 as 3(1); volume Oct")
    == "1(8) Aug 2021, 1(9) Sep 2021, 3(1) Oct 2021"
}

test "a hyphenated date on any line has its one meaning, or is refused if it has two" {
  form = each(
    "from DATE as 900(1)",
    "suspended DATE",
    "suspended since DATE",
    "suspended DATE to 2200",
    "suspended 1899 to DATE",
    "ceased DATE",
  )

  start = "from 1899 as 1(1); volume Jan-Dec"
  for year in [1900, 1901, 1909, 1910, 1911, 1912, 1999, 2000, 2011] {
    for digits in 0..=13 {
      date = "{year}-{digits.zero_pad(2)}"
      month: Text? = time.month_names.get(digits - 1).map(name => "{name.first_bytes(3)} {year}")
      years: Text? = if digits == (year + 1) % 100 { "{year}/{digits.zero_pad(2)}" } else { none }
      lines = "{start}; {form.replace("DATE", date)}"
      match (month, years) {
        (some(one), some(other)) => {
          expect mistake("title J; {lines}")
            == "4: '{date}' could mean two dates: write {one} or {other}"
        }
        (some(meant), none) | (none, some(meant)) => {
          expect title_of(lines) == title_of("{start}; {form.replace("DATE", meant)}")
        }
        (none, none) => {
          expect mistake("title J; {lines}") == "4: can't read the date '{date}'"
        }
      }
    }
  }
}
