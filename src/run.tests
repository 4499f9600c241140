import ./date_rules
import ./dates
import ./fixtures { title_of }

fn month(text: Str) -> Span { date_rules.exact(text, dates.usual_seasons, 1) }

// Each pattern is read alone, so that a test can put together ones that conflict.
fn pattern(from: Str, volume: Int, number: Int, issues: Str) -> Pattern {
  title_of("from {from} as {volume}({number}); volume {issues}").patterns[0]
}

fn listed(title: Title, horizon: Horizon = Horizon { year: 2021 }) -> Text {
  predict(title, horizon).issues.map(issue => "{issue}").join(", ")
}

fn titled(take patterns: List<Pattern>) -> Title { Title { name: "J", patterns } }

test "a volume that starts in October can be joined midway" {
  expect listed(titled([pattern("Mar 2020", 4, 2, "Oct Mar Jul+Aug")]))
    == "4(2) Mar 2020, 4(3/4) Jul/Aug 2020, 5(1) Oct 2020, 5(2) Mar 2021, 5(3/4) Jul/Aug 2021, "
      + "6(1) Oct 2021, 6(2) Mar 2022, 6(3/4) Jul/Aug 2022"
}

test "the frequency may change in the middle of a volume" {
  expect listed(titled([
    pattern("Jan 2020", 1, 1, "Jan-Dec"),
    pattern("Mar 2020", 1, 3, "Mar Sep"),
  ])) == "1(1) Jan 2020, 1(2) Feb 2020, 1(3) Mar 2020, 1(4) Sep 2020, 2(1) Mar 2021, 2(2) Sep 2021"
}

test "continuous numbers don't restart" {
  expect listed(titled([Pattern { ..pattern("Sep 2020", 1, 40, "Mar Sep"), is_continuous: true }]))
    == "1(40) Sep 2020, 2(41) Mar 2021, 2(42) Sep 2021"
}

test "suspended numbers are skipped, unless a new pattern takes them up" {
  var title = titled([pattern("Mar 2020", 1, 1, "Mar Sep")])
  title.suspensions.push(month("Apr 2020/Mar 2021"))
  expect listed(title) == "1(1) Mar 2020, 2(2) Sep 2021"

  title.patterns.push(pattern("Sep 2021", 1, 2, "Mar Sep"))
  expect listed(title) == "1(1) Mar 2020, 1(2) Sep 2021"
}

test "a run ends where the title ceased, or past its horizon, or with the calendar" {
  title = titled([pattern("Jan 2020", 1, 1, "Year")])
  expect listed(Title { ..title, ceased: month("Jun 2020").last }) == "1(1) 2020"
  expect listed(title, Horizon { year: 2020, volume: 3 }) == "1(1) 2020, 2(1) 2021, 3(1) 2022"
  expect listed(titled([pattern("Winter 9998/99", 1, 1, "Winter")]), Horizon { year: 9999 })
    == "1(1) Winter 9998/9999"
}

test "numbers and dates can't go backward, even past the horizon" {
  first = pattern("Jan 2030", 5, 1, "Jan Jul+Aug")
  second = each(pattern("Sep 2030", 5, 3, "Sep"), pattern("Aug 2030", 6, 1, "Aug"))
  expect listed(titled([first, second])) fails Conflict { .. }
}

test "a weekly's volume has 53 issues in some years" {
  issues = predict(titled([pattern("2020", 1, 1, "Jan-Dec on Thu")]), Horizon { year: 2021 }).issues
  expect issues.size == 53 + 52
  expect "{issues[52]}, {issues[53]}" == "1(53) 31 Dec 2020, 2(1) 7 Jan 2021"
}
