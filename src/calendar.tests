// Shows the publishing year that starts in 2020. A volume starts at >, and *2 takes two numbers.
fn year_of(volumes: [Str]) -> Text {
  var calendar = Calendar.new()
  for line in volumes {
    calendar.add_volume(line.words().list(), dates.usual_seasons)
  }

  calendar.plan(2020).map(issue => describe(issue)).join(", ")
}

fn describe(issue: Planned) -> Text {
  opening = if issue.opens_volume { ">" } else { "" }
  if issue.width > 1 { "{opening}{issue.cover}*{issue.width}" } else { "{opening}{issue.cover}" }
}

test "a volume may start in October and combine its summer issues" {
  expect year_of(["Oct Dec-Feb Jul+Aug Sep"])
    == ">Oct 2020, Dec 2020, Jan 2021, Feb 2021, Jul/Aug 2021*2, Sep 2021"
  expect year_of(["May Summer*3 Sep"]) == ">May 2020, Summer 2020*3, Sep 2020"
}

test "two months may share one number" {
  expect year_of(["Dec/Jan Feb/Mar+Apr/May"]) == ">Dec 2020/Jan 2021, Feb/May 2021*2"
}

test "seasons and annuals" {
  expect year_of(["Fall Winter Spring+Summer"])
    == ">Fall 2020, Winter 2020/2021, Spring/Summer 2021*2"
  expect year_of(["Year"]) == ">2020"
}

test "a year may have several volumes" {
  expect year_of(["Jan Apr", "Jul Oct"]) == ">Jan 2020, Apr 2020, >Jul 2020, Oct 2020"
}

test "issues have to go round the year once, in order" {
  expect year_of(["Jan Mar Feb"]) fails Problem.out_of_order("Feb")
  expect year_of(["Jan Aug+Jul"]) fails Problem.out_of_order("Aug+Jul")
  expect year_of(["Jan-Jun Summer"]) fails Problem.out_of_order("Summer")
  expect year_of(["Jan Dec/Jan"]) fails Problem.out_of_order("Dec/Jan")
  expect year_of(["Jan-Dec", "Jan"]) fails Problem.out_of_order("Jan")
}

test "an issue that can't be read is refused" {
  word = each("Jam", "Jan-", "Spring-Fall", "Jul+", "Jan/Feb/Mar", "Summer*0", "Summer*x")
  expect year_of([word]) fails Problem.unknown_issue(word)
  expect year_of([""]) fails Problem.no_issues
}

test "a weekly has an issue on each of its weekdays" {
  expect year_of(["Jan Jul/Aug on Thursday", "Sep"])
    == ">2 Jan 2020, 9 Jan 2020, 16 Jan 2020, 23 Jan 2020, 30 Jan 2020, Jul/Aug 2020, >Sep 2020"
}

test "a day that a month lacks is its last day" {
  expect year_of(["Jan-Feb on 31 15 30"])
    == ">15 Jan 2020, 30 Jan 2020, 31 Jan 2020, 15 Feb 2020, 29 Feb 2020"
}

test "days that can't be read are refused" {
  expect year_of([
    "Jan on {each("", "0", "32", "T", "Thor", "Mon Thu")}",
  ]) fails Problem.unknown_days
}
