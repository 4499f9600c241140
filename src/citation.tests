import ./date_rules
import ./entry
import ./fixtures { day, title_of }

// Volume 20 is 2020, and 7/8 is its summer issue.
fn check(numbers: Str, date: Str) -> Text {
  title = title_of("from Jan 2001 as 1(1); volume Jan-Jun Jul+Aug Sep-Dec")
  expected = run.predict(title, run.Horizon { year: 2100 })
  citation = Citation {
    numbers: entry.read_list(numbers)[0].from(),
    dates: date_rules.in_citation(date, title.seasons),
  }

  if citation.fits(expected) { return "fits" }
  citation.corrections(expected, day("2024-06-01"))
    .map(correction => "{correction.change.name} {correction.issue}")
    .join(", ")
}

test "a citation fits if its date shares a day with its issue's" {
  expect check("20(3)", each("Mar 2020", "2020", "Spring 2020", "2020-03-31")) == "fits"
  expect check(each("20(7)", "20(8)", "20(7/8)", "20"), each("Jul 2020", "Aug 2020")) == "fits"
}

test "either the date or one number may be what's wrong" {
  expect check("20(3)", "Mar 2019") == "date 20(3) Mar 2020, volume 19(3) Mar 2019"
  expect check("20(3)", "Apr 2020") == "date 20(3) Mar 2020, issue 20(4) Apr 2020"
  expect check("20(3/4)", "Mar 2020") == "issue 20(3) Mar 2020"
}

test "a small slip is likelier than a large change" {
  expect check("12(3)", "Mar 2021") == "date 12(3) Mar 2012, volume 21(3) Mar 2021"
  expect check("20(1)", "Nov 2020") == "date 20(1) Jan 2020, issue 20(11) Nov 2020"
  expect check("20(10)", "Dec 2020") == "issue 20(12) Dec 2020, date 20(10) Oct 2020"
  expect check("3(20)", "Mar 2020") == "swap 20(3) Mar 2020"
}

test "both numbers are changed only if the date picks out one issue" {
  expect check("90(40)", "Mar 2020") == "numbers 20(3) Mar 2020"
  expect check("90(40)", "2020") == ""
}

test "at most three are suggested, the nearest first" {
  expect check("20(13)", "2020")
    == "issue 20(12) Dec 2020, issue 20(11) Nov 2020, issue 20(10) Oct 2020"
}

test "an issue that's years away isn't suggested" {
  expect check("19(3)", "Mar 2091") == "date 19(3) Mar 2019"
  expect check("91(3)", "Mar 2019") == "volume 19(3) Mar 2019"
}

test "a citation with no issue gets each volume once" {
  expect check("20", "2019") == "date 20(1) Jan 2020, volume 19(1) Jan 2019"
}
