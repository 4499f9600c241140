import ./fixtures { day, labels, sample, title_of }

fn gaps(title: Title, held: Str, today: Str) -> Text {
  expected = run.predict(title, run.Horizon { year: 2023 })
  find(title, expected, Holdings.of(labels(held), expected), none, day(today))
    .map(gap => "{gap.lacking} {gap.status.name}")
    .join(", ")
}

test "a gap is missing if something later is held, and otherwise overdue" {
  expect gaps(sample(), "1(1) 1(4)", "2021-01-01") == "1(2/3) missing, 2(1) overdue"
}

test "the last issues of a title that has ceased are missing" {
  title = title_of("from 2019 as 1(1); volume Jun; ceased 2020")
  expect gaps(title, "1(1)", "2020-12-31") == "2(1) overdue"
  expect gaps(title, "1(1)", "2021-01-01") == "2(1) missing"
}

test "an issue is late from the day after its cover date and the lag have passed" {
  expect gaps(sample(), "1(1)", "2020-08-31") == ""
  expect gaps(sample(), "1(1)", "2020-09-01") == "1(2/3) overdue"

  slow = title_of("lag 45 days; from Oct 2019 as 1(1); volume Oct")
  expect gaps(slow, "", "2019-12-15") == ""
  expect gaps(slow, "", "2019-12-16") == "1(1) overdue"
}

test "an issue isn't reported before it's due, even if a later one has come" {
  expect gaps(sample(), "1(1) 1(4)", "2020-08-15") == ""
}

test "a combined issue satisfies each number that it covers" {
  expect gaps(sample(), "1(1/4)", "2020-10-01") == ""
  expect gaps(sample(), "1(1/2) 1(4)", "2020-10-01") == "1(3) missing"
}

test "an issue that's even partly in a suspension isn't reported" {
  title = title_of("from Jan 2020 as 1(1); volume Jan Jul+Aug Oct; suspended since 2020-08-31")
  expect gaps(title, "", "2023-01-01") == "1(1) overdue"
}

test "what's lacking of a combined issue is one gap, whichever of its ends are held" {
  title = title_of("from Jan 2020 as 1(1); volume Jan Summer*4 Oct; ceased 2020")
  expect gaps(title, "1(1) 1(6)", "2021-01-01") == "1(2/5) missing"
  expect gaps(title, "1(1/2) 1(5/6)", "2021-01-01") == "1(3/4) missing"
  expect gaps(title, "1(1) 1(3/6)", "2021-01-01") == "1(2) missing"
  expect gaps(title, each("1(1) 1(3) 1(6)", "1(1/3) 1(4/6)"), "2021-01-01") == ""
}
