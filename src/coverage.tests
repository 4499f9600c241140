import ./fixtures { labels, sample_run }

fn ranges(held: Str) -> Text {
  run = sample_run()
  compress(labels(held), run).map(range => range.notation(run)).join(", ")
}

test "neighbours in the run are joined, and a gap ends a range" {
  expect ranges("") == ""
  expect ranges("1(1) 1(2/3)") == "1(1-2/3)"
  expect ranges("1(1) 1(2/3) 1(4) 2(1) 3(1)") == "1(1)-2(1), 3(1)"
}

test "a range goes on across a suspension" { expect ranges("2(2/3) 3(1)") == "2(2/3)-3(1)" }

test "an issue that wasn't predicted stands alone" {
  expect ranges("1(1) 1(2/4) 2(1) 2(2/3) 2(4) 3(1)") == "1(1), 1(2/4), 2(1-2/3), 2(4), 3(1)"
}
