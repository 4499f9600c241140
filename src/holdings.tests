import ./fixtures { NearLabel, labels, sample_run }

fn items(listed: Str) -> List<Label> { Holdings.of(labels(listed), sample_run()).items }

test "an expected combined issue is one item, however it's listed" {
  expect items(each("1(2/3)", "1(2)", "1(3)", "1(3) 1(2)", "1(2) 1(2/3) 1(2/3)"))
    == labels("1(2/3)")
}

test "a combined issue that wasn't expected is one item too" {
  expect items("1(4) 1(1) 1(2/4) 1(2)") == labels("1(1) 1(2/4)")
}

test "combined issues that only overlap are both kept" {
  expect items("1(3/4) 1(1/2)  1(2/3)") == labels("1(1/2) 1(2/3) 1(3/4)")
}

test "a number is held if an item covers it" {
  held = Holdings.of(labels("1(2/4) 2(1)"), sample_run())
  expect [1, 2, 3, 4, 5].filter(number => held.has(1, number)) == [2, 3, 4]
}

test "listing the items again changes nothing" (listed: List<NearLabel>) {
  run = sample_run()
  held = Holdings.of(listed.map(each => each.label()), run).items
  expect Holdings.of(held, run).items == held
}
