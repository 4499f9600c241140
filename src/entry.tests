import ./fixtures { NearLabel, labels, sample_run }

fn expanded(text: Str) -> List<Label> {
  run = sample_run()
  var found = List<Label>()
  for entry in read_list(text) { found.append(entry.to_range(run).expand(run)) }
  found
}

test "a range stands for the expected issues between its ends" {
  expect expanded(each("1", "1(1-4)", "1(1) – 1(4)", "1(1); 1(2/3), 1(4),"))
    == labels("1(1) 1(2/3) 1(4)")
  expect expanded("1(3)-2(2)") == labels("1(2/3) 1(4) 2(1) 2(2/3)")
  expect expanded("2-3(1)") == labels("2(1) 2(2/3) 3(1)")
  expect expanded(" ") == []
}

test "a lone issue needn't be expected, but a range's ends must be" {
  expect expanded("2(4)") == labels("2(4)")
  expect expanded("2(1-4)") fails Problem.not_in_run(:issue(Label { volume: 2, first: 4, last: 4 }))
  expect expanded("0") fails Problem.not_in_run(:volume(0))
  expect expanded(each("2-1", "1(4-1)")) fails Problem.backward
}

test "what isn't an issue or a range is refused" {
  text = each("v.1", "1-", "-1", "1-2-3", "1(1-)", "1(1-2", "1(1-2(3))", "1(1) 1(4)")
  expect expanded(text) fails Problem.unreadable(text)
}

test "printed ranges read back as exactly the issues held" (near: List<NearLabel>, kept: u16) {
  run = sample_run()
  expected = run.issues.map(issue => issue.label)
  var held = near.map(each => each.label())
  for at in 0..expected.size {
    if ((kept >> at) & 1) == 1 { held.push(expected[at]) }
  }

  held.sort()
  expect expanded(coverage.compress(held, run).map(range => range.notation(run)).join(", ")) == held
}
