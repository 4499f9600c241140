expect Label.read(" 12 (3) ") == Label { volume: 12, first: 3, last: 3 }
expect Label.read(each("12(6/8)", "12(6/7/8)")) == Label { volume: 12, first: 6, last: 8 }

test "what isn't a label is refused" {
  expect Label.read(each("12", "12(", "12()", "(3)", "12(3)x", "-1(3)", "12(S1)")) is none
  expect Label.read(each("12(8/7)", "12(1/2/4)", "12(7/)", "1000000000(1)")) is none
}

test "a printed label reads back the same" (volume: u16, first: u16, more: u8) {
  label = Label { volume, first, last: Int(first) + more }
  expect Label.read("{label}") == label
}
