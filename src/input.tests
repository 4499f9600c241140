fn rows(text: Str) -> List<Row> { read_rows(text, ["title", "issues"]) }

test "columns are found by name, as a spreadsheet saves them" {
  expect rows("\u{feff}Note, Issues ,TITLE\r\nx,\"1, 2\", J \r\n,,\r\n\r\ny,3,K\r\n")
    == [Row { line: 2, cells: ["J", "1, 2"] }, Row { line: 5, cells: ["K", "3"] }]
}

test "a missing column or a broken row is refused" {
  expect rows(each("", "title\nJ")) fails BadLine {
    line: 1,
    message: "the header needs these columns: title, issues",
  }

  expect rows("title,issues\nJ,1\nJ,1, 2") fails BadLine { line: 3, .. }
}

test "other columns are ignored, even if they share a name" {
  expect rows("title,issues,note,Note\nJ,1,a,b") == [Row { line: 2, cells: ["J", "1"] }]
}

test "a line of spaces is ignored" {
  expect rows("title,issues\nJ,1\n  \n") == [Row { line: 2, cells: ["J", "1"] }]
}

test "neither other columns nor blank rows change what's read" {
  one = each("note", "NOTE", "", " ")
  other = each("note", "shelf", "")
  blank = each("", " ", "\t", ",", " , , , ", ",,,,,,", "\"\"")
  var lines: List<Text> = ["{one},title,{other},issues", "a,J,b,1", "c,K,d,2"]
  lines.insert(each(0..=3), blank)
  expect rows(lines.join("\n")).map(row => row.cells.join(" ")) == ["J 1", "K 2"]
}

test "a column that's needed can't be given twice, nor a row be short" {
  expect rows("title,issues,{each("title", " Issues")}\nJ,1,2") fails BadLine { line: 1, .. }
  expect rows("title,issues,note\nJ,1") fails BadLine { line: 2, .. }
}

fn appended(text: Str) -> List<Row> { read_appended_rows(text, ["title", "issues"]) }

test "a file that's appended to may be empty, or repeat its header" {
  expect appended(each("", "\u{feff}", "\r\n , \n", "title,issues\ntitle,issues\n")) == []
  expect appended("\nn,title,issues\n1,J,1\nN, Title ,ISSUES\n2,title,2\n")
    == [Row { line: 3, cells: ["J", "1"] }, Row { line: 5, cells: ["title", "2"] }]
}

test "a file that's appended to still needs a header and whole rows" {
  expect appended(each("J,1", "title", "\"")) fails BadLine { line: 1, .. }
  expect appended("title,issues\nn,title,issues") fails BadLine { line: 2, .. }
}
