import ./fixtures { day, title_of }

// Gives the problem and the likely issue of each row. Volume 10 is 2010, and it's now 2020.
fn findings(citations: [Str]) -> List<Text> {
  known = catalog.read("title J\nfrom 2001 as 1(1)\nvolume Year\nsuspended 2003 to 2005")
  rows = citations.map(cited => "id,J,{cited}\n").join("")
  check_citations("id,title,volume,issue,date\n{rows}", known, Date {
    year: 2020,
    month: 1,
    day: 1,
  }).rows.map(row => "{row[4]}: {row[5]}")
}

test "the run reaches the end of a cited date" {
  expect findings(["0,1,2010/11"]) == ["no such issue: 10(1)", "no such issue: 11(1)"]
}

test "what's found of a citation doesn't depend on the others in the file" {
  cited: List<Str> = ["15,1,2001", "1,1,2002", "2,,2018", "9,1,n.d.", "4,1,2004", "6,1,2006"]
  (one, other) = (each(cited), each(cited))
  expect findings([one, other]) == findings([one]) + findings([other])
}

test "a suspension is blamed only if it covers every reading of the date" {
  expect findings(["4,1,Winter 2004"]) == ["title was suspended: "]
  expect findings(["4,1,Winter 2005"]) == ["no such issue: 6(1)"]
}

test "next year's issue may be suggested, but not a later one" {
  expect findings(["0,1,2021"]) == ["no such issue: 21(1)"]
  expect findings(["0,1,2022"]) == ["no such issue: "]
}

test "a citation that was copied with no-break spaces fits" {
  expect findings(["10\u{a0},1,Oct\u{a0}2010"]) == []
}

test "numbers that won't be reached by next year are no issue yet" {
  expect findings(["21,1,2010"])
    == ["numbers and date disagree: 21(1)", "numbers and date disagree: 10(1)"]
  expect findings([each("22,1,2010", "2010,1,2010")]) == ["no such issue: 10(1)"]
}

// Volume 22 is the last that starts by next year.
test "a citation is judged as it would be against a longer run" {
  title = title_of("from Dec 2000 as 1(1); volume {each("Jan-Dec", "Dec Jan Apr", "Winter")}")
  today = day("2020-06-01")
  longer = run.predict(title, Horizon { year: 2040 })
  for volume in ["0", "21", "22", "23", "24", "30"] {
    for date in ["2021", "2021/22", "Winter 2022", "Jan 2022", "Dec 2022", "2029", "n.d."] {
      for issue in ["", "1", "2", "40"] {
        numbers = Reference.read(volume, issue) else panic("they're numbers")
        citation = Citation { numbers, dates: date_rules.in_citation(date, title.seasons) }
        enough = run_for(title, [citation], today)
        expect citation.fits(enough) == citation.fits(longer)
        expect citation.corrections(enough, today) == citation.corrections(longer, today)
        expect problem_with(citation, title, enough, today)
          == problem_with(citation, title, longer, today)
      }
    }
  }
}

test "a citation with a hyphenated date fits just if it fits as a month or as two years" {
  year = each(2000, 2001, 2009, 2010, 2011, 2012)
  for digits in 0..=13 {
    for volume in [1, 2, 9, 10, 11, 12, 13, 14] {
      fits_month = 1 <= digits <= 12 and 2000 + volume == year
      fits_years = 2000 + digits == year + 1 and year <= 2000 + volume <= year + 1
      expect findings(["{volume},1,{year}-{digits.zero_pad(2)}"]).is_empty()
        == (fits_month or fits_years)
    }
  }
}

const any_rows: List<Text> = [
  "a,J,10,1,2010",
  "b,j,10,1,2011",
  "\"c\nd\",J,90,1,2091",
  "line 2,,1,1,2001",
  "e,K,x,1,n.d.",
  ", ,,,",
]

type AnyRow = Int where 0 <= it < 6
type CellCount = Int where 1 <= it <= 8

fn report_of(rows: Str) -> Report {
  known = catalog.read("title J\nfrom 2001 as 1(1)\nvolume Year")
  check_citations("id,title,volume,issue,date\n{rows}", known, day("2020-01-01"))
}

test "a row of the wrong size is reported, and changes nothing that's said of another" (
  drawn: List<(AnyRow, CellCount?)>,
  has_crlf: Bool,
) {
  var text = "", expected = List<List<Text>>()
  for (at, count) in drawn {
    cells = "{any_rows[at]},,2010,".split(',').map(cell => "{cell}")
    row = cells[..count else 5].join(",")
    if (count else 5) == 5 {
      expected.append(report_of(row).rows)
    } else if not row.replace(",", "").is_blank() {
      expected.push(["line {text.count("\n") + 2}", "", "", "", "unreadable row", "", "", ""])
    }

    text.add(if has_crlf { "{row}\r\n" } else { "{row}\n" })
  }

  report = report_of(text)
  expect report.rows == expected
  expect report.needs_attention == not expected.is_empty()
}
