// What the commands have in common: how they read dates, and how they refuse bad input.
import server/scenarios
import /src/main {
  Files, citation_header, examples, prints, refuses, subscriptions_header, three_titles,
}

test "bad input is refused, and nothing is printed" with scenarios {
  files = Files { patterns: "title J\nfrom soon as 1(1)\n" }
  expect files.run("run patterns") == refuses("patterns:2: can't read the date 'soon'")
  expect examples.run("run none") == refuses("none: no such file or folder")
  expect examples.run("run patterns --title X") == refuses("no pattern is given for 'X'")
  expect examples.run("run patterns --since x") == refuses("can't read the date 'x'")
  expect examples.run("run patterns --today 2020").exit_code == 2
}

test "broken quoting, a bad header and a broken row of holdings stop the command" with scenarios {
  (command, file, text, line) = each(
    ("citations", "citations", "id,title,volume,issue,date\na,J\nb,\"J,1,1,2010\n", 3),
    ("citations", "citations", "id,title,volume,issue\na,J\n", 1),
    ("gaps", "holdings", "title,issues\nCoastal Studies,12,13\n\"\n", 2),
  )
  result = Files { ..examples, holdings: text, citations: text }.run("{command} patterns {file}")
  expect result.exit_code == 2 and result.stdout == ""
  expect result.stderr.starts_with("gapfinder: {file}:{line}: ")
}

test "a mistake is blamed on the subscriptions or the holdings, whichever has it" with scenarios {
  start = each("gaps patterns holdings --subscriptions", "claims patterns holdings")
  command = "{start} subscriptions --today 2023-01-15"
  overlapping = Files {
    ..three_titles,
    subscriptions: """
      {subscriptions_header}
      Coast,Dec 2020,,West,
      Alp,2020,,West,
      coast,2019,2020,North,
      """,
  }

  expect overlapping.run("{command} {each("", "--title Alp")}")
    == refuses("subscriptions:4: this subscription shares a day with the one on line 2")

  backward = Files {
    ..three_titles,
    subscriptions: "{subscriptions_header}\nCoast,,,,\n",
    holdings: "title,issues\nOld,2-1\n",
  }

  expect backward.run(command) == refuses("holdings:2: a range ends before it starts")
}

test "a suspension with no end can't hide a pattern's first issue" with scenarios {
  files = Files {
    patterns: """
      title F
      from Jan 2021 as 1(1)
      volume Jan-Dec
      suspended since Sep 2021
      from Fall 2021 as 2(1)
      volume Oct Jan Apr Jul
      """,
    holdings: "title,issues\nF,1(1-8)\n",
  }

  expect files.run("gaps patterns holdings --today 2024-01-01") == refuses(
    "patterns:5: this pattern starts in a suspension that has no end: write 'suspended DATE to DATE'"
  )
}

test "the patterns can't have a date that's both a month and two years" with scenarios {
  files = Files {
    patterns: "title S\nfrom Jan 1909 as 1(1)\nvolume Jan Jul\nsuspended 1910-11\nceased 1912",
    holdings: "title,issues\nS,1\nS,4\n",
  }

  expect files.run("gaps patterns holdings --today 2022-08-15 --csv")
    == refuses("patterns:4: '1910-11' could mean two dates: write Nov 1910 or 1910/11")
}

test "2010-11 is either date in a citation, and the month on the command line" with scenarios {
  files = Files {
    patterns: """
      title M
      from Jan 2010 as 1(1)
      volume Jan-Dec
      title W
      from Spring 2009 as 1(1)
      volume Spring Summer Fall Winter
      """,
  }

  command =
    each("number patterns M 2010-11", "run patterns --title M --since 2010-11 --until 2010-11")
  expect files.run("{command} --csv") == prints("title,issue,date\nM,1(11),Nov 2010")

  cited = Files {
    ..files,
    citations: "id,title,volume,issue,date\na,W,2,4,2010-11\nb,M,1,11,2010-11\nc,W,4,4,2012-13",
  }

  expect cited.run("citations patterns citations --today 2022-08-15 --csv")
    == prints(citation_header)
}

test "a winter that comes before a date of its own year is the one that ends then" with scenarios {
  files = Files {
    patterns: "title W\nfrom Winter 2019/20 as 1(1)\nvolume Winter+Spring Summer+Fall\n",
    citations: """
      id,title,volume,issue,date
      c1,W,2,1/2,Winter 2021/Spring 2021
      c2,W,2,1,Winter 2021-Spring 2021
      c3,W,2,,Winter 2021/Fall 2021
      c4,W,3,1/2,Winter 2021/Spring 2022
      """,
  }

  expect files.run("citations patterns citations --today 2027-01-08")
    == prints("Every citation fits.")

  date = "'Winter 2021/Spring 2021'"
  command = each("number patterns W {date}", "run patterns --since {date} --until {date}")
  expect files.run("{command} --csv")
    == prints("title,issue,date\nW,2(1/2),Winter 2020/Spring 2021")
}
