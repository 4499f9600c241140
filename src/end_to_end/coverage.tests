// The commands that say what's held: coverage and expand.
import server/scenarios
import /src/main { Files, examples, prints, refuses }

test "coverage prints the ranges held" with scenarios {
  expect examples.run("coverage patterns holdings") == prints("""
    title                 issues        items  dates
    Coastal Studies       12(1)-13(3)   14     Oct 2018 to Dec 2019
    Coastal Studies       13(5)-14(2)   6      Feb 2020 to Nov 2020
    Coastal Studies       14(3/4)       1      Dec 2020 to Jan 2021
    Coastal Studies       14(5-9)       5      Feb 2021 to Jun 2021
    Coastal Studies       14(12)-15(2)  3      Sep 2021 to Jan 2022
    Alpine Botany Review  1(1)-4(3)     15     Spring 1938 to Fall 1947
    """)
}

test "expand lists each issue held, and reads coverage's CSV" with scenarios {
  saved = Files { ..examples, holdings: examples.run("coverage patterns holdings --csv").stdout }
  expect saved.run("expand patterns holdings") == examples.run("expand patterns holdings")

  files = Files {
    ..examples,
    holdings: "title,issues\ncoastal studies,\"13(8), 12(11), 12(9-10)\"\n",
  }

  expect files.run("expand patterns holdings") == prints("""
    title            issue      date
    Coastal Studies  12(9)      Jun 2019
    Coastal Studies  12(10/11)  Jul/Aug 2019
    Coastal Studies  13(8)      not expected
    """)
  expect files.run("expand patterns holdings --title 'Alpine Botany Review'")
    == prints("No issues are held.")
}

test "expand takes a range within one issue as that issue, even an unexpected one" with scenarios {
  files = Files {
    patterns: "title K\nfrom Jan 2022 as 1(1)\nvolume Jan-Jun Jul+Aug Sep-Dec\ncombined 1(3/4)\n",
    holdings: "title,issues\nK,1(13-13); 1(8-7); 1(4); 1(10/11)\n",
  }

  expect files.run("expand patterns holdings --today 2023-01-15 --csv") == prints("""
    title,issue,date
    K,1(3/4),Mar/Apr 2022
    K,1(7/8),Jul/Aug 2022
    K,1(10/11),Oct 2022 to Nov 2022
    K,1(13),not expected
    """)
}

test "a mistake in the holdings is reported with its line" with scenarios {
  (rows, message) = each(
    ("Coastal Studies,12\nCostal Studies,13", "3: no pattern is given for 'Costal Studies'"),
    ("Coastal Studies,15(1-9)", "2: 15(9) isn't an expected issue, so a range can't end at it"),
  )
  files = Files { ..examples, holdings: "title,issues\n{rows}\n" }
  expect files.run("coverage patterns holdings") == refuses("holdings:{message}")
}

test "holdings are refused if their coverage couldn't be read back" with scenarios {
  whole = Files {
    patterns: "title J\nfrom 2020 as 1(999999998)\nvolume Jan-Mar\n",
    holdings: "title,issues\nJ,1\n",
  }

  expect whole.run("coverage patterns holdings")
    == refuses("holdings:2: 1(1000000000) has a number of more than nine digits")

  start = Files { ..whole, holdings: "title,issues\nJ,1(999999998-999999999)\n" }
  expect start.run("coverage patterns holdings --csv")
    == prints("title,issues,items,dates\nJ,1(999999998-999999999),2,Jan 2020 to Feb 2020")

  half = Files {
    patterns: "title J\nfrom 2020 as 1(999999999)\nvolume Jan+Feb\n",
    holdings: "title,issues\nJ,1(999999999)\n",
  }

  expect half.run("coverage patterns holdings")
    == refuses("holdings:2: 1(999999999/1000000000) has a number of more than nine digits")
}

// In 2022, volume 17 is the last of C's that begins by next year.
const quarterly_and_ceased = """
  title C
  from Oct 2018 as 12(1)
  volume Oct Jan Apr Jul
  title D
  from Jan 1990 as 1(1)
  volume Jan Jul
  ceased 1991
  """

test "holdings that reach years ahead are refused" with scenarios {
  command = "{each("gaps", "coverage", "expand")} patterns holdings --today 2022-08-15 --csv"
  slip = Files { patterns: quarterly_and_ceased, holdings: "title,issues\nC,12-140\n" }
  expect slip.run(command)
    == refuses("holdings:2: volume 140 can't be held yet: volumes from 18 on begin after next year")

  early = Files {
    patterns: quarterly_and_ceased,
    holdings: "title,issues\nC,12(1)\nC,18(9)\nD,1-2\n",
  }

  expect early.run(command)
    == refuses("holdings:3: volume 18 can't be held yet: volumes from 18 on begin after next year")
  expect early.run("{command} --title D").exit_code == 0
}

test "holdings may name next year's volume, or any of a title that has ceased" with scenarios {
  files = Files {
    patterns: quarterly_and_ceased,
    holdings: "title,issues\nC,12-17\nD,1\nD,150(2)\n",
  }

  expect files.run("coverage patterns holdings --today 2022-08-15") == prints("""
    title  issues       items  dates
    C      12(1)-17(4)  24     Oct 2018 to Jul 2024
    D      1(1-2)       2      Jan 1990 to Jul 1990
    D      150(2)       1      not expected
    """)
}
