// The citations command.
import server/scenarios
import /src/main { Files, citation_header, examples, prints }

test "citations lists those that don't fit, in the file's order" with scenarios {
  files = Files {
    ..examples,
    citations: """
      id,title,volume,issue,date
      a,Coastal Studies,13,2,Nov 2020
      b,Alpine Botany Review,9,,1946
      c,coastal studies,12,10-11,2019
      d,Coastal Studies,13,8,May 2020
      e,Coastal Studies,12,Suppl,2019
      f,Coastal Studies,12,1,n.d.
      =g,Nowhere,1,1,2020
      """,
  }

  expect files.run("citations patterns citations --csv --today 2022-08-15") == prints(
    """
      {citation_header}
      a,Coastal Studies,13(2),Nov 2020,numbers and date disagree,13(2),Nov 2019,date
      a,Coastal Studies,13(2),Nov 2020,numbers and date disagree,14(2),Nov 2020,volume
      b,Alpine Botany Review,9,1946,no such issue,3,Spring 1946 to Winter 1946/1947,volume
      d,Coastal Studies,13(8),May 2020,title was suspended,,,
      e,Coastal Studies,12(Suppl),2019,unreadable numbers,,,
      f,Coastal Studies,12(1),n.d.,unreadable date,12(1),Oct 2018,date
      "'=g","Nowhere","1(1)","2020","unknown title","","",""
      """,
    1,
  )
}

test "a swap, a suspension, a wrong volume and a lost date are told apart" with scenarios {
  files = Files {
    patterns: "title Q\nfrom Jan 2020 as 20(1)\nvolume Jan Apr Jul Oct\nsuspended Apr 2021\n",
    citations: """
      id,title,volume,issue,date
      a,Q,3,20,Jul 2020
      b,Q,21,2,Apr 2021
      c,Q,2,,2020
      d,Q,20,4,n.d.
      """,
  }

  expect files.run("citations patterns citations --today 2022-08-01 --csv") == prints(
    """
      {citation_header}
      a,Q,3(20),Jul 2020,no such issue,20(3),Jul 2020,volume and issue swapped
      b,Q,21(2),Apr 2021,title was suspended,,,
      c,Q,2,2020,no such issue,20,Jan 2020 to Oct 2020,volume
      d,Q,20(4),n.d.,unreadable date,20(4),Oct 2020,date
      """,
    1,
  )
}

test "a suggested volume is dated to its end, even if that's in a later year" with scenarios {
  files = Files {
    ..examples,
    citations: "id,title,volume,issue,date\na,Coastal Studies,1,,Oct 2022\n",
  }

  expect files.run("citations patterns citations --csv --today 2023-01-01") == prints(
    """
      {citation_header}
      a,Coastal Studies,1,Oct 2022,no such issue,16,Oct 2022 to Jul 2023,volume
      """,
    1,
  )
}

test "a citation that agrees with the pattern fits, however far ahead it is" with scenarios {
  files = Files {
    ..examples,
    citations: "id,title,volume,issue,date\na,Coastal Studies,115,2,2122\n",
  }

  expect files.run("citations patterns citations") == prints("Every citation fits.")
}

test "a year that five issues share picks out none, even the year after next" with scenarios {
  (row, finding) = each(("", ""), ("c2,Q,200,2,2029\n", "\nc2,Q,200(2),2029,no such issue,,,"))
  files = Files {
    patterns: "title Q\nfrom Spring 2000 as 1(1)\nvolume Spring Summer Fall Winter\n",
    citations: "id,title,volume,issue,date\nc1,Q,20,2,2029\n{row}",
  }

  expect files.run("citations patterns citations --today 2027-01-08 --csv") == prints(
    """
      {citation_header}
      c1,Q,20(2),2029,numbers and date disagree,20(2),Summer 2019,date{finding}
      """,
    1,
  )
}

test "a citations row with too many or too few cells is reported in its place" with scenarios {
  files = Files {
    patterns: "title M\nfrom Jan 2010 as 1(1)\nvolume Jan-Dec\n",
    citations: """
      id,title,volume,issue,date
      a,M,1,1,Jan 2010
      b,M,1,1,January 15, 2010
      c,M,1,2,Mar 2010

      d,M,1
      e,Z,1,1,2010
      """,
  }

  expect files.run("citations patterns citations --today 2022-08-15 --csv") == prints(
    """
      {citation_header}
      line 3,,,,unreadable row,,,
      c,M,1(2),Mar 2010,numbers and date disagree,1(2),Feb 2010,date
      c,M,1(2),Mar 2010,numbers and date disagree,1(3),Mar 2010,issue
      line 6,,,,unreadable row,,,
      e,Z,1(1),2010,unknown title,,,
      """,
    1,
  )
}
