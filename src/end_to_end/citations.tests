// The citations command.
import server/scenarios
import /src/main { Files, citation_header, prints }

test "a swap, a suspension, a wrong volume and a lost date are told apart" with scenarios {
  files = Files {
    patterns: "title Q\nfrom Jan 2020 as 20(1)\nvolume Jan Apr Jul Oct\nsuspended Apr 2021\n",
    citations: """
      id,title,volume,issue,date
      a,Q,3,20,Jul 2020
      b,Q,21,2,Apr 2021
      c,Q,2,,2020
      d,Q,20,4,n.d.
      """,
  }

  expect files.run("citations patterns citations --today 2022-08-01 --csv") == prints(
    """
      {citation_header}
      a,Q,3(20),Jul 2020,no such issue,20(3),Jul 2020,volume and issue swapped
      b,Q,21(2),Apr 2021,title was suspended,,,
      c,Q,2,2020,no such issue,20,Jan 2020 to Oct 2020,volume
      d,Q,20(4),n.d.,unreadable date,20(4),Oct 2020,date
      """,
    1,
  )
}
