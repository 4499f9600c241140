// The commands that say what's held: coverage and expand.
import server/scenarios
import /src/main { Files, prints }

test "expand takes a range within one issue as that issue, even an unexpected one" with scenarios {
  files = Files {
    patterns: "title K\nfrom Jan 2022 as 1(1)\nvolume Jan-Jun Jul+Aug Sep-Dec\ncombined 1(3/4)\n",
    holdings: "title,issues\nK,1(13-13); 1(8-7); 1(4); 1(10/11)\n",
  }

  expect files.run("expand patterns holdings --today 2023-01-15 --csv") == prints("""
    title,issue,date
    K,1(3/4),Mar/Apr 2022
    K,1(7/8),Jul/Aug 2022
    K,1(10/11),Oct 2022 to Nov 2022
    K,1(13),not expected
    """)
}
