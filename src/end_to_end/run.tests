// The commands that need only the patterns: run, date and number.
import server/scenarios
import /src/main { Files, examples, prints, refuses }

test "run lists the expected issues" with scenarios {
  expect examples.run("run patterns --since 2020-03 --until 2020-10") == prints("""
    title            issue      date
    Coastal Studies  13(6)      Mar 2020
    Coastal Studies  13(10/11)  Jul/Aug 2020
    Coastal Studies  13(12)     Sep 2020
    Coastal Studies  14(1)      Oct 2020
    """)
  expect examples.run("run patterns --csv --since 1940 --today 1946-01-01") == prints("""
    title,issue,date
    Alpine Botany Review,2(4),Winter 1939/1940
    Alpine Botany Review,3(1),Spring 1946
    Alpine Botany Review,3(2),Summer 1946
    Alpine Botany Review,3(3),Fall 1946
    Alpine Botany Review,3(4),Winter 1946/1947
    """)
  expect examples.run("run patterns --title 'coastal studies' --until 2000")
    == prints("No issues are expected in that time.")
}

test "the old pattern ends at the new one's first number or first day" with scenarios {
  files = Files {
    patterns: """
      title Q
      from Jan 2020 as 11(1)
      volume Jan-Dec
      from 2021 as 12(1)
      volume Mar Jun Sep Dec
      title R
      from Dec 2020 as 5(1)
      volume Dec Jan Feb/Mar
      from 2021 as 6(1)
      volume Mar Sep
      """,
  }

  expect files.run("run patterns --since 'Dec 2020' --until 'Mar 2021' --today 2022-08-15 --csv")
    == prints("""
      title,issue,date
      Q,11(12),Dec 2020
      Q,12(1),Mar 2021
      R,5(1),Dec 2020
      R,5(2),Jan 2021
      R,6(1),Mar 2021
      """)
}

test "run takes in both readings of a date, and all that lies between them" with scenarios {
  files = Files { patterns: "title Q\nfrom Jan 2020 as 1(1)\nvolume Jan Apr Jul Oct\n" }
  command = "run patterns --since 'Winter 2021' --until 'Winter 2021' --today 2022-08-01 --csv"
  expect files.run(command) == prints("""
    title,issue,date
    Q,2(1),Jan 2021
    Q,2(2),Apr 2021
    Q,2(3),Jul 2021
    Q,2(4),Oct 2021
    Q,3(1),Jan 2022
    """)
}

test "date converts numbers to cover dates" with scenarios {
  expect examples.run("date patterns 'Coastal Studies' 12 {each("10", "11", "10/11")} --csv")
    == prints("title,issue,date\nCoastal Studies,12(10/11),Jul/Aug 2019")
  expect examples.run("date patterns 'Coastal Studies' 115 --csv") == prints("""
    title,issue,date
    Coastal Studies,115(1),Oct 2121
    Coastal Studies,115(2),Jan 2122
    Coastal Studies,115(3),Apr 2122
    Coastal Studies,115(4),Jul 2122
    """)
  expect examples.run("date patterns 'Coastal Studies' 15 5")
    == prints("No issue is expected with that number.", 1)
  expect examples.run("date patterns 'Coastal Studies' {each("XII", "12 S")}")
    == refuses("expected a volume and an issue such as 12 3 or 12 7/8")
}

test "date follows a title's own seasons and its continuous numbers" with scenarios {
  patterns = """
    title N
    season Winter Jan/Mar
    season Spring Apr/Jun
    season Summer Jul/Sep
    season Fall Oct/Dec
    from Winter 2020 as 7(25)
    volume Winter Spring+Summer Fall
    continuous
    """
  expect Files { patterns }.run("date patterns N 8 --csv") == prints("""
    title,issue,date
    N,8(29),Winter 2021
    N,8(30/31),Spring/Summer 2021
    N,8(32),Fall 2021
    """)
}

test "number converts cover dates to numbers" with scenarios {
  expect examples.run("number patterns 'Coastal Studies' 'August 2019' --csv")
    == prints("title,issue,date\nCoastal Studies,12(10/11),Jul/Aug 2019")
  expect examples.run("number patterns 'Alpine Botany Review' 'Winter 1939' --csv") == prints("""
    title,issue,date
    Alpine Botany Review,1(4),Winter 1938/1939
    Alpine Botany Review,2(4),Winter 1939/1940
    """)
  expect examples.run("number patterns 'Coastal Studies' 2020-05")
    == prints("No issue is expected then: the title was suspended.", 1)
  expect examples.run("number patterns 'Coastal Studies' 2022-02")
    == prints("No issue is expected then.", 1)
}
