// The commands that need only the patterns: run, date and number.
import server/scenarios
import /src/main { Files, prints }

test "run takes in both readings of a date, and all that lies between them" with scenarios {
  files = Files { patterns: "title Q\nfrom Jan 2020 as 1(1)\nvolume Jan Apr Jul Oct\n" }
  command = "run patterns --since 'Winter 2021' --until 'Winter 2021' --today 2022-08-01 --csv"
  expect files.run(command) == prints("""
    title,issue,date
    Q,2(1),Jan 2021
    Q,2(2),Apr 2021
    Q,2(3),Jul 2021
    Q,2(4),Oct 2021
    Q,3(1),Jan 2022
    """)
}

test "date follows a title's own seasons and its continuous numbers" with scenarios {
  patterns = """
    title N
    season Winter Jan/Mar
    season Spring Apr/Jun
    season Summer Jul/Sep
    season Fall Oct/Dec
    from Winter 2020 as 7(25)
    volume Winter Spring+Summer Fall
    continuous
    """
  expect Files { patterns }.run("date patterns N 8 --csv") == prints("""
    title,issue,date
    N,8(29),Winter 2021
    N,8(30/31),Spring/Summer 2021
    N,8(32),Fall 2021
    """)
}
