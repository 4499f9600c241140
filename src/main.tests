// These tests run the real main on a simulated machine.
import server/scenarios { CommandResult, run_command, write_file }

const patterns: [u8] = embed "../examples/patterns.txt"
const holdings: [u8] = embed "../examples/holdings.csv"

fn with_tool(scene: fn()) {
  files: [(Str, [u8])] = [("patterns", patterns), ("holdings", holdings)]
  scenarios.run(main, autostart: false, files: files, scene)
}

// The text of each file that a command is given. A file has the name of its field.
pub data Files {
  patterns: Text,
  holdings: Text? = none,
  subscriptions: Text? = none,
  sent: Text? = none,
  citations: Text? = none,
}

// Runs a command on a machine that has just these files.
pub fn Files.run(self, command: Str) -> CommandResult {
  var outcome = CommandResult {}
  scenarios.run(main, autostart: false, () => {
    write_file("patterns", @patterns)
    if @holdings is some(text) { write_file("holdings", text) }
    if @subscriptions is some(text) { write_file("subscriptions", text) }
    if @sent is some(text) { write_file("sent", text) }
    if @citations is some(text) { write_file("citations", text) }
    outcome = run_command(command)
  })

  outcome
}

pub fn prints(lines: Str, exit_code: u8 = 0) -> CommandResult {
  CommandResult { stdout: "{lines}\n", exit_code }
}

pub fn refuses(message: Str) -> CommandResult {
  CommandResult { exit_code: 2, stderr: "gapfinder: {message}\n" }
}

pub const citation_header = "id,title,cited,cited date,problem,likely,likely date,change"
pub const subscriptions_header = "title,from,to,supplier,window"
pub const claims_header = "supplier,title,issues,date,due,claims,action,sent"

pub const examples = Files { patterns: example_patterns, holdings: example_holdings }
const example_patterns: Str = embed "../examples/patterns.txt"
const example_holdings: Str = embed "../examples/holdings.csv"

pub const three_titles = Files {
  patterns: """
    title Coast
    lag 30 days
    from Jan 2019 as 1(1)
    volume Jan Apr Jul Oct
    title Alp
    from Spring 2019 as 1(1)
    volume Spring Summer Fall Winter
    title Old
    from 2019 as 1(1)
    volume Year
    """,
  holdings: "title,issues\nCoast,2(1-2)\nCoast,2(4)\nCoast,4(3)\nAlp,3(1-3)\n",
}

// A weekly that stopped arriving in March 2022.
pub const stopped_weekly = Files {
  patterns: """
    title Weekly Digest
    lag 7 days
    from 2020-01-02 as 10(1)
    volume Jan-Dec on Thursday
    """,
  holdings: "title,issues\nWeekly Digest,10(1)-12(9)\n",
}

// A patterns file.
pub const coastal_and_alpine = """
  title Coastal Monthly
  lag 30 days
  from Jan 2019 as 5(1)
  volume Jan-Jun Jul+Aug Sep-Dec
  title Alpine Quarterly
  from Spring 2019 as 1(1)
  volume Spring Summer Fall Winter
  """

// A patterns file, to which a test may add M's later history.
pub const monthly = "title M\nfrom Jan 2022 as 1(1)\nvolume Jan-Dec"

// M stopped arriving after March 2022.
pub const stopped_monthly = Files {
  patterns: monthly,
  holdings: "title,issues\nM,1(1-3)\n",
  subscriptions: "{subscriptions_header}\nM,,,North,\n",
}

test "bad input is refused, and nothing is printed" with scenarios {
  with_tool(() => {
    write_file("bad", "title J\nfrom soon as 1(1)\n")
    expect run_command("run bad") == refuses("bad:2: can't read the date 'soon'")
    expect run_command("run none") == refuses("none: no such file or folder")
    expect run_command("run patterns --title X") == refuses("no pattern is given for 'X'")
    expect run_command("run patterns --since x") == refuses("can't read the date 'x'")
    expect run_command("run patterns --today 2020").exit_code == 2
  })
}

test "a suspension with no end can't hide a pattern's first issue" with scenarios {
  with_tool(() => {
    write_file(
      "p",
      """
        title F
        from Jan 2021 as 1(1)
        volume Jan-Dec
        suspended since Sep 2021
        from Fall 2021 as 2(1)
        volume Oct Jan Apr Jul
        """,
    )
    write_file("h", "title,issues\nF,1(1-8)\n")
    expect run_command("gaps p h --today 2024-01-01") == refuses(
      "p:5: this pattern starts in a suspension that has no end: write 'suspended DATE to DATE'"
    )
  })
}

test "the patterns can't have a date that's both a month and two years" with scenarios {
  with_tool(() => {
    write_file(
      "p",
      "title S\nfrom Jan 1909 as 1(1)\nvolume Jan Jul\nsuspended 1910-11\nceased 1912",
    )
    write_file("h", "title,issues\nS,1\nS,4\n")
    expect run_command("gaps p h --today 2022-08-15 --csv")
      == refuses("p:4: '1910-11' could mean two dates: write Nov 1910 or 1910/11")
  })
}

test "2010-11 is either date in a citation, and the month on the command line" with scenarios {
  with_tool(() => {
    write_file(
      "p",
      """
        title M
        from Jan 2010 as 1(1)
        volume Jan-Dec
        title W
        from Spring 2009 as 1(1)
        volume Spring Summer Fall Winter
        """,
    )
    command = each("number p M 2010-11", "run p --title M --since 2010-11 --until 2010-11")
    expect run_command("{command} --csv") == prints("title,issue,date\nM,1(11),Nov 2010")

    write_file(
      "c",
      "id,title,volume,issue,date\na,W,2,4,2010-11\nb,M,1,11,2010-11\nc,W,4,4,2012-13",
    )
    expect run_command("citations p c --today 2022-08-15 --csv") == prints(citation_header)
  })
}

test "broken quoting, a bad header and a broken row of holdings stop the command" with scenarios {
  with_tool(() => {
    (command, text, line) = each(
      ("citations", "id,title,volume,issue,date\na,J\nb,\"J,1,1,2010\n", 3),
      ("citations", "id,title,volume,issue\na,J\n", 1),
      ("gaps", "title,issues\nCoastal Studies,12,13\n\"\n", 2),
    )
    write_file("bad", text)
    result = run_command("{command} patterns bad")
    expect result.exit_code == 2 and result.stdout == ""
    expect result.stderr.starts_with("gapfinder: bad:{line}: ")
  })
}

// Writes the patterns `p` and holdings `h` of three titles, and these rows as subscriptions `s`.
fn write_three_titles(rows: Str) {
  write_file(
    "p",
    """
      title Coast
      lag 30 days
      from Jan 2019 as 1(1)
      volume Jan Apr Jul Oct
      title Alp
      from Spring 2019 as 1(1)
      volume Spring Summer Fall Winter
      title Old
      from 2019 as 1(1)
      volume Year
      """,
  )
  write_file("h", "title,issues\nCoast,2(1-2)\nCoast,2(4)\nCoast,4(3)\nAlp,3(1-3)\n")
  write_file("s", "title,from,to,supplier,window\n{rows}\n")
}

test "a mistake is blamed on the subscriptions or the holdings, whichever has it" with scenarios {
  with_tool(() => {
    command = "{each("gaps p h --subscriptions", "claims p h")} s --today 2023-01-15"
    write_three_titles("Coast,Dec 2020,,West,\nAlp,2020,,West,\ncoast,2019,2020,North,")
    expect run_command("{command} {each("", "--title Alp")}")
      == refuses("s:4: this subscription shares a day with the one on line 2")

    write_three_titles("Coast,,,,")
    write_file("h", "title,issues\nOld,2-1\n")
    expect run_command(command) == refuses("h:2: a range ends before it starts")
  })
}

test "a winter that comes before a date of its own year is the one that ends then" with scenarios {
  with_tool(() => {
    write_file("p", "title W\nfrom Winter 2019/20 as 1(1)\nvolume Winter+Spring Summer+Fall\n")
    write_file(
      "c",
      """
        id,title,volume,issue,date
        c1,W,2,1/2,Winter 2021/Spring 2021
        c2,W,2,1,Winter 2021-Spring 2021
        c3,W,2,,Winter 2021/Fall 2021
        c4,W,3,1/2,Winter 2021/Spring 2022
        """,
    )
    expect run_command("citations p c --today 2027-01-08") == prints("Every citation fits.")

    date = "'Winter 2021/Spring 2021'"
    expect run_command("{each("number p W {date}", "run p --since {date} --until {date}")} --csv")
      == prints("title,issue,date\nW,2(1/2),Winter 2020/Spring 2021")
  })
}
