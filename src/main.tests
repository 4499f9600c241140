// Runs the real main on a simulated machine for the tests in src/end_to_end, and has the input that
// several of them share.
import server/scenarios { CommandResult, run_command, write_file }

// The text of each file that a command is given. A file has the name of its field.
pub data Files {
  patterns: Text,
  holdings: Text? = none,
  subscriptions: Text? = none,
  sent: Text? = none,
  citations: Text? = none,
}

// Runs a command on a machine that has just these files.
pub fn Files.run(self, command: Str) -> CommandResult {
  var outcome = CommandResult {}
  scenarios.run(main, autostart: false, () => {
    write_file("patterns", @patterns)
    if @holdings is some(text) { write_file("holdings", text) }
    if @subscriptions is some(text) { write_file("subscriptions", text) }
    if @sent is some(text) { write_file("sent", text) }
    if @citations is some(text) { write_file("citations", text) }
    outcome = run_command(command)
  })

  outcome
}

pub fn prints(lines: Str, exit_code: u8 = 0) -> CommandResult {
  CommandResult { stdout: "{lines}\n", exit_code }
}

pub fn refuses(message: Str) -> CommandResult {
  CommandResult { exit_code: 2, stderr: "gapfinder: {message}\n" }
}

pub const citation_header = "id,title,cited,cited date,problem,likely,likely date,change"
pub const subscriptions_header = "title,from,to,supplier,window"
pub const claims_header = "supplier,title,issues,date,due,claims,action,sent"

pub const examples = Files { patterns: example_patterns, holdings: example_holdings }
const example_patterns: Str = embed "../examples/patterns.txt"
const example_holdings: Str = embed "../examples/holdings.csv"

pub const three_titles = Files {
  patterns: """
    title Coast
    lag 30 days
    from Jan 2019 as 1(1)
    volume Jan Apr Jul Oct
    title Alp
    from Spring 2019 as 1(1)
    volume Spring Summer Fall Winter
    title Old
    from 2019 as 1(1)
    volume Year
    """,
  holdings: "title,issues\nCoast,2(1-2)\nCoast,2(4)\nCoast,4(3)\nAlp,3(1-3)\n",
}

// A weekly that stopped arriving in March 2022.
pub const stopped_weekly = Files {
  patterns: """
    title Weekly Digest
    lag 7 days
    from 2020-01-02 as 10(1)
    volume Jan-Dec on Thursday
    """,
  holdings: "title,issues\nWeekly Digest,10(1)-12(9)\n",
}

// A patterns file.
pub const coastal_and_alpine = """
  title Coastal Monthly
  lag 30 days
  from Jan 2019 as 5(1)
  volume Jan-Jun Jul+Aug Sep-Dec
  title Alpine Quarterly
  from Spring 2019 as 1(1)
  volume Spring Summer Fall Winter
  """

// A patterns file, to which a test may add M's later history.
pub const monthly = "title M\nfrom Jan 2022 as 1(1)\nvolume Jan-Dec"

// M stopped arriving after March 2022.
pub const stopped_monthly = Files {
  patterns: monthly,
  holdings: "title,issues\nM,1(1-3)\n",
  subscriptions: "{subscriptions_header}\nM,,,North,\n",
}
