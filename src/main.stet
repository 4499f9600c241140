// The command line. This is the only module that reads files or prints.
import cli
import io
import system
import time { Date }
import zone
import ./audit
import ./catalog { Catalog }
import ./commands { BadArgument }
import ./input { BadLine }
import ./inventory
import ./report { Report }
import ./run
import ./sent { Sent }
import ./subscriptions { Subscriptions }
import ./title { Title }

// Predicts journals' issues, and finds missing issues and citations that don't fit.
data Options {
  csv: Bool,     // print CSV
  today: Date?,  // act as if it were this day, as in 2022-06-01
  command: Command,
}

type Command =
  | run(patterns: cli.File, RunOptions)  // list the expected issues
  | date(patterns: cli.File, title: Text, volume: Text, issue: Text?)  // convert numbers to dates
  | number(patterns: cli.File, title: Text, date: Text)  // convert a date to numbers
  | coverage(patterns: cli.File, holdings: cli.File, HeldOptions)  // print the ranges held
  | expand(patterns: cli.File, holdings: cli.File, HeldOptions)  // list each issue held
  | gaps(patterns: cli.File, holdings: cli.File, GapOptions)  // list missing and overdue issues
  // list what to claim from each supplier
  | claims(patterns: cli.File, holdings: cli.File, subscriptions: cli.File, ClaimOptions)
  | citations(patterns: cli.File, citations: cli.File)  // correct citations that don't fit

data RunOptions {
  title: Text?,  // only this title
  since: Text?,  // start at this cover date
  until: Text?,  // stop after this cover date, in place of this year
}

data HeldOptions {
  title: Text?,  // only this title
}

data GapOptions {
  title: Text?,              // only this title
  since: Text?,              // start at this cover date
  subscriptions: cli.File?,  // only the gaps that belong to one of these
  ranges: Bool,              // print a run of gaps on one row
}

data ClaimOptions {
  title: Text?,     // only this title
  since: Text?,     // start at this cover date
  sent: cli.File?,  // the claims that have already been made
  all: Bool,        // also list the gaps that aren't to be claimed today
  ranges: Bool,     // print a run of gaps on one row
}

Options is cli.Cli { today as "--today DAY", command as "COMMAND" }

RunOptions is cli.Cli {
  title as "--title TITLE", since as "--since DATE", until as "--until DATE"
}

HeldOptions is cli.Cli { title as "--title TITLE" }

GapOptions is cli.Cli {
  title as "--title TITLE", since as "--since DATE", subscriptions as "--subscriptions FILE"
}

ClaimOptions is cli.Cli {
  title as "--title TITLE", since as "--since DATE", sent as "--sent FILE"
}

data BadFile { message: Text }

// Reads a file, and puts its name on any mistake that `use_text` finds in it.
fn load<T: Owned>(
  file: cli.File,
  use_text: fn(Str) -> T fails BadLine | BadArgument | run.Conflict,
) -> T {
  text = io.read_text(file.path()) catch e { fail BadFile { message: "{e.unquoted()}" } }
  use_text(text) catch BadLine(e) {
    fail BadFile { message: "{file.text()}:{e.line}: {e.message}" }
  }
}

fn load_catalog(file: cli.File) -> Catalog { load(file, text => catalog.read(text)) }

fn load_subscriptions(file: cli.File, known: Catalog) -> Subscriptions {
  load(file, text => subscriptions.read(text, known))
}

fn find_title(known: Catalog, name: Str) -> Title {
  known.find(name) else fail BadArgument { message: "no pattern is given for '{name}'" }
}

fn choose_titles(known: Catalog, name: Str?) -> List<Title> {
  if name is some(only) { [find_title(known, only)] } else { known.titles() }
}

fn find_today(options: Options) -> Date {
  if options.today is some(day) { return day }

  local = zone.local(system.time_zone()) catch _ {
    fail BadArgument { message: "TZ names an unknown time zone: mend it, or pass --today" }
  }

  local.to_local(Clock.now()).date
}

fn answer(options: Options) -> Report {
  match options.command {
    :run(patterns, only) => {
      titles = choose_titles(load_catalog(patterns), only.title)
      commands.expected_run(titles, only.since, only.until, find_today(options))
    }
    :date(patterns, name, volume, issue) =>
      commands.dates_of(find_title(load_catalog(patterns), name), volume, issue else "")
    :number(patterns, name, date) =>
      commands.numbers_of(find_title(load_catalog(patterns), name), date)
    :coverage(patterns, holdings, only) => {
      known = load_catalog(patterns)
      titles = choose_titles(known, only.title)
      today = find_today(options)
      load(holdings, text => commands.coverage_ranges(titles, inventory.read(text, known), today))
    }
    :expand(patterns, holdings, only) => {
      known = load_catalog(patterns)
      titles = choose_titles(known, only.title)
      today = find_today(options)
      load(holdings, text => commands.held_issues(titles, inventory.read(text, known), today))
    }
    :gaps(patterns, holdings, only) => {
      known = load_catalog(patterns)
      titles = choose_titles(known, only.title)
      today = find_today(options)
      taken = only.subscriptions.map(file => load_subscriptions(file, known))
      load(holdings, text => {
        listed = inventory.read(text, known)
        commands.late_issues(titles, listed, only.since, today, taken, only.ranges)
      })
    }
    :claims(patterns, holdings, subscribed, only) => {
      known = load_catalog(patterns)
      titles = choose_titles(known, only.title)
      today = find_today(options)
      taken = load_subscriptions(subscribed, known)
      made = match only.sent {
        some(file) => load(file, text => sent.read(text, known, titles, today))
        none => Sent.nothing()
      }

      load(holdings, text => {
        listed = inventory.read(text, known)
        commands.claims_due(titles, listed, taken, made, only.since, today, only.all, only.ranges)
      })
    }
    :citations(patterns, citations) => {
      known = load_catalog(patterns)
      today = find_today(options)
      load(citations, text => audit.check_citations(text, known, today))
    }
  }
}

fn main() -> u8 {
  options = cli.read<Options>("gapfinder") catch e { return cli.report(e) }
  result = answer(options) catch e {
    message = match e {
      BadFile(bad) => bad.message
      BadArgument(bad) => bad.message
      run.Conflict(_) => panic("reading the patterns rules out conflicts")
    }

    return io.report(2, "gapfinder: {system.unquoted_line(message)}")
  }

  io.with_stdout(
    add => add(if options.csv { result.to_csv() } else { result.to_table() })
  ) catch e {
    return io.report(3, "gapfinder: the output is incomplete: {e}")
  }

  if result.needs_attention { 1 } else { 0 }
}
