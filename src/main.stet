// The command line. This is the only module that reads files or prints.
import cli
import io
import system
import time { Date }
import zone
import ./audit
import ./catalog { Catalog }
import ./commands { BadArgument, ClaimQuery, Collection, GapQuery }
import ./input { BadLine }
import ./inventory
import ./report { Report }
import ./run
import ./sent { Sent }
import ./subscriptions { Subscriptions }
import ./title { Title }

// Predicts journals' issues, and finds missing issues and citations that don't fit.
data Options {
  csv: Bool,     // print CSV
  today: Date?,  // act as if it were this day, as in 2022-06-01
  command: Command,
}

type Command =
  | run(patterns: cli.File, RunOptions)  // list the expected issues
  | date(patterns: cli.File, title: Text, volume: Text, issue: Text?)  // convert numbers to dates
  | number(patterns: cli.File, title: Text, date: Text)  // convert a date to numbers
  | coverage(patterns: cli.File, holdings: cli.File, HeldOptions)  // print the ranges held
  | expand(patterns: cli.File, holdings: cli.File, HeldOptions)  // list each issue held
  | gaps(patterns: cli.File, holdings: cli.File, GapOptions)  // list missing and overdue issues
  // list what to claim from each supplier
  | claims(patterns: cli.File, holdings: cli.File, subscriptions: cli.File, ClaimOptions)
  | citations(patterns: cli.File, citations: cli.File)  // correct citations that don't fit

data RunOptions {
  title: Text?,  // only this title
  since: Text?,  // start at this cover date
  until: Text?,  // stop after this cover date, in place of this year
}

data HeldOptions {
  title: Text?,  // only this title
}

data GapOptions {
  title: Text?,              // only this title
  since: Text?,              // start at this cover date
  subscriptions: cli.File?,  // only the gaps that belong to one of these
  ranges: Bool,              // print a run of gaps on one row
}

data ClaimOptions {
  title: Text?,     // only this title
  since: Text?,     // start at this cover date
  sent: cli.File?,  // the claims that have already been made
  all: Bool,        // also list the gaps that aren't to be claimed today
  ranges: Bool,     // print a run of gaps on one row
}

Options is cli.Cli { today as "--today DAY", command as "COMMAND" }

RunOptions is cli.Cli {
  title as "--title TITLE", since as "--since DATE", until as "--until DATE"
}

HeldOptions is cli.Cli { title as "--title TITLE" }

GapOptions is cli.Cli {
  title as "--title TITLE", since as "--since DATE", subscriptions as "--subscriptions FILE"
}

ClaimOptions is cli.Cli {
  title as "--title TITLE", since as "--since DATE", sent as "--sent FILE"
}

data BadFile { message: Text }

fn blame(file: cli.File, mistake: BadLine) -> BadFile {
  BadFile { message: "{file.text()}:{mistake.line}: {mistake.message}" }
}

// Reads a file, and puts its name on any mistake that `parse` finds in it.
fn load<T: Owned>(file: cli.File, parse: fn(Str) -> T fails BadLine | run.Conflict) -> T {
  text = io.read_text(file.path()) catch e { fail BadFile { message: "{e.unquoted()}" } }
  parse(text) catch BadLine(e) { fail blame(file, e) }
}

fn load_catalog(file: cli.File) -> Catalog { load(file, text => catalog.read(text)) }

fn load_subscriptions(file: cli.File, known: Catalog) -> Subscriptions {
  load(file, text => subscriptions.read(text, known))
}

fn find_title(known: Catalog, name: Str) -> Title {
  known.find(name) else fail BadArgument { message: "no pattern is given for '{name}'" }
}

fn choose_titles(known: Catalog, name: Str?) -> List<Title> {
  if name is some(only) { [find_title(known, only)] } else { known.titles() }
}

fn find_today(options: Options) -> Date {
  if options.today is some(day) { return day }

  local = zone.local(system.time_zone()) catch _ {
    fail BadArgument { message: "TZ names an unknown time zone: mend it, or pass --today" }
  }

  local.to_local(Clock.now()).date
}

// What each command about the holdings starts from. `titles` are the ones that it's asked about.
data Scope { known: Catalog, titles: List<Title>, today: Date }

fn load_scope(patterns: cli.File, name: Str?, options: Options) -> Scope {
  known = load_catalog(patterns)
  titles = choose_titles(known, name)
  Scope { known, titles, today: find_today(options) }
}

fn load_sent(file: cli.File?, scope: Scope) -> Sent {
  given = file else return Sent.nothing()
  load(given, text => sent.read(text, scope.known, scope.titles, scope.today))
}

fn report_on(
  holdings: cli.File,
  take scope: Scope,
  command: fn(Collection) -> Report fails BadLine | BadArgument | run.Conflict,
) -> Report {
  Scope { known, titles, today } = take scope
  listed = load(holdings, text => inventory.read(text, known))

  // A command checks each title's listings as it comes to them, so that only one run is in memory.
  // So it may still find a mistake in the holdings.
  command(Collection { titles, listed, today }) catch BadLine(e) { fail blame(holdings, e) }
}

fn answer(options: Options) -> Report {
  match options.command {
    :run(patterns, only) => {
      titles = choose_titles(load_catalog(patterns), only.title)
      commands.expected_run(titles, only.since, only.until, find_today(options))
    }
    :date(patterns, name, volume, issue) =>
      commands.dates_of(find_title(load_catalog(patterns), name), volume, issue else "")
    :number(patterns, name, date) =>
      commands.numbers_of(find_title(load_catalog(patterns), name), date)
    :coverage(patterns, holdings, only) =>
      report_on(holdings, load_scope(patterns, only.title, options), commands.coverage_ranges)
    :expand(patterns, holdings, only) =>
      report_on(holdings, load_scope(patterns, only.title, options), commands.held_issues)
    :gaps(patterns, holdings, only) => {
      scope = load_scope(patterns, only.title, options)
      query = GapQuery {
        since: only.since,
        taken: only.subscriptions.map(file => load_subscriptions(file, scope.known)),
        joins_runs: only.ranges,
      }

      report_on(holdings, scope, collection => commands.late_issues(collection, query))
    }
    :claims(patterns, holdings, subscribed, only) => {
      scope = load_scope(patterns, only.title, options)
      query = ClaimQuery {
        taken: load_subscriptions(subscribed, scope.known),
        made: load_sent(only.sent, scope),
        since: only.since,
        lists_all: only.all,
        joins_runs: only.ranges,
      }

      report_on(holdings, scope, collection => commands.claims_due(collection, query))
    }
    :citations(patterns, citations) => {
      known = load_catalog(patterns)
      today = find_today(options)
      load(citations, text => audit.check_citations(text, known, today))
    }
  }
}

fn main() -> u8 {
  options = cli.read<Options>("gapfinder") catch e { return cli.report(e) }
  result = answer(options) catch e {
    message = match e {
      BadFile(bad) => bad.message
      BadArgument(bad) => bad.message
      run.Conflict(_) => panic("reading the patterns rules out conflicts")
    }

    return io.report(2, "gapfinder: {system.unquoted_line(message)}")
  }

  io.with_stdout(
    add => add(if options.csv { result.to_csv() } else { result.to_table() })
  ) catch e {
    return io.report(3, "gapfinder: the output is incomplete: {e}")
  }

  if result.needs_attention { 1 } else { 0 }
}
