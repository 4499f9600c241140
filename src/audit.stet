// Checks a file of citations. A row that can't be understood is reported like any other that
// doesn't fit, so that one bad citation doesn't hide the rest.
import time { Date }
import unicode
import ./catalog { Catalog }
import ./citation { Citation, Correction }
import ./date_rules
import ./input
import ./label { Label, Reference }
import ./report { Report }
import ./run { Horizon, Run }
import ./title { Title }

// A row of the file, as it was written.
data Cited { line: Int, id: Text, title: Text, volume: Text, issue: Text, date: Text }

table Problem        | description: Str {
  unreadable_row     | "unreadable row"
  unknown_title      | "unknown title"
  unreadable_numbers | "unreadable numbers"
  unreadable_date    | "unreadable date"
  disagreement       | "numbers and date disagree"
  suspended          | "title was suspended"
  no_such_issue      | "no such issue"
}

// The cells that follow the problem in a row of the report.
data Suggestion { issue: Text = "", date: Text = "", change: Text = "" }

data Finding { cited: Cited, problem: Problem, suggestions: List<Suggestion> = [] }

pub fn check_citations(text: Str, known: Catalog, today: Date) -> Report {
  // Going title by title, each run is predicted once and only one is in memory.
  var findings = List<Finding>()
  for _, group in read_cited(text, edit findings).group_by(cited => unicode.name_key(cited.title)) {
    findings.append(match known.find(group[0].title) {
      some(title) => check_title(title, group, today)
      none => group.map(cited => Finding { cited, problem: :unknown_title })
    })
  }

  findings.sort_by(finding => finding.cited.line)
  Report {
    columns: ["id", "title", "cited", "cited date", "problem", "likely", "likely date", "change"],
    rows: findings.flat_map(finding => finding.rows()),
    if_empty: "Every citation fits.",
    needs_attention: not findings.is_empty(),
  }
}

// A row with too many or too few cells is a finding already, since we can't tell which is which.
fn read_cited(text: Str, edit findings: List<Finding>) -> List<Cited> {
  rows = input.read_whole_rows(text, ["id", "title", "volume", "issue", "date"], line => {
    cited = Cited { line, id: "line {line}", title: "", volume: "", issue: "", date: "" }
    findings.push(Finding { cited, problem: :unreadable_row })
  })

  rows.map(row => {
    [id, title, volume, issue, date] = row.cells else panic("five columns were asked for")
    Cited { line: row.line, id, title, volume, issue, date }
  })
}

fn check_title(title: Title, group: [Cited], today: Date) -> List<Finding> {
  var findings = List<Finding>(), readable = List<(Cited, Citation)>()
  for cited in group {
    numbers = Reference.read(cited.volume, cited.issue) else {
      findings.push(Finding { cited, problem: :unreadable_numbers })
      continue
    }

    readings = date_rules.in_citation(cited.date, title.seasons)
    readable.push((cited, Citation { numbers, dates: readings }))
  }

  expected = run_for(title, readable.map(((_, citation)) => citation), today)
  for (cited, citation) in readable {
    if citation.fits(expected) { continue }

    findings.push(Finding {
      cited,
      problem: problem_with(citation, title, expected, today),
      suggestions: citation.corrections(expected, today)
        .map(correction => describe(correction, citation.numbers, expected)),
    })
  }

  findings
}

// Predicts as far as these citations need, which a wild volume or year alone doesn't add to.
// Nothing after next year is suggested, so a date only matters if it comes with a later volume, or
// if an issue that may be suggested has it. Then the run needs every other issue that has it too.
fn run_for(title: Title, citations: [Citation], today: Date) -> Run {
  next_year = today.year + 1
  soon = run.predict(title, Horizon { year: next_year })

  var year = next_year
  for citation in citations {
    may_be_later = soon.in_volume(citation.numbers.volume_number()).is_empty()
    for date in citation.dates {
      if date.last.year <= year { continue }
      if may_be_later or soon.dated(date).any(issue => issue.may_be_cited(today)) {
        year = date.last.year
      }
    }
  }

  if year == next_year { soon } else { run.predict(title, Horizon { year }) }
}

fn problem_with(citation: Citation, title: Title, expected: Run, today: Date) -> Problem {
  if citation.dates.is_empty() { return :unreadable_date }
  if citation.numbered(expected).any(issue => issue.may_be_cited(today)) { return :disagreement }

  is_suspended = citation.dates.all(date => title.is_suspended_throughout(date))
  if is_suspended { :suspended } else { :no_such_issue }
}

fn describe(correction: Correction, cited: Reference, expected: Run) -> Suggestion {
  change = correction.change.description
  issue = correction.issue
  match cited {
    :issue(_) => Suggestion { issue: "{issue.label}", date: "{issue.cover}", change }
    :volume(_) => {
      volume = expected.in_volume(issue.label.volume)
      date = volume[0].cover.text_through(volume[volume.size - 1].cover)
      Suggestion { issue: "{issue.label.volume}", date, change }
    }
  }
}

// One row for each suggestion, or a single row if there's none.
fn Finding.rows(self) -> List<List<Text>> {
  numbers = if @cited.issue.is_empty() { @cited.volume } else { "{@cited.volume}({@cited.issue})" }
  start: List<Text> = [@cited.id, @cited.title, numbers, @cited.date, @problem.description]
  suggestions: List<Suggestion> = if @suggestions.is_empty() {
    [Suggestion {}]
  } else {
    @suggestions
  }

  suggestions.map(likely => start + [likely.issue, likely.date, likely.change])
}
