// Each command's report, worked out from input that has already been read.
import time { Date }
import ./cover { Span }
import ./dates
import ./report { Report }
import ./run { Horizon, Issue }
import ./title { Title }

// Something on the command line can't be used.
pub data BadArgument { message: Text }

// Where a date has two readings, this spans both.
fn read_date(title: Title, text: Str) -> Span {
  readings = dates.readings(text, title.seasons)
  (some(first), some(last)) = (readings.first(), readings.last())
    else fail BadArgument { message: "can't read the date '{text}'" }
  Span { first: first.first, last: last.last }
}

// The issues that don't end before `since`, if there's such a date.
fn issues_since(issues: [Issue], title: Title, since: Str?) -> List<Issue> {
  start = read_date(title, since else return copy issues)
  issues.filter(issue => not issue.cover.span.is_before(start))
}

fn issue_row(title: Title, issue: Issue) -> List<Text> {
  [title.name, "{issue.label}", "{issue.cover}"]
}

const issue_columns: List<Text> = ["title", "issue", "date"]

pub fn expected_run(titles: [Title], since: Str?, until: Str?, today: Date) -> Report {
  var report = Report { columns: issue_columns, if_empty: "No issues are expected in that time." }
  for title in titles {
    end = read_date(title, until else today.year.zero_pad(4))
    expected = run.predict(title, Horizon { year: end.last.year })
    for issue in issues_since(expected.issues, title, since) {
      if not end.is_before(issue.cover.span) { report.rows.push(issue_row(title, issue)) }
    }
  }

  report
}
