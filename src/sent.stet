// The sent file: the claims that have already been made.
import time { Date }
import ./catalog { Catalog }
import ./date_rules
import ./entry { Entry }
import ./input { BadLine, Row }
import ./label { Label }
import ./listings { Listing, Lookup }
import ./run { Issue, Run }
import ./title { Title }

// The days up to today on which each of a title's expected issues was claimed.
type Claimed { days: Map<Label, Set<Date>> = Map() }

fn Claimed.days_for(self, issue: Label) -> Set<Date> { @days.get(issue) else Set() }

// Some numbers that a claim named, and the day that it was sent.
data Mention { numbers: Label, day: Date }

// A claim counts for each expected issue of which it names any number, if it was sent between the
// first day of that issue's cover date and today.
spec fn Mention.counts_for(self, issue: Issue, today: Date) -> Bool {
  issue.cover.span.first.day_number() <= @day.day_number() <= today.day_number()
    and @numbers.overlaps(issue.label)
}

fn Claimed.of(mentions: [Mention], expected: Run, today: Date) -> Claimed {
  claim result.has_just(mentions, expected, today)

  var claimed = Claimed {}
  for done, mention in mentions {
    invariant claimed.has_just(mentions[..done], expected, today)

    if mention.day <= today {
      // If its cover date hadn't begun, the claim was for another issue that once had its number.
      named = expected.overlapping(mention.numbers)
      claimed.add(named.filter(issue => issue.cover.span.first <= mention.day), mention.day)
    }
  }

  claimed
}

spec fn Claimed.has_just(self, mentions: [Mention], expected: Run, today: Date) -> Bool {
  every issue in expected.issues {
    every day: Date {
      @days_for(issue.label).has(day)
        == any mention in mentions { mention.day == day and mention.counts_for(issue, today) }
    }
  }
}

fn Claimed.add(edit self, issues: [Issue], day: Date) {
  claim @is_after_adding(old self, issues, day)

  for done, issue in issues {
    invariant @is_after_adding(old self, issues[..done], day)

    @days.get_or_insert(issue.label, Set()).add(day)
  }
}

spec fn Claimed.is_after_adding(self, before: Claimed, issues: [Issue], added: Date) -> Bool {
  every label: Label {
    every day: Date {
      @days_for(label).has(day)
        == (before.days_for(label).has(day)
          or (day == added and issues.any(each => each.label == label)))
    }
  }
}

pub type Sent { by_title: Map<Text, Claimed> }

pub fn Sent.nothing() -> Sent { Sent { by_title: Map() } }

pub fn Sent.days_for(self, title: Title, issue: Label) -> Set<Date> {
  claimed = @by_title.get(title.name) else return Set()
  claimed.days_for(issue)
}

// As in the holdings, every row is read, but only those of `titles` are looked up in their runs.
pub fn read(text: Str, known: Catalog, titles: [Title], today: Date) -> Sent {
  var listed = Map<Text, List<(Listing, Date)>>()
  for Row { line, cells } in input.read_appended_rows(text, ["title", "issues", "sent"]) {
    [name, issues, date] = cells else panic("three columns were asked for")
    if date.is_empty() { continue }

    title = known.named_at(line, name)
    named = listings.read(line, issues)
    day = date_rules.one_day(date, title.seasons, line)
    listed.get_or_insert(title.name, []).append(named.map(listing => (listing, day)))
  }

  var by_title = Map<Text, Claimed>()
  for title in titles {
    if listed.get(title.name) is some(claims) {
      by_title[title.name] = look_up(title, claims, today)
    }
  }

  Sent { by_title }
}

fn look_up(title: Title, claims: [(Listing, Date)], today: Date) -> Claimed {
  lookup = Lookup.of(title, claims.map(((listing, _)) => listing), today.year, today)

  var mentions = List<Mention>()
  for (listing, day) in claims {
    for numbers in lookup.labels(listing, claimed_labels) {
      mentions.push(Mention { numbers, day })
    }
  }

  Claimed.of(mentions, lookup.expected, today)
}

// The patterns may have changed since a claim was sent, so a range's ends needn't be expected.
fn claimed_labels(entry: Entry, expected: Run) -> List<Label> {
  match entry {
    :lone(_) => entry.labels(expected)
    :range(_, _) => entry.issues_between(expected).map(issue => issue.label)
  }
}
