// The holdings file: what staff say that they hold of each title.
import time { Date }
import unicode
import ./catalog { Catalog }
import ./entry { Entry }
import ./holdings { Holdings }
import ./input { BadLine }
import ./label { Label }
import ./run { Horizon, Run }
import ./schedule
import ./title { Title }

// An entry of an `issues` cell, here or in the claims that were sent.
pub type Listing { line: Int, entry: Entry }

pub fn read_listings(line: Int, cell: Str) -> List<Listing> {
  issues = unicode.words(cell).join(" ")
  entries = entry.read_list(issues) catch e { fail BadLine { line, message: e.message() } }
  entries.map(entry => Listing { line, entry })
}

pub fn Listing.last_volume(self) -> Int { @entry.last_volume() }

// The issues that it stands for, in a run that reaches its last volume. `first_too_far` is the
// first volume that begins after next year.
pub fn Listing.labels(self, expected: Run, first_too_far: Int?) -> List<Label> {
  @check_volume(first_too_far)
  range = @entry.to_range(expected) catch e { fail BadLine { line: @line, message: e.message() } }
  labels: List<Label> = match range {
    :single(label) => [holdings.item_named(label, expected)]
    :stretch(_, _) => range.expand(expected)
  }

  @check_digits(labels)
  labels
}

// Like `labels`, for a claim. The patterns may have changed since it was sent, so a range's ends
// needn't be expected.
pub fn Listing.claimed_labels(self, expected: Run, first_too_far: Int?) -> List<Label> {
  if @entry is :lone(_) { return @labels(expected, first_too_far) }

  @check_volume(first_too_far)
  issues = @entry.issues_between(expected) catch e {
    fail BadLine { line: @line, message: e.message() }
  }

  labels = issues.map(issue => issue.label)
  @check_digits(labels)
  labels
}

// A slip such as 12-140, for 12-14, would hide every gap.
fn Listing.check_volume(self, first_too_far: Int?) {
  named = @last_volume()
  if first_too_far is some(limit) and named >= limit {
    fail BadLine {
      line: @line,
      message: "volume {named} can't be held yet: volumes from {limit} on begin after next year",
    }
  }
}

// Coverage that had such an issue couldn't be read back.
fn Listing.check_digits(self, labels: [Label]) {
  if labels.first_where(each => not each.is_readable()) is some(issue) {
    fail BadLine { line: @line, message: "{issue} has a number of more than nine digits" }
  }
}

pub type Inventory { by_title: Map<Text, List<Listing>> }

pub fn read(text: Str, known: Catalog) -> Inventory {
  var by_title = Map<Text, List<Listing>>()
  for row in input.read_rows(text, ["title", "issues"]) {
    title = known.named_at(row.line, row.cells[0])
    by_title.get_or_insert(title.name, []).append(read_listings(row.line, row.cells[1]))
  }

  Inventory { by_title }
}

// What's held of a title, beside what's expected.
pub data Shelf { expected: Run, held: Holdings }

// The run goes at least to the end of `year`, and far enough to cover all that's listed.
pub fn Inventory.shelf(self, title: Title, year: Int, today: Date) -> Shelf {
  claim if succeeds { result.held.has_whole_issues_of(result.expected) }
  claim if succeeds {
    every item in result.held.items { item.is_readable() }
  }

  // Nothing that's held is of a volume that begins after next year, or of a higher one.
  claim if succeeds {
    every item in result.held.items { not is_years_ahead(item.volume, title, today) }
  }

  listings = @by_title.get(title.name) else []
  volume = listings.map(listing => listing.last_volume()).max() else 0
  expected = run.predict(title, Horizon { year, volume })
  first_too_far = expected.first_volume_after(today.year + 1)

  var listed = List<Label>()
  for listing in listings {
    invariant every label in listed { holdings.item_named(label, expected).is_readable() }
    invariant every label in listed { not is_years_ahead(label.volume, title, today) }

    labels = listing.labels(expected, first_too_far)
    spec named = listing.last_volume()
    prove named <= volume
    prove not is_years_ahead(named, title, today)
    prove every label in labels { label.volume <= named }
    listed.append(labels)
  }

  held = Holdings.of(listed, expected)
  Shelf { expected, held }
}

// This volume or a lower one has issues, and all of them start after next year.
spec fn is_years_ahead(volume: Int, title: Title, today: Date) -> Bool {
  whole = schedule.whole_run(title)
  any issue in whole {
    issue.volume <= volume and every other in whole {
      if other.volume == issue.volume { other.cover.span.first.year - today.year >= 2 }
    }
  }
}
