// The `issues` cells of the holdings and of the sent file, and the limits that both are held to.
import time { Date }
import unicode
import ./entry { Entry }
import ./input { BadLine }
import ./label { Label }
import ./run { Horizon, Run }
import ./title { Title }

// An entry, with the line that any mistake in it is blamed on.
pub type Listing { line: Int, entry: Entry }

pub fn read(line: Int, cell: Str) -> List<Listing> {
  issues = unicode.words(cell).join(" ")
  entries = entry.read_list(issues) catch e { fail BadLine { line, message: e.message() } }
  entries.map(entry => Listing { line, entry })
}

pub fn Listing.last_volume(self) -> Int { @entry.last_volume() }

// What a title's listings are looked up in.
pub data Lookup {
  expected: Run,
  first_too_far: Int?,  // the first volume that begins after next year
}

// The run goes at least to the end of `year`, and far enough to cover all that's listed.
pub fn Lookup.of(title: Title, listed: [Listing], year: Int, today: Date) -> Lookup {
  volume = listed.map(listing => listing.last_volume()).max() else 0
  expected = run.predict(title, Horizon { year, volume })
  first_too_far = expected.first_volume_after(today.year + 1)
  Lookup { expected, first_too_far }
}

// The issues that one of its listings stands for. `labels_of` is the file's own rule for an entry.
pub fn Lookup.labels(
  self,
  listing: Listing,
  labels_of: fn(Entry, Run) -> List<Label> fails entry.Problem,
) -> List<Label> {
  listing.check_volume(@first_too_far)
  labels = labels_of(listing.entry, @expected) catch e {
    fail BadLine { line: listing.line, message: e.message() }
  }

  listing.check_digits(labels)
  labels
}

// A slip such as 12-140, for 12-14, would hide every gap.
fn Listing.check_volume(self, first_too_far: Int?) {
  named = @last_volume()
  if first_too_far is some(limit) and named >= limit {
    fail BadLine {
      line: @line,
      message: "volume {named} can't be held yet: volumes from {limit} on begin after next year",
    }
  }
}

// Coverage that had such an issue couldn't be read back.
fn Listing.check_digits(self, labels: [Label]) {
  if labels.first_where(each => not each.is_readable()) is some(issue) {
    fail BadLine { line: @line, message: "{issue} has a number of more than nine digits" }
  }
}
