// The holdings file: what staff say that they hold of each title.
import time { Date }
import ./catalog { Catalog }
import ./holdings { Holdings }
import ./input
import ./label { Label }
import ./listings { Listing, Lookup }
import ./run { Run }
import ./schedule
import ./title { Title }

pub type Inventory { by_title: Map<Text, List<Listing>> }

pub fn read(text: Str, known: Catalog) -> Inventory {
  var by_title = Map<Text, List<Listing>>()
  for row in input.read_rows(text, ["title", "issues"]) {
    title = known.named_at(row.line, row.cells[0])
    by_title.get_or_insert(title.name, []).append(listings.read(row.line, row.cells[1]))
  }

  Inventory { by_title }
}

// What's held of a title, beside what's expected.
pub data Shelf { expected: Run, held: Holdings }

// The run goes at least to the end of `year`, and far enough to cover all that's listed.
pub fn Inventory.shelf(self, title: Title, year: Int, today: Date) -> Shelf {
  claim if succeeds { result.held.has_whole_issues_of(result.expected) }
  claim if succeeds {
    every item in result.held.items { item.is_readable() }
  }

  // Nothing that's held is of a volume that begins after next year, or of a higher one.
  claim if succeeds {
    every item in result.held.items { not is_years_ahead(item.volume, title, today) }
  }

  of_title = @by_title.get(title.name) else []
  lookup = Lookup.of(title, of_title, year, today)
  spec expected = lookup.expected

  var listed = List<Label>()
  for listing in of_title {
    invariant every label in listed { holdings.item_named(label, expected).is_readable() }
    invariant every label in listed { not is_years_ahead(label.volume, title, today) }

    labels = lookup.labels(listing, (entry, run) => entry.labels(run))
    spec named = listing.last_volume()
    prove not is_years_ahead(named, title, today)
    prove every label in labels { label.volume <= named }
    listed.append(labels)
  }

  held = Holdings.of(listed, lookup.expected)
  Shelf { expected: lookup.expected, held }
}

// This volume or a lower one has issues, and all of them start after next year.
spec fn is_years_ahead(volume: Int, title: Title, today: Date) -> Bool {
  whole = schedule.whole_run(title)
  any issue in whole {
    issue.volume <= volume and every other in whole {
      if other.volume == issue.volume { other.cover.span.first.year - today.year >= 2 }
    }
  }
}
