// The issues of one title that are held, each of them once.
import ./label { Label }
import ./run { Run }

pub type Holdings { pub readonly items: List<Label> }
  // They're in order, and none is the same as another or a part of it.
  claim is_tidy(@items)

spec fn is_tidy(items: [Label]) -> Bool {
  every j in 0..items.size {
    every i in 0..j { starts_and_ends_before(items[i], items[j]) }
  }
}

spec fn starts_and_ends_before(a: Label, b: Label) -> Bool {
  a.volume < b.volume or (a.volume == b.volume and a.first < b.first and a.last < b.last)
}

pub spec fn Holdings.has_whole_issues_of(self, run: Run) -> Bool {
  every issue in run.issues { @has_no_part_of(issue.label) }
}

// No item has just some of these numbers and nothing else.
pub spec fn Holdings.has_no_part_of(self, whole: Label) -> Bool {
  every item in @items { item == whole or not whole.contains(item) }
}

// A part of an expected combined issue names the whole of it. Anything else is taken as written.
pub fn item_named(label: Label, run: Run) -> Label {
  claim result.contains(label)
  claim result == label or run.issues.any(issue => issue.label == result)
  claim every issue in run.issues {
    if issue.label.contains(label) { result == issue.label }
  }

  if run.find(label) is some(at) { run.issues[at].label } else { label }
}

pub fn Holdings.of(listed: [Label], run: Run) -> Holdings {
  // Nothing that's listed is lost, and nothing is made up.
  claim every label in listed {
    any item in result.items { item.contains(item_named(label, run)) }
  }

  claim every item in result.items {
    any label in listed { item == item_named(label, run) }
  }

  claim result.has_whole_issues_of(run)

  // Listing the items again, as expanded coverage does, changes nothing.
  claim every held: Holdings {
    if listed == held.items and held.has_whole_issues_of(run) { result.items == held.items }
  }

  named = listed.map(label => item_named(label, run))

  // Such items already name themselves, and are already in order.
  prove every held: Holdings {
    if listed == held.items and held.has_whole_issues_of(run) { named == listed }
  }

  sorted = named.sorted()
  without_parts(sorted)
}

// Leaves out second copies, and any issue that's a part of a combined one.
fn without_parts(sorted: [Label]) -> Holdings {
  proved require sorted.is_sorted()
  claim every label in sorted {
    any item in result.items { item.contains(label) }
  }

  claim every item in result.items { sorted.has(item) }
  claim if is_tidy(sorted) { result.items == sorted }

  var items = List<Label>()
  for done, label in sorted {
    // An item is only ever replaced by one that contains it, so nothing is lost.
    invariant every earlier in sorted[..done] {
      any item in items { item.contains(earlier) }
    }

    invariant every item in items { sorted[..done].has(item) }

    match items.last() {
      some(last) if last.contains(label) => {}
      some(last) if label.contains(last) => items[items.size - 1] = label
      else => items.push(label)
    }
  }

  Holdings { items }
}

pub fn Holdings.has(self, volume: Int, number: Int) -> Bool {
  // A combined issue satisfies each number that it covers.
  claim result == any item in @items { item.volume == volume and item.first <= number <= item.last }

  wanted = Label { volume, first: number, last: number }
  at = @items.partition_point(item => item.is_before(wanted))
  at < @items.size and @items[at].contains(wanted)
}

// Whether any number is held from the start of `first` to the end of `last`.
pub fn Holdings.has_any_from(self, first: Label, last: Label) -> Bool {
  claim result == any item in @items { not item.is_before(first) and not last.is_before(item) }

  at = @items.partition_point(item => item.is_before(first))
  at < @items.size and not last.is_before(@items[at])
}
