// Coverage ranges, such as 12(1)-14(6), which stand for the issues held.
import ./label { Label }
import ./run { Run }

pub type Range =
  | stretch(from: Size, to: Size)  // the run's issues at these positions, and all between them
  | single(Label)                  // an issue that may not be in the run

pub spec fn Range.is_in(self, run: Run) -> Bool {
  if self is :stretch(from, to) { from <= to < run.issues.size } else { true }
}

pub fn Range.expand(self, run: Run) -> List<Label> {
  claim result == labels_in(self, run)

  match self {
    :stretch(from, to) => run.issues[from..to + 1].map(issue => issue.label)
    :single(label) => [label]
  }
}

spec fn labels_in(range: Range, run: Run) -> [Label] {
  match range {
    :stretch(from, to) if range.is_in(run) => run.issues[from..to + 1].map(issue => issue.label)
    :stretch(_, _) => []
    :single(label) => [label]
  }
}

spec fn expansion(ranges: [Range], run: Run) -> [Label] {
  last = ranges.last() else return []
  expansion(ranges[..ranges.size - 1], run) + labels_in(last, run)
}

// Joins held issues into a range wherever one follows another in the run.
pub fn compress(held: [Label], run: Run) -> List<Range> {
  // Expanding the coverage ranges gives exactly the issues held.
  claim expansion(result, run) == held
  claim every range in result { range.is_in(run) }

  var ranges = List<Range>()
  for done, label in held {
    invariant expansion(ranges, run) == held[..done]
    invariant every range in ranges { range.is_in(run) }

    if run.find(label) is some(at) and run.issues[at].label == label {
      if ranges.last() is some(:stretch(from, to)) and to + 1 == at {
        ranges[ranges.size - 1] = :stretch(from, at)
      } else {
        ranges.push(:stretch(at, at))
      }
    } else {
      ranges.push(:single(label))
    }
  }

  ranges
}

// The first and last issues of a range, which are all that's printed of it.
pub data Ends { first: Label, last: Label }

pub fn Range.ends(self, run: Run) -> Ends {
  match self {
    :stretch(from, to) => Ends { first: run.issues[from].label, last: run.issues[to].label }
    :single(label) => Ends { first: label, last: label }
  }
}

pub spec fn Ends.are_readable(self) -> Bool { @first.is_readable() and @last.is_readable() }

pub spec fn Ends.spelling(self) -> [u8] {
  require @are_readable()
  claim result.size > 0 and every byte in result { byte is '0'..='9' | '/' | '(' | ')' | '-' }

  if @first == @last { return @first.spelling() }
  if @first.volume != @last.volume { return @first.spelling() + ['-'] + @last.spelling() }
  decimal(@first.volume)
    + ['(']
    + @first.numbers_spelling()
    + ['-']
    + @last.numbers_spelling()
    + [')']
}

pub fn Range.notation(self, run: Run) -> Text {
  claim if @ends(run).are_readable() { result.bytes == @ends(run).spelling() }

  @ends(run).notation()
}

// Writes 12(3), 12(1-6) or 12(1)-14(6).
pub fn Ends.notation(self) -> Text {
  claim if @are_readable() { result.bytes == @spelling() }

  Ends { first, last } = self
  if first == last {
    "{first}"
  } else if first.volume == last.volume {
    "{first.volume}({first.numbers_text()}-{last.numbers_text()})"
  } else {
    "{first}-{last}"
  }
}
