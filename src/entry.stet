// Reads lists of issues and ranges, such as "12, 13(1-6), 13(10/11)-14(2)". Staff write their
// holdings and sent claims this way, and it's how coverage is printed.
import ./coverage { Ends, Range }
import ./holdings
import ./label { Label, Reference }
import ./run { Issue, Run }

// An entry as it was written, so 1(13-13) is a range though its ends are equal. The sent file goes
// by that, since a range there needn't have expected ends: it takes 0-0, and refuses a lone volume
// 0 that has no issues. The holdings go by `only_issue`.
pub type Entry = lone(Reference) | range(from: Reference, to: Reference)

// A lone issue or volume is both of its ends.
pub fn Entry.from(self) -> Reference {
  match self {
    :lone(end) | :range(end, _) => end
  }
}

fn Entry.to(self) -> Reference {
  match self {
    :lone(end) | :range(_, end) => end
  }
}

// The issue that it names alone, or at both ends. That's held even if it isn't expected, so the
// holdings take 1(13-13) for 1(13), though they'd refuse 1(6-13).
fn Entry.only_issue(self) -> Label? {
  if @from() is :issue(label) and @from() == @to() { label } else { none }
}

pub type Problem = unreadable(Text) | not_in_run(Reference) | backward

pub fn Problem.message(self) -> Text {
  match self {
    :unreadable(text) => "can't read '{text}': write 12(3), 12(7/8), 12(1-6), 12(1)-14(6) or 12-14"
    :not_in_run(:volume(volume)) => "no issues are expected in volume {volume}"
    :not_in_run(:issue(label)) => "{label} isn't an expected issue, so a range can't end at it"
    :backward => "a range ends before it starts"
  }
}

// Reading a printed range, and expanding it, gives exactly the issues that it was printed for.
pub proof fn printed_range_expands_exactly(range: Range, run: Run) {
  require range.is_in(run), range.ends(run).are_readable()

  claim not (read_list(range.notation(run)) fails _)
  claim if read_list(range.notation(run)) returns entries {
    entries is [entry] and entry.to_range(run).expand(run) == range.expand(run)
  }
}

spec fn Entry.has_ends(self, ends: Ends) -> Bool {
  @from() == :issue(ends.first) and @to() == :issue(ends.last)
}

pub fn read_list(text: Str) -> List<Entry> {
  claim every ends: Ends {
    if ends.are_readable() and text.bytes == ends.spelling() {
      succeeds and result is [entry] and entry.has_ends(ends)
    }
  }

  var entries = List<Entry>()
  parts = text.split_in(ascii_set(",;"))

  // A printed range is a single part, and reaches `read_entry` unchanged.
  spec is_plain = text.size > 0
    and every byte in text.bytes { byte is '0'..='9' | '/' | '(' | ')' | '-' }
  prove if is_plain { parts.size == 1 and parts[0] == text }
  prove if is_plain { not text.is_blank() }
  prove if is_plain { text.bytes.replace("–", "-") == text.bytes }
  for part in parts {
    if part.is_blank() { continue }
    entries.push(read_entry(part.replace("–", "-")) else fail Problem.unreadable(part.trim()))
  }

  entries
}

fn read_entry(text: Str) -> Entry? {
  claim every ends: Ends {
    if ends.are_readable() and text.bytes == ends.spelling() {
      result is some(entry) and entry.has_ends(ends)
    }
  }

  (from, to) = text.cut('-')
  rest = to else return :lone(try read_end(from))
  if from.has('(') and not from.has(')') {
    first = try Label.read("{from})")
    last = try Label.read("{first.volume}({rest}")
    return :range(:issue(first), :issue(last))
  }

  :range(try read_end(from), try read_end(rest))
}

fn read_end(text: Str) -> Reference? {
  if label.read_number(text) is some(volume) {
    :volume(volume)
  } else {
    :issue(try Label.read(text))
  }
}

// The run has to reach this volume before the entry is looked up in it.
pub fn Entry.last_volume(self) -> Int { max(@from().volume_number(), @to().volume_number()) }

// The issues that it stands for in the holdings.
pub fn Entry.labels(self, run: Run) -> List<Label> {
  range = @to_range(run)
  match range {
    :single(label) => [holdings.item_named(label, run)]
    :stretch(_, _) => range.expand(run)
  }
}

pub fn Entry.to_range(self, run: Run) -> Range {
  claim if succeeds { result.is_in(run) }
  claim if succeeds and result is :stretch(_, to) { run.issues[to].label.volume <= @last_volume() }

  // One issue, alone or at both ends, is taken as it's written.
  spec is_one_issue = @from() is :issue(_) and @from() == @to()
  claim if is_one_issue {
    succeeds and result is :single(label) and @from() == :issue(label)
  }

  // Anything else stands for just the expected issues between its ends, and is refused just if
  // there are none.
  claim if not is_one_issue {
    succeeds == any at in 0..run.issues.size { @takes_in(at, run) }
  }

  claim if not is_one_issue and succeeds {
    result is :stretch(from, to)
      and every at in 0..run.issues.size { (from <= at <= to) == @takes_in(at, run) }
  }

  if @only_issue() is some(label) { return :single(label) }

  (from, _) = positions(@from(), run) else fail Problem.not_in_run(@from())
  (_, to) = positions(@to(), run) else fail Problem.not_in_run(@to())
  if from > to { fail Problem.backward }
  :stretch(from, to)
}

// Its start names this issue or an earlier one, and its end names this one or a later one.
spec fn Entry.takes_in(self, at: Int, run: Run) -> Bool {
  (any i, issue in run.issues { i <= at and @from().names(issue.label) })
    and any i, issue in run.issues { i >= at and @to().names(issue.label) }
}

// The first and last of the run's issues that an end stands for.
fn positions(end: Reference, run: Run) -> (Size, Size)? {
  claim if result is some((first, last)) {
    first <= last < run.issues.size
      and end.names(run.issues[first].label)
      and end.names(run.issues[last].label)
  }

  claim every at, issue in run.issues {
    if end.names(issue.label) { result is some((first, last)) and first <= at <= last }
  }

  match end {
    :issue(label) => run.find(label).map(at => (at, at))
    :volume(volume) => {
      first = try run.issues.find_where(issue => issue.label.volume == volume)
      (first, try run.issues.find_last_where(issue => issue.label.volume == volume))
    }
  }
}

// The expected issues of a range whose ends needn't be expected themselves. There may be none.
pub fn Entry.issues_between(self, run: Run) -> [Issue] {
  // It's refused just if it runs backward, and its ends aren't both in one combined issue.
  claim fails
    == (@runs_backward()
      and not any issue in run.issues { @from().names(issue.label) and @to().names(issue.label) })

  claim if succeeds {
    every issue in result { run.issues.has(issue) }
  }

  claim if succeeds {
    every issue in run.issues { result.has(issue) == @meets(issue.label) }
  }

  (first, last) = (@from().numbers(), @to().numbers())
  if not last.is_before(first) { return run.between(first, last) }

  // As in the holdings, 1(3-2) names 1(2/3).
  at = run.find(first) else fail Problem.backward
  if not run.issues[at].label.contains(last) { fail Problem.backward }
  run.issues[at..at + 1]
}

spec fn Entry.runs_backward(self) -> Bool {
  if (@from(), @to()) is (:issue(first), :issue(last)) {
    (last.volume, last.last) < (first.volume, first.first)
  } else {
    @to().volume_number() < @from().volume_number()
  }
}

// The issue neither ends before the range's written start, nor starts after its written end.
spec fn Entry.meets(self, issue: Label) -> Bool {
  reaches_start = match @from() {
    :volume(volume) => volume <= issue.volume
    :issue(start) => (start.volume, start.first) <= (issue.volume, issue.last)
  }

  reaches_start and match @to() {
    :volume(volume) => issue.volume <= volume
    :issue(end) => (issue.volume, issue.first) <= (end.volume, end.last)
  }
}
