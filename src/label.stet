// Volume and issue numbers, written as 12(3), or 12(7/8) for a combined issue.

// A title's numbers are counted up from one of these, so the limit keeps them from overflowing.
const max_number = 999_999_999

pub fn read_number(text: Str) -> Int? {
  claim every number in 0..1_000_000_000 {
    if text.bytes == decimal(number) { result == number }
  }

  claim if text.has('(') { result is none }

  text.trim().parse_digits_max(10, max_number)
}

// One issue, which covers the numbers from `first` to `last` of its volume.
pub data Label { volume: Int, first: Int, last: Int } where first <= last

pub Label is Ordered

// Counting up from a pattern's first issue can pass the numbers that can be read.
pub fn Label.is_readable(self) -> Bool {
  claim result == (0 <= @volume < 1_000_000_000 and 0 <= @first and @last < 1_000_000_000)

  0 <= min(@volume, @first) and max(@volume, @last) <= max_number
}

pub Label is Shown {
  fn text(self) -> Text {
    claim if @is_readable() { result.bytes == @spelling() }

    "{@volume}({@numbers_text()})"
  }
}

pub fn Label.numbers_text(self) -> Text {
  claim if @is_readable() { result.bytes == @numbers_spelling() }

  if @first == @last { "{@first}" } else { "{@first}/{@last}" }
}

pub spec fn Label.spelling(self) -> [u8] {
  require @is_readable()
  claim every byte in result { byte is '0'..='9' | '/' | '(' | ')' }

  decimal(@volume) + ['('] + @numbers_spelling() + [')']
}

pub spec fn Label.numbers_spelling(self) -> [u8] {
  require @is_readable()
  claim every byte in result { byte is '0'..='9' | '/' }

  if @first == @last { decimal(@first) } else { decimal(@first) + ['/'] + decimal(@last) }
}

// Reads 12(3) or 12(7/8).
pub fn Label.read(text: Str) -> Label? {
  claim every label: Label {
    if label.is_readable() and text.bytes == label.spelling() { result == label }
  }

  (volume, rest) = text.trim().cut('(')
  Label.of_volume(try read_number(volume), try (try rest).strip_suffix(")"))
}

// Reads an issue's numbers, such as 3, 7/8 or 6/7/8. With just two, it covers those between them.
pub fn Label.of_volume(volume: Int, text: Str) -> Label? {
  claim every label: Label {
    if label.is_readable() and label.volume == volume and text.bytes == label.numbers_spelling() {
      result == label
    }
  } by {
    parts_join(decimal(label.first), '/', decimal(label.last))
  }

  var numbers = List<Int>()
  spec parts = text.bytes.parts('/')
  for part in text.split('/') {
    invariant numbers.size <= parts.size and _rest.remaining() == parts[numbers.size..]
    invariant every at in 0..numbers.size {
      every number in 0..1_000_000_000 {
        if parts[at] == decimal(number) { numbers[at] == number }
      }
    }

    numbers.push(try read_number(part))
  }

  first = try numbers.first()
  last = try numbers.last()
  skips_one = numbers.size > 2 and numbers != List.filled_by(numbers.size, at => first + at)
  if first > last or skips_one { none } else { Label { volume, first, last } }
}

pub spec fn Label.has_number(self, number: Int) -> Bool { @first <= number <= @last }

pub fn Label.contains(self, other: Label) -> Bool {
  // The claims about holdings and citations rest on this meaning.
  claim result
    == (@volume == other.volume
      and @first <= other.first <= @last
      and @first <= other.last <= @last)

  @volume == other.volume and @first <= other.first and other.last <= @last
}

pub fn Label.overlaps(self, other: Label) -> Bool {
  claim result == (@volume == other.volume and max(@first, other.first) <= min(@last, other.last))

  @volume == other.volume and @first <= other.last and other.first <= @last
}

// Whether all of its numbers come before all of the other's.
pub fn Label.is_before(self, other: Label) -> Bool {
  claim result == ((@volume, @first) < (other.volume, other.first) and not @overlaps(other))

  @volume < other.volume or (@volume == other.volume and @last < other.first)
}

// A whole volume, or some of its numbers.
pub type Reference = volume(Int) | issue(Label)

// Reads a volume and its issue, which may be blank. Here 7-8 is another way to write 7/8.
pub fn Reference.read(volume_text: Str, issue_text: Str) -> Reference? {
  volume = try read_number(volume_text)
  if issue_text.is_blank() { return :volume(volume) }
  :issue(try Label.of_volume(volume, issue_text.replace("–", "/").replace("-", "/")))
}

pub fn Reference.volume_number(self) -> Int {
  match self {
    :volume(volume) => volume
    :issue(label) => label.volume
  }
}

// A whole volume has every number that there could be.
pub fn Reference.numbers(self) -> Label {
  match self {
    :volume(volume) => Label { volume, first: Int.min_value(), last: Int.max_value() }
    :issue(label) => label
  }
}

// Whether it refers to this issue. One number is enough to name a combined issue.
pub fn Reference.names(self, issue: Label) -> Bool {
  // The issue is in the cited volume, and has every number that's cited.
  claim if self is :volume(volume) { result == (issue.volume == volume) }
  claim if self is :issue(cited) {
    result
      == (issue.volume == cited.volume
        and every number in cited.first..=cited.last { issue.has_number(number) })
  }

  match self {
    :volume(volume) => issue.volume == volume
    :issue(label) => issue.contains(label)
  }
}
