// The subscriptions file: when each title was taken, and from whom.
import unicode
import ./catalog { Catalog }
import ./cover { Span, end_of_calendar, start_of_calendar }
import ./date_rules
import ./input { BadLine, Row }
import ./title { Title }

pub data Subscription {
  line: Int,
  span: Span,      // of cover dates
  supplier: Size,  // its position among the suppliers
  window: Int?,    // for how many days after an issue is due it may first be claimed
}

// One title's subscriptions.
type Timeline { taken: List<Subscription> = [] }
  // They go earliest first, and no day belongs to two.
  claim every j in 0..@taken.size {
    every i in 0..j { @taken[i].span.is_before(@taken[j].span) }
  }

// The earliest subscription that shares a day with `span`.
fn Timeline.first_meeting(self, span: Span) -> Subscription? {
  next = try @taken.get(@count_before(span))
  if next.span.overlaps(span) { next } else { none }
}

fn Timeline.count_before(self, span: Span) -> Int {
  @taken.partition_point(each => each.span.is_before(span))
}

fn Timeline.add(edit self, subscription: Subscription) {
  // It's refused just if it shares a day with another. Otherwise it's kept, and so are the others.
  claim fails == any other in old @taken { other.span.overlaps(subscription.span) }
  claim if succeeds {
    every each: Subscription {
      @taken.has(each) == (each == subscription or (old @taken).has(each))
    }
  }

  if @first_meeting(subscription.span) is some(other) {
    fail BadLine {
      line: subscription.line,
      message: "this subscription shares a day with the one on line {other.line}",
    }
  }

  @taken.insert(@count_before(subscription.span), subscription)
}

pub type Subscriptions {
  by_title: Map<Text, Timeline>,
  pub readonly suppliers: List<Text>,  // as they're first written, and in that order
}

pub fn read(text: Str, known: Catalog) -> Subscriptions {
  var by_title = Map<Text, Timeline>(), suppliers = List<Text>(), positions = Map<Text, Size>()
  for Row { line, cells } in input.read_rows(text, ["title", "from", "to", "supplier", "window"]) {
    [name, from, to, written, window] = cells else panic("five columns were asked for")
    title = known.named_at(line, name)
    supplier = positions.get_or_insert(unicode.name_key(written), suppliers.size)
    if supplier == suppliers.size { suppliers.push(written) }

    span = read_span(title, line, from, to)
    subscription = Subscription { line, span, supplier, window: read_window(line, window) }
    by_title.get_or_insert(title.name, Timeline {}).add(subscription)
  }

  Subscriptions { by_title, suppliers }
}

fn read_span(title: Title, line: Int, from: Str, to: Str) -> Span {
  first = if from.is_empty() {
    start_of_calendar
  } else {
    date_rules.exact(from, title.seasons, line).first
  }

  last = if to.is_empty() {
    end_of_calendar
  } else {
    date_rules.exact(to, title.seasons, line).last
  }

  Span.of(first, last) else fail BadLine { line, message: "the subscription ends before it starts" }
}

fn read_window(line: Int, text: Str) -> Int? {
  if not text.bytes.all(byte => byte.is_digit()) {
    fail BadLine {
      line,
      message: "can't read the window '{text}': write a number of days, as in 90",
    }
  }

  // A blank sets no limit, and nor does a number that's too large for an Int.
  text.parse_digits(10)
}

// The subscription that an issue with this cover date belongs to.
pub fn Subscriptions.covering(self, title: Title, cover_date: Span) -> Subscription? {
  claim (result is not none) == @takes_in(title, cover_date)
  claim if result is some(found) { @is_earliest(found, title, cover_date) }

  (try @by_title.get(title.name)).first_meeting(cover_date)
}

spec fn Subscriptions.of(self, title: Title) -> [Subscription] {
  timeline = @by_title.get(title.name) else return []
  timeline.taken
}

// One of the title's subscriptions shares a day with this cover date.
pub spec fn Subscriptions.takes_in(self, title: Title, cover_date: Span) -> Bool {
  any each in @of(title) { each.span.overlaps(cover_date) }
}

// Of the title's subscriptions that share a day with this cover date, `found` starts first.
pub spec fn Subscriptions.is_earliest(
  self,
  found: Subscription,
  title: Title,
  cover_date: Span,
) -> Bool {
  @of(title).has(found) and found.span.overlaps(cover_date) and every other in @of(title) {
    other == found or not other.span.overlaps(cover_date) or found.span.is_before(other.span)
  }
}
