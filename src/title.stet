// What staff know about a journal: its patterns over time, and when it didn't publish.
import time { Date }
import ./calendar { Calendar }
import ./cover { Span }
import ./dates { Seasons }
import ./label { Label }

// A pattern applies until a later one replaces its issues.
pub data Pattern {
  applies_from: Date,     // the first day of its `from` date
  first_issue_day: Date,  // when its first issue starts, which may be later
  volume: Int,            // of that issue
  number: Int,            // likewise
  calendar: Calendar,
  is_continuous: Bool = false,  // Issue numbers don't go back to 1 with each volume.
}

pub data Title {
  name: Text,
  patterns: List<Pattern> = [],  // oldest first
  suspensions: List<Span> = [],
  combined: List<Label> = [],  // issues that were combined once, outside the pattern
  ceased: Date? = none,        // No issue starts after this day.
  lag_days: Size = 0,          // how long after its cover date ends an issue is due
  seasons: Seasons = dates.usual_seasons,
}

// Whether any of these days are in a suspension.
pub fn Title.is_suspended(self, spans: [Span]) -> Bool {
  spans.any(span => @suspensions.any(suspension => suspension.overlaps(span)))
}

// Whether all of these days are suspended, though it may take several suspensions to cover them.
pub fn Title.is_suspended_throughout(self, span: Span) -> Bool {
  claim result == @has_no_working_day_in(span)

  first = span.first.day_number()
  @is_suspended_on(first) and @suspensions.all(suspension => {
    next = suspension.last.day_number() + 1
    next <= first or next > span.last.day_number() or @is_suspended_on(next)
  })
}

pub spec fn Title.has_no_working_day_in(self, span: Span) -> Bool {
  every day in span.first.day_number()..=span.last.day_number() { @is_suspended_on(day) }
}

fn Title.is_suspended_on(self, day: Int) -> Bool {
  claim result == any span in @suspensions {
    day >= span.first.day_number() and day <= span.last.day_number()
  }

  @suspensions.any(span => span.first.day_number() <= day <= span.last.day_number())
}
