// What staff know about a journal: its patterns over time, and when it didn't publish.
import time { Date }
import ./calendar { Calendar }
import ./cover { Span }
import ./dates { Seasons }
import ./label { Label }

// A pattern applies from `start` until the next one starts.
pub data Pattern {
  start: Date,
  volume: Int,  // of its first issue
  number: Int,  // likewise
  calendar: Calendar,
  is_continuous: Bool = false,  // Issue numbers don't go back to 1 with each volume.
}

pub data Title {
  name: Text,
  patterns: List<Pattern> = [],  // oldest first
  suspensions: List<Span> = [],
  combined: List<Label> = [],  // issues that were combined once, outside the pattern
  ceased: Date? = none,        // No issue starts after this day.
  lag_days: Size = 0,          // how long after its cover date ends an issue is due
  seasons: Seasons = dates.usual_seasons,
}

// Whether any of these days are in a suspension.
pub fn Title.is_suspended(self, spans: [Span]) -> Bool {
  spans.any(span => @suspensions.any(suspension => suspension.overlaps(span)))
}
