// Decides what to do about each gap that a supplier owes us.
import time { Date }
import ./gaps { Gap }
import ./sent { Sent }
import ./subscriptions { Subscriptions }
import ./title { Title }

const days_between_claims = 30
const max_claims = 3

pub table Action | word: Str {
  wait           | "wait"
  give_up        | "give up"
  too_late       | "too late"
  send_claim     | "claim"
}

// What a row of the claims says about its gaps. `supplier` is a position among the subscriptions'
// suppliers.
pub data Verdict { supplier: Size, claims_made: Size, action: Action }

pub data Decision { gap: Gap, verdict: Verdict }

// Leaves out the gaps that belong to no subscription.
pub fn decide(
  title: Title,
  found: [Gap],
  taken: Subscriptions,
  made: Sent,
  today: Date,
) -> List<Decision> {
  // Just the gaps that belong to a subscription are listed, each once and in order.
  claim result.map(decision => decision.gap)
    == found.filter(gap => taken.takes_in(title, gap.issue.cover.span))

  // Each goes by the earliest subscription that it meets, and by all the claims for its issue.
  claim every decision in result {
    spec issue = decision.gap.issue
    spec verdict = decision.verdict
    spec claimed = made.days_for(title, issue.label)
    taken.covering(title, issue.cover.span) is some(subscription)
      and verdict.supplier == subscription.supplier
      and verdict.claims_made == claimed.size
      and verdict.action == action_for(decision.gap.due, claimed, subscription.window, today)
  }

  // No issue is claimed again in under 30 days, or a fourth time.
  claim every decision in result {
    spec claimed = made.days_for(title, decision.gap.issue.label)
    if decision.verdict.action == :send_claim {
      claimed.size <= 2 and every day in claimed { day.day_number() + 30 <= today.day_number() }
    }
  }

  found.filter_map(gap => {
    subscription = try taken.covering(title, gap.issue.cover.span)
    claimed = made.days_for(title, gap.issue.label)
    action = action_for(gap.due, claimed, subscription.window, today)
    verdict = Verdict { supplier: subscription.supplier, claims_made: claimed.size, action }
    Decision { gap, verdict }
  })
}

// `claimed` has the days on which the issue has been claimed so far.
fn action_for(due: Date, claimed: Set<Date>, window: Int?, today: Date) -> Action {
  spec is_recent = any day in claimed { today.day_number() - day.day_number() < 30 }
  spec is_closed = window is some(days) and today.day_number() > due.day_number() + days
  claim (result == :wait) == is_recent
  claim (result == :give_up) == (not is_recent and claimed.size >= 3)
  claim (result == :too_late) == (claimed.size == 0 and is_closed)

  if claimed.any(day => time.days_between(day, today) < days_between_claims) {
    :wait
  } else if claimed.size >= max_claims {
    :give_up
  } else if claimed.is_empty() and window is some(days) and time.days_between(due, today) > days {
    :too_late
  } else {
    :send_claim
  }
}
