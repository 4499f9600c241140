// Decides what to do about each gap that a supplier owes us.
import time { Date }
import ./gaps { Gap }
import ./sent { Sent }
import ./subscriptions { Subscriptions }
import ./title { Title }

const days_between_claims = 30
const max_claims = 3

pub table Action | word: Str {
  wait           | "wait"
  give_up        | "give up"
  too_late       | "too late"
  send_claim     | "claim"
}

// `supplier` is a position among the subscriptions' suppliers.
pub data Decision { gap: Gap, supplier: Size, claims_made: Size, action: Action }

// Leaves out the gaps that belong to no subscription.
pub fn decide(
  title: Title,
  found: [Gap],
  taken: Subscriptions,
  made: Sent,
  today: Date,
) -> List<Decision> {
  found.filter_map(gap => {
    subscription = try taken.covering(title, gap.issue.cover.span)
    claimed = made.days_for(title, gap.issue.label)
    action = action_for(gap.due, claimed, subscription.window, today)
    Decision { gap, supplier: subscription.supplier, claims_made: claimed.size, action }
  })
}

// `claimed` has the days on which the issue has been claimed so far.
fn action_for(due: Date, claimed: Set<Date>, window: Int?, today: Date) -> Action {
  if claimed.any(day => time.days_between(day, today) < days_between_claims) {
    :wait
  } else if claimed.size >= max_claims {
    :give_up
  } else if claimed.is_empty() and window is some(days) and time.days_between(due, today) > days {
    :too_late
  } else {
    :send_claim
  }
}
