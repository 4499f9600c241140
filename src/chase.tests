import ./fixtures { day }

// On 1 June 2022, for an issue that was due 91 days before.
fn action(claimed: Str, window: Int?) -> Action {
  days = Set.of(claimed.words().map(word => day("2022-{word}")))
  action_for(day("2022-03-02"), days, window, day("2022-06-01"))
}

test "a claim has 30 days to be answered, even if it's the third" {
  latest = each("05-03", "06-01")
  expect action(each("{latest}", "03-03 {latest} 04-02"), each(0, 999)) == :wait
  expect action(each("05-02", "05-02 03-03"), none) == :send_claim
}

test "an issue is given up after three claims or more" {
  expect action("03-03 04-02 05-02 {each("", "03-04")}", each(0, 999)) == :give_up
}

test "the window only limits the first claim" {
  expect action("", each(0, 90)) == :too_late
  expect action("", 91) == :send_claim and action("", none) == :send_claim
  expect action("04-02", 0) == :send_claim
}
