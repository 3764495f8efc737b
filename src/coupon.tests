import ./sample { date }
import ./spending { Minimum }

fn try_welcome(items: [(Str, Int)], previous_orders: Int, day: Str = "2027-01-06") -> Explanation {
  welcome = Promotion {
    code: "WELCOME",
    first_order_only: true,
    ends: date("2027-01-31"),
    minimums: [Minimum { amount: 25 }],
  }

  shopper = Shopper { previous_orders, date: date(day) }
  explain(welcome, shopper, sample.basket(items), sample.catalog())
}

test "a near miss gets suggestions, and following one works" {
  explanation = try_welcome([("house", 2)], 0)
  expect explanation.verdict == :falls_short
  expect explanation.suggestions[0].additions.map(line => line.product.sku) == ["filters"]

  followed = try_welcome([("house", 2), ("filters", 1)], 0)
  expect followed.verdict == :accepted and followed.suggestions.is_empty()
}

test "the same basket gets none from a returning shopper, or after the code has ended" {
  explanation = if each(true, false) {
    try_welcome([("house", 2)], 1)
  } else {
    try_welcome([("house", 2)], 0, "2027-02-01")
  }

  expect explanation.verdict == :ineligible and explanation.suggestions.is_empty()
  expect explanation.assessment.spending[0].shortfall == 1
}
