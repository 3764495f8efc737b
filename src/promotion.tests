import random
import ./model
import ./sample { date }
import ./selection { Scope }

fn obstacles_for(previous_orders: Count, day: Str) -> List<Obstacle> {
  promotion = Promotion {
    code: "JAN",
    first_order_only: true,
    starts: date("2027-01-01"),
    ends: date("2027-01-31"),
  }

  promotion.assess(sample.shopper(previous_orders, day), sample.basket([])).obstacles
}

test "a code works from its first day through its last" {
  expect obstacles_for(0, "2026-12-31") == [:not_started(date("2027-01-01"))]
  expect obstacles_for(0, "2027-01-01").is_empty() and obstacles_for(0, "2027-01-31").is_empty()
  expect obstacles_for(0, "2027-02-01") == [:expired(date("2027-01-31"))]
}

test "a returning shopper is refused a first-order code, and told every reason" {
  expect obstacles_for(1, "2027-01-06") == [:not_first_order]
  expect obstacles_for(7, "9999-12-31") == [:not_first_order, :expired(date("2027-01-31"))]
}

test "every condition has to be met, and a unit may count toward several" {
  promotion = Promotion {
    code: "BOTH",
    minimums: [
      Minimum { amount: 20 },
      Minimum { amount: 12, scope: Scope { categories: [sample.category("coffee")] } },
    ],
    combination: [Place { scope: Scope { categories: [sample.category("mugs")] } }],
  }

  shopper = sample.shopper(previous_orders: 3)
  expect promotion.assess(shopper, sample.basket([("house", 1), ("mug", 1)])).is_accepted()
  expect not promotion.assess(shopper, sample.basket([("house", 1), ("cup", 1)])).is_accepted()
  expect not promotion.assess(shopper, sample.basket([("mug", 3)])).is_accepted()
  expect not promotion.assess(shopper, sample.basket([("house", 2)])).is_accepted()
}

test "trying additions agrees with assessing the larger basket" (seed: u64, split: u8) {
  var rng = random.new(seed)
  world = model.random_world(edit rng)
  outcome = world.run()
  lines = outcome.basket.lines
  at = Int(split) % (lines.size + 1)
  smaller = Basket.empty().plus(lines[..at])
  shopper = world.shopper()
  assessment = outcome.promotion.assess(shopper, smaller)
  expect outcome.promotion.would_accept(
    shopper,
    smaller,
    assessment,
    Basket.empty().plus(lines[at..]),
  ) == world.qualifies_with([])
}
