import random { Rng }
import ./basket { BasketError, Item }
import ./catalog { Money, Price, ProductEntry }
import ./combination { Place }
import ./discount { Discount }
import ./model
import ./sample { coffee_shop, date }
import ./spending { Minimum }
import ./store { Store }
import ./report

fn try_welcome(items: [(Str, Int)], shopper: Shopper = sample.shopper()) -> Explanation {
  welcome = Promotion {
    code: "WELCOME",
    first_order_only: true,
    ends: date("2027-01-31"),
    minimums: [Minimum { amount: 25 }],
  }

  explain(welcome, shopper, sample.basket(items), sample.catalog(), Limits {})
}

test "a near miss gets suggestions, and following one works" {
  explanation = try_welcome([("house", 2)])
  expect explanation.verdict == :falls_short
  expect explanation.suggestions[0].additions.map(line => line.product.sku) == ["taster"]

  followed = try_welcome([("house", 2), ("taster", 1)])
  expect followed.verdict == :accepted and followed.suggestions.is_empty()
}

test "the same basket gets none from a returning shopper, or after the code has ended" {
  shopper = each(sample.shopper(previous_orders: 1), sample.shopper(day: "2027-02-01"))
  explanation = try_welcome([("house", 2)], shopper)
  expect explanation.verdict == :ineligible and explanation.suggestions.is_empty()
  expect explanation.assessment.spending[0].shortfall == 1
}

test "a caller can read which conditions the stock can't meet, and still read the assessment" {
  cups = Scope { skus: Set.of(["cup"]) }
  offer = Promotion {
    code: "CUP",
    minimums: [Minimum { amount: 20 }, Minimum { amount: 5, scope: cups }],
    combination: [Place { scope: cups }, Place { quantity: 2 }],
  }

  shopper = sample.shopper()
  limits = Limits { max_steps: each(0, 1_000) }
  catalog = sample.catalog(coffee_shop.with_stock("cup", 0))
  explanation = explain(offer, shopper, sample.basket([("house", 1)]), catalog, limits)
  expect explanation.verdict == :too_little_stock
  expect explanation.shortages == [:minimum(1), :place(0)]
  expect explanation.suggestions.is_empty() and not explanation.search_was_cut_short
  expect explanation.assessment.spending.map(each => each.shortfall.units) == [800, 500]
  expect explanation.assessment.filling.missing == [1, 1]
}

test "a caller can read the top-up" {
  discount = Discount { percent: 10 }
  offer = Promotion { code: "A", minimums: [Minimum { amount: 25 }], discount }
  shopper = sample.shopper()
  basket = sample.basket([("house", 2)])
  explanation = explain(offer, shopper, basket, sample.catalog(), Limits { max_suggestions: 1 })
  top_up = explanation.top_up else panic("more House Blend would do")
  expect top_up.additions == [Line { product: sample.product("house"), quantity: 1 }]
  expect top_up.cost == 12 and top_up.saving == 3.60 and top_up.extra() == 8.40
}

// Half of the time, returns a number at or near the largest, or a half or a third of it.
fn perhaps_huge(edit rng: Rng, usual: Int) -> Int {
  if rng.below(2) == 0 { usual } else { Int.max_value() / (1 + rng.below(3)) - rng.below(3) }
}

// The model can't count this high. But a bad suggestion is a panic, and so is an overflow.
test "the largest prices, amounts and quantities are explained, and the advice works" {
  set_time_limit(120s)
  max_cost: Price? = each(Money.units(Int.max_value()), none)
  var rng = random.new(4), followed = 0, top_ups = 0
  for _ in 0..6_500 {
    var world = model.random_world(edit rng)
    for edit product in world.products {
      product.price = Money.units(perhaps_huge(edit rng, product.price.units))
      if product.stock is some(stock) { product.stock = perhaps_huge(edit rng, stock) }
    }

    for edit minimum in world.rules.minimums {
      minimum.amount = Money.units(perhaps_huge(edit rng, minimum.amount.units))
    }

    if edit world.rules.discount is some(discount) {
      if discount.amount is some(amount) {
        discount.amount = Money.units(perhaps_huge(edit rng, amount.units))
      }
    }

    var items = world.items()
    if rng.below(4) == 0 {
      for edit item in items { item.quantity = perhaps_huge(edit rng, item.quantity) }
      for edit place in world.rules.combination {
        place.quantity = perhaps_huge(edit rng, place.quantity)
      }
    }

    shop = Store.of(world.store_entry())
    shopper = world.shopper()
    limits = Limits { ..world.limits, max_cost }
    found = try_code(shop, world.typed_code, shopper, items, limits) catch BasketError.too_large {
      continue
    }

    outcome = found else panic("that's a spelling of the code")
    expect report.describe(outcome).starts_with(outcome.promotion.code)
    explanation = outcome.explanation
    var advice = copy explanation.suggestions
    if explanation.top_up is some(top_up) {
      advice.push(top_up)
      top_ups += 1
    }

    for suggestion in advice {
      basket = outcome.basket.plus(suggestion.additions)
      larger = explain(outcome.promotion, shopper, basket, shop.catalog, Limits {})
      expect larger.verdict == :accepted and (larger.saving?.total else 0) == suggestion.saving
      followed += 1
    }
  }

  expect followed - top_ups > 500 and top_ups > 0
}
