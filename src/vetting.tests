// The search never gives the check a bad suggestion, so these tests do.

import random
import ./catalog { Money, Price }
import ./model
import ./sample { coffee_shop }
import ./spending { Minimum }
import ./store

const shop = coffee_shop.with_free_leaflet().with_stock("cup", 0)

// The code needs $30.50 of anything.
fn is_approved(
  items: [(Str, Int)],
  additions: [Line],
  cost: Price,
  limits: Limits = Limits {},
) -> Bool {
  promotion = Promotion { code: "A", minimums: [Minimum { amount: 30.50 }] }
  shopper = sample.shopper()
  basket = sample.basket(items, shop)
  assessment = promotion.assess(shopper, basket)
  catalog = sample.catalog(shop)
  request = Request { promotion, shopper, basket, assessment, catalog, limits }
  request.approves(Suggestion { additions, cost })
}

fn line(sku: Str, quantity: Int = 1) -> Line {
  Line { product: sample.product(sku, shop), quantity }
}

test "a suggestion has to be enough, with nothing to spare" {
  expect is_approved([("house", 2)], [line("filters", 2)], 7)
  expect not is_approved([("house", 2)], [line("filters")], 3.5)
  expect not is_approved([("house", 2)], [line("filters", 3)], 10.5)
  expect not is_approved([("house", 2)], [line("filters", 2), line("leaflet")], 7)
  expect not is_approved([("house", 2)], [], 0)
}

test "it has to be the catalog's product, at the catalog's price" {
  mug = sample.product("mug", shop)
  expect is_approved([("house", 2)], [line("mug")], 8)
  expect not is_approved([("house", 2)], [line("mug")], each(7.99, 8.01))

  fake = each(Product { ..mug, sku: "jug" }, Product { ..mug, price: 7 })
  expect not is_approved([("house", 2)], [Line { product: fake, quantity: 1 }], fake.price)
}

test "the stock has to cover the basket and every line of the suggestion" {
  expect is_approved([("house", 2)], [line("taster"), line("taster")], 6.5)
  expect not is_approved([("house", 2), ("filters", 1)], [line("cup")], 5)
  expect not is_approved([("taster", 1), ("house", 1), ("lux", 1)], [line("taster", 2)], 6.5)
  expect not is_approved([("house", 1), ("lux", 1)], [line("taster", 2), line("taster")], 9.75)
}

test "it has to be within the limits, and within what a basket can add up" {
  expect is_approved([("house", 2)], [line("filters", 2)], 7, Limits { max_units: 2, max_cost: 7 })
  expect not is_approved([("house", 2)], [line("filters", 2)], 7, Limits { max_units: 1 })
  expect not is_approved([("house", 2)], [line("filters", 2)], 7, Limits { max_cost: 6.99 })
  expect not is_approved([("house", 1)], [line("card")], 25)

  most = Int.max_value()
  expect is_approved([("house", 2), ("leaflet", most - 3)], [line("mug")], 8)
  expect not is_approved([("house", 2), ("leaflet", most - 2)], [line("mug")], 8)
  expect not is_approved([("house", 2)], [line("mug", most)], 8)
}

test "agrees with the model on every set of up to two units" (seed: u64) {
  var rng = random.new(seed)
  world = model.random_world(edit rng)
  catalog = store.Store.of(world.store_entry()).catalog
  outcome = world.run()
  request = Request {
    promotion: outcome.promotion,
    shopper: world.shopper(),
    basket: outcome.basket,
    assessment: outcome.explanation.assessment,
    catalog,
    limits: world.limits,
  }

  for first in 0..world.products.size {
    for second in first..=world.products.size {
      set = [first, second].filter(row => row < world.products.size)
      additions = set.map(row => Line { product: catalog.products[row], quantity: 1 })
      saving = Money.units(world.saving_with(set))
      suggestion = Suggestion { additions, cost: Money.units(world.cents(set)), saving }
      expect request.approves(suggestion)
        == (set.size <= world.limits.max_units and world.is_worth_suggesting(set))
      expect not request.approves(Suggestion { ..suggestion, saving: saving + 0.01 })
    }
  }
}
