// Which store files are refused, and what null means in one.

import json
import server/scenarios
import ../main { basket_json, run_with, try_code }
import ../sample { coffee_shop }

test "a discount that can't be what the store meant makes it invalid" with scenarios {
  (discount, problem) = each(
    (`{}`, "either a percent or an amount"),
    (`{"cap": 4.00}`, "either a percent or an amount"),
    (`{"percent": 10, "amount": 5.00}`, "either a percent or an amount"),
    (`{"percent": 0}`, "discount.percent"),
    (`{"percent": 101}`, "discount.percent"),
    (`{"percent": 12.5}`, "discount.percent"),
    (`{"amount": 0}`, "discount.amount"),
    (`{"amount": 5.00, "cap": 4.00}`, "only a percent may have one"),
    (`{"percent": 10, "cap": 0}`, "discount.cap"),
    (`{"percent": 10, "limit": 4.00}`, "isn't allowed here"),
    (`{"percent": 10, "of": {"skus": []}}`, "discount.of.skus"),
    (`{"percent": 10, "of": {"categories": ["tea"]}}`, "the unknown category \"tea\""),
  )
  shop = coffee_shop.with_promotion("BAD", `"discount": ` + discount)
  run = try_code(shop, "BAD", [("house", 1)])
  expect run.exit_code == 2 and run.stdout.is_empty() and run.stderr.contains(problem)
}

test "a null list in any `of` makes the store invalid, whichever code is typed" with scenarios {
  list = each("skus", "categories", "brands")
  of = "\"of\": \{\"{list}\": null}"
  (fields, path) = each(
    (`"discount": {"percent": 50, ` + of + `}`, "discount"),
    (`"minimums": [{"amount": 5, ` + of + `}]`, "minimums[0]"),
    (`"combination": [{` + of + `}]`, "combination[0]"),
  )
  for code in ["HALF", "COFFEE30", "HELLO"] {
    run = try_code(coffee_shop.with_promotion("HALF", fields), code, [("card", 2)])
    expect run.exit_code == 2 and run.stdout.is_empty()
    expect run.stderr.contains("\"promotions[4].{path}.of.{list}\"")
  }
}

test "a list that's left out allows anything, and a null cap is no cap" with scenarios {
  shop = coffee_shop.with_promotion("HALF", `"discount": {"percent": 50, "of": {}, "cap": null}`)
  run = try_code(shop, "HALF", [("card", 2)])
  expect run.exit_code == 0 and run.stdout.contains("You save $25.00, and pay $25.00.")
}

test "null is the same as leaving out a date, a discount, a brand, a stock or a parent"
    with scenarios {
  shop = coffee_shop.with_promotion("ANY", `"starts": null, "ends": null, "discount": null`)
  var store = json.decode<json.Tree>(shop.json())
  expect store.put_at(["catalog", "0", "brand"], :null)
  expect store.put_at(["catalog", "0", "stock"], :null)
  expect store.put_at(["categories", "0", "parent"], :null)

  run = run_with("store basket ANY", store.json(), basket_json([("house", 3)]))
  expect run.exit_code == 0 and run.stdout.starts_with("ANY works with this basket.")
  expect not run.stdout.contains("You save")
}

test "null for a whole `of` makes the store invalid" with scenarios {
  shop = coffee_shop.with_promotion("ANY", `"discount": {"percent": 50, "of": null}`)
  run = try_code(shop, "ANY", [("house", 3)])
  expect run.exit_code == 2 and run.stderr.contains("\"promotions[4].discount.of\"")
}
