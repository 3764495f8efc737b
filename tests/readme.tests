// The library example in README.md.

import coupon { Item, Shopper, Store }
import time { Date }
import ../src/sample

fn answer(shop: Store, code: Str, items: [Item], previous_orders: Size, date: Date) -> Text {
  outcome = coupon.try_code(shop, code, Shopper { previous_orders, date }, items)
    else return coupon.describe_unknown_code(code)
  coupon.describe(outcome)
}

test "the README's example answers a shopper" {
  shop = Store.from_json(sample.store_json(`{"code": "TEN", "minimums": [{"amount": 10}]}`))
  items = [Item { sku: "house" }]
  today = sample.date("2027-01-06")
  expect answer(shop, "ten", items, 0, today).starts_with("TEN works with this basket.")
  expect answer(shop, "nine", items, 0, today).starts_with("There's no promotion")
}
