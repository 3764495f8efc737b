// A shopper's basket is kept while the example store is changed and loaded again.

import ./basket { BasketError, Item }
import ./categories { CategoryEntry }
import ./coupon { Outcome }
import ./report
import ./sample
import ./search { Limits }
import ./store { Store, StoreEntry }

fn try_first_order(shop: Store, code: Str, items: [Item]) -> Outcome {
  coupon.try_code(shop, code, sample.shopper(), items, Limits {})
    else panic("the example has that code")
}

// Tries a basket before the change, and returns its text afterward.
fn after_reload(code: Str, wanted: [(Str, Int)], change: fn(edit StoreEntry)) -> Text {
  var entry = copy sample.coffee_shop.entry
  var shop = Store.of(entry)
  kept = sample.items(wanted)
  earlier = try_first_order(shop, code, kept)
  earlier_text = report.describe(earlier)

  change(edit entry)
  shop = Store.of(entry)
  expect report.describe(earlier) == earlier_text
  report.describe(try_first_order(shop, code, kept))
}

fn add_tea(edit entry: StoreEntry) {
  entry.categories.push(CategoryEntry { id: "tea", name: "Tea" })
}

test "a new category changes nothing about what counts" {
  cards = after_reload("WELCOME", [("card", 2)], add_tea)
  expect cards.contains("$0.00 counts, so you're $45.00 short")
  expect cards.contains("2 x Gift Card  $50.00  excluded: nothing in Gift Cards counts")
  expect after_reload("BEANS20", [("house", 3)], add_tea)
    .contains("You save $7.20, and pay $28.80.")
}

fn reprice_and_rebrand(edit entry: StoreEntry) {
  for edit product in entry.catalog {
    if product.sku == "house" { product.price = 9 }
    if product.sku == "decaf" { product.brand = "Lux" }
  }
}

test "a kept basket has the new prices and brands" {
  house = after_reload("WELCOME", [("house", 3)], reprice_and_rebrand)
  expect house.contains("$27.00 counts, so you're $18.00 short")
  expect house.contains("3 x House Blend  $27.00  counts")
  expect house.contains("the code will work:\n  $18.00  2 x House Blend\n")

  decaf = after_reload("COFFEE30", [("decaf", 3)], reprice_and_rebrand)
  expect decaf.starts_with("COFFEE30 doesn't work")
  expect decaf.contains("3 x Decaf  $31.50  excluded: the brand Lux doesn't count")
}

fn drop_mug(edit entry: StoreEntry) { entry.catalog.retain(product => product.sku != "mug") }

test "a product that has left the catalog is an error" {
  items = [("house", 3), ("mug", 1)]
  expect after_reload("EMBERSET", items, drop_mug) fails BasketError.unknown_product("mug")
  expect after_reload("EMBERSET", items, _ => {}).starts_with("EMBERSET works")
}
