import ./catalog { ProductEntry }
import ./sample { Shop, coffee_shop }
import ./search { Limits }
import ./store { Store }

// The shopper has ordered before.
fn outcome_for(shop: Store, code: Str, items: [(Str, Int)], limits: Limits = Limits {}) -> Outcome {
  shopper = sample.shopper(previous_orders: 1)
  coupon.try_code(shop, code, shopper, sample.items(items), limits)
    else panic("the test lists its code")
}

// `conditions` are a promotion's fields in JSON.
fn report(
  conditions: Str,
  items: [(Str, Int)],
  limits: Limits = Limits {},
  shop: Shop = coffee_shop,
) -> Text {
  describe(outcome_for(shop.with_promotion("BREW", conditions).load(), "BREW", items, limits))
}

test "a minimum marks each line, and a near miss is told what to add" {
  conditions = `
    "excludes": {"brands": ["Lux"], "categories": ["gift-cards"], "skus": ["cup"]},
    "minimums": [{"amount": 30, "of": {"categories": ["coffee"]}}]
    `
  expect report(conditions, [("house", 2), ("lux", 1), ("card", 40), ("cup", 1), ("mug", 1)]) == """
    BREW doesn't work with this basket yet.

    Not met: spend $30.00 on anything in Coffee. $24.00 counts, so you're $6.00 short.
      2 x House Blend     $24.00  counts
      1 x Lux Pods         $9.00  excluded: the brand Lux doesn't count
      40 x Gift Card   $1,000.00  excluded: nothing in Gift Cards counts
      1 x Tin Cup          $5.00  excluded: this product doesn't count
      1 x Ember Mug        $8.00  doesn't match

    Add any one of these, and the code will work:
       $6.50  2 x Taster Bag
      $10.50  1 x Decaf
      $12.00  1 x House Blend

    """
}

test "a combination says where each unit went" {
  conditions = `"combination": [{"of": {"brands": ["Ember"]}}, {"of": {"categories": ["mugs"]}}]`
  expect report(conditions, [("mug", 1)]) == """
    BREW doesn't work with this basket yet.

    Met: buy 1 of anything from Ember.
      1 x Ember Mug  $8.00  counts

    Not met: buy 1 of anything in Mugs. You need 1 more.
      1 x Ember Mug  $8.00  already used for another part of the combination

    Add any one of these, and the code will work:
      $5.00  1 x Tin Cup
      $8.00  1 x Ember Mug

    """
  expect report(conditions, [("mug", 4)]).starts_with("BREW works with this basket.\n")
  expect report(conditions, [("mug", 4)])
    .ends_with("1 counts, 1 already used for another part of the combination, 2 not needed\n")
}

test "a shopper who is ineligible hears why, and nothing about buying more" {
  conditions = `"first_order_only": true, "ends": "2027-01-06", "minimums": [{"amount": 25}]`
  expect report(conditions, [("house", 2)]) == """
    BREW can't be used, and changing the basket won't help.

    It's only for a first order, and you've ordered before.
    It ended on 2027-01-06.

    """
  expect report(`"starts": "2027-01-08"`, []).ends_with("It doesn't start until 2027-01-08.\n")
}

test "a code that no basket could meet says so, and nothing about buying more" {
  // The store doesn't sell Gone, all of its pods are from Lux, and the leaflet is free.
  (condition, words) = each(
    (`{"amount": 5, "of": {"skus": ["leaflet"]}}]`, "Leaflet"),
    (`{"amount": 5, "of": {"categories": ["pods"]}}]`, "anything in Pods"),
    (`{"amount": 5}], "combination": [{"of": {"brands": ["Gone"]}}]`, "anything from Gone"),
  )
  conditions = `"excludes": {"brands": ["Lux"]}, "minimums": [{"amount": 25}, ` + condition
  expect report(conditions, [("house", 2)], shop: coffee_shop.with_free_leaflet()) == """
    BREW can't be used, and changing the basket won't help.

    It asks for {words}, but nothing that the store sells counts toward that.

    """
}

test "a discount that's only for a free product can't be had, which is only said once" {
  conditions = `"discount": {"percent": 10, "of": {"skus": ["leaflet"]}}`
    + each("", `, "minimums": [{"amount": 5, "of": {"skus": ["leaflet"]}}]`)
  shop = coffee_shop.with_free_leaflet()
  expect report(conditions, [("house", 2), ("leaflet", 1)], shop: shop) == """
    BREW can't be used, and changing the basket won't help.

    It asks for Leaflet, but nothing that the store sells counts toward that.

    """
}

const mug_and_discount = `"combination": [{"of": {"categories": ["mugs"]}}], `
  + `"discount": {"percent": 10, "of": {"categories": ["mugs"]}}`

test "a shortage that the discount repeats is said once, though a caller reads both" {
  shop =
    coffee_shop.with_promotion("MUG", mug_and_discount).with_stock("mug", 0).with_stock("cup", 0)
  outcome = outcome_for(shop.load(), "MUG", [("house", 3)])
  expect describe(outcome).count("It asks for anything in Mugs") == 1
  expect outcome.explanation.shortages == [:place(0), :discount]
}

test "a dead end that the discount repeats is said once, and a caller reads it once" {
  fields = `"excludes": {"categories": ["mugs"]}, ` + mug_and_discount
  outcome = outcome_for(coffee_shop.with_promotion("MUG", fields).load(), "MUG", [("house", 3)])
  expect describe(outcome).count("It asks for anything in Mugs") == 1
  expect outcome.explanation.dead_ends.map(scope => scope.description) == ["anything in Mugs"]
}

// NOTES.md asks whether these two should agree.
test "a repeat goes by the printed words for a shortage, and by the listed ones for a dead end" {
  fields = `"combination": [{"of": {"brands": ["Lux\u0001"]}}], `
    + `"discount": {"percent": 10, "of": {"brands": ["Lux\u0002"]}}`
  line = "It asks for anything from Lux\u{fffd}"
  expect report(fields, [], shop: coffee_shop.with_stock("lux", 0)).count(line) == 1
  expect report(`"excludes": {"skus": ["lux"]}, ` + fields, []).count(line) == 2
}

test "a code whose percent rounds to nothing still works" {
  shop = coffee_shop.with_price("filters", 0.25)
  text = report(`"discount": {"percent": 1}`, [("filters", 1)], shop: shop)
  expect text.starts_with("BREW works with this basket.\n")
  expect text.ends_with("You save $0.00, and pay $0.25.\n  1 x Paper Filters  $0.25  $0.00 off\n")
}

// Tries one unit of a product, in a shop that only sells a cup and two kinds of mug.
fn report_on_mugs(tin_name: Str, conditions: Str, sku: Str) -> Text {
  var shop = copy coffee_shop
  shop.entry.catalog = [
    ProductEntry { sku: "lux-mug", name: "Mug", category: "mugs", price: 5, brand: "Lux" },
    ProductEntry { sku: "tin-mug", name: tin_name, category: "mugs", price: 5 },
    ProductEntry { sku: "big-cup", name: "Cup", category: "mugs", price: 6 },
  ]
  report(conditions, [(sku, 1)], shop: shop)
}

test "a suggested product is given by its SKU too, if another's name looks the same" {
  name = each("Mug", "Mug ", "Mug\u{200b}", "MUG")
  conditions = `"excludes": {"brands": ["Lux"]}, "minimums": [{"amount": 10}]`
  expect report_on_mugs(name, conditions, "big-cup")
    .ends_with("  $5.00  1 x {name} (SKU tin-mug)\n  $6.00  1 x Cup\n")
}

test "a condition says which of two products with the same name it asks for" {
  expect report_on_mugs("Mug", `"combination": [{"of": {"skus": ["tin-mug"]}}]`, "lux-mug") == """
    BREW doesn't work with this basket yet.

    Not met: buy 1 of Mug (SKU tin-mug). You need 1 more.
      1 x Mug (SKU lux-mug)  $5.00  doesn't match

    Add this, and the code will work:
      $5.00  1 x Mug (SKU tin-mug)

    """
}

test "categories with the same name are told apart by the ones above them" {
  source = `
    {
      "categories": [
        {"id": "men", "name": "Men"}, {"id": "men-shoes", "name": "Shoes", "parent": "men"},
        {"id": "women", "name": "Women"}, {"id": "women-shoes", "name": "Shoes", "parent": "women"},
        {"id": "kids", "name": "Kids"}, {"id": "kids-shoes", "name": "Shoes", "parent": "kids"}
      ],
      "catalog": [
        {"sku": "brogues", "name": "Brogues", "category": "men-shoes", "price": 60},
        {"sku": "heels", "name": "Heels", "category": "women-shoes", "price": 60},
        {"sku": "wellies", "name": "Wellies", "category": "kids-shoes", "price": 20}
      ],
      "promotions": [{
        "code": "STEP",
        "excludes": {"categories": ["kids-shoes"]},
        "minimums": [{"amount": 50, "of": {"categories": ["women-shoes"]}}]
      }]
    }
    `
  outcome = outcome_for(Store.from_json(source), "STEP", [("brogues", 1), ("wellies", 1)])
  expect describe(outcome) == """
    STEP doesn't work with this basket yet.

    Not met: spend $50.00 on anything in Women > Shoes. $0.00 counts, so you're $50.00 short.
      1 x Brogues  $60.00  doesn't match
      1 x Wellies  $20.00  excluded: nothing in Kids > Shoes counts

    Add this, and the code will work:
      $60.00  1 x Heels

    """
}

test "finding nothing is told apart from stopping early" {
  spend = `"minimums": [{"amount": 31}]`
  expect report(spend, []).ends_with("short.\n\nNo small addition would make the code work.\n")
  expect report(spend, [("house", 2)], Limits { max_steps: 0 })
    .ends_with("before it had found one.\n")
  expect report(spend, [("house", 2)], Limits { max_steps: 7 }).ends_with(
    "may be cheaper ways.\n\nOr add more of what's in your basket:\n  $12.00  1 x House Blend\n"
  )
}

expect describe_unknown_code("A\nB").lines().size == 1
