// What a discount saves, and how that's shown.

import server/scenarios { CommandResult }
import ../catalog { ProductEntry }
import ../main { try_code }
import ../sample { Shop, coffee_shop }
import ../spending { Amount }
import ../store { DiscountEntry, ScopeEntry }

test "a code is refused if nothing in the basket gets its discount" with scenarios {
  stdout = """
    FREEMUG doesn't work with this basket yet.

    Met: spend $30.00 on anything in Coffee. $36.00 counts.
      3 x House Blend  $36.00  counts

    Not met: the discount is for anything in Mugs, and nothing in your basket gets it.
      3 x House Blend  $36.00  doesn't match

    Add any one of these, and the code will work:
      $5.00  1 x Tin Cup    saves $5.00, so you pay the same
      $8.00  1 x Ember Mug  saves $6.00, so you pay $2.00 more

    """
  fields = `"minimums": [{"amount": 30.00, "of": {"categories": ["coffee"]}}], `
    + `"discount": {"percent": 100, "cap": 6.00, "of": {"categories": ["mugs"]}}`
  shop = coffee_shop.with_promotion("FREEMUG", fields)
  expect try_code(shop, "FREEMUG", [("house", 3)]) == CommandResult { exit_code: 1, stdout }
}

fn coffee_30_with_discount(cap: Amount? = none) -> Shop {
  coffee = ScopeEntry { categories: ["coffee"] }
  coffee_shop.with_discount("COFFEE30", DiscountEntry { percent: 20, cap, of: coffee })
}

test "each suggestion says what I'd save, and how much more I'd pay" with scenarios {
  stdout = """
    COFFEE30 doesn't work with this basket yet.

    Not met: spend $30.00 on anything in Coffee. $24.00 counts, so you're $6.00 short.
      2 x House Blend  $24.00  counts
      1 x Lux Pods      $9.00  excluded: the brand Lux doesn't count
      1 x Ember Mug     $8.00  doesn't match

    Add any one of these, and the code will work:
       $6.50  2 x Taster Bag   saves $6.10, so you pay $0.40 more
      $10.50  1 x Decaf        saves $6.90, so you pay $3.60 more
      $12.00  1 x House Blend  saves $7.20, so you pay $4.80 more

    """
  expect try_code(coffee_30_with_discount(), "COFFEE30", [("house", 2), ("lux", 1), ("mug", 1)])
    == CommandResult { exit_code: 1, stdout }
}

test "a code that works ends with what I save, and each line's share" with scenarios {
  (cap, heading, house_share, taster_share): (Amount?, Str, Str, Str) = each(
    (none, "You save $6.10, and pay $41.40.", "$4.80", "$1.30"),
    (5.00, "You save $5.00, and pay $42.50.", "$3.93", "$1.07"),
  )
  paragraph = """

    {heading}
      2 x House Blend  $24.00  {house_share} off
      1 x Lux Pods      $9.00  excluded: the brand Lux doesn't count
      1 x Ember Mug     $8.00  doesn't match
      2 x Taster Bag    $6.50  {taster_share} off

    """
  items = [("house", 2), ("lux", 1), ("mug", 1), ("taster", 2)]
  run = try_code(coffee_30_with_discount(cap), "COFFEE30", items)
  expect run.exit_code == 0 and run.stdout.ends_with("counts\n" + paragraph)
}

test "a percent is taken once of all the lines, and the earlier ones get the leftover"
    with scenarios {
  paragraph = """
    You save $0.98, and pay $8.77.
      1 x Taster Bag  $3.25  $0.33 off
      1 x Taster Bag  $3.25  $0.33 off
      1 x Taster Bag  $3.25  $0.32 off

    """
  items = [("taster", 1), ("taster", 1), ("taster", 1)]
  shop = coffee_shop.with_promotion("TENTH", `"discount": {"percent": 10}`)
  expect try_code(shop, "TENTH", items).stdout.ends_with(paragraph)
}

test "a free line that the discount is for shows a share of nothing" with scenarios {
  paragraph = """
    You save $7.20, and pay $28.80.
      3 x House Blend  $36.00  $7.20 off
      1 x Sample Tin    $0.00  $0.00 off

    """
  tin = ProductEntry { sku: "tin", name: "Sample Tin", category: "beans", price: 0 }
  run = try_code(coffee_shop.with_product(tin), "BEANS20", [("house", 3), ("tin", 1)])
  expect run.exit_code == 0 and run.stdout.ends_with(paragraph)
}

test "an amount is limited to what isn't excluded" with scenarios {
  paragraph = """
    You save $3.25, and pay $25.00.
      1 x Taster Bag   $3.25  $3.25 off
      1 x Gift Card   $25.00  excluded: nothing in Gift Cards counts

    """
  fields = `"excludes": {"categories": ["gift-cards"]}, "discount": {"amount": 10.00}`
  shop = coffee_shop.with_promotion("TEN", fields)
  expect try_code(shop, "TEN", [("taster", 1), ("card", 1)]).stdout.ends_with(paragraph)
}

test "an ineligible shopper hears nothing of the discount" with scenarios {
  stdout = """
    WELCOME can't be used, and changing the basket won't help.

    It's only for a first order, and you've ordered before.

    """
  shop = coffee_shop.with_discount("WELCOME", DiscountEntry { percent: 10 })
  expect try_code(shop, "WELCOME", [("house", 3)], previous_orders: 1)
    == CommandResult { exit_code: 1, stdout }
}
