// Which sets are suggested, and in what order.

import server/scenarios
import ../main { try_code }
import ../sample { coffee_shop }

test "cheaper sets with more units give way to single items" with scenarios {
  advice = """
    Add any one of these, and the code will work:
       $9.00  1 x Lux Pods
      $10.50  1 x Decaf
      $12.00  1 x House Blend

    """
  expect try_code(coffee_shop, "WELCOME", [("house", 3)]).stdout.ends_with(advice)
}

test "a near miss goes by its extra, but --max-cost goes by its price" with scenarios {
  fields = `"combination": [{"of": {"skus": ["filters"]}}, {"of": {"categories": ["beans"]}}], `
    + `"discount": {"amount": 8.00}`
  two = """
    Add any one of these, and the code will work:
       $3.25  1 x Taster Bag  saves $6.75, so you pay $3.50 less
      $10.50  1 x Decaf       saves $8.00, so you pay $2.50 more

    """
  shop = coffee_shop.with_promotion("BREW", fields)
  expect try_code(shop, "BREW", [("filters", 1)]).stdout.ends_with(two)

  one = """
    Add this, and the code will work:
      $3.25  1 x Taster Bag  saves $6.75, so you pay $3.50 less

    """
  expect try_code(shop, "BREW", [("filters", 1)], "--max-cost 10.00").stdout.ends_with(one)

  three = """
    Add any one of these, and the code will work:
       $3.25  1 x Taster Bag   saves $6.75, so you pay $3.50 less
      $10.50  1 x Decaf        saves $8.00, so you pay $2.50 more
      $12.00  1 x House Blend  saves $8.00, so you pay $4.00 more

    """
  expect try_code(shop, "BREW", [("filters", 1)], "--max-cost 12.00").stdout.ends_with(three)
}

test "a dearer item comes first if I'd pay less for it" with scenarios {
  advice = """
    Add any one of these, and the code will work:
      $3.50  1 x Paper Filters  saves $3.50, so you pay the same
      $5.00  1 x Tin Cup        saves $4.25, so you pay $0.75 more
      $3.25  1 x Taster Bag     saves $1.75, so you pay $1.50 more

    """
  fields =
    `"minimums": [{"amount": 30}], "discount": {"percent": 50, "of": {"categories": ["gear"]}}`
  shop = coffee_shop.with_promotion("GEAR", fields)
  expect try_code(shop, "GEAR", [("house", 2), ("filters", 1)]).stdout.ends_with(advice)
}

test "an empty basket is only offered what the discount makes free" with scenarios {
  shop = coffee_shop.with_promotion("TRY", `"discount": {"amount": 3.25}`)
  expect try_code(shop, "TRY", []).stdout
    .ends_with("will work:\n  $3.25  1 x Taster Bag  saves $3.25, so you pay the same\n")
}
