// What a shopper hears when little is in stock.

import server/scenarios { CommandResult }
import ../main { try_code }
import ../sample { clothes_shop, coffee_shop }

fn too_little_stock(code: Str, wanted: [Str]) -> CommandResult {
  reasons = wanted.map(words => "It asks for {words}, but there isn't enough in stock.\n").join("")
  stdout = "{code} can't be used right now, because too little is in stock.\n\n{reasons}"
  CommandResult { exit_code: 1, stdout }
}

const tote_and_socks =
  `"combination": [{"of": {"skus": ["tote"]}}, {"of": {"categories": ["socks"]}}]`

const forty_on_bags = `"minimums": [{"amount": 40, "of": {"categories": ["bags"]}}]`

test "a code that needs a sold-out product says so, unless it's in the basket" with scenarios {
  stdout = """
    TOTE can't be used right now, because too little is in stock.

    It asks for Canvas Tote, but there isn't enough in stock.

    """
  shop = clothes_shop.with_promotion("TOTE", tote_and_socks)
  expect try_code(shop, "TOTE", [("socks", 1)]) == CommandResult { exit_code: 1, stdout }
  expect try_code(shop, "TOTE", [("socks", 1), ("tote", 1)]).exit_code == 0
}

test "a minimum is out of reach if the basket has the last of the stock" with scenarios {
  shop = clothes_shop.with_promotion("BAG40", forty_on_bags)
  expect try_code(shop, "BAG40", [("pack", 1)]) == too_little_stock("BAG40", ["anything in Bags"])
}

test "a basket falls short if the stock is just enough, however much that would cost"
    with scenarios {
  stdout = """
    BAG40 doesn't work with this basket yet.

    Not met: spend $40.00 on anything in Bags. $20.00 counts, so you're $20.00 short.
      1 x Day Pack  $20.00  counts

    Add this, and the code will work:
      $20.00  1 x Day Pack

    """
  shop = clothes_shop.with_promotion("BAG40", forty_on_bags).with_stock("pack", 2)
  expect try_code(shop, "BAG40", [("pack", 1)]) == CommandResult { exit_code: 1, stdout }
  expect try_code(shop, "BAG40", []).stdout
    .ends_with("you're $40.00 short.\n\nNo small addition would make the code work.\n")
}

test "the last unit in stock can't fill two places, and just one is named" with scenarios {
  two_bags = `"combination": [{"of": {"categories": ["bags"]}}, {"of": {"skus": ["pack"]}}]`
  shop = clothes_shop.with_promotion("BAGS", two_bags)
  expect try_code(shop, "BAGS", [("socks", 1)]) == too_little_stock("BAGS", ["Day Pack"])
}

test "an ineligible shopper hears nothing of stock" with scenarios {
  stdout = """
    TOTE can't be used, and changing the basket won't help.

    It's only for a first order, and you've ordered before.

    """
  shop = clothes_shop.with_promotion("TOTE", `"first_order_only": true, ` + tote_and_socks)
  expect try_code(shop, "TOTE", [("socks", 1)], previous_orders: 1)
    == CommandResult { exit_code: 1, stdout }
}

test "a discount on what's sold out is a shortage, which is only said once" with scenarios {
  fields =
    `"minimums": [{"amount": 30}], "discount": {"percent": 100, "of": {"categories": ["mugs"]}}`
      + each("", `, "combination": [{"of": {"categories": ["mugs"]}}]`)
  shop = coffee_shop.with_promotion("FREEMUG", fields).with_stock("mug", 0).with_stock("cup", 0)
  expect try_code(shop, "FREEMUG", [("house", 3)])
    == too_little_stock("FREEMUG", ["anything in Mugs"])
}

test "the discount's shortage comes last" with scenarios {
  fields = forty_on_bags + `, "discount": {"amount": 5, "of": {"skus": ["tote"]}}`
  shop = clothes_shop.with_promotion("BAG40", fields)
  expect try_code(shop, "BAG40", [("pack", 1)])
    == too_little_stock("BAG40", ["anything in Bags", "Canvas Tote"])
}

test "units beyond the stock count, but no more of them are suggested" with scenarios {
  ten = try_code(coffee_shop, "COFFEE30", [("taster", 10)])
  expect ten.exit_code == 0 and ten.stdout.contains("$32.50 counts")

  advice = """
    Add any one of these, and the code will work:
      $10.50  1 x Decaf
      $12.00  1 x House Blend

    """
  nine = try_code(coffee_shop, "COFFEE30", [("taster", 9)])
  expect nine.exit_code == 1
    and nine.stdout.contains("$0.75 short")
    and nine.stdout.ends_with(advice)
}
