// When a shopper is offered more of what's in their basket.

import server/scenarios { CommandResult }
import ../main { try_code }
import ../sample { coffee_shop }

// Returns the row of the top-up that ends a refusal, if there is one. It has to have suggestions.
fn top_up_row(run: CommandResult) -> Text? {
  expect run.exit_code == 1 and run.stdout.contains(", and the code will work:\n")
  (_, rest) = run.stdout.cut_text("\n\nOr add more of what's in your basket:\n  ")
  (try rest).strip_suffix("\n") else panic("the text ends with a newline")
}

test "the suggestions are followed by more of what's in my basket" with scenarios {
  advice = """
    Add any one of these, and the code will work:
       $9.00  1 x Lux Pods
      $10.50  1 x Decaf
      $12.00  1 x House Blend

    Or add more of what's in your basket:
      $10.00  2 x Tin Cup

    """
  run = try_code(coffee_shop, "WELCOME", [("house", 2), ("cup", 1), ("filters", 2)])
  expect run.exit_code == 1 and run.stdout.ends_with(advice)
}

test "a top-up isn't repeated, and doesn't count toward --max-suggestions" with scenarios {
  items = [("house", 2), ("lux", 1), ("mug", 1)]
  three = """
    Add any one of these, and the code will work:
       $6.50  2 x Taster Bag
      $10.50  1 x Decaf
      $12.00  1 x House Blend

    """
  expect try_code(coffee_shop, "COFFEE30", items).stdout.ends_with(three)

  two = """
    Add any one of these, and the code will work:
       $6.50  2 x Taster Bag
      $10.50  1 x Decaf

    Or add more of what's in your basket:
      $12.00  1 x House Blend

    """
  expect try_code(coffee_shop, "COFFEE30", items, "--max-suggestions 2").stdout.ends_with(two)
}

test "a top-up is within the limits, and the next best doesn't replace it" with scenarios {
  items = [("house", 2), ("mug", 1), ("filters", 1)]
  expect top_up_row(try_code(coffee_shop, "WELCOME", items)) == "$10.50  3 x Paper Filters"
  expect top_up_row(try_code(coffee_shop, "WELCOME", items, "--max-units 2")) is none
  expect top_up_row(try_code(coffee_shop, "WELCOME", items, "--max-cost 10.00")) is none
}

test "the top-up is the one with the lowest extra, and says what it saves" with scenarios {
  fields =
    `"minimums": [{"amount": 41}], "discount": {"percent": 50, "of": {"categories": ["gear"]}}`
  shop = coffee_shop.with_promotion("GEAR", fields)
  expect top_up_row(try_code(shop, "GEAR", [("house", 2), ("mug", 1)]))
    == "$16.00  2 x Ember Mug  saves $12.00, so you pay $4.00 more"
}

test "a top-up covers every minimum that I'm short of" with scenarios {
  advice = """
    Add this, and the code will work:
      $13.00  1 x Ember Mug + 1 x Tin Cup

    Or add more of what's in your basket:
      $16.00  2 x Ember Mug

    """
  fields = `"minimums": [{"amount": 45}, {"amount": 15, "of": {"categories": ["gear"]}}]`
  shop = coffee_shop.with_promotion("BOTH", fields)
  expect try_code(shop, "BOTH", [("house", 2), ("mug", 1)], "--max-suggestions 1").stdout
    .ends_with(advice)
}

test "a tie between top-ups goes to the earlier line" with scenarios {
  (first, second, row) =
    each(("decaf", "house", "$12.00  1 x Decaf"), ("house", "decaf", "$12.00  1 x House Blend"))
  items = [(first, 1), (second, 1)]
  run = try_code(coffee_shop.with_price("decaf", 12), "COFFEE30", items, "--max-suggestions 1")
  expect top_up_row(run) == row
}

test "a code with no minimum has no top-up" with scenarios {
  run = try_code(coffee_shop, "EMBERSET", [("house", 2), ("mug", 1)], "--max-suggestions 1")
  expect run.stdout.ends_with("\nAdd this, and the code will work:\n  $5.00  1 x Tin Cup\n")
}

test "a product is passed over if the basket's lines leave too little in stock" with scenarios {
  (stock, row) = each((4, "$10.00  2 x Tin Cup"), (3, "$12.00  1 x House Blend"))
  items = [("cup", 1), ("house", 2), ("cup", 1)]
  shop = coffee_shop.with_promotion("CUPS", `"minimums": [{"amount": 43}]`).with_stock("cup", stock)
  expect top_up_row(try_code(shop, "CUPS", items, "--max-suggestions 1")) == row
}

test "a product is passed over if it would cover the minimum, and the code still wouldn't work"
    with scenarios {
  (condition, row) = each(
    (
      `"combination": [{"quantity": 3, "of": {"skus": ["house", "taster"]}}]`,
      "$12.00  1 x House Blend",
    ),
    (`"combination": [{"quantity": 4, "of": {"skus": ["house", "taster"]}}]`, ""),
    (`"discount": {"percent": 10, "of": {"skus": ["filters"]}}`, ""),
  )
  fields = `"minimums": [{"amount": 30}], ` + condition
  shop = coffee_shop.with_promotion("SET", fields)
  run = try_code(shop, "SET", [("cup", 1), ("house", 2)], "--max-suggestions 1")
  expect (top_up_row(run) else "") == row
}

test "a top-up doesn't grow to finish a combination" with scenarios {
  (mugs, suggestion, row) =
    each((3, "$10.00  2 x Tin Cup", ""), (2, "$5.00  1 x Tin Cup", "$8.00  1 x Ember Mug"))
  fields = `"minimums": [{"amount": 34.00}], `
    + `"combination": [{"of": {"categories": ["mugs"]}, "quantity": `
    + "{mugs}}]"
  shop = coffee_shop.with_promotion("MUGS", fields)
  run = try_code(shop, "MUGS", [("house", 2), ("mug", 1)], "--max-suggestions 1")
  expect run.stdout.contains("\nAdd this, and the code will work:\n  {suggestion}\n")
  expect (top_up_row(run) else "") == row
}
