// These tests run the real main on a simulated machine.
import random
import server/scenarios { CommandResult, run_command, start_command, write_file }
import ./model
import ./sample { Shop, clothes_shop, coffee_shop }
import ./spending { Amount }
import ./store { DiscountEntry, ScopeEntry }

fn basket_json(items: [(Str, Int)], previous_orders: Count = 0) -> Text {
  json.encode(BasketFile {
    date: sample.date(sample.today),
    previous_orders,
    items: sample.items(items),
  })
}

// Runs the command on a machine that has the files "store" and "basket".
fn run_with(arguments: Str, store: [u8], basket: Str, input: Str = "") -> CommandResult {
  var run: CommandResult? = none
  scenarios.run(main, autostart: false, files: [("store", store), ("basket", basket.bytes)], () => {
    run = run_command(arguments, input)
  })

  run else panic("the scene has run")
}

// Tries a code through the command. `options` are more of its arguments.
pub fn try_code(
  shop: Shop,
  code: Str,
  items: [(Str, Int)],
  options: Str = "",
  previous_orders: Count = 0,
) -> CommandResult {
  run_with(
    "store basket '{code}' {options}".trim(),
    shop.json(),
    basket_json(items, previous_orders),
  )
}

fn refusal(message: Str) -> CommandResult {
  CommandResult { exit_code: 2, stderr: "coupon: {message}\n" }
}

// WELCOME needs $45.00, so this basket is $1.00 short.
const near_miss = [("house", 3), ("mug", 1)]

test "a code that works exits with 0, and the basket may be on standard input" with scenarios {
  stdout = """
    WELCOME works with this basket.

    Met: spend $45.00 on anything. $48.00 counts.
      4 x House Blend  $48.00  counts

    """
  expect run_with("store - welcome", coffee_shop.json(), "", input: basket_json([("house", 4)]))
    == CommandResult { stdout }
}

test "a code that's refused or unknown exits with 1" with scenarios {
  near = try_code(coffee_shop, "WELCOME", near_miss)
  expect near.exit_code == 1 and near.stdout.contains("  $3.50  1 x Paper Filters\n")

  returning = try_code(coffee_shop, "WELCOME", near_miss, previous_orders: 1)
  expect returning.exit_code == 1 and returning.stdout.ends_with("you've ordered before.\n")

  stdout = "There's no promotion with the code \"HELLO\". Please check its spelling.\n"
  expect try_code(coffee_shop, "HELLO", near_miss) == CommandResult { exit_code: 1, stdout }
}

test "a brand is excluded however it's punctuated" with scenarios {
  fifty = `"excludes": {"brands": ["Levi's", "Dr Denim"]}, "minimums": [{"amount": 50}]`
  stdout = """
    FIFTY doesn't work with this basket yet.

    Not met: spend $50.00 on anything. $42.00 counts, so you're $8.00 short.
      1 x 501 Jeans   $60.00  excluded: the brand Levi's doesn't count
      1 x Slim Jeans  $55.00  excluded: the brand Dr Denim doesn't count
      7 x Wool Socks  $42.00  counts

    Add any one of these, and the code will work:
      $12.00  2 x Wool Socks
      $20.00  1 x Day Pack

    """
  shop = clothes_shop.with_promotion("FIFTY", fifty)
  expect try_code(shop, "FIFTY", [("501", 1), ("slim", 1), ("socks", 7)])
    == CommandResult { exit_code: 1, stdout }
}

test "a condition's brand is matched however it's punctuated" with scenarios {
  levis = `"combination": [{"of": {"brands": ["LEVIS"]}}]`
  shop = clothes_shop.with_promotion("LEVI", levis)
  expect try_code(shop, "LEVI", [("501", 1)]).exit_code == 0
}

test "a misspelled brand is another brand, which the store needn't sell" with scenarios {
  fifty = `"excludes": {"brands": ["Lewis"]}, "minimums": [{"amount": 50}]`
  shop = clothes_shop.with_promotion("FIFTY", fifty)
  expect try_code(shop, "FIFTY", [("501", 1)]).exit_code == 0
}

fn too_little_stock(code: Str, wanted: [Str]) -> CommandResult {
  reasons = wanted.map(words => "It asks for {words}, but there isn't enough in stock.\n").join("")
  stdout = "{code} can't be used right now, because too little is in stock.\n\n{reasons}"
  CommandResult { exit_code: 1, stdout }
}

const tote_and_socks =
  `"combination": [{"of": {"skus": ["tote"]}}, {"of": {"categories": ["socks"]}}]`

const forty_on_bags = `"minimums": [{"amount": 40, "of": {"categories": ["bags"]}}]`

test "a code that needs a sold-out product says so, unless it's in the basket" with scenarios {
  stdout = """
    TOTE can't be used right now, because too little is in stock.

    It asks for Canvas Tote, but there isn't enough in stock.

    """
  shop = clothes_shop.with_promotion("TOTE", tote_and_socks)
  expect try_code(shop, "TOTE", [("socks", 1)]) == CommandResult { exit_code: 1, stdout }
  expect try_code(shop, "TOTE", [("socks", 1), ("tote", 1)]).exit_code == 0
}

test "a minimum is out of reach if the basket has the last of the stock" with scenarios {
  shop = clothes_shop.with_promotion("BAG40", forty_on_bags)
  expect try_code(shop, "BAG40", [("pack", 1)]) == too_little_stock("BAG40", ["anything in Bags"])
}

test "a basket falls short if the stock is just enough, however much that would cost"
    with scenarios {
  stdout = """
    BAG40 doesn't work with this basket yet.

    Not met: spend $40.00 on anything in Bags. $20.00 counts, so you're $20.00 short.
      1 x Day Pack  $20.00  counts

    Add this, and the code will work:
      $20.00  1 x Day Pack

    """
  shop = clothes_shop.with_promotion("BAG40", forty_on_bags).with_stock("pack", 2)
  expect try_code(shop, "BAG40", [("pack", 1)]) == CommandResult { exit_code: 1, stdout }
  expect try_code(shop, "BAG40", []).stdout
    .ends_with("you're $40.00 short.\n\nNo small addition would make the code work.\n")
}

test "the last unit in stock can't fill two places, and just one is named" with scenarios {
  two_bags = `"combination": [{"of": {"categories": ["bags"]}}, {"of": {"skus": ["pack"]}}]`
  shop = clothes_shop.with_promotion("BAGS", two_bags)
  expect try_code(shop, "BAGS", [("socks", 1)]) == too_little_stock("BAGS", ["Day Pack"])
}

test "an ineligible shopper hears nothing of stock" with scenarios {
  stdout = """
    TOTE can't be used, and changing the basket won't help.

    It's only for a first order, and you've ordered before.

    """
  shop = clothes_shop.with_promotion("TOTE", `"first_order_only": true, ` + tote_and_socks)
  expect try_code(shop, "TOTE", [("socks", 1)], previous_orders: 1)
    == CommandResult { exit_code: 1, stdout }
}

test "cheaper sets with more units give way to single items" with scenarios {
  advice = """
    Add any one of these, and the code will work:
       $9.00  1 x Lux Pods
      $10.50  1 x Decaf
      $12.00  1 x House Blend

    """
  expect try_code(coffee_shop, "WELCOME", [("house", 3)]).stdout.ends_with(advice)
}

test "a discount that can't be what the store meant makes it invalid" with scenarios {
  (discount, problem) = each(
    (`{}`, "either a percent or an amount"),
    (`{"cap": 4.00}`, "either a percent or an amount"),
    (`{"percent": 10, "amount": 5.00}`, "either a percent or an amount"),
    (`{"percent": 0}`, "discount.percent"),
    (`{"percent": 101}`, "discount.percent"),
    (`{"percent": 12.5}`, "discount.percent"),
    (`{"amount": 0}`, "discount.amount"),
    (`{"amount": 5.00, "cap": 4.00}`, "only a percent may have one"),
    (`{"percent": 10, "cap": 0}`, "discount.cap"),
    (`{"percent": 10, "limit": 4.00}`, "isn't allowed here"),
    (`{"percent": 10, "of": {"skus": []}}`, "discount.of.skus"),
    (`{"percent": 10, "of": {"categories": ["tea"]}}`, "the unknown category \"tea\""),
  )
  shop = coffee_shop.with_promotion("BAD", `"discount": ` + discount)
  run = try_code(shop, "BAD", [("house", 1)])
  expect run.exit_code == 2 and run.stdout.is_empty() and run.stderr.contains(problem)
}

const free_mug = `"minimums": [{"amount": 30.00, "of": {"categories": ["coffee"]}}], `
  + `"discount": {"percent": 100, "cap": 6.00, "of": {"categories": ["mugs"]}}`

test "a code is refused if nothing in the basket gets its discount" with scenarios {
  stdout = """
    FREEMUG doesn't work with this basket yet.

    Met: spend $30.00 on anything in Coffee. $36.00 counts.
      3 x House Blend  $36.00  counts

    Not met: the discount is for anything in Mugs, and nothing in your basket gets it.
      3 x House Blend  $36.00  doesn't match

    Add any one of these, and the code will work:
      $5.00  1 x Tin Cup    saves $5.00, so you pay the same
      $8.00  1 x Ember Mug  saves $6.00, so you pay $2.00 more

    """
  shop = coffee_shop.with_promotion("FREEMUG", free_mug)
  expect try_code(shop, "FREEMUG", [("house", 3)]) == CommandResult { exit_code: 1, stdout }
}

test "a discount on what's sold out is a shortage, which is only said once" with scenarios {
  fields = free_mug + each("", `, "combination": [{"of": {"categories": ["mugs"]}}]`)
  shop = coffee_shop.with_promotion("FREEMUG", fields).with_stock("mug", 0).with_stock("cup", 0)
  expect try_code(shop, "FREEMUG", [("house", 3)])
    == too_little_stock("FREEMUG", ["anything in Mugs"])
}

test "the discount's shortage comes last" with scenarios {
  fields = forty_on_bags + `, "discount": {"amount": 5, "of": {"skus": ["tote"]}}`
  shop = clothes_shop.with_promotion("BAG40", fields)
  expect try_code(shop, "BAG40", [("pack", 1)])
    == too_little_stock("BAG40", ["anything in Bags", "Canvas Tote"])
}

fn coffee_30_with_discount(cap: Amount? = none) -> Shop {
  coffee = ScopeEntry { categories: ["coffee"] }
  coffee_shop.with_discount("COFFEE30", DiscountEntry { percent: 20, cap, of: coffee })
}

test "each suggestion says what I'd save, and how much more I'd pay" with scenarios {
  stdout = """
    COFFEE30 doesn't work with this basket yet.

    Not met: spend $30.00 on anything in Coffee. $24.00 counts, so you're $6.00 short.
      2 x House Blend  $24.00  counts
      1 x Lux Pods      $9.00  excluded: the brand Lux doesn't count
      1 x Ember Mug     $8.00  doesn't match

    Add any one of these, and the code will work:
       $6.50  2 x Taster Bag   saves $6.10, so you pay $0.40 more
      $10.50  1 x Decaf        saves $6.90, so you pay $3.60 more
      $12.00  1 x House Blend  saves $7.20, so you pay $4.80 more

    """
  expect try_code(coffee_30_with_discount(), "COFFEE30", [("house", 2), ("lux", 1), ("mug", 1)])
    == CommandResult { exit_code: 1, stdout }
}

test "a code that works ends with what I save, and each line's share" with scenarios {
  (cap, heading, house_share, taster_share): (Amount?, Str, Str, Str) = each(
    (none, "You save $6.10, and pay $41.40.", "$4.80", "$1.30"),
    (5.00, "You save $5.00, and pay $42.50.", "$3.93", "$1.07"),
  )
  paragraph = """

    {heading}
      2 x House Blend  $24.00  {house_share} off
      1 x Lux Pods      $9.00  excluded: the brand Lux doesn't count
      1 x Ember Mug     $8.00  doesn't match
      2 x Taster Bag    $6.50  {taster_share} off

    """
  items = [("house", 2), ("lux", 1), ("mug", 1), ("taster", 2)]
  run = try_code(coffee_30_with_discount(cap), "COFFEE30", items)
  expect run.exit_code == 0 and run.stdout.ends_with("counts\n" + paragraph)
}

test "a percent is taken once of all the lines, and the earlier ones get the leftover"
    with scenarios {
  paragraph = """
    You save $0.98, and pay $8.77.
      1 x Taster Bag  $3.25  $0.33 off
      1 x Taster Bag  $3.25  $0.33 off
      1 x Taster Bag  $3.25  $0.32 off

    """
  items = [("taster", 1), ("taster", 1), ("taster", 1)]
  shop = coffee_shop.with_promotion("TENTH", `"discount": {"percent": 10}`)
  expect try_code(shop, "TENTH", items).stdout.ends_with(paragraph)
}

test "an amount is limited to what isn't excluded" with scenarios {
  paragraph = """
    You save $3.25, and pay $25.00.
      1 x Taster Bag   $3.25  $3.25 off
      1 x Gift Card   $25.00  excluded: nothing in Gift Cards counts

    """
  fields = `"excludes": {"categories": ["gift-cards"]}, "discount": {"amount": 10.00}`
  shop = coffee_shop.with_promotion("TEN", fields)
  expect try_code(shop, "TEN", [("taster", 1), ("card", 1)]).stdout.ends_with(paragraph)
}

test "an ineligible shopper hears nothing of the discount" with scenarios {
  stdout = """
    WELCOME can't be used, and changing the basket won't help.

    It's only for a first order, and you've ordered before.

    """
  shop = coffee_shop.with_discount("WELCOME", DiscountEntry { percent: 10 })
  expect try_code(shop, "WELCOME", [("house", 3)], previous_orders: 1)
    == CommandResult { exit_code: 1, stdout }
}

test "a near miss goes by its extra, but --max-cost goes by its price" with scenarios {
  fields = `"combination": [{"of": {"skus": ["filters"]}}, {"of": {"categories": ["beans"]}}], `
    + `"discount": {"amount": 8.00}`
  two = """
    Add any one of these, and the code will work:
       $3.25  1 x Taster Bag  saves $6.75, so you pay $3.50 less
      $10.50  1 x Decaf       saves $8.00, so you pay $2.50 more

    """
  shop = coffee_shop.with_promotion("BREW", fields)
  expect try_code(shop, "BREW", [("filters", 1)]).stdout.ends_with(two)

  one = """
    Add this, and the code will work:
      $3.25  1 x Taster Bag  saves $6.75, so you pay $3.50 less

    """
  expect try_code(shop, "BREW", [("filters", 1)], "--max-cost 10.00").stdout.ends_with(one)

  three = """
    Add any one of these, and the code will work:
       $3.25  1 x Taster Bag   saves $6.75, so you pay $3.50 less
      $10.50  1 x Decaf        saves $8.00, so you pay $2.50 more
      $12.00  1 x House Blend  saves $8.00, so you pay $4.00 more

    """
  expect try_code(shop, "BREW", [("filters", 1)], "--max-cost 12.00").stdout.ends_with(three)
}

test "a dearer item comes first if I'd pay less for it" with scenarios {
  advice = """
    Add any one of these, and the code will work:
      $3.50  1 x Paper Filters  saves $3.50, so you pay the same
      $5.00  1 x Tin Cup        saves $4.25, so you pay $0.75 more
      $3.25  1 x Taster Bag     saves $1.75, so you pay $1.50 more

    """
  fields =
    `"minimums": [{"amount": 30}], "discount": {"percent": 50, "of": {"categories": ["gear"]}}`
  shop = coffee_shop.with_promotion("GEAR", fields)
  expect try_code(shop, "GEAR", [("house", 2), ("filters", 1)]).stdout.ends_with(advice)
}

test "an empty basket is only offered what the discount makes free" with scenarios {
  shop = coffee_shop.with_promotion("TRY", `"discount": {"amount": 3.25}`)
  expect try_code(shop, "TRY", []).stdout
    .ends_with("will work:\n  $3.25  1 x Taster Bag  saves $3.25, so you pay the same\n")
}

// Returns the row of the top-up that ends a refusal, if there is one. It has to have suggestions.
fn top_up_row(run: CommandResult) -> Text? {
  expect run.exit_code == 1 and run.stdout.contains(", and the code will work:\n")
  (_, rest) = run.stdout.cut_text("\n\nOr add more of what's in your basket:\n  ")
  (try rest).strip_suffix("\n") else panic("the text ends with a newline")
}

test "the suggestions are followed by more of what's in my basket" with scenarios {
  advice = """
    Add any one of these, and the code will work:
       $9.00  1 x Lux Pods
      $10.50  1 x Decaf
      $12.00  1 x House Blend

    Or add more of what's in your basket:
      $10.00  2 x Tin Cup

    """
  run = try_code(coffee_shop, "WELCOME", [("house", 2), ("cup", 1), ("filters", 2)])
  expect run.exit_code == 1 and run.stdout.ends_with(advice)
}

test "a top-up isn't repeated, and doesn't count toward --max-suggestions" with scenarios {
  items = [("house", 2), ("lux", 1), ("mug", 1)]
  three = """
    Add any one of these, and the code will work:
       $6.50  2 x Taster Bag
      $10.50  1 x Decaf
      $12.00  1 x House Blend

    """
  expect try_code(coffee_shop, "COFFEE30", items).stdout.ends_with(three)

  two = """
    Add any one of these, and the code will work:
       $6.50  2 x Taster Bag
      $10.50  1 x Decaf

    Or add more of what's in your basket:
      $12.00  1 x House Blend

    """
  expect try_code(coffee_shop, "COFFEE30", items, "--max-suggestions 2").stdout.ends_with(two)
}

test "a top-up is within the limits, and the next best doesn't replace it" with scenarios {
  items = [("house", 2), ("mug", 1), ("filters", 1)]
  expect top_up_row(try_code(coffee_shop, "WELCOME", items)) == "$10.50  3 x Paper Filters"
  expect top_up_row(try_code(coffee_shop, "WELCOME", items, "--max-units 2")) is none
  expect top_up_row(try_code(coffee_shop, "WELCOME", items, "--max-cost 10.00")) is none
}

test "the top-up is the one with the lowest extra, and says what it saves" with scenarios {
  fields =
    `"minimums": [{"amount": 41}], "discount": {"percent": 50, "of": {"categories": ["gear"]}}`
  shop = coffee_shop.with_promotion("GEAR", fields)
  expect top_up_row(try_code(shop, "GEAR", [("house", 2), ("mug", 1)]))
    == "$16.00  2 x Ember Mug  saves $12.00, so you pay $4.00 more"
}

test "a top-up covers every minimum that I'm short of" with scenarios {
  advice = """
    Add this, and the code will work:
      $13.00  1 x Ember Mug + 1 x Tin Cup

    Or add more of what's in your basket:
      $16.00  2 x Ember Mug

    """
  fields = `"minimums": [{"amount": 45}, {"amount": 15, "of": {"categories": ["gear"]}}]`
  shop = coffee_shop.with_promotion("BOTH", fields)
  expect try_code(shop, "BOTH", [("house", 2), ("mug", 1)], "--max-suggestions 1").stdout
    .ends_with(advice)
}

test "a tie between top-ups goes to the earlier line" with scenarios {
  (first, second, row) =
    each(("decaf", "house", "$12.00  1 x Decaf"), ("house", "decaf", "$12.00  1 x House Blend"))
  items = [(first, 1), (second, 1)]
  run = try_code(coffee_shop.with_price("decaf", 12), "COFFEE30", items, "--max-suggestions 1")
  expect top_up_row(run) == row
}

test "a code with no minimum has no top-up" with scenarios {
  run = try_code(coffee_shop, "EMBERSET", [("house", 2), ("mug", 1)], "--max-suggestions 1")
  expect run.stdout.ends_with("\nAdd this, and the code will work:\n  $5.00  1 x Tin Cup\n")
}

test "a product is passed over if the basket's lines leave too little in stock" with scenarios {
  (stock, row) = each((4, "$10.00  2 x Tin Cup"), (3, "$12.00  1 x House Blend"))
  items = [("cup", 1), ("house", 2), ("cup", 1)]
  shop = coffee_shop.with_promotion("CUPS", `"minimums": [{"amount": 43}]`).with_stock("cup", stock)
  expect top_up_row(try_code(shop, "CUPS", items, "--max-suggestions 1")) == row
}

test "a product is passed over if it would cover the minimum, and the code still wouldn't work"
    with scenarios {
  (condition, row) = each(
    (
      `"combination": [{"quantity": 3, "of": {"skus": ["house", "taster"]}}]`,
      "$12.00  1 x House Blend",
    ),
    (`"combination": [{"quantity": 4, "of": {"skus": ["house", "taster"]}}]`, ""),
    (`"discount": {"percent": 10, "of": {"skus": ["filters"]}}`, ""),
  )
  fields = `"minimums": [{"amount": 30}], ` + condition
  shop = coffee_shop.with_promotion("SET", fields)
  run = try_code(shop, "SET", [("cup", 1), ("house", 2)], "--max-suggestions 1")
  expect (top_up_row(run) else "") == row
}

test "each option reaches the search" with scenarios {
  just_taster = "Add this, and the code will work:\n  $3.25  1 x Taster Bag\n"
  top_up = "\nOr add more of what's in your basket:\n  $8.00  1 x Ember Mug\n"
  expect try_code(coffee_shop, "WELCOME", near_miss, "--max-suggestions 1").stdout
    .ends_with(just_taster + top_up)
  expect try_code(coffee_shop, "WELCOME", near_miss, "--max-cost 3.49").stdout
    .ends_with(just_taster)
  expect try_code(coffee_shop, "WELCOME", near_miss, "--max-steps 0").stdout
    .contains("stopped early")
  expect try_code(coffee_shop, "WELCOME", near_miss, "--max-units 0").exit_code == 2

  far = [("filters", 10), ("taster", 1)]
  expect try_code(coffee_shop, "WELCOME", far).stdout.contains("1 x Taster Bag + 1 x Paper Filters")
  expect not try_code(coffee_shop, "WELCOME", far, "--max-units 1").stdout.contains(" + ")
}

test "the command prints what the library does for a generated store" (seed: u64) with scenarios {
  var rng = random.new(seed)
  world = model.random_world(edit rng)
  stdout = report.describe(world.run())

  limits = world.limits
  var options = "--max-units {limits.max_units} --max-suggestions {limits.max_suggestions}"
  if limits.max_cost is some(cost) { options += " --max-cost {cost}" }

  file = BasketFile {
    date: world.date,
    previous_orders: world.previous_orders,
    items: world.items(),
  }

  arguments = "store basket {world.typed_code.trim()} {options}"
  expect run_with(arguments, json.encode(world.store_entry()), json.encode(file))
    == CommandResult { exit_code: if world.qualifies_with([]) { 0 } else { 1 }, stdout }
}

test "bad input exits with 2, and says where it is" with scenarios {
  store = coffee_shop.json()
  expect run_with("x basket WELCOME", store, basket_json(near_miss))
    == refusal("in the store: \"x\": no such file or folder")
  expect try_code(coffee_shop.with_promotion("WELCOME"), "WELCOME", near_miss)
    == refusal("in the store: the promotion \"WELCOME\" is listed twice")
  expect try_code(coffee_shop, "WELCOME", [("tea", 1)])
    == refusal("in the basket: the product \"tea\" isn't in the catalog")

  no_units =
    `{"date": "2027-01-07", "previous_orders": 0, "items": [{"sku": "house", "quantity": 0}]}`
  expect run_with("store basket WELCOME", store, no_units)
    == refusal("in the basket: \"items[0].quantity\": must be at least 1")
  expect run_with("store basket WELCOME", store, `{"date": "2027-01-07", "items": []}`)
    == refusal("in the basket: \"previous_orders\": is needed")
}

// Changes one byte of a valid store, or truncates it there.
test "a damaged store is answered or refused, and never panics" (position: u16, new_byte: u8?)
    with scenarios {
  var source = copy sample.example_json
  index = Int(position) % source.size
  if new_byte is some(byte) { source[index] = byte } else { source.truncate(index) }
  run = run_with("store basket WELCOME", source, basket_json(near_miss))
  expect if run.stdout.is_empty() { run.exit_code == 2 } else { run.exit_code <= 1 }
}

test "a reader that goes away ends the tool with 141" with scenarios {
  scenarios.run(main, autostart: false, () => {
    write_file("store", coffee_shop.json())
    write_file("basket", basket_json(near_miss))
    process = start_command("store basket WELCOME")
    process.close_output()
    expect process.wait_for_exit(1m) == 141
  })
}

test "a null list in any `of` makes the store invalid, whichever code is typed" with scenarios {
  list = each("skus", "categories", "brands")
  of = "\"of\": \{\"{list}\": null}"
  (fields, path) = each(
    (`"discount": {"percent": 50, ` + of + `}`, "discount"),
    (`"minimums": [{"amount": 5, ` + of + `}]`, "minimums[0]"),
    (`"combination": [{` + of + `}]`, "combination[0]"),
  )
  for code in ["HALF", "COFFEE30", "HELLO"] {
    run = try_code(coffee_shop.with_promotion("HALF", fields), code, [("card", 2)])
    expect run.exit_code == 2 and run.stdout.is_empty()
    expect run.stderr.contains("\"promotions[4].{path}.of.{list}\"")
  }
}

test "a list that's left out allows anything, and a null cap is no cap" with scenarios {
  shop = coffee_shop.with_promotion("HALF", `"discount": {"percent": 50, "of": {}, "cap": null}`)
  run = try_code(shop, "HALF", [("card", 2)])
  expect run.exit_code == 0 and run.stdout.contains("You save $25.00, and pay $25.00.")
}

test "asking for help is bad input if there's any other argument" with scenarios {
  (code, options) = each(("-h", ""), ("--help", ""), ("COFFEE30", "-h"))
  run = try_code(coffee_shop, code, [("house", 3)], options)
  expect run.exit_code == 2 and run.stdout.is_empty() and not run.stderr.is_empty()
}

test "help alone prints the usage, and after -- it's an ordinary code" with scenarios {
  word = each("-h", "--help")
  alone = run_with(word, "", "")
  expect alone.exit_code == 0 and alone.stdout.starts_with("usage: coupon ")

  stdout = "There's no promotion with the code \"{word}\". Please check its spelling.\n"
  expect run_with("-- store basket {word}", coffee_shop.json(), basket_json([("house", 3)]))
    == CommandResult { exit_code: 1, stdout }
}

// Only the first of these is a code that works with 3 x House Blend.
const odd_arguments: List<Text> = [
  "COFFEE30", "WELCOME", "HELLO", "help", "''", "-", "--", "-h", "-hh", "--help", "--help=1", "-?",
  "-V", "--version", "--completions", "bash", "--max-units", "--max-units=2", "2",
]

test "with a store and a basket, the exit code is 0 just when the code works" (seed: u64)
    with scenarios {
  var rng = random.new(seed), words: List<Text> = ["store", "basket"]
  if rng.below(2) == 0 { words.push("COFFEE30") }
  for _ in 0..rng.below(4) {
    words.insert(rng.below(words.size + 1), odd_arguments[rng.below(odd_arguments.size)])
  }

  run = run_with(words.join(" "), coffee_shop.json(), basket_json([("house", 3)]))
  expect (run.exit_code == 0) == run.stdout.starts_with("COFFEE30 works with this basket.")
  expect run.exit_code != 0 or words.has("COFFEE30")
}

test "a code that's pasted with invisible characters gets the same answer" with scenarios {
  pasted = each(
    "COFFEE30\u{200b}",
    "COFFEE30 \u{200b}",
    "\u{feff}coffee30",
    "COF\u{ad}FEE30",
    "\u{200e}COFFEE30\u{200e}",
  )
  plain = try_code(coffee_shop, "COFFEE30", [("house", 3)])
  expect plain.exit_code == 0 and try_code(coffee_shop, pasted, [("house", 3)]) == plain
}

test "a space or punctuation inside a code still counts" with scenarios {
  typed = each("COFFEE 30", "COFFEE-30")
  run = try_code(coffee_shop, typed, [("house", 3)])
  expect run.exit_code == 1 and run.stdout.starts_with("There's no promotion with the code")
}

test "invisible characters in a listed code are ignored too" with scenarios {
  expect try_code(coffee_shop.with_promotion("TEA\u{200b}"), "tea", [("house", 1)]).exit_code == 0

  twice = try_code(coffee_shop.with_promotion("WELCOME\u{200b}"), "tea", [("house", 1)])
  expect twice.exit_code == 2 and twice.stderr.ends_with("is listed twice\n")
}
