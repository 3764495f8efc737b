// These tests run the real main on a simulated machine.
import random
import server/scenarios { CommandResult, run_command, start_command, write_file }
import ./model
import ./sample

const welcome = `{"code": "WELCOME", "first_order_only": true, "minimums": [{"amount": 25}]}`

fn basket_json(previous_orders: Int, sku: Str, quantity: Int) -> Text {
  item = "\{\"sku\": \"{sku}\", \"quantity\": {quantity}}"
  "\{\"date\": \"2027-01-06\", \"previous_orders\": {previous_orders}, \"items\": [{item}]}"
}

fn with_tool(scene: fn()) {
  scenarios.run(main, autostart: false, () => {
    write_file("store", sample.store_json(welcome))
    write_file("near", basket_json(0, "house", 2))
    scene()
  })
}

fn refusal(message: Str) -> CommandResult {
  CommandResult { exit_code: 2, stderr: "coupon: {message}\n" }
}

test "a code that works exits with 0" with scenarios {
  with_tool(() => {
    stdout = """
      WELCOME works with this basket.

      Met: spend $25.00 on anything. $36.00 counts.
        3 x House Blend  $36.00  counts

      """
    expect run_command("store - welcome", input: basket_json(0, "house", 3))
      == CommandResult { stdout }
  })
}

test "a code that's refused or unknown exits with 1" with scenarios {
  with_tool(() => {
    near = run_command("store near WELCOME")
    expect near.exit_code == 1 and near.stdout.contains("  $3.50  1 x Filters\n")

    returning = run_command("store - WELCOME", input: basket_json(1, "house", 2))
    expect returning.exit_code == 1 and returning.stdout.ends_with("you've ordered before.\n")

    stdout = "There's no promotion with the code \"HELLO\". Please check its spelling.\n"
    expect run_command("store near HELLO") == CommandResult { exit_code: 1, stdout }
  })
}

// Tries a code at the clothes shop, for a shopper who has ordered before. `conditions` are the
// promotion's fields in JSON.
fn try_outfitter(
  code: Str,
  conditions: Str,
  items: [(Str, Int)],
  day_packs: Int = 1,
) -> CommandResult {
  write_file("outfitter", sample.outfitter_json("\{\"code\": \"{code}\", {conditions}}", day_packs))
  file = BasketFile {
    date: sample.date("2027-01-06"),
    previous_orders: 1,
    items: items.map(((sku, quantity)) => Item { sku, quantity }),
  }

  run_command("outfitter - {code}", input: json.encode(file))
}

test "a brand is excluded however it's punctuated" with scenarios {
  with_tool(() => {
    fifty = `"excludes": {"brands": ["Levi's", "Dr Denim"]}, "minimums": [{"amount": 50}]`
    stdout = """
      FIFTY doesn't work with this basket yet.

      Not met: spend $50.00 on anything. $42.00 counts, so you're $8.00 short.
        1 x 501 Jeans   $60.00  excluded: the brand Levi's doesn't count
        1 x Slim Jeans  $55.00  excluded: the brand Dr Denim doesn't count
        7 x Wool Socks  $42.00  counts

      Add any one of these, and the code will work:
        $12.00  2 x Wool Socks
        $20.00  1 x Day Pack

      """
    expect try_outfitter("FIFTY", fifty, [("501", 1), ("slim", 1), ("socks", 7)])
      == CommandResult { exit_code: 1, stdout }
  })
}

test "a condition's brand is matched however it's punctuated" with scenarios {
  with_tool(() => {
    levis = `"combination": [{"of": {"brands": ["LEVIS"]}}]`
    expect try_outfitter("LEVI", levis, [("501", 1)]).exit_code == 0
  })
}

test "a misspelled brand is another brand, which the store needn't sell" with scenarios {
  with_tool(() => {
    fifty = `"excludes": {"brands": ["Lewis"]}, "minimums": [{"amount": 50}]`
    expect try_outfitter("FIFTY", fifty, [("501", 1)]).exit_code == 0
  })
}

fn too_little_stock(code: Str, wanted: [Str]) -> CommandResult {
  reasons = wanted.map(words => "It asks for {words}, but there isn't enough in stock.\n").join("")
  stdout = "{code} can't be used right now, because too little is in stock.\n\n{reasons}"
  CommandResult { exit_code: 1, stdout }
}

const tote_and_socks =
  `"combination": [{"of": {"skus": ["tote"]}}, {"of": {"categories": ["socks"]}}]`

const forty_on_bags = `"minimums": [{"amount": 40, "of": {"categories": ["bags"]}}]`

test "a code that needs a sold-out product says so, unless it's in the basket" with scenarios {
  with_tool(() => {
    stdout = """
      TOTE can't be used right now, because too little is in stock.

      It asks for Canvas Tote, but there isn't enough in stock.

      """
    expect try_outfitter("TOTE", tote_and_socks, [("socks", 1)])
      == CommandResult { exit_code: 1, stdout }
    expect try_outfitter("TOTE", tote_and_socks, [("socks", 1), ("tote", 1)]).exit_code == 0
  })
}

test "a minimum is out of reach if the basket has the last of the stock" with scenarios {
  with_tool(() => {
    expect try_outfitter("BAG40", forty_on_bags, [("pack", 1)])
      == too_little_stock("BAG40", ["anything in Bags"])
  })
}

test "a basket falls short if the stock is just enough, however much that would cost"
    with scenarios {
  with_tool(() => {
    stdout = """
      BAG40 doesn't work with this basket yet.

      Not met: spend $40.00 on anything in Bags. $20.00 counts, so you're $20.00 short.
        1 x Day Pack  $20.00  counts

      Add this, and the code will work:
        $20.00  1 x Day Pack

      """
    expect try_outfitter("BAG40", forty_on_bags, [("pack", 1)], day_packs: 2)
      == CommandResult { exit_code: 1, stdout }
    expect try_outfitter("BAG40", forty_on_bags, [], day_packs: 2).stdout
      .ends_with("you're $40.00 short.\n\nNo small addition would make the code work.\n")
  })
}

test "the last unit in stock can't fill two places, and just one is named" with scenarios {
  with_tool(() => {
    two_bags = `"combination": [{"of": {"categories": ["bags"]}}, {"of": {"skus": ["pack"]}}]`
    expect try_outfitter("BAGS", two_bags, [("socks", 1)]) == too_little_stock("BAGS", ["Day Pack"])
  })
}

test "an ineligible shopper hears nothing of stock" with scenarios {
  with_tool(() => {
    stdout = """
      TOTE can't be used, and changing the basket won't help.

      It's only for a first order, and you've ordered before.

      """
    expect try_outfitter("TOTE", `"first_order_only": true, ` + tote_and_socks, [("socks", 1)])
      == CommandResult { exit_code: 1, stdout }
  })
}

// Tries a code with the example store's products. `fields` are the promotion's, in JSON.
fn try_roastery(
  code: Str,
  fields: Str,
  items: [(Str, Int)],
  options: Str = "",
  previous_orders: Count = 0,
  mug_stock: Str = "null",
  decaf_price: Str = "10.50",
) -> CommandResult {
  promotion = "\{\"code\": \"{code}\", {fields}}"
  write_file("roastery", sample.roastery_json(promotion, mug_stock, decaf_price))
  file = BasketFile {
    date: sample.date("2027-01-06"),
    previous_orders,
    items: items.map(((sku, quantity)) => Item { sku, quantity }),
  }

  run_command("roastery - {code} {options}".trim(), input: json.encode(file))
}

const first_45 = `"first_order_only": true, "excludes": {"categories": ["gift-cards"]}, `
  + `"minimums": [{"amount": 45.00}]`

test "cheaper sets with more units give way to single items" with scenarios {
  with_tool(() => {
    advice = """
      Add any one of these, and the code will work:
         $9.00  1 x Lux Pods
        $10.50  1 x Decaf
        $12.00  1 x House Blend

      """
    expect try_roastery("WELCOME", first_45, [("house", 3)]).stdout.ends_with(advice)
  })
}

test "a discount that can't be what the store meant makes it invalid" with scenarios {
  (discount, problem) = each(
    (`{}`, "either a percent or an amount"),
    (`{"cap": 4.00}`, "either a percent or an amount"),
    (`{"percent": 10, "amount": 5.00}`, "either a percent or an amount"),
    (`{"percent": 0}`, "discount.percent"),
    (`{"percent": 101}`, "discount.percent"),
    (`{"percent": 12.5}`, "discount.percent"),
    (`{"amount": 0}`, "discount.amount"),
    (`{"amount": 5.00, "cap": 4.00}`, "only a percent may have one"),
    (`{"percent": 10, "cap": 0}`, "discount.cap"),
    (`{"percent": 10, "limit": 4.00}`, "isn't allowed here"),
    (`{"percent": 10, "of": {"skus": []}}`, "discount.of.skus"),
    (`{"percent": 10, "of": {"categories": ["tea"]}}`, "the unknown category \"tea\""),
  )
  with_tool(() => {
    run = try_roastery("BAD", `"discount": ` + discount, [("house", 1)])
    expect run.exit_code == 2 and run.stdout.is_empty() and run.stderr.contains(problem)
  })
}

const free_mug = `"minimums": [{"amount": 30.00, "of": {"categories": ["coffee"]}}], `
  + `"discount": {"percent": 100, "cap": 6.00, "of": {"categories": ["mugs"]}}`

test "a code is refused if nothing in the basket gets its discount" with scenarios {
  with_tool(() => {
    stdout = """
      FREEMUG doesn't work with this basket yet.

      Met: spend $30.00 on anything in Coffee. $36.00 counts.
        3 x House Blend  $36.00  counts

      Not met: the discount is for anything in Mugs, and nothing in your basket gets it.
        3 x House Blend  $36.00  doesn't match

      Add any one of these, and the code will work:
        $5.00  1 x Tin Cup    saves $5.00, so you pay the same
        $8.00  1 x Ember Mug  saves $6.00, so you pay $2.00 more

      """
    expect try_roastery("FREEMUG", free_mug, [("house", 3)])
      == CommandResult { exit_code: 1, stdout }
  })
}

test "a discount on what's sold out is a shortage, which is only said once" with scenarios {
  fields = free_mug + each("", `, "combination": [{"of": {"categories": ["mugs"]}}]`)
  with_tool(() => {
    expect try_roastery("FREEMUG", fields, [("house", 3)], mug_stock: "0")
      == too_little_stock("FREEMUG", ["anything in Mugs"])
  })
}

test "the discount's shortage comes last" with scenarios {
  with_tool(() => {
    fields = forty_on_bags + `, "discount": {"amount": 5, "of": {"skus": ["tote"]}}`
    expect try_outfitter("BAG40", fields, [("pack", 1)])
      == too_little_stock("BAG40", ["anything in Bags", "Canvas Tote"])
  })
}

// `cap` is in JSON.
fn coffee_30(cap: Str = "null") -> Text {
  fields = `
    "ends": "2027-01-31",
    "excludes": {"brands": ["Lux"]},
    "minimums": [{"amount": 30.00, "of": {"categories": ["coffee"]}}],
    "discount": {"percent": 20, "cap": CAP, "of": {"categories": ["coffee"]}}
    `
  fields.replace("CAP", cap)
}

test "each suggestion says what I'd save, and how much more I'd pay" with scenarios {
  with_tool(() => {
    stdout = """
      COFFEE30 doesn't work with this basket yet.

      Not met: spend $30.00 on anything in Coffee. $24.00 counts, so you're $6.00 short.
        2 x House Blend  $24.00  counts
        1 x Lux Pods      $9.00  excluded: the brand Lux doesn't count
        1 x Ember Mug     $8.00  doesn't match

      Add any one of these, and the code will work:
         $6.50  2 x Taster Bag   saves $6.10, so you pay $0.40 more
        $10.50  1 x Decaf        saves $6.90, so you pay $3.60 more
        $12.00  1 x House Blend  saves $7.20, so you pay $4.80 more

      """
    expect try_roastery("COFFEE30", coffee_30(), [("house", 2), ("lux", 1), ("mug", 1)])
      == CommandResult { exit_code: 1, stdout }
  })
}

test "a code that works ends with what I save, and each line's share" with scenarios {
  (cap, heading, house_share, taster_share) = each(
    ("null", "You save $6.10, and pay $41.40.", "$4.80", "$1.30"),
    ("5.00", "You save $5.00, and pay $42.50.", "$3.93", "$1.07"),
  )
  with_tool(() => {
    paragraph = """

      {heading}
        2 x House Blend  $24.00  {house_share} off
        1 x Lux Pods      $9.00  excluded: the brand Lux doesn't count
        1 x Ember Mug     $8.00  doesn't match
        2 x Taster Bag    $6.50  {taster_share} off

      """
    run = try_roastery("COFFEE30", coffee_30(cap), [
      ("house", 2),
      ("lux", 1),
      ("mug", 1),
      ("taster", 2),
    ])
    expect run.exit_code == 0 and run.stdout.ends_with("counts\n" + paragraph)
  })
}

test "a percent is taken once of all the lines, and the earlier ones get the leftover"
    with scenarios {
  with_tool(() => {
    paragraph = """
      You save $0.98, and pay $8.77.
        1 x Taster Bag  $3.25  $0.33 off
        1 x Taster Bag  $3.25  $0.33 off
        1 x Taster Bag  $3.25  $0.32 off

      """
    items = [("taster", 1), ("taster", 1), ("taster", 1)]
    expect try_roastery("TENTH", `"discount": {"percent": 10}`, items).stdout.ends_with(paragraph)
  })
}

test "an amount is limited to what isn't excluded" with scenarios {
  with_tool(() => {
    paragraph = """
      You save $3.25, and pay $25.00.
        1 x Taster Bag   $3.25  $3.25 off
        1 x Gift Card   $25.00  excluded: nothing in Gift Cards counts

      """
    fields = `"excludes": {"categories": ["gift-cards"]}, "discount": {"amount": 10.00}`
    expect try_roastery("TEN", fields, [("taster", 1), ("card", 1)]).stdout.ends_with(paragraph)
  })
}

test "an ineligible shopper hears nothing of the discount" with scenarios {
  with_tool(() => {
    stdout = """
      WELCOME can't be used, and changing the basket won't help.

      It's only for a first order, and you've ordered before.

      """
    fields = first_45 + `, "discount": {"percent": 10}`
    expect try_roastery("WELCOME", fields, [("house", 3)], previous_orders: 1)
      == CommandResult { exit_code: 1, stdout }
  })
}

test "a near miss goes by its extra, but --max-cost goes by its price" with scenarios {
  fields = `"combination": [{"of": {"skus": ["filters"]}}, {"of": {"categories": ["beans"]}}], `
    + `"discount": {"amount": 8.00}`
  with_tool(() => {
    two = """
      Add any one of these, and the code will work:
         $3.25  1 x Taster Bag  saves $6.75, so you pay $3.50 less
        $10.50  1 x Decaf       saves $8.00, so you pay $2.50 more

      """
    expect try_roastery("BREW", fields, [("filters", 1)]).stdout.ends_with(two)

    one = """
      Add this, and the code will work:
        $3.25  1 x Taster Bag  saves $6.75, so you pay $3.50 less

      """
    expect try_roastery("BREW", fields, [("filters", 1)], "--max-cost 10.00").stdout.ends_with(one)

    three = """
      Add any one of these, and the code will work:
         $3.25  1 x Taster Bag   saves $6.75, so you pay $3.50 less
        $10.50  1 x Decaf        saves $8.00, so you pay $2.50 more
        $12.00  1 x House Blend  saves $8.00, so you pay $4.00 more

      """
    expect try_roastery("BREW", fields, [("filters", 1)], "--max-cost 12.00").stdout
      .ends_with(three)
  })
}

test "a dearer item comes first if I'd pay less for it" with scenarios {
  with_tool(() => {
    advice = """
      Add any one of these, and the code will work:
        $3.50  1 x Paper Filters  saves $3.50, so you pay the same
        $5.00  1 x Tin Cup        saves $4.25, so you pay $0.75 more
        $3.25  1 x Taster Bag     saves $1.75, so you pay $1.50 more

      """
    fields =
      `"minimums": [{"amount": 30}], "discount": {"percent": 50, "of": {"categories": ["gear"]}}`
    expect try_roastery("GEAR", fields, [("house", 2), ("filters", 1)]).stdout.ends_with(advice)
  })
}

test "an empty basket is only offered what the discount makes free" with scenarios {
  with_tool(() => {
    expect try_roastery("TRY", `"discount": {"amount": 3.25}`, []).stdout
      .ends_with("will work:\n  $3.25  1 x Taster Bag  saves $3.25, so you pay the same\n")
  })
}

// Returns the row of the top-up that ends a refusal, if there is one. It has to have suggestions.
fn top_up_row(run: CommandResult) -> Text? {
  expect run.exit_code == 1 and run.stdout.contains(", and the code will work:\n")
  (_, rest) = run.stdout.cut_text("\n\nOr add more of what's in your basket:\n  ")
  (try rest).strip_suffix("\n") else panic("the text ends with a newline")
}

test "the suggestions are followed by more of what's in my basket" with scenarios {
  with_tool(() => {
    advice = """
      Add any one of these, and the code will work:
         $9.00  1 x Lux Pods
        $10.50  1 x Decaf
        $12.00  1 x House Blend

      Or add more of what's in your basket:
        $10.00  2 x Tin Cup

      """
    run = try_roastery("WELCOME", first_45, [("house", 2), ("cup", 1), ("filters", 2)])
    expect run.exit_code == 1 and run.stdout.ends_with(advice)
  })
}

const plain_coffee_30 = `"ends": "2027-01-31", "excludes": {"brands": ["Lux"]}, `
  + `"minimums": [{"amount": 30.00, "of": {"categories": ["coffee"]}}]`

test "a top-up isn't repeated, and doesn't count toward --max-suggestions" with scenarios {
  with_tool(() => {
    items = [("house", 2), ("lux", 1), ("mug", 1)]
    three = """
      Add any one of these, and the code will work:
         $6.50  2 x Taster Bag
        $10.50  1 x Decaf
        $12.00  1 x House Blend

      """
    expect try_roastery("COFFEE30", plain_coffee_30, items).stdout.ends_with(three)

    two = """
      Add any one of these, and the code will work:
         $6.50  2 x Taster Bag
        $10.50  1 x Decaf

      Or add more of what's in your basket:
        $12.00  1 x House Blend

      """
    expect try_roastery("COFFEE30", plain_coffee_30, items, "--max-suggestions 2").stdout
      .ends_with(two)
  })
}

test "a top-up is within the limits, and the next best doesn't replace it" with scenarios {
  with_tool(() => {
    items = [("house", 2), ("mug", 1), ("filters", 1)]
    expect top_up_row(try_roastery("WELCOME", first_45, items)) == "$10.50  3 x Paper Filters"
    expect top_up_row(try_roastery("WELCOME", first_45, items, "--max-units 2")) is none
    expect top_up_row(try_roastery("WELCOME", first_45, items, "--max-cost 10.00")) is none
  })
}

test "the top-up is the one with the lowest extra, and says what it saves" with scenarios {
  with_tool(() => {
    fields =
      `"minimums": [{"amount": 41}], "discount": {"percent": 50, "of": {"categories": ["gear"]}}`
    expect top_up_row(try_roastery("GEAR", fields, [("house", 2), ("mug", 1)]))
      == "$16.00  2 x Ember Mug  saves $12.00, so you pay $4.00 more"
  })
}

test "a top-up covers every minimum that I'm short of" with scenarios {
  with_tool(() => {
    advice = """
      Add this, and the code will work:
        $13.00  1 x Ember Mug + 1 x Tin Cup

      Or add more of what's in your basket:
        $16.00  2 x Ember Mug

      """
    fields = `"minimums": [{"amount": 45}, {"amount": 15, "of": {"categories": ["gear"]}}]`
    expect try_roastery("BOTH", fields, [("house", 2), ("mug", 1)], "--max-suggestions 1").stdout
      .ends_with(advice)
  })
}

test "a tie between top-ups goes to the earlier line" with scenarios {
  (first, second, row) =
    each(("decaf", "house", "$12.00  1 x Decaf"), ("house", "decaf", "$12.00  1 x House Blend"))
  with_tool(() => {
    items = [(first, 1), (second, 1)]
    run = try_roastery("COFFEE30", plain_coffee_30, items, "--max-suggestions 1", decaf_price: "12")
    expect top_up_row(run) == row
  })
}

test "a code with no minimum has no top-up" with scenarios {
  with_tool(() => {
    fields = `"combination": [{"quantity": 3, "of": {"brands": ["Ember"]}}, `
      + `{"of": {"categories": ["mugs"]}}]`
    run = try_roastery("EMBERSET", fields, [("house", 2), ("mug", 1)], "--max-suggestions 1")
    expect run.stdout.ends_with("\nAdd this, and the code will work:\n  $5.00  1 x Tin Cup\n")
  })
}

test "a product is passed over if the basket's lines leave too little in stock" with scenarios {
  (mug_stock, row) = each(("4", "$10.00  2 x Tin Cup"), ("3", "$12.00  1 x House Blend"))
  with_tool(() => {
    items = [("cup", 1), ("house", 2), ("cup", 1)]
    fields = `"minimums": [{"amount": 43}]`
    expect top_up_row(
      try_roastery("CUPS", fields, items, "--max-suggestions 1", mug_stock: mug_stock)
    ) == row
  })
}

test "a product is passed over if it would cover the minimum, and the code still wouldn't work"
    with scenarios {
  (condition, row) = each(
    (
      `"combination": [{"quantity": 3, "of": {"skus": ["house", "taster"]}}]`,
      "$12.00  1 x House Blend",
    ),
    (`"combination": [{"quantity": 4, "of": {"skus": ["house", "taster"]}}]`, ""),
    (`"discount": {"percent": 10, "of": {"skus": ["filters"]}}`, ""),
  )
  with_tool(() => {
    fields = `"minimums": [{"amount": 30}], ` + condition
    run = try_roastery("SET", fields, [("cup", 1), ("house", 2)], "--max-suggestions 1")
    expect (top_up_row(run) else "") == row
  })
}

test "each option reaches the search" with scenarios {
  with_tool(() => {
    just_filters = "Add this, and the code will work:\n  $3.50  1 x Filters\n"
    top_up = "\nOr add more of what's in your basket:\n  $12.00  1 x House Blend\n"
    expect run_command("store near WELCOME --max-suggestions 1").stdout
      .ends_with(just_filters + top_up)
    expect run_command("store near WELCOME --max-cost 3.99").stdout.ends_with(just_filters)
    expect run_command("store near WELCOME --max-steps 0").stdout.contains("stopped early")

    write_file("far", basket_json(0, "filters", 4))
    expect run_command("store far WELCOME").stdout.contains("1 x Taster + 2 x Filters")
    expect not run_command("store far WELCOME --max-units 1").stdout.contains(" + ")
    expect run_command("store near WELCOME --max-units 0").exit_code == 2
  })
}

test "the command prints what the library does for a generated store" (seed: u64) with scenarios {
  var rng = random.new(seed)
  world = model.random_world(edit rng)
  stdout = report.describe(world.run())

  limits = world.limits
  var options = "--max-units {limits.max_units} --max-suggestions {limits.max_suggestions}"
  if limits.max_cost is some(cost) { options += " --max-cost {cost}" }

  file = BasketFile {
    date: world.date,
    previous_orders: world.previous_orders,
    items: world.items(),
  }

  scenarios.run(main, autostart: false, () => {
    write_file("store", json.encode(world.store_entry()))
    expect run_command("store - {world.typed_code.trim()} {options}", input: json.encode(file))
      == CommandResult { exit_code: if world.qualifies_with([]) { 0 } else { 1 }, stdout }
  })
}

test "bad input exits with 2, and says where it is" with scenarios {
  with_tool(() => {
    expect run_command("x near WELCOME") == refusal("in the store: \"x\": no such file or folder")
    expect run_command("store - WELCOME", input: basket_json(0, "tea", 1))
      == refusal("in the basket: the product \"tea\" isn't in the catalog")
    expect run_command("store - WELCOME", input: basket_json(0, "house", 0))
      == refusal("in the basket: \"items[0].quantity\": must be at least 1")
    expect run_command("store - WELCOME", input: `{"date": "2027-01-06", "items": []}`)
      == refusal("in the basket: \"previous_orders\": is needed")

    write_file("twice", sample.store_json("{welcome}, {welcome}"))
    expect run_command("twice near WELCOME")
      == refusal("in the store: the promotion \"WELCOME\" is listed twice")
  })
}

// Changes one byte of a valid store, or truncates it there.
test "a damaged store is answered or refused, and never panics" (position: u16, new_byte: u8?)
    with scenarios {
  var source = copy sample.store_json(welcome).bytes
  index = Int(position) % source.size
  if new_byte is some(byte) { source[index] = byte } else { source.truncate(index) }
  with_tool(() => {
    write_file("damaged", source)
    run = run_command("damaged near WELCOME")
    expect if run.stdout.is_empty() { run.exit_code == 2 } else { run.exit_code <= 1 }
  })
}

test "a reader that goes away ends the tool with 141" with scenarios {
  with_tool(() => {
    process = start_command("store near WELCOME")
    process.close_output()
    expect process.wait_for_exit(1m) == 141
  })
}

// Tries a code in the example store, which has `fifth` as another promotion if it isn't empty.
fn try_example(arguments: Str, sku: Str, quantity: Int, fifth: Str = "") -> CommandResult {
  write_file("example", sample.example_json(fifth))
  write_file("basket", basket_json(0, sku, quantity).replace("2027-01-06", "2027-01-07"))
  run_command(arguments)
}

test "a null list in any `of` makes the store invalid, whichever code is typed" with scenarios {
  list = each("skus", "categories", "brands")
  (condition, path) = each(
    (`"discount": {"percent": 50, "of": OF}`, "discount"),
    (`"minimums": [{"amount": 5, "of": OF}]`, "minimums[0]"),
    (`"combination": [{"of": OF}]`, "combination[0]"),
  )
  with_tool(() => {
    half = `{"code": "HALF", ` + condition.replace("OF", "\{\"{list}\": null}") + `}`
    for code in ["HALF", "COFFEE30", "HELLO"] {
      run = try_example("example basket {code}", "card", 2, half)
      expect run.exit_code == 2 and run.stdout.is_empty()
      expect run.stderr.contains("\"promotions[4].{path}.of.{list}\"")
    }
  })
}

test "a list that's left out allows anything, and a null cap is no cap" with scenarios {
  with_tool(() => {
    half = `{"code": "HALF", "discount": {"percent": 50, "of": {}, "cap": null}}`
    run = try_example("example basket HALF", "card", 2, half)
    expect run.exit_code == 0 and run.stdout.contains("You save $25.00, and pay $25.00.")
  })
}

test "asking for help is bad input if there's any other argument" with scenarios {
  code = each("-h", "--help", "COFFEE30 -h")
  with_tool(() => {
    run = try_example("example basket {code}", "house", 3)
    expect run.exit_code == 2 and run.stdout.is_empty() and not run.stderr.is_empty()
  })
}

test "help alone prints the usage, and after -- it's an ordinary code" with scenarios {
  word = each("-h", "--help")
  with_tool(() => {
    alone = run_command(word)
    expect alone.exit_code == 0 and alone.stdout.starts_with("usage: coupon ")

    stdout = "There's no promotion with the code \"{word}\". Please check its spelling.\n"
    expect try_example("-- example basket {word}", "house", 3)
      == CommandResult { exit_code: 1, stdout }
  })
}

// Only the first of these is a code that works with 3 x House Blend.
const odd_arguments: List<Text> = [
  "COFFEE30", "WELCOME", "HELLO", "help", "''", "-", "--", "-h", "-hh", "--help", "--help=1", "-?",
  "-V", "--version", "--completions", "bash", "--max-units", "--max-units=2", "2",
]

test "with a store and a basket, the exit code is 0 just when the code works" (seed: u64)
    with scenarios {
  var rng = random.new(seed), words: List<Text> = ["example", "basket"]
  if rng.below(2) == 0 { words.push("COFFEE30") }
  for _ in 0..rng.below(4) {
    words.insert(rng.below(words.size + 1), odd_arguments[rng.below(odd_arguments.size)])
  }

  with_tool(() => {
    run = try_example(words.join(" "), "house", 3)
    expect (run.exit_code == 0) == run.stdout.starts_with("COFFEE30 works with this basket.")
    expect run.exit_code != 0 or words.has("COFFEE30")
  })
}

test "a code that's pasted with invisible characters gets the same answer" with scenarios {
  pasted = each(
    "COFFEE30\u{200b}",
    "COFFEE30 \u{200b}",
    "\u{feff}coffee30",
    "COF\u{ad}FEE30",
    "\u{200e}COFFEE30\u{200e}",
  )
  with_tool(() => {
    plain = try_example("example basket COFFEE30", "house", 3)
    expect plain.exit_code == 0 and try_example("example basket '{pasted}'", "house", 3) == plain
  })
}

test "a space or punctuation inside a code still counts" with scenarios {
  typed = each("COFFEE 30", "COFFEE-30")
  with_tool(() => {
    run = try_example("example basket '{typed}'", "house", 3)
    expect run.exit_code == 1 and run.stdout.starts_with("There's no promotion with the code")
  })
}

test "invisible characters in a listed code are ignored too" with scenarios {
  with_tool(() => {
    expect try_example("example basket tea", "house", 1, `{"code": "TEA\u200b"}`).exit_code == 0

    twice = try_example("example basket tea", "house", 1, `{"code": "WELCOME\u200b"}`)
    expect twice.exit_code == 2 and twice.stderr.ends_with("is listed twice\n")
  })
}
