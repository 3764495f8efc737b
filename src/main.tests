// Tests the command's arguments, input and exit codes, by running the real main on a simulated
// machine. The tests in command/ run it too, each on one subject of its answers.

import random
import server/scenarios { CommandResult, run_command, start_command, write_file }
import ./model
import ./sample { Shop, coffee_shop }

pub fn basket_json(items: [(Str, Int)], previous_orders: Count = 0) -> Text {
  json.encode(BasketFile {
    date: sample.date(sample.today),
    previous_orders,
    items: sample.items(items),
  })
}

// Runs the command on a machine that has the files "store" and "basket".
pub fn run_with(arguments: Str, store: [u8], basket: Str, input: Str = "") -> CommandResult {
  var run: CommandResult? = none
  scenarios.run(main, autostart: false, files: [("store", store), ("basket", basket.bytes)], () => {
    run = run_command(arguments, input)
  })

  run else panic("the scene has run")
}

// Tries a code through the command. `options` are more of its arguments.
pub fn try_code(
  shop: Shop,
  code: Str,
  items: [(Str, Int)],
  options: Str = "",
  previous_orders: Count = 0,
) -> CommandResult {
  run_with(
    "store basket '{code}' {options}".trim(),
    shop.json(),
    basket_json(items, previous_orders),
  )
}

fn refusal(message: Str) -> CommandResult {
  CommandResult { exit_code: 2, stderr: "coupon: {message}\n" }
}

// WELCOME needs $45.00, so this basket is $1.00 short.
const near_miss = [("house", 3), ("mug", 1)]

test "a code that works exits with 0, and the basket may be on standard input" with scenarios {
  stdout = """
    WELCOME works with this basket.

    Met: spend $45.00 on anything. $48.00 counts.
      4 x House Blend  $48.00  counts

    """
  expect run_with("store - welcome", coffee_shop.json(), "", input: basket_json([("house", 4)]))
    == CommandResult { stdout }
}

test "a code that's refused or unknown exits with 1" with scenarios {
  near = try_code(coffee_shop, "WELCOME", near_miss)
  expect near.exit_code == 1 and near.stdout.contains("  $3.50  1 x Paper Filters\n")

  returning = try_code(coffee_shop, "WELCOME", near_miss, previous_orders: 1)
  expect returning.exit_code == 1 and returning.stdout.ends_with("you've ordered before.\n")

  stdout = "There's no promotion with the code \"HELLO\". Please check its spelling.\n"
  expect try_code(coffee_shop, "HELLO", near_miss) == CommandResult { exit_code: 1, stdout }
}

test "each option reaches the search" with scenarios {
  just_taster = "Add this, and the code will work:\n  $3.25  1 x Taster Bag\n"
  top_up = "\nOr add more of what's in your basket:\n  $8.00  1 x Ember Mug\n"
  expect try_code(coffee_shop, "WELCOME", near_miss, "--max-suggestions 1").stdout
    .ends_with(just_taster + top_up)
  expect try_code(coffee_shop, "WELCOME", near_miss, "--max-cost 3.49").stdout
    .ends_with(just_taster)
  expect try_code(coffee_shop, "WELCOME", near_miss, "--max-steps 0").stdout
    .contains("stopped early")
  expect try_code(coffee_shop, "WELCOME", near_miss, "--max-units 0").exit_code == 2

  far = [("filters", 10), ("taster", 1)]
  expect try_code(coffee_shop, "WELCOME", far).stdout.contains("1 x Taster Bag + 1 x Paper Filters")
  expect not try_code(coffee_shop, "WELCOME", far, "--max-units 1").stdout.contains(" + ")
}

test "the command prints what the library does for a generated store" (seed: u64) with scenarios {
  var rng = random.new(seed)
  world = model.random_world(edit rng)
  stdout = report.describe(world.run())

  limits = world.limits
  var options = "--max-units {limits.max_units} --max-suggestions {limits.max_suggestions}"
  if limits.max_cost is some(cost) { options += " --max-cost {cost}" }

  file = BasketFile {
    date: world.date,
    previous_orders: world.previous_orders,
    items: world.items(),
  }

  arguments = "store basket {world.typed_code.trim()} {options}"
  expect run_with(arguments, json.encode(world.store_entry()), json.encode(file))
    == CommandResult { exit_code: if world.qualifies_with([]) { 0 } else { 1 }, stdout }
}

test "bad input exits with 2, and says where it is" with scenarios {
  store = coffee_shop.json()
  expect run_with("x basket WELCOME", store, basket_json(near_miss))
    == refusal("in the store: \"x\": no such file or folder")
  expect try_code(coffee_shop.with_promotion("WELCOME"), "WELCOME", near_miss)
    == refusal("in the store: the promotion \"WELCOME\" is listed twice")
  expect try_code(coffee_shop, "WELCOME", [("tea", 1)])
    == refusal("in the basket: the product \"tea\" isn't in the catalog")

  no_units =
    `{"date": "2027-01-07", "previous_orders": 0, "items": [{"sku": "house", "quantity": 0}]}`
  expect run_with("store basket WELCOME", store, no_units)
    == refusal("in the basket: \"items[0].quantity\": must be at least 1")
  expect run_with("store basket WELCOME", store, `{"date": "2027-01-07", "items": []}`)
    == refusal("in the basket: \"previous_orders\": is needed")
}

test "an unknown product is bad input, even if the code is unknown too" with scenarios {
  expect try_code(coffee_shop, "HELLO", [("tea", 1)])
    == refusal("in the basket: the product \"tea\" isn't in the catalog")
}

// Changes one byte of a valid store, or truncates it there.
test "a damaged store is answered or refused, and never panics" (position: u16, new_byte: u8?)
    with scenarios {
  var source = copy sample.example_json
  index = Int(position) % source.size
  if new_byte is some(byte) { source[index] = byte } else { source.truncate(index) }
  run = run_with("store basket WELCOME", source, basket_json(near_miss))
  expect if run.stdout.is_empty() { run.exit_code == 2 } else { run.exit_code <= 1 }
}

test "a reader that goes away ends the tool with 141" with scenarios {
  scenarios.run(main, autostart: false, () => {
    write_file("store", coffee_shop.json())
    write_file("basket", basket_json(near_miss))
    process = start_command("store basket WELCOME")
    process.close_output()
    expect process.wait_for_exit(1m) == 141
  })
}

test "asking for help is bad input if there's any other argument" with scenarios {
  (code, options) = each(("-h", ""), ("--help", ""), ("COFFEE30", "-h"))
  run = try_code(coffee_shop, code, [("house", 3)], options)
  expect run.exit_code == 2 and run.stdout.is_empty() and not run.stderr.is_empty()
}

test "help alone prints the usage, and after -- it's an ordinary code" with scenarios {
  word = each("-h", "--help")
  alone = run_with(word, "", "")
  expect alone.exit_code == 0 and alone.stdout.starts_with("usage: coupon ")

  stdout = "There's no promotion with the code \"{word}\". Please check its spelling.\n"
  expect run_with("-- store basket {word}", coffee_shop.json(), basket_json([("house", 3)]))
    == CommandResult { exit_code: 1, stdout }
}

// Only the first of these is a code that works with 3 x House Blend.
const odd_arguments: List<Text> = [
  "COFFEE30", "WELCOME", "HELLO", "help", "''", "-", "--", "-h", "-hh", "--help", "--help=1", "-?",
  "-V", "--version", "--completions", "bash", "--max-units", "--max-units=2", "2",
]

test "with a store and a basket, the exit code is 0 just when the code works" (seed: u64)
    with scenarios {
  var rng = random.new(seed), words: List<Text> = ["store", "basket"]
  if rng.below(2) == 0 { words.push("COFFEE30") }
  for _ in 0..rng.below(4) {
    words.insert(rng.below(words.size + 1), odd_arguments[rng.below(odd_arguments.size)])
  }

  run = run_with(words.join(" "), coffee_shop.json(), basket_json([("house", 3)]))
  expect (run.exit_code == 0) == run.stdout.starts_with("COFFEE30 works with this basket.")
  expect run.exit_code != 0 or words.has("COFFEE30")
}
