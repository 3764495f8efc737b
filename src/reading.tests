// Reads the printed text as a shopper would, on the model's generated stores. Every mark, amount
// and item in it has to be the explanation's, and to be true by the model.

import random
import ./basket { Line }
import ./combination { Filling }
import ./model {
  Units, World, is_from_any, look_the_same, low_stock_world, random_world, top_up_world,
}
import ./promotion { Obstacle }
import ./report
import ./search { Suggestion }
import ./selection { Mark }
import ./spending { Spending }
import ./store { MinimumEntry, PlaceEntry, ScopeEntry }

fn euros(cents: Int) -> Text { "€{(cents / 100).with_commas()}.{(cents % 100).zero_pad(2)}" }

fn pieces(text: Str, separator: Str) -> List<Text> {
  var found = List<Text>()
  for piece in text.split_text(separator) {
    if not piece.is_blank() { found.push(piece.trim()) }
  }

  found
}

// Returns a line's first column, and the rest. Only the last column may have two spaces in it.
fn first_column(line: Str) -> (Str, Str) {
  (first, rest) = line.cut_text("  ")
  (first, (rest else panic("\"{line}\" should have another column")).trim())
}

// This also reads a generated product's SKU, which is its row in the catalog.
fn number(text: Str) -> Int { text.to_int() else panic("\"{text}\" should be a number") }

// Undoes what printing does to the characters that aren't safe to print.
fn legible(text: Str) -> Text {
  text.replace("\t", "").replace("\u{200f}", "").replace("\u{fffd}", "").trim()
}

// Reads "Mug" or "Cup (SKU 7)", and returns the product's row. The words have to pick out one
// product for a shopper, with a SKU only where the name isn't enough.
fn read_product(world: World, words: Str) -> Int {
  (name, sku) = words.cut_text(" (SKU ")
  meant = world.products.first_where(each => {
    legible(each.name) == legible(name) and (sku is none or sku == "{each.sku})")
  }) else panic("\"{words}\" should be a product")

  alike = world.products.count(each => look_the_same(each.name, meant.name))
  expect (alike > 1) == (sku is not none)
  number(meant.sku)
}

// Returns whether these could be taken for the names that lead down to the category.
fn leads_to(world: World, names: [Text], id: Str) -> Bool {
  category = world.category(id)
  above = names[..names.size - 1]
  look_the_same(category.name, names[above.size])
    and (above.is_empty() or (category.parent is some(parent) and leads_to(world, above, parent)))
}

// Reads "Shoes", "Men > Shoes" or "Shoes (category 7)", and returns the category's id. The words
// have to fit just one category, and to be its name alone if that's enough.
fn read_category(world: World, words: Str) -> Text {
  (path, id) = words.cut_text(" (category ")
  names: List<Text> = pieces(path, " > ").map(shown => {
    named = world.categories.first_where(each => legible(each.name) == legible(shown))
    (named else panic("\"{shown}\" should be a category")).name
  })

  [meant] = world.categories.filter(
    each => leads_to(world, names, each.id) and (id is none or id == "{each.id})")
  ) else panic("\"{words}\" should be one category")

  alike = world.categories.count(each => look_the_same(each.name, meant.name))
  expect (alike > 1) == (names.size > 1 or id is not none)
  meant.id
}

// Reads "2 x Mug + 1 x Cup (SKU 7)".
fn read_units(world: World, text: Str) -> Units {
  pieces(text, " + ").flat_map(item => {
    [quantity, product] = pieces(item, " x ") else panic("\"{item}\" should be an item")
    List.filled(number(quantity), read_product(world, product))
  })
}

fn units_of(lines: [Line]) -> Units {
  lines.flat_map(line => List.filled(line.quantity, number(line.product.sku)))
}

// Returns what's between the start and the end that the text has to have.
fn between(text: Str, start: Str, end: Str) -> Text {
  text.strip_prefix(start)?.strip_suffix(end)
    else panic("\"{text}\" should start with \"{start}\" and end with \"{end}\"")
}

// Reads "Mug or Cup in Gear from Acme", which has to be just what the condition asks for.
fn check_scope(world: World, words: Str, scope: ScopeEntry) {
  (goods, brands) = words.cut_text(" from ")
  (products, categories) = goods.cut_text(" in ")
  if scope.skus is some(skus) and Set.of(skus).size > 5 {
    expect products == "any of {Set.of(skus).size} selected products"
  } else if scope.skus is some(skus) {
    expect pieces(products, " or ").map(each => read_product(world, each))
      == Set.of(skus).map(sku => number(sku))
  } else {
    expect products == "anything"
  }

  expect pieces(categories else "", " or ").map(each => read_category(world, each))
    == (scope.categories else [])
  expect (brands else "") == (scope.brands else []).join(" or ")
}

// One line of the basket, as it's listed under a condition.
data Listed { row: Int, quantity: Int, remark: Text }

fn read_basket(world: World, table: [Text]) -> List<Listed> {
  items = world.items()
  expect table.size == items.size
  List.filled_by(items.size, at => {
    cost_at = table[at].bytes.find_bytes("€") else panic("\"{table[at]}\" should have a cost")
    (cost, remark) = first_column(table[at][cost_at..])
    row = number(items[at].sku)
    quantity = items[at].quantity
    expect read_units(world, table[at][..cost_at]) == List.filled(quantity, row)
    expect cost == euros(world.cents([row]) * quantity)
    Listed { row, quantity, remark }
  })
}

// A line that doesn't count has to be given a reason that's true.
fn check_refusal(world: World, line: Listed, mark: Mark) {
  product = world.products[line.row]
  excludes = world.rules.excludes
  match mark {
    :counts => panic("the model says that this line doesn't count")
    :out_of_scope => expect line.remark == "doesn't match" and not world.is_excluded(line.row)
    :excluded(:product) => {
      expect line.remark == "excluded: this product doesn't count"
      expect excludes.skus.has(product.sku)
    }
    :excluded(:brand(name)) => {
      expect line.remark == "excluded: the brand {name} doesn't count"
      expect excludes.brands.has(name) and is_from_any(product, [name])
    }
    :excluded(:category(label)) => {
      id = read_category(world, between(line.remark, "excluded: nothing in ", " counts"))
      expect id == read_category(world, label)
      expect excludes.categories.has(id) and world.is_in_any(product.category, [id])
    }
  }
}

fn check_minimum(world: World, paragraph: [Text], minimum: MinimumEntry, spending: Spending) {
  var counted = 0
  for at, line in read_basket(world, paragraph[1..]) {
    if world.counts(line.row, minimum.of) {
      expect line.remark == "counts" and spending.marks[at] == :counts
      counted += world.cents([line.row]) * line.quantity
    } else {
      check_refusal(world, line, spending.marks[at])
    }
  }

  shortfall = max(minimum.amount.units - counted, 0)
  expect (spending.counted.units, spending.shortfall.units) == (counted, shortfall)
  rule = "spend {euros(minimum.amount.units)} on "
  total = ". {euros(counted)} counts"
  scope = if shortfall == 0 {
    between(paragraph[0], "Met: {rule}", "{total}.")
  } else {
    between(paragraph[0], "Not met: {rule}", "{total}, so you're {euros(shortfall)} short.")
  }

  check_scope(world, scope, minimum.of)
}

// Returns how many of the line's units are said to have this fate. With no number, they all do.
fn units_said(line: Listed, fate: Str) -> Int {
  pieces(line.remark, ", ").sum(share => {
    if share.starts_with(fate) { return line.quantity }
    (units, words) = share.cut(' ')
    if words is some(said) and said.starts_with(fate) { number(units) } else { 0 }
  })
}

fn check_place(world: World, paragraph: [Text], place: PlaceEntry, at: Int, filling: Filling) {
  var missing = Int(place.quantity)
  for row, line in read_basket(world, paragraph[1..]) {
    if not world.counts(line.row, place.of) {
      check_refusal(world, line, filling.marks[row][at])
      continue
    }

    here = units_said(line, "count")
    elsewhere = units_said(line, "already used")
    expect here == filling.used[row][at] and here + elsewhere == filling.used[row].sum()
    spare = units_said(line, "not needed")
    expect here + elsewhere + spare == line.quantity
    expect spare == 0 or filling.missing[at] == 0
    missing -= here
  }

  expect missing == filling.missing[at]
  rule = "buy {place.quantity} of "
  scope = if missing == 0 {
    between(paragraph[0], "Met: {rule}", ".")
  } else {
    between(paragraph[0], "Not met: {rule}", ". You need {missing} more.")
  }

  check_scope(world, scope, place.of)
}

fn check_nothing_to_discount(world: World, paragraph: [Text], scope: ScopeEntry, marks: [Mark]) {
  words =
    between(paragraph[0], "Not met: the discount is for ", ", and nothing in your basket gets it.")
  check_scope(world, words, scope)
  for at, line in read_basket(world, paragraph[1..]) {
    if world.counts(line.row, scope) {
      expect line.remark == "counts" and world.cents([line.row]) == 0
    } else {
      check_refusal(world, line, marks[at])
    }
  }
}

fn check_saving(world: World, paragraph: [Text], scope: ScopeEntry, marks: [Mark]) {
  saving = world.saving_with([])
  expect paragraph[0]
    == "You save {euros(saving)}, and pay {euros(world.cents(world.basket) - saving)}."
  shares = world.shares(scope)
  for at, line in read_basket(world, paragraph[1..]) {
    if world.counts(line.row, scope) {
      expect line.remark == "{euros(shares[at])} off"
    } else {
      check_refusal(world, line, marks[at])
    }
  }
}

// Buys what a line of the advice says to, and tries the code again.
fn check_suggestion(world: World, line: Str, suggestion: Suggestion) {
  (cost, rest) = first_column(line)
  (items, promise) = rest.cut_text("  saves ")
  units = read_units(world, items)
  expect units == units_of(suggestion.additions) and world.is_worth_suggesting(units)
  expect cost == euros(world.cents(units))

  followed = report.describe(World { ..world, basket: world.basket + units }.run())
  expect followed.starts_with("{world.rules.code} works with this basket.\n")
  expect (promise is none) == (world.rules.discount is none)

  // I save exactly what I was told, and pay as much more or less.
  (saving, difference) = (promise else return).cut_text(", so you pay ")
  extra = world.extra(units)
  expect followed.contains(
    "\nYou save {saving}, and pay {euros(world.cents(world.basket) + extra)}.\n"
  )
  words: List<Text> = ["{euros(extra.abs())} less", "the same", "{euros(extra.abs())} more"]
  expect difference == words[extra.sign() + 1]
}

fn check_advice(world: World, paragraph: [Text], suggestions: [Suggestion], was_cut_short: Bool) {
  if suggestions.is_empty() {
    expect paragraph.size == 1 and paragraph[0].contains("stopped early") == was_cut_short
    expect paragraph[0].starts_with("No small addition") == not was_cut_short
    return
  }

  expect paragraph[0].starts_with(if suggestions.size == 1 { "Add this," } else { "Add any one" })
  for at, suggestion in suggestions { check_suggestion(world, paragraph[at + 1], suggestion) }
  expect paragraph[suggestions.size + 1..].join("")
    == if was_cut_short { "The search stopped early, so there may be cheaper ways." } else { "" }
}

fn check_top_up(world: World, paragraph: [Text], top_up: Suggestion) {
  expect paragraph.size == 2 and paragraph[0] == "Or add more of what's in your basket:"
  check_suggestion(world, paragraph[1], top_up)
}

fn words_for_obstacle(obstacle: Obstacle) -> Text {
  match obstacle {
    :not_first_order => "It's only for a first order, and you've ordered before."
    :not_started(first) => "It doesn't start until {first}."
    :expired(last) => "It ended on {last}."
  }
}

// There has to be a line for each of the scopes, in order, which says what the trouble is.
fn check_reasons(world: World, paragraph: [Text], scopes: [ScopeEntry], trouble: Str) {
  expect paragraph.size == scopes.size
  for at, line in paragraph {
    check_scope(world, between(line, "It asks for ", ", but {trouble}."), scopes[at])
  }
}

// Returns how many suggestions were followed.
fn check_text(world: World) -> Int {
  outcome = world.run()
  explanation = outcome.explanation
  paragraphs = pieces(report.describe(outcome), "\n\n").map(paragraph => pieces(paragraph, "\n"))
  code = world.rules.code

  // In these three cases that's the whole text, so there's nothing in it about what to buy.
  no_use = "{code} can't be used, and changing the basket won't help."
  if not world.obstacles().is_empty() {
    expect paragraphs.size == 2 and paragraphs[1] == world.obstacles().map(words_for_obstacle)
    expect paragraphs[0].join("\n") == no_use
    return 0
  }

  hopeless = world.hopeless_scopes()
  if not hopeless.is_empty() {
    expect paragraphs.size == 2 and paragraphs[0].join("\n") == no_use
    check_reasons(world, paragraphs[1], hopeless, "nothing that the store sells counts toward that")
    return 0
  }

  understocked = world.understocked_scopes()
  if not understocked.is_empty() {
    expect paragraphs.size == 2
    expect paragraphs[0].join("\n")
      == "{code} can't be used right now, because too little is in stock."
    check_reasons(world, paragraphs[1], understocked, "there isn't enough in stock")
    return 0
  }

  minimums = world.rules.minimums
  for at, minimum in minimums {
    check_minimum(world, paragraphs[1 + at], minimum, explanation.assessment.spending[at])
  }

  places = world.places()
  for at, place in places {
    check_place(
      world,
      paragraphs[1 + minimums.size + at],
      place,
      at,
      explanation.assessment.filling,
    )
  }

  var rest = paragraphs[1 + minimums.size + places.size..]
  if world.undiscounted_scope(world.basket) is some(scope) {
    spending = explanation.assessment.discountable else panic("the code has a discount")
    check_nothing_to_discount(world, rest[0], scope, spending.marks)
    rest = rest[1..]
  }

  if world.qualifies_with([]) {
    expect paragraphs[0].join("\n") == "{code} works with this basket."
    expect rest.size == if world.rules.discount is none { 0 } else { 1 }
    if world.rules.discount is some(discount) {
      spending = explanation.assessment.discountable else panic("the code has a discount")
      check_saving(world, rest[0], discount.of, spending.marks)
    }
  } else {
    expect paragraphs[0].join("\n") == "{code} doesn't work with this basket yet."
    check_advice(world, rest[0], explanation.suggestions, explanation.search_was_cut_short)
    suggested = explanation.suggestions.map(each => units_of(each.additions))
    expect rest.size == if world.top_up(suggested) is none { 1 } else { 2 }
    if explanation.top_up is some(top_up) { check_top_up(world, rest[1], top_up) }
  }

  explanation.suggestions.size
}

// The largest coin makes amounts with commas, and columns of different widths.
fn check_random_text(edit rng: random.Rng) -> Int {
  var world = random_world(edit rng, coin: [1, 35, 54_321][rng.below(3)])
  if rng.below(4) == 0 { world.limits.max_steps = rng.below(60) }
  if rng.below(4) == 0 {
    world.basket = world.basket.flat_map(row => List.filled(3, row))
  }

  check_text(world)
}

test "the text says what the explanation does, and following it works" (seed: u64) {
  var rng = random.new(seed)
  _ = check_random_text(edit rng)
}

test "the text is right for fixed stores, many of which have advice to follow" {
  set_time_limit(120s)
  var rng = random.new(3), followed = 0
  for _ in 0..2_500 { followed += check_random_text(edit rng) }
  expect followed > 500
}

test "the text is right for fixed stores, many of which have a top-up to follow" {
  set_time_limit(120s)
  var rng = random.new(8), top_ups = 0
  for _ in 0..600 {
    world = top_up_world(edit rng)
    _ = check_text(world)
    if report.describe(world.run()).contains("Or add more") { top_ups += 1 }
  }

  expect top_ups > 60
}

test "the text is right for fixed stores with little stock, many of which have too little" {
  set_time_limit(120s)
  var rng = random.new(5), understocked = 0
  for _ in 0..1_000 {
    world = low_stock_world(edit rng)
    _ = check_text(world)
    if report.describe(world.run()).contains("too little is in stock") { understocked += 1 }
  }

  expect understocked > 100
}
