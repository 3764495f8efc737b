// Compares the whole library with a slow model on small generated stores. The model reads the
// store's own entries, tries every arrangement and every set, and calls nothing of the library's.

import time { Date }
import ./basket { Item }
import ./catalog { Money, ProductEntry }
import ./categories { CategoryEntry }
import ./coupon { Explanation, Outcome }
import ./promotion { Obstacle, Promotion, Shopper }
import ./sample
import ./search { Limits, Suggestion }
import ./store {
  DiscountEntry, ExclusionsEntry, MinimumEntry, PlaceEntry, PromotionEntry, ScopeEntry, Store,
  StoreEntry,
}
import random { Rng }

// A basket or a set of additions, as a product's row in the catalog for each unit.
pub type Units = List<Int>

pub data World {
  categories: List<CategoryEntry>,
  products: List<ProductEntry>,
  rules: PromotionEntry,
  other_promotions: List<PromotionEntry>,
  typed_code: Text,
  basket: Units,
  previous_orders: Int,
  date: Date,
  limits: Limits,
}

// Each row has the spellings of one brand. An accent makes a different brand, however it's typed.
// Punctuation only does if there's nothing else.
const brand_spellings: List<List<Text>> = [
  ["Acme", "ACME", " acme\u{a0}", "A.C.M.E.", "Ac me", "Ａcme"],
  ["Café's", "CAFÉ\u{2019}S ", "cafe\u{301}s", "Ca-fés"],
  ["Cafe's", " CAFES", "Cafes!!!"],
  ["!!!", " !!! "],
  ["???"],
]

fn is_same_brand(one: Str, other: Str) -> Bool {
  brand_spellings.any(spellings => spellings.has(one) and spellings.has(other))
}

pub fn is_from_any(product: ProductEntry, brands: [Text]) -> Bool {
  product.brand is some(own) and brands.any(brand => is_same_brand(own, brand))
}

// The names in a row look the same to a shopper, and those in different rows don't.
const lookalike_names: List<List<Text>> = [
  ["Tin Mug", "Tin Mug ", "TIN  MUG", "Tin\u{a0}Mug", "Tin\tMug", "Tin Mug\u{200b}", "Ｔin Mug"],
  ["Zoé's", "Zoe\u{301}'s", "Zoé\u{2019}s", "\u{200f}Zoé's\u{fe0f}"],
  ["Zoe's"],
]

pub fn look_the_same(one: Str, other: Str) -> Bool {
  one == other or lookalike_names.any(names => names.has(one) and names.has(other))
}

pub fn World.category(self, id: Str) -> CategoryEntry {
  @categories.first_where(category => category.id == id) else panic("the world lists it")
}

pub fn World.is_in_any(self, id: Str, outer_ids: [Text]) -> Bool {
  outer_ids.has(id) or (@category(id).parent is some(parent) and @is_in_any(parent, outer_ids))
}

pub fn World.is_excluded(self, row: Int) -> Bool {
  product = @products[row]
  @is_in_any(product.category, @rules.excludes.categories)
    or is_from_any(product, @rules.excludes.brands)
    or @rules.excludes.skus.has(product.sku)
}

pub fn World.counts(self, row: Int, scope: ScopeEntry) -> Bool {
  product = @products[row]
  if @is_excluded(row) { return false }
  if scope.categories is some(ids) and not @is_in_any(product.category, ids) { return false }
  if scope.brands is some(brands) and not is_from_any(product, brands) { return false }
  if scope.skus is some(skus) and not skus.has(product.sku) { return false }
  true
}

pub fn World.cents(self, units: [Int]) -> Int { units.sum(row => @products[row].price.units) }

fn without(units: [Int], at: Int) -> Units { units[..at] + units[at + 1..] }

fn World.can_fill(self, places: [ScopeEntry], units: [Int]) -> Bool {
  place = places.first() else return true
  for at, row in units {
    if at > 0 and units[at - 1] == row { continue }  // One just like it has been tried.
    if @counts(row, place) and @can_fill(places[1..], without(units, at)) { return true }
  }

  false
}

// Dates are compared as they're written, year first.
pub fn World.obstacles(self) -> List<Obstacle> {
  var found = List<Obstacle>()
  if @rules.first_order_only and @previous_orders != 0 { found.push(:not_first_order) }
  if @rules.starts is some(first) and "{@date}" < "{first}" { found.push(:not_started(first)) }
  if @rules.ends is some(last) and "{last}" < "{@date}" { found.push(:expired(last)) }
  found
}

fn World.is_eligible(self) -> Bool { @obstacles().is_empty() }

// Returns what the discount is for, if none of the units would get it.
pub fn World.undiscounted_scope(self, units: [Int]) -> ScopeEntry? {
  scope = try @rules.discount?.of
  if units.any(row => @counts(row, scope) and @products[row].price != 0) { none } else { scope }
}

// Adds the discount's scope if the units wouldn't meet it, unless it would be worded as another is.
fn World.with_discount(self, scopes: [ScopeEntry], units: [Int]) -> List<ScopeEntry> {
  last = @undiscounted_scope(units) else return scopes
  if scopes.any(scope => as_worded(scope) == as_worded(last)) { scopes } else { scopes + [last] }
}

// A product that's listed twice is only named once.
fn as_worded(scope: ScopeEntry) -> ScopeEntry {
  skus = scope.skus else return scope
  ScopeEntry { ..scope, skus: Set.of(skus).keys() }
}

pub fn World.saving_with(self, additions: [Int]) -> Int {
  discount = @rules.discount else return 0
  total = @cents((@basket + additions).filter(row => @counts(row, discount.of)))
  if discount.amount is some(amount) { return min(amount.units, total) }

  hundredths = total * (discount.percent else panic("it has one or the other"))
  rounded = hundredths / 100 + if hundredths % 100 >= 50 { 1 } else { 0 }
  if discount.cap is some(cap) and rounded > cap.units { cap.units } else { rounded }
}

pub fn World.extra(self, set: [Int]) -> Int { @cents(set) - @saving_with(set) }

// Returns each line's share of the saving. The leftover cents are handed out one at a time.
pub fn World.shares(self, scope: ScopeEntry) -> List<Int> {
  costs = @basket
    .chunks_by(row => row)
    .map(same => if @counts(same[0], scope) { @cents(same) } else { 0 })
  saving = @saving_with([])
  var shares = costs.map(cost => saving * cost / costs.sum())
  var remainders = costs.map(cost => saving * cost % costs.sum())
  while shares.sum() < saving {
    at = remainders.find_where(one => remainders.all(other => other <= one))
      else panic("one is the largest")
    shares[at] += 1
    remainders[at] = -1
  }

  shares
}

pub fn World.qualifies_with(self, additions: [Int]) -> Bool {
  units = @basket + additions
  @is_eligible()
    and units.any(row => @counts(row, ScopeEntry {}))
    and @rules.minimums.all(minimum => {
      @cents(units.filter(row => @counts(row, minimum.of))) >= minimum.amount.units
    })
    and @undiscounted_scope(units) is none
    and @can_fill(
      @rules.combination.flat_map(place => List.filled(place.quantity, place.of)),
      units,
    )
}

// Returns what's asked for by each condition that plenty of every product wouldn't meet.
pub fn World.hopeless_scopes(self) -> List<ScopeEntry> {
  one_of_each = List.filled_by(@products.size, row => row)
  minimums = @rules.minimums.map(minimum => minimum.of)
  places = @places().map(place => place.of)
  found = minimums.filter(scope => @cents(one_of_each.filter(row => @counts(row, scope))) == 0)
    + places.filter(scope => not @can_fill([scope], one_of_each))
  @with_discount(found, one_of_each)
}

// Every generated price but 0 is at least a coin, and no condition asks for more than 20 coins.
const plenty = 20

// Returns every unit in stock that the basket hasn't taken.
fn World.rest_of_stock(self) -> Units {
  List
    .filled_by(@products.size, row => {
      stock = @products[row].stock else return List.filled(plenty, row)
      List.filled(max(stock - @basket.count(other => other == row), 0), row)
    })
    .flat_map(units => units)
}

// Returns what's asked for by each condition that's still short with all of the stock added. The
// combination is filled a unit at a time, from its first place, which fills as much as can be.
pub fn World.understocked_scopes(self) -> List<ScopeEntry> {
  units = @basket + @rest_of_stock()
  var found = @rules.minimums
    .filter(minimum => @cents(units.filter(row => @counts(row, minimum.of))) < minimum.amount.units)
    .map(minimum => minimum.of)

  var filled = List<ScopeEntry>()
  for place in @places() {
    for _ in 0..place.quantity {
      if not @can_fill([place.of] + filled, units) {
        found.push(place.of)
        break
      }

      filled.push(place.of)
    }
  }

  @with_discount(found, units)
}

pub fn World.places(self) -> List<PlaceEntry> {
  asks_for_nothing = @rules.minimums.is_empty() and @rules.combination.is_empty()
  if asks_for_nothing { [PlaceEntry {}] } else { @rules.combination }
}

pub fn World.is_worth_suggesting(self, set: [Int]) -> Bool {
  for at, row in set {
    if @qualifies_with(without(set, at)) { return false }
    wanted = (@basket + set).count(other => other == row)
    if @products[row].stock is some(stock) and wanted > stock { return false }
  }

  is_near = if @limits.max_cost is some(most) {
    @cents(set) <= most.units
  } else {
    @extra(set) <= @cents(@basket)
  }

  is_near and @qualifies_with(set)
}

// Returns every set that may be suggested, each with its rows in order.
fn World.good_sets(self) -> List<Units> {
  var sets: List<Units> = [[]], good = List<Units>()
  for _ in 0..@limits.max_units {
    var larger = List<Units>()
    for set in sets {
      for row in (set.last() else 0)..@products.size { larger.push(set + [row]) }
    }

    good.append(larger.filter(set => @is_worth_suggesting(set)))
    sets = larger
  }

  good
}

// Returns the minimums that the basket would be short of, with these units added.
fn World.unmet_minimums(self, additions: [Int]) -> List<MinimumEntry> {
  @rules.minimums.filter(minimum => {
    @cents((@basket + additions).filter(row => @counts(row, minimum.of))) < minimum.amount.units
  })
}

// Returns the fewest further units of each of the basket's products that cover every shortfall, in
// the basket's order, if that's within the limit on units.
fn World.covering_sets(self) -> List<Units> {
  unmet = @unmet_minimums([])
  if unmet.is_empty() { return [] }

  @basket
    .filter(row => @cents([row]) != 0 and unmet.all(minimum => @counts(row, minimum.of)))
    .filter_map(row => {
      var set: Units = [row]
      while not @unmet_minimums(set).is_empty() { set.push(row) }
      if set.size <= @limits.max_units { set } else { none }
    })
}

// Returns the top-up that goes with these suggestions. Like them, it has to be in stock and to make
// the code work.
pub fn World.top_up(self, suggested: [Units]) -> Units? {
  if suggested.is_empty() { return none }
  good = @covering_sets().filter(set => @is_worth_suggesting(set))
  best = try good.first_where(set => good.all(other => @rank(set) <= @rank(other)))
  if suggested.has(best) { none } else { best }
}

fn one_in(edit rng: Rng, odds: Int) -> Bool { rng.below(odds) == 0 }

fn one_of(edit rng: Rng, names: [Text]) -> Text { names[rng.below(names.size)] }

// One time in `odds`, returns one or two of the names.
fn some_of(edit rng: Rng, names: [Text], odds: Int) -> List<Text>? {
  if not one_in(edit rng, odds) { return none }
  List.filled_by(1 + rng.below(2), _ => one_of(edit rng, names))
}

const category_ids: List<Text> = ["a", "A", "aa", "b", "c", "d"]
const all_brands: List<Text> = brand_spellings.flat_map(spellings => spellings)
const common_names: List<Text> = lookalike_names.flat_map(names => names)
const all_skus: List<Text> = ["0", "1", "2", "3", "4", "5", "6", "7"]

// These are in order, and have neighbors across the end of a year and of a month.
const all_days: List<Text> = [
  "1969-07-20", "2026-12-31", "2027-01-01", "2027-01-31", "2027-02-01", "9999-12-31",
]

// Makes a forest of any shape, and lists it in any order.
fn random_categories(edit rng: Rng) -> List<CategoryEntry> {
  var ids = copy category_ids
  rng.shuffle(edit ids)
  var entries = List.filled_by(ids.size, at => CategoryEntry {
    id: ids[at],
    name: if one_in(edit rng, 2) { one_of(edit rng, common_names) } else { "Aisle {at}" },
    parent: if at == 0 or one_in(edit rng, 5) { none } else { one_of(edit rng, ids[..at]) },
  })

  rng.shuffle(edit entries)
  entries
}

fn random_scope(edit rng: Rng) -> ScopeEntry {
  ScopeEntry {
    categories: some_of(edit rng, category_ids, 2),
    brands: some_of(edit rng, all_brands, 4),
    skus: some_of(edit rng, all_skus, 8),
  }
}

fn random_discount(edit rng: Rng, coin: Int) -> DiscountEntry {
  of = random_scope(edit rng)
  amount = Money.units(coin * (1 + rng.below(12)))
  if one_in(edit rng, 3) { return DiscountEntry { amount, of } }

  percent = [50, 100, 1 + rng.below(100), 1 + rng.below(100)][rng.below(4)]
  DiscountEntry { percent, cap: if one_in(edit rng, 3) { amount } else { none }, of }
}

fn random_rules(edit rng: Rng, code: Str, coin: Int) -> PromotionEntry {
  days = [one_of(edit rng, all_days), one_of(edit rng, all_days)].sorted()
  PromotionEntry {
    code,
    first_order_only: one_in(edit rng, 4),
    starts: if one_in(edit rng, 4) { sample.date(days[0]) } else { none },
    ends: if one_in(edit rng, 4) { sample.date(days[1]) } else { none },
    excludes: ExclusionsEntry {
      categories: some_of(edit rng, category_ids, 6) else [],
      brands: some_of(edit rng, all_brands, 6) else [],
      skus: some_of(edit rng, all_skus, 4) else [],
    },
    minimums: List.filled_by(rng.below(3), _ => {
      MinimumEntry { amount: Money.units(coin * (1 + rng.below(20))), of: random_scope(edit rng) }
    }),
    combination: List.filled_by(rng.below(4), _ => {
      PlaceEntry { quantity: 1 + rng.below(2), of: random_scope(edit rng) }
    }),
    discount: if one_in(edit rng, 2) { random_discount(edit rng, coin) } else { none },
  }
}

// Every amount is a few coins, so that ties and exact totals are common. `coin` is in cents.
pub fn random_world(edit rng: Rng, coin: Int = 1) -> World {
  products = all_skus.map(sku => ProductEntry {
    sku,
    name: if one_in(edit rng, 3) { one_of(edit rng, common_names) } else { "Product {sku}" },
    category: one_of(edit rng, category_ids),
    price: Money.units(coin * rng.below(9)),
    brand: if one_in(edit rng, 5) { none } else { one_of(edit rng, all_brands) },
    stock: if one_in(edit rng, 3) { rng.below(3) } else { none },
  })

  World {
    categories: random_categories(edit rng),
    products,
    rules: random_rules(edit rng, one_of(edit rng, ["Été", "ÉTÉ "]), coin),
    other_promotions: [random_rules(edit rng, "Ete", coin), random_rules(edit rng, "Été2", coin)],
    typed_code: one_of(edit rng, ["Été", " été", "E\u{301}TE\u{301}"]),
    basket: List.filled_by(rng.below(5), _ => rng.below(all_skus.size)),
    previous_orders: if one_in(edit rng, 2) { 0 } else { 1 + rng.below(2) },
    date: sample.date(one_of(edit rng, all_days)),
    limits: Limits {
      max_units: 1 + rng.below(4),
      max_cost: if one_in(edit rng, 3) { none } else { Money.units(coin * rng.below(40)) },
      max_suggestions: 1 + rng.below(6),
    },
  }
}

pub fn World.store_entry(self) -> StoreEntry {
  promotions = @other_promotions[..1] + [@rules] + @other_promotions[1..]
  StoreEntry { currency_symbol: "€", categories: @categories, catalog: @products, promotions }
}

pub fn World.items(self) -> List<Item> {
  @basket.chunks_by(row => row).map(same => Item { sku: all_skus[same[0]], quantity: same.size })
}

pub fn World.shopper(self) -> Shopper { Shopper { previous_orders: @previous_orders, date: @date } }

pub fn World.run(self) -> Outcome {
  coupon.try_code(Store.of(@store_entry()), @typed_code, @shopper(), @items(), @limits)
    else panic("that's a spelling of the code")
}

// Returns how many suggestions were made.
fn compare(world: World) -> Int {
  explanation = world.run().explanation
  expect (explanation.verdict == :accepted) == world.qualifies_with([])
  expect (explanation.verdict == :ineligible) == not world.is_eligible()
  expect explanation.assessment.obstacles == world.obstacles()
  expect explanation.assessment.spending.map(each => each.counted.units)
    == world.rules.minimums.map(minimum => {
      world.cents(world.basket.filter(row => world.counts(row, minimum.of)))
    })

  if world.rules.discount is some(discount) and world.qualifies_with([]) {
    saving = explanation.saving else panic("a code that works should give its saving")
    expect saving.total.units == world.saving_with([])
    expect saving.shares.map(share => share.units) == world.shares(discount.of)
  } else {
    expect explanation.saving is none
  }

  expect not explanation.search_was_cut_short
  expect world.ranks_of(explanation) == world.best_ranks()
  explanation.suggestions.size
}

// Suggestions are in order of extra, size and cost. Where sets tie on all, any of them will do.
type Rank = (Int, Int, Int)

fn World.rank(self, set: [Int]) -> Rank { (@extra(set), set.size, @cents(set)) }

fn World.best_ranks(self) -> List<Rank> {
  ranks = @good_sets().map(set => @rank(set)).sorted()
  in_order_of_choice(ranks).first_items(@limits.max_suggestions).sorted()
}

// The first is always chosen, and then those with the fewest units, earliest first.
fn in_order_of_choice(ranks: [Rank]) -> List<Rank> {
  if ranks.is_empty() { [] } else { ranks[..1] + ranks[1..].sorted_by(rank => rank.1) }
}

fn units_in(suggestion: Suggestion) -> Units {
  suggestion.additions.flat_map(line => {
    List.filled(line.quantity, all_skus.find(line.product.sku) else panic("it's in the catalog"))
  })
}

// Returns the rank of each suggestion, having checked that they're all good and all different, and
// that the top-up is the one that goes with them.
fn World.ranks_of(self, explanation: Explanation) -> List<Rank> {
  sets = explanation.suggestions.map(units_in)
  expect explanation.top_up.map(units_in) == @top_up(sets)
  if explanation.top_up is some(top_up) {
    set = units_in(top_up)
    expect (top_up.cost.units, top_up.saving.units, top_up.extra().units)
      == (@cents(set), @saving_with(set), @extra(set))
  }

  expect sets.all(set => set.is_sorted() and 1 <= set.size <= @limits.max_units)
  expect sets.all(set => @is_worth_suggesting(set)) and Set.of(sets).size == sets.size
  expect explanation.suggestions.map(each => each.cost.units) == sets.map(set => @cents(set))
  expect explanation.suggestions.map(each => each.saving.units)
    == sets.map(set => @saving_with(set))
  expect explanation.suggestions.map(each => each.extra().units) == sets.map(set => @extra(set))
  sets.map(set => @rank(set))
}

// Gives the search more and more steps, until it finishes. Returns how many of the runs that were
// cut short had a suggestion.
fn compare_when_hurried(take world: World) -> Int {
  best = world.best_ranks()
  var earlier = List<Rank>(), partial_answers = 0
  world.limits.max_steps = 0
  loop {
    explanation = world.run().explanation
    expect (explanation.verdict == :accepted) == world.qualifies_with([])
    ranks = world.ranks_of(explanation)

    // A search that doesn't say that it stopped early has missed nothing.
    if not explanation.search_was_cut_short {
      expect ranks == best
      return partial_answers
    }

    // One that does is still in order, and is no worse for having had more steps.
    expect explanation.verdict == :falls_short
    expect ranks.is_sorted() and earlier.size <= ranks.size <= best.size
    chosen = in_order_of_choice(ranks)
    for at, rank in in_order_of_choice(earlier) {
      expect if at == 0 { chosen[0] <= rank } else { (chosen[at].1, chosen[at]) <= (rank.1, rank) }
    }

    if not ranks.is_empty() { partial_answers += 1 }
    earlier = ranks
    world.limits.max_steps += 1 + world.limits.max_steps / 3
  }
}

test "agrees with the model" (seed: u64) {
  var rng = random.new(seed)
  _ = compare(random_world(edit rng))
}

test "agrees with the model on fixed stores, many of which are near misses" {
  set_time_limit(120s)
  var rng = random.new(1), near_misses = 0
  for _ in 0..4_500 {
    if compare(random_world(edit rng)) > 0 { near_misses += 1 }
  }

  expect near_misses > 600
}

// Few conditions and wide scopes leave many sets to choose among, and the discount is for about
// half of the products.
fn discounted_world(edit rng: Rng) -> World {
  var world = random_world(edit rng, coin: 5)
  for edit product in world.products { product.price = Money.units(rng.below(50)) }

  halves = List.filled_by(3, _ => ScopeEntry {
    skus: all_skus.filter(sku => sku == "0" or one_in(edit rng, 2)),
  })

  scopes = [ScopeEntry {}, halves[0]]
  world.rules = PromotionEntry {
    code: world.rules.code,
    minimums: scopes[..1 + rng.below(2)].map(of => MinimumEntry {
      amount: Money.units(1 + rng.below(150)),
      of,
    }),
    combination: List.filled(rng.below(2), PlaceEntry { of: halves[1] }),
    discount: DiscountEntry { ..random_discount(edit rng, 5), of: halves[2] },
  }

  if one_in(edit rng, 2) { world.limits.max_cost = none }
  world
}

test "agrees with the model on fixed stores where the discount often changes the order" {
  set_time_limit(120s)
  var rng = random.new(6), reordered = 0
  for _ in 0..1_500 {
    world = discounted_world(edit rng)
    _ = compare(world)
    if not world.run().explanation.suggestions.map(each => each.cost).is_sorted() { reordered += 1 }
  }

  expect reordered > 100
}

// Several of the basket's products could cover the minimums, often at the same price, and there's
// little room for them among the suggestions.
pub fn top_up_world(edit rng: Rng) -> World {
  var world = discounted_world(edit rng)
  for edit product in world.products { product.price = Money.units(10 * rng.below(6)) }

  world.basket = List.filled_by(2 + rng.below(4), _ => rng.below(all_skus.size))
  for edit minimum in world.rules.minimums {
    counted = world.basket.sum(row => world.products[row].price.units)
    minimum.amount = Money.units(1 + max(counted + rng.below(100) - 40, 0))
  }

  for edit place in world.rules.combination { place.quantity = 1 + rng.below(4) }
  if one_in(edit rng, 3) { world.rules.discount = none }
  world.limits.max_suggestions = 1 + rng.below(2)
  world
}

test "agrees with the model on fixed stores, many of which have a top-up" {
  set_time_limit(120s)
  var rng = random.new(7), offered = 0, past_a_better_one = 0
  for _ in 0..2_000 {
    world = top_up_world(edit rng)
    _ = compare(world)
    top_up = units_in(world.run().explanation.top_up else continue)
    offered += 1
    if world.covering_sets().any(set => world.rank(set) < world.rank(top_up)) {
      past_a_better_one += 1
    }
  }

  expect offered > 200 and past_a_better_one > 30
}

test "the top-up agrees with the model, however soon the search stops" (seed: u64) {
  var rng = random.new(seed)
  _ = compare_when_hurried(top_up_world(edit rng))
}

test "changing the basket is only said not to help if plenty of everything wouldn't" (seed: u64) {
  var rng = random.new(seed)
  world = random_world(edit rng)
  basket = List.filled_by(all_skus.size, row => List.filled(plenty, row)).flat_map(units => units)
  could_work = World { ..world, basket }.run().explanation.verdict == :accepted
  expect (world.run().explanation.verdict is :ineligible | :unattainable) == not could_work
}

// Nearly every product has a few units at most, so that the conditions compete for them.
pub fn low_stock_world(edit rng: Rng) -> World {
  var world = random_world(edit rng)
  for edit product in world.products {
    if not one_in(edit rng, 8) { product.stock = rng.below(3) }
  }

  world
}

test "a basket is said to fall short just when the rest of the stock would do" (seed: u64) {
  var rng = random.new(seed)
  world = low_stock_world(edit rng)
  expect (world.run().explanation.verdict is :accepted | :falls_short)
    == world.qualifies_with(world.rest_of_stock())
}

test "a search that runs out of steps only makes good suggestions, and says so" (seed: u64) {
  var rng = random.new(seed)
  _ = compare_when_hurried(random_world(edit rng))
}

test "searches of fixed stores run out of steps, many of them with a suggestion in hand" {
  set_time_limit(120s)
  var rng = random.new(2), partial_answers = 0
  for _ in 0..500 {
    partial_answers += compare_when_hurried(random_world(edit rng))
  }

  expect partial_answers > 100
}
