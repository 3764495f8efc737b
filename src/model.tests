// Compares the whole library with a slow model on small generated stores. The model reads the
// store's own entries, tries every arrangement and every set, and calls nothing of the library's.

import ./basket { Basket, Item }
import ./catalog { Money, ProductEntry }
import ./categories { CategoryEntry }
import ./coupon
import ./promotion { Shopper }
import ./sample
import ./search { Limits }
import ./store {
  ExclusionsEntry, MinimumEntry, PlaceEntry, PromotionEntry, ScopeEntry, Store, StoreEntry,
}
import random { Rng }

// A basket or a set of additions, as a product's row in the catalog for each unit.
type Units = List<Int>

data World {
  products: List<ProductEntry>,
  rules: PromotionEntry,
  basket: Units,
  previous_orders: Int,
  limits: Limits,
}

// A category's id begins with its parent's.
const category_ids: List<Text> = ["a", "aa", "aaa", "ab", "b"]

fn is_in_any(product: ProductEntry, categories: [Text]) -> Bool {
  categories.any(id => product.category.starts_with(id))
}

fn is_from_any(product: ProductEntry, brands: [Text]) -> Bool {
  product.brand is some(brand) and brands.has(brand)
}

fn World.counts(self, row: Int, scope: ScopeEntry) -> Bool {
  product = @products[row]
  excludes = @rules.excludes
  if is_in_any(product, excludes.categories) or is_from_any(product, excludes.brands) {
    return false
  }

  if excludes.skus.has(product.sku) { return false }
  if scope.categories is some(ids) and not is_in_any(product, ids) { return false }
  if scope.brands is some(brands) and not is_from_any(product, brands) { return false }
  if scope.skus is some(skus) and not skus.has(product.sku) { return false }
  true
}

fn World.cents(self, units: [Int]) -> Int { units.sum(row => @products[row].price.units) }

fn without(units: [Int], at: Int) -> Units { units[..at] + units[at + 1..] }

fn World.can_fill(self, places: [ScopeEntry], units: [Int]) -> Bool {
  place = places.first() else return true
  for at, row in units {
    if @counts(row, place) and @can_fill(places[1..], without(units, at)) { return true }
  }

  false
}

fn World.is_eligible(self) -> Bool { not @rules.first_order_only or @previous_orders == 0 }

fn World.qualifies_with(self, additions: [Int]) -> Bool {
  units = @basket + additions
  @is_eligible()
    and units.any(row => @counts(row, ScopeEntry {}))
    and @rules.minimums.all(minimum => {
      @cents(units.filter(row => @counts(row, minimum.of))) >= minimum.amount.units
    })
    and @can_fill(
      @rules.combination.flat_map(place => List.filled(place.quantity, place.of)),
      units,
    )
}

fn World.is_worth_suggesting(self, set: [Int]) -> Bool {
  for at, row in set {
    if @qualifies_with(without(set, at)) { return false }
    wanted = (@basket + set).count(other => other == row)
    if @products[row].stock is some(stock) and wanted > stock { return false }
  }

  @cents(set) <= (@limits.max_cost?.units else @cents(@basket)) and @qualifies_with(set)
}

// Returns every set that may be suggested, each with its rows in order.
fn World.good_sets(self) -> List<Units> {
  var sets: List<Units> = [[]], good = List<Units>()
  for _ in 0..@limits.max_units {
    var larger = List<Units>()
    for set in sets {
      for row in (set.last() else 0)..@products.size { larger.push(set + [row]) }
    }

    good.append(larger.filter(set => @is_worth_suggesting(set)))
    sets = larger
  }

  good
}

fn one_in(edit rng: Rng, odds: Int) -> Bool { rng.below(odds) == 0 }

fn one_of(edit rng: Rng, names: [Text]) -> Text { names[rng.below(names.size)] }

// One time in `odds`, returns one or two of the names.
fn some_of(edit rng: Rng, names: [Text], odds: Int) -> List<Text>? {
  if not one_in(edit rng, odds) { return none }
  List.filled_by(1 + rng.below(2), _ => one_of(edit rng, names))
}

const all_brands: List<Text> = ["x", "y", "z"]
const all_skus: List<Text> = ["0", "1", "2", "3", "4", "5", "6", "7"]

fn random_scope(edit rng: Rng) -> ScopeEntry {
  ScopeEntry {
    categories: some_of(edit rng, category_ids, 2),
    brands: some_of(edit rng, all_brands, 4),
    skus: some_of(edit rng, all_skus, 8),
  }
}

// Prices are a few cents, so that ties and exact totals are common.
fn random_world(edit rng: Rng) -> World {
  products = all_skus.map(sku => ProductEntry {
    sku,
    name: sku,
    category: one_of(edit rng, category_ids),
    price: Money.units(rng.below(9)),
    brand: if one_in(edit rng, 5) { none } else { one_of(edit rng, all_brands) },
    stock: if one_in(edit rng, 3) { rng.below(3) } else { none },
  })

  rules = PromotionEntry {
    code: "A",
    first_order_only: one_in(edit rng, 4),
    excludes: ExclusionsEntry {
      categories: some_of(edit rng, category_ids[1..], 6) else [],
      brands: some_of(edit rng, all_brands, 6) else [],
      skus: some_of(edit rng, all_skus, 4) else [],
    },
    minimums: List.filled_by(rng.below(3), _ => {
      MinimumEntry { amount: Money.units(1 + rng.below(20)), of: random_scope(edit rng) }
    }),
    combination: List.filled_by(rng.below(4), _ => {
      PlaceEntry { quantity: 1 + rng.below(2), of: random_scope(edit rng) }
    }),
  }

  World {
    products,
    rules,
    basket: List.filled_by(rng.below(5), _ => rng.below(all_skus.size)),
    previous_orders: rng.below(2),
    limits: Limits {
      max_units: 1 + rng.below(4),
      max_cost: if one_in(edit rng, 3) { none } else { Money.units(rng.below(40)) },
      max_suggestions: 1 + rng.below(6),
    },
  }
}

// Returns how many suggestions were made.
fn compare(world: World) -> Int {
  categories = category_ids.map(id => {
    CategoryEntry { id, name: id, parent: if id.size > 1 { id[..id.size - 1] } else { none } }
  })

  shop = Store.of(StoreEntry { categories, catalog: world.products, promotions: [world.rules] })
  items = world.basket
    .chunks_by(row => row)
    .map(same => Item { sku: all_skus[same[0]], quantity: same.size })
  explanation = coupon.explain(
    shop.promotion("A") else panic("the code is A"),
    Shopper { previous_orders: world.previous_orders, date: sample.date("2027-01-06") },
    Basket.of(items, shop.catalog),
    shop.catalog,
    world.limits,
  )

  expect (explanation.verdict == :accepted) == world.qualifies_with([])
  expect (explanation.verdict == :ineligible) == not world.is_eligible()
  expect explanation.assessment.spending.map(each => each.counted.units)
    == world.rules.minimums.map(minimum => {
      world.cents(world.basket.filter(row => world.counts(row, minimum.of)))
    })

  // Where sets tie on both cost and size, any of them will do.
  good = world.good_sets()
  sets: List<Units> = explanation.suggestions.map(suggestion => {
    suggestion.additions.flat_map(line => {
      List.filled(line.quantity, all_skus.find(line.product.sku) else panic("it's in the catalog"))
    })
  })

  best = good.map(set => (world.cents(set), set.size)).sorted()
  expect sets.map(set => (world.cents(set), set.size))
    == best.first_items(world.limits.max_suggestions)
  expect sets.all(set => good.has(set)) and Set.of(sets).size == sets.size
  expect explanation.suggestions.map(each => each.cost.units) == sets.map(set => world.cents(set))
  expect not explanation.search_was_cut_short
  sets.size
}

test "agrees with the model" (seed: u64) {
  var rng = random.new(seed)
  _ = compare(random_world(edit rng))
}

test "agrees with the model on fixed stores, many of which are near misses" {
  var rng = random.new(1), near_misses = 0
  for _ in 0..3_000 {
    if compare(random_world(edit rng)) > 0 { near_misses += 1 }
  }

  expect near_misses > 400
}
