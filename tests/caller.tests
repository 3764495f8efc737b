// Does all that README.md says a caller can. `import coupon` gives just what another project gets.

import json
import time { Date }
import coupon {
  BasketError, CatalogError, CategoryEntry, DiscountEntry, ExclusionsEntry, Item, Limits,
  MinimumEntry, Outcome, PlaceEntry, ProductEntry, PromotionEntry, PromotionError, ScopeEntry,
  Shopper, Store, StoreEntry, TreeError,
}

const mugs = ScopeEntry { categories: ["mugs"] }

// The promotion's code is A.
fn entry_with(rules: PromotionEntry) -> StoreEntry {
  StoreEntry {
    categories: [CategoryEntry { id: "mugs", name: "Mugs" }],
    catalog: [
      ProductEntry { sku: "mug", name: "Mug", category: "mugs", price: 8 },
      ProductEntry { sku: "cup", name: "Cup", category: "mugs", price: 5, stock: 1 },
      ProductEntry { sku: "lux", name: "Mug", category: "mugs", price: 9, brand: "Lux" },
    ],
    promotions: [rules],
  }
}

// This doesn't come from src/sample.tests, since a caller has to be able to build one.
fn shopper() -> Shopper {
  Shopper { previous_orders: 1, date: Date.read("2027-01-07") else panic("that's a real date") }
}

fn try_rules(rules: PromotionEntry, items: [Item], limits: Limits = Limits {}) -> Outcome {
  coupon.try_code(Store.of(entry_with(rules)), "a", shopper(), items, limits)
    else panic("the code is A")
}

const half_off = PromotionEntry {
  code: "A",
  excludes: ExclusionsEntry { brands: ["Lux"] },
  minimums: [MinimumEntry { amount: 10, of: mugs }],
  combination: [PlaceEntry { of: mugs }],
  discount: DiscountEntry { percent: 50 },
}

test "a caller can read a near miss's marks, suggestions and top-up" {
  items = [Item { sku: "mug" }, Item { sku: "lux" }]
  outcome = try_rules(half_off, items, Limits { max_suggestions: 1 })
  expect outcome.basket.lines.map(line => line.product.label) == ["Mug (SKU mug)", "Mug (SKU lux)"]
  expect outcome.basket.cost == 17 and outcome.currency_symbol == "$"
  expect outcome.promotion.scope_of(:minimum(0)).categories[0].label == "Mugs"

  explanation = outcome.explanation
  expect explanation.verdict == :falls_short
  expect explanation.assessment.spending[0].marks == [:counts, :excluded(:brand("Lux"))]
  expect explanation.assessment.filling.marks[0] == [:counts]

  [cup] = explanation.suggestions else panic("just one was asked for")
  expect cup.additions.map(line => (line.quantity, line.product.label)) == [(1, "Cup")]
  expect cup.cost == 5 and cup.saving == 6.50 and cup.extra() == -1.50
  expect explanation.top_up?.cost == 8
}

test "a caller can read the saving, and the text" {
  outcome = try_rules(half_off, [Item { sku: "mug", quantity: 2 }, Item { sku: "lux" }])
  saving = outcome.explanation.saving else panic("the code works")
  expect saving.total == 8 and saving.shares == [8, 0]
  expect coupon.describe(outcome).starts_with("A works with this basket.")
}

test "a caller can read why no purchase would help" {
  first = try_rules(PromotionEntry { code: "A", first_order_only: true }, []).explanation
  expect first.verdict == :ineligible and first.assessment.obstacles == [:not_first_order]

  gone = PlaceEntry { of: ScopeEntry { brands: ["Gone"] } }
  unsold = try_rules(PromotionEntry { code: "A", combination: [gone] }, []).explanation
  expect unsold.verdict == :unattainable and unsold.dead_ends[0].description == "anything from Gone"

  cups = PlaceEntry { quantity: 2, of: ScopeEntry { skus: ["cup"] } }
  short = try_rules(PromotionEntry { code: "A", combination: [cups] }, [])
  expect short.explanation.verdict == :too_little_stock
  expect short.promotion.scope_of(short.explanation.shortages[0]).description == "Cup"
}

test "a caller can handle an unknown code, and each kind of failure" {
  entry = entry_with(half_off)
  shop = Store.from_json(json.encode(entry))
  expect coupon.try_code(shop, "B", shopper(), []) is none
  expect coupon.describe_unknown_code("B").starts_with("There's no promotion")
  expect coupon.try_code(shop, each("A", "B"), shopper(), [
    Item { sku: "jug" },
  ]) fails BasketError.unknown_product("jug")

  expect Store.from_json("[]") fails json.Error { .. }
  expect Store.of(StoreEntry {
    ..entry,
    categories: entry.categories + entry.categories,
  }) fails TreeError.repeated("mugs")

  expect Store.of(StoreEntry {
    ..entry,
    catalog: entry.catalog + entry.catalog,
  }) fails CatalogError.repeated("mug")

  expect Store.of(StoreEntry { ..entry, promotions: [half_off, half_off] }) fails PromotionError {
    code: "A",
    problem: :repeated,
  }
}
