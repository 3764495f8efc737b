import ./basket { Item }
import ./catalog { ProductEntry }
import ./sample { Shop, coffee_shop }
import ./spending { Minimum }

// `conditions` are a promotion's fields in JSON.
fn findings_for(
  conditions: Str,
  items: [(Str, Int)],
  limits: Limits = Limits {},
  shop: Shop = coffee_shop,
) -> Findings {
  store = shop.with_promotion("A", conditions).load()
  offer = store.promotion("A") else panic("the code is A")
  basket = sample.basket(items, shop)
  find_additions(offer, offer.assess(sample.shopper(), basket), basket, store.catalog, limits)
}

fn Findings.rows(self) -> List<Text> {
  @suggestions.map(each => {
    lines = each.additions.map(line => "{line.quantity} {line.product.sku}")
    "{lines.join(" + ")} = {each.cost}"
  })
}

const spend_31 = `"minimums": [{"amount": 31}]`

test "the cheapest set comes first, and the others are those with the fewest units" {
  expect findings_for(spend_31, [("house", 2)], Limits { max_suggestions: 1 }).rows()
    == ["2 filters = 7.00"]
  expect findings_for(spend_31, [("house", 2)]).rows()
    == ["2 filters = 7.00", "1 mug = 8.00", "1 lux = 9.00"]
}

test "the chosen sets are listed cheapest first, and a tie goes to fewer units" {
  shop = coffee_shop.with_price("taster", 4)
  expect findings_for(spend_31, [("house", 2)], Limits { max_suggestions: 7 }, shop).rows() == [
    "2 filters = 7.00",
    "1 taster + 1 filters = 7.50",
    "1 mug = 8.00",
    "2 taster = 8.00",
    "1 lux = 9.00",
    "1 decaf = 10.50",
    "1 house = 12.00",
  ]
}

test "the limits say what's a near miss" {
  expect findings_for(spend_31, [("house", 2)], Limits { max_cost: 7 }).rows()
    == ["2 filters = 7.00"]
  expect findings_for(spend_31, [("house", 2)], Limits { max_units: 1 }).rows()
    == ["1 mug = 8.00", "1 lux = 9.00", "1 decaf = 10.50"]

  // Any set would cost more than the basket does.
  expect findings_for(spend_31, [("house", 1)])
    == Findings { suggestions: [], was_cut_short: false }
}

test "nothing is suggested that's excluded or out of stock" {
  conditions = `"excludes": {"brands": ["Lux"]}, `
    + `"minimums": [{"amount": 9.75, "of": {"categories": ["coffee"]}}]`
  expect findings_for(conditions, [("taster", 1), ("card", 1)]).rows()
    == ["1 decaf = 10.50", "1 house = 12.00"]
}

test "one addition may fill a place and reach a minimum together" {
  conditions = spend_31 + `, "combination": [{"of": {"categories": ["mugs"]}}]`
  shop = coffee_shop.with_stock("cup", 0)
  expect findings_for(conditions, [("house", 2)], shop: shop).rows() == ["1 mug = 8.00"]
}

test "an addition may free a unit for the place that's short" {
  conditions = `"combination": [{"of": {"categories": ["gear"]}}, {"of": {"skus": ["mug"]}}]`
  shop = coffee_shop.with_free_leaflet().with_stock("cup", 0)
  expect findings_for(conditions, [("mug", 1)], shop: shop).rows()
    == ["1 leaflet = 0.00", "1 filters = 3.50", "1 mug = 8.00"]
}

test "a search that runs out of steps says so, and keeps what it found" {
  findings = findings_for(spend_31, [("house", 2)], Limits { max_steps: 7 })
  expect findings.was_cut_short and findings.rows() == ["1 mug = 8.00"]
}

test "nothing is suggested that would make the basket too large to add up" {
  most = Int.max_value()
  mug = `"combination": [{"of": {"skus": ["mug"]}}]`
  shop = coffee_shop.with_free_leaflet()
  expect findings_for(mug, [("leaflet", most)], Limits { max_cost: 8 }, shop).rows().is_empty()
  expect findings_for(mug, [("leaflet", most - 1)], Limits { max_cost: 8 }, shop).rows()
    == ["1 mug = 8.00"]
  expect findings_for(mug, [("house", most / 1200)]).rows().is_empty()
}

test "one dear product doesn't make the search try every pair of cheap ones" {
  entries = List.filled_by(1_001, row => ProductEntry {
    sku: "{row}",
    name: "Mug {row}",
    category: "mugs",
    price: if row == 0 { 100 } else { Money.units(row) },
  })

  mugs = Catalog.of(entries, sample.tree())
  offer = Promotion { code: "A", minimums: [Minimum { amount: 150 }] }
  basket = Basket.of([Item { sku: "0" }], mugs)
  findings = find_additions(offer, offer.assess(sample.shopper(), basket), basket, mugs, Limits {
    max_steps: 100,
  })

  expect findings.rows() == ["1 0 = 100.00"] and not findings.was_cut_short
}
