import ./catalog { Brand }
import ./sample { coffee_shop }
import ./selection { Exclusions, Scope }
import ./spending { Minimum }

const shop = coffee_shop.with_free_leaflet().with_stock("cup", 0)

// The conditions are a minimum on anything but Lux, and a place for a mug.
fn kinds_for(items: [(Str, Int)], budget: Price) -> List<Kind> {
  places: List<Place> = [Place { scope: Scope { categories: [sample.category("mugs")] } }]
  exclusions = Exclusions { brands: [Brand("Lux")] }
  offer = Promotion {
    code: "A",
    exclusions,
    minimums: [Minimum { amount: 50 }],
    combination: places,
  }

  find_kinds(offer, [:minimum(0)], places, sample.basket(items, shop), sample.catalog(shop), budget)
}

fn skus_of(kind: Kind) -> List<Text> {
  products = sample.catalog(shop).products
  kind.tiers.flat_map(tier => tier.offers.map(offer => products[offer.catalog_row].sku))
}

test "products are grouped by what they help with, and those that can't help are left out" {
  kinds = kinds_for([], 12)
  expect kinds.map(kind => (kind.counts[0], kind.fits[0])) == [(true, false), (true, true)]
  expect skus_of(kinds[0]) == ["taster", "filters", "decaf", "house"]
    and skus_of(kinds[1]) == ["mug"]
}

test "what's in the basket comes out of the stock" {
  expect kinds_for([("taster", 1)], 4)[0].tiers[0].offers[0].available == 1
  expect skus_of(kinds_for([("taster", 1), ("taster", 1)], 4)[0]) == ["filters"]
  expect skus_of(kinds_for([("taster", 9)], 4)[0]) == ["filters"]
}
