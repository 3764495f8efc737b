// Sorts the catalog into the products that could help a basket. Most of them differ only in name or
// price, so the search can decide on a kind and a price before it looks at any product.

import ./basket { Basket, Quantity }
import ./catalog { Catalog, Price }
import ./combination { Place }
import ./promotion { Condition, Promotion }
import ./selection { Scope }
import ./stock

// The products that help with just the same conditions, and that all get the discount or all don't.
pub data Kind {
  counts: List<Bool>,  // There's a flag for each condition that needs more to be spent,
  fits: List<Bool>,    // and one for each place.
  is_discounted: Bool,
  tiers: List<Tier>,  // The cheapest is first, and there's at least one.
}

// The products of one kind that have the same price, in the catalog's order.
pub data Tier { price: Price, offers: List<Offer> }

// `available` is the stock that the basket hasn't taken, or none if there's no limit.
pub data Offer { catalog_row: Size, available: Quantity? }

// Returns the kinds in order of their lowest price. Products that help with nothing, cost more than
// `budget` or can't be had are left out.
pub fn find_kinds(
  promotion: Promotion,
  underspent: [Condition],
  places: [Place],
  basket: Basket,
  catalog: Catalog,
  budget: Price,
) -> List<Kind> {
  in_basket = basket.units_by_sku()
  scopes: List<read Scope> = underspent.map(condition => promotion.scope_of(condition))
  var groups = Map<(List<Bool>, List<Bool>, Bool), Map<Price, List<Offer>>>()
  for catalog_row, product in catalog.products {
    if product.price > budget { continue }

    var available: Quantity? = none
    if stock.units_left(product, in_basket) is some(units) {
      available = Quantity.of(units) else continue
    }

    counts = scopes.map(scope => promotion.adds_to(scope, product))
    fits = combination.fits(product, places, promotion.exclusions)
    if not counts.has(true) and not fits.has(true) { continue }

    is_discounted = promotion.discounts(product)
    edit by_price = groups.get_or_insert((counts, fits, is_discounted), Map())
    by_price.get_or_insert(product.price, []).push(Offer { catalog_row, available })
  }

  var kinds = groups.map(((counts, fits, is_discounted), by_price) => {
    tiers = by_price.map((price, offers) => Tier { price, offers })
    Kind { counts, fits, is_discounted, tiers: tiers.sorted_by(tier => tier.price) }
  })

  kinds.sort_by(kind => kind.tiers[0].price)
  kinds
}
