// Finds the conditions that a basket couldn't meet even with all the rest of the stock added.

part proofs/stock

import ./allocation { Supply }
import ./basket { Basket, Line, Quantity, units_held }
import ./catalog { Catalog, Count, Price, Product }
import ./combination { Place }
import ./promotion { Assessment, Condition, Promotion, is_sound }
import ./selection { Exclusions, Scope, counts_toward }
import ./spending { Minimum, cents_toward }
import ./vetting { are_in_stock }

// Returns the minimums that would stay out of reach, and then the places that would stay short with
// as much of the combination filled as can be. `assessment` is the promotion's, of this basket.
pub fn shortages(
  promotion: Promotion,
  assessment: Assessment,
  basket: Basket,
  catalog: Catalog,
) -> List<Condition> {
  proved require is_sound(assessment, promotion, basket.lines)

  // No purchase that the stock allows would reach a minimum that's named.
  claim every at, minimum in promotion.minimums {
    every additions: List<Line> {
      if result.has(:minimum(at)) and are_in_stock(additions, basket.lines, catalog) {
        cents_toward(basket.lines + additions, minimum.scope, promotion.exclusions)
          < minimum.amount.units
      }
    }
  } by {
    cents_are_worth(promotion, minimum.scope, basket.lines + additions)
    cents_are_worth(promotion, minimum.scope, basket.lines)
    no_purchase_is_worth_more(
      promotion,
      :cents(minimum.scope),
      additions,
      basket.lines,
      catalog,
      assessment.spending[at].shortfall.units,
    )
  }

  var found = List<Condition>()
  for at, minimum in promotion.minimums {
    invariant every condition in found {
      condition is :minimum(done)
        and done < at
        and not is_in_reach(promotion, promotion.minimums[done], basket.lines, catalog)
    }

    shortfall = assessment.spending[at].shortfall
    if not can_make_up(shortfall, minimum, promotion, basket, catalog) { found.push(:minimum(at)) }
  }

  for at, units in missing_units(promotion, basket, catalog) {
    invariant every condition in found {
      if condition is :minimum(done) {
        done < promotion.minimums.size
          and not is_in_reach(promotion, promotion.minimums[done], basket.lines, catalog)
      }
    }

    if units > 0 { found.push(:place(at)) }
  }

  found
}

// Returns the stock that the basket hasn't taken, or none if there's no limit. `in_basket` is its
// `units_by_sku`.
pub fn units_left(product: Product, in_basket: Map<Text, Count>) -> Count? {
  stock = try product.stock
  max(stock - (in_basket.get(product.sku) else 0), 0)
}

fn can_make_up(
  shortfall: Price,
  minimum: Minimum,
  promotion: Promotion,
  basket: Basket,
  catalog: Catalog,
) -> Bool {
  spec measure = Measure.cents(minimum.scope)
  claim result
    == (worth_left(promotion, measure, catalog.products, basket.lines, shortfall.units)
      >= shortfall.units)

  in_basket = basket.units_by_sku()
  var gap: i128 = shortfall.units  // A product's stock may be worth more than Money holds.
  for row, product in catalog.products {
    invariant gap
      == shortfall.units
        - worth_left(promotion, measure, catalog.products[..row], basket.lines, shortfall.units)

    proof part_is_worth_less(
      promotion, measure, catalog.products, row, basket.lines, shortfall.units,
    )
    proof part_is_worth_less(
      promotion,
      measure,
      catalog.products,
      row + 1,
      basket.lines,
      shortfall.units,
    )

    if gap <= 0 { return true }
    if not minimum.is_helped_by(product, promotion.exclusions) { continue }
    units = units_left(product, in_basket) else return true
    gap -= i128(product.price.units) * units
  }

  gap <= 0
}

// The units that fit just the same places, by a flag for each place. They're counted together,
// since sharing out a whole catalog product by product would be slow.
type Pools = Map<List<Bool>, i128>

// Returns how many units each place would still lack.
fn missing_units(promotion: Promotion, basket: Basket, catalog: Catalog) -> List<Count> {
  places = promotion.combination
  plenty = places.sum(place => i128(place.quantity))
  var pools = Pools()
  for line in basket.lines {
    fits = combination.fits(line.product, places, promotion.exclusions)
    pools.get_or_insert(fits, 0) += line.quantity
  }

  in_basket = basket.units_by_sku()
  var next_try = 0
  for row, product in catalog.products {
    // Most catalogs have enough long before their end, so try now and then with what's been seen.
    if row == next_try {
      missing = share_out(pools, places, plenty)
      if missing.all(units => units == 0) { return missing }
      next_try = (row + 1) * 16
    }

    units: i128 = if units_left(product, in_basket) is some(left) { left } else { plenty }
    pools.get_or_insert(combination.fits(product, places, promotion.exclusions), 0) += units
  }

  share_out(pools, places, plenty)
}

// Fills as much as can be, and returns how many units each place lacks. `plenty` would fill them
// all.
fn share_out(pools: Pools, places: [Place], plenty: i128) -> List<Count> {
  needs = places.map(place => place.quantity)
  used = allocation.allocate(supplies_of(pools, plenty), needs)
  List<Count>.filled_by(needs.size, at => needs[at] - allocation.filled(used, at))
}

// Takes up to `plenty` from each pool. That may be more than one Supply holds.
fn supplies_of(pools: Pools, plenty: i128) -> List<Supply> {
  var supplies = List<Supply>()
  for fits, pooled in pools {
    var rest = min(pooled, plenty)
    while rest > 0 {
      units = Quantity(min(rest, Int.max_value()))
      supplies.push(Supply { units, fits })
      rest -= units
    }
  }

  supplies
}
