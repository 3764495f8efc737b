// Finds the conditions that a basket couldn't meet even with all the rest of the stock added.

part proofs/stock, proofs/pools

import ./allocation { Grid, Supply, can_fill, units_fitting }
import ./basket { Basket, Line, Quantity, units_held }
import ./catalog { Catalog, Count, Price, Product }
import ./combination { Place, completes }
import ./promotion { Assessment, Condition, Promotion, has_something_to_discount, is_sound }
import ./selection { Exclusions, Scope, counts_toward }
import ./spending { Minimum, cents_toward }
import ./vetting { are_in_stock }

// Returns the minimums that would stay out of reach, then the places that would stay short with as
// much of the combination filled as can be, and then the discount if nothing would get it.
// `assessment` is the promotion's, of this basket.
internal fn shortages(
  promotion: Promotion,
  assessment: Assessment,
  basket: Basket,
  catalog: Catalog,
) -> List<Condition> {
  proved require is_sound(assessment, promotion, basket.lines)

  // No purchase that the stock allows would reach a minimum that's named.
  claim every at, minimum in promotion.minimums {
    every additions: List<Line> {
      if result.has(:minimum(at)) and are_in_stock(additions, basket.lines, catalog) {
        cents_toward(basket.lines + additions, minimum.scope, promotion.exclusions)
          < minimum.amount.units
      }
    }
  } by {
    // No purchase is worth more than all the rest of the stock.
    out_of_reach_stays_short(promotion, minimum, additions, basket.lines, catalog)
  }

  // A place is only named if no such purchase would complete the combination.
  claim every additions: List<Line> {
    if result.any(condition => condition is :place(_))
        and are_in_stock(additions, basket.lines, catalog) {
      not can_complete(promotion, basket.lines + additions)
    }
  }

  // The discount is only named if no such purchase would have something to discount.
  claim every additions: List<Line> {
    if result.has(:discount) and are_in_stock(additions, basket.lines, catalog) {
      not has_something_to_discount(promotion, basket.lines + additions)
    }
  } by {
    if promotion.discount is some(discount) {
      out_of_reach_stays_short(promotion, discount.minimum(), additions, basket.lines, catalog)
    }
  }

  // So if anything is named, no such purchase meets every condition.
  claim every additions: List<Line> {
    if not result.is_empty() and are_in_stock(additions, basket.lines, catalog) {
      not meets_conditions(promotion, basket.lines + additions)
    }
  }

  // If nothing is named, one purchase meets every condition.
  claim if result.is_empty() and can_be_listed(promotion, basket.lines, catalog) {
    any additions: List<Line> {
      are_in_stock(additions, basket.lines, catalog)
        and meets_conditions(promotion, basket.lines + additions)
    }
  } by {
    all_the_rest_is_enough(promotion, basket.lines, catalog)
  }

  missing = missing_units(promotion, basket, catalog)
  found = promotion.conditions().filter(condition => {
    if condition is :place(at) { return missing[at] > 0 }
    shortfall = assessment.shortfall(condition)
    not can_make_up(shortfall, promotion.scope_of(condition), promotion, basket, catalog)
  })

  // Each condition is named just when the rest of the stock wouldn't meet it.
  prove every at, units in missing { found.has(:place(at)) == (units > 0) }
  prove every at, minimum in promotion.minimums {
    found.has(:minimum(at)) == not is_in_reach(promotion, minimum, basket.lines, catalog)
  }

  prove if promotion.discount is some(discount) {
    found.has(:discount) == not is_in_reach(promotion, discount.minimum(), basket.lines, catalog)
  }

  found
}

// Returns the stock that the basket hasn't taken, or none if there's no limit. `in_basket` is its
// `units_by_sku`.
pub fn units_left(product: Product, in_basket: Map<Text, Count>) -> Count? {
  stock = try product.stock
  max(stock - (in_basket.get(product.sku) else 0), 0)
}

// Returns whether the rest of the stock is worth at least the shortfall to the scope.
fn can_make_up(
  shortfall: Price,
  scope: Scope,
  promotion: Promotion,
  basket: Basket,
  catalog: Catalog,
) -> Bool {
  spec measure = Measure.cents(scope)
  spec wanted = shortfall.units
  claim result == (worth_left(promotion, measure, catalog.products, basket.lines, wanted) >= wanted)

  in_basket = basket.units_by_sku()
  var gap: i128 = shortfall.units  // A product's stock may be worth more than Money holds.
  for row, product in catalog.products {
    invariant gap
      == wanted - worth_left(promotion, measure, catalog.products[..row], basket.lines, wanted)

    if gap <= 0 { return true }
    if not promotion.adds_to(scope, product) { continue }
    units = units_left(product, in_basket) else return true
    gap -= i128(product.price.units) * units
  }

  gap <= 0
}

// The units that fit just the same places, by a flag for each place. They're counted together,
// since allocating a whole catalog product by product would be slow.
type Pools = Map<List<Bool>, i128>

// Returns how many units each place would still lack.
fn missing_units(promotion: Promotion, basket: Basket, catalog: Catalog) -> List<Count> {
  claim result.size == promotion.combination.size
  claim every additions: List<Line> {
    if not is_nothing(result) and are_in_stock(additions, basket.lines, catalog) {
      not can_complete(promotion, basket.lines + additions)
    }
  }

  claim if is_nothing(result) and can_be_listed(promotion, basket.lines, catalog) {
    can_complete(promotion, basket.lines + all_the_rest(promotion, catalog.products, basket.lines))
  }

  places = promotion.combination
  plenty = places.sum(place => i128(place.quantity))
  var pools = Pools()
  for row, line in basket.lines {
    invariant every fits: List<Bool> {
      pooled(pools, fits) == worth_of(promotion, :units(fits), basket.lines[..row])
    }

    fits = combination.fits(line.product, places, promotion.exclusions)
    pools.get_or_insert(fits, 0) += line.quantity
  }

  in_basket = basket.units_by_sku()
  var next_try = 0
  for row, product in catalog.products {
    invariant are_pools_of(pools, promotion, basket.lines, catalog.products[..row])

    // Most catalogs have enough long before their end, so try now and then with what's been seen.
    if row == next_try {
      missing = missing_from_pools(pools, places, plenty)
      proof full_pools_complete(pools, promotion, basket.lines, catalog, row)
      if missing.all(units => units == 0) { return missing }
      next_try = (row + 1) * 16
    }

    units: i128 = if units_left(product, in_basket) is some(left) { left } else { plenty }
    pools.get_or_insert(combination.fits(product, places, promotion.exclusions), 0) += units
  }

  proof full_pools_complete(pools, promotion, basket.lines, catalog, catalog.products.size)
  proof short_pools_cannot_complete(pools, promotion, basket.lines, catalog)
  missing_from_pools(pools, places, plenty)
}

// Fills as much as can be, and returns what each place lacks. `plenty` is what they need in all.
fn missing_from_pools(pools: Pools, places: [Place], plenty: i128) -> List<Count> {
  claim pools_fill(pools, places, plenty, is_nothing(result))

  needs = places.map(place => place.quantity)
  supplies = supplies_of(pools, plenty)
  used = allocation.allocate(supplies, needs)
  List<Count>.filled_by(needs.size, at => needs[at] - allocation.filled(used, at))
}

// Takes up to `plenty` from each pool. That may be more than one Supply holds.
fn supplies_of(pools: Pools, plenty: i128) -> List<Supply> {
  claim are_drawn_from(result, pools, plenty)

  var supplies = List<Supply>()
  for fits, in_pool in pools {
    var rest = min(in_pool, plenty)
    spec before = supplies
    while rest > 0 {
      invariant every each: List<Bool> {
        units_fitting(supplies, each)
          == units_fitting(before, each)
            + if each == fits { drawn(pools, each, plenty) - max(rest, 0) } else { 0 }
      }

      units = Quantity(min(rest, Int.max_value()))
      supplies.push(Supply { units, fits })
      rest -= units
    }
  }

  supplies
}

pub spec fn can_complete(promotion: Promotion, lines: [Line]) -> Bool {
  any used: Grid {
    completes(used, promotion.combination, lines, promotion.exclusions)
  }
}

pub spec fn meets_conditions(promotion: Promotion, lines: [Line]) -> Bool {
  can_complete(promotion, lines)
    and has_something_to_discount(promotion, lines)
    and every minimum in promotion.minimums {
      cents_toward(lines, minimum.scope, promotion.exclusions) >= minimum.amount.units
    }
}

// A basket that held the whole catalog, once for each place and once more, wouldn't have more lines
// than a list can.
pub spec fn can_be_listed(promotion: Promotion, lines: [Line], catalog: Catalog) -> Bool {
  lines.size + catalog.products.size * (promotion.combination.size + 1) <= 1 << 48
}
