// Shows that the pools can fill the combination just when some purchase could.

part of stock

spec fn is_nothing(missing: [Count]) -> Bool {
  every units in missing { units == 0 }
}

spec fn units_needed(places: [Place]) -> Int { places.sum(place => place.quantity) }

spec fn needs_of(places: [Place]) -> [Quantity] { places.map(place => place.quantity) }

spec fn pooled(pools: Pools, fits: List<Bool>) -> Int { pools.get(fits) else 0 }

spec fn drawn(pools: Pools, fits: List<Bool>, plenty: Int) -> Int {
  max(min(pooled(pools, fits), plenty), 0)
}

// The pools have the lines' units, and all that's left of these products.
spec fn are_pools_of(
  pools: Pools,
  promotion: Promotion,
  lines: [Line],
  products: [Product],
) -> Bool {
  every fits: List<Bool> {
    pooled(pools, fits)
      == worth_of(promotion, :units(fits), lines)
        + worth_left(promotion, :units(fits), products, lines, units_needed(promotion.combination))
  }
}

spec fn are_drawn_from(supplies: [Supply], pools: Pools, plenty: Int) -> Bool {
  every fits: List<Bool> { units_fitting(supplies, fits) == drawn(pools, fits, plenty) }
}

// `answer` says whether supplies that were drawn from the pools can fill every place.
spec fn pools_fill(pools: Pools, places: [Place], plenty: Int, answer: Bool) -> Bool {
  any supplies: List<Supply> {
    are_drawn_from(supplies, pools, plenty)
      and (every supply in supplies { supply.fits.size == places.size })
      and can_fill(supplies, needs_of(places)) == answer
  }
}

spec fn supplies_for(promotion: Promotion, lines: [Line]) -> [Supply] {
  lines.map(line => Supply { units: line.quantity, fits: fits_of(promotion, line.product) })
}

proof fn lines_are_supplies(promotion: Promotion, lines: [Line]) {
  spec supplies = supplies_for(promotion, lines)
  claim can_complete(promotion, lines) == can_fill(supplies, needs_of(promotion.combination))
  claim every fits: List<Bool> {
    units_fitting(supplies, fits) == worth_of(promotion, :units(fits), lines)
  }
}

proof fn full_pools_complete(
  pools: Pools,
  promotion: Promotion,
  lines: [Line],
  catalog: Catalog,
  end: Int,
) {
  require 0 <= end <= catalog.products.size
  require are_pools_of(pools, promotion, lines, catalog.products[..end])

  spec places = promotion.combination
  spec plenty = units_needed(places)
  spec rest = all_the_rest(promotion, catalog.products, lines)
  claim if pools_fill(pools, places, plenty, true) and can_be_listed(promotion, lines, catalog) {
    can_complete(promotion, lines + rest)
  }

  sum_bounds(places, place => place.quantity, 0, Int.max_value())
  lines_are_supplies(promotion, lines + rest)
  prove every fits: List<Bool> {
    drawn(pools, fits, plenty) <= worth_of(promotion, :units(fits), lines + rest)
  } by {
    part_is_worth_less(promotion, :units(fits), catalog.products, end, lines, plenty)
    rest_is_worth_as_much(promotion, :units(fits), catalog, lines, plenty)
  }

  prove every supplies: List<Supply> {
    if are_drawn_from(supplies, pools, plenty)
        and can_fill(supplies, needs_of(places))
        and can_be_listed(promotion, lines, catalog) {
      can_complete(promotion, lines + rest)
    }
  } by {
    allocation.only_totals_matter(supplies, supplies_for(promotion, lines + rest), needs_of(places))
  }
}

proof fn short_pools_cannot_complete(
  pools: Pools,
  promotion: Promotion,
  lines: [Line],
  catalog: Catalog,
) {
  require are_pools_of(pools, promotion, lines, catalog.products)

  spec places = promotion.combination
  spec plenty = units_needed(places)
  claim every additions: List<Line> {
    if pools_fill(pools, places, plenty, false) and are_in_stock(additions, lines, catalog) {
      not can_complete(promotion, lines + additions)
    }
  } by {
    lines_are_supplies(promotion, lines + additions)
    prove every fits: List<Bool> {
      min(worth_of(promotion, :units(fits), lines + additions), plenty)
        <= drawn(pools, fits, plenty)
    } by {
      no_purchase_is_worth_more(promotion, :units(fits), additions, lines, catalog, plenty)
    }

    prove every supplies: List<Supply> {
      if are_drawn_from(supplies, pools, plenty)
          and (every supply in supplies { supply.fits.size == places.size })
          and can_complete(promotion, lines + additions) {
        can_fill(supplies, needs_of(places))
      }
    } by {
      allocation.only_totals_matter(
        supplies_for(promotion, lines + additions),
        supplies,
        needs_of(places),
      )
    }
  }
}
