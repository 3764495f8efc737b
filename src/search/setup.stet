// Works out what the search starts from.

part of search

fn Search.of(
  promotion: Promotion,
  assessment: Assessment,
  basket: Basket,
  catalog: Catalog,
  limits: Limits,
) -> Search {
  underspent = promotion.conditions().filter(condition => assessment.shortfall(condition) > 0)
  places: [Place] = if assessment.filling.is_complete() { [] } else { promotion.combination }
  budget = Budget.of(basket, promotion.discount, limits.max_cost)
  kinds = candidates.find_kinds(promotion, underspent, places, basket, catalog, budget.cost)
  Search {
    promotion,
    gaps: gaps_for(underspent, assessment, kinds, limits.max_units),
    needs: places.map(place => place.quantity),
    supplies: merged_supplies(basket, places, promotion.exclusions),
    kinds,
    discounted: assessment.discountable?.counted.units else 0,
    budget,
  }
}

// `kinds` have to have been found for these conditions.
fn gaps_for(
  conditions: [Condition],
  assessment: Assessment,
  kinds: [Kind],
  max_units: Few,
) -> List<Gap> {
  prices = kinds.flat_map(kind => kind.tiers.map(tier => tier.price.units))
  price_endings = Endings.of(prices, max_units)
  List.filled_by(conditions.size, at => {
    cents = assessment.shortfall(conditions[at]).units
    Gap {
      condition: conditions[at],
      cents,
      overshoots: price_endings.overshoots(cents),
      counts_by_kind: kinds.map(kind => kind.counts[at]),
    }
  })
}

// Lines that fit the same places are merged, so that a long basket doesn't slow every step.
fn merged_supplies(basket: Basket, places: [Place], exclusions: Exclusions) -> List<Supply> {
  var units_by_fit = Map<List<Bool>, Int>()
  for line in basket.lines {
    fits = combination.fits(line.product, places, exclusions)
    if fits.has(true) { units_by_fit.get_or_insert(fits, 0) += line.quantity }
  }

  units_by_fit.map((fits, units) => Supply { units, fits })
}

// Above its cost, no set is a near miss, or leaves a basket that can be added up.
fn Budget.of(basket: Basket, discount: Discount?, max_cost: Price?) -> Budget {
  most = Money.units(Int.max_value())
  largest_saving = discount?.saving_on(most).units else 0
  limit: Cents = if max_cost is some(cost) {
    cost.units
  } else {
    i128(basket.cost.units) + largest_saving
  }

  Budget {
    cost: Money.units(Int(min(limit, (most - basket.cost).units))),
    extra: max_cost else basket.cost,  // No extra is more than its price.
  }
}
