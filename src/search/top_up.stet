// Finds the top-up, which meets the remaining conditions with more of one product in the basket.
// It takes one pass over the basket, and none of the search's steps.

part of search

data TopUp { line: Line, rank: Rank }

// The basket's own units are allocated to the places just once, so that a long basket stays quick.
data OwnAllocation {
  used: Grid,                  // This has a row for each of the search's supplies.
  spare: Set<List<Bool>>,      // The `fits` of those that have units left over.
  answers: Map<Supply, Bool>,  // Whether each addition that's been tried completed the combination.
}

// Returns the top-up that ranks first. A tie goes to the product that's earlier in the basket.
fn Search.best_top_up(self, basket: Basket, max_units: Int) -> Suggestion? {
  claim if result is some(top_up) { is_more_of_one_product(top_up.additions, basket.lines) }

  in_basket = basket.units_by_sku()
  var own = @allocate_own_units()
  var best: TopUp? = none
  for line in basket.lines {
    invariant if best is some(found) { is_more_of_one_product([found.line], basket.lines) }

    product = line.product
    units = @units_to_cover(product) else continue
    if units > max_units { continue }
    if stock.units_left(product, in_basket) is some(left) and units > left { continue }

    rank = @rank_of_more(product, units) else continue
    if best is some(other) and other.rank <= rank { continue }

    // Covering the minimums is no use if the combination would still be short.
    if not @needs.is_empty() {
      fits = combination.fits(product, @promotion.combination, @promotion.exclusions)
      if not @is_completed_by(Supply { units, fits }, edit own) { continue }
    }

    best = TopUp { line: Line { product, quantity: units }, rank }
  }

  TopUp { line, rank } = try best
  Suggestion { additions: [line], cost: line.cost(), saving: rank.saving() }
}

// Returns the fewest units that close every gap, or none if the product doesn't help with them all.
fn Search.units_to_cover(self, product: Product) -> Quantity? {
  if not @gaps.all(gap => @promotion.adds_to(@promotion.scope_of(gap.condition), product)) {
    return none
  }

  widest = try @gaps.max_by(gap => gap.cents)
  Int(widest.cents).ceil_div(product.price.units)
}

// Returns none if those units are beyond the limits on cost or extra.
fn Search.rank_of_more(self, product: Product, units: Quantity) -> Rank? {
  cents = Cents(product.price.units) * units
  @rank(units, cents, if @promotion.discounts(product) { cents } else { 0 })
}

fn Search.allocate_own_units(self) -> OwnAllocation {
  used = allocation.allocate(@supplies, @needs)
  var spare = Set<List<Bool>>()
  for row, supply in @supplies {
    if used[row].sum() < supply.units { spare.add(supply.fits) }
  }

  OwnAllocation { used, spare, answers: Map() }
}

// Returns whether the added units would complete the combination, which is short without them.
fn Search.is_completed_by(self, added: Supply, edit own: OwnAllocation) -> Bool {
  require added.fits.size == @needs.size
  proved require is_valid(@supplies, @needs, own.used)

  // More units can't help while others just like them are left over.
  if own.spare.has(added.fits) { return false }

  own.answers.get_or_insert_by(added, () => {
    begun = own.used + [List<Count>.filled(@needs.size, 0)]
    supplies = copy @supplies + [copy added]
    @unfilled_by(allocation.resume(supplies, @needs, begun)) == 0
  })
}

pub spec fn is_more_of_one_product(additions: [Line], lines: [Line]) -> Bool {
  additions.size == 1 and any line in lines { line.product.sku == additions[0].product.sku }
}
