// Runs the search, and checks each set before it's offered. The search isn't proved, and this is.

import ./basket { Basket, Line, cents_of, units_held, units_of }
import ./catalog { Catalog, Price, Product }
import ./promotion { Assessment, Promotion, Shopper, cents_saved, is_sound, qualifies }
import ./search { Findings, Limits, Suggestion }

// What a suggestion is for. `assessment` is the promotion's, of this basket.
pub data Request {
  promotion: read Promotion,
  shopper: Shopper,
  basket: read Basket,
  assessment: read Assessment,
  catalog: read Catalog,
  limits: Limits,
}

// Returns what the search finds. It's a panic if any of that fails the check.
internal fn Request.vetted_findings(self) -> Findings {
  proved require is_sound(@assessment, @promotion, @basket.lines)
  claim result.suggestions.size <= @limits.max_suggestions
  claim every set in result.sets() {
    is_good_advice(set, @promotion, @shopper, @basket.lines, @catalog, @limits)
  }

  findings = search.find_additions(@promotion, @assessment, @basket, @catalog, @limits)
  if findings.suggestions.size > @limits.max_suggestions
      or not findings.sets().all(set => @approves(set)) {
    panic("the search only finds sets that are worth suggesting, and no more than were asked for")
  }

  findings
}

fn Request.approves(self, suggestion: Suggestion) -> Bool {
  proved require is_sound(@assessment, @promotion, @basket.lines)
  claim result == is_good_advice(suggestion, @promotion, @shopper, @basket.lines, @catalog, @limits)

  added = Basket.empty().plus(suggestion.additions) catch _ { return false }
  added.cost == suggestion.cost
    and @can_add_up(added)
    and suggestion.saving == @saving_with(added)
    and @is_near_miss(suggestion, added)
    and added.lines.all(line => @is_available(line, added))
    and @promotion.would_accept(@shopper, @basket, @assessment, added)
    and @needs_every_unit(added)
}

fn Request.can_add_up(self, added: Basket) -> Bool {
  added.units <= Int.max_value() - @basket.units
    and added.cost.units <= Int.max_value() - @basket.cost.units
}

fn Request.is_near_miss(self, suggestion: Suggestion, added: Basket) -> Bool {
  if added.units > @limits.max_units { return false }
  if @limits.max_cost is some(most) {
    suggestion.cost <= most
  } else {
    suggestion.extra() <= @basket.cost
  }
}

// The larger basket has to be one that can be added up.
fn Request.saving_with(self, added: Basket) -> Price {
  proved require is_sound(@assessment, @promotion, @basket.lines)
  claim result.units == cents_saved(@promotion, @basket.lines + added.lines)

  discount = @promotion.discount else return 0
  own = @assessment.discountable else panic("the assessment is this promotion's")
  discount.saving_on(own.counted + @promotion.spent_toward(:discount, added))
}

fn Request.is_available(self, line: Line, added: Basket) -> Bool {
  claim result == is_available(line.product, @basket.lines + added.lines, @catalog)

  if @catalog.find(line.product.sku) != line.product { return false }
  stock = line.product.stock else return true
  added.units_with(line.product.sku) <= stock - @basket.units_with(line.product.sku)
}

fn Request.needs_every_unit(self, added: Basket) -> Bool {
  proved require is_sound(@assessment, @promotion, @basket.lines)
  claim result == has_nothing_needless(added.lines, @promotion, @shopper, @basket.lines)

  for at in 0..added.lines.size {
    if @promotion.would_accept(@shopper, @basket, @assessment, with_one_fewer(added, at)) {
      return false
    }
  }

  true
}

fn with_one_fewer(added: Basket, at: Size) -> Basket {
  require at < added.lines.size
  claim result.lines == less_one_unit(added.lines, at)

  var lines = copy added.lines
  if lines[at].quantity > 1 { lines[at].quantity -= 1 } else { _ = lines.remove(at) }
  Basket.empty().plus(lines) catch _ { panic("it's smaller than a basket that could be added up") }
}

// All that's promised of a suggestion or a top-up. Adding it makes the basket qualify, and saves
// what it says. Nobody is told to buy what they can't get, at the wrong price, or more than the
// code needs.
pub spec fn is_good_advice(
  set: Suggestion,
  promotion: Promotion,
  shopper: Shopper,
  lines: [Line],
  catalog: Catalog,
  limits: Limits,
) -> Bool {
  qualifies(promotion, shopper, lines + set.additions)
    and set.saving.units == cents_saved(promotion, lines + set.additions)
    and can_be_bought(set, lines, catalog)
    and is_within_limits(set, lines, limits)
    and has_nothing_needless(set.additions, promotion, shopper, lines)
}

// Each addition is a product of the catalog, with enough in stock, and the price is their total.
pub spec fn can_be_bought(suggestion: Suggestion, lines: [Line], catalog: Catalog) -> Bool {
  suggestion.cost.units == cents_of(suggestion.additions)
    and are_in_stock(suggestion.additions, lines, catalog)
}

pub spec fn are_in_stock(additions: [Line], lines: [Line], catalog: Catalog) -> Bool {
  every line in additions { is_available(line.product, lines + additions, catalog) }
}

pub spec fn is_available(product: Product, wanted: [Line], catalog: Catalog) -> Bool {
  catalog.products.has(product)
    and if product.stock is some(stock) { units_held(wanted, product.sku) <= stock }
}

// It's a near miss by the caller's limits, and the larger basket can still be added up.
pub spec fn is_within_limits(suggestion: Suggestion, lines: [Line], limits: Limits) -> Bool {
  units_of(suggestion.additions) <= limits.max_units
    and (match limits.max_cost {
      some(most) => cents_of(suggestion.additions) <= most.units
      none => cents_of(suggestion.additions) - suggestion.saving.units <= cents_of(lines)
    })
    and units_of(lines + suggestion.additions) <= Int.max_value()
    and cents_of(lines + suggestion.additions) <= Int.max_value()
}

// If any one unit were left out, the code wouldn't work.
pub spec fn has_nothing_needless(
  additions: [Line],
  promotion: Promotion,
  shopper: Shopper,
  lines: [Line],
) -> Bool {
  every at in 0..additions.size {
    not qualifies(promotion, shopper, lines + less_one_unit(additions, at))
  }
}

pub spec fn less_one_unit(lines: [Line], at: Int) -> [Line] {
  line = lines.get(at) else return lines
  if line.quantity == 1 { return lines.without(at) }
  lines.with_item_at(at, Line { ..line, quantity: line.quantity - 1 })
}
