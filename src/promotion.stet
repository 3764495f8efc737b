// Tests a shopper and their basket against all of a promotion's conditions.

import time { Date }
import ./allocation { Grid }
import ./basket { Basket, Line }
import ./catalog { Catalog, Count, Price, Product }
import ./combination { Filling, Place, completes, is_fair }
import ./discount { Discount, cents_off }
import ./selection { Exclusions, Scope, counts_toward, is_excluded, is_right_mark, mark }
import ./spending { Minimum, Spending, cents_toward }

pub data Promotion {
  code: Text,
  first_order_only: Bool = false,
  starts: Date? = none,  // The code works on both of these days.
  ends: Date? = none,
  exclusions: Exclusions = Exclusions {},
  minimums: List<Minimum> = [],
  combination: List<Place> = [],
  discount: Discount? = none,
}

// One of a promotion's conditions: a position in `minimums` or in `combination`, or having
// something to discount.
pub type Condition = minimum(Size) | place(Size) | discount

pub fn Promotion.scope_of(self, condition: Condition) -> read Scope {
  match condition {
    :minimum(at) => @minimums[at].scope
    :place(at) => @combination[at].scope
    :discount => (@discount else panic("only a code with a discount has that condition")).scope
  }
}

// Lists the conditions in the order in which they're explained.
internal fn Promotion.conditions(self) -> List<Condition> {
  claim every condition: Condition { result.has(condition) == has_condition(self, condition) }

  var all = List<Condition>.filled_by(@minimums.size, at => :minimum(at))
  all += List<Condition>.filled_by(@combination.size, at => :place(at))
  if @discount is not none { all.push(:discount) }
  all
}

// Returns whether buying the product would add to what's spent on one of the promotion's scopes.
internal fn Promotion.adds_to(self, scope: Scope, product: Product) -> Bool {
  claim result == (product.price > 0 and counts_toward(product, scope, @exclusions))

  product.price > 0 and mark(product, scope, @exclusions) is :counts
}

// Returns whether the code has a discount that would take something off the product.
internal fn Promotion.discounts(self, product: Product) -> Bool {
  @discount is some(discount) and @adds_to(discount.scope, product)
}

// A refusal has an "It asks for" line for each condition that can't be met, but not for the
// discount if that would repeat an earlier one. `words` gives what's compared.
internal fn Promotion.is_repeat(
  self,
  condition: Condition,
  earlier: [Condition],
  words: fn(Scope) -> Text,
) -> Bool {
  if condition is not :discount { return false }
  own = words(@scope_of(condition))
  earlier.any(other => words(@scope_of(other)) == own)
}

// Who is trying the code, and on which day of the store's calendar.
pub data Shopper { previous_orders: Count, date: Date }

// A reason for a refusal that no purchase can change.
pub type Obstacle = not_first_order | not_started(Date) | expired(Date)

pub data Assessment {
  obstacles: List<Obstacle>,
  spending: List<Spending>,  // There's one for each of the promotion's minimums.
  filling: Filling,
  discountable: Spending?,  // What the discount is for, if the promotion has one.
}

pub fn Assessment.is_accepted(self) -> Bool {
  @obstacles.is_empty()
    and @spending.all(each => each.shortfall == 0)
    and @filling.is_complete()
    and not @has_nothing_to_discount()
}

pub fn Assessment.has_nothing_to_discount(self) -> Bool {
  @discountable is some(spending) and spending.counted == 0
}

// Returns how much more has to be spent on what the condition asks for. A place goes by units, so
// it's never short of money.
internal fn Assessment.shortfall(self, condition: Condition) -> Price {
  match condition {
    :minimum(at) => @spending[at].shortfall
    :place(_) => 0
    :discount => (@discountable else panic("the code has a discount")).shortfall
  }
}

// Tests every condition, even after one has failed, so that the shopper learns all the reasons.
internal fn Promotion.assess(self, shopper: Shopper, basket: Basket) -> Assessment {
  claim result.obstacles.is_empty() == is_eligible(self, shopper)
  claim every obstacle: Obstacle {
    result.obstacles.has(obstacle) == applies(obstacle, self, shopper)
  }

  claim result.is_accepted() == qualifies(self, shopper, basket.lines)
  claim is_sound(result, self, basket.lines) and is_rightly_marked(result, self, basket.lines)
  claim result.spending.size == @minimums.size
    and every at, minimum in @minimums { result.spending[at] == minimum.test(basket, @exclusions) }
  claim result.filling == combination.fill(@combination, basket, @exclusions)

  Assessment {
    obstacles: @obstacles(shopper),
    spending: @minimums.map(minimum => minimum.test(basket, @exclusions)),
    filling: combination.fill(@combination, basket, @exclusions),
    discountable: @discount.map(discount => discount.minimum().test(basket, @exclusions)),
  }
}

// Returns whether the code would work with more lines in the basket. It gives the answer that
// `assess` would for the larger basket, but starts from the work that's in `assessment`.
internal fn Promotion.would_accept(
  self,
  shopper: Shopper,
  basket: Basket,
  assessment: Assessment,
  additions: Basket,
) -> Bool {
  proved require is_sound(assessment, self, basket.lines)
  claim result == qualifies(self, shopper, basket.lines + additions.lines)

  for condition in @conditions() {
    shortfall = assessment.shortfall(condition)
    if shortfall > 0 and @spent_toward(condition, additions) < shortfall { return false }
  }

  used = assessment.filling.used
  @obstacles(shopper).is_empty()
    and combination.can_complete_with(
      @combination, basket.lines, @exclusions, used, additions.lines,
    )
}

// Returns the cost of the basket's lines that count toward the condition.
internal fn Promotion.spent_toward(self, condition: Condition, basket: Basket) -> Price {
  claim result.units == cents_toward(basket.lines, @scope_of(condition), @exclusions)

  scope = @scope_of(condition)
  var spent: Price = 0
  for line in basket.lines {
    if @adds_to(scope, line.product) { spent += line.cost() }
  }

  spent
}

// Returns what's asked for by each condition that no purchase could meet. Stock is left out of it,
// since a basket that holds more than the stock isn't refused for that.
internal fn Promotion.dead_ends(self, catalog: Catalog) -> List<Scope> {
  claim result.is_empty() == is_attainable(self, catalog)

  var found = List<Condition>()
  conditions = @conditions()
  for at, condition in conditions {
    invariant found.is_empty()
      == every done in conditions[..at] { is_sold_for(self, done, catalog) }

    if @is_repeat(condition, found, scope => scope.description) { continue }
    if not @sells_for(condition, catalog) { found.push(condition) }
  }

  found.map(condition => @scope_of(condition))
}

// A free product can fill a place, but the other conditions need something to be spent.
fn Promotion.sells_for(self, condition: Condition, catalog: Catalog) -> Bool {
  claim result == is_sold_for(self, condition, catalog)

  scope = @scope_of(condition)
  if condition is :place(_) {
    catalog.products.any(product => mark(product, scope, @exclusions) is :counts)
  } else {
    catalog.products.any(product => @adds_to(scope, product))
  }
}

fn Promotion.obstacles(self, shopper: Shopper) -> List<Obstacle> {
  var found = List<Obstacle>()
  if @first_order_only and shopper.previous_orders > 0 { found.push(:not_first_order) }
  if @starts is some(first) and shopper.date < first { found.push(:not_started(first)) }
  if @ends is some(last) and shopper.date > last { found.push(:expired(last)) }
  found
}

pub spec fn has_condition(promotion: Promotion, condition: Condition) -> Bool {
  match condition {
    :minimum(at) => at < promotion.minimums.size
    :place(at) => at < promotion.combination.size
    :discount => promotion.discount is not none
  }
}

pub spec fn is_eligible(promotion: Promotion, shopper: Shopper) -> Bool {
  (shopper.previous_orders == 0 or not promotion.first_order_only)
    and (if promotion.starts is some(first) { first <= shopper.date })
    and (if promotion.ends is some(last) { shopper.date <= last })
}

pub spec fn applies(obstacle: Obstacle, promotion: Promotion, shopper: Shopper) -> Bool {
  match obstacle {
    :not_first_order => promotion.first_order_only and shopper.previous_orders != 0
    :not_started(first) => promotion.starts == first and shopper.date < first
    :expired(last) => promotion.ends == last and last < shopper.date
  }
}

// What it means for a code to be valid.
pub spec fn qualifies(promotion: Promotion, shopper: Shopper, lines: [Line]) -> Bool {
  is_eligible(promotion, shopper)
    and (every minimum in promotion.minimums {
      cents_toward(lines, minimum.scope, promotion.exclusions) >= minimum.amount.units
    })
    and has_something_to_discount(promotion, lines)
    and any used: Grid {
      completes(used, promotion.combination, lines, promotion.exclusions)
    }
}

pub spec fn has_something_to_discount(promotion: Promotion, lines: [Line]) -> Bool {
  if promotion.discount is some(discount) {
    cents_toward(lines, discount.scope, promotion.exclusions) > 0
  }
}

// What the code takes off these lines, if it works.
pub spec fn cents_saved(promotion: Promotion, lines: [Line]) -> Int {
  discount = promotion.discount else return 0
  cents_off(discount, cents_toward(lines, discount.scope, promotion.exclusions))
}

// However many excluded items are put in a basket, and wherever, the saving is the same.
pub proof fn excluded_items_save_nothing(
  promotion: Promotion,
  before: [Line],
  excluded: [Line],
  after: [Line],
) {
  require every line in excluded { is_excluded(line.product, promotion.exclusions) }
  claim cents_saved(promotion, before + excluded + after) == cents_saved(promotion, before + after)
}

// Something in the catalog would help with each condition.
pub spec fn is_attainable(promotion: Promotion, catalog: Catalog) -> Bool {
  products = catalog.products
  (every minimum in promotion.minimums {
    any product in products {
      product.price > 0 and counts_toward(product, minimum.scope, promotion.exclusions)
    }
  })
    and (if promotion.discount is some(discount) {
      any product in products {
        product.price > 0 and counts_toward(product, discount.scope, promotion.exclusions)
      }
    })
    and every place in promotion.combination {
      any product in products { counts_toward(product, place.scope, promotion.exclusions) }
    }
}

spec fn is_sold_for(promotion: Promotion, condition: Condition, catalog: Catalog) -> Bool {
  has_condition(promotion, condition) and any product in catalog.products {
    counts_toward(product, promotion.scope_of(condition), promotion.exclusions)
      and (condition is :place(_) or product.price > 0)
  }
}

pub proof fn qualifying_shows_attainable(
  promotion: Promotion,
  shopper: Shopper,
  lines: [Line],
  catalog: Catalog,
) {
  require every line in lines { catalog.products.has(line.product) }
  claim if qualifies(promotion, shopper, lines) { is_attainable(promotion, catalog) }
}

// The assessment has the right shortfalls and total to discount for these lines, and allocates
// their units fairly.
pub spec fn is_sound(assessment: Assessment, promotion: Promotion, lines: [Line]) -> Bool {
  assessment.spending.size == promotion.minimums.size
    and (every at, minimum in promotion.minimums {
      assessment.spending[at].shortfall.units
        == max(minimum.amount.units - cents_toward(lines, minimum.scope, promotion.exclusions), 0)
    })
    and is_fair(assessment.filling.used, promotion.combination, lines, promotion.exclusions)
    and (assessment.discountable is none) == (promotion.discount is none)
    and if promotion.discount is some(discount) and assessment.discountable is some(spending) {
      spending.counted.units == cents_toward(lines, discount.scope, promotion.exclusions)
        and spending.shortfall.units == max(1 - spending.counted.units, 0)
    }
}

// Each line has the right mark under each condition, and each minimum has the right total.
pub spec fn is_rightly_marked(assessment: Assessment, promotion: Promotion, lines: [Line]) -> Bool {
  exclusions = promotion.exclusions
  assessment.spending.size == promotion.minimums.size
    and (every at, spending in assessment.spending {
      spending.counted.units == cents_toward(lines, promotion.minimums[at].scope, exclusions)
        and spending.marks.size == lines.size
        and every row, given in spending.marks {
          is_right_mark(given, lines[row].product, promotion.minimums[at].scope, exclusions)
        }
    })
    and (if promotion.discount is some(discount) and assessment.discountable is some(spending) {
      spending.marks.size == lines.size and every row, given in spending.marks {
        is_right_mark(given, lines[row].product, discount.scope, exclusions)
      }
    })
    and assessment.filling.marks.size == lines.size
    and every row, marks in assessment.filling.marks {
      marks.size == promotion.combination.size and every at, given in marks {
        is_right_mark(given, lines[row].product, promotion.combination[at].scope, exclusions)
      }
    }
}
