// Shows that no purchase is worth more to a condition than all the rest of the stock is, and that
// one purchase is worth as much.

part of stock

// What's added up: the cents that count toward a scope, or the units that fit just these places.
spec type Measure = cents(Scope) | units(List<Bool>)

spec fn fits_of(promotion: Promotion, product: Product) -> [Bool] {
  promotion.combination.map(place => counts_toward(product, place.scope, promotion.exclusions))
}

// What one unit adds.
spec fn worth(promotion: Promotion, measure: Measure, product: Product) -> Int {
  claim result >= 0

  match measure {
    :cents(scope) => if counts_toward(product, scope, promotion.exclusions) {
      product.price.units
    } else {
      0
    }
    :units(fits) => if fits == fits_of(promotion, product) { 1 } else { 0 }
  }
}

spec fn worth_of(promotion: Promotion, measure: Measure, lines: [Line]) -> Int {
  lines.sum(line => worth(promotion, measure, line.product) * line.quantity)
}

// A product that never runs out is taken to have `plenty`.
spec fn stock_left(product: Product, lines: [Line], plenty: Int) -> Int {
  claim result >= 0

  stock = product.stock else return max(plenty, 0)
  max(stock - units_held(lines, product.sku), 0)
}

spec fn worth_left(
  promotion: Promotion,
  measure: Measure,
  products: [Product],
  lines: [Line],
  plenty: Int,
) -> Int {
  products.sum(product => worth(promotion, measure, product) * stock_left(product, lines, plenty))
}

spec fn is_in_reach(
  promotion: Promotion,
  minimum: Minimum,
  lines: [Line],
  catalog: Catalog,
) -> Bool {
  shortfall =
    max(minimum.amount.units - cents_toward(lines, minimum.scope, promotion.exclusions), 0)
  worth_left(promotion, :cents(minimum.scope), catalog.products, lines, shortfall) >= shortfall
}

proof fn cents_are_worth(promotion: Promotion, scope: Scope, lines: [Line]) {
  claim cents_toward(lines, scope, promotion.exclusions)
    == worth_of(promotion, :cents(scope), lines)
}

proof fn part_is_worth_less(
  promotion: Promotion,
  measure: Measure,
  products: [Product],
  end: Int,
  lines: [Line],
  plenty: Int,
) {
  require 0 <= end <= products.size
  claim 0
    <= worth_left(promotion, measure, products[..end], lines, plenty)
    <= worth_left(promotion, measure, products, lines, plenty)
}

// Lines can be added up product by product.
proof fn worth_by_product(promotion: Promotion, measure: Measure, lines: [Line], catalog: Catalog) {
  require every line in lines { catalog.products.has(line.product) }
  claim worth_of(promotion, measure, lines) == catalog.products.sum(product => {
    worth(promotion, measure, product) * units_held(lines, product.sku)
  })

  if lines.last() is some(last) and catalog.products.find(last.product) is some(row) {
    spec before = lines[..lines.size - 1]
    worth_by_product(promotion, measure, before, catalog)

    sum_differs_at(
      catalog.products,
      row,
      product => worth(promotion, measure, product) * units_held(lines, product.sku),
      product => worth(promotion, measure, product) * units_held(before, product.sku),
    )
  }
}

proof fn no_purchase_is_worth_more(
  promotion: Promotion,
  measure: Measure,
  additions: [Line],
  lines: [Line],
  catalog: Catalog,
  plenty: Int,
) {
  claim if are_in_stock(additions, lines, catalog) {
    min(worth_of(promotion, measure, additions), plenty)
      <= worth_left(promotion, measure, catalog.products, lines, plenty)
  }

  // A product that counts and never runs out is worth `plenty` by itself, which leaves this case.
  if are_in_stock(additions, lines, catalog)
      and catalog.products.find_where(
        each => each.stock is none and worth(promotion, measure, each) > 0
      ) is none {
    worth_by_product(promotion, measure, additions, catalog)
    prove every product in catalog.products {
      if product.stock is not none {
        units_held(additions, product.sku) <= stock_left(product, lines, plenty)
      }
    }
  }
}

proof fn out_of_reach_stays_short(
  promotion: Promotion,
  minimum: Minimum,
  additions: [Line],
  lines: [Line],
  catalog: Catalog,
) {
  claim if not is_in_reach(promotion, minimum, lines, catalog)
      and are_in_stock(additions, lines, catalog) {
    cents_toward(lines + additions, minimum.scope, promotion.exclusions) < minimum.amount.units
  }

  spec shortfall =
    max(minimum.amount.units - cents_toward(lines, minimum.scope, promotion.exclusions), 0)
  no_purchase_is_worth_more(promotion, :cents(minimum.scope), additions, lines, catalog, shortfall)
}

// The lines that buy all that's left of a product. One that never runs out gets a full line for
// each place and one more, which is as much as any condition asks for.
spec fn rest_of(promotion: Promotion, product: Product, lines: [Line]) -> [Line] {
  claim result.size <= promotion.combination.size + 1
    and every line in result { line.product == product }
  claim result.sum(line => line.quantity) == stock_left(product, lines, most_asked(promotion))

  if product.stock is none { return full_lines(product, promotion.combination.size + 1) }
  units = stock_left(product, lines, 0)
  if 1 <= units <= Int.max_value() { [Line { product, quantity: units }] } else { [] }
}

spec fn full_lines(product: Product, count: Int) -> [Line] {
  claim result.size == max(count, 0) and every line in result { line.product == product }
  claim result.sum(line => line.quantity) == max(count, 0) * Int.max_value()

  if count <= 0 { return [] }
  full_lines(product, count - 1) + [Line { product, quantity: Int.max_value() }]
}

spec fn most_asked(promotion: Promotion) -> Int {
  (promotion.combination.size + 1) * Int.max_value()
}

spec fn all_the_rest(promotion: Promotion, products: [Product], lines: [Line]) -> [Line] {
  claim result.size <= products.size * (promotion.combination.size + 1)
  claim every line in result {
    products.has(line.product) and stock_left(line.product, lines, 1) > 0
  }

  last = products.last() else return []
  all_the_rest(promotion, products[..products.size - 1], lines) + rest_of(promotion, last, lines)
}

proof fn rest_is_held(promotion: Promotion, catalog: Catalog, lines: [Line], end: Int, row: Int) {
  require 0 <= end <= catalog.products.size and 0 <= row < catalog.products.size

  spec product = catalog.products[row]
  claim units_held(all_the_rest(promotion, catalog.products[..end], lines), product.sku)
    == if row < end { stock_left(product, lines, most_asked(promotion)) } else { 0 }

  if end > 0 { rest_is_held(promotion, catalog, lines, end - 1, row) }
}

proof fn rest_is_in_stock(promotion: Promotion, catalog: Catalog, lines: [Line]) {
  spec rest = all_the_rest(promotion, catalog.products, lines)
  claim are_in_stock(rest, lines, catalog)

  prove every row, product in catalog.products {
    units_held(rest, product.sku) == stock_left(product, lines, most_asked(promotion))
  } by {
    rest_is_held(promotion, catalog, lines, catalog.products.size, row)
  }
}

proof fn rest_is_worth_as_much(
  promotion: Promotion,
  measure: Measure,
  catalog: Catalog,
  lines: [Line],
  plenty: Int,
) {
  require plenty <= most_asked(promotion)

  spec rest = all_the_rest(promotion, catalog.products, lines)
  claim worth_left(promotion, measure, catalog.products, lines, plenty)
    <= worth_of(promotion, measure, rest)

  worth_by_product(promotion, measure, rest, catalog)
  prove every row, product in catalog.products {
    stock_left(product, lines, plenty) <= units_held(rest, product.sku)
  } by {
    rest_is_held(promotion, catalog, lines, catalog.products.size, row)
  }
}

proof fn rest_reaches(promotion: Promotion, minimum: Minimum, lines: [Line], catalog: Catalog) {
  require is_in_reach(promotion, minimum, lines, catalog)

  spec rest = all_the_rest(promotion, catalog.products, lines)
  claim cents_toward(lines + rest, minimum.scope, promotion.exclusions) >= minimum.amount.units

  spec shortfall =
    max(minimum.amount.units - cents_toward(lines, minimum.scope, promotion.exclusions), 0)
  cents_are_worth(promotion, minimum.scope, rest)
  rest_is_worth_as_much(promotion, :cents(minimum.scope), catalog, lines, shortfall)
}

proof fn all_the_rest_is_enough(promotion: Promotion, lines: [Line], catalog: Catalog) {
  spec rest = all_the_rest(promotion, catalog.products, lines)
  spec is_enough = can_be_listed(promotion, lines, catalog)
    and can_complete(promotion, lines + rest)
    and (if promotion.discount is some(discount) {
      is_in_reach(promotion, discount.minimum(), lines, catalog)
    })
    and every minimum in promotion.minimums { is_in_reach(promotion, minimum, lines, catalog) }
  claim if is_enough {
    any additions: List<Line> {
      are_in_stock(additions, lines, catalog) and meets_conditions(promotion, lines + additions)
    }
  }

  if is_enough {
    rest_is_in_stock(promotion, catalog, lines)
    prove every minimum in promotion.minimums {
      cents_toward(lines + rest, minimum.scope, promotion.exclusions) >= minimum.amount.units
    } by {
      rest_reaches(promotion, minimum, lines, catalog)
    }

    if promotion.discount is some(discount) {
      // Having something to discount is one more minimum, of a cent.
      rest_reaches(promotion, discount.minimum(), lines, catalog)
    }
  }
}
