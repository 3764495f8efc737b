// Shows that no purchase is worth more to a condition than all the rest of the stock is.

part of stock

// What's added up: the cents that count toward a scope, or the units that fit just these places.
spec type Measure = cents(Scope) | units(List<Bool>)

spec fn fits_of(promotion: Promotion, product: Product) -> [Bool] {
  promotion.combination.map(place => counts_toward(product, place.scope, promotion.exclusions))
}

// What one unit adds.
spec fn worth(promotion: Promotion, measure: Measure, product: Product) -> Int {
  claim result >= 0

  match measure {
    :cents(scope) => if counts_toward(product, scope, promotion.exclusions) {
      product.price.units
    } else {
      0
    }
    :units(fits) => if fits == fits_of(promotion, product) { 1 } else { 0 }
  }
}

spec fn worth_of(promotion: Promotion, measure: Measure, lines: [Line]) -> Int {
  lines.sum(line => worth(promotion, measure, line.product) * line.quantity)
}

// A product that never runs out is taken to have `plenty`.
spec fn stock_left(product: Product, lines: [Line], plenty: Int) -> Int {
  claim result >= 0

  stock = product.stock else return max(plenty, 0)
  max(stock - units_held(lines, product.sku), 0)
}

spec fn worth_left(
  promotion: Promotion,
  measure: Measure,
  products: [Product],
  lines: [Line],
  plenty: Int,
) -> Int {
  products.sum(product => worth(promotion, measure, product) * stock_left(product, lines, plenty))
}

spec fn is_in_reach(
  promotion: Promotion,
  minimum: Minimum,
  lines: [Line],
  catalog: Catalog,
) -> Bool {
  shortfall =
    max(minimum.amount.units - cents_toward(lines, minimum.scope, promotion.exclusions), 0)
  worth_left(promotion, :cents(minimum.scope), catalog.products, lines, shortfall) >= shortfall
}

proof fn cents_are_worth(promotion: Promotion, scope: Scope, lines: [Line]) {
  claim cents_toward(lines, scope, promotion.exclusions)
    == worth_of(promotion, :cents(scope), lines)
}

proof fn part_is_worth_less(
  promotion: Promotion,
  measure: Measure,
  products: [Product],
  end: Int,
  lines: [Line],
  plenty: Int,
) {
  require 0 <= end <= products.size
  claim 0
    <= worth_left(promotion, measure, products[..end], lines, plenty)
    <= worth_left(promotion, measure, products, lines, plenty)
}

// Lines can be added up product by product.
proof fn worth_by_product(promotion: Promotion, measure: Measure, lines: [Line], catalog: Catalog) {
  require every line in lines { catalog.products.has(line.product) }
  claim worth_of(promotion, measure, lines) == catalog.products.sum(product => {
    worth(promotion, measure, product) * units_held(lines, product.sku)
  })

  if lines.last() is some(last) and catalog.products.find(last.product) is some(row) {
    spec before = lines[..lines.size - 1]
    worth_by_product(promotion, measure, before, catalog)
    prove every at, product in catalog.products {
      units_held(lines, product.sku)
        == units_held(before, product.sku) + if at == row { last.quantity } else { 0 }
    }

    sum_differs_at(
      catalog.products,
      row,
      product => worth(promotion, measure, product) * units_held(lines, product.sku),
      product => worth(promotion, measure, product) * units_held(before, product.sku),
    )
  }
}

proof fn purchase_is_left(
  additions: [Line],
  lines: [Line],
  catalog: Catalog,
  product: Product,
  plenty: Int,
) {
  require are_in_stock(additions, lines, catalog) and catalog.products.has(product)
  require product.stock is not none
  claim units_held(additions, product.sku) <= stock_left(product, lines, plenty)

  if additions.first_where(line => line.product.sku == product.sku) is some(line) {
    prove line.product == product
  }
}

proof fn no_purchase_is_worth_more(
  promotion: Promotion,
  measure: Measure,
  additions: [Line],
  lines: [Line],
  catalog: Catalog,
  plenty: Int,
) {
  claim if are_in_stock(additions, lines, catalog) {
    min(worth_of(promotion, measure, additions), plenty)
      <= worth_left(promotion, measure, catalog.products, lines, plenty)
  }

  if are_in_stock(additions, lines, catalog) {
    spec products = catalog.products
    if products.find_where(each => each.stock is none and worth(promotion, measure, each) > 0)
        is some(row) {
      part_is_worth_less(promotion, measure, products, row, lines, plenty)
      part_is_worth_less(promotion, measure, products, row + 1, lines, plenty)
    } else {
      worth_by_product(promotion, measure, additions, catalog)
      prove every product in products {
        if product.stock is not none {
          units_held(additions, product.sku) <= stock_left(product, lines, plenty)
        }
      } by {
        purchase_is_left(additions, lines, catalog, product, plenty)
      }

      sum_le(
        products,
        product => worth(promotion, measure, product) * units_held(additions, product.sku),
        product => worth(promotion, measure, product) * stock_left(product, lines, plenty),
      )
    }
  }
}
