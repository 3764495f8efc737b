// What the shopper is buying, at the catalog's prices.

import json { Json }
import ./catalog { Catalog, Count, Money, Price, Product }

pub type Quantity = Int where it >= 1, "must be at least 1"

// A line as the store's checkout gives it.
pub data Item is Json { sku: Text, quantity: Quantity = 1 }

pub data Line { product: Product, quantity: Quantity }

pub fn Line.cost(self) -> Money { @product.price * @quantity }

pub type BasketError = unknown_product(Text) | too_large

pub BasketError is Shown {
  fn text(self) -> Text {
    match self {
      :unknown_product(sku) => "the product \"{sku}\" isn't in the catalog"
      :too_large => "the basket is too large to add up"
    }
  }
}

// A product may be on several lines. The totals are checked here, so that no later sum over some of
// the lines can overflow.
pub type Basket {
  pub readonly lines: List<Line>,
  pub readonly cost: Price,
  pub readonly units: Count,
}
  claim @cost.units == @lines.sum(line => line.product.price.units * line.quantity)
  claim @units == @lines.sum(line => line.quantity)

internal fn Basket.of(items: [Item], catalog: Catalog) -> Basket {
  claim if succeeds { are_lines_of(result.lines, items, catalog) }

  lines = items.map(item => {
    product = catalog.find(item.sku) else fail BasketError.unknown_product(item.sku)
    Line { product, quantity: item.quantity }
  })

  Basket.empty().plus(lines)
}

internal fn Basket.empty() -> Basket { Basket { lines: [], cost: 0, units: 0 } }

// Returns this basket with more lines at its end.
internal fn Basket.plus(self, additions: [Line]) -> Basket {
  claim if succeeds { result.lines == @lines + additions }
  claim fails == (max(cents_of(@lines + additions), units_of(@lines + additions)) > Int.max_value())

  var cents = @cost.units, units = @units
  for line in additions {
    line_cents = line.product.price.units.checked_mul(line.quantity) else fail BasketError.too_large
    cents = cents.checked_add(line_cents) else fail BasketError.too_large
    units = units.checked_add(line.quantity) else fail BasketError.too_large
  }

  Basket { lines: @lines + additions, cost: Money.units(cents), units }
}

// Returns how many units of a product the basket has, on all of its lines.
pub fn Basket.units_with(self, sku: Str) -> Count {
  @lines.sum(line => if line.product.sku == sku { line.quantity } else { 0 })
}

// Returns `units_with` for each SKU in the basket, for a caller that will look up many.
internal fn Basket.units_by_sku(self) -> Map<Text, Count> {
  claim is_tally_of(result, @lines)

  var units = Map<Text, Count>()
  for line in @lines { units.get_or_insert(line.product.sku, 0) += line.quantity }
  units
}

// There's a line for each item, with its quantity and the catalog's product for its SKU.
pub spec fn are_lines_of(lines: [Line], items: [Item], catalog: Catalog) -> Bool {
  lines.size == items.size and every at, item in items {
    lines[at].quantity == item.quantity
      and lines[at].product.sku == item.sku
      and catalog.products.has(lines[at].product)
  }
}

pub spec fn units_held(lines: [Line], sku: Str) -> Int {
  lines.sum(line => if line.product.sku == sku { line.quantity } else { 0 })
}

pub spec fn is_tally_of(units: Map<Text, Count>, lines: [Line]) -> Bool {
  every sku: Text { (units.get(sku) else 0) == units_held(lines, sku) }
}

pub spec fn units_of(lines: [Line]) -> Int { lines.sum(line => line.quantity) }

pub spec fn cents_of(lines: [Line]) -> Int {
  lines.sum(line => line.product.price.units * line.quantity)
}
