import ./basket { Item }
import ./catalog { Money, ProductEntry }
import ./sample

const most = Int.max_value()

// The catalog has a mug at this price for each of the stocks. The basket has `held` of the first.
fn shortages_of(
  offer: Promotion,
  cents: Int,
  stocks: [Count?],
  held: [Quantity],
) -> List<Condition> {
  entries = List.filled_by(stocks.size, row => ProductEntry {
    sku: "{row}",
    name: "Mug {row}",
    category: "mugs",
    price: Money.units(cents),
    stock: stocks[row],
  })

  catalog = Catalog.of(entries, sample.tree())
  basket = Basket.of(held.map(quantity => Item { sku: "0", quantity }), catalog)
  shortages(offer, offer.assess(sample.shopper(), basket), basket, catalog)
}

fn spend_and_buy(cents: Int, quantities: [Quantity]) -> Promotion {
  Promotion {
    code: "MUGS",
    minimums: [Minimum { amount: Money.units(cents) }],
    combination: quantities.map(quantity => Place { quantity }),
  }
}

test "all of the basket's lines are taken from the stock" {
  expect shortages_of(spend_and_buy(4, [4]), 1, [4], [1, 2]).is_empty()
  expect shortages_of(spend_and_buy(5, [5]), 1, [4], [1, 2]) == [:minimum(0), :place(0)]
}

test "units beyond the stock still count, and take nothing from another product's" {
  expect shortages_of(spend_and_buy(5, [5]), 1, [1, 2], [3]).is_empty()
  expect shortages_of(spend_and_buy(6, [6]), 1, [1, 2], [3]) == [:minimum(0), :place(0)]
}

test "a free product that never runs out fills a place, but reaches no minimum" {
  expect shortages_of(spend_and_buy(1, [9]), 0, [none], []) == [:minimum(0)]
}

test "the largest prices, stocks and quantities are counted exactly" {
  expect shortages_of(spend_and_buy(most, [1]), most, [most, most, most], []).is_empty()
  expect shortages_of(spend_and_buy(most, [1]), 1, [most - 1], []) == [:minimum(0)]

  huge = spend_and_buy(most, [most, most, 2])
  expect shortages_of(huge, 1, [none], []).is_empty()
  expect shortages_of(huge, 1, [most, most, 2], []).is_empty()
  expect shortages_of(huge, 1, [most, most, 1], []) == [:place(2)]
}

test "the one product that's in stock is found wherever it is in a long catalog" {
  var stocks = List<Count?>.filled(300, 0)
  stocks[each(0, 15, 16, 17, 272, 299)] = 1
  expect shortages_of(spend_and_buy(1, [1]), 1, stocks, []).is_empty()
  expect shortages_of(spend_and_buy(2, [1, 1]), 1, stocks, []) == [:minimum(0), :place(1)]
}
