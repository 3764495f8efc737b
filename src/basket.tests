import ./sample { coffee_shop }

test "a basket is priced from the catalog, and keeps repeated lines apart" {
  basket = sample.basket([("house", 2), ("filters", 1), ("house", 1)])
  expect basket.lines.map(line => line.cost()) == [24, 3.5, 12]
  expect basket.cost == 39.5 and basket.units == 4
}

test "an unknown product is refused" {
  expect sample.basket([("house", 1), ("tea", 1)]) fails BasketError.unknown_product("tea")
}

test "a basket whose cost or count would overflow is refused" {
  most = Int.max_value()
  expect sample.basket([("house", most)]) fails BasketError.too_large
  expect sample.basket([("house", most / 1200), ("house", 1)]) fails BasketError.too_large

  shop = coffee_shop.with_free_leaflet()
  expect sample.basket([("leaflet", most), ("leaflet", 1)], shop) fails BasketError.too_large
  expect sample.basket([("leaflet", most)], shop).units == most
}
