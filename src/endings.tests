expect Endings.of([95, 1_895], 3).overshoots(1_854)[1..] == [41, 36, 31]

test "no total that reaches an amount is closer to it than its overshoot" (
  prices: [u16; 4],
  units: u8,
  past: u8,
) {
  bought = prices[..Int(units) % 5].map(price => Int(price))
  endings = Endings.of(prices.map(price => Int(price)), 4)
  expect endings.overshoots(bought.sum() - past)[bought.size] <= past
}
