import ./catalog { Brand }
import ./sample

test "only the lines that are in scope and not excluded count" {
  minimum = Minimum { amount: 30, scope: Scope { categories: [sample.category("coffee")] } }
  basket = sample.basket([("house", 2), ("lux", 5), ("mug", 1)])
  expect minimum.test(basket, Exclusions { brands: [Brand("Lux")] }) == Spending {
    marks: [:counts, :excluded(:brand("Lux")), :out_of_scope],
    counted: 24,
    shortfall: 6,
  }
}

test "the exact amount is enough, and a cent less isn't" {
  basket = sample.basket([("house", 2)])
  expect Minimum { amount: 23.99 }.test(basket, Exclusions {}).shortfall == 0
  expect Minimum { amount: 24 }.test(basket, Exclusions {}).shortfall == 0
  expect Minimum { amount: 24.01 }.test(basket, Exclusions {}).shortfall == 0.01
}

expect Minimum { amount: 5 }.test(sample.basket([]), Exclusions {}).shortfall == 5
