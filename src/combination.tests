import ./catalog { Brand }
import ./sample

fn ember_item_and_mug() -> List<Place> {
  [
    Place { scope: Scope { brands: [Brand("Ember")] } },
    Place { scope: Scope { categories: [sample.category("mugs")] } },
  ]
}

test "one Ember mug isn't both the Ember item and the mug, but two are" {
  one = fill(ember_item_and_mug(), sample.basket([("mug", 1)]), Exclusions {})
  expect one == Filling { marks: [[:counts, :counts]], used: [[1, 0]], missing: [0, 1] }
  expect not one.is_complete()
  expect fill(ember_item_and_mug(), sample.basket([("mug", 2)]), Exclusions {}).is_complete()
}

test "the only mug is kept for the mug's place, though it comes first" {
  filling = fill(ember_item_and_mug(), sample.basket([("mug", 1), ("house", 1)]), Exclusions {})
  expect filling.used == [[0, 1], [1, 0]] and filling.is_complete()
}

test "an excluded item fills no place" {
  basket = sample.basket([("lux", 5), ("house", 1)])
  expect fill([Place { quantity: 3 }], basket, Exclusions { brands: [Brand("Lux")] })
    == Filling { marks: [[:excluded(:brand("Lux"))], [:counts]], used: [[0], [1]], missing: [2] }
}

expect fill([], sample.basket([]), Exclusions {}).is_complete()
