import ./catalog { Brand, Money }
import ./sample { coffee_shop }

test "a percent goes to the nearest cent, with a half going up" {
  tenth = Discount { percent: 10 }
  expect tenth.saving_on(9.74) == 0.97 and tenth.saving_on(9.75) == 0.98
  expect tenth.saving_on(0.04) == 0 and tenth.saving_on(0.05) == 0.01
}

test "a saving is limited to the cap, and to the total" {
  expect Discount { percent: 20, cap: 5 }.saving_on(30.50) == 5
  expect Discount { percent: 100, cap: 10 }.saving_on(3.25) == 3.25
}

test "the largest total is discounted exactly" {
  most = Money.units(Int.max_value())
  expect Discount { percent: 100 }.saving_on(most) == most
  expect Discount { percent: 50 }.saving_on(most).units == Int.max_value() / 2 + 1
}

fn shares_of(discount: Discount, items: [(Str, Int)]) -> List<Int>? {
  basket = sample.basket(items, coffee_shop.with_free_leaflet())
  saving = try discount.apply(basket, Exclusions { brands: [Brand("Lux")] })
  saving.shares.map(share => share.units)
}

test "leftover cents go to the largest remainders, and then to the earlier line" {
  cent = Discount { percent: 100, cap: 0.01 }
  expect shares_of(cent, [("lux", 9), ("mug", 1), ("decaf", 1), ("filters", 3)]) == [0, 0, 1, 0]
}

test "free and excluded lines are nothing to discount" {
  expect shares_of(Discount { percent: 50 }, [("lux", 1), ("leaflet", 1)]) is none
}

test "the largest basket is shared exactly" {
  mugs = Int.max_value() / 800 - 1
  expect shares_of(Discount { percent: 99 }, [("mug", mugs), ("cup", 1)]) == [mugs * 792, 495]
}
