import ./catalog { Money }

test "a percent goes to the nearest cent, with a half going up" {
  tenth = Discount { percent: 10 }
  expect tenth.saving_on(9.74) == 0.97 and tenth.saving_on(9.75) == 0.98
  expect tenth.saving_on(0.04) == 0 and tenth.saving_on(0.05) == 0.01
}

test "a saving is limited to the cap, and to the total" {
  expect Discount { percent: 20, cap: 5 }.saving_on(30.50) == 5
  expect Discount { percent: 100, cap: 10 }.saving_on(3.25) == 3.25
}

test "the largest total is discounted exactly" {
  most = Money.units(Int.max_value())
  expect Discount { percent: 100 }.saving_on(most) == most
  expect Discount { percent: 50 }.saving_on(most).units == Int.max_value() / 2 + 1
}
