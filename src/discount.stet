// Works out what a code saves, and how the basket's lines share it.

import ./basket { Basket }
import ./catalog { Money, Price }
import ./selection { Exclusions, Scope, mark }
import ./spending { Amount, Minimum }

pub type Percent = Int where 1 <= it <= 100

// A fixed amount off is 100 percent, with that amount as its cap.
pub data Discount { percent: Percent, cap: Amount? = none, scope: Scope = Scope {} }

// Having something to discount is a condition of the code. Free products don't help, so it's the
// same as spending a cent.
pub fn Discount.minimum(self) -> Minimum { Minimum { amount: 0.01, scope: @scope } }

// `total` is the cost of all the lines that the discount is for.
pub fn Discount.saving_on(self, total: Price) -> Price {
  saving = total.mul_div(@percent, 100, :half_up) else panic("it's at most the total")
  min(saving, @cap else saving)
}

pub data Saving {
  total: Price,
  shares: List<Price>,  // There's one for each of the basket's lines.
}

// Returns none if the basket has nothing to discount.
pub fn Discount.apply(self, basket: Basket, exclusions: Exclusions) -> Saving? {
  weights = basket.lines.map(line => {
    if mark(line.product, @scope, exclusions) is :counts { line.cost().units } else { 0 }
  })

  total = @saving_on(Money.units(weights.sum()))
  shares = try Money(total).split_by_weights(weights)
  Saving { total, shares: shares.map(share => Price(share)) }
}
