// Works out what a code saves, and how the basket's lines share it.

import ./basket { Basket, Line }
import ./catalog { Money, Price }
import ./selection { Exclusions, Scope, counts_toward, mark }
import ./spending { Amount, Minimum, cents_toward }

pub type Percent = Int where 1 <= it <= 100

// A fixed amount off is 100 percent, with that amount as its cap.
pub data Discount { percent: Percent, cap: Amount? = none, scope: Scope = Scope {} }

// Having something to discount is a condition of the code. Free products don't help, so it's the
// same as spending a cent.
pub fn Discount.minimum(self) -> Minimum { Minimum { amount: 0.01, scope: @scope } }

// `total` is the cost of all the lines that the discount is for.
pub fn Discount.saving_on(self, total: Price) -> Price {
  claim result.units == cents_off(self, total.units) and result <= total

  saving = total.mul_div(@percent, 100, :half_up) else panic("it's at most the total")
  min(saving, @cap else saving)
}

pub data Saving {
  total: Price,
  shares: List<Price>,  // There's one for each of the basket's lines.
}

// Returns none if the basket has nothing to discount.
internal fn Discount.apply(self, basket: Basket, exclusions: Exclusions) -> Saving? {
  spec whole = cents_toward(basket.lines, @scope, exclusions)
  claim (result is none) == (whole == 0)
  claim if result is some(saving) {
    saving.total.units == cents_off(self, whole)
      and is_shared_fairly(saving, basket.lines, @scope, exclusions)
  }

  weights = basket.lines.map(line => {
    if mark(line.product, @scope, exclusions) is :counts { line.cost().units } else { 0 }
  })

  total = @saving_on(Money.units(weights.sum()))
  shares = try Money(total).split_by_weights(weights)
  Saving { total, shares: shares.map(share => Price(share)) }
}

pub spec fn cents_off(discount: Discount, cents: Int) -> Int {
  uncapped = (cents * discount.percent + 50) / 100
  if discount.cap is some(cap) { min(uncapped, cap.units) } else { uncapped }
}

// The shares add up to the saving. A line that the discount isn't for gets nothing, and any other
// gets at most what it costs, and is less than a cent from its exact proportion.
pub spec fn is_shared_fairly(
  saving: Saving,
  lines: [Line],
  scope: Scope,
  exclusions: Exclusions,
) -> Bool {
  whole = cents_toward(lines, scope, exclusions)
  saving.shares.size == lines.size
    and saving.shares.sum(share => share.units) == saving.total.units
    and every row, line in lines {
      share = saving.shares[row].units
      cost = line.product.price.units * line.quantity
      if counts_toward(line.product, scope, exclusions) {
        share <= cost and -whole < share * whole - saving.total.units * cost < whole
      } else {
        share == 0
      }
    }
}
