// Tests a basket against a minimum spend.

import ./basket { Basket, Line }
import ./catalog { Money, Price }
import ./selection { Exclusions, Mark, Scope, counts_toward, is_excluded, is_right_mark, mark }

pub type Amount = Money where it > 0, "must be more than 0"

pub data Minimum { amount: Amount, scope: Scope = Scope {} }

pub data Spending {
  marks: List<Mark>,  // There's one for each of the basket's lines.
  counted: Price,
  shortfall: Price,
}

internal fn Minimum.test(self, basket: Basket, exclusions: Exclusions) -> Spending {
  claim result.counted.units == cents_toward(basket.lines, @scope, exclusions)
  claim result.shortfall.units == max(@amount.units - result.counted.units, 0)
  claim result.marks.size == basket.lines.size
  claim every row, line in basket.lines {
    is_right_mark(result.marks[row], line.product, @scope, exclusions)
  }

  var marks = List<Mark>(), counted: Price = 0
  for line in basket.lines {
    line_mark = mark(line.product, @scope, exclusions)
    if line_mark is :counts { counted += line.cost() }
    marks.push(line_mark)
  }

  Spending { marks, counted, shortfall: max(@amount - counted, 0) }
}

pub spec fn cents_toward(lines: [Line], scope: Scope, exclusions: Exclusions) -> Int {
  lines.sum(line => {
    if counts_toward(line.product, scope, exclusions) {
      line.product.price.units * line.quantity
    } else {
      0
    }
  })
}

// However many excluded items are put in a basket, and wherever, the same amount counts.
pub proof fn excluded_items_add_nothing(
  minimum: Minimum,
  exclusions: Exclusions,
  plain: Basket,
  padded: Basket,
  row: Size,
  excluded: [Line],
) {
  require row <= plain.lines.size
  require padded.lines == plain.lines[..row] + excluded + plain.lines[row..]
  require every line in excluded { is_excluded(line.product, exclusions) }
  claim minimum.test(padded, exclusions).counted == minimum.test(plain, exclusions).counted
}
