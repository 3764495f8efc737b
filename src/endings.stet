// Most stores' prices have only a few endings, such as .95 and .99, so no few of them can add up to
// just any amount. Knowing that saves the search from trying every set in the hope of a closer one.

const dollar = 100

// `by_units[n]` has the last two digits of every total of n prices.
pub type Endings { by_units: List<Set<Int>> }

// The prices are in cents.
pub fn Endings.of(prices: [Int], max_units: Int) -> Endings {
  singles = Set.of(prices.map(price => price % dollar))
  var by_units: List<Set<Int>> = [Set.of([0])]
  for units in 0..max_units {
    var totals = Set<Int>()
    for total in by_units[units] {
      for single in singles { totals.add((total + single) % dollar) }
    }

    by_units.push(totals)
  }

  Endings { by_units }
}

// Returns, for each number of units, how far a total that reaches `cents` has to go past it.
pub fn Endings.overshoots(self, cents: Int) -> List<Int> {
  @by_units.map(totals => totals.map(total => (total - cents).floor_mod(dollar)).min() else 0)
}
