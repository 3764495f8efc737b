// Tests a basket against a required combination, such as two bags of beans and a mug.

import ./allocation { Grid, Supply, units_in }
import ./basket { Basket, Line, Quantity }
import ./catalog { Count, Product }
import ./selection { Exclusions, Mark, Scope, counts_toward, is_right_mark, mark }

pub data Place { quantity: Quantity = 1, scope: Scope = Scope {} }

pub data Filling {
  marks: List<List<Mark>>,  // `marks[row][place]` says whether that line could fill that place.
  used: Grid,               // `used[row][place]` is how many of its units do.
  missing: List<Count>,     // How many units each place still lacks.
}

pub fn Filling.is_complete(self) -> Bool { @missing.all(units => units == 0) }

pub fn fill(places: [Place], basket: Basket, exclusions: Exclusions) -> Filling {
  claim is_fair(result.used, places, basket.lines, exclusions)
  claim result.missing.size == places.size and every at, place in places {
    result.missing[at] == place.quantity - units_in(result.used, at)
  }

  claim result.marks.size == basket.lines.size and every row, line in basket.lines {
    result.marks[row].size == places.size and every at, place in places {
      is_right_mark(result.marks[row][at], line.product, place.scope, exclusions)
    }
  }

  // If the basket can fill every place in any way, nothing is reported missing.
  claim every other: Grid {
    if completes(other, places, basket.lines, exclusions) { result.is_complete() }
  }

  marks = basket.lines.map(line => places.map(place => mark(line.product, place.scope, exclusions)))
  needs = places.map(place => place.quantity)
  used = allocation.allocate(supplies_of(basket.lines, places, exclusions), needs)
  missing = List<Count>.filled_by(places.size, at => needs[at] - allocation.filled(used, at))
  Filling { marks, used, missing }
}

// Returns whether the lines and the additions can fill every place between them. It carries on from
// `used`, which is for the lines alone, so that a long basket isn't allocated all over again.
internal fn can_complete_with(
  places: [Place],
  lines: [Line],
  exclusions: Exclusions,
  used: Grid,
  additions: [Line],
) -> Bool {
  proved require is_fair(used, places, lines, exclusions)
  claim result == any other: Grid { completes(other, places, lines + additions, exclusions) }

  supplies = supplies_of(lines, places, exclusions) + supplies_of(additions, places, exclusions)
  needs = places.map(place => place.quantity)
  begun = used + List.filled(additions.size, List<Count>.filled(places.size, 0))
  finished = allocation.resume(supplies, needs, begun)
  for at, need in needs {
    if allocation.filled(finished, at) < need { return false }
  }

  prove completes(finished, places, lines + additions, exclusions)
  true
}

fn supplies_of(lines: [Line], places: [Place], exclusions: Exclusions) -> List<Supply> {
  lines.map(line => Supply { units: line.quantity, fits: fits(line.product, places, exclusions) })
}

// Returns a flag for each place, which says whether the product may fill it.
pub fn fits(product: Product, places: [Place], exclusions: Exclusions) -> List<Bool> {
  claim result.size == places.size and every at, place in places {
    result[at] == counts_toward(product, place.scope, exclusions)
  }

  places.map(place => mark(product, place.scope, exclusions) is :counts)
}

// No unit fills two places, or a place that it doesn't count toward, and no place is overfilled.
pub spec fn is_fair(used: Grid, places: [Place], lines: [Line], exclusions: Exclusions) -> Bool {
  used.size == lines.size
    and (every row, line in lines {
      used[row].size == places.size
        and used[row].sum() <= line.quantity
        and every at, place in places {
          used[row][at] == 0 or counts_toward(line.product, place.scope, exclusions)
        }
    })
    and every at, place in places { units_in(used, at) <= place.quantity }
}

pub spec fn completes(used: Grid, places: [Place], lines: [Line], exclusions: Exclusions) -> Bool {
  is_fair(used, places, lines, exclusions)
    and every at, place in places { units_in(used, at) == place.quantity }
}
