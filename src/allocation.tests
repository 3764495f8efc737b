fn supply(units: Quantity, fits: Str) -> Supply {
  Supply { units, fits: fits.bytes.map(flag => flag == 'x') }
}

test "a unit that fits two places fills only one" {
  expect allocate([supply(1, "xx")], [1, 1]) == [[1, 0]]
  expect allocate([supply(2, "xx")], [1, 1]) == [[1, 1]]
}

test "units are moved along a chain to make room" {
  supplies = [supply(1, "xx."), supply(1, "x.."), supply(1, ".xx")]
  expect allocate(supplies, [1, 1, 1]) == [[0, 1, 0], [1, 0, 0], [0, 0, 1]]
  expect allocate([supply(1, "x.x"), supply(1, "xx."), supply(1, ".x.")], [1, 1, 1])
    == [[0, 0, 1], [1, 0, 0], [0, 1, 0]]
}

test "an allocation that's been begun is rearranged if it has to be" {
  expect resume([supply(1, "xx"), supply(1, "x.")], [1, 1], [[1, 0], [0, 0]]) == [[0, 1], [1, 0]]
}

test "the largest quantities are moved at once" {
  most = Int.max_value()
  expect allocate([supply(most, "xx"), supply(most, "x.")], [most, most]) == [[0, most], [most, 0]]
}

test "there may be no supplies or no places" {
  expect allocate([], [2]).is_empty()
  expect allocate([supply(2, "")], []) == [[]]
}

type Small = Int where 1 <= it <= 3

// The most that can be filled is the smallest cut: give up some places whole, and count every unit
// that fits one of the others.
fn smallest_cut(supplies: [Supply], needs: [Quantity]) -> Int {
  var smallest = needs.sum()
  for given_up in 0..1 << needs.size {
    var cut = 0, kept = List<Int>()
    for place, need in needs {
      if (given_up >> place) & 1 == 1 { cut += need } else { kept.push(place) }
    }

    for each in supplies {
      if kept.any(place => each.fits[place]) { cut += each.units }
    }

    smallest = min(smallest, cut)
  }

  smallest
}

test "fills as much as can be filled" (rows: [(Small, [Bool; 4]); 5], wanted: [Small; 4]) {
  supplies = rows.map(((units, fits)) => Supply { units, fits: fits.map(flag => flag) })
  needs: List<Quantity> = wanted.map(need => Quantity(need))
  used = allocate(supplies, needs)

  expect used.sum(row => row.sum()) == smallest_cut(supplies, needs)
  for place, need in needs { expect used.sum(row => row[place]) <= need }
  for row, each in supplies {
    expect used[row].sum() <= each.units
    for place, units in used[row] { expect units == 0 or each.fits[place] }
  }
}
