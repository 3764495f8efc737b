// Shows that it doesn't matter how the units that fit the same places are split among supplies.

part of allocation

// The units that one grid takes from the supplies that fit just these places.
spec fn units_given(supplies: [Supply], used: Grid, fits: [Bool]) -> Int {
  range_list(0, supplies.size).sum(row => given_by(supplies, used, fits, row))
}

spec fn given_by(supplies: [Supply], used: Grid, fits: [Bool], row: Int) -> Int {
  if supplies.get(row) is some(supply) and supply.fits == fits and used.get(row) is some(cells) {
    cells.sum()
  } else {
    0
  }
}

spec fn total(used: Grid) -> Int { used.sum(row => row.sum()) }

// `after` is `before` with one more unit in one cell.
spec fn is_one_more(before: Grid, after: Grid, row: Int, place: Int) -> Bool {
  0 <= row < before.size
    and 0 <= place < before[row].size
    and before[row][place] < Int.max_value()
    and after == before.with_item_at(row, before[row].with_item_at(place, before[row][place] + 1))
}

proof fn one_more(supplies: [Supply], before: Grid, after: Grid, row: Int, place: Int) {
  require is_one_more(before, after, row, place) and supplies.size == before.size
  claim total(after) == total(before) + 1 and after[row].sum() == before[row].sum() + 1
  claim every other: Int {
    units_in(after, other) == units_in(before, other) + if other == place { 1 } else { 0 }
  }

  claim every fits: List<Bool> {
    units_given(supplies, after, fits)
      == units_given(supplies, before, fits) + if fits == supplies[row].fits { 1 } else { 0 }
  } by {
    sum_differs_at(
      range_list(0, supplies.size),
      row,
      at => given_by(supplies, after, fits, at),
      at => given_by(supplies, before, fits, at),
    )
  }
}

// What's given is at most what there is, and is all of it unless some row has a unit to spare.
proof fn given_is_there(supplies: [Supply], used: Grid, place_count: Int, fits: [Bool], end: Int) {
  require is_within_supply(supplies, used, place_count) and 0 <= end <= supplies.size

  spec given = range_list(0, end).sum(row => given_by(supplies, used, fits, row))
  claim 0 <= given <= units_fitting(supplies[..end], fits) and given <= total(used[..end])
  claim given == units_fitting(supplies[..end], fits)
    or any row in 0..end { has_spare(supplies, used, fits, row) }

  if end > 0 { given_is_there(supplies, used, place_count, fits, end - 1) }
}

spec fn has_spare(supplies: [Supply], used: Grid, fits: [Bool], row: Int) -> Bool {
  0 <= row < supplies.size
    and row < used.size
    and supplies[row].fits == fits
    and used[row].sum() < supplies[row].units
}

// `other` fills each place as `used` does, with as many units of each fit.
spec fn is_like(other: Grid, to: [Supply], used: Grid, from: [Supply], place_count: Int) -> Bool {
  is_within_supply(to, other, place_count)
    and (every place in 0..place_count { units_in(other, place) == units_in(used, place) })
    and every fits: List<Bool> {
      units_given(to, other, fits) == units_given(from, used, fits)
    }
}

proof fn name_grid(other: Grid, to: [Supply], used: Grid, from: [Supply], place_count: Int) {
  require is_like(other, to, used, from, place_count) and to.size <= 1 << 48
  claim any grid: Grid { is_like(grid, to, used, from, place_count) }
}

// Moves a grid from one list of supplies to another, a unit at a time.
proof fn move_units(used: Grid, from: [Supply], to: [Supply], place_count: Int) {
  require is_within_supply(from, used, place_count)
  require to.size <= 1 << 48 and every supply in to { supply.fits.size == place_count }
  require every fits: List<Bool> { units_given(from, used, fits) <= units_fitting(to, fits) }
  decreases total(used)
  claim any other: Grid { is_like(other, to, used, from, place_count) }

  if used.find_where(cells => cells.any(units => units > 0)) is some(row)
      and used[row].find_where(units => units > 0) is some(place) {
    spec fewer: Grid = used.with_item_at(row, used[row].with_item_at(place, used[row][place] - 1))
    spec fits = from[row].fits
    one_more(from, fewer, used, row, place)
    move_units(fewer, from, to, place_count)
    prove every begun: Grid {
      if is_like(begun, to, fewer, from, place_count) {
        any other: Grid { is_like(other, to, used, from, place_count) }
      }
    } by {
      given_is_there(to, begun, place_count, fits, to.size)
      if range_list(0, to.size).first_where(at => has_spare(to, begun, fits, at)) is some(spare) {
        spec more: Grid =
          begun.with_item_at(spare, begun[spare].with_item_at(place, begun[spare][place] + 1))
        one_more(to, begun, more, spare, place)
        name_grid(more, to, used, from, place_count)
      }
    }
  } else {
    // A grid with no units is like an empty one for the other supplies.
    spec nothing: Grid = to.map(supply => supply.fits.map(_ => Count(0)))
    prove every row in used { row.sum() == 0 }
    prove every row in nothing { row.sum() == 0 }
  }
}

proof fn total_is_needed(supplies: [Supply], needs: [Quantity], used: Grid) {
  require is_valid(supplies, needs, used) and is_full(needs, used)
  claim total(used) == needs.sum()

  sum_by_rows_or_columns(
    used,
    range_list(0, needs.size),
    (row, place) => row.get(place) else 0,
    row => row.sum(),
    place => units_in(used, place),
  )
}

// If one list of supplies can fill every place, so can another that has as many units of each fit,
// or as many as all the places need.
pub proof fn only_totals_matter(from: [Supply], to: [Supply], needs: [Quantity]) {
  require to.size <= 1 << 48 and every supply in to { supply.fits.size == needs.size }
  require every fits: List<Bool> {
    min(units_fitting(from, fits), needs.sum()) <= units_fitting(to, fits)
  }

  claim if can_fill(from, needs) { can_fill(to, needs) }

  prove every used: Grid {
    if is_valid(from, needs, used) and is_full(needs, used) { can_fill(to, needs) }
  } by {
    total_is_needed(from, needs, used)
    move_units(used, from, to, needs.size)
  }
}
