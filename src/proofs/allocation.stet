part of allocation

// The route's units are there to be taken, and can be replaced.
spec fn is_open(route: Route, routes: [Route?], supplies: [Supply], used: Grid) -> Bool {
  route.row < supplies.size and route.row < used.size and match route.from {
    none => route.units <= supplies[route.row].units - used[route.row].sum()
    some(from) =>
      from < routes.size and routes[from] is some(refill) and route.units <= refill.units
  }
}

spec fn are_open(routes: [Route?], supplies: [Supply], used: Grid) -> Bool {
  every place in 0..routes.size {
    if routes[place] is some(route) {
      is_open(route, routes, supplies, used) and supplies[route.row].fits.get(place) == true
    }
  }
}

// The row has no spare units, and all that it gives are in places with no route.
spec fn is_stuck(row: Int, routes: [Route?], supplies: [Supply], used: Grid) -> Bool {
  0 <= row < supplies.size
    and row < used.size
    and used[row].sum() >= supplies[row].units
    and every place in 0..routes.size { routes[place] is none or used[row].get(place) == 0 }
}

// No route was missed: a place without one only fits rows that are stuck.
spec fn are_complete(routes: [Route?], supplies: [Supply], used: Grid) -> Bool {
  every place in 0..routes.size {
    every row in 0..supplies.size {
      if routes[place] is none and supplies[row].fits.get(place) == true {
        is_stuck(row, routes, supplies, used)
      }
    }
  }
}

// The places with no route are "cut off". These add up the units in them.
spec fn cut_off_cell(routes: [Route?], row: List<Count>, place: Int) -> Int {
  if routes.get(place) is some(none) { row.get(place) else 0 } else { 0 }
}

spec fn cut_off_row(routes: [Route?], row: List<Count>) -> Int {
  range_list(0, routes.size).sum(place => cut_off_cell(routes, row, place))
}

spec fn cut_off_column(routes: [Route?], used: Grid, place: Int) -> Int {
  used.sum(row => cut_off_cell(routes, row, place))
}

// The places that are cut off already hold every unit that fits one of them. So no other way gives
// them more in total, and if another way fills them all, they're full here too.
proof fn no_better_way(
  supplies: [Supply],
  needs: [Quantity],
  used: Grid,
  routes: [Route?],
  other: Grid,
) {
  require routes.size == needs.size
  require is_valid(supplies, needs, used) and are_complete(routes, supplies, used)
  require every place in 0..needs.size {
    routes[place] is none or units_in(used, place) >= needs[place]
  }

  claim if is_valid(supplies, needs, other) and is_full(needs, other) { is_full(needs, used) }

  if is_valid(supplies, needs, other) and is_full(needs, other) {
    prove every row in 0..used.size {
      cut_off_row(routes, other[row]) <= cut_off_row(routes, used[row])
    } by {
      row_gives_no_more(supplies, used, routes, other, row)
    }

    // No row gives the cut-off places more in the other grid, so neither do all the rows together.
    rows_add_up(routes, other, used)

    // Both grids' totals by row are then read as totals by place.
    rows_match_columns(routes, used)
    rows_match_columns(routes, other)  // This is the same step for the other grid.
    prove every place in 0..needs.size {
      cut_off_column(routes, used, place)
          == (if routes[place] is none { units_in(used, place) } else { 0 })
        and cut_off_column(routes, other, place)
          == (if routes[place] is none { units_in(other, place) } else { 0 })
    } by {
      column_total(routes, used, place)
    }

    prove every place in 0..needs.size { units_in(used, place) == needs[place] } by {
      columns_are_level(routes, used, other, place)
    }
  }
}

proof fn row_gives_no_more(
  supplies: [Supply],
  used: Grid,
  routes: [Route?],
  other: Grid,
  row: Int,
) {
  require 0 <= row < supplies.size and are_complete(routes, supplies, used)
  require is_within_supply(supplies, used, routes.size)
    and is_within_supply(supplies, other, routes.size)
  claim cut_off_row(routes, other[row]) <= cut_off_row(routes, used[row])

  row_total(routes, used[row], routes.size)
  if not is_stuck(row, routes, supplies, used) {
    prove every place in 0..routes.size { cut_off_cell(routes, other[row], place) == 0 }
  }
}

proof fn row_total(routes: [Route?], row: List<Count>, end: Int) {
  require 0 <= end <= row.size and row.size == routes.size

  spec total = range_list(0, end).sum(place => cut_off_cell(routes, row, place))
  claim 0 <= total <= row[..end].sum()
  claim if every place in 0..end { routes[place] is none or row[place] == 0 } {
    total == row[..end].sum()
  }

  if end > 0 { row_total(routes, row, end - 1) }
}

proof fn rows_add_up(routes: [Route?], fewer: Grid, more: Grid) {
  require fewer.size == more.size
  require every row in 0..more.size {
    cut_off_row(routes, fewer[row]) <= cut_off_row(routes, more[row])
  }

  claim fewer.sum(row => cut_off_row(routes, row)) <= more.sum(row => cut_off_row(routes, row))

  if more.size > 0 {
    rows_add_up(routes, fewer[..fewer.size - 1], more[..more.size - 1])
  }
}

proof fn rows_match_columns(routes: [Route?], used: Grid) {
  claim used.sum(row => cut_off_row(routes, row))
    == range_list(0, routes.size).sum(place => cut_off_column(routes, used, place))

  sum_by_rows_or_columns(
    used,
    range_list(0, routes.size),
    (row, place) => cut_off_cell(routes, row, place),
    row => cut_off_row(routes, row),
    place => cut_off_column(routes, used, place),
  )
}

proof fn column_total(routes: [Route?], used: Grid, place: Int) {
  require 0 <= place < routes.size
  claim cut_off_column(routes, used, place)
    == if routes[place] is none { units_in(used, place) } else { 0 }
}

// If no column is higher and the total isn't lower, each column is the same.
proof fn columns_are_level(routes: [Route?], used: Grid, other: Grid, place: Int) {
  require 0 <= place < routes.size
  require every each in 0..routes.size {
    cut_off_column(routes, used, each) <= cut_off_column(routes, other, each)
  }

  require range_list(0, routes.size).sum(each => cut_off_column(routes, used, each))
    >= range_list(0, routes.size).sum(each => cut_off_column(routes, other, each))
  claim cut_off_column(routes, used, place) == cut_off_column(routes, other, place)

  spec places = range_list(0, routes.size)
  spec own = cut_off_column(routes, used, place)
  sum_differs_at(
    places,
    place,
    each => cut_off_column(routes, other, each),
    each => if each == place { own } else { cut_off_column(routes, other, each) },
  )
}
