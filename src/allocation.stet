// Allocates units to places, so that as much is filled as can be and no unit is used twice.
//
// Taking the first unit that fits isn't enough, since it may be the only one that fits a later
// place. So this is a maximum flow: it fills a place by the shortest chain of moves that ends at a
// spare unit, until there's no such chain. It moves many units at once, so large quantities cost
// nothing more.

part proofs/allocation, proofs/totals

import ./basket { Quantity }
import ./catalog { Count }

// Units that are all alike, with a flag for each place that says whether they may fill it.
pub data Supply { units: Quantity, fits: List<Bool> }

// `used[row][place]` is how many units of that row's supply fill that place.
pub type Grid = List<List<Count>>

// How a place can get up to `units` more from a row. Either they're spare, or they're taken `from`
// another place, whose own route replaces them.
data Route { row: Size, from: Size?, units: Quantity }

// No row gives more units than it has, no place gets more than it needs, and every unit fits.
pub spec fn is_valid(supplies: [Supply], needs: [Quantity], used: Grid) -> Bool {
  is_within_supply(supplies, used, needs.size)
    and every place in 0..needs.size { units_in(used, place) <= needs[place] }
}

pub spec fn is_within_supply(supplies: [Supply], used: Grid, place_count: Int) -> Bool {
  used.size == supplies.size and every row in 0..supplies.size {
    supplies[row].fits.size == place_count
      and used[row].size == place_count
      and used[row].sum() <= supplies[row].units
      and every place in 0..place_count { used[row][place] == 0 or supplies[row].fits[place] }
  }
}

pub spec fn units_in(used: Grid, place: Int) -> Int { used.sum(row => row.get(place) else 0) }

pub spec fn is_full(needs: [Quantity], used: Grid) -> Bool {
  every place in 0..needs.size { units_in(used, place) == needs[place] }
}

pub spec fn can_fill(supplies: [Supply], needs: [Quantity]) -> Bool {
  any used: Grid { is_valid(supplies, needs, used) and is_full(needs, used) }
}

// The units that fit just these places.
pub spec fn units_fitting(supplies: [Supply], fits: [Bool]) -> Int {
  supplies.sum(supply => if supply.fits == fits { supply.units } else { 0 })
}

// `needs` says how many units each place takes.
pub fn allocate(supplies: [Supply], needs: [Quantity]) -> Grid {
  require supplies.all(supply => supply.fits.size == needs.size)
  claim is_valid(supplies, needs, result)

  // If there's any way to fill every place, this finds one.
  claim every other: Grid {
    if is_valid(supplies, needs, other) and is_full(needs, other) { is_full(needs, result) }
  }

  resume(supplies, needs, List.filled(supplies.size, List<Count>.filled(needs.size, 0)))
}

// Carries on from an allocation that's been begun, which is quick if little is left to fill.
internal fn resume(supplies: [Supply], needs: [Quantity], take begun: Grid) -> Grid {
  proved require is_valid(supplies, needs, begun)
  claim is_valid(supplies, needs, result)
  claim every other: Grid {
    if is_valid(supplies, needs, other) and is_full(needs, other) { is_full(needs, result) }
  }

  var used = begun
  loop {
    // No unit is used twice at any point along the way.
    invariant is_valid(supplies, needs, used)

    routes = find_routes(supplies, used, needs.size)
    place = first_to_fill(needs, used, routes) else {
      prove every other: Grid {
        if is_valid(supplies, needs, other) and is_full(needs, other) { is_full(needs, used) }
      } by {
        no_better_way(supplies, needs, used, routes, other)
      }

      return used
    }

    route = routes[place] else panic("the place was chosen because it has a route")
    units = min(route.units, needs[place] - filled(used, place))
    follow(edit used, supplies, routes, place, units)
  }
}

pub fn filled(used: Grid, place: Size) -> Int {
  claim result == units_in(used, place)

  used.sum(row => row[place])
}

fn first_to_fill(needs: [Quantity], used: Grid, routes: [Route?]) -> Size? {
  claim if result is none {
    every place in 0..needs.size {
      routes[place] is none or units_in(used, place) >= needs[place]
    }
  }

  for place, need in needs {
    if routes[place] is not none and filled(used, place) < need { return place }
  }

  none
}

// Returns the shortest route to each place that has one. Each round finds those one move longer.
fn find_routes(supplies: [Supply], used: Grid, place_count: Size) -> List<Route?> {
  proved require is_within_supply(supplies, used, place_count)
  claim result.size == place_count and are_open(result, supplies, used)
  claim are_complete(result, supplies, used)

  var routes = List<Route?>.filled(place_count, none)
  loop {
    sources = List.filled_by(supplies.size, row => route_from(row, supplies, used, routes))
    spec known = routes
    var has_grown = false
    for place in 0..place_count {
      // A route that has been found stays usable as others are added.
      invariant routes.size == place_count and are_open(routes, supplies, used)
      invariant every row, source in sources {
        if source is some(route) { route.row == row and is_open(route, routes, supplies, used) }
      }

      invariant if not has_grown {
        routes == known and every done in 0..place {
          routes[done] is not none or every row in 0..supplies.size {
            sources[row] is none or not supplies[row].fits[done]
          }
        }
      }

      if routes[place] is not none { continue }
      routes[place] = first_that_fits(place, supplies, sources) else continue
      has_grown = true
    }

    if not has_grown { return routes }
  }
}

// Returns a way to free some of a row's units, using the routes that are known so far.
fn route_from(row: Size, supplies: [Supply], used: Grid, routes: [Route?]) -> Route? {
  proved require is_within_supply(supplies, used, routes.size)
  claim if result is some(route) { route.row == row and is_open(route, routes, supplies, used) }
  claim if result is none { is_stuck(row, routes, supplies, used) }

  spare = supplies[row].units - used[row].sum()
  if spare > 0 { return Route { row, from: none, units: spare } }

  for place, units in used[row] {
    if units > 0 and routes[place] is some(refill) {
      return Route { row, from: place, units: min(units, refill.units) }
    }
  }

  none
}

fn first_that_fits(place: Size, supplies: [Supply], sources: [Route?]) -> Route? {
  for row, source in sources {
    if source is not none and supplies[row].fits[place] { return source }
  }

  none
}

// Adds units to the `target` place. Each place that gives some up gets as many back.
fn follow(edit used: Grid, supplies: [Supply], routes: [Route?], target: Size, units: Quantity) {
  proved require is_within_supply(supplies, used, routes.size) and are_open(routes, supplies, used)
  proved require target < routes.size and routes[target] is some(first) and units <= first.units
  claim is_within_supply(supplies, used, routes.size)
  claim every other in 0..routes.size {
    units_in(used, other) == units_in(old used, other) + if other == target { units } else { 0 }
  }

  var place = target
  loop {
    invariant place < routes.size and routes[place] is some(next) and units <= next.units
    invariant is_within_supply(supplies, used, routes.size)
    invariant every row in 0..used.size { used[row].sum() == (old used)[row].sum() }
    invariant every other in 0..routes.size {
      units_in(used, other) + (if other == place { units } else { 0 })
        == units_in(old used, other) + if other == target { units } else { 0 }
    }

    route = routes[place] else panic("units only come from a place that has a route")
    if route.from is some(from) { used[route.row][from] -= units }
    used[route.row][place] += units
    place = route.from else return
  }
}
