// Shares out units among places, so that as much is filled as can be and no unit is used twice.
//
// Taking the first unit that fits isn't enough, since it may be the only one that fits a later
// place. So this is a maximum flow: it fills a place by the shortest chain of moves that ends at a
// spare unit, until there's no such chain. It moves many units at once, so large quantities cost
// nothing more.

import ./basket { Quantity }
import ./catalog { Count }

// Units that are all alike, with a flag for each place that says whether they may fill it.
pub data Supply { units: Quantity, fits: List<Bool> }

// `used[row][place]` is how many units of that row's supply fill that place.
pub type Grid = List<List<Count>>

// How a place can get up to `units` more from a row. Either they're spare, or they're taken `from`
// another place, whose own route replaces them. That one has a lower `depth`.
data Route { row: Size, from: Size?, units: Quantity, depth: Count }

// `needs` says how many units each place takes.
pub fn allocate(supplies: [Supply], needs: [Quantity]) -> Grid {
  require supplies.all(supply => supply.fits.size == needs.size)

  var used: Grid = List.filled(supplies.size, List<Count>.filled(needs.size, 0))
  loop {
    routes = find_routes(supplies, used, needs.size)
    place = first_to_fill(needs, used, routes) else return used
    route = routes[place] else panic("the place was chosen because it has a route")
    follow(edit used, routes, place, min(route.units, needs[place] - filled(used, place)))
  }
}

pub fn filled(used: Grid, place: Size) -> Int { used.sum(row => row[place]) }

fn first_to_fill(needs: [Quantity], used: Grid, routes: [Route?]) -> Size? {
  for place, need in needs {
    if routes[place] is not none and filled(used, place) < need { return place }
  }

  none
}

// Returns the shortest route to each place that has one. Each round finds those one move longer.
fn find_routes(supplies: [Supply], used: Grid, place_count: Size) -> List<Route?> {
  var routes = List<Route?>.filled(place_count, none)
  loop {
    sources = List.filled_by(supplies.size, row => route_from(row, supplies, used, routes))
    var has_grown = false
    for place in 0..place_count {
      if routes[place] is not none { continue }
      routes[place] = first_that_fits(place, supplies, sources) else continue
      has_grown = true
    }

    if not has_grown { return routes }
  }
}

// Returns a way to free some of a row's units, using the routes that are known so far.
fn route_from(row: Size, supplies: [Supply], used: Grid, routes: [Route?]) -> Route? {
  spare = supplies[row].units - used[row].sum()
  if spare > 0 { return Route { row, from: none, units: spare, depth: 0 } }

  for place, units in used[row] {
    if units > 0 and routes[place] is some(refill) {
      return Route { row, from: place, units: min(units, refill.units), depth: refill.depth + 1 }
    }
  }

  none
}

fn first_that_fits(place: Size, supplies: [Supply], sources: [Route?]) -> Route? {
  for row, source in sources {
    if source is not none and supplies[row].fits[place] { return source }
  }

  none
}

// Adds units to the `target` place. Each place that gives some up gets as many back.
fn follow(edit used: Grid, routes: [Route?], target: Size, units: Quantity) {
  var place = target
  loop {
    route = routes[place] else panic("units only come from a place that has a route")
    if route.from is some(from) { used[route.row][from] -= units }
    used[route.row][place] += units
    place = route.from else return
  }
}
