// Finds the best small sets of additions that meet a promotion's remaining conditions.
//
// It tries sets of one unit, then of two, and so on. For each size it chooses the units' kinds,
// which settles the combination, then their prices, which settles the spending, and only then the
// products. A choice is dropped as soon as it can't beat the sets that have been found.
//
// A cent more on a price saves at most a cent more, so a dearer unit never lowers a set's extra.

part search/setup, search/top_up

import ./allocation { Grid, Supply, is_valid }
import ./basket { Basket, Line, Quantity }
import ./candidates { Kind }
import ./catalog { Catalog, Count, Money, Price, Product }
import ./combination { Place }
import ./discount { Discount }
import ./endings { Endings }
import ./promotion { Assessment, Condition, Promotion }
import ./selection { Exclusions }
import ./stock

pub type Few = Int where 1 <= it <= 10

pub const default_units = 3
pub const default_suggestions = 3
pub const default_steps = 5_000_000

// What counts as a near miss, and how hard to look.
pub data Limits {
  max_units: Few = default_units,
  max_cost: Price? = none,  // With none, a set's extra may be as much as the basket costs.
  max_suggestions: Few = default_suggestions,
  max_steps: Count = default_steps,
}

pub data Suggestion {
  additions: List<Line>,
  cost: Price,
  saving: Price = 0,  // This is on the whole basket, once the additions are in it.
}

// Returns how much more the shopper would pay than for the basket alone, which may be negative.
pub fn Suggestion.extra(self) -> Money { @cost - @saving }

pub data Findings {
  // The set that ranks first, and the others with the fewest units, in order of rank. None has a
  // unit that it could do without.
  suggestions: List<Suggestion>,

  // The best set that's just more of one product in the basket, unless it's one of those.
  top_up: Suggestion? = none,

  // The search used up `max_steps`, so it may have missed suggestions, or better ones.
  was_cut_short: Bool,
}

// Returns the suggestions, and then any top-up.
pub fn Findings.sets(self) -> List<Suggestion> {
  if @top_up is some(top_up) { @suggestions + [top_up] } else { @suggestions }
}

// Several prices may add up to more than Money holds.
type Cents = i128

// What the basket lacks, and what could make up for it.
data Search {
  promotion: read Promotion,
  gaps: List<Gap>,
  needs: List<Quantity>,   // This is empty if the combination is complete.
  supplies: List<Supply>,  // These are the basket's own units.
  kinds: List<Kind>,
  discounted: Cents,  // The cost of the basket's own lines that the discount is for.
  budget: Budget,
}

// The most that a set may cost, and the most that its extra may be.
data Budget { cost: Price, extra: Price }

// What's still to be spent on one condition.
data Gap {
  condition: Condition,
  cents: Cents,
  overshoots: List<Int>,       // The least by which it's passed, by the number of units.
  counts_by_kind: List<Bool>,  // Whether each of the search's kinds counts toward it.
}

// One added unit, whose later fields are filled in by the later stages. Until its price is chosen,
// it has the lowest that it could be given.
data Pick {
  kind: Size,
  is_needed_for_place: Bool = false,
  lowest_tier: Size = 0,
  highest_cents: Cents = 0,
  tier: Size = 0,
  cents: Cents = 0,
  offer: Size = 0,
}

// Sets are put in order by these fields, lowest first.
data Rank is Ordered { extra: Cents, units: Int, cents: Cents }

data Found { rank: Rank, catalog_rows: List<Size> }

// `found` has the set that ranks first, and then the others, by fewest units and then by rank.
data Best { found: List<Found>, room: Few, steps_left: Count }

data OutOfSteps {}

// `assessment` is the promotion's, of this basket.
pub fn find_additions(
  promotion: Promotion,
  assessment: Assessment,
  basket: Basket,
  catalog: Catalog,
  limits: Limits,
) -> Findings {
  claim if result.top_up is some(top_up) {
    is_more_of_one_product(top_up.additions, basket.lines)
      and not result.suggestions.is_empty()
      and not result.suggestions.has(top_up)
      and any spending in assessment.spending { spending.shortfall > 0 }
  }

  // A basket that's too large to add up is refused, so additions that made one wouldn't help.
  max_units = min(limits.max_units, Int.max_value() - basket.units)

  search = Search.of(promotion, assessment, basket, catalog, limits)
  var best = Best { found: [], room: limits.max_suggestions, steps_left: limits.max_steps }

  var was_cut_short = false
  for size in 1..=max_units {
    search.choose_kinds([], size, edit best) catch OutOfSteps {} {
      was_cut_short = true
      break
    }
  }

  best.found.sort_by(found => found.rank)
  suggestions = best.found.map(found => found.suggestion(catalog))

  var top_up: Suggestion? = none
  if not suggestions.is_empty() and assessment.spending.any(each => each.shortfall > 0) {
    top_up = search.best_top_up(basket, max_units)
    if top_up is some(set) and suggestions.has(set) { top_up = none }
  }

  Findings { suggestions, top_up, was_cut_short }
}

// Extends `picks` to `size` units. Each stage keeps its choices in order, to try each set only
// once.
fn Search.choose_kinds(self, picks: [Pick], size: Int, edit best: Best) {
  if @unfilled(picks, edit best) > size - picks.size { return }

  if picks.size == size {
    if not @gaps.all(gap => picks.any(pick => gap.counts(pick))) { return }

    var chosen = copy picks
    for at in 0..size {
      chosen[at].is_needed_for_place = @unfilled(picks[..at] + picks[at + 1..], edit best) > 0
    }

    // Once these have prices the saving is known, which rules out most prices for the rest.
    chosen.sort_by(pick => not @kinds[pick.kind].is_discounted)
    if @narrow_prices(edit chosen) { @choose_prices(edit chosen, 0, edit best) }
    return
  }

  for kind in (picks.last()?.kind else 0)..@kinds.size {
    cents: Cents = @kinds[kind].tiers[0].price.units

    // At best, the rest are all this cheap and all get the discount.
    rest = cents * (size - picks.size)
    if not best.wants(@rank(size, total(picks) + rest, @discounted_total(picks) + rest)) { break }
    @choose_kinds(picks + [Pick { kind, cents }], size, edit best)
  }
}

// Returns how many units the combination would still lack.
fn Search.unfilled(self, picks: [Pick], edit best: Best) -> i128 {
  best.spend(1 + (@supplies.size + picks.size) * @needs.size)

  added = picks.map(pick => Supply { units: 1, fits: @kinds[pick.kind].fits })
  @unfilled_by(allocation.allocate(@supplies + added, @needs))
}

fn Search.unfilled_by(self, used: Grid) -> i128 {
  var units: i128 = 0
  for place, need in @needs { units += need - allocation.filled(used, place) }
  units
}

// Gives each pick the range of prices that could be of use, or returns false if one has none. They
// all start at their kinds' lowest. Without this, one dear product would make every pair of cheap
// ones look worth trying.
fn Search.narrow_prices(self, edit picks: List<Pick>) -> Bool {
  for at in 0..picks.size {
    tiers = @kinds[picks[at].kind].tiers
    end = tiers.partition_point(tier => {
      var raised = copy picks
      raised[at].cents = tier.price.units
      not @has_spare_unit(raised)
    })

    if end == 0 { return false }
    picks[at].highest_cents = tiers[end - 1].price.units
  }

  dearest = picks.map(pick => Pick { ..pick, cents: pick.highest_cents })
  for at, pick in dearest {
    lowest = @lowest_useful_price(dearest, at) else return false
    if lowest > pick.highest_cents { return false }
    picks[at].lowest_tier =
      @kinds[pick.kind].tiers.partition_point(tier => tier.price.units < lowest)
  }

  true
}

// Gives a price to each of `picks[at..]`.
fn Search.choose_prices(self, edit picks: List<Pick>, at: Size, edit best: Best) {
  if at == picks.size {
    rank = @rank(picks.size, total(picks), @discounted_total(picks)) else return
    return @choose_products(edit picks, 0, rank, edit best)
  }

  best.spend(1)
  lowest = @lowest_useful_price(picks, at) else return
  kind = picks[at].kind
  tiers = @kinds[kind].tiers
  var first = tiers.partition_point(tier => tier.price.units < lowest)
  if at > 0 and picks[at - 1].kind == kind { first = max(first, picks[at - 1].tier) }

  // If a discounted unit is too cheap, too much is left to be made up at full price.
  if first < tiers.size
      and @kinds[kind].is_discounted
      and not @kinds[picks[picks.size - 1].kind].is_discounted {
    @set_price(edit picks, at, first)
    first += tiers[first..].partition_point(
      tier => not best.wants(@least_rank(picks, at, tier.price.units))
    )
  }

  for tier in first..tiers.size {
    best.spend(1)
    @set_price(edit picks, at, tier)

    // If either is true at this price, it's true at every higher one.
    if not best.wants(@least_rank(picks, at, picks[at].highest_cents))
        or @has_spare_unit(picks[..at + 1]) {
      break
    }

    @choose_prices(edit picks, at + 1, edit best)
  }
}

// Gives `picks[at]` a tier's price, and each later pick the lowest that it could then have.
fn Search.set_price(self, edit picks: List<Pick>, at: Size, tier: Size) {
  kind = picks[at].kind
  for edit pick in picks[at..] {
    pick.tier = if pick.kind == kind { tier } else { pick.lowest_tier }
    pick.cents = @kinds[pick.kind].tiers[pick.tier].price.units
  }
}

// Returns the price below which `picks[at]` leaves some gap open, however dear the
// later picks are, or none if it does at any price.
fn Search.lowest_useful_price(self, picks: [Pick], at: Size) -> Cents? {
  var lowest: Cents = 0
  for gap in @gaps {
    var left = gap.left_after(picks[..at])
    for later in picks[at + 1..] {
      if gap.counts(later) { left -= later.highest_cents }
    }

    if left > 0 and not gap.counts(picks[at]) { return none }
    lowest = max(lowest, left)
  }

  lowest
}

// Returns a rank that the set can't beat, if `picks[at]` may rise to `highest` and the later picks
// to their own highest. Returns none if it can't be within the limits.
fn Search.least_rank(self, picks: [Pick], at: Size, highest: Cents) -> Rank? {
  // The prices have to rise by enough to close each gap, and the discounted ones only go so far.
  var rise: Cents = 0, undiscounted_rise: Cents = 0
  for gap in @gaps {
    units = picks.count(pick => gap.counts(pick))
    var left = gap.left_after(picks) + gap.overshoots[units]
    rise = max(rise, left)
    for later, pick in picks[at..] {
      if not @kinds[pick.kind].is_discounted or not gap.counts(pick) { continue }
      left -= (if later == 0 { highest } else { pick.highest_cents }) - pick.cents
    }

    undiscounted_rise = max(undiscounted_rise, left)
  }

  @rank(picks.size, total(picks) + rise, @discounted_total(picks) + rise - undiscounted_rise)
}

// Returns whether some pick could be left out with no condition missing it.
fn Search.has_spare_unit(self, picks: [Pick]) -> Bool {
  picks.any(pick => not pick.is_needed_for_place and not @gaps.any(gap => gap.needs(pick, picks)))
}

fn Gap.counts(self, pick: Pick) -> Bool { @counts_by_kind[pick.kind] }

// The result is negative if the picks go past the gap.
fn Gap.left_after(self, picks: [Pick]) -> Cents {
  var left = @cents
  for pick in picks {
    if @counts(pick) { left -= pick.cents }
  }

  left
}

// Returns whether the gap would be open if `pick` were taken out of `picks`.
fn Gap.needs(self, pick: Pick, picks: [Pick]) -> Bool {
  @counts(pick) and @left_after(picks) + pick.cents > 0
}

// Gives a product to each of `picks[at..]`.
fn Search.choose_products(self, edit picks: List<Pick>, at: Size, rank: Rank, edit best: Best) {
  if at == picks.size {
    catalog_rows =
      picks.map(pick => @kinds[pick.kind].tiers[pick.tier].offers[pick.offer].catalog_row)
    return best.keep(Found { rank, catalog_rows })
  }

  offers = @kinds[picks[at].kind].tiers[picks[at].tier].offers
  first = if at > 0 and picks[at - 1].is_in_tier_of(picks[at]) { picks[at - 1].offer } else { 0 }
  for offer in first..offers.size {
    if not best.wants(rank) { break }
    best.spend(1)
    picks[at].offer = offer
    taken = picks[..at].count(pick => pick.is_in_tier_of(picks[at]) and pick.offer == offer)
    if offers[offer].available is some(units) and taken >= units { continue }
    @choose_products(edit picks, at + 1, rank, edit best)
  }
}

fn Pick.is_in_tier_of(self, other: Pick) -> Bool { @kind == other.kind and @tier == other.tier }

fn total(picks: [Pick]) -> Cents { picks.sum(pick => pick.cents) }

// Returns the cost of the picks that the discount is for.
fn Search.discounted_total(self, picks: [Pick]) -> Cents {
  picks.sum(pick => if @kinds[pick.kind].is_discounted { pick.cents } else { 0 })
}

// Returns none if the set is beyond the limits. The discount is for `discounted` of its `cents`.
fn Search.rank(self, units: Int, cents: Cents, discounted: Cents) -> Rank? {
  if cents > @budget.cost.units { return none }
  saving = @promotion.discount?.saving_on(Money.units(Int(@discounted + discounted))).units else 0
  extra = cents - saving
  if extra > @budget.extra.units { none } else { Rank { extra, units, cents } }
}

fn Best.spend(edit self, steps: Count) {
  @steps_left = Count.of(@steps_left - steps) else fail OutOfSteps {}
}

// Returns whether a set of this rank would be suggested, of those that have been found so far.
fn Best.wants(self, candidate: Rank?) -> Bool {
  rank = candidate else return false
  if @found.size < @room or rank < @found[0].rank { return true }
  @room > 1 and rank.by_units() < @found[@room - 1].rank.by_units()
}

fn Best.keep(edit self, take set: Found) {
  @found.push(set)
  @found.sort_by(found => found.rank)
  @found[1..].sort_by(found => found.rank.by_units())
  @found.truncate(@room)
}

fn Rank.by_units(self) -> (Int, Rank) { (@units, self) }

fn Rank.saving(self) -> Price { Money.units(Int(@cents - @extra)) }

fn Found.suggestion(self, catalog: Catalog) -> Suggestion {
  additions = @catalog_rows.sorted().chunks_by(row => row).map(same => {
    Line { product: catalog.products[same[0]], quantity: same.size }
  })

  Suggestion { additions, cost: additions.sum(line => line.cost()), saving: @rank.saving() }
}
