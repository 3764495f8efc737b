// Says whether a code works, why not, and what would make it work.

import ./basket { Basket, Item, Line, are_lines_of }
import ./catalog { Catalog }
import ./discount { Saving, is_shared_fairly }
import ./promotion {
  Assessment, Condition, Promotion, Shopper, cents_saved, is_attainable, is_eligible,
  is_rightly_marked, is_sound, qualifies, qualifying_shows_attainable,
}
import ./search { Limits, Suggestion, is_more_of_one_product }
import ./selection { Scope }
import ./spending { cents_toward }
import ./stock { can_be_listed }
import ./store { Store }
import ./vetting { Request, are_in_stock, is_good_advice }

pub type Verdict =
  | accepted
  | ineligible
  | unattainable      // The shopper is eligible, but nothing that the store sells would do.
  | too_little_stock  // It sells what's needed, but all the rest of its stock wouldn't do.
  | falls_short       // What's in stock could make up what the basket lacks.

pub data Explanation {
  verdict: Verdict,
  assessment: Assessment,
  saving: Saving? = none,              // This is there if the code works and has a discount.
  suggestions: List<Suggestion> = [],  // Any one of these is enough. The best is first.
  top_up: Suggestion? = none,          // So is this, which is more of one product in the basket.
  search_was_cut_short: Bool = false,  // It used up `max_steps`, and may have missed some.
  dead_ends: List<Scope> = [],         // What an unattainable code asks for that can't be bought.
  shortages: List<Condition> = [],     // The conditions that there's too little stock for.
}

// An explanation, with the promotion and the basket that it's about. They're all from one load of
// the store, and stay as they are if it's loaded again.
pub type Outcome {
  pub readonly promotion: Frozen<Promotion>,
  pub readonly basket: Basket,
  pub readonly currency_symbol: Text,
  pub readonly explanation: Explanation,
}

// Returns none if the code is unknown. Items that can't be priced are a failure, whatever the code.
//
// A Promotion or a Basket only makes sense in the load that it came from. So this takes a code and
// items, which a caller may keep for as long as they like, and looks both up in the one store.
pub fn try_code(
  shop: Store,
  code: Str,
  shopper: Shopper,
  items: [Item],
  limits: Limits,
) -> Outcome? {
  claim if succeeds { (result is none) == (shop.promotion(code) is none) }
  claim if succeeds and result is some(outcome) {
    shop.promotion(code) == outcome.promotion
      and are_lines_of(outcome.basket.lines, items, shop.catalog)
      and outcome.currency_symbol == shop.currency_symbol
  }

  basket = Basket.of(items, shop.catalog)
  promotion = try shop.promotion(code)
  explanation = explain(promotion, shopper, basket, shop.catalog, limits)
  Outcome { promotion, basket, currency_symbol: shop.currency_symbol, explanation }
}

// This is private, since the promotion, the basket and the catalog have to be from one load.
fn explain(
  promotion: Promotion,
  shopper: Shopper,
  basket: Basket,
  catalog: Catalog,
  limits: Limits,
) -> Explanation {
  claim (result.verdict is :accepted) == qualifies(promotion, shopper, basket.lines)
  claim (result.verdict is :ineligible) == not is_eligible(promotion, shopper)
  claim is_sound(result.assessment, promotion, basket.lines)
  claim is_rightly_marked(result.assessment, promotion, basket.lines)

  // There's a saving just when a code with a discount works.
  claim (result.saving is not none)
    == (result.verdict is :accepted and promotion.discount is not none)
  claim if result.saving is some(saving) and promotion.discount is some(discount) {
    saving.total.units == cents_saved(promotion, basket.lines)
      and is_shared_fairly(saving, basket.lines, discount.scope, promotion.exclusions)
  }

  // Whatever I'm told to add makes the code work, as I was told it would.
  claim result.suggestions.size <= limits.max_suggestions
  claim every set in advice_in(result) {
    is_good_advice(set, promotion, shopper, basket.lines, catalog, limits)
  }

  // A top-up is only ever more of one product in the basket. It's only for a shopper who is short
  // of a minimum and has suggestions, and repeats none.
  claim if result.top_up is some(top_up) {
    is_more_of_one_product(top_up.additions, basket.lines)
      and not result.suggestions.is_empty()
      and (every suggestion in result.suggestions { suggestion.additions != top_up.additions })
      and any minimum in promotion.minimums {
        cents_toward(basket.lines, minimum.scope, promotion.exclusions) < minimum.amount.units
      }
  }

  // Nobody is told to buy something for a code that they can't use, or that already works.
  claim if result.verdict is not :falls_short { result.suggestions.is_empty() }

  // Nobody is led on by a code that can't be met, or turned away from one that can.
  claim if result.verdict is :falls_short | :too_little_stock { is_attainable(promotion, catalog) }

  claim every lines: List<Line> {
    if result.verdict is :unattainable and lines.all(line => catalog.products.has(line.product)) {
      not qualifies(promotion, shopper, lines)
    }
  } by {
    qualifying_shows_attainable(promotion, shopper, lines, catalog)
  }

  // I'm told what I lack only if the stock could make it up, and that there's too little in stock
  // only if it couldn't.
  claim if result.verdict is :falls_short and can_be_listed(promotion, basket.lines, catalog) {
    any additions: List<Line> {
      are_in_stock(additions, basket.lines, catalog)
        and qualifies(promotion, shopper, basket.lines + additions)
    }
  }

  claim every additions: List<Line> {
    if result.verdict is :too_little_stock and are_in_stock(additions, basket.lines, catalog) {
      not qualifies(promotion, shopper, basket.lines + additions)
    }
  }

  assessment = promotion.assess(shopper, basket)
  if assessment.is_accepted() {
    saving = promotion.discount?.apply(basket, promotion.exclusions)
    return Explanation { verdict: :accepted, assessment, saving }
  }

  if not assessment.obstacles.is_empty() { return Explanation { verdict: :ineligible, assessment } }

  dead_ends = promotion.dead_ends(catalog)
  if not dead_ends.is_empty() {
    return Explanation { verdict: :unattainable, assessment, dead_ends }
  }

  findings = Request { promotion, shopper, basket, assessment, catalog, limits }.vetted_findings()

  // A suggestion shows that there's enough in stock, which saves another pass over the catalog.
  if findings.suggestions.is_empty() {
    shortages = stock.shortages(promotion, assessment, basket, catalog)
    if not shortages.is_empty() {
      return Explanation { verdict: :too_little_stock, assessment, shortages }
    }
  } else {
    prove are_in_stock(findings.suggestions[0].additions, basket.lines, catalog)
      and qualifies(promotion, shopper, basket.lines + findings.suggestions[0].additions)
  }

  Explanation {
    verdict: :falls_short,
    assessment,
    suggestions: findings.suggestions,
    top_up: findings.top_up,
    search_was_cut_short: findings.was_cut_short,
  }
}

// Every set that the shopper is told they could add.
spec fn advice_in(explanation: Explanation) -> [Suggestion] {
  top_up = explanation.top_up else return explanation.suggestions
  explanation.suggestions + [top_up]
}

// All that's claimed of `explain` holds of an outcome, for the caller's own shopper and limits.
pub proof fn an_outcome_has_the_explanation(
  shop: Store,
  code: Str,
  shopper: Shopper,
  items: [Item],
  limits: Limits,
) {
  claim if try_code(shop, code, shopper, items, limits) returns some(outcome) {
    outcome.explanation == explain(outcome.promotion, shopper, outcome.basket, shop.catalog, limits)
  }
}

// This isn't among the claims of `explain`, since there it keeps other projects from proving their
// own claims about code that calls the library.
pub proof fn an_explanation_has_the_assessment(
  promotion: Promotion,
  shopper: Shopper,
  basket: Basket,
  catalog: Catalog,
  limits: Limits,
) {
  claim if explain(promotion, shopper, basket, catalog, limits) returns explanation {
    explanation.assessment == promotion.assess(shopper, basket)
  }
}

// If I add a suggested set or the top-up and try again, the code works, and I save exactly what I
// was told.
pub proof fn advice_keeps_its_promise(
  promotion: Promotion,
  shopper: Shopper,
  basket: Basket,
  catalog: Catalog,
  limits: Limits,
  choice: Size,
) {
  claim if explain(promotion, shopper, basket, catalog, limits) returns refusal
      and advice_in(refusal).get(choice) is some(set)
      and basket.plus(set.additions) returns larger
      and explain(promotion, shopper, larger, catalog, limits) returns answer {
    answer.verdict is :accepted and (answer.saving?.total else 0) == set.saving
  }
}
