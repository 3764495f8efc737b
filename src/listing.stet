// What the library promises, in the terms of the store's and the shopper's own lists: parents' ids,
// brands as they're spelled, and SKUs. These terms know nothing of how any of that is loaded, so
// the claims at the end cover the whole way from the lists to the explanation.

part proofs/listing

import unicode
import ./allocation { Grid, units_in }
import ./basket { Basket, Item, Line, are_lines_of }
import ./catalog { Product, ProductEntry, brand_key }
import ./categories { is_below }
import ./coupon
import ./discount { Saving }
import ./lookalikes { is_invisible }
import ./promotion { Assessment, Promotion, Shopper }
import ./search { Limits }
import ./selection { Exclusions, Mark, Scope }
import ./store { PromotionEntry, ScopeEntry, Store, StoreEntry, code_key, places_of }

// One of a store's promotions.
pub spec data Listing { store: StoreEntry, rules: PromotionEntry }

pub spec fn Listing.product(self, sku: Str) -> ProductEntry? {
  @store.catalog.first_where(product => product.sku == sku)
}

pub spec fn Listing.is_in_any(self, product: ProductEntry, ids: [Text]) -> Bool {
  any id in ids { is_below(@store.categories, product.category, id) }
}

pub spec fn is_from_any(product: ProductEntry, brands: [Text]) -> Bool {
  product.brand is some(own) and any brand in brands { brand_key(brand) == brand_key(own) }
}

pub spec fn Listing.is_excluded(self, sku: Str) -> Bool {
  opaque
  product = @product(sku) else return false
  @is_in_any(product, @rules.excludes.categories)
    or is_from_any(product, @rules.excludes.brands)
    or @rules.excludes.skus.has(product.sku)
}

pub spec fn Listing.counts(self, sku: Str, scope: ScopeEntry) -> Bool {
  opaque
  product = @product(sku) else return false
  not @is_excluded(sku)
    and (if scope.categories is some(ids) { @is_in_any(product, ids) })
    and (if scope.brands is some(brands) { is_from_any(product, brands) })
    and (if scope.skus is some(skus) { skus.has(product.sku) })
}

pub spec fn Listing.cents_from(self, item: Item, scope: ScopeEntry) -> Int {
  product = @product(item.sku) else return 0
  if @counts(item.sku, scope) { product.price.units * item.quantity } else { 0 }
}

pub spec fn Listing.cents_toward(self, items: [Item], scope: ScopeEntry) -> Int {
  items.sum(item => @cents_from(item, scope))
}

// No item gives more units than it has, or gives any to a place that it doesn't count toward.
pub spec fn Listing.is_fair(self, items: [Item], used: Grid) -> Bool {
  places = places_of(@rules)
  used.size == items.size and every row, item in items {
    used[row].size == places.size
      and used[row].sum() <= item.quantity
      and every at, place in places { used[row][at] == 0 or @counts(item.sku, place.of) }
  }
}

pub spec fn Listing.completes(self, items: [Item], used: Grid) -> Bool {
  @is_fair(items, used)
    and every at, place in places_of(@rules) { units_in(used, at) == place.quantity }
}

pub spec fn Listing.is_eligible(self, shopper: Shopper) -> Bool {
  not (@rules.first_order_only and shopper.previous_orders > 0)
    and not (@rules.starts is some(first) and shopper.date < first)
    and not (@rules.ends is some(last) and last < shopper.date)
}

pub spec fn Listing.qualifies(self, shopper: Shopper, items: [Item]) -> Bool {
  @is_eligible(shopper)
    and (every minimum in @rules.minimums {
      @cents_toward(items, minimum.of) >= minimum.amount.units
    })
    and (if @rules.discount is some(listed) { @cents_toward(items, listed.of) > 0 })
    and any used: Grid { @completes(items, used) }
}

// An amount is limited to the total. A percent goes to the nearest cent, and is then capped.
pub spec fn Listing.cents_saved(self, items: [Item]) -> Int {
  listed = @rules.discount else return 0
  total = @cents_toward(items, listed.of)
  if listed.amount is some(amount) { return min(amount.units, total) }

  rounded = (total * (listed.percent else 0) + 50) / 100
  if listed.cap is some(cap) { min(rounded, cap.units) } else { rounded }
}

// The shares add up to the saving. No item gets more off than it costs, and one that's excluded or
// doesn't match gets nothing.
pub spec fn Listing.gives(self, saving: Saving, items: [Item]) -> Bool {
  @rules.discount is some(listed)
    and saving.total.units == @cents_saved(items)
    and saving.shares.sum(share => share.units) == saving.total.units
    and saving.shares.size == items.size
    and every row, item in items {
      0 <= saving.shares[row].units <= @cents_from(item, listed.of)
    }
}

pub spec fn Listing.is_right_mark(self, given: Mark, sku: Str, scope: ScopeEntry) -> Bool {
  (given is :counts) == @counts(sku, scope) and (given is :excluded(_)) == @is_excluded(sku)
}

pub spec fn items_of(lines: [Line]) -> [Item] {
  lines.map(line => Item { sku: line.product.sku, quantity: line.quantity })
}

// Each item has the right mark under each condition, each minimum has the right total, and the
// combination is filled fairly.
pub spec fn Listing.is_assessed_by(self, assessment: Assessment, items: [Item]) -> Bool {
  assessment.spending.size == @rules.minimums.size
    and (every at, spending in assessment.spending {
      spending.counted.units == @cents_toward(items, @rules.minimums[at].of)
        and spending.marks.size == items.size
        and every row, given in spending.marks {
          @is_right_mark(given, items[row].sku, @rules.minimums[at].of)
        }
    })
    and (assessment.discountable is none) == (@rules.discount is none)
    and (if @rules.discount is some(listed) and assessment.discountable is some(spending) {
      spending.marks.size == items.size
        and every row, given in spending.marks { @is_right_mark(given, items[row].sku, listed.of) }
    })
    and @is_fair(items, assessment.filling.used)
    and assessment.filling.marks.size == items.size
    and every row, marks in assessment.filling.marks {
      marks.size == places_of(@rules).size and every at, given in marks {
        @is_right_mark(given, items[row].sku, places_of(@rules)[at].of)
      }
    }
}

// Whatever else is taken for a brand, so is its name in any case or with spaces around it.
pub proof fn case_never_makes_another_brand(one: Str, other: Str) {
  require unicode.name_key(one) == unicode.name_key(other)
  claim brand_key(one) == brand_key(other)
}

// Codes with no invisible characters are the same just if they differ only in case or outer spaces.
pub proof fn visible_codes_go_by_their_names(one: Str, other: Str) {
  require not one.char_list().any(is_invisible) and not other.char_list().any(is_invisible)
  claim (code_key(one) == code_key(other)) == (unicode.name_key(one) == unicode.name_key(other))

  nothing_is_dropped(one)
  nothing_is_dropped(other)  // So each code's key is just its name's.
}

// Wherever an invisible character is put in a code, it finds the same promotion.
pub proof fn invisible_characters_change_no_code(
  shop: Store,
  plain: Str,
  pasted: Str,
  at: Size,
  char: Char,
) {
  spec chars = plain.char_list()

  require is_invisible(char) and at <= chars.size
  require pasted.char_list() == chars[..at] + [char] + chars[at..]

  claim code_key(pasted) == code_key(plain) and shop.promotion(pasted) == shop.promotion(plain)
}

// A code finds a promotion exactly when the store listed one under some spelling of it.
pub proof fn codes_find_their_promotions(entry: StoreEntry, code: Str) {
  claim if Store.of(entry) returns shop and shop.promotion(code) returns found {
    match found {
      some(offer) => code_key(offer.code) == code_key(code)
        and any rules in entry.promotions { rules.code == offer.code }
      none => every rules in entry.promotions { code_key(rules.code) != code_key(code) }
    }
  }
}

// Load a store and try a listed code. If both succeed, the explanation is right by the lists that
// went in. Nothing else goes in, so no other load can change it.
pub proof fn explanations_follow_the_lists(
  entry: StoreEntry,
  rules: PromotionEntry,
  code: Str,
  items: [Item],
  shopper: Shopper,
  limits: Limits,
) {
  require entry.promotions.has(rules) and code_key(rules.code) == code_key(code)

  spec listing = Listing { store: entry, rules }
  claim if Store.of(entry) returns shop
      and coupon.try_code(shop, code, shopper, items, limits) returns some(outcome) {
    explanation = outcome.explanation
    (explanation.verdict is :accepted) == listing.qualifies(shopper, items)
      and (explanation.verdict is :ineligible) == not listing.is_eligible(shopper)
      and listing.is_assessed_by(explanation.assessment, items)
      and (explanation.saving is not none)
        == (explanation.verdict is :accepted and rules.discount is not none)
      and (if explanation.saving is some(saving) { listing.gives(saving, items) })
      and (if explanation.top_up is some(top_up) {
        more = items_of(top_up.additions)
        more.size == 1
          and (any item in items { item.sku == more[0].sku })
          and listing.qualifies(shopper, items + more)
          and top_up.saving.units == listing.cents_saved(items + more)
      })
      and every suggestion in explanation.suggestions {
        listing.qualifies(shopper, items + items_of(suggestion.additions))
          and suggestion.saving.units == listing.cents_saved(items + items_of(suggestion.additions))
      }
  }

  if Store.of(entry) returns shop
      and coupon.try_code(shop, code, shopper, items, limits) returns some(outcome) {
    spec offer = outcome.promotion.value
    spec basket = outcome.basket
    spec explanation = outcome.explanation
    same_verdict(listing, shop, offer, shopper, basket.lines, items)
    same_assessment(listing, shop, offer, basket.lines, items, explanation.assessment)
    if explanation.saving is some(saving) {
      same_saving(listing, shop, offer, basket.lines, items, saving)
    }

    if explanation.top_up is some(top_up) {
      same_sku(shop, basket.lines, items, top_up.additions)
      same_verdict_with(listing, shop, offer, shopper, basket.lines, items, top_up.additions)
    }

    prove every suggestion in explanation.suggestions {
      listing.qualifies(shopper, items + items_of(suggestion.additions))
        and suggestion.saving.units == listing.cents_saved(items + items_of(suggestion.additions))
    } by {
      same_verdict_with(listing, shop, offer, shopper, basket.lines, items, suggestion.additions)
    }
  }
}
