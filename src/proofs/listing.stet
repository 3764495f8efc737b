// Shows that each term on the loaded store means what its namesake on the lists does.

part of listing

import ../spending
import ../vetting

spec fn is_loaded(listing: Listing, shop: Store, offer: Promotion) -> Bool {
  store.is_store_of(shop, listing.store) and store.is_promotion_of(offer, listing.rules, shop.tree)
}

proof fn same_product(listing: Listing, shop: Store, product: Product) {
  require store.is_store_of(shop, listing.store) and shop.catalog.products.has(product)
  claim listing.product(product.sku) is some(entry)
    and catalog.is_product_of(product, entry, shop.tree)
}

proof fn same_sku(shop: Store, lines: [Line], items: [Item], additions: [Line]) {
  require are_lines_of(lines, items, shop.catalog)
  require search.is_more_of_one_product(additions, lines)
  claim items_of(additions).size == 1
    and any item in items { item.sku == items_of(additions)[0].sku }
}

proof fn same_marks(
  listing: Listing,
  shop: Store,
  offer: Promotion,
  product: Product,
  scope: Scope,
  of: ScopeEntry,
) {
  require is_loaded(listing, shop, offer) and shop.catalog.products.has(product)
  require store.is_scope_of(scope, of, shop.tree)
  claim selection.is_excluded(product, offer.exclusions) == listing.is_excluded(product.sku)
  claim selection.counts_toward(product, scope, offer.exclusions) == listing.counts(product.sku, of)

  same_product(listing, shop, product)
}

proof fn same_cents(
  listing: Listing,
  shop: Store,
  offer: Promotion,
  lines: [Line],
  items: [Item],
  scope: Scope,
  of: ScopeEntry,
) {
  require is_loaded(listing, shop, offer) and are_lines_of(lines, items, shop.catalog)
  require store.is_scope_of(scope, of, shop.tree)
  claim spending.cents_toward(lines, scope, offer.exclusions) == listing.cents_toward(items, of)

  if lines.size > 0 {
    spec last = lines.size - 1
    same_product(listing, shop, lines[last].product)
    same_marks(listing, shop, offer, lines[last].product, scope, of)
    same_cents(listing, shop, offer, lines[..last], items[..last], scope, of)
  }
}

proof fn same_terms(listing: Listing, shop: Store, offer: Promotion, lines: [Line], items: [Item]) {
  require is_loaded(listing, shop, offer) and are_lines_of(lines, items, shop.catalog)
  claim every at, minimum in offer.minimums {
    spending.cents_toward(lines, minimum.scope, offer.exclusions)
      == listing.cents_toward(items, listing.rules.minimums[at].of)
  } by {
    same_cents(listing, shop, offer, lines, items, minimum.scope, listing.rules.minimums[at].of)
  }

  claim every row, line in lines {
    every at, minimum in offer.minimums {
      selection.is_excluded(line.product, offer.exclusions) == listing.is_excluded(items[row].sku)
        and selection.counts_toward(line.product, minimum.scope, offer.exclusions)
          == listing.counts(items[row].sku, listing.rules.minimums[at].of)
    }
  } by {
    same_marks(listing, shop, offer, line.product, minimum.scope, listing.rules.minimums[at].of)
  }

  claim every row, line in lines {
    every at, place in offer.combination {
      selection.is_excluded(line.product, offer.exclusions) == listing.is_excluded(items[row].sku)
        and selection.counts_toward(line.product, place.scope, offer.exclusions)
          == listing.counts(items[row].sku, places_of(listing.rules)[at].of)
    }
  } by {
    same_marks(listing, shop, offer, line.product, place.scope, places_of(listing.rules)[at].of)
  }
}

proof fn same_discount(
  listing: Listing,
  shop: Store,
  offer: Promotion,
  lines: [Line],
  items: [Item],
) {
  require is_loaded(listing, shop, offer) and are_lines_of(lines, items, shop.catalog)
  claim promotion.cents_saved(offer, lines) == listing.cents_saved(items)
  claim if offer.discount is some(loaded) and listing.rules.discount is some(listed) {
    spending.cents_toward(lines, loaded.scope, offer.exclusions)
      == listing.cents_toward(items, listed.of)
  }

  claim every row, line in lines {
    if offer.discount is some(loaded) and listing.rules.discount is some(listed) {
      selection.is_excluded(line.product, offer.exclusions) == listing.is_excluded(items[row].sku)
        and selection.counts_toward(line.product, loaded.scope, offer.exclusions)
          == listing.counts(items[row].sku, listed.of)
    }
  } by {
    if offer.discount is some(loaded) and listing.rules.discount is some(listed) {
      same_marks(listing, shop, offer, line.product, loaded.scope, listed.of)
    }
  }

  if offer.discount is some(loaded) and listing.rules.discount is some(listed) {
    same_cents(listing, shop, offer, lines, items, loaded.scope, listed.of)
  }
}

proof fn same_saving(
  listing: Listing,
  shop: Store,
  offer: Promotion,
  lines: [Line],
  items: [Item],
  saving: Saving,
) {
  require is_loaded(listing, shop, offer) and are_lines_of(lines, items, shop.catalog)
  require saving.total.units == promotion.cents_saved(offer, lines)
  require offer.discount is some(loaded)
    and discount.is_shared_fairly(saving, lines, loaded.scope, offer.exclusions)
  claim listing.gives(saving, items)

  same_discount(listing, shop, offer, lines, items)
  prove every row, line in lines {
    listing.product(items[row].sku) is some(entry) and entry.price == line.product.price
  } by {
    same_product(listing, shop, line.product)
  }
}

proof fn same_verdict(
  listing: Listing,
  shop: Store,
  offer: Promotion,
  shopper: Shopper,
  lines: [Line],
  items: [Item],
) {
  require is_loaded(listing, shop, offer) and are_lines_of(lines, items, shop.catalog)
  claim promotion.is_eligible(offer, shopper) == listing.is_eligible(shopper)
  claim promotion.qualifies(offer, shopper, lines) == listing.qualifies(shopper, items)
  claim promotion.cents_saved(offer, lines) == listing.cents_saved(items)

  same_discount(listing, shop, offer, lines, items)
  same_terms(listing, shop, offer, lines, items)
}

proof fn same_verdict_with(
  listing: Listing,
  shop: Store,
  offer: Promotion,
  shopper: Shopper,
  lines: [Line],
  items: [Item],
  additions: [Line],
) {
  require is_loaded(listing, shop, offer) and are_lines_of(lines, items, shop.catalog)
  require vetting.are_in_stock(additions, lines, shop.catalog)
  claim promotion.qualifies(offer, shopper, lines + additions)
    == listing.qualifies(shopper, items + items_of(additions))
  claim promotion.cents_saved(offer, lines + additions)
    == listing.cents_saved(items + items_of(additions))

  same_verdict(listing, shop, offer, shopper, lines + additions, items + items_of(additions))
}

proof fn same_assessment(
  listing: Listing,
  shop: Store,
  offer: Promotion,
  lines: [Line],
  items: [Item],
  assessment: Assessment,
) {
  require is_loaded(listing, shop, offer) and are_lines_of(lines, items, shop.catalog)
  require promotion.is_sound(assessment, offer, lines)
  require promotion.is_rightly_marked(assessment, offer, lines)
  claim listing.is_assessed_by(assessment, items)

  same_discount(listing, shop, offer, lines, items)
  same_terms(listing, shop, offer, lines, items)
}

proof fn nothing_is_dropped(code: Str) {
  require not code.char_list().any(is_invisible)
  claim code_key(code) == unicode.name_key(code)

  spec kept = code.char_list().filter(char => not is_invisible(char))
  utf8_back(Text.from_chars(kept).bytes, code.bytes)
}
