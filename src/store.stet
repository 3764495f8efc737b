// Reads what the store supplies, and checks that its parts refer to each other correctly.

import json { Json }
import time { Date }
import unicode
import ./basket { Quantity }
import ./catalog { Brand, Catalog, CatalogError, ProductEntry, is_catalog_of }
import ./categories { Category, CategoryEntry, Tree, TreeError, is_tree_of }
import ./combination { Place }
import ./discount { Discount, Percent }
import ./lookalikes
import ./promotion { Promotion }
import ./selection { Exclusions, Scope }
import ./spending { Amount, Minimum }

pub data StoreEntry is Json {
  currency_symbol: Text = "$",
  categories: List<CategoryEntry>,
  catalog: List<ProductEntry>,
  promotions: List<PromotionEntry>,
}

pub data PromotionEntry {
  code: Text,
  first_order_only: Bool = false,
  starts: Date? = none,
  ends: Date? = none,
  excludes: ExclusionsEntry = ExclusionsEntry {},
  minimums: List<MinimumEntry> = [],
  combination: List<PlaceEntry> = [],
  discount: DiscountEntry? = none,
}

pub data ExclusionsEntry {
  categories: List<Text> = [],
  brands: List<Text> = [],
  skus: List<Text> = [],
}

// It has either a percent, which may have a cap, or an amount.
pub data DiscountEntry {
  percent: Percent? = none,
  cap: Amount? = none,
  amount: Amount? = none,
  of: ScopeEntry = ScopeEntry {},
}

pub data MinimumEntry { amount: Amount, of: ScopeEntry = ScopeEntry {} }
pub data PlaceEntry { quantity: Quantity = 1, of: ScopeEntry = ScopeEntry {} }
pub data ScopeEntry { categories: Names? = none, brands: Names? = none, skus: Names? = none }

// Some exporters write an empty list as null, so that isn't the same as leaving the list out.
pub ScopeEntry is Json { null_is_none = false }

// An empty list could mean everything or nothing, and the wrong guess would give discounts away.
pub type Names = List<Text> where not it.is_empty(), "can't be empty; leave it out to allow any"

pub data PromotionError { code: Text, problem: Problem }

pub type Problem =
  | repeated
  | ends_before_start
  | unknown_category(Text)
  | unknown_product(Text)
  | unclear_discount
  | capped_amount

pub PromotionError is Shown {
  fn text(self) -> Text {
    problem: Text = match @problem {
      :repeated => "is listed twice"
      :ends_before_start => "ends before it starts"
      :unknown_category(id) => "names the unknown category \"{id}\""
      :unknown_product(sku) => "names the unknown product \"{sku}\""
      :unclear_discount => "needs either a percent or an amount in its discount, and not both"
      :capped_amount => "has a cap on an amount, but only a percent may have one"
    }

    "the promotion \"{@code}\" {problem}"
  }
}

pub type Store {
  pub readonly currency_symbol: Text,
  pub readonly catalog: Catalog,
  // Each is shared with its outcomes, as it may be large.
  promotions: Map<Text, Frozen<Promotion>>,
  // The products' and promotions' categories came from this.
  internal readonly tree: ProofOnly<Tree>,
}

// Unknown fields are refused, since a misspelled condition would otherwise be dropped unnoticed.
pub fn Store.from_json(source: [u8]) -> Store
    fails json.Error | TreeError | CatalogError | PromotionError {
  Store.of(json.decode_strict<StoreEntry>(source))
}

pub fn Store.of(entry: StoreEntry) -> Store fails TreeError | CatalogError | PromotionError {
  claim if succeeds { is_store_of(result, entry) }

  tree = Tree.of(entry.categories)
  catalog = Catalog.of(entry.catalog, tree)
  var promotions = Map<Text, Frozen<Promotion>>()
  for at, each in entry.promotions {
    invariant are_promotions_of(promotions, entry.promotions[..at], tree)

    key = code_key(each.code)
    if promotions.has(key) { fail PromotionError { code: each.code, problem: :repeated } }
    promotion = each.resolve(tree, catalog) catch problem {
      fail PromotionError { code: each.code, problem }
    }

    promotions[key] = Frozen.of(promotion)
  }

  Store { currency_symbol: entry.currency_symbol, catalog, promotions, tree: proof_only(tree) }
}

pub fn Store.promotion(self, code: Str) -> read Frozen<Promotion>? {
  @promotions.get(code_key(code))
}

// Shoppers type or paste their codes, so case, surrounding spaces and invisible characters don't
// matter. The last are dropped first, since one could hide a space at the end or part an accent
// from its letter.
pub fn code_key(code: Str) -> Text {
  unicode.name_key(
    Text.from_chars(code.char_list().filter(char => not lookalikes.is_invisible(char)))
  )
}

fn PromotionEntry.resolve(self, tree: Tree, catalog: Catalog) -> Promotion {
  claim if succeeds { is_promotion_of(result, self, tree) }

  if @starts is some(first) and @ends is some(last) and last < first {
    fail Problem.ends_before_start
  }

  exclusions = Exclusions {
    categories: find_categories(@excludes.categories, tree),
    brands: @excludes.brands.map(name => Brand(name)),
    skus: find_skus(@excludes.skus, catalog),
  }

  minimums =
    @minimums.map(each => Minimum { amount: each.amount, scope: each.of.resolve(tree, catalog) })
  var places = @combination.map(each => Place {
    quantity: each.quantity,
    scope: each.of.resolve(tree, catalog),
  })

  // Even a code that asks for nothing else needs one item that isn't excluded to apply to.
  if minimums.is_empty() and places.is_empty() { places.push(Place {}) }

  Promotion {
    code: @code,
    first_order_only: @first_order_only,
    starts: @starts,
    ends: @ends,
    exclusions,
    minimums,
    combination: places,
    discount: if @discount is some(entry) { entry.resolve(tree, catalog) } else { none },
  }
}

fn DiscountEntry.resolve(self, tree: Tree, catalog: Catalog) -> Discount {
  claim if succeeds { is_discount_of(result, self, tree) }

  scope = @of.resolve(tree, catalog)
  match (@percent, @amount) {
    (some(percent), none) => Discount { percent, cap: @cap, scope }
    (none, some(amount)) if @cap is none => Discount { percent: 100, cap: amount, scope }
    (none, some(_)) => fail Problem.capped_amount
    else => fail Problem.unclear_discount
  }
}

fn ScopeEntry.resolve(self, tree: Tree, catalog: Catalog) -> Scope {
  claim if succeeds { is_scope_of(result, self, tree) }

  categories = find_categories(@categories else [], tree)
  brands = (@brands else []).map(name => Brand(name))
  skus = find_skus(@skus else [], catalog)
  Scope { description: describe_scope(categories, brands, skus, catalog), categories, brands, skus }
}

fn find_categories(ids: [Text], tree: Tree) -> List<Category> {
  ids.map(id => tree.find(id) else fail Problem.unknown_category(id))
}

fn find_skus(skus: [Text], catalog: Catalog) -> Set<Text> {
  if skus.first_where(sku => catalog.find(sku) is none) is some(unknown) {
    fail Problem.unknown_product(unknown)
  }

  Set.of(skus)
}

const most_products_named = 5

// Words a scope for the shopper, as in "anything in Beans or Pods from Ember".
fn describe_scope(
  categories: [Category],
  brands: [Brand],
  skus: Set<Text>,
  catalog: Catalog,
) -> Text {
  var words: Text = if skus.is_empty() {
    "anything"
  } else if skus.size > most_products_named {
    "any of {skus.size} selected products"
  } else {
    skus.map(sku => (catalog.find(sku) else panic("find_skus found it")).label).join(" or ")
  }

  if not categories.is_empty() {
    words += " in " + categories.map(each => each.label).join(" or ")
  }

  if not brands.is_empty() {
    words += " from " + brands.map(each => each.name).join(" or ")
  }

  words
}

// These say that loading drops nothing, adds nothing and changes nothing.
pub spec fn is_store_of(shop: Store, entry: StoreEntry) -> Bool {
  shop.currency_symbol == entry.currency_symbol
    and is_tree_of(shop.tree, entry.categories)
    and is_catalog_of(shop.catalog, entry.catalog, shop.tree)
    and are_promotions_of(shop.promotions, entry.promotions, shop.tree)
}

spec fn are_promotions_of(
  by_key: Map<Text, Frozen<Promotion>>,
  entries: [PromotionEntry],
  tree: Tree,
) -> Bool {
  (every entry in entries {
    by_key.get(code_key(entry.code)) is some(promotion) and is_promotion_of(promotion, entry, tree)
  })
    and every key, promotion in by_key {
      code_key(promotion.code) == key and any entry in entries { entry.code == promotion.code }
    }
}

pub spec fn is_promotion_of(promotion: Promotion, entry: PromotionEntry, tree: Tree) -> Bool {
  places = places_of(entry)
  promotion.code == entry.code
    and promotion.first_order_only == entry.first_order_only
    and promotion.starts == entry.starts
    and promotion.ends == entry.ends
    and are_exclusions_of(promotion.exclusions, entry.excludes, tree)
    and promotion.minimums.size == entry.minimums.size
    and (every at, minimum in promotion.minimums {
      minimum.amount == entry.minimums[at].amount
        and is_scope_of(minimum.scope, entry.minimums[at].of, tree)
    })
    and promotion.combination.size == places.size
    and (every at, place in promotion.combination {
      place.quantity == places[at].quantity and is_scope_of(place.scope, places[at].of, tree)
    })
    and (promotion.discount is none) == (entry.discount is none)
    and if promotion.discount is some(discount) and entry.discount is some(listed) {
      is_discount_of(discount, listed, tree)
    }
}

pub spec fn is_discount_of(discount: Discount, entry: DiscountEntry, tree: Tree) -> Bool {
  is_scope_of(discount.scope, entry.of, tree)
    and if entry.amount is none {
      entry.percent == discount.percent and entry.cap == discount.cap
    } else {
      entry.percent is none
        and entry.cap is none
        and discount.percent == 100
        and discount.cap == entry.amount
    }
}

// A code that asks for nothing else asks for one of anything.
pub spec fn places_of(entry: PromotionEntry) -> [PlaceEntry] {
  asks_for_nothing = entry.minimums.size == 0 and entry.combination.size == 0
  if asks_for_nothing { [PlaceEntry { quantity: 1, of: ScopeEntry {} }] } else { entry.combination }
}

pub spec fn are_exclusions_of(exclusions: Exclusions, entry: ExclusionsEntry, tree: Tree) -> Bool {
  are_categories_of(exclusions.categories, entry.categories, tree)
    and are_brands_of(exclusions.brands, entry.brands)
    and are_skus_of(exclusions.skus, entry.skus)
}

pub spec fn is_scope_of(scope: Scope, entry: ScopeEntry, tree: Tree) -> Bool {
  are_categories_of(scope.categories, entry.categories else [], tree)
    and are_brands_of(scope.brands, entry.brands else [])
    and are_skus_of(scope.skus, entry.skus else [])
}

pub spec fn are_categories_of(categories: [Category], ids: [Text], tree: Tree) -> Bool {
  categories.size == ids.size and every at, id in ids { tree.gives(id, categories[at]) }
}

pub spec fn are_brands_of(brands: [Brand], names: [Text]) -> Bool {
  brands.size == names.size and every at, name in names { brands[at].name == name }
}

pub spec fn are_skus_of(skus: Set<Text>, listed: [Text]) -> Bool {
  (every sku in listed { skus.has(sku) }) and every sku in skus { listed.has(sku) }
}
