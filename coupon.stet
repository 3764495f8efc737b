// Why This Coupon Failed: all that another project can use of the library. README.md shows how.
//
// Naming a type here also gives callers its `pub` methods. So one that tests a part of a promotion
// against products has to be `internal`, or a caller could mix two loads of the store. So does any
// function that has a `proved require`, or every project that adds the library would have to prove
// it.

pub module

import ./src/basket
import ./src/catalog
import ./src/categories
import ./src/combination
import ./src/coupon
import ./src/discount
import ./src/promotion
import ./src/report
import ./src/search
import ./src/selection
import ./src/spending
import ./src/store

// Says whether a code works, why not, and what would make it work. Returns none if the code is
// unknown. Fails if the items can't be priced, whatever the code.
pub fn try_code(
  shop: Store,
  code: Str,
  shopper: Shopper,
  items: [Item],
  limits: Limits = Limits {},
) -> Outcome? fails BasketError {
  coupon.try_code(shop, code, shopper, items, limits)
}

// These return the text that the command prints.
pub fn describe(outcome: Outcome) -> Text { report.describe(outcome) }
pub fn describe_unknown_code(code: Str) -> Text { report.describe_unknown_code(code) }

// The store, and the records that `Store.of` takes.
pub type Store = store.Store
pub type StoreEntry = store.StoreEntry
pub type CategoryEntry = categories.CategoryEntry
pub type ProductEntry = catalog.ProductEntry
pub type PromotionEntry = store.PromotionEntry
pub type ExclusionsEntry = store.ExclusionsEntry
pub type MinimumEntry = store.MinimumEntry
pub type PlaceEntry = store.PlaceEntry
pub type DiscountEntry = store.DiscountEntry
pub type ScopeEntry = store.ScopeEntry

// The rest of what `try_code` takes.
pub type Shopper = promotion.Shopper
pub type Item = basket.Item
pub type Limits = search.Limits

// What it finds.
pub type Outcome = coupon.Outcome
pub type Explanation = coupon.Explanation
pub type Verdict = coupon.Verdict
pub type Assessment = promotion.Assessment
pub type Obstacle = promotion.Obstacle
pub type Spending = spending.Spending
pub type Filling = combination.Filling
pub type Mark = selection.Mark
pub type Exclusion = selection.Exclusion
pub type Condition = promotion.Condition
pub type Saving = discount.Saving
pub type Suggestion = search.Suggestion

// The parts of a loaded store, which an outcome refers to.
pub type Catalog = catalog.Catalog
pub type Product = catalog.Product
pub type Brand = catalog.Brand
pub type Category = categories.Category
pub type Basket = basket.Basket
pub type Line = basket.Line
pub type Promotion = promotion.Promotion
pub type Minimum = spending.Minimum
pub type Place = combination.Place
pub type Discount = discount.Discount
pub type Scope = selection.Scope
pub type Exclusions = selection.Exclusions

// Numbers and lists that have rules.
pub type Money = catalog.Money
pub type Price = catalog.Price
pub type Amount = spending.Amount
pub type Percent = discount.Percent
pub type Count = catalog.Count
pub type Quantity = basket.Quantity
pub type Few = search.Few
pub type Names = store.Names

// Failures. `Store.from_json` may also fail with a `json.Error`.
pub type TreeError = categories.TreeError
pub type CatalogError = catalog.CatalogError
pub type PromotionError = store.PromotionError
pub type Problem = store.Problem
pub type BasketError = basket.BasketError
