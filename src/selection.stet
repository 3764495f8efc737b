// Which products count toward a condition, and why the others don't.

import ./catalog { Brand, Product }
import ./categories { Category }

// The products that a condition asks for. A product has to match each list that isn't empty.
pub data Scope {
  description: Text = "anything",
  categories: List<Category> = [],
  brands: List<Brand> = [],
  skus: Set<Text> = Set(),
}

internal fn Scope.covers(self, product: Product) -> Bool {
  (@categories.is_empty() or @categories.any(category => product.category.is_within(category)))
    and (@brands.is_empty() or @brands.any(brand => is_from(product, brand)))
    and (@skus.is_empty() or @skus.has(product.sku))
}

fn is_from(product: Product, brand: Brand) -> Bool {
  product.brand is some(own) and own.key == brand.key
}

// The products that a promotion leaves out. It's enough to match one list.
pub data Exclusions {
  categories: List<Category> = [],
  brands: List<Brand> = [],
  skus: Set<Text> = Set(),
}

// Why a product is excluded. A brand is given by its name, and a category by its label.
pub type Exclusion = brand(Text) | category(Text) | product

internal fn Exclusions.reason(self, product: Product) -> Exclusion? {
  claim (result is not none) == is_excluded(product, self)
  claim if result is some(reason) { is_true_reason(reason, product, self) }

  if @brands.first_where(brand => is_from(product, brand)) is some(brand) {
    return :brand(brand.name)
  }

  if @categories.first_where(category => product.category.is_within(category)) is some(category) {
    return :category(category.label)
  }

  if @skus.has(product.sku) { :product } else { none }
}

// How a product stands toward one condition.
pub type Mark = counts | excluded(Exclusion) | out_of_scope

pub fn mark(product: Product, scope: Scope, exclusions: Exclusions) -> Mark {
  claim is_right_mark(result, product, scope, exclusions)

  if exclusions.reason(product) is some(reason) { return :excluded(reason) }
  if scope.covers(product) { :counts } else { :out_of_scope }
}

// The claims here and in other modules use these terms, which share nothing with the code.
pub spec fn is_right_mark(
  given: Mark,
  product: Product,
  scope: Scope,
  exclusions: Exclusions,
) -> Bool {
  (given is :counts) == counts_toward(product, scope, exclusions)
    and (given is :excluded(_)) == is_excluded(product, exclusions)
    and if given is :excluded(reason) { is_true_reason(reason, product, exclusions) }
}

// The promotion excludes what the reason names, and that's what the product is.
pub spec fn is_true_reason(reason: Exclusion, product: Product, exclusions: Exclusions) -> Bool {
  match reason {
    :brand(name) => any brand in exclusions.brands {
      brand.name == name and product.brand is some(own) and own.key == brand.key
    }
    :category(label) => any category in exclusions.categories {
      category.label == label and category.position <= product.category.position < category.end
    }
    :product => exclusions.skus.has(product.sku)
  }
}

pub spec fn counts_toward(product: Product, scope: Scope, exclusions: Exclusions) -> Bool {
  not is_excluded(product, exclusions)
    and (scope.categories.size == 0 or is_under_any(product, scope.categories))
    and (scope.brands.size == 0 or is_from_any(product, scope.brands))
    and (scope.skus.size == 0 or scope.skus.has(product.sku))
}

pub spec fn is_excluded(product: Product, exclusions: Exclusions) -> Bool {
  is_from_any(product, exclusions.brands)
    or is_under_any(product, exclusions.categories)
    or exclusions.skus.has(product.sku)
}

pub spec fn is_under_any(product: Product, categories: [Category]) -> Bool {
  any category in categories {
    category.position <= product.category.position < category.end
  }
}

pub spec fn is_from_any(product: Product, brands: [Brand]) -> Bool {
  product.brand is some(own) and any brand in brands { brand.key == own.key }
}
