// Shows that a code is attainable just when the store sells something for each of its conditions.

part of promotion

spec fn is_sold_for(promotion: Promotion, condition: Condition, catalog: Catalog) -> Bool {
  has_condition(promotion, condition) and any product in catalog.products {
    counts_toward(product, promotion.scope_of(condition), promotion.exclusions)
      and (condition is :place(_) or product.price > 0)
  }
}

proof fn attainable_by_conditions(promotion: Promotion, catalog: Catalog) {
  claim is_attainable(promotion, catalog) == every condition: Condition {
    if has_condition(promotion, condition) { is_sold_for(promotion, condition, catalog) }
  }

  prove every at, minimum in promotion.minimums {
    is_sold_for(promotion, :minimum(at), catalog) == any product in catalog.products {
      product.price > 0 and counts_toward(product, minimum.scope, promotion.exclusions)
    }
  }

  prove every at, place in promotion.combination {
    is_sold_for(promotion, :place(at), catalog) == any product in catalog.products {
      counts_toward(product, place.scope, promotion.exclusions)
    }
  }

  prove if promotion.discount is some(discount) {
    is_sold_for(promotion, :discount, catalog) == any product in catalog.products {
      product.price > 0 and counts_toward(product, discount.scope, promotion.exclusions)
    }
  }
}
