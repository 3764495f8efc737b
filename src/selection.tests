import ./sample { category, product }

fn counted(scope: Scope, exclusions: Exclusions = Exclusions {}) -> List<Text> {
  catalog = sample.catalog()
  catalog.products.filter(each => mark(each, scope, exclusions) is :counts).map(each => each.sku)
}

test "a scope takes any entry of a list, and needs all of its lists" {
  expect counted(Scope {}).size == 8
  expect counted(Scope { categories: [category("coffee")] }) == ["house", "taster", "lux"]
  expect counted(Scope { brands: [Brand("ember"), Brand("lux")] }) == ["house", "lux", "mug"]
  expect counted(Scope { categories: [category("gear")], brands: [Brand("Ember")] }) == ["mug"]
  expect counted(Scope { skus: Set.of(["mug", "card"]), brands: [Brand("Ember")] }) == ["mug"]
}

test "an exclusion wins over a scope that names the product, and gives its reason" {
  scope = Scope { skus: Set.of(["lux", "mug", "card", "house"]) }
  exclusions = Exclusions {
    brands: [Brand("LUX")],
    categories: [category("gear")],
    skus: Set.of(["card"]),
  }

  expect mark(product("lux"), scope, exclusions) == :excluded(:brand("LUX"))
  expect mark(product("mug"), scope, exclusions) == :excluded(:category("Gear"))
  expect mark(product("card"), scope, exclusions) == :excluded(:product)
  expect mark(product("taster"), scope, exclusions) == :out_of_scope
  expect counted(scope, exclusions) == ["house"]
}
