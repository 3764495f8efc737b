import ./sample

test "a product is found by its exact SKU" {
  catalog = sample.catalog()
  expect catalog.find("house") is some(house) and house.price == 12 and house.name == "House Blend"
  expect catalog.find("HOUSE") is none
}

test "a repeated SKU or an unknown category is refused" {
  cup = ProductEntry { sku: "cup", name: "Cup", category: "mugs", price: 1 }
  expect Catalog.of([cup, cup], sample.tree()) fails CatalogError.repeated("cup")
  expect Catalog.of(
    [ProductEntry { ..cup, category: "cups" }],
    sample.tree(),
  ) fails CatalogError.unknown_category("cup", "cups")
}

expect Brand(" CAFÉ Lux").key == Brand("café lux").key
