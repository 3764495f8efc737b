// The products that the store sells.

import json { Json }
import unicode
import ./categories { Category, Tree }
import ./lookalikes

pub type Money = Decimal(2)
pub type Price = Money where it >= 0, "can't be negative"
pub type Count = Int where it >= 0, "can't be negative"

// Brands are compared by `key`, so that excluding "Dr Denim" also excludes "DR. DENIM".
pub type Brand { pub readonly name: Text, pub readonly key: Text }
  claim @key == brand_key(@name)

pub fn Brand.new(name: Str) -> Brand { Brand { name, key: brand_key(name) } }

// Names that look the same have the same key. But "!!!" and "???" both have an empty outline, so
// such names have to match in all but the spaces around them.
pub fn brand_key(name: Str) -> Text {
  folded = unicode.name_key(name)
  outline = lookalikes.outline(folded)
  if outline.is_empty() { folded } else { outline }
}

// A product as the store lists it.
pub data ProductEntry is Json {
  sku: Text,
  name: Text,
  category: Text,
  price: Price,
  brand: Text? = none,
  stock: Count? = none,
}

pub data Product {
  sku: Text,
  name: Text,
  label: Text,  // What to show a shopper: the name, and the SKU if another name looks the same.
  category: Category,
  price: Price,
  brand: Brand?,
  stock: Count?,  // This is none if the product never runs out.
}

pub type CatalogError = repeated(Text) | unknown_category(sku: Text, category: Text)

pub CatalogError is Shown {
  fn text(self) -> Text {
    match self {
      :repeated(sku) => "the product \"{sku}\" is listed twice"
      :unknown_category(sku, id) => "the product \"{sku}\" is in the unknown category \"{id}\""
    }
  }
}

pub type Catalog { pub readonly products: List<Product>, rows: Map<Text, Int> }
  // No two products have the same SKU, and each is found by its own.
  claim every row, product in @products { @rows.get(product.sku) == row }
  claim every sku, row in @rows { 0 <= row < @products.size and @products[row].sku == sku }

internal fn Catalog.of(entries: [ProductEntry], tree: Tree) -> Catalog {
  claim if succeeds { is_catalog_of(result, entries, tree) }

  has_lookalike = lookalikes.find(entries.map(entry => entry.name[..]))
  var products = List<Product>(), rows = Map<Text, Int>()
  for row, entry in entries {
    if rows.has(entry.sku) { fail CatalogError.repeated(entry.sku) }
    category =
      tree.find(entry.category) else fail CatalogError.unknown_category(entry.sku, entry.category)
    rows[entry.sku] = row
    products.push(Product {
      sku: entry.sku,
      name: entry.name,
      label: if has_lookalike[row] { "{entry.name} (SKU {entry.sku})" } else { entry.name },
      category,
      price: entry.price,
      brand: entry.brand.map(name => Brand(name)),
      stock: entry.stock,
    })
  }

  Catalog { products, rows }
}

pub fn Catalog.find(self, sku: Str) -> read Product? {
  claim if result is some(product) { product.sku == sku and @products.has(product) }
  claim every product in @products {
    if product.sku == sku { result == product }
  }

  @products[try @rows.get(sku)]
}

// The catalog has the entries' products and no others, with all that the store said of each.
pub spec fn is_catalog_of(catalog: Catalog, entries: [ProductEntry], tree: Tree) -> Bool {
  catalog.products.size == entries.size
    and every row, entry in entries { is_product_of(catalog.products[row], entry, tree) }
}

pub spec fn is_product_of(product: Product, entry: ProductEntry, tree: Tree) -> Bool {
  product.sku == entry.sku
    and product.name == entry.name
    and tree.gives(entry.category, product.category)
    and product.price == entry.price
    and product.brand?.name == entry.brand
    and product.stock == entry.stock
}
