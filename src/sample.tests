// The shops, baskets and shoppers that the tests share. Most use the coffee shop.

import json
import time { Date }
import unicode
import ./basket { Basket, Item }
import ./catalog { Catalog, Count, Price, Product, ProductEntry }
import ./categories { Category, Tree }
import ./promotion { Shopper }
import ./store { DiscountEntry, Store, StoreEntry }

// A store that a test can change. The promotions that it adds are in JSON, so they may be invalid.
pub data Shop { entry: StoreEntry, added_promotions: List<Text> = [] }

pub const example_json: [u8] = embed "../example/store.json"

// This is example/store.json.
pub const coffee_shop = Shop { entry: json.decode_strict<StoreEntry>(example_json) }

const clothes_json = `
  {
    "categories": [
      {"id": "jeans", "name": "Jeans"},
      {"id": "socks", "name": "Socks"},
      {"id": "bags", "name": "Bags"}
    ],
    "catalog": [
      {"sku": "501", "name": "501 Jeans", "category": "jeans", "price": 60, "brand": "Levi’s"},
      {"sku": "slim", "name": "Slim Jeans", "category": "jeans", "price": 55, "brand": "Dr. Denim"},
      {"sku": "socks", "name": "Wool Socks", "category": "socks", "price": 6},
      {"sku": "tote", "name": "Canvas Tote", "category": "bags", "price": 9, "stock": 0},
      {"sku": "pack", "name": "Day Pack", "category": "bags", "price": 20, "stock": 1}
    ],
    "promotions": []
  }
  `

pub const clothes_shop = Shop { entry: json.decode_strict<StoreEntry>(clothes_json) }

// `fields` are all but the code, in JSON.
pub fn Shop.with_promotion(take self, code: Str, fields: Str = "") -> Shop {
  comma = if fields.is_empty() { "" } else { ", " }
  @added_promotions.push("\{\"code\": \"{code}\"{comma}{fields}}")
  self
}

pub fn Shop.with_discount(take self, code: Str, discount: DiscountEntry) -> Shop {
  row = @entry.promotions.find_where(each => each.code == code) else panic("the shop lists it")
  @entry.promotions[row].discount = discount
  self
}

pub fn Shop.with_product(take self, take product: ProductEntry) -> Shop {
  @entry.catalog.push(product)
  self
}

// The coffee shop has nothing that's free, so a test that needs such a product adds this one.
pub fn Shop.with_free_leaflet(take self) -> Shop {
  @with_product(ProductEntry { sku: "leaflet", name: "Leaflet", category: "gear", price: 0 })
}

pub fn Shop.with_price(take self, sku: Str, price: Price) -> Shop {
  @entry.catalog[@row_of(sku)].price = price
  self
}

pub fn Shop.with_stock(take self, sku: Str, stock: Count) -> Shop {
  @entry.catalog[@row_of(sku)].stock = stock
  self
}

fn Shop.row_of(self, sku: Str) -> Size {
  @entry.catalog.find_where(product => product.sku == sku) else panic("the shop lists it")
}

pub fn Shop.json(self) -> Text {
  var source = json.decode<json.Tree>(json.encode(@entry))
  for promotion in @added_promotions {
    expect source.push_at(["promotions"], json.decode<json.Tree>(promotion))
  }

  source.json()
}

pub fn Shop.load(self) -> Store { Store.from_json(@json()) }

pub fn tree(shop: Shop = coffee_shop) -> Tree { Tree.of(shop.entry.categories) }

pub fn category(id: Str) -> Category { tree().find(id) else panic("the coffee shop lists it") }

pub fn catalog(shop: Shop = coffee_shop) -> Catalog { Catalog.of(shop.entry.catalog, tree(shop)) }

pub fn product(sku: Str, shop: Shop = coffee_shop) -> Product {
  catalog(shop).find(sku) else panic("the shop lists it")
}

pub fn items(wanted: [(Str, Int)]) -> List<Item> {
  wanted.map(((sku, quantity)) => Item { sku, quantity })
}

pub fn basket(wanted: [(Str, Int)], shop: Shop = coffee_shop) -> Basket {
  Basket.of(items(wanted), catalog(shop))
}

pub fn date(text: Str) -> Date { Date.read(text) else panic("the test gives a real date") }

pub const today = "2027-01-07"

pub fn shopper(previous_orders: Count = 0, day: Str = today) -> Shopper {
  Shopper { previous_orders, date: date(day) }
}

// Returns all of Unicode's spaces, punctuation and invisible characters.
pub fn fillers() -> List<Char> {
  var found = List<Char>()
  for number in 0..=0x10ffff {
    char = Char.of(u32(number)) else continue
    kind = unicode.category(char).label
    if kind[0] is 'P' | 'Z' or kind == "Cc" or kind == "Cf" or unicode.is_default_ignorable(char) {
      found.push(char)
    }
  }

  found
}
