// The small shops that the tests share. Most use the first, a coffee shop.

import json
import time { Date }
import unicode
import ./basket { Basket, Item }
import ./catalog { Catalog, Count, Product, ProductEntry }
import ./categories { Category, CategoryEntry, Tree }
import ./promotion { Shopper }

pub const categories_json = `
  [
    {"id": "coffee", "name": "Coffee"},
    {"id": "beans", "name": "Beans", "parent": "coffee"},
    {"id": "pods", "name": "Pods", "parent": "coffee"},
    {"id": "gear", "name": "Gear"},
    {"id": "mugs", "name": "Mugs", "parent": "gear"},
    {"id": "gifts", "name": "Gift cards"}
  ]
  `

pub const catalog_json = `
  [
    {"sku": "house", "name": "House Blend", "category": "beans", "price": 12, "brand": "Ember"},
    {"sku": "taster", "name": "Taster", "category": "beans", "price": 4, "stock": 2},
    {"sku": "lux", "name": "Lux Pods", "category": "pods", "price": 9, "brand": "Lux"},
    {"sku": "mug", "name": "Ember Mug", "category": "mugs", "price": 8, "brand": "Ember"},
    {"sku": "cup", "name": "Tin Cup", "category": "mugs", "price": 5, "stock": 0},
    {"sku": "filters", "name": "Filters", "category": "gear", "price": 3.50},
    {"sku": "leaflet", "name": "Leaflet", "category": "gear", "price": 0},
    {"sku": "card", "name": "Gift Card", "category": "gifts", "price": 25}
  ]
  `

pub fn tree() -> Tree { Tree.of(json.decode<List<CategoryEntry>>(categories_json)) }

pub fn catalog() -> Catalog {
  Catalog.of(json.decode<List<ProductEntry>>(catalog_json), tree())
}

pub fn items(wanted: [(Str, Int)]) -> List<Item> {
  wanted.map(((sku, quantity)) => Item { sku, quantity })
}

pub fn basket(wanted: [(Str, Int)]) -> Basket { Basket.of(items(wanted), catalog()) }

pub fn category(id: Str) -> Category { tree().find(id) else panic("the sample lists it") }

pub fn product(sku: Str) -> Product { catalog().find(sku) else panic("the sample lists it") }

pub fn date(text: Str) -> Date { Date.read(text) else panic("the test gives a real date") }

pub const today = "2027-01-07"

pub fn shopper(previous_orders: Count = 0, day: Str = today) -> Shopper {
  Shopper { previous_orders, date: date(day) }
}

// Returns all of Unicode's spaces, punctuation and invisible characters.
pub fn fillers() -> List<Char> {
  var found = List<Char>()
  for number in 0..=0x10ffff {
    char = Char.of(u32(number)) else continue
    kind = unicode.category(char).label
    if kind[0] is 'P' | 'Z' or kind == "Cc" or kind == "Cf" or unicode.is_default_ignorable(char) {
      found.push(char)
    }
  }

  found
}

// `promotions` is the inside of a JSON list.
pub fn store_json(promotions: Str) -> Text {
  "\{\"categories\": {categories_json}, \"catalog\": {catalog_json}, \"promotions\": [{promotions}]}"
}

// A clothes shop, which has no Canvas Tote and `day_packs` of the Day Pack.
pub fn outfitter_json(promotion: Str, day_packs: Int = 1) -> Text {
  source = `
    {
      "categories": [
        {"id": "jeans", "name": "Jeans"},
        {"id": "socks", "name": "Socks"},
        {"id": "bags", "name": "Bags"}
      ],
      "catalog": [
        {"sku": "501", "name": "501 Jeans", "category": "jeans", "price": 60, "brand": "Levi’s"},
        {"sku": "slim", "name": "Slim Jeans", "category": "jeans", "price": 55, "brand": "Dr. Denim"},
        {"sku": "socks", "name": "Wool Socks", "category": "socks", "price": 6},
        {"sku": "tote", "name": "Canvas Tote", "category": "bags", "price": 9, "stock": 0},
        {"sku": "pack", "name": "Day Pack", "category": "bags", "price": 20, "stock": DAY_PACKS}
      ],
      "promotions": [PROMOTION]
    }
    `
  source.replace("DAY_PACKS", "{day_packs}").replace("PROMOTION", promotion)
}

// The example store's categories and catalog. `mug_stock` is for both of its mugs, in JSON.
pub fn roastery_json(promotion: Str, mug_stock: Str = "null", decaf_price: Str = "10.50") -> Text {
  source = `
    {
      "categories": [
        {"id": "coffee", "name": "Coffee"},
        {"id": "beans", "name": "Beans", "parent": "coffee"},
        {"id": "pods", "name": "Pods", "parent": "coffee"},
        {"id": "gear", "name": "Gear"},
        {"id": "mugs", "name": "Mugs", "parent": "gear"},
        {"id": "gift-cards", "name": "Gift Cards"}
      ],
      "catalog": [
        {"sku": "house", "name": "House Blend", "category": "beans", "brand": "Ember", "price": 12},
        {"sku": "decaf", "name": "Decaf", "category": "beans", "brand": "Ember", "price": DECAF},
        {"sku": "taster", "name": "Taster Bag", "category": "beans", "price": 3.25, "stock": 2},
        {"sku": "lux", "name": "Lux Pods", "category": "pods", "brand": "Lux", "price": 9},
        {"sku": "mug", "name": "Ember Mug", "category": "mugs", "brand": "Ember", "price": 8,
          "stock": MUG_STOCK},
        {"sku": "cup", "name": "Tin Cup", "category": "mugs", "price": 5, "stock": MUG_STOCK},
        {"sku": "filters", "name": "Paper Filters", "category": "gear", "price": 3.50},
        {"sku": "card", "name": "Gift Card", "category": "gift-cards", "price": 25}
      ],
      "promotions": [PROMOTION]
    }
    `
  source
    .replace("MUG_STOCK", mug_stock)
    .replace("DECAF", decaf_price)
    .replace("PROMOTION", promotion)
}

// The example store. `fifth` is another promotion in JSON, if it isn't empty.
pub fn example_json(fifth: Str = "") -> Text {
  promotions = `
    {
      "code": "COFFEE30", "ends": "2027-01-31", "excludes": {"brands": ["Lux"]},
      "minimums": [{"amount": 30, "of": {"categories": ["coffee"]}}]
    },
    {
      "code": "EMBERSET",
      "combination": [{"quantity": 3, "of": {"brands": ["Ember"]}}, {"of": {"categories": ["mugs"]}}]
    },
    {
      "code": "WELCOME", "first_order_only": true, "excludes": {"categories": ["gift-cards"]},
      "minimums": [{"amount": 45}]
    },
    {
      "code": "BEANS20", "minimums": [{"amount": 30, "of": {"categories": ["beans"]}}],
      "discount": {"percent": 20, "of": {"categories": ["beans"]}}
    }
    `
  roastery_json(if fifth.is_empty() { promotions } else { "{promotions}, {fifth}" })
}
