{
  "categories": [
    {"id": "coffee", "name": "Coffee"},
    {"id": "beans", "name": "Beans", "parent": "coffee"},
    {"id": "pods", "name": "Pods", "parent": "coffee"},
    {"id": "gear", "name": "Gear"},
    {"id": "mugs", "name": "Mugs", "parent": "gear"},
    {"id": "gift-cards", "name": "Gift Cards"}
  ],
  "catalog": [
    {"sku": "house", "name": "House Blend", "category": "beans", "brand": "Ember", "price": 12.00},
    {"sku": "decaf", "name": "Decaf", "category": "beans", "brand": "Ember", "price": 10.50},
    {"sku": "taster", "name": "Taster Bag", "category": "beans", "price": 3.25, "stock": 2},
    {"sku": "lux", "name": "Lux Pods", "category": "pods", "brand": "Lux", "price": 9.00},
    {"sku": "mug", "name": "Ember Mug", "category": "mugs", "brand": "Ember", "price": 8.00},
    {"sku": "cup", "name": "Tin Cup", "category": "mugs", "price": 5.00},
    {"sku": "filters", "name": "Paper Filters", "category": "gear", "price": 3.50},
    {"sku": "card", "name": "Gift Card", "category": "gift-cards", "price": 25.00}
  ],
  "promotions": [
    {
      "code": "COFFEE30",
      "ends": "2027-01-31",
      "excludes": {"brands": ["Lux"]},
      "minimums": [{"amount": 30.00, "of": {"categories": ["coffee"]}}]
    },
    {
      "code": "EMBERSET",
      "combination": [
        {"quantity": 3, "of": {"brands": ["Ember"]}},
        {"of": {"categories": ["mugs"]}}
      ]
    },
    {
      "code": "WELCOME",
      "first_order_only": true,
      "excludes": {"categories": ["gift-cards"]},
      "minimums": [{"amount": 45.00}]
    },
    {
      "code": "BEANS20",
      "minimums": [{"amount": 30.00, "of": {"categories": ["beans"]}}],
      "discount": {"percent": 20, "of": {"categories": ["beans"]}}
    }
  ]
}
