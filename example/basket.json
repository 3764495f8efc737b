{
  "date": "2027-01-06",
  "previous_orders": 2,
  "items": [{"sku": "house", "quantity": 2}, {"sku": "lux"}, {"sku": "mug"}]
}
