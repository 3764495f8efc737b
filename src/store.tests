import random
import ./model
import ./sample { category, coffee_shop, date }

// Adds the code A to the coffee shop, with these fields in JSON, and returns it as it's loaded.
fn load(fields: Str) -> Promotion {
  coffee_shop.with_promotion("A", fields).load().promotion("A") else panic("the code is A")
}

fn description(scope: Str) -> Text {
  load(`"combination": [{"of": ` + scope + `}]`).combination[0].scope.description
}

test "every kind of condition is read" {
  fields = `
    "first_order_only": true, "starts": "2027-01-01", "ends": "2027-01-31",
    "excludes": {"brands": ["Lux"], "categories": ["gift-cards"], "skus": ["cup"]},
    "minimums": [{"amount": 19.99}],
    "combination": [
      {"quantity": 2, "of": {"categories": ["beans"], "brands": ["Ember"], "skus": ["house"]}}
    ]
    `
  scope = Scope {
    description: "House Blend in Beans from Ember",
    categories: [category("beans")],
    brands: [Brand("Ember")],
    skus: Set.of(["house"]),
  }

  expect load(fields) == Promotion {
    code: "A",
    first_order_only: true,
    starts: date("2027-01-01"),
    ends: date("2027-01-31"),
    exclusions: Exclusions {
      categories: [category("gift-cards")],
      brands: [Brand("Lux")],
      skus: Set.of(["cup"]),
    },
    minimums: [Minimum { amount: 19.99 }],
    combination: [Place { quantity: 2, scope }],
  }
}

test "a discount is read, and an amount is all of the total up to that amount" {
  mugs = Scope { description: "anything in Mugs", categories: [category("mugs")] }
  expect load(`"discount": {"percent": 20, "cap": 5}`).discount == Discount { percent: 20, cap: 5 }
  expect load(`"discount": {"amount": 8, "of": {"categories": ["mugs"]}}`).discount
    == Discount { percent: 100, cap: 8, scope: mugs }
}

test "a scope is put in words" {
  expect description(`{}`) == "anything"
  expect description(`{"categories": ["beans", "pods"]}`) == "anything in Beans or Pods"
  expect description(`{"skus": ["mug", "cup"]}`) == "Ember Mug or Tin Cup"
  expect description(`{"skus": ["mug", "cup", "lux", "house", "card", "taster"]}`)
    == "any of 6 selected products"
}

test "a code is found however it's typed" {
  store = coffee_shop.with_promotion("Save10").load()
  expect store.promotion(" sAVE10 ")?.code == "Save10" and store.promotion("save1") is none
}

fn store_listing(codes: [Str]) -> Store {
  promotions = codes.map(code => PromotionEntry { code })
  Store.of(StoreEntry { categories: [], catalog: [], promotions })
}

test "no invisible character, anywhere, makes another code, but inner spaces and punctuation do" {
  // The last has a letter and an accent, which are joined into one if they're side by side.
  code = each("AB", " A ", "e\u{301}")
  plain = store_listing([code])
  letters = code.char_list().map(char => "{char}")
  for filler in sample.fillers() {
    if filler.is_space() or unicode.category(filler).label[0] == 'P' {
      expect store_listing(["AB", "A{filler}B"]).promotion("a{filler}b")?.code == "A{filler}B"
      continue
    }

    for at in 0..=letters.size {
      spelling = "{letters[..at].join("")}{filler}{letters[at..].join("")}"
      expect plain.promotion(spelling)?.code == code
      expect store_listing([spelling]).promotion(code)?.code == spelling
      expect store_listing([code, spelling]) fails PromotionError { problem: :repeated, .. }
    }
  }
}

test "a symbol, an accent or a Turkish dot makes another code" {
  (listed, typed) = each(
    ("A+", "A"),
    ("A\u{f8ff}", "A"),
    ("A\u{fffd}", "A"),
    ("ÉTÉ", "ete"),
    ("İNDİRİM", "indirim"),
  )
  expect store_listing([listed]).promotion(typed) is none
}

test "a code with no minimum or combination needs one item that isn't excluded" {
  promotion = load(`"excludes": {"brands": ["Lux", "Not sold here"]}`)
  shopper = sample.shopper()
  expect not promotion.assess(shopper, sample.basket([])).is_accepted()
  expect not promotion.assess(shopper, sample.basket([("lux", 2)])).is_accepted()
  expect promotion.assess(shopper, sample.basket([("lux", 2), ("mug", 1)])).is_accepted()
}

test "a promotion that can't be what the store meant is refused" {
  twice = coffee_shop.with_promotion("A").with_promotion("a")
  expect twice.load() fails PromotionError { code: "a", problem: :repeated }
  expect load(`"starts": "2027-01-02", "ends": "2027-01-01"`) fails PromotionError {
    problem: :ends_before_start,
    ..,
  }

  expect load(`"excludes": {"categories": ["gift"]}`) fails PromotionError {
    problem: :unknown_category("gift"),
    ..,
  }

  expect load(`"combination": [{"of": {"skus": ["jug"]}}]`) fails PromotionError {
    problem: :unknown_product("jug"),
    ..,
  }
}

test "a misspelled field, an empty list or a number out of range is refused" {
  field = each(
    `"exclude": {"brands": ["Lux"]}`,
    `"minimums": [{"amount": 5, "of": {"skus": []}}]`,
    `"minimums": [{"amount": 0}]`,
    `"minimums": [{"amount": 5.001}]`,
    `"combination": [{"quantity": 0}]`,
  )
  expect load(field) fails json.Error { .. }
}

// A place in some JSON, as `put_at` takes it and as a message shows it.
data Field { steps: List<Text>, shown: Text }

fn lists_in(value: json.Tree, at: Field) -> List<Field> {
  var found = List<Field>()
  if value is :list(items) {
    found.push(at)
    for row, item in items {
      found += lists_in(item, Field { steps: at.steps + ["{row}"], shown: "{at.shown}[{row}]" })
    }
  } else if value is :object(members) {
    for row, name in members.names {
      shown = "{at.shown}.{name}".trim_prefix(".")
      found += lists_in(members.values[row], Field { steps: at.steps + [name], shown })
    }
  }

  found
}

test "null is never taken for a list, anywhere in a store, and the field is named" (seed: u64) {
  var rng = random.new(seed)
  source = json.decode<json.Tree>(json.encode(model.random_world(edit rng).store_entry()))
  lists = lists_in(source, Field { steps: [], shown: "" })
  field = rng.choice(lists) else panic("a store has lists")

  var changed = copy source
  expect changed.put_at(field.steps.map(step => step[..]), :null)
  _ = Store.from_json(changed.json()) catch json.Error(e) {
    expect e.path == field.shown
    return
  }

  panic("the store was loaded, though {field.shown} is null")
}
