import unicode
import ./sample { category, product }

fn counted(scope: Scope, exclusions: Exclusions = Exclusions {}) -> List<Text> {
  catalog = sample.catalog()
  catalog.products.filter(each => mark(each, scope, exclusions) is :counts).map(each => each.sku)
}

test "a scope takes any entry of a list, and needs all of its lists" {
  expect counted(Scope {}).size == 8
  expect counted(Scope { categories: [category("coffee")] }) == ["house", "decaf", "taster", "lux"]
  expect counted(Scope { brands: [Brand("ember"), Brand("lux")] })
    == ["house", "decaf", "lux", "mug"]
  expect counted(Scope { categories: [category("gear")], brands: [Brand("Ember")] }) == ["mug"]
  expect counted(Scope { skus: Set.of(["mug", "card"]), brands: [Brand("Ember")] }) == ["mug"]
}

test "an exclusion wins over a scope that names the product, and gives its reason" {
  scope = Scope { skus: Set.of(["lux", "mug", "card", "house"]) }
  exclusions = Exclusions {
    brands: [Brand("LUX")],
    categories: [category("gear")],
    skus: Set.of(["card"]),
  }

  expect mark(product("lux"), scope, exclusions) == :excluded(:brand("LUX"))
  expect mark(product("mug"), scope, exclusions) == :excluded(:category("Gear"))
  expect mark(product("card"), scope, exclusions) == :excluded(:product)
  expect mark(product("taster"), scope, exclusions) == :out_of_scope
  expect counted(scope, exclusions) == ["house"]
}

// Returns whether a promotion that names one brand means a product that's listed under the other.
// It has to be the same answer for an exclusion as for a condition.
fn is_taken_for(named: Str, listed: Product) -> Bool {
  brands: List<Brand> = [Brand(named)]
  is_asked_for = mark(listed, Scope { brands }, Exclusions {}) is :counts
  expect (mark(listed, Scope {}, Exclusions { brands }) is :excluded(_)) == is_asked_for
  is_asked_for
}

fn mug_from(brand: Str) -> Product { Product { ..product("mug"), brand: Brand(brand) } }

test "no space, punctuation or invisible character, anywhere in a name, makes another brand" {
  all_fillers = sample.fillers()
  expect all_fillers.size > 5_000

  // The last two each have a pair of characters that's joined into one if they're side by side.
  for name in ["Lux", "ΟΣ", "e\u{301}", "ㄱㅏ"] {
    mug = mug_from(name)
    letters = name.char_list().map(char => "{char}")
    for filler in all_fillers {
      for at in 0..=letters.size {
        spelling = "{letters[..at].join("")}{filler}{letters[at..].join("")}"
        expect is_taken_for(spelling, mug)
      }
    }
  }
}

test "no change of case or of outer spaces makes another brand" (name: Text) {
  expect is_taken_for(" {unicode.name_key(name)} ", mug_from(name))
}

test "a letter, an accent, a digit or a symbol makes another brand" {
  (named, listed) = each(("Lewis", "Levi's"), ("Rose", "Rosé"), ("No 1", "No 2"), ("A", "A+"))
  expect not is_taken_for(named, mug_from(listed))
}

test "names with nothing but spaces, punctuation or invisible characters are kept apart" {
  names = ["!!!", "! ! !", "???", "", "\u{200b}", "\u{203e}"]
  for named in names {
    for listed in names {
      expect is_taken_for(named, mug_from(" {listed}")) == (named == listed)
    }
  }
}
