fn entry(id: Str, parent: Str? = none) -> CategoryEntry { CategoryEntry { id, name: id, parent } }

fn is_within(tree: Tree, inner: Str, outer: Str) -> Bool {
  category = tree.find(inner) else panic("the test lists it")
  category.is_within(tree.find(outer) else panic("the test lists it"))
}

test "a category is within itself and its ancestors, even those that are listed later" {
  tree = Tree.of([entry("beans", "coffee"), entry("coffee", "food"), entry("food"), entry("mugs")])
  expect ["beans", "coffee", "food"].all(outer => is_within(tree, "beans", outer))
  expect not is_within(tree, "food", "beans") and not is_within(tree, "beans", "mugs")
  expect tree.find("tea") is none
}

test "a list that isn't a tree is refused" {
  expect Tree.of([entry("a"), entry("a")]) fails TreeError.repeated("a")
  expect Tree.of([entry("a", "b")]) fails TreeError.unknown_parent("a", "b")
  expect Tree.of([entry("a", "a")]) fails TreeError.circular("a")
  expect Tree.of([entry("a"), entry("b", "c"), entry("c", "b")]) fails TreeError.circular("b")
}

test "a label has as much as it takes to tell a category from the others" {
  tree = Tree.of([
    entry("Men"),
    entry("Women"),
    CategoryEntry { id: "1", name: "Clothes", parent: "Men" },
    CategoryEntry { id: "2", name: "Clothes", parent: "Women" },
    CategoryEntry { id: "3", name: "Tops", parent: "1" },
    CategoryEntry { id: "4", name: "Tops", parent: "2" },
    CategoryEntry { id: "5", name: "Tops", parent: "2" },
    CategoryEntry { id: "6", name: "Tops" },
    entry("Socks", "1"),
  ])

  expect tree.find("Socks")?.label == "Socks" and tree.find("1")?.label == "Men > Clothes"
  expect tree.find("3")?.label == "Men > Clothes > Tops"
  expect tree.find("4")?.label == "Women > Clothes > Tops (category 4)"
  expect tree.find("6")?.label == "Tops (category 6)"
}

test "a long chain of categories with one name has short labels" {
  chain = List.filled_by(100, n => entry("{n}", if n > 0 { "{n - 1}" } else { none }))
  tree = Tree.of(chain.map(each => CategoryEntry { ..each, name: "A" }))
  expect tree.find("99")?.label == "A > A > A > A > A (category 99)"
}

test "a very deep tree is read" {
  tree = Tree.of(List.filled_by(50_000, n => entry("{n}", if n > 0 { "{n - 1}" } else { none })))
  expect is_within(tree, "49999", "0")
}

test "agrees with following the parents" (choices: [u8; 8], is_reversed: Bool) {
  // Each category's parent is an earlier one, or else itself, which stands for none.
  parents = List.filled_by(8, n => Int(choices[n]) % (n + 1))
  var entries = List.filled_by(8, n => {
    entry("{n}", if parents[n] < n { "{parents[n]}" } else { none })
  })

  if is_reversed { entries.reverse() }
  tree = Tree.of(entries)

  for inner in 0..8 {
    var ancestors: List<Int> = [inner], at = inner
    while parents[at] < at {
      at = parents[at]
      ancestors.push(at)
    }

    for outer in 0..8 {
      expect is_within(tree, "{inner}", "{outer}") == ancestors.has(outer)
    }
  }
}

test "any four categories are read, unless their parents go round in a circle" {
  for shape in 0..5.pow(4) {
    // A parent of 4 stands for none, and four steps up reach it if anything does.
    parents = List.filled_by(5, n => if n < 4 { shape / 5.pow(n) % 5 } else { 4 })
    entries = List.filled_by(4, n => {
      entry("{n}", if parents[n] < 4 { "{parents[n]}" } else { none })
    })

    if parents.all(parent => parents[parents[parents[parent]]] == 4) {
      expect Tree.of(entries) succeeds
    } else {
      expect Tree.of(entries) fails TreeError.circular(_)
    }
  }
}
