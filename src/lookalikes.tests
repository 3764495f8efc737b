test "every name that looks like another is found, wherever it is in the list" {
  expect find(["Mug", "Cup", "mug ", "Jug", "M\nug"]) == [true, false, true, false, true]
  expect find(["", " ", "\u{1}", "\u{fffd}"]) == [true, true, true, true]
  expect find([]).is_empty()
}

test "letters of any script, accents, digits and symbols tell names apart" {
  expect not find(["茶", "杯", "Rose", "Rosé", "No 1", "No 2", "Pro", "Pro+", "कल", "काल"])
    .has(true)
}
