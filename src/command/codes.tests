// Which spellings of a code find its promotion.

import server/scenarios
import ../main { try_code }
import ../sample { coffee_shop }

test "a code that's pasted with invisible characters gets the same answer" with scenarios {
  pasted = each(
    "COFFEE30\u{200b}",
    "COFFEE30 \u{200b}",
    "\u{feff}coffee30",
    "COF\u{ad}FEE30",
    "\u{200e}COFFEE30\u{200e}",
  )
  plain = try_code(coffee_shop, "COFFEE30", [("house", 3)])
  expect plain.exit_code == 0 and try_code(coffee_shop, pasted, [("house", 3)]) == plain
}

test "a space or punctuation inside a code still counts" with scenarios {
  typed = each("COFFEE 30", "COFFEE-30")
  run = try_code(coffee_shop, typed, [("house", 3)])
  expect run.exit_code == 1 and run.stdout.starts_with("There's no promotion with the code")
}

test "invisible characters in a listed code are ignored too" with scenarios {
  expect try_code(coffee_shop.with_promotion("TEA\u{200b}"), "tea", [("house", 1)]).exit_code == 0

  twice = try_code(coffee_shop.with_promotion("WELCOME\u{200b}"), "tea", [("house", 1)])
  expect twice.exit_code == 2 and twice.stderr.ends_with("is listed twice\n")
}
