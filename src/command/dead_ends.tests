// What a shopper hears when a code asks for something that the store doesn't sell.

import server/scenarios { CommandResult }
import ../main { try_code }
import ../sample { coffee_shop }

fn unattainable(code: Str, wanted: [Str]) -> CommandResult {
  trouble = "nothing that the store sells counts toward that"
  reasons = wanted.map(words => "It asks for {words}, but {trouble}.\n").join("")
  stdout = "{code} can't be used, and changing the basket won't help.\n\n{reasons}"
  CommandResult { exit_code: 1, stdout }
}

test "the discount's dead end comes last" with scenarios {
  fields = `
    "excludes": {"brands": ["Lux"]},
    "minimums": [{"amount": 5.00, "of": {"brands": ["Gone"]}}],
    "discount": {"percent": 10, "of": {"categories": ["pods"]}}
    `
  expect try_code(coffee_shop.with_promotion("GONE", fields), "GONE", [("house", 3)])
    == unattainable("GONE", ["anything from Gone", "anything in Pods"])
}

test "only the discount's line is left out for repeating another" with scenarios {
  fields = `
    "minimums": [{"amount": 5.00, "of": {"brands": ["Gone"]}}],
    "combination": [{"of": {"brands": ["Gone"]}}],
    "discount": {"percent": 10, "of": {"brands": ["Gone"]}}
    `
  expect try_code(coffee_shop.with_promotion("GONE", fields), "GONE", [("house", 3)])
    == unattainable("GONE", ["anything from Gone", "anything from Gone"])
}
