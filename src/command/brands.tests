// Which names are taken for one brand.

import server/scenarios { CommandResult }
import ../main { try_code }
import ../sample { clothes_shop }

test "a brand is excluded however it's punctuated" with scenarios {
  fifty = `"excludes": {"brands": ["Levi's", "Dr Denim"]}, "minimums": [{"amount": 50}]`
  stdout = """
    FIFTY doesn't work with this basket yet.

    Not met: spend $50.00 on anything. $42.00 counts, so you're $8.00 short.
      1 x 501 Jeans   $60.00  excluded: the brand Levi's doesn't count
      1 x Slim Jeans  $55.00  excluded: the brand Dr Denim doesn't count
      7 x Wool Socks  $42.00  counts

    Add any one of these, and the code will work:
      $12.00  2 x Wool Socks
      $20.00  1 x Day Pack

    """
  shop = clothes_shop.with_promotion("FIFTY", fifty)
  expect try_code(shop, "FIFTY", [("501", 1), ("slim", 1), ("socks", 7)])
    == CommandResult { exit_code: 1, stdout }
}

test "a condition's brand is matched however it's punctuated" with scenarios {
  levis = `"combination": [{"of": {"brands": ["LEVIS"]}}]`
  shop = clothes_shop.with_promotion("LEVI", levis)
  expect try_code(shop, "LEVI", [("501", 1)]).exit_code == 0
}

test "a misspelled brand is another brand, which the store needn't sell" with scenarios {
  fifty = `"excludes": {"brands": ["Lewis"]}, "minimums": [{"amount": 50}]`
  shop = clothes_shop.with_promotion("FIFTY", fifty)
  expect try_code(shop, "FIFTY", [("501", 1)]).exit_code == 0
}
