#!/bin/sh
# A project that adds the library has to be able to prove its own claims about code that calls it.
# That proves much of the library again, which takes over a minute the first time.
set -eu

library=$(cd "$(dirname "$0")/.." && pwd)
work=$(mktemp -d)
trap 'rm -rf "$work"' EXIT
cd "$work"

stet new . tool empty > /dev/null
stet add "$library" shop/coupon
cat > src/main.stet <<'END'
import shop/coupon { Item, Shopper, Store }

pub fn shipping(shop: Store, shopper: Shopper, items: [Item]) -> Int {
  claim if succeeds { result <= 5 }

  outcome = coupon.try_code(shop, "SHIP", shopper, items) else return 5
  if outcome.explanation.verdict is :accepted { 0 } else { 5 }
}

fn main() {}
END

stet prove
