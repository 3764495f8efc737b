#!/bin/sh
# Adds the library to a new project as README.md says, and runs README.md's example there. It has to
# print what the built program, $PROGRAM, does.
set -eu

library=$(cd "$(dirname "$0")/.." && pwd)
example="$library/example"

stet new checkout tool empty > /dev/null
cd checkout
stet add "$library" shop/coupon

sed -n '/^```stet$/,/^```$/p' "$library/README.md" | sed '/^```/d' > src/main.stet
cp "$example/store.json" src/
cat >> src/main.stet <<'END'

const store_json: [u8] = embed "store.json"

// This is the example's basket.
fn main() {
  items = [Item { sku: "house", quantity: 2 }, Item { sku: "lux" }, Item { sku: "mug" }]
  date = Date.read("2027-01-06") else panic("that's a real date")
  Console.print(answer(Store.from_json(store_json), "COFFEE30", items, 2, date).trim_end())
}
END

stet prove
stet build src/main.stet --dev -o checkout
./checkout > from_library

code=0
"$PROGRAM" "$example/store.json" "$example/basket.json" COFFEE30 > from_command || code=$?
[ "$code" = 1 ] || { echo "expected exit code 1 from the command, but got $code"; exit 1; }
diff from_command from_library

# A promotion that's kept from one load can be read, but not tested against another's products.
check_with() {
  cat > src/misuse.stet <<END
import shop/coupon { Outcome, Promotion, Shopper }

pub fn misuse(kept: Promotion, newer: Outcome, shopper: Shopper) {
  product = newer.basket.lines[0].product
  _ = (shopper, product)
  _ = $1
}
END
  stet check src/misuse.stet > checked 2>&1
}

expect_refused() {
  if check_with "$2" || ! grep -q "error: $1" checked; then
    echo "expected $2 to be refused as $1, but got: $(cat checked)"
    exit 1
  fi
}

check_with 'kept.scope_of(:minimum(0)).description' || { cat checked; exit 1; }
expect_refused not-public 'kept.assess(shopper, newer.basket)'
expect_refused not-public \
  'kept.would_accept(shopper, newer.basket, newer.explanation.assessment, newer.basket)'
expect_refused not-public 'kept.exclusions.reason(product)'
expect_refused not-public 'kept.minimums[0].test(newer.basket, kept.exclusions)'
expect_refused not-public 'kept.minimums[0].is_helped_by(product, kept.exclusions)'
expect_refused not-public 'kept.minimums[0].scope.covers(product)'
expect_refused not-public 'kept.discount?.apply(newer.basket, kept.exclusions)'
expect_refused not-public 'product.category.is_within(kept.exclusions.categories[0])'
expect_refused private-field 'Outcome { ..newer, promotion: Frozen.of(kept) }'
