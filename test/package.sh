#!/bin/sh
# Adds the library to a new project as README.md says, and runs README.md's example there. It has to
# print what the built program, $PROGRAM, does.
set -eu

library=$(cd "$(dirname "$0")/.." && pwd)
example="$library/example"

stet new checkout tool empty > /dev/null
cd checkout
stet add "$library" shop/coupon

sed -n '/^```stet$/,/^```$/p' "$library/README.md" | sed '/^```/d' > src/main.stet
cp "$example/store.json" src/
stet prove
stet run src/main.stet > from_library

# This is the shopper and the basket of README.md's example.
cat > basket.json <<'END'
{"date": "2027-01-07", "previous_orders": 0, "items": [{"sku": "house", "quantity": 3}, {"sku": "lux"}]}
END

# The arguments are a code, and the exit code that it should get.
print_answer() {
  code=0
  "$PROGRAM" "$example/store.json" basket.json "$1" || code=$?
  [ "$code" = "$2" ] || { echo "$1: expected exit code $2, but got $code" >&2; exit 1; }
  echo
}

{ print_answer beans20 0; print_answer EMBERSET 1; print_answer HELLO 1; } > from_command
diff from_command from_library

# A promotion that's kept from one load can be read, but not tested against another's products.
check_with() {
  cat > src/misuse.stet <<END
import shop/coupon { Outcome, Promotion, Shopper }

pub fn misuse(kept: Promotion, newer: Outcome, shopper: Shopper) {
  product = newer.basket.lines[0].product
  _ = (shopper, product)
  _ = $1
}
END
  stet check src/misuse.stet > checked 2>&1
}

expect_refused() {
  if check_with "$2" || ! grep -q "error: $1" checked; then
    echo "expected $2 to be refused as $1, but got: $(cat checked)"
    exit 1
  fi
}

check_with 'kept.scope_of(:minimum(0)).description' || { cat checked; exit 1; }
expect_refused not-public 'kept.assess(shopper, newer.basket)'
expect_refused not-public \
  'kept.would_accept(shopper, newer.basket, newer.explanation.assessment, newer.basket)'
expect_refused not-public 'kept.adds_to(kept.minimums[0].scope, product)'
expect_refused not-public 'kept.spent_toward(:minimum(0), newer.basket)'
expect_refused not-public 'kept.exclusions.reason(product)'
expect_refused not-public 'kept.minimums[0].test(newer.basket, kept.exclusions)'
expect_refused not-public 'kept.discounts(product)'
expect_refused not-public 'kept.minimums[0].scope.covers(product)'
expect_refused not-public 'kept.discount?.apply(newer.basket, kept.exclusions)'
expect_refused not-public 'product.category.is_within(kept.exclusions.categories[0])'
expect_refused private-field 'Outcome { ..newer, promotion: Frozen.of(kept) }'
