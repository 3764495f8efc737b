#!/bin/sh
# Runs the built program, $PROGRAM, on 200,000 products in 5,000 categories.
set -eu

# Every price ends in .99, so no few of them land exactly on a minimum and end the search early.
awk 'BEGIN {
  printf "{\"categories\": [{\"id\": \"c0\", \"name\": \"C0\"}"
  for (n = 1; n < 5000; n++)
    printf ",{\"id\": \"c%d\", \"name\": \"C%d\", \"parent\": \"c%d\"}", n, n, int((n - 1) / 8)
  printf "], \"catalog\": ["
  for (n = 0; n < 200000; n++)
    printf "%s{\"sku\": \"p%d\", \"name\": \"P%d\", \"category\": \"c%d\", \"brand\": \"B%d\", \"price\": %d.99}",
      n ? "," : "", n, n, n % 5000, n % 97, n % 499
  printf "], \"promotions\": ["
  printf "{\"code\": \"SPEND\", \"excludes\": {\"brands\": [\"B1\"]}, \"minimums\": [{\"amount\": 1000.50}]},"
  printf "{\"code\": \"SET\", \"minimums\": [{\"amount\": 700}, {\"amount\": 90, \"of\": {\"categories\": [\"c2\"]}}],"
  printf " \"combination\": [{\"of\": {\"categories\": [\"c3\"]}}, {\"quantity\": 2, \"of\": {\"brands\": [\"B5\"]}}]},"
  printf "{\"code\": \"HALF\", \"minimums\": [{\"amount\": 1000.51}],"
  printf " \"discount\": {\"percent\": 50, \"of\": {\"categories\": [\"c2\"]}}},"
  printf "{\"code\": \"TEN\", \"minimums\": [{\"amount\": 1000.51}],"
  printf " \"discount\": {\"amount\": 10, \"of\": {\"categories\": [\"c2\"]}}},"
  printf "{\"code\": \"BULK\", \"combination\": [{\"quantity\": 1000}"
  for (n = 0; n < 10; n++) printf ",{\"quantity\": %d, \"of\": {\"brands\": [\"B%d\"]}}", n ? 20 : 23, n
  printf "]}]}"
}' > store.json

basket() { printf '{"date": "2027-01-06", "previous_orders": 0, "items": [%s]}' "$1"; }
basket '{"sku": "p498"}, {"sku": "p1"}, {"sku": "p100"}' > small.json
basket "$(awk 'BEGIN { for (n = 0; n < 2000; n++) printf "%s{\"sku\": \"p%d\"}", n ? "," : "", n }')" > long.json

# Expects a refusal with three suggestions from a finished search, and then follows the first.
# The arguments are the basket, the code, the first one's price, and its saving if there's a discount.
expect_near_miss() {
  code=0
  "$PROGRAM" store.json "$1" "$2" > answer || code=$?
  top_up=$(sed '1,/^Or add more/d' answer)
  if [ -n "$top_up" ]; then head -n "$(($(wc -l < answer) - 3))" answer; else cat answer; fi > out
  first=$(tail -n 3 out | head -n 1)
  if [ "$code" != 1 ] || ! tail -n 4 out | head -n 1 | grep -q '^Add any one' ||
    ! echo "$first" | grep -qF " $3  "; then
    echo "$2: expected suggestions from $3, but got exit code $code and: $(tail -n 5 out)"
    exit 1
  fi

  additions=$(echo "$first" | grep -o '[0-9]* x P[0-9]*' |
    awk '{ printf "{\"sku\": \"p%s\", \"quantity\": %s},", substr($3, 2), $1 }')
  sed "s/\"items\": \[/&$additions/" "$1" | "$PROGRAM" store.json - "$2" > out

  promised=$(echo "$first" | sed -n 's/.*  saves \(.*\), so you pay.*/\1/p')
  saved=$(sed -n 's/^You save \(.*\), and pay.*/\1/p' out)
  if [ "$promised" != "${4-}" ] || [ "$saved" != "${4-}" ]; then
    echo "$2: expected to save '${4-}', but was promised '$promised' and saved '$saved'"
    exit 1
  fi
}

# Expects the last near miss to have ended with this top-up, or with none if it's empty.
expect_top_up() {
  [ "$top_up" = "${1:+  $1}" ] || { echo "expected the top-up '$1', but got '$top_up'"; exit 1; }
}

# The baskets are $400.52 and $98.03 short, and three prices add up to something and 97 cents.
expect_near_miss small.json SPEND '$400.97'
expect_top_up '$498.99  1 x P498'
expect_near_miss small.json SET '$98.97'
expect_top_up ''

# This one has 21 of the 23 units that it needs from B0, whose cheapest product is $0.99.
expect_near_miss long.json BULK '$1.98'
expect_top_up ''

# The basket is $398.54 short, and has nothing in C2.
expect_near_miss small.json HALF '$398.97' '$199.49'
expect_top_up ''
expect_near_miss small.json TEN '$398.97' '$10.00'
expect_top_up ''

# With one of each product in stock, B5 has 2,062 units, and there are 197,938 others.
sed 's/"price"/"stock": 1, &/g; s/"promotions": \[/&RULES,/' store.json > low_stock.json
try_whole_stock() {
  places="{\"quantity\": $1}, {\"quantity\": 2062, \"of\": {\"brands\": [\"B5\"]}}"
  sed "s/RULES/{\"code\": \"ALL\", \"combination\": [$places]}/" low_stock.json > all.json
  code=0
  "$PROGRAM" all.json long.json ALL > out || code=$?
  if [ "$code" != 1 ] || [ "$(tail -n 1 out)" != "$2" ]; then
    echo "ALL: expected '$2', but got exit code $code and: $(tail -n 5 out)"
    exit 1
  fi
}

try_whole_stock 197938 'No small addition would make the code work.'
try_whole_stock 197939 "It asks for anything from B5, but there isn't enough in stock."

# Now there are 10,000 prices, in steps of 5 cents. The basket is $400.51 short.
awk 'BEGIN { RS = "}"; ORS = "}" } { if (sub(/\.99$/, sprintf(".%02d", (n + 7) % 20 * 5))) n++; print }' \
  store.json > steps.json
mv steps.json store.json
expect_near_miss small.json HALF '$400.55' '$200.28'
expect_near_miss small.json TEN '$400.55' '$10.00'
