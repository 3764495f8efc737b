#!/bin/sh
# Runs the built program, $PROGRAM, on a basket of 16,384 lines, no two of which fit the same places.
# It takes about a second. Allocating the combination afresh for each line's top-up takes minutes.
set -eu

# There's a place for each bit of a product's number. The last place is short, and only the
# basket's last product, or a clip, can fill it.
awk 'BEGIN {
  printf "{\"categories\": [{\"id\": \"c\", \"name\": \"C\"}], \"catalog\": ["
  for (n = 0; n < 16384; n++)
    printf "{\"sku\": \"p%d\", \"name\": \"P%d\", \"category\": \"c\", \"price\": 1},", n, n
  printf "{\"sku\": \"clip\", \"name\": \"Clip\", \"category\": \"c\", \"price\": 0.50}],"
  printf "\"promotions\": [{\"code\": \"BITS\", \"minimums\": [{\"amount\": 16384.50}], \"combination\": ["
  for (bit = 1; bit < 16384; bit *= 2) {
    printf "{\"of\": {\"skus\": [\"p%d\"", bit
    for (n = bit + 1; n < 16384; n++) if (int(n / bit) % 2) printf ",\"p%d\"", n
    printf "]}},"
  }
  printf "{\"quantity\": 2, \"of\": {\"skus\": [\"p16383\", \"clip\"]}}]}]}"
}' > store.json

awk 'BEGIN {
  printf "{\"date\": \"2027-01-06\", \"previous_orders\": 0, \"items\": ["
  for (n = 0; n < 16384; n++) printf "%s{\"sku\": \"p%d\"}", n ? "," : "", n
  printf "]}"
}' > basket.json

code=0
"$PROGRAM" store.json basket.json BITS > out || code=$?
expected="Or add more of what's in your basket:
  \$1.00  1 x P16383"
if [ "$code" != 1 ] || [ "$(tail -n 2 out)" != "$expected" ]; then
  echo "expected the top-up 1 x P16383, but got exit code $code and: $(tail -n 6 out)"
  exit 1
fi
