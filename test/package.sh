#!/bin/sh
# Adds the library to a new project as README.md says, and runs README.md's example there. It has to
# print what the built program, $PROGRAM, does.
set -eu

library=$(cd "$(dirname "$0")/.." && pwd)
example="$library/example"

stet new checkout tool empty > /dev/null
cd checkout
stet add "$library" shop/coupon

sed -n '/^```stet$/,/^```$/p' "$library/README.md" | sed '/^```/d' > src/main.stet
cp "$example/store.json" src/
cat >> src/main.stet <<'END'

const store_json: [u8] = embed "store.json"

// This is the example's basket.
fn main() {
  items = [Item { sku: "house", quantity: 2 }, Item { sku: "lux" }, Item { sku: "mug" }]
  date = Date.read("2027-01-06") else panic("that's a real date")
  Console.print(answer(Store.from_json(store_json), "COFFEE30", items, 2, date).trim_end())
}
END

stet build src/main.stet --dev -o checkout
./checkout > from_library

code=0
"$PROGRAM" "$example/store.json" "$example/basket.json" COFFEE30 > from_command || code=$?
[ "$code" = 1 ] || { echo "expected exit code 1 from the command, but got $code"; exit 1; }
diff from_command from_library
