# Why This Coupon Failed

Shoppers keep asking support why a code didn't work, and this program tells them. It tests a basket
against one of a store's promotions, marks the items that count toward each condition, and says what
the code saves or why it's refused. If a small purchase would make the code work, it suggests a few.
It's a Stet library, with a small command that drives it.

## Try it
Build the command with `stet build`. Then give it a store, a basket and the code that was typed:

    $ tmp/main example/store.json example/basket.json COFFEE30
    COFFEE30 doesn't work with this basket yet.

    Not met: spend $30.00 on anything in Coffee. $24.00 counts, so you're $6.00 short.
      2 x House Blend  $24.00  counts
      1 x Lux Pods      $9.00  excluded: the brand Lux doesn't count
      1 x Ember Mug     $8.00  doesn't match

    Add any one of these, and the code will work:
       $6.50  2 x Taster Bag
      $10.50  1 x Decaf
      $12.00  1 x House Blend

The example store has three more codes. `EMBERSET` needs a combination of items, `WELCOME` is for a
first order, and `BEANS20` gives a discount.

## What's in a store and a basket
A *store* has a tree of categories, a catalog of products and a list of promotions. A *basket* has the
shopper's items, the date, and how many orders they've made before. A promotion has a code, and may
have any of these:
- It may be only for a first order, or only from the day that it `starts` through the day that it
  `ends`. A shopper who doesn't meet those is *ineligible*, and no purchase can change that.
- It may *exclude* some categories, brands or products, which then count toward nothing.
- A *minimum* is an amount that has to be spent, on anything or on certain products. It goes by the
  catalog's prices, before any discount, and the exact amount is enough.
- A *combination* is a list of things that have to be bought together, and each entry in it is a
  *place*. `EMBERSET` has one place for three items from Ember, and another for one mug. A unit can
  fill only one place, but it also counts toward every minimum that it fits.
- A *discount* is a percent or an amount off, on anything or on certain products.

Both files are JSON, like those in example/. A field with `?` may be left out, and an unknown field is
refused. Prices and amounts have at most two decimal places.

| What | Its fields |
|-|-|
| The store | `categories`, `catalog`, `promotions`, `currency_symbol`? |
| A category | `id`, `name`, `parent`? |
| A product | `sku`, `name`, `category`, `price`, `brand`?, `stock`? (unlimited if it's left out) |
| A promotion | `code`, `first_order_only`?, `starts`?, `ends`?, `excludes`?, `minimums`?, `combination`?, `discount`? |
| A minimum | `amount`, `of`? |
| A place in the combination | `quantity`? (1 if it's left out), `of`? |
| A discount | either a whole `percent` from 1 to 100 and a `cap`?, or an `amount`; and `of`? |
| `of` and `excludes` | lists of `categories`?, `brands`? and `skus`? |
| The basket | `date`, `previous_orders`, and `items`, each with `sku` and `quantity`? |

The field `of` says which products a minimum, a place or a discount is for. A product has to match
every list that `of` gives, and is excluded if it matches any list in `excludes`. A category includes
those below it. To allow anything, leave a list out of `of`. If it's `[]` or `null` there, the store is
refused, since that could mean everything or nothing.

## What the shopper is told
### The saving
Once a code with a discount works, the text ends with the saving and each line's share of it.

A discount is for the lines that match its `of` and aren't excluded, and the code needs one such line
that isn't free. A percent is taken once, of their total, to the nearest cent with a half going up,
and is then capped. An amount is limited to their total. The lines share the saving in proportion to
their cost, rounded down. Leftover cents go to the largest remainders, and the earlier line wins a tie.

### Suggestions
A *near miss* is a basket that a small purchase would make qualify, and each *suggestion* is a set of
items that would do. If the code has a discount, each row says what it would save:

    $ tmp/main example/store.json example/basket.json BEANS20 | tail -n 4
    Add any one of these, and the code will work:
       $6.50  2 x Taster Bag   saves $6.10, so you pay $0.40 more
      $10.50  1 x Decaf        saves $6.90, so you pay $3.60 more
      $12.00  1 x House Blend  saves $7.20, so you pay $4.80 more

That last amount is the set's *extra*, which is its price less the saving on the whole basket. By
default, a purchase is small if it has at most three units, and its extra is at most what the basket
costs.

Sets are ranked by lowest extra, then by fewest units, and then by lowest price. The first is always
suggested. The other suggestions are the sets with the fewest units, and a tie goes to the better rank.
They're all listed in order of rank.

### The top-up
A shopper who is short of a minimum, and is given suggestions, may be offered one *top-up* as well.
It's the fewest further units of one product in the basket that cover every shortfall:

    $ tmp/main --max-suggestions 2 example/store.json example/basket.json COFFEE30 | tail -n 2
    Or add more of what's in your basket:
      $12.00  1 x House Blend

Like a suggestion, it has to be in stock, be a small purchase, and make the code work. If several
products would do, the top-up is the one that ranks first, or the earlier in the basket if they tie.
If that set is already a suggestion, the paragraph is left out, and the next best doesn't replace it.

## Using the command
Give `-` as the basket to read it from standard input. The exit code is 0 if the code works, 1 if it's
refused or unknown, 2 for bad input and 3 if the output couldn't be written. `-h` or `--help` prints
the usage and exits with 0 only if it's the sole argument. With any other, it's bad input.

**A checkout should put `--` before the store, the basket and the code,** and after any options. Then
whatever the shopper typed is taken as a code, even if it starts with a dash:

    $ tmp/main --max-suggestions 2 -- example/store.json example/basket.json --help
    There's no promotion with the code "--help". Please check its spelling.

| Option | What it limits | By default |
|-|-|-|
| `--max-units` | the units in one suggestion or top-up, from 1 to 10 | 3 |
| `--max-cost` | what one suggestion or top-up may cost | any price whose extra is at most what the basket costs |
| `--max-suggestions` | how many are listed, from 1 to 10, not counting the top-up | 3 |
| `--max-steps` | the steps that the search for suggestions may take | 5,000,000 |

If the search runs out of steps, the answer says so. But **`--max-steps` doesn't bound all of the
time.** Some steps take longer than others, and loading the store and testing its catalog against the
conditions take no steps at all. A combination of 200 places has taken 3 seconds. One of 12 places, on
200,000 products with 2,500 exclusions, has taken 9 seconds even with `--max-steps 0`.

## How codes and brands are matched
Codes ignore case, the spaces around them, and invisible characters anywhere, both as typed and as
listed. Spaces and punctuation inside a code count. Case follows Unicode's default rules, so "indirim"
doesn't find the Turkish "İNDİRİM".

Two brands are the same, in `of` and in `excludes`, if their names *look the same*. That means that
they differ only in case, spacing, punctuation, invisible characters or how they were typed, as
"Dr Denim" and "DR. DENIM" do. That has its limits:
- A real misspelling isn't caught. Excluding "Lewis" doesn't exclude "Levi's", and there's no warning.
- Two brands that differ only in spacing or punctuation, such as "A&B" and "AB", are taken as one.
- Accents and symbols count, so "Levi´s" and "Levi's®" aren't "Levi's". Unicode says which is which,
  and it takes ´ and `` ` `` for symbols and ʼ for a letter.
- Case follows Unicode's default rules, by which the Turkish "IŞIK" isn't "Işık".

## The library
Add it to your project by giving the path of this folder. Do the same again to get a newer copy. The
scope, `shop`, is yours to choose.

    stet add ../path/to/this/folder shop/coupon

It reads no file or clock, so it needs no permissions. coupon.stet lists all that you can use. Load a
store, and then call `coupon.try_code` for each basket. To run this example, save it as your
src/main.stet, copy example/store.json beside it, and type `stet run src/main.stet`.

```stet
import time { Date }
import shop/coupon { Item, Shopper, Store }

const store_json: [u8] = embed "store.json"

fn answer(shop: Store, code: Str, shopper: Shopper, items: [Item]) -> Text {
  outcome =
    coupon.try_code(shop, code, shopper, items) else return coupon.describe_unknown_code(code)
  coupon.describe(outcome)
}

fn main() {
  shop = Store.from_json(store_json)
  date = Date.read("2027-01-07") else panic("that's a real date")
  shopper = Shopper { previous_orders: 0, date }
  items = [Item { sku: "house", quantity: 3 }, Item { sku: "lux" }]

  // The first code works, the second is a near miss, and the third is unknown.
  for code in ["beans20", "EMBERSET", "HELLO"] {
    Console.print(answer(shop, code, shopper, items))
  }
}
```

A basket is just its list of items, so you can keep it while you load the store again. Each call looks
up the code and every item in the store that it's given. If a product isn't there, it fails with
`BasketError.unknown_product`, whatever the code. An `Outcome` has the `promotion`, the priced `basket`
and the `currency_symbol` from that load, and the `explanation`. No call takes a promotion.

`Store.from_json` reads a store, and `Store.of` takes the same data as records. To show an
`Explanation` your own way, read its `verdict`, its `suggestions`, and its `assessment`, which has a
mark for every line under every condition. If the verdict is `unattainable`, no purchase could help,
and `dead_ends` has what the code asks for that the store doesn't sell. If it's `too_little_stock`,
the basket wouldn't qualify even with all the rest of the stock, and `shortages` has the
conditions that would stay short. `promotion.scope_of` gives what each asks for. Show a product or a
category by its `label`, which says more than its name if another's looks the same. A last argument
of `coupon.Limits` sets the options above.

If the code works and has a discount, `saving` has its `total`, and `shares` with one for each line.
Each suggestion has its `additions`, a `cost`, a `saving` and an `extra()`. So does `top_up`, which is
none unless the text shows one.

## What's proved, and what's only tested
**These rules are proved,** all the way from the records given to `Store.of` and `try_code` to the
`Explanation`. src/listing.stet has the main claims, in the store's own terms.
- An outcome's promotion, products and prices all come from the store that `try_code` was given.
- A code is accepted exactly when the shopper is eligible, every minimum is reached, there's some
  way to fill the combination, and any discount is for something in the basket that isn't free. A code
  with no minimum and no combination still needs one item that isn't excluded.
- A saving is given just when a code with a discount works, and it's the amount that the rule above
  gives. The lines' shares add up to it, and no line gets more off than it costs. Each share is less
  than a cent from its exact proportion, but which lines get the leftover cents is only tested.
- An excluded item gets nothing off, and never changes the saving.
- An excluded item never contributes a cent toward a minimum. That covers an item at any depth below
  an excluded category, and an excluded brand in any case or with spaces around it.
- One unit never fills two places, and an excluded item fills none.
- A line is marked as counting, or as excluded, exactly when it is, and the reason given is true.
  The label by which a reason names a category is only tested.
- An ineligible shopper is given every reason that applies, and no other.
- No purchase is suggested to a shopper who is ineligible, or whose code already works. The text for
  an ineligible shopper doesn't depend on the basket or on any suggestion.
- A top-up is only ever more of one product that's in the basket. It's only given to a shopper who is
  short of a minimum and has suggestions, and it isn't one of them.
- A code is called unattainable just when some condition has no product in the catalog that helps with
  it, and the shopper is eligible. No basket of the catalog's products would then qualify.
- Too little is only said to be in stock if no purchase that the stock allows would make the basket
  qualify.
- A basket is only said to fall short if some purchase that the stock allows would make it qualify.
  That purchase may be far beyond the limits on suggestions, or too large to add up.
- Loading keeps every product's price and stock, every condition, quantity and discount, and a code
  finds the promotion that was listed under it.
- An invisible character, anywhere in a typed or listed code, doesn't make it another code. Which
  characters are invisible is only tested.

Those proofs have limits:
- Brand names that differ only in case or outer spaces are proved to be one brand. Whether any other
  two names are one brand is only tested, both in `excludes` and in `of`.
- They trust the standard library on which names differ only in case or outer spaces, which of two
  dates is earlier, and how an amount is split by weights.
- They don't say that a call returns, rather than fails, panics or runs forever.
- The rule on falling short supposes that products times places, plus the basket's lines, stay below
  about 10^14.

**These rules are checked on every call,** for each suggestion and for the top-up:
- Adding it makes the basket qualify, and it wouldn't with any one unit fewer.
- Trying the code again with it added saves exactly what it says.
- Its products are the catalog's, and its cost is their total at the catalog's prices.
- The stock covers it, on top of what's in the basket.
- It's within the limits on units, and on cost or extra. There are no more suggestions than were
  asked for.

The search itself isn't proved, and a set that failed this check would be a panic. It's proved
that the check (src/vetting.stet) passes just the sets that meet these rules, and can't be skipped.

**The rest is only tested:**
- The search is compared with a brute-force model (src/model.tests) on thousands of small stores, with
  any tree, several spellings, dates and limits on steps. That tests that its suggestions pass the
  check, are found when they exist, and are the right ones, in order and all different, and that it
  says when it stopped early. Other tests try the largest numbers, and test/large.sh tries 200,000
  products.
- The same model tests that the top-up passes the check, is offered whenever there is one, and is the
  right one. test/long_basket.sh tries a basket of 16,384 lines.
- The model also tests just which conditions are named when a code is unattainable, or too little is
  in stock. src/allocation.tests checks that a combination which can't be filled is said to lack as
  few units as it can.
- To test which brands' names look the same, src/selection.tests tries each of Unicode's spaces,
  punctuation marks and invisible characters, at each position in a few names. src/store.tests tries
  them in codes.
- src/reading.tests reads the text's marks, amounts and items back on the model's stores, and buys what
  it suggests. That includes telling apart products, and categories, whose names look the same.
- Examples test that the JSON is read, that a valid store or basket is loaded, and why an invalid one
  is refused.
- src/main.tests and src/command/ run the command, and test/readme.sh runs this page's examples of it.
- test/package.sh runs the library's example in a new project, which tests that the functions in
  coupon.stet pass their arguments on to those in src/. It also checks that code there can't test a
  kept promotion against another load's products. slow/package_claim.sh, which is run by hand, proves
  a claim there about code that calls the library.

To check all of this, run `stet prove --thorough`, and then `stet test --thorough --scripts`.
