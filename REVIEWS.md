# Reviews

## 2027-01-07, second review, of 04b7dcc
No new bug was found. The code is as it was at a469c36, so the bug in the review below is still open.

### For the owner to decide
Each of these was seen, and none is in the review below. Those that could cost the store money are first.
- **A `null` list in `of` means everything, though `[]` is refused.** With
  `"discount": {"percent": 50, "of": {"skus": null}}`, 2 x Gift Card get $25.00 off. NOTES.md refuses an
  empty list because it could mean everything or nothing, and some exporters write an empty list as
  `null`. Neither README.md nor NOTES.md says that `null` is the same as leaving the list out.
- **The command exits with 0 if the shopper types `-h` or `--help` as the code.** It prints its usage,
  as commands do, but 0 also means that the code works. A checkout that passes on what was typed has to
  put `--` before the arguments, which gives 1. README.md doesn't say so.
- **An excluded brand counts if its capitals have lost their accents.** With "L'Oréal" excluded,
  "L'OREAL" counts, with no warning. So does "HERMES" with "Hermès" excluded, and "ΚΟΡΡΕΣ" with "Κορρές",
  though that's how Greek capitals are written. So does "Lux Inc." with "Lux" excluded. README.md gives
  both limits, on accents and on misspellings.
- **A kept basket also keeps its old prices.** Make a basket of 3 x House Blend, and reload the store with
  it at $9.00 and not $12.00. `WELCOME` counts $36.00, and says that 1 x House Blend for $9.00 will make
  it work. A new basket of those 4 is still $9.00 short. README.md says to remake a basket after a reload.
  Whoever fixes the bug below should settle this too, since it needs no change to the categories.
- **The library can't be added as a package.** `stet add` refuses both the project and src/, the latter
  because no module is a `pub module`. Copying the files into another project works.
- **A real code can be called unknown.** "indirim" doesn't find the Turkish "İNDİRİM". "COFFEE30" pasted
  with a zero-width space after it is refused, and the refusal shows a code that looks right.
- **A promotion with many conditions can stop early at the default limits.** That happened in 5 of 3,000
  stores, each with 5 places and at least 3 minimums, and the answer said so. In one it found nothing,
  though ample `--max-steps` found three sets for $20.60 in 1 s.
- **`--max-steps` doesn't bound all of the time.** Five minimums with `--max-units 10` took 9 s on 20,000
  products, and stopped early. On 200,000 products with 2,000 excluded brands and 500 excluded categories,
  a combination of one place took 2 s, and one of 12 places took 11 s.

### What was tried, and was right
- 30,000 random stores against a new brute-force model, from 120 products with sets of 2 units to 6
  products with sets of 10. They had few price endings, many ties, low stock, caps and up to 100 percent
  off. The exit code, the suggestions' ranks and the top-up all agreed. 15,929 had suggestions, and 3,680
  of those had a top-up.
- 3,900 stores of up to 20,000 products, with up to 6 overlapping minimums and 5 places, at 3, 5 and 10
  units. None panicked, and with the default limits none took more than half a second.
- 2,000,000 products (2.6 s), 200,000 promotions (1.3 s), and 200,000 products at one price (0.3 s).
  Thirty runs on a store with tied sets gave the same text.
- JSON with repeated or misspelled names, other nulls, wrong types, exponents, a byte-order mark, other
  encodings, or a million open brackets. A store through a link or a pipe, a basket given twice, and the
  command piped into itself. Odd values of `--max-cost`, and wide or direction-changing characters in names.

## 2027-01-07, of a469c36
One bug, which only a caller of the library can meet. None was found in the command.

### Bug: after the store is reloaded, an excluded item in an existing basket counts
1. Load example/store.json with `Store.from_json`, and make a basket of 2 x `card` with `Basket.of`.
2. Load the store again, with `{"id": "tea", "name": "Tea"}` added at the end of `categories`. No
   product, price or promotion changes.
3. Call `coupon.explain` with that basket, the new store's `WELCOME` and catalog, and a shopper with
   no previous orders, on 2027-01-07.

**The right answer** is a refusal, with the cards marked as excluded and $0.00 counted. Both stores
exclude gift cards from `WELCOME`, and either gives that answer for a basket made from it. SPEC.md
says that excluded items never contribute a cent. A basket may outlive its catalog: NOTES.md has a
rule for a product that has left it, and src/coupon.tests passes `explain` a newer catalog.

**The program** accepted the code, with no warning:

    WELCOME works with this basket.

    Met: spend $45.00 on anything. $50.00 counts.
      2 x Gift Card  $50.00  counts

It goes wrong the other way too. By the same steps, 3 x `house` with `BEANS20` should save $7.20, as it
does in either store. It was refused, with "3 x House Blend  $36.00  doesn't match", and the top-up
offered was 3 more House Blends. Adding a category below `coffee` instead of `tea` gave the same
refusal. Reloading an unchanged store gave the right answers.

### For the owner to decide
Each of these was seen. README.md or NOTES.md already gives all but the last.
- **An excluded brand counts if its name has a symbol in it.** With "Levi's" excluded, "Levi's®",
  "Levi's™" and "Levi´s" all count, with no warning. So does "Black & Decker" with "Black+Decker"
  excluded, and "IŞIK" with "Işık". The store gives a discount that it meant to withhold.
- **Two brands can be taken as one.** Excluding "A&B" excludes "AB", and "No. 1.5" excludes "No 15".
- **A small basket may get no advice.** With $2.00 in the basket, a $5.00 minimum, and products at $2.00
  and $5.00, the answer is "No small addition would make the code work", since $4.00 is more than the
  basket costs.
- **A top-up doesn't grow to finish a combination,** which is the open question in NOTES.md. A shopper
  who is $2.00 and two mugs short isn't offered two more of their $8.00 mug.
- **Huge combinations take longer than the "about a second" of `--max-steps`.** One of 200 separate
  places took 3 s, and one of 600 took 15 s. Both stopped early with no suggestion, and said so, though
  only three items, or one, were missing. With 100 places it took 0.6 s, and found them. A combination
  that takes all of 8,191 different lines took 49 s. No real promotion seems likely to be that large.

### What was tried, and was right
- 100,000 random stores of up to 11 products, through the built command, against a brute-force model
  written for this review. It compared the exit code, the kind of refusal, the saving and its shares,
  the suggestions and their order, and the top-up. 2,722 had a top-up.
- 3,000 stores of 100 to 20,000 products, with lifelike prices and promotions. With the default limits
  none panicked, stopped early or took 0.1 s. Of 400 with 10 units and 10 suggestions, 43 stopped
  early and said so, and the slowest took 6 s.
- 200,000 products with 2,000 excluded brands (2.6 s), a basket of 200,000 lines (1 s), and a tree
  100,000 levels deep.
- The largest prices and quantities, free products, an empty basket, a product on two lines, a basket
  beyond the stock, names that look alike or hold control characters, odd prices and dates, a file cut
  short, the two files swapped, and a full disk.
