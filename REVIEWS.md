# Reviews

## 2027-01-07, of a469c36
One bug, which only a caller of the library can meet. None was found in the command.

### Bug: after the store is reloaded, an excluded item in an existing basket counts
1. Load example/store.json with `Store.from_json`, and make a basket of 2 x `card` with `Basket.of`.
2. Load the store again, with `{"id": "tea", "name": "Tea"}` added at the end of `categories`. No
   product, price or promotion changes.
3. Call `coupon.explain` with that basket, the new store's `WELCOME` and catalog, and a shopper with
   no previous orders, on 2027-01-07.

**The right answer** is a refusal, with the cards marked as excluded and $0.00 counted. Both stores
exclude gift cards from `WELCOME`, and either gives that answer for a basket made from it. SPEC.md
says that excluded items never contribute a cent. A basket may outlive its catalog: NOTES.md has a
rule for a product that has left it, and src/coupon.tests passes `explain` a newer catalog.

**The program** accepted the code, with no warning:

    WELCOME works with this basket.

    Met: spend $45.00 on anything. $50.00 counts.
      2 x Gift Card  $50.00  counts

It goes wrong the other way too. By the same steps, 3 x `house` with `BEANS20` should save $7.20, as it
does in either store. It was refused, with "3 x House Blend  $36.00  doesn't match", and the top-up
offered was 3 more House Blends. Adding a category below `coffee` instead of `tea` gave the same
refusal. Reloading an unchanged store gave the right answers.

### For the owner to decide
Each of these was seen. README.md or NOTES.md already gives all but the last.
- **An excluded brand counts if its name has a symbol in it.** With "Levi's" excluded, "Levi's®",
  "Levi's™" and "Levi´s" all count, with no warning. So does "Black & Decker" with "Black+Decker"
  excluded, and "IŞIK" with "Işık". The store gives a discount that it meant to withhold.
- **Two brands can be taken as one.** Excluding "A&B" excludes "AB", and "No. 1.5" excludes "No 15".
- **A small basket may get no advice.** With $2.00 in the basket, a $5.00 minimum, and products at $2.00
  and $5.00, the answer is "No small addition would make the code work", since $4.00 is more than the
  basket costs.
- **A top-up doesn't grow to finish a combination,** which is the open question in NOTES.md. A shopper
  who is $2.00 and two mugs short isn't offered two more of their $8.00 mug.
- **Huge combinations take longer than the "about a second" of `--max-steps`.** One of 200 separate
  places took 3 s, and one of 600 took 15 s. Both stopped early with no suggestion, and said so, though
  only three items, or one, were missing. With 100 places it took 0.6 s, and found them. A combination
  that takes all of 8,191 different lines took 49 s. No real promotion seems likely to be that large.

### What was tried, and was right
- 100,000 random stores of up to 11 products, through the built command, against a brute-force model
  written for this review. It compared the exit code, the kind of refusal, the saving and its shares,
  the suggestions and their order, and the top-up. 2,722 had a top-up.
- 3,000 stores of 100 to 20,000 products, with lifelike prices and promotions. With the default limits
  none panicked, stopped early or took 0.1 s. Of 400 with 10 units and 10 suggestions, 43 stopped
  early and said so, and the slowest took 6 s.
- 200,000 products with 2,000 excluded brands (2.6 s), a basket of 200,000 lines (1 s), and a tree
  100,000 levels deep.
- The largest prices and quantities, free products, an empty basket, a product on two lines, a basket
  beyond the stock, names that look alike or hold control characters, odd prices and dates, a file cut
  short, the two files swapped, and a full disk.
