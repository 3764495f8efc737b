# Notes

## Open questions
- Should a repeated "It asks for" line always be judged by how it's printed? Say that a place and the
  discount name brands that differ only in a control character, which is printed as U+FFFD. Today the
  discount's line is left out if too little is in stock, but shown if the store sells nothing that
  counts. Making the two agree would change one of those answers, so both are kept.

## Rules that must always hold
1. If I add a suggested set of items or the top-up to my basket, the code works, and I save exactly
   what I was told.
2. An excluded item never contributes a cent toward a minimum, fills no place, gets nothing off and
   never makes the saving larger. That goes for an excluded brand whatever its case, spacing or
   punctuation.
3. One unit never fills two places in a required combination.
4. If no basket could make the code work for me, I'm not told to buy anything.
5. If my basket meets every condition, the code isn't refused, whatever order its items are in.
6. I'm never told to buy something that's out of stock, or a unit that the code doesn't need, even if
   the discount would make it free.
7. I'm told what my basket lacks only if what's in stock could make it up, and that too little is in
   stock only if it couldn't.
8. The lines' shares add up to the saving, to the cent, and no line gets more off than it costs.
9. A top-up is only ever more of one product that's already in my basket.
10. An answer never mixes two loads of the store, however old my basket is.
11. When the command is given a store and a basket, its exit code is 0 only if the code works.
12. An invisible character never changes which promotion a code finds.

## Other rules
These are the ones that neither SPEC.md nor README.md gives.

### The basket
- An excluded item doesn't spoil the code for the rest of the basket. It's also part of the basket's
  cost when a near miss is judged, since the shopper is spending that anyway.
- Stock only limits what can be added, after the basket's own units are taken from it. All of the
  basket's own units count, even beyond the stock.
- If a unit fits several places and there aren't enough, the earlier place usually gets it. A
  suggestion may then be for that place, to free the unit for the one that's shown as short.
- A basket whose cents or units don't fit in a 64-bit integer is bad input. So is one with an unknown
  product, even if the code is unknown too.

### The text
- Conditions are explained in this order: the minimums, the places, and then having something to
  discount. That last one only gets a paragraph when it isn't met. A free line that matches is marked
  "counts" there and under a minimum, though it helps with neither.
- A code with no minimum and no combination has a paragraph for the one item that it needs, even if it
  has a discount.
- A saving of nothing is still shown. A code whose percent rounds to nothing works, and says "You save
  $0.00". A line that the discount is for shows its share even if that's "$0.00 off", as a free one's is.
- A refusal only mentions savings in the rows of its suggestions and its top-up.

### When no purchase would help
- The shopper is told the first of these that applies: that they're ineligible, that nothing the store
  sells counts toward some condition, or that too little is in stock. The text leaves out what the
  basket lacks, since that would invite a purchase, but the library's assessment still has it.
- Whether too little is in stock doesn't depend on the limits on suggestions. A place is named if it
  would stay short with as much of the combination filled as can be, and earlier places are filled first.
- Each condition that can't be met gets an "It asks for" line. The discount's is left out if an earlier
  line has the very same words. It's then left out of the library's `dead_ends` too, but not out of
  `shortages`.

### Suggestions and the top-up
- By default, an empty basket is only offered what's free, or what the discount would make free.
- A top-up is offered even if the search stopped early, so long as it found a suggestion.
- A top-up never grows past my shortfalls. A product is passed over if the units that cover them aren't
  in stock, or would leave the combination short or nothing to discount, and the best of the others is
  then the top-up. So if 1 more mug covers my shortfall but the combination needs 2, it's passed over.

### Names and the store's file
- The names of products and of categories look the same by README.md's rule for brands. Such a product
  is shown with its SKU too. Such a category is shown with those above it, as in "Women > Shoes", and
  with its id too if five levels don't tell them apart. In any name, letters of different scripts, such
  as a Latin and a Cyrillic a, count as different. A brand whose name has only spaces, punctuation or
  invisible characters has to match in all but the spaces around it.
- A character is invisible if Unicode calls it a control, a format character or ignorable by default,
  and not a space. So a tab or a line break inside a code counts, and so does a character that's shown
  as a box or as U+FFFD.
- Two listed codes that differ only in what codes ignore are listed twice, which makes the store
  invalid. SKUs and category ids are exact.
- A promotion that names an unknown category or SKU makes the whole store invalid. It may name a brand
  that the store doesn't sell.
- `null` is the same as leaving out `parent`, `brand`, `stock`, `starts`, `ends`, `discount`, or a
  discount's `percent`, `cap` or `amount`. For any other field, such as a whole `of`, it's refused.
