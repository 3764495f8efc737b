# Notes

## Open questions
- Should a repeated "It asks for" line always be judged by how it's printed? Say that a place and the
  discount name brands that differ only in a control character, which is printed as U+FFFD. Today the
  discount's line is left out if too little is in stock, but shown if the store sells nothing that
  counts. Making the two agree would change one of those answers, so both are kept.

## Rules that must always hold
1. If I add a suggested set of items or the top-up to my basket, the code works, and I save exactly
   what I was told.
2. An excluded item never contributes a cent toward a minimum spend. Nor does an excluded brand,
   whatever its case, spacing or punctuation.
3. One unit never fills two places in a required combination.
4. If no basket could make the code work for me, I'm not told to buy anything.
5. If my basket meets every condition, the code isn't refused, whatever order its items are in.
6. I'm never told to buy something that's out of stock, or that the code doesn't need.
7. I'm told what my basket lacks only if what's in stock could make it up, and that too little is in
   stock only if it couldn't.
8. The lines' shares add up to the saving, to the cent, and no line gets more off than it costs.
9. An excluded item gets nothing off, and never makes the saving larger.
10. A top-up is only ever more of one product that's already in my basket.
11. An answer never mixes two loads of the store, so an excluded item never counts, however old my
    basket is.
12. When the command is given a store and a basket, its exit code is 0 only if the code works.
13. An invisible character never changes which promotion a code finds.

## Other rules
- A near miss is, by default, at most 3 more units, whose extra is no more than the basket costs. So
  an empty basket is only offered what's free, or what the discount would make free.
- Excluded items are part of that cost, since the shopper is spending it anyway.
- An excluded item fills no place, and doesn't spoil the code for the rest of the basket.
- One unit may count toward every minimum that it fits, and fill one place too.
- A code with no minimum and no combination still needs one item that isn't excluded, and has that
  paragraph even if it has a discount.
- Having something to discount is one more condition, after the combination. A free product doesn't
  help with it. It only gets a paragraph when it isn't met. Its "It asks for" line comes last, and is
  left out if an earlier line has the very same words.
- A free line that matches is marked "counts" in that paragraph, as it is under a minimum.
- A code whose percent rounds to nothing still works, and says "You save $0.00".
- A refusal only mentions savings in the rows of its suggestions and its top-up.
- A line that the discount is for shows its share even if that's "$0.00 off", as a free one's is.
- A code works on the day that it `starts` and the day that it `ends`. The basket gives the date.
- A code that hasn't started or has ended makes the shopper ineligible, as a first-order limit does.
- An ineligible shopper is told every reason, but the wording leaves out what the basket lacks, since
  that would invite a purchase. The library's assessment still has it.
- If nothing that the store sells counts toward some condition, the shopper is told just that, and
  not what the basket lacks. A free product doesn't help with a minimum.
- Otherwise, if the basket wouldn't qualify even with every remaining unit in stock added, the shopper
  is told that too little is in stock, and not what the basket lacks. The limits on suggestions play
  no part. There's a line for each minimum that couldn't be reached, and then for each place that
  would stay short with as much of the combination filled as can be. Earlier places are filled
  first.
- Spending is at the catalog's prices, which have two decimal places. The exact amount is enough.
- A character is invisible if Unicode calls it a control, a format character or ignorable by default,
  and not a space. So a tab or a line break inside a code counts, and so does a character that's shown
  as a box or as U+FFFD.
- Two listed codes that differ only in what codes ignore are listed twice. SKUs and category ids are
  exact.
- Two brands are the same if their names look the same, by the rule for products' names below, in
  `excludes` and in `of`. A name with only spaces, punctuation or invisible characters has to match
  in all but the spaces around it.
- "Levi´s" isn't the brand "Levi's". Names go by Unicode, where ´ and ` are symbols and ʼ is a letter.
- The Turkish "IŞIK" isn't the brand "Işık". Case follows Unicode's default rules, which pair I with i.
- A promotion that names an unknown category or SKU makes the whole store invalid. It may name a
  brand that the store doesn't sell.
- An empty list in `of` is refused, since it could mean everything or nothing. So is `null`, which is
  how some exporters write one.
- Sets are in order of lowest extra, then fewest units, then lowest price. The first is always
  suggested. The other suggestions are the sets with the fewest units, earliest first. They're all
  listed in that order, with or without a discount.
- A set never has a unit that the code doesn't need, even if the discount would make it free.
- A top-up is offered even if the search stopped early, so long as it found a suggestion.
- By rules 1 and 6, a product is passed over for the top-up if the units that cover my shortfalls
  aren't in stock, or would leave the combination short or nothing to discount. The best of the
  others is then the top-up.
- A top-up doesn't grow to finish a combination. If 1 more mug covers my shortfall but the combination
  needs 2 more, the mug is passed over.
- If another product's name looks the same, a product is shown with its SKU too. Names look the same
  if they differ only in case, spacing, punctuation, invisible characters or how they were typed.
  Letters of different scripts, such as a Latin and a Cyrillic a, count as different.
- If another category's name looks the same, a category is shown with those above it, as in
  "Women > Shoes". If five levels don't tell them apart, it's shown with its id too.
- Stock only limits what can be added, after the basket's own units are taken from it. All of the
  basket's own units count, even beyond the stock.
- If a unit fits several places and there aren't enough, the earlier place usually gets it. A
  suggestion may then be for that place, to free the unit for the one that's shown as short.
- A basket whose cents or units don't fit in a 64-bit integer is refused as bad input.
