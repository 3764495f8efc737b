# Notes

## Open questions
- **What is a near miss?** SPEC.md says "a few inexpensive additions" and gives no numbers. Here it
  means at most 3 more units, which together cost no more than the basket already does. So an empty
  basket is only offered free items. The caller can change both numbers.
- **May an excluded item fill a place in a combination?** SPEC.md only keeps it out of minimum
  spending. Here it counts toward nothing, but it doesn't spoil the code for the rest of the basket.
- **May one unit count toward several conditions?** Here it counts toward every minimum that it fits,
  and may fill one place in the combination as well.

## Rules that must always hold
1. If I add a suggested set of items to my basket, the code works.
2. An excluded item never contributes a cent toward a minimum spend.
3. One unit never fills two places in a required combination.
4. If no basket could make the code work for me, I'm not told to buy anything.
5. If my basket meets every condition, the code isn't refused, whatever order its items are in.
6. I'm never told to buy something that's out of stock, or that the code doesn't need.
