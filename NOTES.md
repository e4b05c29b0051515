# Notes

## Open questions
- **May a correction leave a balance negative, if it was negative already?** Here it may, as long as
  it doesn't lower it. If two receipts were both booked too small, neither correction alone may lift
  the books above zero, and the stricter reading would never propose either.
- **May an issue take the books below zero?** Here it may. After twelve boxes are booked as twelve
  screws, the screws are still on the shelf and still get issued.
- **Which gap is "the count gap"?** Both readings are required: the gap of the count that was asked
  about has to shrink, and so does the total gap of all the item's counts.
- **Does a count reset the books?** Here it doesn't. It's evidence, and only movements change stock.
- **How is stock valued?** First in, first out, in one currency. A receipt's price is the total on
  its invoice, so a correction changes how many pieces that money bought, and not the money.

## Rules that must always hold
1. No correction is proposed or approved unless it brings the books closer to the counts.
2. No correction makes a balance negative, or a negative one lower.
3. Every movement is converted by exactly the pack size that was in force on its date.
4. No entry is ever changed or lost. A corrected one stays beside its reversal and its replacement.
5. No entry is reversed twice, however many people approve it at once or retry.
6. Nobody below a supervisor approves a correction.
7. The effect on stock value that an approval reports is the effect that it had.
