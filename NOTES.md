# Notes

## Open questions
None.

## Rules that must always hold
1. No correction is proposed or approved unless it brings the books closer to the counts.
2. No correction makes a balance negative, or a negative one lower.
3. Every entry that stands has exactly the pack size that's in force on its date. A reversed entry
   and its reversal keep the size that they were booked with.
4. No entry is ever changed or lost. A corrected or resized one stays beside its reversal and its
   replacement, and a cancelled one or an undone write-off beside its reversal.
5. No entry is reversed twice, however many people approve it at once or retry.
6. Nobody below a supervisor approves a correction or a resize, makes or undoes a write-off, or
   cancels an entry.
7. The effect that an approval, a resize, a write-off, an undo or a cancellation reports is the
   effect that it had.
8. A correction changes only the unit. Its reversal and its replacement keep the entry's money and
   reference, and are booked in the approver's name, with a record of the approval.
9. No count is ever changed or lost. It can only be made void, by a supervisor.
10. An account has at most one token. Once that has been replaced, nothing more is saved with it.
11. A resize is saved whole or not at all, and its record is never changed or lost. Its entries keep
    all but the size, and are booked in the supervisor's name.
12. No resize takes the books further from the counts, or makes a balance negative or a negative one
    lower.
13. While a write-off stands, its count agrees with the books and isn't void, and no entry before
    that count is added or reversed, whatever is done at the same moment.
14. A write-off or an undo is saved whole or not at all, in a supervisor's name. Its record is never
    lost, and changes only by being undone, once.
15. Once an entry is cancelled, the stock, its value, the gaps and the proposals are as if it had
    never been booked. It's never restored.
16. A cancellation is saved whole or not at all, in a supervisor's name. Its record is never changed
    or lost.
17. A request with a field or a query name that its route doesn't take saves nothing.
18. Cancelling an entry and booking another in its place gives the stock, value, gaps and proposals
    that booking the right one at first would have given.
19. Without `anyway`, no gap is written off that one wrong unit or one duplicate in the open books
    explains exactly.

## Other rules that a user would notice
- A count is evidence, and doesn't reset the books. Only movements and write-offs change stock.
- An issue may take the books below zero. After twelve boxes are booked as twelve screws, the screws
  are still on the shelf and still get issued.
- A correction may leave a balance negative that was negative already, as long as it doesn't lower
  it.
- A correction has to shrink both the gap of the count that was asked about and the total gap of all
  the item's counts. So a later loss can hide a true mistake, until that loss is booked.
- Movements and counts are ordered by date, and within a date by when they were entered, unless a
  movement has `in_place_of`. Either may be entered late, but not dated after tomorrow in UTC.
- A reversal and a replacement have the original's date and place, so they change past gaps too.
- A replacement can be corrected, resized or cancelled in its turn. A reversal, a write-off, or an
  entry that's been reversed, can't. Cancelling a replacement doesn't bring its original back.
- Only a movement's unit can be corrected. A duplicate is cancelled, and an entry with a wrong
  quantity or price is cancelled and booked anew.
- A movement that's booked in another's place may differ from it in all but the date, even in kind.
  Its own reversal and replacement don't show `in_place_of`. `not_replaceable` comes after a refusal
  of the unit, and before `over_quota`.
- A cancellation's reason is in its record alone. Its preview has no `reversal_id`.
- A write-off's or a cancellation's reason can't have a NUL, even in a preview.
- An approval is judged on the books as they are at that moment, so its effect on value can differ
  from an older proposal's. It needn't be one of the ten best.
- Of two proposals with the same score, the later movement comes first.
- A receipt that cost nothing is no evidence about prices, and isn't one of the ten on each side.
- A median of an even number of values is the geometric mean of the middle two: 6, for 4 and 9.
- A void count stays listed, is ignored everywhere else, and can't be restored. Voiding it again
  succeeds, and keeps the name of whoever did so first.
- A pack size lasts until that unit's next one. Adding or removing one is refused if it would change
  the size in force for any entry, reversed or not.
- Proposals never suggest a resize or a cancellation.
- A period with over 5,000 entries has to be resized in parts, from the latest date back. Each part
  is judged alone, and takes one of the item's 50 sizes. One date's entries can't be split.
- A resize that replaces a size keeps that size's id. Its record stays if the size is later removed.
- A write-off's entry has the gap's size as its `quantity`, a surplus's `value` as its `total_paid`,
  and its count's id as its `place`. The reason is in its record alone.
- `explained` also reads an entry in a unit that would make it over a billion pieces. Of two units
  with the same size, it names just one.
- A duplicate's twin may be in closed books, or come after the count.
- A record's `anyway` is what was sent, even if nothing explained the gap.
- A movement that would be refused for another reason gets that refusal, and not `books_closed`.
- Writing off a count that's dated tomorrow closes today's books too.
- A count in closed books that disagrees adds to the total gap until it's made void, or the books
  are reopened.
- A gap of over a billion can't be written off, even in parts. Write-offs and undos have no quota.
- An item's other writes wait for a resize, a write-off, an undo, a cancellation or a preview, which
  takes a few seconds on the largest item.
- A preview doesn't use up its idempotency key.
- A query name that the route doesn't take gets its 400 after a stranger's 401, but before the 403
  for a role that's too low. A read's body is ignored.
- A unit's name has 1 to 40 lower-case letters, digits or hyphens.
- Stock is valued first in, first out, in one currency. A receipt's price is the total on its
  invoice, so a correction changes how many pieces that money bought, and not the money.
- Quantities are whole numbers, and money has two places. Stock of zero or less is worth nothing.
- What's left of a receipt is worth its share of that receipt's price, rounded half to even to a
  cent. The shares are then added, and the total is never rounded. Receive 2 pieces for 1.01, then 1
  for 1.01, and issue 1: the stock is worth 0.50 + 1.01 = 1.51, and not 1.52.
- A movement is at most a billion pieces and a billion in money, and a count a trillion pieces. An
  item may have 100,000 movements apart from reversals, replacements and write-offs, 10,000 counts
  that aren't void, and 50 pack sizes. The 100,000 are for its whole life, and nothing frees them,
  not even a cancellation.
- An account's role can't be changed. To lock someone out, an admin replaces their token.
- One account's writes take turns, unless they use ADMIN_TOKEN. Replacing its token waits for the
  one that's under way. A read that had already begun may still be answered.
- There is one store, and everyone who's signed in can read all of it.
- No other program is expected to write to the database. One could save a correction or a resize
  that overdraws, any record that misstates its effect, or an entry that the service can't load,
  such as a negative price, after which that item's stock, proposals, resizes, write-offs and
  cancellations fail for good.
