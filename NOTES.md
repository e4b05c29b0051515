# Notes

## Open questions
None.

## Rules that must always hold
A *remedy* is a correction, a resize, a cancellation, a write-off or the undo of a write-off.

1. No correction is proposed or approved unless it brings the books closer to the counts, and no
   resize takes them further away.
2. No correction or resize makes a balance negative, or a negative one lower.
3. Every entry that stands has exactly the pack size that's in force on its date. A reversed entry
   and its reversal keep the size that they were booked with.
4. No entry, count or record of a remedy is ever changed or lost, except that a supervisor can make
   a count void or undo a write-off, once. A reversed entry stays beside its reversal and any
   replacement.
5. No entry is reversed twice, however many people ask at once or retry.
6. A remedy is saved whole, with its entries and its record, or not at all. They're in the name of
   whoever asked for it, who is never below a supervisor.
7. The effect that a remedy reports is the effect that it had.
8. A correction changes only an entry's unit, and a resize only its size. The reversal and the
   replacement keep all the rest, such as the money and the reference.
9. While a write-off stands, its count agrees with the books and isn't void, and no entry before
   that count is added or reversed, whatever is done at the same moment.
10. Without `anyway`, no gap is written off that one wrong unit or one duplicate in the open books
    explains exactly.
11. Once an entry is cancelled, the stock, its value, the gaps and the proposals are as if it had
    never been booked, and as if any entry that takes its place had been booked at first. It's never
    restored.
12. An account has at most one token. Once that has been replaced, nothing more is saved with it.
13. A request with a field or a query name that its route doesn't take saves nothing.

## Other rules that a user would notice
### Movements and counts
- A count is evidence, and doesn't reset the books.
- An issue may take the books below zero. After twelve boxes are booked as twelve screws, the screws
  are still on the shelf and still get issued.
- A movement or a count may be entered late, but not dated after tomorrow in UTC.
- A movement that has several faults is refused for the first of these: its date, its price, its
  unit or number of pieces, `not_replaceable`, `over_quota` and `books_closed`.
- A void count stays listed, is ignored everywhere else, and can't be restored. Voiding it again
  succeeds, and keeps the name of whoever did so first.
- A pack size lasts until that unit's next one. Adding or removing one is refused if it would change
  the size in force for any entry, reversed or not.

### The value of the stock
- There is one currency. A receipt's price is the total on its invoice, so a correction changes how
  many pieces that money bought. Stock of zero or less is worth nothing.
- The receipts' rounded shares are added, and the total is never rounded. Receive 2 pieces for 1.01,
  then 1 for 1.01, and issue 1: the stock is worth 0.50 + 1.01 = 1.51, and not 1.52.

### Proposals and corrections
- Of two proposals with the same score, the later movement comes first.
- A receipt that cost nothing is no evidence about prices, and isn't one of the ten on each side.
- A median of an even number of values is the geometric mean of the middle two: 6, for 4 and 9.
- A later loss can hide a true mistake until that loss is written off, since correcting the mistake
  wouldn't shrink the total gap.
- An approval is judged on the books as they are at that moment, so its effect on value can differ
  from an older proposal's. It needn't be one of the ten best.

### Reversals, resizes and cancellations
- A reversal and a replacement have the original's date and place, so they change past gaps too.
- A replacement can be corrected, resized or cancelled in its turn, but a reversal or a reversed
  entry can't. Cancelling a replacement doesn't bring its original back.
- A resize that replaces a size keeps that size's id. Its record stays if the size is later removed.
- A movement that's booked in another's place may differ from it in all but the date, even in kind.
  Its own reversal and replacement don't show `in_place_of`.

### Write-offs
- A write-off's entry has the gap's size as its `quantity`, a surplus's `value` as its `total_paid`,
  and its count's id as its `place`.
- `explained` also reads an entry in a unit that would make it over a billion pieces. Of two units
  with the same size, it names just one.
- A duplicate's twin may be in closed books, or come after the count.
- A record's `anyway` is what was sent, even if nothing explained the gap.
- Writing off a count that's dated tomorrow closes today's books too.
- A count in closed books that disagrees adds to the total gap until it's made void, or the books
  are reopened.

### Limits
- Quantities are whole numbers, and money has two places. A movement is at most a billion pieces and
  a billion in money, and a count a trillion pieces.
- A gap of over a billion can't be written off, even in parts.
- An item may have 10,000 counts that aren't void. Its 100,000 movements are for its whole life, and
  leave out reversals, replacements and write-offs, which have no quota.
- A unit's name has 1 to 40 lower-case letters, digits or hyphens.
- The reason for a write-off or a cancellation has 1 to 200 characters and no NUL, even in a
  preview. It's kept in the record, and not in the entry.

### Requests and accounts
- A preview doesn't use up its idempotency key. It has no id, approver, time or `reversal_id`.
- A query name that the route doesn't take gets its 400 after a stranger's 401, and after the 403
  for a role that's too low. A read's body is ignored.
- An item's other writes wait for a remedy or a preview, which takes a few seconds on the largest
  item.
- One account's writes take turns, unless they use ADMIN_TOKEN. Replacing its token waits for the
  one that's under way. A read that had already begun may still be answered.
- An account's role can't be changed. To lock someone out, an admin replaces their token.
- There is one store, and everyone who's signed in can read all of it.
- No other program is expected to write to the database. One could save an entry that the service
  can't load, such as a negative price. That item's stock, proposals and remedies then fail for good.
