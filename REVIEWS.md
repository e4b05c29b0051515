# Reviews

## 2027-01-08, at 6592bd8 (after cancellations)
**No bug found.**

### What was tried
- 400 random histories of 90 steps, mixing every kind of write on a few dates, against a model
  written for this review. Refusals, gaps, stock, values, the proposals' figures and paged lists all
  agreed. It checked that scores are in order, but not how they're worked out.
- Ten supervisors on three items through two copies, one of which was killed 13 times, with retries
  under idempotency keys. Each write that was answered was there once, and no other was.
- Strangers, clerks, repeated and reused keys, a misspelled `preview`, odd money and text, dates from
  year 1 to 9999, and bad cursors.
- Items of 100,000 movements, also with 10,000 counts, with stale statistics in Postgres, and after
  eight resizes of 5,000 entries. A cancellation took under 1 s and a resize under 7 s. Twenty
  cancellations at once on such an item all succeeded, the last after 15 s.

### For the owner to decide
NOTES.md or README.md names most of these. Each was tried, and could hurt a user. The worst is first.
A box is 100 unless it says otherwise.

1. **Mending a price on a count's own date leaves a false gap.** Receive 10 boxes for 500.00 on
   03-31, and count 1,000 that day. Cancel the receipt, and book it anew for 50.00. It now comes after
   the count, which has a gap of 1,000 and no proposal. Writing that off is accepted, and gives a
   stock of 2,000 with 1,000 on the shelf. Voiding the count and entering it again mends it, but
   nothing says so. Should an entry that's booked anew be able to take the cancelled one's place?
2. **An undo or a void with `"preview": true` is carried out.** Both ignore their body. The undo
   answers 200, as a preview does, and a void count can't be restored. Only the undo is in NOTES.md.
   Should they refuse a body, as other routes refuse an unknown field?
3. **A write-off doesn't warn of a duplicate or a wrong pack size.** In the ticket's case 1, writing
   off the -1,000 needs no `anyway`. It leaves 2,000 pieces worth 160.00, where cancelling gives
   130.00, and the duplicate then gets `books_closed` until the write-off is undone. It's the same
   with a box that was entered as 10. Should `explained` look at cancellations and resizes too?
4. **A wrong size with over 5,000 entries may not be mendable in parts.** With a box entered as 10,
   book 3,000 receipts of a box on 01-05 and 2,900 issues of one on 02-01, and count 10,000. Resizing
   to 100 would close the gap, but from 01-01 it gets `too_many_entries`, and from 02-01
   `contradicts_counts`.
5. **A later loss hides a true mistake.** Receive 20 boxes, then 2 pieces that were boxes. Count
   2,200, and on two later dates 2,000. The first count has no proposal, and a write-off's preview
   accepts its 198 without `anyway`, though a correction would close it exactly.
6. **Writing off a count that's dated tomorrow stops today's bookings** for that item, with
   `books_closed`, until it's undone.
7. **An entry with a negative price, written by another program, can't be cancelled.** That and the
   item's stock both get 500. The service itself never saves one.

Harmless: a write-off's preview accepts a reason with a NUL, and saving it then gets 400.
