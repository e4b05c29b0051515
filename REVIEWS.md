# Reviews

## 2027-01-08, at 6592bd8 (after cancellations)
**No bug found.**

### What was tried
- 400 random histories of 90 steps, mixing every kind of write on a few dates, against a model
  written for this review. Refusals, gaps, stock, values, the proposals' figures and paged lists all
  agreed. It checked that scores are in order, but not how they're worked out.
- Ten supervisors on three items through two copies, one of which was killed 13 times, with retries
  under idempotency keys. Each write that was answered was there once, and no other was.
- Strangers, clerks, repeated and reused keys, a misspelled `preview`, odd money and text, dates from
  year 1 to 9999, and bad cursors.
- Items of 100,000 movements, also with 10,000 counts, with stale statistics in Postgres, and after
  eight resizes of 5,000 entries. A cancellation took under 1 s and a resize under 7 s. Twenty
  cancellations at once on such an item all succeeded, the last after 15 s.

### For the owner to decide
NOTES.md or README.md names most of these. Each was tried, and could hurt a user. The worst is first.
A box is 100 unless it says otherwise.

1. **Mending a price on a count's own date leaves a false gap.** Receive 10 boxes for 500.00 on
   03-31, and count 1,000 that day. Cancel the receipt, and book it anew for 50.00. It now comes after
   the count, which has a gap of 1,000 and no proposal. Writing that off is accepted, and gives a
   stock of 2,000 with 1,000 on the shelf. Voiding the count and entering it again mends it, but
   nothing says so. Should an entry that's booked anew be able to take the cancelled one's place?
2. **An undo or a void with `"preview": true` is carried out.** Both ignore their body. The undo
   answers 200, as a preview does, and a void count can't be restored. Only the undo is in NOTES.md.
   Should they refuse a body, as other routes refuse an unknown field?
3. **A write-off doesn't warn of a duplicate or a wrong pack size.** In the ticket's case 1, writing
   off the -1,000 needs no `anyway`. It leaves 2,000 pieces worth 160.00, where cancelling gives
   130.00, and the duplicate then gets `books_closed` until the write-off is undone. It's the same
   with a box that was entered as 10. Should `explained` look at cancellations and resizes too?
4. **A wrong size with over 5,000 entries may not be mendable in parts.** With a box entered as 10,
   book 3,000 receipts of a box on 01-05 and 2,900 issues of one on 02-01, and count 10,000. Resizing
   to 100 would close the gap, but from 01-01 it gets `too_many_entries`, and from 02-01
   `contradicts_counts`.
5. **A later loss hides a true mistake.** Receive 20 boxes, then 2 pieces that were boxes. Count
   2,200, and on two later dates 2,000. The first count has no proposal, and a write-off's preview
   accepts its 198 without `anyway`, though a correction would close it exactly.
6. **Writing off a count that's dated tomorrow stops today's bookings** for that item, with
   `books_closed`, until it's undone.
7. **An entry with a negative price, written by another program, can't be cancelled.** That and the
   item's stock both get 500. The service itself never saves one.

Harmless: a write-off's preview accepts a reason with a NUL, and saving it then gets 400.

## 2027-01-08, at 164f09d (a second look, where the first didn't)
**No bug found.**

### What was tried
- Scores: 14,132 proposals from 1,000 random items, against a model written for this review. Each
  part of the score, what's usual, the ten best and their order all agreed. Where one mistake was
  planted and the counts were exact, it came first in 451 of 474 items, and never below fifth.
- A store of 20,000 items and a million movements, whose discrepancies took under 0.5 s. An item of
  99,000 movements among those, once Postgres had planned for small ones, and an item with 3,000
  write-offs. The slowest call was a resize of 5,000 entries, at 3.6 s.
- Up to 30 callers at once on the largest item. All were answered, the last search after 16 s, and
  another item's bookings waited at most 3.5 s.
- One database taken through three older builds to this one, and then dumped and restored. The books
  were the same at each step, and the restored database still refused changes to them.
- 1,600 database connections cut during 2,250 bookings and cancellations, with keyed retries. Each
  was saved once.
- Eight supervisors closing one gap by different corrections, with Postgres set to another isolation
  level, date style and time zone: just one got through. Two admins replacing each other's tokens at
  once: just one did. Also odd item codes, query strings and methods, and the largest prices and packs.

### For the owner to decide
These are besides the seven above. Each was tried, and the worst is first. A box is 100.

1. **`?preview=true` in the address is ignored, and the write is carried out.** A cancellation, a
   resize, a write-off and a correction each answer 201, and a cancellation can't be taken back.
   README.md puts `preview` in the body, where a misspelling gets 400. Should an unknown name in the
   query string get 400 too? `/items/1/stock?date=2026-01-01` likewise gives today's stock.
2. **One clerk's two mistakes can block each other.** Receive 12 pieces for 60.00 and issue 10 pieces,
   both of which were boxes, and count 200. The gap of 198 has no proposal, and both true corrections
   get `gap_not_shrunk`. Writing it off at the true price, 9.90, needs no `anyway`, and leaves stock
   worth 19.90 where it should be 10.00. SPEC.md asks only for single corrections, but should the
   service warn of a pair? If the issue was 12 and the last count is 0, the item isn't among the
   discrepancies at all, even though a count between the two is 1,188 out.
3. **The order in which a day was typed can hide a mistake.** Receive a box on 01-05. For 02-01, enter
   an issue of 2 pieces that were boxes, and then a receipt of 10 boxes. Count 900 on 03-31. There's
   no proposal, and the true correction gets `negative_balance`, though no day would end below zero. A
   write-off's preview accepts the -198 without `anyway`. Should only a day's last balance matter?
4. **Approving the wrong proposal has no undo.** Receive 12 pieces for 60.00 and 12 for 0.60, count
   1,212, and correct the second to boxes. Correcting it back, or correcting the first, gets
   `gap_not_shrunk`. It's mended by cancelling the replacement, booking it anew and then correcting
   the first, but README.md doesn't say so.
5. **`GET /items?code=` with an empty code lists every item.** A client that looks up a blank code
   and takes the first result gets the wrong item. Codes are also taken as typed, so `M6`, `m6` and
   `M6` with a space after it are three items.
6. **An older build still starts on today's database.** One from before write-offs then lists a
   written-off count among the discrepancies, and answers 500 for that item's stock and movements.
   Should it be stopped from starting?
