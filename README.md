# Booked in the Wrong Unit

One clerk types twelve boxes as twelve screws, and a store's figures stay wrong for months. This
HTTP service keeps receipts, issues, counts and pack sizes in Postgres. When a count disagrees with
the books, it reads each earlier movement in its other possible units, and ranks the single
corrections that would explain the counts. A supervisor approves one, and sees what it does to the
value of the stock.

A *gap* is the pieces counted, less those on the books at the time. Which remedy fits depends on
what went wrong:
- If one entry is in the wrong unit, approve a **correction**. It's the only remedy that's proposed.
- If a pack size was wrong, a **resize** mends all of its entries at once.
- If an entry should never have been booked, as with a duplicate, make a **cancellation**. If its
  price or quantity is wrong, or its correction is refused, cancel it and then **book it anew**.
- If stock really was lost or found, a **write-off** books the gap and closes the books behind it.

## Running it
Build it with `stet build`. It needs an empty database on Postgres 14 or later, in `DATABASE_URL`.
`HOST` and `PORT` default to 127.0.0.1 and 8080.

    export ADMIN_TOKEN=$(openssl rand -hex 16)
    tmp/main &

Once it prints `ready`, make the mistake, find it and correct it:

```sh
api() { curl -s "127.0.0.1:8080$1" -H "Authorization: Bearer $ADMIN_TOKEN" ${2:+--json} ${2:+"$2"}; echo; }

api /items '{"code":"M6","name":"M6 screw"}'
api /items/1/pack-sizes '{"unit":"box","pieces":100,"valid_from":"2026-01-01"}'
api /items/1/movements '{"kind":"receipt","date":"2026-01-05","quantity":10,"unit":"box","total_paid":50}'
api /items/1/movements '{"kind":"receipt","date":"2026-02-20","quantity":12,"unit":"piece","total_paid":60}'
api /items/1/movements '{"kind":"issue","date":"2026-03-03","quantity":1010,"unit":"piece"}'
api /items/1/counts '{"date":"2026-06-30","pieces":1190}'

api /counts/4/proposals
api /counts/4/corrections '{"movement_id":2,"unit":"box","pieces":1200}'
api /items/1/movements
```

The count has a gap of 1,188. The one proposal reads movement 2 as boxes, which closes the gap and
takes the stock's value from 10.00 to 59.50. The last call shows that entry beside its reversal and
its replacement.

## Routes
Every call but `GET /healthz` needs a bearer token. A supervisor can do all that a clerk can, and an
admin all that a supervisor can. `ADMIN_TOKEN` signs in the first admin, who can have no other token.

| Route | Who | Body, or what it returns |
|-|-|-|
| `POST /accounts` | admin | `name`, `role` (`clerk`, `supervisor` or `admin`) |
| `GET /accounts` | admin | Each account's `id`, `name` and `role` |
| `POST /accounts/:id/token` | admin | A new token, which ends the account's last one |
| `POST /items` | supervisor | `code`, `name` |
| `GET /items` | clerk | The items, or with `?code=` just one |
| `POST /items/:id/pack-sizes` | supervisor | `unit`, `pieces`, `valid_from` |
| `DELETE /items/:id/pack-sizes/:id` | supervisor | |
| `POST /items/:id/resizes` | supervisor | `unit`, `pieces`, `valid_from`, and optionally `preview` |
| `POST /items/:id/movements` | clerk | `kind` (`receipt` or `issue`), `date`, `quantity`, `unit` (`piece` or a pack), a receipt's `total_paid`, and optionally a `reference` and `in_place_of` |
| `POST /items/:id/cancellations` | supervisor | `movement_id`, `reason`, and optionally `preview` |
| `POST /items/:id/counts` | clerk | `date`, `pieces` |
| `POST /counts/:id/void` | supervisor | Sets a miscount aside |
| `GET /items/:id/stock` | clerk | The pieces on the books, and their value |
| `GET /discrepancies` | clerk | Each item's latest count, if it disagrees |
| `GET /counts/:id/proposals` | clerk | The ten best corrections, each with the books `before` and `after` |
| `POST /counts/:id/corrections` | supervisor | A proposal's `movement_id`, `unit` and `pieces` |
| `POST /counts/:id/write-offs` | supervisor | `gap`, `reason`, a surplus's `value`, and optionally `anyway` and `preview` |
| `POST /write-offs/:id/undo` | supervisor | Reverses it, and reopens the books |
| `GET /write-offs` | clerk | The whole store's write-offs, undone ones included |
| `GET /items/:id/pack-sizes`, `movements`, `counts`, `corrections`, `resizes`, `write-offs` or `cancellations` | clerk | That history |

A history or any other list comes 100 at a time, or fewer with `?limit=`: pass its `next` as
`?after=`. Send an `Idempotency-Key` header to retry a write safely. A refusal has an `error`, and
usually a `code`, such as `gap_not_shrunk`, `contradicts_counts` or `negative_balance`.

A field or a query name that a route doesn't take gets 400, everywhere but `/healthz`. A write with
no fields takes no body or `{}`. So `preview` goes in the body, and only where it's listed above.

## Mending a pack size
A resize gives a unit another size from `valid_from` until its next size, and replaces a size from
that very date. Every entry that stands in that unit and period gets a reversal and a replacement. It
needs no count. The reply has `pieces_before`, how many entries were `rebooked`, the books `before`
and `after`, and the `value_change`. With `"preview": true` it answers 200 and saves nothing.

It's refused with 409 and the first of these that applies:

| `code` | Why |
|-|-|
| `no_pack_size` | The unit had no size on that date |
| `size_unchanged` | It already had that size |
| `over_quota` | The item would have over 50 sizes |
| `too_many_entries` | It would rebook over 5,000 |
| `too_many_pieces` | An entry would be over a billion pieces |
| `books_closed` | It would rebook an entry that a write-off has closed |
| `contradicts_counts` | The total gap of the item's counts would grow |
| `negative_balance` | It would make a balance negative, or a negative one lower |

## Writing off a gap
A write-off books one entry of kind `write_off` for the count's whole gap, just before that count,
which then agrees. A shortfall is valued like an issue, and a surplus like a receipt that cost its
`value`. It may widen later gaps and take later balances below zero. The reply is a record with the
books `before` and `after`, and the `value_change`. A preview works as for a resize.

It's refused with 409 and the first of these that applies:

| `code` | Why |
|-|-|
| `count_is_void` | The count is void |
| `books_closed` | This count or a later one has a write-off that stands |
| `gap_changed` | The count's gap isn't `gap` |
| `explained` | One mistake in the open books would close the gap exactly. `"anyway": true` overrides this |

A gap is `explained` in two ways, and the `error` gives the entry's id with the unit or the word
"duplicate". If several entries fit, it names the last in the books.
- Reading one open entry in another unit would close it, even where that correction would be refused.
- Cancelling one open entry would close it, and another that stands has the same kind, date, quantity,
  unit and `total_paid`. References are ignored, and write-offs' entries never count.

**This warning misses a wrong pack size, or two mistakes together.**

While it stands, the entries before its count are closed. A movement with an earlier date or place,
correcting, resizing or cancelling a closed entry, and voiding that count get `books_closed`. Closed
entries aren't proposed, but are still evidence of what's usual. A write-off's own entry is never
evidence, and can't be corrected or cancelled.

An undo books a reversal, whatever that does to gaps and balances, and reopens the books back to the
previous write-off that stands. The record gains `undone_by`, `undone_at` and `undo_value_change`.
It's refused with `already_undone`, or with `books_closed` if a later count's write-off stands.

## Cancelling an entry
A cancellation books a reversal of a receipt or an issue, with no replacement. The stock, its value,
the gaps and the proposals are then as if that entry had never been booked. It needs no count, and
may widen a gap or take a balance below zero. The reply is a record with the `reversal_id`, the books
`before` and `after`, and the `value_change`. A preview works as for a resize.

It's refused with 409 and the first of these that applies:

| `code` | Why |
|-|-|
| `not_cancellable` | It's a reversal, has been reversed, is a write-off's entry, or isn't an entry of this item |
| `books_closed` | A write-off has closed that entry |

A cancelled entry stays listed beside its reversal, and can't be restored, only booked anew. It still
counts towards the item's 100,000 movements, and stops a pack size being added or removed under it.

## Booking an entry anew
A new movement comes last on its date, after that day's counts and other entries. With `in_place_of`,
the id of a cancelled entry of that item and date, it takes that entry's place among them instead. It
is listed after that entry's reversal, and shows the field. Otherwise it's an ordinary movement, which
a clerk can book and which counts towards the 100,000.

Each cancelled entry can be named once. A second use, or any other id, gets 409 `not_replaceable`. A
place in closed books gets `books_closed`.

That mends a wrong price or quantity. It also mends **a true mistake whose correction is refused,**
as with `contradicts_counts` or `negative_balance`. Going on from the example at the top, suppose
that the first receipt really cost 55.00:

```sh
api /items/1/cancellations '{"movement_id":1,"reason":"The invoice says 55.00"}'
api /items/1/movements '{"kind":"receipt","date":"2026-01-05","quantity":10,"unit":"box","total_paid":55,"in_place_of":1}'
```

To mend **a correction that was wrongly approved,** cancel its replacement, whose id is the
correction's `replacement_id`. Then book the entry as it first was, with that id as `in_place_of`. Had
the example's correction been wrong:

```sh
api /items/1/cancellations '{"movement_id":6,"reason":"These were pieces after all"}'
api /items/1/movements '{"kind":"receipt","date":"2026-02-20","quantity":12,"unit":"piece","total_paid":60,"in_place_of":6}'
```

If a write-off has closed the entry, undo that first.

## The score
A proposal's `score` is at most 100, and `score_from` has its parts:

| Part | Points | For |
|-|-|-|
| `gap` | 0 to 30 | The share of this count's gap that it closes |
| `all_counts` | 0 to 30 | The share of all the item's gaps together that it closes |
| `price` | -25 to 25 | Moving a receipt's price per piece toward the usual one, or away from it |
| `quantity` | -15 to 15 | The same for the number of pieces |

"Usual" is the median of the ten movements of that kind before it and the ten after.

## Known limits
- Two mistakes can block each other's correction. If a receipt and an issue were both boxes typed as
  pieces, correcting either alone may widen the gap. Cancel one and book it anew, and then correct
  the other.
- A wrong size with over 5,000 entries has to be resized in parts, from the latest date back, and may
  not be mendable that way. Each part is judged alone and takes one of the item's 50 sizes, and one
  date's entries can't be split.
- Codes are taken as typed, so `M7`, `m7` and `M7` with a space after it are three items. An empty
  `?code=` lists every item.
- An older build starts on a newer database, and may answer wrongly.

## What's proved, and what isn't
**Proved of the rules, for any books that they're given:**
- A conversion multiplies the quantity by the unit's latest size that had begun on the date. It's
  refused only if there's no such size, or the result is over a billion pieces.
- Stock is valued to the cent, first in, first out, with each receipt's share rounded half to even.
  It's never worth less than zero or more than was paid. While nothing has been issued, it's worth
  just what was paid.
- A correction is accepted exactly when the entry isn't closed, its quantity converts to the new unit,
  the count's gap and the total gap both shrink, and no balance turns negative or, if it's negative,
  falls. So it never blames a movement that came after the count, or is made for a count that agrees.
- A count has at most ten proposals, and each is checked against that rule on every call. Its
  `value_change` is the value after less the value before. That any are found is only tested.
- A resize is accepted exactly when none of its eight refusals applies. It picks just the movements
  in that unit and period. If every movement had the size in force before, every one still does.
- A write-off is accepted exactly when its gap is the count's, neither that count nor a later one is
  written off, and either it has `anyway` or no one wrong unit or duplicate in the open books explains
  the gap. The count then agrees, and the stock changes by the gap.
- The mistake that's found for a gap does explain it, and no later entry does. That the `error` names
  that mistake is only tested.
- A write-off that stands can be undone exactly when no later one stands. The change in value that's
  worked out for that is the true one.
- A cancellation is accepted exactly when the entry is in the books, and isn't closed or a write-off.
  The stock changes by just its pieces. While nothing has been issued, the value changes by just its
  price.
- For a correction, a resize, a write-off or a cancellation, the gaps, the stock and its value that
  are worked out, before and after, are the true ones.
- No correction, resize or cancellation changes the gap of a count that has only closed entries
  before it.

**Proved of the routes:**
- A correction, a resize, a write-off, an undo or a cancellation goes on to be saved only if its rule
  accepted it. The books that it was judged on were read in the same transaction, after the call that
  locks the item.
- What goes on to be saved is what was asked for: a correction's entry, unit and pieces, a resize's
  unit, size and date, a write-off's gap and value, or the entry to cancel. That a correction or a
  write-off is for the count that was named, or an undo for that write-off, is only tested.
- A preview never reaches the code that saves a resize, a write-off or a cancellation.

**The proofs stop at SQL.** They don't show that the right rows were loaded in the right order, that
the lock holds or that the right values were saved. Nor do they show that a call never panics.

**Checked at run time, by the database, whoever writes to it:**
- An entry, a count, an approval, a resize or a cancellation is never changed or deleted, except that
  a count can be made void once, in a supervisor's name.
- Every entry that stands has the pack size that's in force on its date.
- A reversal, its replacement and their approval or resize come together, once for an entry, and in
  one supervisor's name. They change only the unit or its size, and never the money or the reference.
- A resize comes with its pack size, and with as many rebooked entries as it states.
- An approval states the true gaps of a count of that item which isn't void, and the gap has shrunk.
- A write-off or an undo comes with just its own entry, in a supervisor's name. Its record is never
  deleted, and changes only by being undone, once.
- A write-off's count agrees when it's saved. While it stands, that count isn't made void, and no
  entry is added or reversed before it.
- A cancellation comes with its entry's exact reversal, in one supervisor's name, and its stock
  changes by that entry's pieces. That entry never gets a replacement.
- A movement with `in_place_of` has the item, date and place of that entry, which is cancelled and is
  named by no other.

The database doesn't work out stock values, the total gap or negative balances, so another program
could get those wrong. The rules on approvals don't look back at corrections that were stored before
they were added.

**Only tested:**
- Loading the books. That's what leaves out reversed and cancelled entries and void counts, keeps
  items apart, and decides which movements came before a count.
- That replies, previews and saved records carry the figures that the rules worked out, and which
  `code` a refusal gets.
- That booking in a cancelled entry's place gives the books that the right entry would have given.
- The gaps in the lists of counts and discrepancies.
- That the search misses nothing, and the scores and their order. If the search offered a correction
  that the rule refuses, the request would fail.
- That a pack size isn't added or removed under a reversed entry.
- That a field or a query name that a route doesn't take is refused.
- Who may call each route, and that a replaced token saves nothing.
- What happens under races, retries and crashes.

The ranking has a slow model in src/ranking.tests, and src/database.tests sends the database forged
rows. test/model.py compares two running copies with a slow model of the books, and
test/model_write_offs.py and test/model_cancellations.py add those to it. slow/largest.py, which is
run by hand, tries the largest item, whose search takes a few seconds. test/largest_resize.py rebooks
5,000 entries, test/largest_write_off.py writes off a gap behind 100,000, test/largest_duplicate.py
finds a duplicate among them, and test/largest_cancellation.py cancels one, each in under ten seconds.
test/largest_in_place_of.py books the 100,000th in another's place. test/rows_read.py limits how many
times over a request reads the books.

## The code
The rules are pure functions, in the modules units, ledger, proposal, search, ranking, resize,
write_off, mistake and cancellation in src/. The tables are in database.stet, and access.stet says
who may write to them. The top of movements.stet describes an entry and its place in the books. The
modules requests, inputs, refusals, previews and effects hold what routes share, and the others are
routes. The tests in src/scenes/ call the server, with a file for each subject.
