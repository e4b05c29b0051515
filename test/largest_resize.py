#!/usr/bin/env python3
"""Rebooks 5,000 entries in time, though Postgres has planned for one entry an item."""
import time

from harness import server, sql

RECEIPT = {"kind": "receipt", "date": "2026-01-06", "quantity": 1, "unit": "box", "total_paid": 1}
FILL = """
insert into movement (item_id, kind, date, quantity, unit, pack_size, change, total_paid, booked_by)
select 2, 'receipt', '2026-01-05', 1, 'box', 10, 10, 1, 1 from generate_series(1, 5000)
"""


def box(pieces):
    return {"unit": "box", "pieces": pieces, "valid_from": "2026-01-01"}


with server() as client:
    for item in range(1, 61):
        client.ok("/items", {"code": f"M{item}", "name": "screw"})
        client.ok(f"/items/{item}/pack-sizes", box(10))
        if item != 2:
            client.ok(f"/items/{item}/movements", RECEIPT)

    sql("alter table movement set (autovacuum_enabled = false); analyze movement")
    for item in range(3, 61):
        client.ok(f"/items/{item}/resizes", box(11))

    sql(FILL)
    start = time.monotonic()
    status, saved = client.call("/items/2/resizes", box(20))
    took = time.monotonic() - start
    print(f"{took:.2f} s")
    assert status == 201 and saved["rebooked"] == 5000, saved
    assert took < 10, f"it took {took:.1f} s"
    assert client.ok("/items/2/stock")["pieces"] == 100_000

    client.ok("/items/2/movements", RECEIPT)
    status, refused = client.call("/items/2/resizes", box(30))
    assert (status, refused["code"]) == (409, "too_many_entries")
