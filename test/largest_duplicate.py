#!/usr/bin/env python3
"""Names the last of 100,000 equal receipts as a duplicate, in time."""
import time

from harness import server, sql

FILL = """
alter table movement set (autovacuum_enabled = false);
insert into movement (item_id, kind, date, quantity, unit, pack_size, change, total_paid, booked_by)
select 1, 'receipt', '2026-01-05', 1, 'piece', 1, 1, 0.01, 1 from generate_series(1, 100000)
"""
RECEIPT = {"kind": "receipt", "date": "2026-01-05", "quantity": 1, "unit": "piece", "total_paid": 1}

with server() as client:
    client.ok("/items", {"code": "M6", "name": "screw"})
    client.ok("/items/1/pack-sizes", {"unit": "box", "pieces": 100, "valid_from": "2026-01-01"})
    sql(FILL)
    count = client.ok("/items/1/counts", {"date": "2026-03-31", "pieces": 99_999})

    start = time.monotonic()
    status, reply = client.call(f"/counts/{count['id']}/write-offs", {"gap": -1, "reason": "Lost"})
    took = time.monotonic() - start
    print(f"{took:.2f} s")
    assert (status, reply.get("code")) == (409, "explained") and took < 10, (reply, took)
    assert "entry 100000 as a duplicate" in reply["error"], reply

    client.ok("/items/1/cancellations", {"movement_id": 100_000, "reason": "Entered twice"})
    assert client.ok("/items/1/counts")["items"][0]["gap"] == 0
    status, refused = client.call("/items/1/movements", RECEIPT | {"in_place_of": 100_000})
    assert (status, refused["code"]) == (409, "over_quota")
