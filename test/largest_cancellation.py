#!/usr/bin/env python3
"""Cancels an entry in time, among 100,000 movements that Postgres hasn't planned for."""
import time
from decimal import Decimal

from harness import server, sql

MOVEMENTS = """
alter table movement set (autovacuum_enabled = false);
insert into movement (item_id, kind, date, quantity, unit, pack_size, change, total_paid, booked_by)
select 1, 'receipt', '2026-01-05', 1, 'piece', 1, 1, 0.01, 1 from generate_series(1, 100000)
"""
COUNTS = """
insert into stock_count (item_id, date, pieces, counted_by)
select 1, '2026-03-31', 1000000000000, 1 from generate_series(1, 10000)
"""
RECEIPT = {"kind": "receipt", "date": "2026-01-05", "quantity": 1, "unit": "piece", "total_paid": 1}

with server() as client:

    def cancel_in_time(movement_id):
        start = time.monotonic()
        body = {"movement_id": movement_id, "reason": "Entered twice"}
        status, reply = client.call("/items/1/cancellations", body)
        took = time.monotonic() - start
        print(f"{took:.2f} s")
        assert status == 201 and took < 10, (reply, took)
        return reply

    client.ok("/items", {"code": "M6", "name": "screw"})
    client.ok("/items/1/pack-sizes", {"unit": "box", "pieces": 100, "valid_from": "2026-01-01"})
    sql(MOVEMENTS)
    cancel_in_time(50_000)
    assert client.ok("/items/1/stock") == {"pieces": 99_999, "value": Decimal("999.99")}
    status, refused = client.call("/items/1/movements", RECEIPT)
    assert (status, refused["code"]) == (409, "over_quota")

    sql(COUNTS)
    assert cancel_in_time(1)["after"]["total_gap"] == 10_000 * (10**12 - 99_998)
