#!/usr/bin/env python3
"""Cancels an entry in time, among 100,000 movements that Postgres hasn't planned for."""
from decimal import Decimal

from harness import server, sql
from large_books import RECEIPT, add_receipts, box

COUNTS = """
insert into stock_count (item_id, date, pieces, counted_by)
select 1, '2026-03-31', 1000000000000, 1 from generate_series(1, 10000)
"""

with server() as client:
    client.add_item("M6", box(100))
    add_receipts(100_000)
    client.timed(201, "/items/1/cancellations", {"movement_id": 50_000, "reason": "Twice"})
    assert client.ok("/items/1/stock") == {"pieces": 99_999, "value": Decimal("999.99")}
    assert client.conflict("/items/1/movements", RECEIPT) == "over_quota"

    sql(COUNTS)
    saved = client.timed(201, "/items/1/cancellations", {"movement_id": 1, "reason": "Twice"})
    assert saved["after"]["total_gap"] == 10_000 * (10**12 - 99_998)
