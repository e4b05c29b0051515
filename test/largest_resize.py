#!/usr/bin/env python3
"""Rebooks 5,000 entries in time, though Postgres has planned for one entry an item."""
from harness import server, sql
from large_books import RECEIPT, add_receipts, box, freeze_statistics

ONE_BOX = RECEIPT | {"date": "2026-01-06", "unit": "box"}

with server() as client:
    for item in range(1, 61):
        client.add_item(f"M{item}", box(10))
        if item != 2:
            client.ok(f"/items/{item}/movements", ONE_BOX)

    freeze_statistics()
    sql("analyze movement")
    for item in range(3, 61):
        client.ok(f"/items/{item}/resizes", box(11))

    add_receipts(5000, item_id=2, unit="box", pack_size=10, total_paid=1)
    saved = client.timed(201, "/items/2/resizes", box(20))
    assert saved["rebooked"] == 5000, saved
    assert client.ok("/items/2/stock")["pieces"] == 100_000

    client.ok("/items/2/movements", ONE_BOX)
    assert client.conflict("/items/2/resizes", box(30)) == "too_many_entries"
