#!/usr/bin/env python3
"""Writes off a gap in time, behind 100,000 movements that Postgres hasn't planned for."""
from decimal import Decimal

from harness import server
from large_books import add_receipts, box

with server() as client:
    client.add_item("M6", box(100))
    add_receipts(100_000)
    count = client.ok("/items/1/counts", {"date": "2026-03-31", "pieces": 99_990})
    client.timed(201, f"/counts/{count['id']}/write-offs", {"gap": -10, "reason": "Breakage"})
    assert client.ok("/items/1/stock") == {"pieces": 99_990, "value": Decimal("999.90")}
    assert client.timed(200, "/write-offs/1/undo", {})["undo_value_change"] == Decimal("0.10")
