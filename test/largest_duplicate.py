#!/usr/bin/env python3
"""Names the last of 100,000 equal receipts as a duplicate, in time."""
from harness import server
from large_books import RECEIPT, add_receipts, box

with server() as client:
    client.add_item("M6", box(100))
    add_receipts(100_000)
    count = client.ok("/items/1/counts", {"date": "2026-03-31", "pieces": 99_999})
    reply = client.timed(409, f"/counts/{count['id']}/write-offs", {"gap": -1, "reason": "Lost"})
    assert reply["code"] == "explained" and "entry 100000 as a duplicate" in reply["error"], reply

    client.ok("/items/1/cancellations", {"movement_id": 100_000, "reason": "Entered twice"})
    assert client.ok("/items/1/counts")["items"][0]["gap"] == 0
    assert client.conflict("/items/1/movements", RECEIPT | {"in_place_of": 100_000}) == "over_quota"
