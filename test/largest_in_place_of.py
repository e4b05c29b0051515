#!/usr/bin/env python3
"""Checks that a movement in a cancelled entry's place counts towards the item's 100,000."""
from harness import server
from large_books import RECEIPT, add_receipts

with server() as client:
    client.add_item("M6")
    add_receipts(99_999)
    for movement_id in (1, 2):
        client.ok("/items/1/cancellations", {"movement_id": movement_id, "reason": "Wrong price"})
    assert client.ok("/items/1/movements", RECEIPT | {"in_place_of": 1})["place"] == 1

    for named, code in [(None, "over_quota"), (2, "over_quota"), (1, "not_replaceable")]:
        got = client.conflict("/items/1/movements", RECEIPT | {"in_place_of": named})
        assert got == code, (named, got)
