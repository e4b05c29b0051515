#!/usr/bin/env python3
"""Checks that a movement in a cancelled entry's place counts towards the item's 100,000."""
from harness import server, sql

FILL = """
alter table movement set (autovacuum_enabled = false);
insert into movement (item_id, kind, date, quantity, unit, pack_size, change, total_paid, booked_by)
select 1, 'receipt', '2026-01-05', 1, 'piece', 1, 1, 0.01, 1 from generate_series(1, 99999)
"""
RECEIPT = {"kind": "receipt", "date": "2026-01-05", "quantity": 1, "unit": "piece", "total_paid": 1}

with server() as client:
    client.ok("/items", {"code": "M6", "name": "screw"})
    sql(FILL)
    for movement_id in (1, 2):
        client.ok("/items/1/cancellations", {"movement_id": movement_id, "reason": "Wrong price"})
    assert client.ok("/items/1/movements", RECEIPT | {"in_place_of": 1})["place"] == 1

    for named, code in [(None, "over_quota"), (2, "over_quota"), (1, "not_replaceable")]:
        status, refused = client.call("/items/1/movements", RECEIPT | {"in_place_of": named})
        assert (status, refused["code"]) == (409, code), (named, refused)
