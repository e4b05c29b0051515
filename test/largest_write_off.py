#!/usr/bin/env python3
"""Writes off a gap in time, behind 100,000 movements that Postgres hasn't planned for."""
import time
from decimal import Decimal

from harness import server, sql

FILL = """
alter table movement set (autovacuum_enabled = false);
insert into movement (item_id, kind, date, quantity, unit, pack_size, change, total_paid, booked_by)
select 1, 'receipt', '2026-01-05', 1, 'piece', 1, 1, 0.01, 1 from generate_series(1, 100000)
"""

with server() as client:

    def in_time(status, path, body):
        start = time.monotonic()
        got, reply = client.call(path, body)
        took = time.monotonic() - start
        print(f"{took:6.2f} s  {got} {path}")
        assert got == status and took < 10, (reply, took)
        return reply

    client.ok("/items", {"code": "M6", "name": "screw"})
    client.ok("/items/1/pack-sizes", {"unit": "box", "pieces": 100, "valid_from": "2026-01-01"})
    sql(FILL)
    count = client.ok("/items/1/counts", {"date": "2026-03-31", "pieces": 99_990})
    in_time(201, f"/counts/{count['id']}/write-offs", {"gap": -10, "reason": "Breakage"})
    assert client.ok("/items/1/stock") == {"pieces": 99_990, "value": Decimal("999.90")}
    assert in_time(200, "/write-offs/1/undo", {})["undo_value_change"] == Decimal("0.10")
