#!/usr/bin/env python3
"""Runs each route on the largest item: 100,000 movements, 10,000 counts and 50 pack sizes.

It takes over a minute, so the gate leaves it out. To run it:
    cp slow/largest.py test/ && stet test --scripts --only largest.py; rm test/largest.py
"""
import functools

from harness import server, sql

# Every count is far above the books, so every receipt is a suspect in nearly every unit.
FILL = """
insert into movement (item_id, kind, date, quantity, unit, pack_size, change, total_paid, booked_by)
select 2, 'receipt', date '1990-01-01' + n / 10, 1 + n % 97, 'piece', 1, 1 + n % 97, 1 + n % 89, 1
from generate_series(5001, 99999) n;
insert into movement (item_id, kind, date, quantity, unit, pack_size, change, total_paid, booked_by)
select 2, 'receipt', date '1990-01-01' + n / 10, 1, 'box-2', 2, 2, 1 + n % 89, 1
from generate_series(1, 5000) n;
insert into stock_count (item_id, date, pieces, counted_by)
select 2, date '1990-01-01' + n, 1000000000 + n * 1000, 1 from generate_series(1, 9999) n;
analyze movement, stock_count
"""


def pack(size):
    return {"unit": f"box-{size}", "pieces": size, "valid_from": "1990-01-01"}


with server() as client:
    expect = functools.partial(client.timed, seconds=60)

    # Item 2 is filled. Those on each side of it have quotas of their own.
    for code in ("M4", "M6", "M8"):
        client.add_item(code)
    for size in range(2, 51):
        client.ok("/items/2/pack-sizes", pack(size))
    sql(FILL)

    # A write-off and its reversal use up none of the movements.
    opening = client.ok("/items/2/counts", {"date": "1989-12-31", "pieces": 5})["id"]
    expect(201, f"/counts/{opening}/write-offs", {"gap": 5, "reason": "Opening stock", "value": 1})
    expect(200, "/write-offs/1/undo", {})
    client.ok(f"/counts/{opening}/void", {})

    for path, last in [
        ("pack-sizes", pack(51)),
        ("movements", {"kind": "issue", "date": "2020-01-01", "quantity": 10**9, "unit": "piece"}),
        ("counts", {"date": "2020-01-01", "pieces": 10**12}),
    ]:
        expect(201, f"/items/2/{path}", last)
        assert expect(409, f"/items/2/{path}", last)["code"] == "over_quota"
        expect(200, f"/items/2/{path}")
        for neighbor in (1, 3):
            client.ok(f"/items/{neighbor}/{path}", last)

    before = expect(200, "/items/2/stock")
    [_, count, _] = expect(200, "/discrepancies")["items"]
    proposals = expect(200, f"/counts/{count['id']}/proposals")["proposals"]
    assert len(proposals) == 10 and proposals[0]["before"]["stock"] == before
    approval = {key: proposals[0][key] for key in ("movement_id", "unit", "pieces")}
    expect(201, f"/counts/{count['id']}/corrections", approval)
    assert expect(200, "/items/2/stock") == proposals[0]["after"]["stock"]
    expect(200, "/items/2/corrections")

    resize = pack(2) | {"pieces": 3}
    shown = expect(200, "/items/2/resizes", resize | {"preview": True})
    saved = expect(201, "/items/2/resizes", resize)
    assert shown["rebooked"] == 5000 and shown.items() <= saved.items()
    assert expect(200, "/items/2/stock") == saved["after"]["stock"]
    assert expect(200, "/items/2/resizes")["items"] == [saved]
    late = expect(409, "/items/2/resizes", pack(2) | {"valid_from": "1990-01-02"})
    assert late["code"] == "over_quota"
    expect(204, f"/counts/{count['id']}/void", {})

    # Millions of corrections would shrink this gap, and each is looked at.
    count = expect(201, "/items/2/counts", {"date": "2019-12-31", "pieces": 10**9})
    path = f"/counts/{count['id']}/write-offs"
    surplus = {"gap": count["gap"], "reason": "Found", "value": 10**9}
    shown = expect(200, path, surplus | {"preview": True})
    saved = expect(201, path, surplus)
    assert shown.items() <= saved.items()
    assert expect(200, "/items/2/stock") == saved["after"]["stock"]
    undone = expect(200, f"/write-offs/{saved['id']}/undo", {})
    assert undone["undo_value_change"] == -saved["value_change"]
    for listed in ("/items/2/write-offs", "/write-offs"):
        assert expect(200, listed)["items"][-1] == undone

    # The corrected entry's replacement is cancelled, in the books that the undo reopened.
    [corrected] = client.ok("/items/2/corrections")["items"]
    stray = {"movement_id": corrected["replacement_id"], "reason": "Never delivered"}
    shown = expect(200, "/items/2/cancellations", stray | {"preview": True})
    saved = expect(201, "/items/2/cancellations", stray)
    assert shown.items() <= saved.items()
    assert expect(200, "/items/2/stock") == saved["after"]["stock"]
    assert expect(200, "/items/2/cancellations")["items"] == [saved]
