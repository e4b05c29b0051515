#!/usr/bin/env python3
"""Checks that a request reads the books only a few times over, by Postgres's count of rows."""
from harness import server, sql, wait_until

ENTRIES, MOST_PASSES = 20_000, 10

# The counts come after every movement, so each one's gap depends on all of them. The other items
# have no movements, and a count that agrees, so the list of discrepancies has to look at each.
FILL = f"""
insert into item (code, name) select 'M' || n, 'screw' from generate_series(1, 200) n;
insert into pack_size (item_id, unit, pieces, valid_from) values (1, 'box', 100, '2000-01-01');
insert into movement (item_id, kind, date, quantity, unit, pack_size, change, total_paid, booked_by)
select 1, 'receipt', date '2000-01-01' + n / 10, 1, 'box', 100, 100, 1, 1
from generate_series(1, {ENTRIES}) n;
insert into stock_count (item_id, date, pieces, counted_by)
select 1, date '2010-01-01' + n, 1000000, 1 from generate_series(1, 200) n;
insert into stock_count (item_id, date, pieces, counted_by)
select n, '2010-01-01', 0, 1 from generate_series(2, 200) n;
analyze item, movement, stock_count
"""


def rows_read():
    """A connection may only report what it has read as it closes."""
    wait_until(lambda: "1" == sql("""
        select count(*) from pg_stat_activity
        where datname = current_database() and backend_type = 'client backend'
    """))
    return int(sql("""
        select (select sum(seq_tup_read) from pg_stat_user_tables)
          + (select sum(idx_tup_read) from pg_stat_user_indexes)
    """))


def passes_for(path, body):
    before = rows_read()
    with server() as client:
        client.ok(path, body)
    return round((rows_read() - before) / ENTRIES)


with server():
    sql(FILL)

# One box is corrected to a piece, and the 1,731 from 2005 on are resized to 99.
GAP = 1_000_000 - (100 * ENTRIES - 99 - 1_731)
count = f"/counts/{ENTRIES + 1}"
requests = [
    ("/discrepancies", None),
    ("/items/1/pack-sizes", {"unit": "box", "pieces": 50, "valid_from": "2020-01-01"}),
    ("/items/1/movements", {"kind": "issue", "date": "2020-01-01", "quantity": 1, "unit": "box"}),
    ("/items/1/counts", {"date": "2020-01-01", "pieces": 1}),
    (f"{count}/proposals", None),
    (f"{count}/corrections", {"movement_id": 1, "unit": "piece", "pieces": 1}),
    (f"{count}/void", {}),
    ("/items/1/resizes", {"unit": "box", "pieces": 99, "valid_from": "2005-01-01"}),
    (f"/counts/{ENTRIES + 2}/write-offs", {"gap": GAP, "reason": "Theft"}),
    ("/write-offs/1/undo", {}),
    ("/write-offs", None),
    ("/items/1/cancellations", {"movement_id": 2, "reason": "Entered twice"}),
    ("/items/1/cancellations", None),
    ("/items/1/movements", {
        "kind": "issue", "date": "2000-01-01", "quantity": 1, "unit": "box", "in_place_of": 2,
    }),
]
for history in ("pack-sizes", "movements", "counts", "corrections", "resizes", "write-offs", "stock"):
    requests.append((f"/items/1/{history}", None))

measured = [(path, passes_for(path, body)) for path, body in requests]
print(measured)
wasteful = [(path, passes) for path, passes in measured if passes > MOST_PASSES]
assert not wasteful, f"these read the books that many times over: {wasteful}"
