#!/usr/bin/env python3
"""Checks that a request reads the books only a few times over, by Postgres's count of rows."""
from harness import server, sql, wait_until

ENTRIES, MOST_PASSES = 20_000, 10

# The counts come after every movement, so each one's gap depends on all of them.
FILL = f"""
insert into item (code, name) values ('M6', 'screw');
insert into movement (item_id, kind, date, quantity, unit, pack_size, change, total_paid, booked_by)
select 1, 'receipt', date '2000-01-01' + n / 10, 1, 'piece', 1, 1, 1, 1
from generate_series(1, {ENTRIES}) n;
insert into stock_count (item_id, date, pieces, counted_by)
select 1, date '2010-01-01' + n, 1000000, 1 from generate_series(1, 200) n;
analyze item, movement, stock_count
"""


def rows_read():
    """A connection may only report what it has read as it closes."""
    wait_until(lambda: "1" == sql("""
        select count(*) from pg_stat_activity
        where datname = current_database() and backend_type = 'client backend'
    """))
    return int(sql("""
        select (select sum(seq_tup_read) from pg_stat_user_tables)
          + (select sum(idx_tup_read) from pg_stat_user_indexes)
    """))


def passes_for(path, body=None):
    before = rows_read()
    with server() as client:
        client.ok(path, body)
    return (rows_read() - before) / ENTRIES


with server():
    sql(FILL)

passes = passes_for("/items/1/counts")
assert passes <= MOST_PASSES, f"it read the books {passes:.0f} times over"
