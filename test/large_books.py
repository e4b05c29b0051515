"""Fills an item's books straight through SQL, since the routes would take minutes."""
from harness import sql

RECEIPT = {"kind": "receipt", "date": "2026-01-05", "quantity": 1, "unit": "piece", "total_paid": 1}


def box(pieces):
    return {"unit": "box", "pieces": pieces, "valid_from": "2026-01-01"}


def freeze_statistics():
    """Postgres then goes on planning for the movements that it last saw."""
    sql("alter table movement set (autovacuum_enabled = false)")


def add_receipts(how_many, item_id=1, unit="piece", pack_size=1, total_paid="0.01"):
    """Adds that many equal receipts of one unit, which Postgres doesn't plan for."""
    freeze_statistics()
    sql(f"""
        insert into movement (
          item_id, kind, date, quantity, unit, pack_size, change, total_paid, booked_by)
        select
          {item_id}, 'receipt', '2026-01-05', 1, '{unit}', {pack_size}, {pack_size}, {total_paid}, 1
        from generate_series(1, {how_many})
    """)
