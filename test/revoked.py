#!/usr/bin/env python3
"""Checks that once a token has been replaced, no write that was waiting with it can be saved."""
import subprocess
from concurrent.futures import ThreadPoolExecutor

from harness import PSQL, Client, server, sql, wait_until


def waiting():
    return int(sql("""
        select count(*) from pg_stat_activity
        where datname = current_database() and wait_event_type = 'Lock'
    """))


with server() as admin, ThreadPoolExecutor() as pool:
    admin.add_item("M6")
    admin.ok("/accounts", {"name": "carl", "role": "clerk"})
    clerk = Client(admin.port, admin.ok("/accounts/2/token", {})["token"])

    def replace_token():
        admin.ok("/accounts/2/token", {})
        return admin.ok("/items/1/stock")["pieces"]

    # This keeps the item's writers waiting, as a long approval would.
    with subprocess.Popen(PSQL, stdin=subprocess.PIPE, stdout=subprocess.PIPE, text=True) as holder:
        print("begin; select id from item for update;", file=holder.stdin, flush=True)
        holder.stdout.readline()
        issue = {"kind": "issue", "date": "2020-01-01", "quantity": 5, "unit": "piece"}
        booked = pool.submit(clerk.ok, "/items/1/movements", issue)
        wait_until(lambda: waiting() == 1)
        replaced = pool.submit(replace_token)
        wait_until(lambda: replaced.done() or waiting() == 2)

    booked.result()
    assert replaced.result() == admin.ok("/items/1/stock")["pieces"], "the old token booked an issue"
