#!/usr/bin/env python3
"""Runs model.py's checks on books that also get write-offs, undos and late issues."""
from collections import Counter
from fractions import Fraction

from harness import server
from model import (
    check_item, check_rows, entry_for, is_closed, on_both, order_of, replay, reread, sizes_on,
    summary, tallied, try_resize,
)

TYPED = ("kind", "date", "quantity", "unit", "total_paid")

records, outcomes = [], Counter()


def newest_entry_id(copies, item):
    return max(row["id"] for row in copies[0].rows(item + "/movements", 100))


def warning(events, packs, count):
    """Tries each mistake in each open entry, from the last in the books back."""
    for entry in sorted(events, key=order_of, reverse=True):
        if "kind" not in entry or is_closed(events, entry):
            continue
        for unit in sizes_on(entry["date"], packs):
            if replay(reread(events, entry["id"], unit=unit), packs)[1][count["id"]] == 0:
                return f"Reading entry {entry['id']} in the unit {unit} would close that gap exactly."
        others = [event for event in events if event is not entry]
        has_twin = any(all(other.get(name) == entry.get(name) for name in TYPED) for other in others)
        if has_twin and replay(others, packs)[1][count["id"]] == 0:
            return f"Cancelling entry {entry['id']} as a duplicate would close that gap exactly."
    return None


def refusal(events, packs, count, body):
    if is_closed(events, count):
        return "books_closed"
    if replay(events, packs)[1][count["id"]] != body["gap"]:
        return "gap_changed"
    if not body["anyway"] and warning(events, packs, count):
        return "explained"
    return None


def try_write_off(copies, item, events, packs, history, rng):
    count = rng.choice([event for event in events if "kind" not in event])
    gap = replay(events, packs)[1][count["id"]] or 1
    value = rng.randint(0, 5000) / 100 if gap > 0 else None
    body = {"gap": gap, "reason": "Stocktake", "value": value, "anyway": rng.random() < 0.3}
    path = f"/counts/{count['id']}/write-offs"
    status, shown = copies[0].call(path, body | {"preview": True})
    replies = on_both(copies, path, body)
    if code := refusal(events, packs, count, body):
        assert (status, shown["code"]) == (409, code) and replies == {409: shown}, (path, replies)
        assert code != "explained" or shown["error"] == warning(events, packs, count), shown
        return code

    before = summary(events, packs)
    events.append({
        "id": newest_entry_id(copies, item),
        "kind": "write_off",
        "date": count["date"],
        "place": count["id"],
        "quantity": abs(gap),
        "unit": "piece",
        "change": gap,
        "total_paid": value,
    })
    history.append(entry_for(events[-1], packs))
    after = summary(events, packs)
    check_rows([shown], [body | {
        "count_id": count["id"],
        "date": count["date"],
        "value": None if value is None else Fraction(str(value)),
        "before": before,
        "after": after,
        "value_change": after["stock"]["value"] - before["stock"]["value"],
    }])
    assert shown.items() <= replies[201].items() and replies[409]["code"] == "books_closed"
    records.append(replies[201])
    return "surplus" if gap > 0 else "shortfall"


def try_undo(copies, item, events, packs, history, rng):
    own = [record for record in records if item == f"/items/{record['item_id']}"]
    if not own:
        return "nothing_to_undo"
    record = rng.choice(own)
    replies = on_both(copies, f"/write-offs/{record['id']}/undo", {})
    if "undone_by" in record:
        assert set(replies) == {409} and replies[409]["code"] == "already_undone", replies
        return "already_undone"

    standing = sorted((event for event in events if event.get("kind") == "write_off"), key=order_of)
    entry = standing[-1]
    if entry["place"] != record["count_id"]:
        assert set(replies) == {409} and replies[409]["code"] == "books_closed", replies
        return "undo_behind_a_later_one"

    cents_before = replay(events, packs)[2]
    events.remove(entry)
    reversal = entry_for(entry | {"id": newest_entry_id(copies, item)}, packs, "reversal", entry["id"])
    history[:] = reread(history, entry["id"], is_reversed=True) + [reversal]
    record["undone_by"], record["undone_at"] = 1, replies[200]["undone_at"]
    record["undo_value_change"] = Fraction(replay(events, packs)[2] - cents_before, 100)
    assert replies[200] == record and replies[409]["code"] == "already_undone", replies
    return "undone"


def try_late_issue(copies, item, events, packs, history, rng):
    issue = {"kind": "issue", "date": f"2020-01-0{rng.randint(1, 7)}", "quantity": 1, "unit": "piece"}
    status, reply = copies[0].call(item + "/movements", issue)
    if is_closed(events, issue | {"place": float("inf")}):
        assert (status, reply["code"]) == (409, "books_closed"), (item, issue, reply)
        return "issue_refused"
    events.append(issue | {"id": reply["id"], "place": reply["id"]})
    history.append(entry_for(events[-1], packs))
    return "issued"


def between(copies, item, events, packs, history, rng):
    for step in rng.choices([try_write_off, try_undo, try_late_issue], [6, 3, 1], k=3):
        outcomes[step(copies, item, events, packs, history, rng)] += 1
        gaps = replay(events, packs)[1]
        assert all(gaps[event["place"]] == 0 for event in events if event.get("kind") == "write_off")


if __name__ == "__main__":
    with server(0) as first, server(1) as second:
        copies, resizes = [first, second], Counter()
        steps = [between, tallied(try_resize, resizes)]
        corrections = sum(check_item(copies, seed, steps) for seed in range(80, 120))
        assert first.rows("/write-offs", 7) == records
        print(f"{corrections} corrections, {dict(resizes)} and {dict(outcomes)} agreed")
        assert len(outcomes) == 11 and corrections >= 10 and resizes["books_closed"] >= 5
