#!/usr/bin/env python3
"""Runs model.py's checks on books whose entries also get cancelled and booked anew in place."""
from collections import Counter, defaultdict

from harness import server
from model import (
    check_item, check_rows, entry_for, is_closed, on_both, replay, reread, summary, tallied,
    try_resize,
)
from model_write_offs import try_undo, try_write_off

records, outcomes, bookings = defaultdict(list), Counter(), Counter()


def refusal(events, entry):
    if entry["role"] == "reversal" or entry["is_reversed"]:
        return "reversed", "not_cancellable"
    if entry["kind"] == "write_off":
        return "write_off", "not_cancellable"
    if is_closed(events, entry):
        return "closed", "books_closed"
    return None


def try_cancellation(copies, item, events, packs, history, rng):
    """The model forgets a cancelled movement, and so goes on as if it had never been booked."""
    entry = rng.choice(history)
    path, body = item + "/cancellations", {"movement_id": entry["id"], "reason": "Entered twice"}
    status, shown = copies[0].call(path, body | {"preview": True})
    replies = on_both(copies, path, body)
    if refused := refusal(events, entry):
        assert (status, shown["code"]) == (409, refused[1]), (path, body, shown)
        assert replies == {409: shown}, (path, body, replies)
        return refused[0]

    before = summary(events, packs)
    [wrong] = (event for event in events if event["id"] == entry["id"])
    events.remove(wrong)
    after = summary(events, packs)
    change = after["stock"]["value"] - before["stock"]["value"]
    expected = body | {"before": before, "after": after, "value_change": change}
    assert (status, shown) == (200, expected), (path, shown, expected)
    check_rows([replies[201]], [expected])
    assert replies[409]["code"] == "not_cancellable"

    reversal = entry_for(wrong | {"id": replies[201]["reversal_id"]}, packs, "reversal", wrong["id"])
    history[:] = reread(history, wrong["id"], is_reversed=True) + [reversal]
    records[item].append(replies[201])
    return entry["role"]


def try_booking_anew(copies, item, events, packs, history, rng):
    """Mostly names a cancelled entry. The model puts the new one where that one was."""
    cancelled = [record["movement_id"] for record in records[item]]
    choices = [entry for entry in history if entry["id"] in cancelled]
    entry = rng.choice(choices if choices and rng.random() < 0.8 else history)
    body = {
        "date": entry["date"] if rng.random() < 0.9 else "2020-01-08",
        "quantity": rng.randint(1, 5),
        "unit": rng.choice(["piece", "box"]),
    } | rng.choice([{"kind": "issue"}, {"kind": "receipt", "total_paid": rng.randint(0, 50)}])
    replies = on_both(copies, item + "/movements", body | {"in_place_of": entry["id"]})

    is_taken = any(other.get("in_place_of") == entry["id"] for other in history)
    is_free = entry["id"] in cancelled and not is_taken and body["date"] == entry["date"]
    if not is_free or is_closed(events, entry):
        code = "books_closed" if is_free else "not_replaceable"
        assert set(replies) == {409} and replies[409]["code"] == code, (item, entry, replies)
        return code

    assert replies[409]["code"] == "not_replaceable", (item, entry, replies)
    events.append(body | {"id": replies[201]["id"], "place": entry["place"]})
    history.append(entry_for(events[-1], packs) | {"in_place_of": entry["id"]})
    return entry["role"]


def between(copies, item, events, packs, history, rng):
    rng.choice([try_write_off, try_undo, try_undo])(copies, item, events, packs, history, rng)
    outcomes[try_cancellation(copies, item, events, packs, history, rng)] += 1
    if rng.random() < 0.7:
        bookings[try_booking_anew(copies, item, events, packs, history, rng)] += 1
    gaps = replay(events, packs)[1]
    assert all(gaps[event["place"]] == 0 for event in events if event.get("kind") == "write_off")


with server(0) as first, server(1) as second:
    copies, resizes = [first, second], Counter()
    steps = [between, tallied(try_resize, resizes)]
    corrections = sum(check_item(copies, seed, steps) for seed in range(120, 150))
    for item, saved in records.items():
        assert first.rows(item + "/cancellations", 2) == saved
    print(f"{corrections} corrections, {dict(resizes)}, {dict(outcomes)} and {dict(bookings)} agreed")
    assert len(bookings) == 4 and bookings["original"] >= 15
    assert len(outcomes) == 5 and outcomes["original"] >= 30 and corrections >= 10
