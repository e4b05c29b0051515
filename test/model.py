#!/usr/bin/env python3
"""Compares two copies of the server with a slow model, on books that careless clerks kept."""
import random
from collections import Counter
from concurrent.futures import ThreadPoolExecutor
from fractions import Fraction

from harness import server

PACKS = [("box", 10, "2020-01-01"), ("bag", 3, "2020-01-03"), ("box", 6, "2020-01-05")]


def sizes_on(date, packs):
    in_order = sorted(packs, key=lambda pack: pack[2])
    return {"piece": 1} | {unit: pieces for unit, pieces, since in in_order if since <= date}


def cents_left(receipts, issued):
    """Takes what was issued from the oldest receipts, and rounds each one's share half to even."""
    cents = 0
    for pieces, paid in receipts:
        taken = min(issued, pieces)
        issued -= taken
        cents += round(paid * 100 * (pieces - taken) / pieces)
    return cents


def order_of(event):
    """A write-off has its count's date and place, and comes just before it."""
    return event["date"], event["place"], "kind" not in event


def is_closed(events, event):
    return any(
        other.get("kind") == "write_off" and order_of(event)[:2] <= order_of(other)[:2]
        for other in events
    )


def comes_in(movement):
    return movement["kind"] == "receipt" or movement.get("change", 0) > 0


def replay(events, packs):
    """Returns each balance, each count's gap by its id, and the value of what's left in cents."""
    balances, gaps, receipts, issued = [0], {}, [], 0
    for event in sorted(events, key=order_of):
        if "kind" not in event:
            gaps[event["id"]] = event["pieces"] - balances[-1]
            continue
        pieces = event["quantity"] * sizes_on(event["date"], packs)[event["unit"]]
        if comes_in(event):
            receipts.append((pieces, Fraction(str(event["total_paid"]))))
        else:
            issued += pieces
        balances.append(balances[-1] + (pieces if comes_in(event) else -pieces))
    return balances, gaps, cents_left(receipts, issued)


def reread(events, movement_id, **changes):
    return [event | changes if event["id"] == movement_id else event for event in events]


def allowed(events, packs, count_id):
    balances, gaps, _ = replay(events, packs)
    for movement in (event for event in events if "kind" in event and not is_closed(events, event)):
        for unit in sizes_on(movement["date"], packs):
            new_balances, new_gaps, _ = replay(reread(events, movement["id"], unit=unit), packs)
            if (
                abs(new_gaps[count_id]) < abs(gaps[count_id])
                and sum(map(abs, new_gaps.values())) < sum(map(abs, gaps.values()))
                and all(new >= 0 or new >= old for old, new in zip(balances, new_balances))
            ):
                yield movement["id"], unit


def keep_books(client, item, rng):
    """Enters the days in any order, and a third of the movements in any unit."""
    days, shelf = [], 0
    for date in (f"2020-01-0{day}" for day in range(1, 8)):
        days.append([])
        sizes = sizes_on(date, PACKS)
        for _ in range(rng.randint(1, 3)):
            meant, slip = rng.choices(list(sizes), k=2)
            entry = {"date": date, "quantity": rng.randint(1, 5)}
            entry["unit"] = rng.choice([meant, meant, slip])
            entry["reference"] = f"{date}/{len(days[-1])}" if days[-1] else None
            pieces = entry["quantity"] * sizes[meant]
            if pieces <= shelf:
                days[-1].append(entry | {"kind": "issue"})
                shelf -= pieces
            else:
                paid = rng.randint(0, 50) * 100 + rng.choice([0, rng.randint(1, 99)])
                days[-1].append(entry | {"kind": "receipt", "total_paid": paid / 100})
                shelf += pieces
            if rng.random() < 0.3:
                days[-1].append({"date": date, "pieces": shelf})
    rng.shuffle(days)
    events = [event for day in days for event in day]
    for event in events:
        added = client.ok(item + ("/movements" if "kind" in event else "/counts"), event)
        event.update(id=added["id"], place=added["id"])
    assert events == sorted(events, key=lambda event: event["id"]), "ids follow the order of entry"
    return events


def standing(events, packs, count_id):
    return {"gap": replay(events, packs)[1][count_id]} | summary(events, packs)


def summary(events, packs):
    balances, gaps, cents = replay(events, packs)
    return {
        "total_gap": sum(map(abs, gaps.values())),
        "disagreeing_counts": sum(gap != 0 for gap in gaps.values()),
        "stock": {"pieces": balances[-1], "value": Fraction(cents, 100)},
    }


def entry_for(movement, packs, role="original", corrects=None):
    """Returns the line of the item's history that books or reverses this movement."""
    sign = -1 if role == "reversal" else 1
    size = sizes_on(movement["date"], packs)[movement["unit"]]
    is_receipt = comes_in(movement)
    return movement | {
        "role": role,
        "corrects": corrects,
        "is_reversed": False,
        "quantity": sign * movement["quantity"],
        "pack_size": size,
        "change": sign * movement["quantity"] * size * (1 if is_receipt else -1),
        "total_paid": sign * Fraction(str(movement["total_paid"])) if is_receipt else None,
    }


def check_rows(listed, expected):
    assert len(listed) == len(expected), (listed, expected)
    for row, fields in zip(listed, expected):
        assert {name: row.get(name) for name in fields} == fields, (row, fields)


def on_both(copies, path, body):
    """Sends one request to both copies at once, and returns the replies by their status."""
    with ThreadPoolExecutor() as pool:
        return dict(pool.map(lambda copy: copy.call(path, body), copies))


def rebooked(events, packs, resized, unit):
    return [
        event for event in events
        if event.get("unit") == unit
        and sizes_on(event["date"], packs)[unit] != sizes_on(event["date"], resized)[unit]
    ]


def resize_refusal(events, packs, resized, unit, pieces, since):
    if unit not in sizes_on(since, packs):
        return "no_pack_size"
    if sizes_on(since, packs)[unit] == pieces:
        return "size_unchanged"
    if any(is_closed(events, event) for event in rebooked(events, packs, resized, unit)):
        return "books_closed"
    if summary(events, resized)["total_gap"] > summary(events, packs)["total_gap"]:
        return "contradicts_counts"
    balances = zip(replay(events, packs)[0], replay(events, resized)[0])
    if any(new < min(old, 0) for old, new in balances):
        return "negative_balance"
    return None


def try_resize(copies, item, events, packs, history, rng):
    """Previews a random resize, and sends it to both copies at once. Updates the model's books."""
    unit, pieces = rng.choice(["box", "bag"]), rng.randint(1, 12)
    since = f"2020-01-0{rng.randint(1, 7)}"
    body = {"unit": unit, "pieces": pieces, "valid_from": since}
    resized = [pack for pack in packs if (pack[0], pack[2]) != (unit, since)]
    resized.append((unit, pieces, since))
    status, shown = copies[0].call(item + "/resizes", body | {"preview": True})
    replies = on_both(copies, item + "/resizes", body)

    if code := resize_refusal(events, packs, resized, unit, pieces, since):
        assert (status, shown["code"]) == (409, code), (item, body, shown)
        assert replies == {409: shown}, (item, body, replies)
        return code

    wrong = rebooked(events, packs, resized, unit)
    before, after = summary(events, packs), summary(events, resized)
    expected = body | {
        "pieces_before": sizes_on(since, packs)[unit],
        "rebooked": len(wrong),
        "before": before,
        "after": after,
        "value_change": after["stock"]["value"] - before["stock"]["value"],
    }
    assert (status, shown) == (200, expected), (item, shown, expected)
    check_rows([replies[201]], [expected])
    assert replies[409]["code"] == "size_unchanged"
    assert copies[0].rows(item + "/resizes", 2)[-1] == replies[201]
    assert copies[0].ok(item + "/stock") == after["stock"]

    listed = copies[0].rows(item + "/movements", 100)
    ids = {(row.get("corrects"), row["role"]): row["id"] for row in listed}
    for event in wrong:
        old_id = event["id"]
        history[:] = reread(history, old_id, is_reversed=True)
        reversal = event | {"id": ids[old_id, "reversal"]}
        history.append(entry_for(reversal, packs, "reversal", old_id))
        event["id"] = ids[old_id, "replacement"]
        history.append(entry_for(event, resized, "replacement", old_id))
    packs[:] = resized
    return "rebooked" if wrong else "saved"


def check_books(client, item, events, packs, history):
    assert client.ok(item + "/stock") == summary(events, packs)["stock"], item
    gaps = [{"id": count, "gap": gap} for count, gap in replay(events, packs)[1].items()]
    check_rows(client.rows(item + "/counts", 3), gaps)
    own = [row for row in client.rows("/discrepancies", 9) if item == f"/items/{row['item_id']}"]
    check_rows(own, [latest for latest in gaps[-1:] if latest["gap"] != 0])
    history.sort(key=lambda entry: (entry["date"], entry["place"], entry["id"]))
    check_rows(client.rows(item + "/movements", 7), history)


def checked_proposals(client, count_id, events, packs):
    reply = client.ok(f"/counts/{count_id}/proposals")
    assert (reply["count_id"], reply["gap"]) == (count_id, replay(events, packs)[1][count_id]), reply
    proposals = reply["proposals"]
    found = {(proposal["movement_id"], proposal["unit"]) for proposal in proposals}
    expected = set(allowed(events, packs, count_id))
    assert found <= expected, (count_id, found, expected)
    assert len(proposals) == len(found) == min(len(expected), 10), reply
    return proposals


def approve(copies, count_id, chosen, events, packs, history):
    """Sends a proposal to both copies at once. Updates the model's books, and returns the record."""
    before = standing(events, packs, count_id)
    body = {key: chosen[key] for key in ("movement_id", "unit", "pieces")}
    path = f"/counts/{count_id}/corrections"
    replies = on_both(copies, path, body)
    assert set(replies) == {201, 409}, (count_id, replies)

    [wrong] = (event for event in events if event["id"] == chosen["movement_id"])
    changes = {"unit": chosen["unit"], "id": replies[201]["replacement_id"]}
    events[:] = reread(events, wrong["id"], **changes)
    reversal = wrong | {"id": replies[201]["reversal_id"]}
    history[:] = reread(history, wrong["id"], is_reversed=True) + [
        entry_for(reversal, packs, "reversal", wrong["id"]),
        entry_for(wrong | changes, packs, "replacement", wrong["id"]),
    ]
    after = standing(events, packs, count_id)
    change = after["stock"]["value"] - before["stock"]["value"]
    check_rows([chosen], [{"before": before, "after": after, "value_change": change}])
    record = {
        "count_id": count_id,
        "movement_id": wrong["id"],
        "gap_before": before["gap"],
        "gap_after": after["gap"],
        "value_before": before["stock"]["value"],
        "value_after": after["stock"]["value"],
        "value_change": change,
    }
    check_rows([replies[201]], [record])
    return record


def check_item(copies, seed, steps=()):
    """Approves proposals until none is left, and returns how many.

    Before each round, every function in `steps` may change the books in another way.
    """
    client, rng, corrections = copies[0], random.Random(seed), []
    sizes = [{"unit": unit, "pieces": pieces, "valid_from": since} for unit, pieces, since in PACKS]
    item = f"/items/{client.add_item(str(seed), *sizes)}"
    events, packs = keep_books(client, item, rng), list(PACKS)
    history = [entry_for(event, packs) for event in events if "kind" in event]

    for count_id in replay(events, packs)[1]:
        while True:
            for step in steps:
                step(copies, item, events, packs, history, rng)
            check_books(client, item, events, packs, history)
            check_rows(client.rows(item + "/corrections", 2), corrections)
            proposals = checked_proposals(client, count_id, events, packs)
            if not proposals:
                break
            chosen = rng.choice(proposals)
            corrections.append(approve(copies, count_id, chosen, events, packs, history))
    return len(corrections)


def tallied(step, outcomes):
    """Returns a step that also counts how it ended."""
    return lambda *books: outcomes.update([step(*books)])


def check_rounding(client):
    """Random books seldom leave half a cent, where rounding the total would give 1.52."""
    item = f"/items/{client.add_item('halves')}"
    events = [
        {"kind": "receipt", "quantity": 2, "total_paid": 1.01},
        {"kind": "receipt", "quantity": 1, "total_paid": 1.01},
        {"kind": "issue", "quantity": 1},
    ]
    for place, event in enumerate(events):
        event.update(date="2020-01-01", unit="piece")
        client.ok(item + "/movements", event)
        event.update(place=place)
    assert client.ok(item + "/stock")["value"] * 100 == replay(events, PACKS)[2] == 151


if __name__ == "__main__":
    with server(0) as first, server(1) as second:
        check_rounding(first)
        copies, resizes = [first, second], Counter()
        steps = [tallied(try_resize, resizes)]
        total = sum(check_item(copies, seed) for seed in range(40))
        total += sum(check_item(copies, seed, steps) for seed in range(40, 80))
        assert total >= 80, f"only {total} corrections were tried"
        assert len(resizes) == 6 and resizes["rebooked"] >= 20, f"too few were tried: {resizes}"
        print(f"{total} corrections and these resizes agreed: {dict(resizes)}")
