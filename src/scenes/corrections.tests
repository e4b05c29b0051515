// Approving a correction.
import keys
import sql
import tasks
import server/scenarios
import /src/main { server_keys }
import ./calls { add_account, admin, refusal_of }
import ./replies { columns }
import ./setups { with_mistake, with_store }

with scenarios
with Keys, keys.KeyChecks = server_keys()

test "an approved correction closes the gap, and keeps the original beside its two new entries" {
  with_mistake(store => {
    _ = store.issue("2027-01-20", 1, "piece")
    original = store.clerk.get("/items/1/movements").json_at("items.2")
    expect store.sent_by(store.clerk).correct(5, 3, "box", 1200).status() == 403

    approved = store.correct(5, 3, "box", 1200)
    expect approved.int_at("gap_before") == 1189 and approved.int_at("gap_after") == 1
    expect approved.json_at("value_before") == "5.00"
      and approved.json_at("value_change") == "54.45"
    expect approved.int_at("approved_by") == 3
    expect store.clerk.get("/items/1/stock").body == `{"pieces":1189,"value":59.45}`
    expect store.clerk.get("/items/1/counts").int_at("items.0.gap") == 1
    expect store.clerk.get("/items/1/corrections").json_at("items.0") == approved.body

    expect store.entries()[2..6]
      == ["original 12", "reversal -12", "replacement 1200", "original -1"]
    listed = store.clerk.get("/items/1/movements")
    expect listed.json_at("items.2")
      == original.replace(`"is_reversed":false`, `"is_reversed":true`)
    expect listed.json_at("items.3.total_paid") == "-60.00"
      and listed.int_at("items.4.corrects") == 3
  })
}

test "a reversal and a replacement keep the reference and the price, in the approver's name" {
  with_store(store => {
    _ = store.receive("2027-01-20", 12, "piece", 60, reference: "INV-7")
    expect store.count("2027-01-21", 1200).int_at("counted_by") == 2
    _ = store.add_pack("bag", 10, "2027-01-01")
    expect store.correct(2, 1, "bag", 120).int_at("approved_by") == 3
    expect store.sent_by(admin()).correct(2, 4, "box", 1200).int_at("approved_by") == 1

    listed = store.clerk.get("/items/1/movements")
    expect columns(listed, ["role", "quantity", "unit", "total_paid", "reference", "booked_by"])
      == [
        "original 12 piece 60.00 INV-7 2",
        "reversal -12 piece -60.00 INV-7 3",
        "replacement 12 bag 60.00 INV-7 3",
        "reversal -12 bag -60.00 INV-7 1",
        "replacement 12 box 60.00 INV-7 1",
      ]
  })
}

test "an approval is judged on the books as they are now" {
  with_store(store => {
    _ = store.receive("2027-01-05", 5, "box", 1)
    _ = store.count("2027-01-06", 5)
    expect store.clerk.get("/counts/2/proposals").text_at("proposals.0.unit") == "piece"
    expect store.correct(2, 1, "piece", 6).text_at("code") == "pieces_differ"
    expect store.correct(2, 1, "box", 500).text_at("code") == "gap_not_shrunk"
    expect store.correct(2, 1, "bag", 50).text_at("code") == "no_pack_size"

    _ = store.issue("2027-01-07", 6, "piece")
    expect store.correct(2, 1, "piece", 5).text_at("code") == "negative_balance"
    _ = store.count("2027-01-08", 494)
    expect store.correct(2, 1, "piece", 5).text_at("code") == "contradicts_counts"
    expect store.entries() == ["original 500", "original -6"]
  })
}

test "a replacement can be corrected in its turn, but a reversed entry or a reversal can't" {
  with_store(store => {
    _ = store.add_pack("bag", 10, "2027-01-01")
    _ = store.receive("2027-01-05", 12, "piece", 60)
    _ = store.count("2027-01-05", 1200)
    first = store.correct(2, 1, "bag", 120)
    for id in [1, first.int_at("reversal_id")] {
      expect store.correct(2, id, "box", 1200).text_at("code") == "not_correctable"
    }

    expect store.correct(2, first.int_at("replacement_id"), "box", 1200).status() == 201
    expect store.entries()
      == ["original 12", "reversal -12", "replacement 120", "reversal -120", "replacement 1200"]
    expect store.clerk.get("/discrepancies").int_at("items.size") == 0
    expect store.clerk.get("/counts/2/proposals").int_at("gap") == 0
  })
}

fn reversal_of(id: Int) -> sql.Statement {
  """
    insert into movement (
      role, corrects, original_id, item_id, kind, date,
      quantity, unit, pack_size, change, total_paid, booked_by)
    select 'reversal', id, id, item_id, kind, date,
      -quantity, unit, pack_size, -change, -total_paid, 1
    from movement where id = {id}
    """
}

test "the database refuses a second reversal, one with no replacement, or an edited approval" {
  with_mistake(store => {
    expect store.correct(5, 3, "box", 1200).status() == 201
    expect refusal_of(reversal_of(3)).contains("corrected_once")
    expect refusal_of(reversal_of(1)).contains("entry_rebooked_by_its_approver")
    expect refusal_of("update correction set approved_by = 1").contains("correction_is_final")
    expect refusal_of("update correction set value_after = 1").contains("correction_is_final")
    expect refusal_of("delete from correction").contains("correction_is_kept")
    rewrite: sql.Statement = """
      with gone as (delete from correction returning *)
      insert into correction (
        item_id, count_id, movement_id, reversal_id, replacement_id,
        gap_before, gap_after, value_before, value_after, approved_by)
      select item_id, count_id, movement_id, reversal_id, replacement_id,
        gap_before, gap_after, value_before, 1, approved_by
      from gone
      """
    expect refusal_of(rewrite).contains("correction_is_kept")
  })
}

// ## Races and faults

test "when two supervisors explain one gap at once, only one correction is made" {
  with_mistake(store => {
    twin = store.receive("2027-01-21", 12, "piece", 60).int_at("id")
    supervisors = [store.supervisor, add_account("sam", :supervisor)]
    choices = [3, each(3, twin)]
    statuses = tasks.map_index(2, task => {
      store.sent_by(supervisors[task]).correct(5, choices[task], "box", 1200).status()
    })

    expect statuses.sorted() == [201, 409]
    expect store.clerk.get("/items/1/stock").int_at("pieces") == 1202
  })
}

test "whatever fails, a retried approval is booked whole and once" {
  set_time_limit(5m)
  with_mistake(store => {
    keyed = store.with_key("fix-3")
    _ = simulate(() => keyed.correct(5, 3, "box", 1200))
    expect store.entries().size is 4 | 6
    expect keyed.correct(5, 3, "box", 1200).json_at("value_change") == "49.50"
    expect store.entries().size == 6
    expect store.clerk.get("/items/1/corrections").int_at("items.size") == 1
  })
}
