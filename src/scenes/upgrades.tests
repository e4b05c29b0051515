// Starting on a database that an older build left.
import keys
import sql
import server/scenarios
import /src/main { server_keys, with_old_database }
import ./calls { Store, admin, refusal_of, with_token }

with scenarios
with Keys, keys.KeyChecks = server_keys()

test "a token that an older build stored for the first admin ends, and no other does" {
  stored: Sql = """
    update account set token_hash = sha256('first');
    insert into account (name, role, token_hash) values ('ann', 'admin', sha256('second'))
    """
  with_old_database(steps: 22, inserts: [stored], () => {
    expect with_token("ann", "second").get("/items").status() == 200
    expect with_token("eve", "first").get("/items").status() == 401
    expect refusal_of("update account set token_hash = sha256('third') where id = 1")
      .contains("first_admin_has_no_token")
  })
}

test "books from before the rules on approvals and counts can be corrected, resized and written off" {
  corrected_once: Sql = """
    insert into item (code, name) values ('M6', 'M6 screw');
    insert into pack_size (item_id, unit, pieces, valid_from)
    values (1, 'bag', 10, '2027-01-01'), (1, 'box', 100, '2027-01-01');
    insert into movement (
      role, corrects, original_id, item_id, kind, date,
      quantity, unit, pack_size, change, total_paid, booked_by)
    values
      ('original', null, null, 1, 'receipt', '2027-01-20', 12, 'piece', 1, 12, 60, 1),
      ('reversal', 1, 1, 1, 'receipt', '2027-01-20', -12, 'piece', 1, -12, -60, 1),
      ('replacement', 1, 1, 1, 'receipt', '2027-01-20', 12, 'bag', 10, 120, 60, 1);
    insert into stock_count (item_id, date, pieces, counted_by) values (1, '2027-01-21', 1200, 1);
    insert into correction (
      item_id, count_id, movement_id, reversal_id, replacement_id,
      gap_before, gap_after, value_before, value_after, approved_by)
    values (1, 4, 1, 2, 3, 1188, 1080, 60, 60, 1)
    """
  with_old_database(steps: 14, inserts: [corrected_once], () => {
    store = Store { clerk: admin(), supervisor: admin() }
    expect store.correct(4, 3, "box", 1200).int_at("gap_before") == 1080
    expect store.resize("bag", 20, "2027-01-01").int_at("rebooked") == 0
    expect store.void(4).status() == 204
    expect store.resize("box", 50, "2027-01-01").int_at("after.stock.pieces") == 600
    late = store.count("2027-01-22", 590).int_at("id")
    expect store.write_off(late, -10).json_at("value_change") == "-1.00"
    expect store.undo(1).status() == 200
    expect store.cancel(8).int_at("after.stock.pieces") == 0
    expect refusal_of("update stock_count set pieces = 1").contains("count_is_only_made_void")
  })
}
