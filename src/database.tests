// These tests write straight to the database, as another program might.
import fake_net
import sql
import time { Date }
import server/db { Schema }
import server/test_db
import ./ledger { Kind, Money }
import ./samples { january }

with fake_net.Network = test_db.network(),
  Net = fake_net.FakeNet {},
  test_db.TestDb = test_db.new(Migrations.steps)

// Account 2 is a clerk, and 3 a supervisor. Entry 2 is twelve boxes that were typed as twelve
// screws, and count 3 finds them. Count 1 came before it, 4 is void, and 5 is of another item.
// Entries 8 and 9 are no part of count 3's gap.
fn books() -> List<sql.Statement> {
  [
    "insert into account (name, role) values ('carl', 'clerk'), ('sue', 'supervisor')",
    "insert into item (code, name) values ('M6', 'screw'), ('M8', 'screw')",
    """
      insert into pack_size (item_id, unit, pieces, valid_from) values
        (1, 'box', 100, '2027-01-01'), (1, 'each', 1, '2027-01-01'), (2, 'box', 100, '2027-01-01')
      """,
    """
      insert into movement (
        id, item_id, kind, date, quantity, unit, pack_size, change, total_paid, reference, booked_by)
      values
        (2, 1, 'receipt', '2027-01-20', 12, 'piece', 1, 12, 60, 'INV-7', 2),
        (8, 1, 'issue', '2027-01-20', 5, 'piece', 1, -5, null, null, 2),
        (9, 2, 'issue', '2027-01-10', 5, 'piece', 1, -5, null, null, 2)
      """,
    """
      insert into stock_count (id, item_id, date, pieces, counted_by) values
        (1, 1, '2027-01-20', 1200, 2), (3, 1, '2027-01-20', 1200, 2),
        (4, 1, '2027-01-20', 1200, 2), (5, 2, '2027-01-20', 1200, 2)
      """,
    "update stock_count set voided_by = 3 where id = 4",
  ]
}

// Sends the statements in one transaction, on top of those books and any `earlier` ones.
fn outcome_of(statements: [sql.Statement], earlier: [sql.Statement] = []) -> Text {
  outcome_after([copy earlier], statements)
}

// Each step is committed before the next, since a write-off closes the books as it's committed.
fn outcome_after(steps: [List<sql.Statement>], statements: [sql.Statement]) -> Text {
  test_db.connect(connection => with db.Pool = db.new_pool(), db.Db = connection {
    for step in [books()] + steps {
      db.transaction(tx => for statement in step { tx.execute(statement) })
    }

    db.transaction(tx => for statement in statements { tx.execute(statement) }) catch e {
      return e.operator_message()
    }

    "accepted"
  })
}

data Entry {
  id: Int,
  role: Text,
  quantity: Int,
  unit: Text,
  pack_size: Int,
  total_paid: Money?,
  item_id: Int = 1,
  original_id: Int = 2,
  kind: Kind = :receipt,
  date: Date = january(20),
  reference: Text? = "INV-7",
  booked_by: Int = 3,
  corrects: Int = 2,
  resize_id: Int? = none,
}

fn Entry.insert(self) -> sql.Statement {
  """
    insert into movement (
      id, role, corrects, original_id, item_id, kind, date,
      quantity, unit, pack_size, change, total_paid, reference, booked_by, resize_id)
    values (
      {@id}, {@role}, {@corrects}, {@original_id}, {@item_id}, {@kind}, {@date},
      {@quantity}, {@unit}, {@pack_size}, {@kind.signed(1) * @quantity * @pack_size},
      {@total_paid}, {@reference}, {@booked_by}, {@resize_id})
    """
}

data Approval {
  item_id: Int = 1,
  count_id: Int = 3,
  reversal_id: Int = 6,
  replacement_id: Int = 7,
  gap_before: Int = 1188,
  gap_after: Int = 0,
  approved_by: Int = 3,
}

fn Approval.insert(self) -> sql.Statement {
  """
    insert into correction (
      item_id, count_id, movement_id, reversal_id, replacement_id,
      gap_before, gap_after, value_before, value_after, approved_by)
    values (
      {@item_id}, {@count_id}, 2, {@reversal_id}, {@replacement_id},
      {@gap_before}, {@gap_after}, 60, 60, {@approved_by})
    """
}

const true_reversal = Entry {
  id: 6,
  role: "reversal",
  quantity: -12,
  unit: "piece",
  pack_size: 1,
  total_paid: -60,
}

const true_replacement = Entry {
  id: 7,
  role: "replacement",
  quantity: 12,
  unit: "box",
  pack_size: 100,
  total_paid: 60,
}

// Corrects entry 2 as the server would, but for what's passed.
fn correct(
  reversal: Entry = true_reversal,
  replacement: Entry = true_replacement,
  approval: Approval = Approval {},
) -> Text {
  outcome_of([reversal.insert(), replacement.insert(), approval.insert()])
}

test "a true correction is accepted" { expect correct() == "accepted" }

test "a receipt of 60.00 can't be reversed as 5.00 and replaced as 999.00" {
  entries: List<sql.Statement> = [
    Entry { ..true_reversal, total_paid: 5 }.insert(),
    Entry { ..true_replacement, total_paid: 999 }.insert(),
  ]
  if each(false, true) {
    expect outcome_of(entries + [Approval {}.insert()]).contains("approval_changes_only_the_unit")
  } else {
    expect outcome_of(entries).contains("entry_rebooked_by_its_approver")
  }
}

test "a reversal is the exact opposite of its entry" {
  reversal = each(
    Entry { ..true_reversal, total_paid: 60 },
    Entry { ..true_reversal, total_paid: -59.99 },
    Entry { ..true_reversal, reference: none },
    Entry { ..true_reversal, quantity: -11 },
    Entry { ..true_reversal, unit: "each" },
    Entry { ..true_reversal, date: january(19) },
    Entry { ..true_reversal, original_id: 8 },
    Entry { ..true_reversal, item_id: 2 },
    Entry { ..true_reversal, kind: :issue, total_paid: none },
  )
  expect correct(reversal).contains("approval_changes_only_the_unit")
}

test "a replacement differs from its entry only in the unit" {
  replacement = each(
    Entry { ..true_replacement, total_paid: 60.01 },
    Entry { ..true_replacement, reference: none },
    Entry { ..true_replacement, quantity: 11 },
    Entry { ..true_replacement, date: january(19) },
    Entry { ..true_replacement, original_id: 8 },
    Entry { ..true_replacement, item_id: 2 },
    Entry { ..true_replacement, kind: :issue, total_paid: none },
  )
  expect correct(replacement: replacement).contains("approval_changes_only_the_unit")
}

test "a reversal and its replacement need a record of their approval" {
  outcome = outcome_of([true_reversal.insert(), true_replacement.insert()])
  expect outcome.contains("entry_rebooked_by_its_approver")
}

test "an approval needs a reversal and a replacement of its own" {
  statements: List<sql.Statement> = each(
    [Approval { reversal_id: 2, replacement_id: 2 }.insert()],
    [true_reversal.insert(), Approval { replacement_id: 2 }.insert()],
    [true_replacement.insert(), Approval { reversal_id: 7 }.insert()],
  )
  expect outcome_of(statements).contains("approval_changes_only_the_unit")
}

test "both entries are booked in the approver's name" {
  (first, second) = each((2, 3), (3, 2), (1, 1))
  outcome = correct(
    Entry { ..true_reversal, booked_by: first },
    Entry { ..true_replacement, booked_by: second },
  )
  expect outcome.contains("entry_rebooked_by_its_approver")
}

test "a clerk can't be the approver" {
  outcome = correct(
    Entry { ..true_reversal, booked_by: 2 },
    Entry { ..true_replacement, booked_by: 2 },
    Approval { approved_by: 2 },
  )
  expect outcome.contains("approver_is_a_supervisor")
}

test "an approval states the true gaps of a later count of that item, which isn't void" {
  approval = each(
    Approval { gap_before: 1189 },
    Approval { gap_after: 1 },
    Approval { count_id: 1 },
    Approval { count_id: 4 },
    Approval { count_id: 5 },
  )
  expect correct(approval: approval).contains("approval_states_the_true_gaps")
}

test "a correction that leaves the gap as it was is refused" {
  same_size = Entry { ..true_replacement, unit: "each", pack_size: 1 }
  outcome = correct(replacement: same_size, approval: Approval { gap_after: 1188 })
  expect outcome.contains("shrinks_the_gap")
}

test "a count can't be changed, even as it's made void, and a void one stays as it is" {
  statement: sql.Statement = each(
    "update stock_count set pieces = 12 where id = 3",
    "update stock_count set voided_by = 3, pieces = 12 where id = 3",
    "update stock_count set voided_by = 3, date = '2027-01-19' where id = 3",
    "update stock_count set voided_by = 3, item_id = 2 where id = 3",
    "update stock_count set voided_by = 3, counted_by = 1 where id = 3",
    "update stock_count set voided_by = 3, id = 99 where id = 3",
    "update stock_count set voided_by = 1 where id = 4",
    "update stock_count set voided_by = null where id = 4",
  )
  expect outcome_of([statement]).contains("count_is_only_made_void")
}

test "a count is made void by a supervisor or an admin" {
  (account, outcome) = each((1, "accepted"), (2, "voider_is_a_supervisor"), (3, "accepted"))
  expect outcome_of(["update stock_count set voided_by = {account} where id = 3"]).contains(outcome)
}

test "a count can't be deleted, even if it's void" {
  id = each(3, 4)
  expect outcome_of(["delete from stock_count where id = {id}"]).contains("count_is_kept")
}

test "a count can't be added as already void in a clerk's name" {
  outcome = outcome_of([
    """
      insert into stock_count (id, item_id, date, pieces, counted_by, voided_by)
      values (99, 1, '2027-01-20', 1200, 2, 2)
      """,
  ])
  expect outcome.contains("count_is_added_standing")
}

test "however it's written, no count ends up void in a clerk's name" {
  (id, first_voider) = (each(3, 4, 99), each<Int?>(none, 2, 3))
  added: sql.Statement = """
    insert into stock_count (id, item_id, date, pieces, counted_by, voided_by)
    values ({id}, 1, '2027-01-20', 1200, 2, {first_voider}) on conflict do nothing
    """
  voided: sql.Statement =
    "update stock_count set voided_by = 2 where id = {id} and voided_by is distinct from 2"
  expect outcome_of([added, voided]).starts_with("it broke the rule")
}

data Resize {
  item_id: Int = 1,
  pieces_before: Int = 1,
  rebooked: Int = 1,
  total_gap_after: Int = 0,
  approved_by: Int = 3,
}

fn Resize.insert(self) -> sql.Statement {
  """
    insert into resize (
      id, item_id, unit, pieces, valid_from, pieces_before, rebooked,
      total_gap_before, total_gap_after, disagreeing_before, disagreeing_after,
      stock_before, stock_after, value_before, value_after, approved_by)
    values (
      1, {@item_id}, 'each', 100, '2027-01-01', {@pieces_before}, {@rebooked},
      0, {@total_gap_after}, 0, 0, 0, 0, 0, 0, {@approved_by})
    """
}

// Entry 10 is twelve of a pack that holds 100, but was entered as holding one.
fn in_packs() -> List<sql.Statement> {
  [
    """
      insert into movement (
        id, item_id, kind, date, quantity, unit, pack_size, change, total_paid, reference, booked_by)
      values (10, 1, 'receipt', '2027-01-19', 12, 'each', 1, 12, 60, 'INV-7', 2)
      """,
  ]
}

fn new_size() -> sql.Statement { "update pack_size set pieces = 100 where unit = 'each'" }

fn in_resize(entry: Entry) -> Entry {
  Entry { ..entry, unit: "each", date: january(19), corrects: 10, original_id: 10, resize_id: 1 }
}

const resize_reversal = in_resize(true_reversal)
const resize_replacement = in_resize(true_replacement)

// Rebooks entry 10 as the server would, but for what's passed.
fn resizing(
  reversal: Entry = resize_reversal,
  replacement: Entry = resize_replacement,
  record: Resize = Resize {},
) -> List<sql.Statement> {
  [record.insert(), new_size(), reversal.insert(), replacement.insert()]
}

test "a true resize is accepted" { expect outcome_of(resizing(), in_packs()) == "accepted" }

test "a resize needs its record, its size, and both new entries for each that the size covers" {
  [record, size, reversal, replacement] = resizing() else panic("it has four parts")
  of_nothing = Resize { rebooked: 0 }.insert()
  (statements, broken) = each<(List<sql.Statement>, Str)>(
    ([size, reversal, replacement], "booked_by_its_resizer"),
    ([of_nothing], "resize_sets_its_size"),
    ([of_nothing, size], "pack size"),
    ([record, size, reversal], "resize_changes_only_the_size"),
    ([record, size, replacement], "pack size"),
  )
  expect outcome_of(statements, in_packs()).contains(broken)
}

fn altered(entry: Entry) -> List<Entry> {
  [
    Entry { ..entry, total_paid: entry.total_paid.map(paid => -paid) },
    Entry { ..entry, reference: none },
    Entry { ..entry, quantity: 2 * entry.quantity },
    Entry { ..entry, kind: :issue, total_paid: none },
  ]
}

fn misplaced(entry: Entry) -> List<Entry> {
  [
    Entry { ..entry, unit: "box", pack_size: 100 },
    Entry { ..entry, date: january(18) },
    Entry { ..entry, original_id: 8 },
  ]
}

test "a resize's entries differ from the one that they rebook only in the size" {
  replacements = altered(resize_replacement) + misplaced(resize_replacement)
  statements = altered(resize_reversal).map(reversal => resizing(reversal))
    + replacements.map(forged => resizing(replacement: forged))
    + [
      resizing(Entry { ..resize_reversal, pack_size: 100 }),
      resizing(record: Resize { pieces_before: 2 }),
    ]
  expect outcome_of(statements[each(0..statements.size)], in_packs())
    .contains("resize_changes_only_the_size")
}

test "a reversal in another unit or place doesn't let an entry keep its old size" {
  reversal = each(misplaced(resize_reversal))
  expect outcome_of(resizing(reversal), in_packs()).contains("pack size")
}

test "a resize is booked in one supervisor's name, and widens no gap" {
  by_clerk = resizing(
    Entry { ..resize_reversal, booked_by: 2 },
    Entry { ..resize_replacement, booked_by: 2 },
    Resize { approved_by: 2 },
  )
  (statements, broken) = each(
    (by_clerk, "resizer_is_a_supervisor"),
    (resizing(Entry { ..resize_reversal, booked_by: 1 }), "booked_by_its_resizer"),
    (resizing(record: Resize { item_id: 2 }), "booked_by_its_resizer"),
    (resizing(record: Resize { total_gap_after: 1 }), "widens_no_gap"),
  )
  expect outcome_of(statements, in_packs()).contains(broken)
}

test "a saved resize can't be changed, added to or passed off as a correction" {
  approval: sql.Statement = """
    insert into correction (
      item_id, count_id, movement_id, reversal_id, replacement_id,
      gap_before, gap_after, value_before, value_after, approved_by)
    values (1, 3, 10, 6, 7, 1176, -12, 60, 60, 1)
    """
  (statement, broken) = each<(sql.Statement, Str)>(
    ("update resize set value_after = 1", "resize_is_final"),
    (Entry { ..true_reversal, id: 11, resize_id: 1 }.insert(), "resize_has_no_other_entries"),
    (approval, "approval_is_not_of_a_resize"),
  )
  expect outcome_of([statement], in_packs() + resizing()).contains(broken)
}

test "a resize can't be deleted, even if it rebooked nothing" {
  expect outcome_of(["delete from resize"], [Resize { rebooked: 0 }.insert(), new_size()])
    .contains("resize_is_kept")
}

data WriteOff {
  id: Int = 1,
  item_id: Int = 1,
  count_id: Int = 3,
  date: Date = january(20),
  gap: Int = 1188,
  value: Money? = 59.40,
  by: Int = 3,
}

fn WriteOff.record(self) -> sql.Statement {
  """
    insert into write_off (
      id, item_id, count_id, date, gap, reason, value, anyway, approved_by,
      total_gap_before, total_gap_after, disagreeing_before, disagreeing_after,
      stock_before, stock_after, value_before, value_after)
    values (
      {@id}, {@item_id}, {@count_id}, {@date}, {@gap}, 'found', {@value}, true, {@by},
      0, 0, 0, 0, 0, 0, 0, 0)
    """
}

// Its id is 20 more than the record's.
fn WriteOff.entry(self) -> sql.Statement {
  """
    insert into movement (
      id, write_off_id, original_id, item_id, kind, date,
      quantity, unit, pack_size, change, total_paid, booked_by)
    values (
      {20 + @id}, {@id}, {@count_id}, {@item_id}, 'write_off', {@date},
      {@gap.abs()}, 'piece', 1, {@gap}, {@value}, {@by})
    """
}

fn WriteOff.reversal(self, corrects: Int = 21) -> sql.Statement {
  """
    insert into movement (
      id, role, corrects, write_off_id, original_id, item_id, kind, date,
      quantity, unit, pack_size, change, total_paid, booked_by)
    values (
      {30 + @id}, 'reversal', {corrects}, {@id}, {@count_id}, {@item_id}, 'write_off', {@date},
      {-@gap.abs()}, 'piece', 1, {-@gap}, {@value.map(value => -value)}, {@by})
    """
}

fn WriteOff.mark_undone(self) -> sql.Statement {
  """
    update write_off set undone_by = {@by}, undone_at = now(), undo_value_change = 0
    where id = {@id}
    """
}

fn WriteOff.save(self) -> List<sql.Statement> { [@record(), @entry()] }

fn WriteOff.undo(self) -> List<sql.Statement> { [@mark_undone(), @reversal(20 + @id)] }

// Count 1 comes just before entry 2, so nothing was on the books.
const at_first_count = WriteOff { id: 2, count_id: 1, gap: 1200 }

fn unlike_the_write_off() -> List<WriteOff> {
  [
    WriteOff { gap: 1187 },
    WriteOff { gap: -1188, value: none },
    WriteOff { value: 59.41 },
    WriteOff { count_id: 2 },
    WriteOff { date: january(19) },
    WriteOff { item_id: 2 },
    WriteOff { by: 1 },
  ]
}

test "a true write-off is accepted" { expect outcome_of(WriteOff {}.save()) == "accepted" }

test "half a write-off is refused, and so is an entry that differs from its record" {
  right = WriteOff {}
  forged = unlike_the_write_off()
  (statements, broken) = each<(List<sql.Statement>, Str)>(
    ([right.entry()], "write_off_is_recorded"),
    ([right.record()], "write_off_is_whole"),
    ([right.record(), forged[each(0..forged.size)].entry()], "write_off_is_whole"),
  )
  expect outcome_of(statements).contains(broken)
}

test "a write-off closes the whole gap of that item's count, which isn't void, for a supervisor" {
  (forged, broken) = each(
    (WriteOff { gap: 1187 }, "write_off_closes_its_gap"),
    (WriteOff { count_id: 1 }, "write_off_closes_its_gap"),
    (WriteOff { count_id: 4 }, "write_off_closes_its_gap"),
    (WriteOff { count_id: 5 }, "write_off_closes_its_gap"),
    (WriteOff { date: january(19) }, "write_off_closes_its_gap"),
    (WriteOff { value: none }, "converted_exactly"),
    (WriteOff { by: 2 }, "write_off_is_a_supervisors"),
  )
  expect outcome_of(forged.save()).contains(broken)
}

fn issue_on(day: time.Day, item_id: Int = 1) -> sql.Statement {
  """
    insert into movement (id, item_id, kind, date, quantity, unit, pack_size, change, booked_by)
    values (40, {item_id}, 'issue', {january(day)}, 1, 'piece', 1, -1, 2)
    """
}

test "closed books take no entry, and their count stays, until the write-off is undone" {
  (statements, broken) = each<(List<sql.Statement>, Str)>(
    ([issue_on(19)], "closed_books_take_no_entry"),
    (resizing(), "closed_books_take_no_entry"),
    (WriteOff { ..at_first_count, gap: 1188 }.save(), "closed_books_take_no_entry"),
    (["update stock_count set voided_by = 3 where id = 3"], "written_off_count_stands"),
    ([issue_on(20)], "accepted"),
    ([issue_on(19, item_id: 2)], "accepted"),
    (["update stock_count set voided_by = 3 where id = 1"], "accepted"),
  )
  closing = WriteOff { gap: 1176 }
  if each(false, true) {
    expect outcome_after([in_packs(), closing.save()], statements).contains(broken)
  } else {
    expect outcome_after([in_packs(), closing.save(), closing.undo()], statements) == "accepted"
  }
}

test "an undo is its record and the entry's exact opposite, in one supervisor's name" {
  right = WriteOff {}
  forged = unlike_the_write_off()
  (statements, broken) = each<(List<sql.Statement>, Str)>(
    (right.undo(), "accepted"),
    (WriteOff { by: 2 }.undo(), "undoer_is_a_supervisor"),
    ([right.mark_undone()], "write_off_is_whole"),
    ([right.reversal()], "write_off_is_whole"),
    ([right.mark_undone(), right.reversal(corrects: 2)], "write_off_is_whole"),
    ([right.mark_undone(), forged[each(0..forged.size)].reversal()], "write_off_is_whole"),
    (["update write_off set undone_by = 3", right.reversal()], "undo_is_recorded"),
  )
  expect outcome_of(statements, right.save()).contains(broken)
}

test "a write-off can't be undone behind a later one" {
  later = WriteOff { gap: -12, value: none }
  expect outcome_after([at_first_count.save(), later.save()], at_first_count.undo())
    .contains("closed_books_take_no_entry")
}

test "a write-off's record can't be deleted or changed, even as it's undone" {
  right = WriteOff {}
  edited: sql.Statement = """
    update write_off set undone_by = 3, undone_at = now(), undo_value_change = 0, reason = 'lost'
    """
  (statements, is_undone, broken) = each<(List<sql.Statement>, Bool, Str)>(
    (["delete from write_off"], each(false, true), "write_off_is_recorded"),
    (["update write_off set value_after = 1"], false, "write_off_is_only_undone"),
    ([edited, right.reversal()], false, "write_off_is_only_undone"),
    (["update write_off set undo_value_change = 1"], true, "write_off_is_only_undone"),
  )
  undo = if is_undone { right.undo() } else { [] }
  expect outcome_after([right.save(), undo], statements).contains(broken)
}

data Cancellation {
  item_id: Int = 1,
  movement_id: Int = 2,
  reversal_id: Int = 6,
  stock_change: Int = -12,
  approved_by: Int = 3,
}

fn Cancellation.insert(self) -> sql.Statement {
  """
    insert into cancellation (
      item_id, movement_id, reversal_id, reason, approved_by,
      total_gap_before, total_gap_after, disagreeing_before, disagreeing_after,
      stock_before, stock_after, value_before, value_after)
    values (
      {@item_id}, {@movement_id}, {@reversal_id}, 'twice', {@approved_by},
      0, 0, 0, 0, 7, {7 + @stock_change}, 0, 0)
    """
}

// Cancels entry 2 as the server would, but for what's passed.
fn cancelling(
  reversal: Entry = true_reversal,
  record: Cancellation = Cancellation {},
) -> List<sql.Statement> {
  [reversal.insert(), record.insert()]
}

test "a true cancellation is accepted" { expect outcome_of(cancelling()) == "accepted" }

test "half a cancellation is refused, and so is one that's in a clerk's name" {
  by_clerk = cancelling(Entry { ..true_reversal, booked_by: 2 }, Cancellation { approved_by: 2 })
  (statements, broken) = each<(List<sql.Statement>, Str)>(
    ([true_reversal.insert()], "entry_rebooked_by_its_approver"),
    ([Cancellation { reversal_id: 2 }.insert()], "cancellation_only_reverses_its_entry"),
    (by_clerk, "canceller_is_a_supervisor"),
  )
  expect outcome_of(statements).contains(broken)
}

test "a cancellation's reversal is the exact opposite of its entry, and its record agrees" {
  reversals = altered(true_reversal) + misplaced(true_reversal) + [
    Entry { ..true_reversal, unit: "each" },
    Entry { ..true_reversal, pack_size: 2 },
    Entry { ..true_reversal, item_id: 2 },
    Entry { ..true_reversal, booked_by: 1 },
  ]
  records = [Cancellation { item_id: 2 }, Cancellation { stock_change: 12 }]
  statements = reversals.map(reversal => cancelling(reversal))
    + records.map(forged => cancelling(record: forged))
  expect outcome_of(statements[each(0..statements.size)])
    .contains("cancellation_only_reverses_its_entry")
}

test "a reversal can't be cancelled, even by another with its own sign" {
  again = Entry { ..true_reversal, id: 11, corrects: 6, total_paid: 60 }
  record = Cancellation { movement_id: 6, reversal_id: 11, stock_change: 12 }
  expect outcome_of(cancelling(again, record), cancelling())
    .contains("cancellation_only_reverses_its_entry")
}

test "a saved cancellation can't be changed, deleted or repeated, and its entry isn't restored" {
  (statements, broken) = each<(List<sql.Statement>, Str)>(
    (["update cancellation set reason = 'lost'"], "cancellation_is_final"),
    (["delete from cancellation"], "cancellation_is_kept"),
    ([Cancellation {}.insert()], "cancellation_movement_id_key"),
    ([true_replacement.insert()], "entry_rebooked_by_its_approver"),
    ([true_replacement.insert(), Approval {}.insert()], "cancelled_entry_is_not_corrected"),
  )
  expect outcome_of(statements, cancelling()).contains(broken)
}

test "a resize can't restore a cancelled entry" {
  cancelled =
    cancelling(Entry { ..resize_reversal, resize_id: none }, Cancellation { movement_id: 10 })
  restored: List<sql.Statement> = [Resize {}.insert(), new_size(), resize_replacement.insert()]
  expect outcome_of(restored, in_packs() + cancelled).contains("resize_changes_only_the_size")
}

test "a correction, a resize or an undo can't be passed off as a cancellation" {
  corrected: List<sql.Statement> = [
    true_reversal.insert(),
    true_replacement.insert(),
    Approval {}.insert(),
  ]
  undone = Cancellation { movement_id: 21, reversal_id: 31, stock_change: -1188 }
  (earlier, record) = each<(List<List<sql.Statement>>, Cancellation)>(
    ([corrected], Cancellation {}),
    ([in_packs() + resizing()], Cancellation { movement_id: 10 }),
    ([WriteOff {}.save(), WriteOff {}.undo()], undone),
  )
  expect outcome_after(earlier, [record.insert()]).contains("cancellation_only_reverses_its_entry")
}

test "an entry in closed books can't be cancelled" {
  expect outcome_of(cancelling(), WriteOff {}.save()).contains("closed_books_take_no_entry")
}

data StandIn {
  id: Int = 50,
  in_place_of: Int? = 2,
  original_id: Int? = 2,
  item_id: Int = 1,
  date: Date = january(20),
}

fn StandIn.insert(self) -> sql.Statement {
  """
    insert into movement (
      id, in_place_of, original_id, item_id, date, kind, quantity, unit, pack_size, change, booked_by)
    values ({@id}, {@in_place_of}, {@original_id}, {@item_id}, {@date}, 'issue', 1, 'piece', 1, -1, 2)
    """
}

test "a movement takes only the place of a cancelled entry of its item and date, and only once" {
  (entries, broken) = each<(List<StandIn>, Str)>(
    ([StandIn {}], "accepted"),
    ([StandIn {}, StandIn { id: 51 }], "place_is_taken_once"),
    ([StandIn { in_place_of: 8, original_id: 8 }], "in_place_of_a_cancelled_entry"),
    ([StandIn { in_place_of: 6 }], "in_place_of_a_cancelled_entry"),
    ([StandIn { in_place_of: none }], "has_an_original"),
    ([StandIn { original_id: none }], "has_an_original"),
    ([StandIn { original_id: 8 }], "movement_takes_that_very_place"),
    ([StandIn { item_id: 2 }], "movement_takes_that_very_place"),
    ([StandIn { date: january(19) }], "movement_takes_that_very_place"),
  )
  expect outcome_of(entries.map(entry => entry.insert()), cancelling()).contains(broken)
}

test "a place in closed books can't be taken" {
  expect outcome_after([cancelling(), WriteOff { gap: 1200 }.save()], [StandIn {}.insert()])
    .contains("closed_books_take_no_entry")
}
