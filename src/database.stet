// The tables, and the rules that the database itself keeps. Later steps change earlier ones, so
// see the top of movements.stet for the `movement` table and its rules as they are today.
import server/db
import server/db_rules
import server/idempotency_sql

pub type Migrations {}

// At startup the server runs any of these that it hasn't run before. To change a table, add a step
// at the end, and never edit one that has run.
pub Migrations is db.Schema {
  steps = [
    // Another app has another id, so neither starts on the other's database. Only change it if you
    // copy this project to begin a new app.
    db.app_id("785483088d224746"),
    idempotency_sql.create_table,
    db.step(
      "create_account",
      """
        create table account (
          id bigserial primary key,
          name text not null,
          role text not null,
          token_hash bytea unique);
        insert into account (name, role) values ('admin', 'admin')
        """,
    ),
    db.step(
      "create_item",
      "create table item (id bigserial primary key, code text not null unique, name text not null)",
    ),
    db.step(
      "create_pack_size",
      """
        create table pack_size (
          id bigserial primary key,
          item_id bigint not null references item,
          unit text not null check (unit <> 'piece'),
          pieces bigint not null check (pieces > 0),
          valid_from date not null,
          unique (item_id, unit, valid_from))
        """,
    ),
    db.step(
      "create_movement",
      """
        create sequence entry_id;
        create table movement (
          id bigint primary key default nextval('entry_id'),
          item_id bigint not null references item,
          kind text not null check (kind in ('receipt', 'issue')),
          date date not null,
          quantity bigint not null check (quantity <> 0),
          unit text not null,
          pack_size bigint not null,
          change bigint not null,
          total_paid numeric(12, 2),
          reference text,
          booked_by bigint not null references account,
          booked_at timestamptz not null default now(),
          constraint converted_exactly
            check (change = quantity * pack_size * case kind when 'receipt' then 1 else -1 end),
          constraint receipts_are_priced check ((kind = 'receipt') = (total_paid is not null)));
        create index movement_in_order on movement (item_id, date, id) include (change);
        create index movement_by_unit on movement (item_id, unit)
        """,
    ),
    db_rules.on_update("movement_is_final", "movement", "false"),
    db_rules.on_delete("movement_is_kept", "movement", "false"),
    db_rules.always(
      "movement_has_size_in_force",
      "movement",
      """
        pack_size = case when unit = 'piece' then 1 else (
          select size.pieces from pack_size size
          where size.item_id = movement.item_id and size.unit = movement.unit
            and size.valid_from <= movement.date
          order by size.valid_from desc limit 1) end
        """,
      message: "That would change the pack size of a movement that's already booked.",
    ),
    db.step(
      "create_stock_count",
      """
        create table stock_count (
          id bigint primary key default nextval('entry_id'),
          item_id bigint not null references item,
          date date not null,
          pieces bigint not null check (pieces >= 0),
          counted_by bigint not null references account,
          voided_by bigint references account);
        create index stock_count_in_order on stock_count (item_id, date, id)
        """,
    ),
    // A reversal and a replacement name the entry that they correct, and take the original's
    // `place` among that day's entries. Those differ once a replacement is itself corrected.
    db.step(
      "create_correction",
      """
        alter table movement
          add role text not null default 'original'
            check (role in ('original', 'reversal', 'replacement')),
          add corrects bigint references movement,
          add original_id bigint references movement,
          add place bigint not null generated always as (coalesce(original_id, id)) stored,
          add constraint corrected_once unique (corrects, role),
          add constraint corrects_an_entry check ((role = 'original') = (corrects is null)),
          add constraint has_an_original check ((role = 'original') = (original_id is null)),
          add constraint reversals_are_negative check ((role = 'reversal') = (quantity < 0));
        drop index movement_in_order;
        create index movement_in_order on movement (item_id, date, place, id) include (change, role);
        create table correction (
          id bigserial primary key,
          item_id bigint not null references item,
          count_id bigint not null references stock_count,
          movement_id bigint not null unique references movement,
          reversal_id bigint not null references movement,
          replacement_id bigint not null references movement,
          gap_before bigint not null,
          gap_after bigint not null,
          value_before numeric(18, 2) not null,
          value_after numeric(18, 2) not null,
          value_change numeric(18, 2) not null
            generated always as (value_after - value_before) stored,
          approved_by bigint not null references account,
          approved_at timestamptz not null default now(),
          constraint shrinks_the_gap check (abs(gap_after) < abs(gap_before)));
        create index correction_by_item on correction (item_id, id)
        """,
    ),
    db_rules.on_insert(
      "reversal_cancels_and_is_replaced",
      "movement",
      """
        new.role = 'original' or exists (
          select 1 from movement wrong, movement reversal, movement replacement
          where wrong.id = new.corrects and wrong.role <> 'reversal'
            and reversal.corrects = new.corrects and reversal.role = 'reversal'
            and replacement.corrects = new.corrects and replacement.role = 'replacement'
            and reversal.change = -wrong.change and replacement.quantity = wrong.quantity
            and new.item_id = wrong.item_id and new.kind = wrong.kind
            and new.date = wrong.date and new.place = wrong.place)
        """,
    ),
    db_rules.on_update("correction_is_final", "correction", "false"),
    db_rules.on_delete("correction_is_kept", "correction", "false"),
    // A reversal or a replacement is booked by whoever approved it. So the rules about those
    // entries can be put on the approval. Like those rules, this key leaves the stored rows unread.
    db.step(
      "require_approval",
      """
        alter table correction add unique (movement_id, approved_by);
        alter table movement add constraint booked_by_its_approver
          foreign key (corrects, booked_by) references correction (movement_id, approved_by)
          deferrable initially deferred not valid
        """,
    ),
    db_rules.on_insert(
      "approver_is_a_supervisor",
      "correction",
      "(select role from account where id = new.approved_by) in ('supervisor', 'admin')",
    ),
    // In these two rules, each table is tied to `new.item_id`. Without that, the writers of
    // different items would take turns.
    db_rules.on_insert(
      "approval_changes_only_the_unit",
      "correction",
      """
        exists (
          select 1 from movement wrong, movement reversal, movement replacement
          where wrong.item_id = new.item_id and wrong.id = new.movement_id
            and reversal.item_id = new.item_id and reversal.id = new.reversal_id
            and replacement.item_id = new.item_id and replacement.id = new.replacement_id
            and wrong.role <> 'reversal'
            and (reversal.role, reversal.corrects, reversal.kind, reversal.date, reversal.place,
                reversal.reference, reversal.quantity, reversal.total_paid, reversal.unit,
                reversal.change)
              is not distinct from ('reversal', wrong.id, wrong.kind, wrong.date, wrong.place,
                wrong.reference, -wrong.quantity, -wrong.total_paid, wrong.unit, -wrong.change)
            and (replacement.role, replacement.corrects, replacement.kind, replacement.date,
                replacement.place, replacement.reference, replacement.quantity,
                replacement.total_paid)
              is not distinct from ('replacement', wrong.id, wrong.kind, wrong.date, wrong.place,
                wrong.reference, wrong.quantity, wrong.total_paid))
        """,
    ),
    // With `shrinks_the_gap`, this checks that the gap really shrank. It reads the books as they
    // are at the commit, so each correction of an item needs a transaction of its own.
    db_rules.on_insert(
      "approval_states_the_true_gaps",
      "correction",
      """
        exists (
          select 1 from stock_count counted, movement earlier
          where counted.item_id = new.item_id and counted.id = new.count_id
            and counted.voided_by is null and earlier.item_id = new.item_id
            and (earlier.date, earlier.place) < (counted.date, counted.id)
          group by counted.pieces
          having new.gap_after = counted.pieces - sum(earlier.change)
            and new.gap_before = counted.pieces - sum(earlier.change)
              filter (where earlier.id not in (new.reversal_id, new.replacement_id)))
        """,
    ),
    db_rules.drop("reversal_cancels_and_is_replaced"),
    db_rules.on_update(
      "count_is_only_made_void",
      "stock_count",
      """
        old.voided_by is null and new.voided_by is not null
          and (new.id, new.item_id, new.date, new.pieces, new.counted_by)
            = (old.id, old.item_id, old.date, old.pieces, old.counted_by)
        """,
    ),
    db_rules.on_update(
      "voider_is_a_supervisor",
      "stock_count",
      "(select role from account where id = new.voided_by) in ('supervisor', 'admin')",
    ),
    db_rules.on_delete("count_is_kept", "stock_count", "false"),
    // The first admin signs in by ADMIN_TOKEN alone, so changing that setting ends their access.
    db.step(
      "first_admin_has_no_token",
      """
        update account set token_hash = null where id = 1;
        alter table account
          add constraint first_admin_has_no_token check (id <> 1 or token_hash is null)
        """,
    ),
    // So the only way to be void is by an update, which `voider_is_a_supervisor` checks.
    db_rules.on_insert("count_is_added_standing", "stock_count", "new.voided_by is null"),
    db.step(
      "index_movement_by_unit_in_order",
      """
        create index concurrently if not exists movement_by_unit_in_order
        on movement (item_id, unit, date, place)
        """,
    ),
    db.step("drop_movement_by_unit", "drop index concurrently if exists movement_by_unit"),
    // A reversed entry and its reversal keep the size that they were booked with. They're matched
    // by the columns of every index that begins with the item, so whichever Postgres picks is
    // quick.
    db_rules.always(
      "standing_entry_has_size_in_force",
      "movement",
      """
        role = 'reversal'
          or pack_size = case when unit = 'piece' then 1 else (
            select size.pieces from pack_size size
            where size.item_id = movement.item_id and size.unit = movement.unit
              and size.valid_from <= movement.date
            order by size.valid_from desc limit 1) end
          or exists (
            select 1 from movement reversal
            where reversal.item_id = movement.item_id and reversal.unit = movement.unit
              and reversal.date = movement.date and reversal.place = movement.place
              and reversal.corrects = movement.id and reversal.role = 'reversal')
        """,
      message: "That would change the pack size of a movement that's already booked.",
    ),
    db_rules.drop("movement_has_size_in_force"),
    // It doesn't refer to its pack size, which may be replaced or removed later.
    db.step(
      "create_resize",
      """
        create table resize (
          id bigserial primary key,
          item_id bigint not null references item,
          unit text not null,
          pieces bigint not null,
          valid_from date not null,
          pieces_before bigint not null,
          rebooked bigint not null,
          total_gap_before bigint not null,
          total_gap_after bigint not null,
          disagreeing_before bigint not null,
          disagreeing_after bigint not null,
          stock_before bigint not null,
          stock_after bigint not null,
          value_before numeric(18, 2) not null,
          value_after numeric(18, 2) not null,
          approved_by bigint not null references account,
          approved_at timestamptz not null default now(),
          unique (id, item_id, approved_by),
          constraint widens_no_gap check (total_gap_after <= total_gap_before));
        create index resize_by_item on resize (item_id, id)
        """,
    ),
    db.step(
      "add_movement_resize",
      """
        alter table movement
          add resize_id bigint,
          add constraint booked_by_its_resizer foreign key (resize_id, item_id, booked_by)
            references resize (id, item_id, approved_by) not valid
        """,
    ),
    db.step(
      "index_movement_by_resize",
      """
        create index concurrently if not exists movement_by_resize on movement (resize_id)
        where resize_id is not null
        """,
    ),
    db_rules.on_update("resize_is_final", "resize", "false"),
    db_rules.on_delete("resize_is_kept", "resize", "false"),
    db_rules.on_insert(
      "resizer_is_a_supervisor",
      "resize",
      "(select role from account where id = new.approved_by) in ('supervisor', 'admin')",
    ),
    // `standing_entry_has_size_in_force` then sees to it that no entry was left out.
    db_rules.on_insert(
      "resize_sets_its_size",
      "resize",
      """
        exists (
          select 1 from pack_size size
          where size.item_id = new.item_id and size.unit = new.unit
            and size.valid_from = new.valid_from and size.pieces = new.pieces)
        """,
    ),
    // A rebooked entry, its reversal and its replacement make a group of three that agree. Unlike a
    // join, grouping reads the books once whatever Postgres guesses about their size.
    db_rules.on_insert(
      "resize_changes_only_the_size",
      "resize",
      """
        new.rebooked = (
          select count(*) from (
            select 1 from movement entry
            where entry.item_id = new.item_id and entry.unit = new.unit
              and entry.date >= new.valid_from
              and (entry.role <> 'reversal' or entry.resize_id = new.id)
            group by case when entry.resize_id = new.id then entry.corrects else entry.id end,
              entry.kind, entry.date, entry.place, entry.reference, abs(entry.quantity),
              case entry.role when 'reversal' then -entry.total_paid else entry.total_paid end
            having count(*) = 3 and bool_and(entry.pack_size = case
              when entry.resize_id = new.id and entry.role = 'replacement' then new.pieces
              else new.pieces_before end)) whole)
        """,
    ),
    db_rules.always(
      "resize_has_no_other_entries",
      "resize",
      "2 * rebooked = (select count(*) from movement where movement.resize_id = resize.id)",
    ),
    // These two take over from the key of that name, which had no way to leave out a resize's
    // entries.
    db_rules.on_insert(
      "booked_by_its_approver",
      "movement",
      """
        new.role = 'original' or new.resize_id is not null or exists (
          select 1 from correction
          where correction.movement_id = new.corrects and correction.approved_by = new.booked_by)
        """,
    ),
    db_rules.on_insert(
      "approval_is_not_of_a_resize",
      "correction",
      """
        not exists (
          select 1 from movement
          where movement.item_id = new.item_id and movement.corrects = new.movement_id
            and movement.resize_id is not null)
        """,
    ),
    db.step("drop_approval_key", "alter table movement drop constraint booked_by_its_approver"),
    // A write-off stands until it has an `undone_by`.
    db.step(
      "create_write_off",
      """
        create table write_off (
          id bigserial primary key,
          item_id bigint not null references item,
          count_id bigint not null references stock_count,
          date date not null,
          gap bigint not null,
          reason text not null,
          value numeric(12, 2),
          anyway boolean not null,
          total_gap_before bigint not null,
          total_gap_after bigint not null,
          disagreeing_before bigint not null,
          disagreeing_after bigint not null,
          stock_before bigint not null,
          stock_after bigint not null,
          value_before numeric(18, 2) not null,
          value_after numeric(18, 2) not null,
          approved_by bigint not null references account,
          approved_at timestamptz not null default now(),
          undone_by bigint references account,
          undone_at timestamptz,
          undo_value_change numeric(18, 2),
          constraint undo_is_recorded
            check (num_nulls(undone_by, undone_at, undo_value_change) in (0, 3)));
        create index write_off_by_item on write_off (item_id, id);
        create unique index write_off_standing on write_off (item_id, date, count_id)
        where undone_by is null
        """,
    ),
    // A write-off's entry has its count's id as its `original_id`, and so as its `place`, since no
    // other number need be free between that count and the entry before it. That column therefore
    // loses its key, but a rule checks the place of each entry that has one. The stored rows met
    // these checks in a stricter form.
    db.step(
      "add_movement_write_off",
      """
        alter table movement
          add write_off_id bigint,
          add constraint write_off_is_recorded foreign key (write_off_id) references write_off
            not valid,
          drop constraint movement_original_id_fkey,
          drop constraint movement_kind_check,
          add constraint movement_kind_check check (case
            when write_off_id is null then kind in ('receipt', 'issue')
            else kind = 'write_off' and unit = 'piece' and pack_size = 1 end) not valid,
          drop constraint has_an_original,
          add constraint has_an_original
            check ((role = 'original' and kind <> 'write_off') = (original_id is null)) not valid,
          drop constraint receipts_are_priced,
          add constraint receipts_are_priced
            check (kind = 'write_off' or (kind = 'receipt') = (total_paid is not null)) not valid,
          drop constraint converted_exactly,
          add constraint converted_exactly check (
            change = quantity * pack_size * case when total_paid is null then -1 else 1 end
            ) not valid
        """,
    ),
    db.step(
      "index_movement_by_write_off",
      """
        create index concurrently if not exists movement_by_write_off on movement (write_off_id)
        where write_off_id is not null
        """,
    ),
    db_rules.on_delete("write_off_is_kept", "write_off", "false"),
    db_rules.on_update(
      "write_off_is_only_undone",
      "write_off",
      """
        old.undone_by is null and new.undone_by is not null
          and (new.id, new.item_id, new.count_id, new.date, new.gap, new.reason, new.value,
              new.anyway, new.total_gap_before, new.total_gap_after, new.disagreeing_before,
              new.disagreeing_after, new.stock_before, new.stock_after, new.value_before,
              new.value_after, new.approved_by, new.approved_at)
            is not distinct from (old.id, old.item_id, old.count_id, old.date, old.gap, old.reason,
              old.value, old.anyway, old.total_gap_before, old.total_gap_after,
              old.disagreeing_before, old.disagreeing_after, old.stock_before, old.stock_after,
              old.value_before, old.value_after, old.approved_by, old.approved_at)
        """,
    ),
    db_rules.on_insert(
      "write_off_is_a_supervisors",
      "write_off",
      """
        new.undone_by is null
          and (select role from account where id = new.approved_by) in ('supervisor', 'admin')
        """,
    ),
    db_rules.on_update(
      "undoer_is_a_supervisor",
      "write_off",
      "(select role from account where id = new.undone_by) in ('supervisor', 'admin')",
    ),
    // It has its entry, that entry's reversal once it's undone, and no others.
    db_rules.always(
      "write_off_is_whole",
      "write_off",
      """
        (select count(*) = case when write_off.undone_by is null then 1 else 2 end
            and count(distinct coalesce(entry.corrects, entry.id)) = 1
            and bool_and((entry.item_id, entry.date, entry.place)
              = (write_off.item_id, write_off.date, write_off.count_id))
            and bool_and(case entry.role
              when 'original' then (entry.change, entry.total_paid, entry.booked_by)
                is not distinct from (write_off.gap, write_off.value, write_off.approved_by)
              when 'reversal' then (-entry.change, -entry.total_paid, entry.booked_by)
                is not distinct from (write_off.gap, write_off.value, write_off.undone_by)
              else false end)
          from movement entry where entry.write_off_id = write_off.id)
        """,
    ),
    // This takes over from `booked_by_its_approver`, and leaves an undo's reversal to the rule
    // above.
    db_rules.on_insert(
      "rebooked_by_its_approver",
      "movement",
      """
        new.role = 'original' or new.resize_id is not null or new.write_off_id is not null or exists (
          select 1 from correction
          where correction.movement_id = new.corrects and correction.approved_by = new.booked_by)
        """,
    ),
    db_rules.drop("booked_by_its_approver"),
    // The count agrees at first, and the next two rules keep it so. They read the books as they are
    // at the commit, so each write-off needs a transaction of its own.
    db_rules.on_insert(
      "write_off_closes_its_gap",
      "write_off",
      """
        exists (
          select 1 from stock_count counted, movement earlier
          where counted.item_id = new.item_id and counted.id = new.count_id
            and counted.date = new.date and counted.voided_by is null
            and earlier.item_id = new.item_id
            and (earlier.date, earlier.place) <= (counted.date, counted.id)
          group by counted.pieces having counted.pieces = sum(earlier.change))
        """,
    ),
    db_rules.on_insert(
      "closed_books_take_no_entry",
      "movement",
      """
        not exists (
          select 1 from write_off
          where write_off.item_id = new.item_id and write_off.undone_by is null
            and (write_off.date, write_off.count_id) >= (new.date, new.place)
            and write_off.id is distinct from new.write_off_id)
        """,
    ),
    db_rules.on_update(
      "written_off_count_stands",
      "stock_count",
      """
        not exists (
          select 1 from write_off
          where write_off.item_id = new.item_id and write_off.undone_by is null
            and write_off.count_id = new.id)
        """,
    ),
    db.step(
      "create_cancellation",
      """
        create table cancellation (
          id bigserial primary key,
          item_id bigint not null references item,
          movement_id bigint not null unique references movement,
          reversal_id bigint not null references movement,
          reason text not null,
          total_gap_before bigint not null,
          total_gap_after bigint not null,
          disagreeing_before bigint not null,
          disagreeing_after bigint not null,
          stock_before bigint not null,
          stock_after bigint not null,
          value_before numeric(18, 2) not null,
          value_after numeric(18, 2) not null,
          approved_by bigint not null references account,
          approved_at timestamptz not null default now());
        create index cancellation_by_item on cancellation (item_id, id)
        """,
    ),
    db_rules.on_update("cancellation_is_final", "cancellation", "false"),
    db_rules.on_delete("cancellation_is_kept", "cancellation", "false"),
    db_rules.on_insert(
      "canceller_is_a_supervisor",
      "cancellation",
      "(select role from account where id = new.approved_by) in ('supervisor', 'admin')",
    ),
    // The entry and its reversal are exact opposites, and there's no replacement. This names
    // `movement` just once, since each mention slows every booking.
    db_rules.on_insert(
      "cancellation_only_reverses_its_entry",
      "cancellation",
      """
        (select count(*) = 2
            and count(distinct (entry.kind, entry.date, entry.place, entry.reference, entry.unit,
              entry.pack_size, case when entry.id = new.movement_id
                then (entry.quantity, entry.total_paid)
                else (-entry.quantity, -entry.total_paid) end)) = 1
            and bool_and(case when entry.id = new.movement_id
              then entry.kind <> 'write_off' and new.stock_after = new.stock_before - entry.change
              else (entry.id, entry.role, entry.booked_by)
                = (new.reversal_id, 'reversal', new.approved_by) end)
          from movement entry
          where entry.item_id = new.item_id
            and (entry.id = new.movement_id or entry.corrects = new.movement_id))
        """,
    ),
    // A resize can't give it a replacement either, since that needs a reversal of its own.
    db_rules.on_insert(
      "cancelled_entry_is_not_corrected",
      "correction",
      "not exists (select 1 from cancellation where cancellation.movement_id = new.movement_id)",
    ),
    // This takes over from `rebooked_by_its_approver`, and also allows a cancellation's reversal.
    db_rules.on_insert(
      "entry_rebooked_by_its_approver",
      "movement",
      """
        new.role = 'original' or new.resize_id is not null or new.write_off_id is not null
          or exists (
            select 1 from correction
            where correction.movement_id = new.corrects and correction.approved_by = new.booked_by)
          or exists (
            select 1 from cancellation
            where cancellation.movement_id = new.corrects and cancellation.reversal_id = new.id)
        """,
    ),
    db_rules.drop("rebooked_by_its_approver"),
    // A movement that's booked in a cancelled entry's place has that as its `original_id`. The
    // stored rows met this check in a stricter form.
    db.step(
      "add_movement_in_place_of",
      """
        alter table movement
          add in_place_of bigint,
          add constraint in_place_of_a_cancelled_entry foreign key (in_place_of)
            references cancellation (movement_id) not valid,
          drop constraint has_an_original,
          add constraint has_an_original check (
            (role = 'original' and kind <> 'write_off' and in_place_of is null)
              = (original_id is null)) not valid
        """,
    ),
    db.step(
      "index_movement_by_in_place_of",
      """
        create unique index concurrently if not exists place_is_taken_once
        on movement (item_id, in_place_of) where in_place_of is not null
        """,
    ),
    db_rules.on_insert(
      "movement_takes_that_very_place",
      "movement",
      """
        new.in_place_of is null or new.role = 'original' and new.kind <> 'write_off' and exists (
          select 1 from movement cancelled
          where cancelled.item_id = new.item_id and cancelled.id = new.in_place_of
            and cancelled.date = new.date and cancelled.place = new.place)
        """,
    ),
  ]
}
