// The tables, and the rules that the database itself keeps.
import server/db
import server/idempotency_sql

pub type Migrations {}

// At startup the server runs any of these that it hasn't run before. To change a table, add a step
// at the end, and never edit one that has run.
pub Migrations is db.Schema {
  steps = [
    // Another app has another id, so neither starts on the other's database. Only change it if you
    // copy this project to begin a new app.
    db.app_id("785483088d224746"),
    idempotency_sql.create_table,
    db.step(
      "create_account",
      """
        create table account (
          id bigserial primary key,
          name text not null,
          role text not null,
          token_hash bytea unique);
        insert into account (name, role) values ('admin', 'admin')
        """,
    ),
    db.step(
      "create_item",
      "create table item (id bigserial primary key, code text not null unique, name text not null)",
    ),
    db.step(
      "create_pack_size",
      """
        create table pack_size (
          id bigserial primary key,
          item_id bigint not null references item,
          unit text not null check (unit <> 'piece'),
          pieces bigint not null check (pieces > 0),
          valid_from date not null,
          unique (item_id, unit, valid_from))
        """,
    ),
  ]
}
