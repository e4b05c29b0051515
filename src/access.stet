// Who is calling, and which rows they may reach. A statement takes each table from one of these
// functions. There is one store, and everyone who is signed in may read all of its books.

import error
import json { Json }
import keys
import sql { Row }
import server/auth
import server/db { Tx }
import server/http { SignedIn }
import server/row_ids
import server/tables
import server/verbs

// ## Callers

// In order of rank, since the library knows a role by its number.
pub type Role = clerk | supervisor | admin
pub Role is Json
pub Role is Row

// The first migration adds this account.
pub const first_admin = 1

data TokenOwner is Row { id: Int, role: Role }

// Whose token a request came with. ADMIN_TOKEN has no hash, since it isn't stored.
pub type Login { account_id: Int, token_hash: [u8; 32]? }

fn Login.name(self) -> Text { "{@account_id}" }

pub fn sign_in(request: http.SignInRequest, admin_token: keys.Key) -> auth.SignIn<Login> {
  proof = auth.verify_key("ADMIN_TOKEN", request.bearer(), admin_token) catch e {
    return auth.key_unavailable(e)
  }

  if proof is not none {
    login = Login { account_id: first_admin, token_hash: none }
    return auth.by_proof_lookup_with_id(proof, _ => :found(login, Int(Role.admin)), Login.name)
  }

  auth.by_hash_with_id(request.bearer(), hash => {
    owner = Accounts.whole().find_by_token<TokenOwner>("token_hash", hash) else return :unknown
    :found(Login { account_id: owner.id, token_hash: hash }, Int(owner.role))
  }, Login.name)
}

pub type Reader = SignedIn<Login>
pub type AdminReader = verbs.HasRole<Login, 2>

// A caller who has at least that role, and whose token can't be replaced until this request's
// transaction has ended. Every table takes one to be written to.
pub check Writer<least> { pub readonly id: Int }

pub type Clerk = Writer<0>
pub type Supervisor = Writer<1>
pub type Admin = Writer<2>

pub Writer<least> is verbs.Caller<Login> {
  checks = ["live_token"]
  role = least

  // An account's writes take turns. With a shared lock, a steady stream of them could keep the
  // token from ever being replaced.
  fn admit(take by: SignedIn<Login>, _given: (), edit tx: Tx) -> Writer<least> {
    if by.id.token_hash is some(hash) {
      _ = tx.one<Int>(
        "select id from {Accounts.whole().shared()} where token_hash = {hash} for no key update"
      ) else fail error.new(401, "That token has been replaced.", code: "token_replaced")
    }

    Writer { id: by.id.account_id }
  }
}

// ## Tables

pub type Accounts {}

Accounts is tables.OfMember {
  name = "account"
  member_column = "id"
}

pub fn accounts(_: AdminReader) -> sql.Rows<Accounts> { Accounts.whole().shared().read_only() }

pub fn accounts_for(_: Admin) -> sql.Writable<Accounts, sql.Everyone> { Accounts.whole().shared() }

pub type Items {}
Items is tables.Shared { name = "item" }

pub Items is row_ids.Table {
  Key = Int
  fn column() -> row_ids.Column { Items.whole().ids_in("id") }
}

pub fn items() -> sql.Rows<Items> { Items.rows().read_only() }

pub fn items_for(_: Supervisor) -> sql.Writable<Items, sql.Everyone> { Items.rows() }

// Each table of an item's books is only writable with one of these. So an item's writes take turns,
// and what a handler has read is still true when it commits.
pub check LockedItem { pub id: Int }

pub fn lock_item<least>(edit tx: Tx, _: Writer<least>, id: Int) -> LockedItem {
  locked = tx.one<Int>("select id from {Items.rows()} where id = {id} for update")
  LockedItem { id: error.found(locked) }
}

pub type PackSizes {}
PackSizes is tables.Shared { name = "pack_size" }

pub PackSizes is row_ids.Table {
  Key = Int
  fn column() -> row_ids.Column { PackSizes.whole().ids_in("id") }
}

pub fn pack_sizes(item_id: Int) -> sql.Rows<PackSizes> {
  PackSizes.rows().where("item_id = {item_id}").read_only()
}

pub fn pack_sizes_for(_: Supervisor, item: LockedItem) -> sql.Writable<PackSizes, sql.Everyone> {
  PackSizes.rows().restrict_to("item_id = {item.id}")
}

pub type Movements {}
Movements is tables.Shared { name = "movement" }

pub Movements is row_ids.Table {
  Key = Int
  fn column() -> row_ids.Column { Movements.whole().ids_in("id") }
}

pub fn movements() -> sql.Rows<Movements> { Movements.rows().read_only() }

pub fn movements_to_add(item: LockedItem) -> sql.Writable<Movements, sql.Everyone> {
  Movements.rows().restrict_to("item_id = {item.id}")
}

pub type Counts {}

Counts is tables.Shared {
  name = "stock_count"
  fixed = ["item_id", "date", "pieces", "counted_by"]
}

pub fn counts() -> sql.Rows<Counts> { Counts.rows().read_only() }

// A void count is only ever listed. Everything else goes by these.
pub fn standing_counts() -> sql.Rows<Counts> {
  Counts.rows().where("voided_by is null").read_only()
}

pub fn counts_to_write(item: LockedItem) -> sql.Writable<Counts, sql.Everyone> {
  Counts.rows().restrict_to("item_id = {item.id}")
}

pub type Corrections {}
Corrections is tables.Shared { name = "correction" }

pub fn corrections(item_id: Int) -> sql.Rows<Corrections> {
  Corrections.rows().where("item_id = {item_id}").read_only()
}

pub fn corrections_for(_: Supervisor, item: LockedItem) -> sql.Writable<Corrections, sql.Everyone> {
  Corrections.rows().restrict_to("item_id = {item.id}")
}

pub type Resizes {}
Resizes is tables.Shared { name = "resize" }

pub fn resizes(item_id: Int) -> sql.Rows<Resizes> {
  Resizes.rows().where("item_id = {item_id}").read_only()
}

pub fn resizes_for(_: Supervisor, item: LockedItem) -> sql.Writable<Resizes, sql.Everyone> {
  Resizes.rows().restrict_to("item_id = {item.id}")
}

pub type WriteOffs {}
WriteOffs is tables.Shared { name = "write_off" }

pub fn write_offs() -> sql.Rows<WriteOffs> { WriteOffs.rows().read_only() }

pub fn standing_write_offs(item_id: Int) -> sql.Rows<WriteOffs> {
  write_offs().where("item_id = {item_id} and undone_by is null")
}

pub fn write_offs_for(_: Supervisor, item: LockedItem) -> sql.Writable<WriteOffs, sql.Everyone> {
  WriteOffs.rows().restrict_to("item_id = {item.id}")
}

pub type Cancellations {}
Cancellations is tables.Shared { name = "cancellation" }

pub fn cancellations(item_id: Int) -> sql.Rows<Cancellations> {
  Cancellations.rows().where("item_id = {item_id}").read_only()
}

pub fn cancellations_for(
  _: Supervisor,
  item: LockedItem,
) -> sql.Writable<Cancellations, sql.Everyone> {
  Cancellations.rows().restrict_to("item_id = {item.id}")
}
