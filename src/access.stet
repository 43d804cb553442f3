// Who is calling, and which rows they may reach. A statement takes each table from one of these
// functions, so a handler can't write what its caller may not.

import error
import keys
import sql { Row }
import server/auth
import server/db { Tx }
import server/http { SignedIn, Staff }
import server/tables
import server/verbs
import ./ids { DeviceName }

// ## Callers

// In order of rank, since the library knows a role by its number.
pub type Role = device | office

// Who signed in. A device also keeps its token's hash, since that may be replaced during a request.
pub type Identity { name: Text, token_hash: [u8; 32]? = none }

pub type Office = Staff<Identity>

// The office isn't a device. To write documents, it registers one for its own desk.
pub check Device { pub name: DeviceName, token_hash: [u8; 32] }

pub Device is verbs.Caller<Identity> {
  checks = ["device"]

  fn admit(take by: SignedIn<Identity>, _: (), edit _tx: verbs.NoDatabase) -> Device {
    if by.role != Int(Role.device) { fail error.forbidden("Only a device may do that.") }
    token_hash = by.id.token_hash else panic("a device signs in by its token")
    Device { name: by.id.name, token_hash }  // allow(slow-guard): a name has at most 40 bytes.
  }
}

// Fails with 401 if the device's token has been replaced since it signed in.
pub fn confirm_token(edit tx: Tx, device: Device) {
  found = tx.one<Text>("""
    select name from {Devices.rows()} where name = {device.name} and token_hash = {device.token_hash[..]}
    """)
  if found is none { fail error.new(401, "That token has been replaced.") }
}

// A device's account id is its name, and no name has an @.
const office_id: Str = "@office"

data TokenOwner is Row { name: Text }

// The office's token is a setting. A device's is stored, as its hash.
pub fn sign_in(request: http.SignInRequest, office_token: keys.Key) -> auth.SignIn<Identity> {
  proof = auth.verify_key("OFFICE_TOKEN", request.bearer(), office_token) catch e {
    return auth.key_unavailable(e)
  }

  if proof is not none {
    return auth.by_proof_lookup_with_id(
      proof,
      _ => :found(Identity { name: office_id }, Int(Role.office)),
      who => who.name,
    )
  }

  auth.by_hash_with_id(
    request.bearer(),
    hash => {
      owner = Devices.whole().find_by_token<TokenOwner>("token_hash", hash) else return :unknown
      :found(Identity { name: owner.name, token_hash: hash }, Int(Role.device))
    },
    who => who.name,
  )
}

// ## Tables

pub type Devices {}
Devices is tables.Shared { name = "device" }

pub fn devices(_: Office) -> sql.Writable<Devices, sql.Everyone> { Devices.rows() }

pub fn own_device(device: Device) -> sql.Writable<Devices, sql.Everyone> {
  Devices.rows().restrict_to("name = {device.name}")
}

pub type Documents {}
Documents is tables.Shared { name = "document" }

// Any device's document may be the source of another's.
pub fn documents() -> sql.Rows<Documents> { Documents.rows().read_only() }

pub fn own_documents(device: Device) -> sql.Writable<Documents, sql.Everyone> {
  Documents.rows().restrict_to("device = {device.name}")
}

pub type Orders {}
Orders is tables.Shared { name = "sales_order" }

pub type OrderLines {}
OrderLines is tables.Shared { name = "order_line" }

// Every driver may deliver any order, so all devices share these.
pub fn orders() -> sql.Writable<Orders, sql.Everyone> { Orders.rows() }
pub fn order_lines() -> sql.Writable<OrderLines, sql.Everyone> { OrderLines.rows() }

pub type Held {}
Held is tables.Shared { name = "held" }

// One device's upload can release another's document.
pub fn held() -> sql.Writable<Held, sql.Everyone> { Held.rows() }

pub type Decisions {}
Decisions is tables.Shared { name = "decision" }

pub fn decisions(_: Office) -> sql.Writable<Decisions, sql.Everyone> { Decisions.rows() }

// For working out a statement.
pub fn decisions_to_count() -> sql.Rows<Decisions> { Decisions.rows().read_only() }

pub type Periods {}
Periods is tables.Shared { name = "period" }

pub fn periods() -> sql.Rows<Periods> { Periods.rows().read_only() }
pub fn periods_to_close(_: Office) -> sql.Writable<Periods, sql.Everyone> { Periods.rows() }

pub type Statements {}
Statements is tables.Shared { name = "statement" }

pub type StatementLines {}
StatementLines is tables.Shared { name = "statement_line" }

pub type StatementPairs {}
StatementPairs is tables.Shared { name = "statement_pair" }

pub type Waiting {}
Waiting is tables.Shared { name = "waiting" }

// A start writes these for the periods that an earlier version closed, so they need no caller.
pub fn statements() -> sql.Writable<Statements, sql.Everyone> { Statements.rows() }
pub fn statement_lines() -> sql.Writable<StatementLines, sql.Everyone> { StatementLines.rows() }
pub fn statement_pairs() -> sql.Writable<StatementPairs, sql.Everyone> { StatementPairs.rows() }
pub fn waiting() -> sql.Writable<Waiting, sql.Everyone> { Waiting.rows() }

pub type Pairs {}
Pairs is tables.Shared { name = "pair" }

pub fn pairs() -> sql.Rows<Pairs> { Pairs.rows().read_only() }
pub fn pairs_to_change(_: Office) -> sql.Writable<Pairs, sql.Everyone> { Pairs.rows() }

pub type WriteTurn {}
WriteTurn is tables.Shared { name = "write_turn" }

pub fn write_turn() -> sql.Writable<WriteTurn, sql.Everyone> { WriteTurn.rows() }
