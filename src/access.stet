// Who is calling, and which rows they may reach. A statement takes each table from one of these
// functions, so a handler can't write what its caller may not.

import error
import keys
import sql { Row }
import server/auth
import server/http { SignedIn, Staff }
import server/tables
import server/verbs
import ./ids { DeviceName }

// ## Callers

// In order of rank, since the library knows a role by its number.
pub type Role = device | office

pub type Office = Staff<Text>

// The office isn't a device. To write documents, it registers one for its own desk.
pub check Device { pub name: DeviceName }

pub Device is verbs.Caller<Text> {
  checks = ["device"]

  fn admit(take by: SignedIn<Text>, _: (), edit _tx: verbs.NoDatabase) -> Device {
    if by.role != Int(Role.device) { fail error.forbidden("Only a device may do that.") }
    Device { name: by.id }  // allow(slow-guard): a name has at most 40 bytes.
  }
}

// A device's id is its name, and no name has an @.
const office_id: Str = "@office"

data TokenOwner is Row { name: Text }

// The office's token is a setting. A device's is stored, as its hash.
pub fn sign_in(request: http.SignInRequest, office_token: keys.Key) -> auth.SignIn<Text> {
  proof = auth.verify_key("OFFICE_TOKEN", request.bearer(), office_token) catch e {
    return auth.key_unavailable(e)
  }

  if proof is not none {
    return auth.by_proof_lookup(proof, _ => :found(copy office_id, Int(Role.office)))
  }

  auth.by_hash(request.bearer(), hash => {
    owner = Devices.whole().find_by_token<TokenOwner>("token_hash", hash) else return :unknown
    :found(owner.name, Int(Role.device))
  })
}

// ## Tables

pub type Devices {}
Devices is tables.Shared { name = "device" }

pub fn devices(_: Office) -> sql.Writable<Devices, sql.Everyone> { Devices.rows() }

pub fn own_device(device: Device) -> sql.Writable<Devices, sql.Everyone> {
  Devices.rows().restrict_to("name = {device.name}")
}

pub type Documents {}
Documents is tables.Shared { name = "document" }

// Any device's document may be the source of another's.
pub fn documents() -> sql.Rows<Documents> { Documents.rows().read_only() }

pub fn own_documents(device: Device) -> sql.Writable<Documents, sql.Everyone> {
  Documents.rows().restrict_to("device = {device.name}")
}

pub type Orders {}
Orders is tables.Shared { name = "sales_order" }

pub type OrderLines {}
OrderLines is tables.Shared { name = "order_line" }

// Every driver may deliver any order, so all devices share these.
pub fn orders() -> sql.Writable<Orders, sql.Everyone> { Orders.rows() }
pub fn order_lines() -> sql.Writable<OrderLines, sql.Everyone> { OrderLines.rows() }

pub type Held {}
Held is tables.Shared { name = "held" }

// One device's upload can release another's document.
pub fn held() -> sql.Writable<Held, sql.Everyone> { Held.rows() }

pub type Decisions {}
Decisions is tables.Shared { name = "decision" }

pub fn decisions(_: Office) -> sql.Writable<Decisions, sql.Everyone> { Decisions.rows() }

pub type Periods {}
Periods is tables.Shared { name = "period" }

pub fn periods() -> sql.Rows<Periods> { Periods.rows().read_only() }
pub fn periods_to_close(_: Office) -> sql.Writable<Periods, sql.Everyone> { Periods.rows() }

pub type WriteTurn {}
WriteTurn is tables.Shared { name = "write_turn" }

pub fn write_turn() -> sql.Writable<WriteTurn, sql.Everyone> { WriteTurn.rows() }
