// Keeps each device's progress, from its reports and its uploads.
import error
import format { Flat }
import json { Json }
import sql { Row }
import server/db { Tx }
import server/http
import server/row
import server/verbs { Verbs }
import ./access { Device, Office }
import ./ids { DeviceName, Number }
import ./progress { Gap, Progress, Report }
import ./refusals { Refusal }
import ./turns

pub fn add_routes(edit router: http.Router<access.Identity>) {
  // A report that's sent again says nothing new, so it needs no key.
  router.change("POST /reports", add_report, key: :ignored)
  router.query("GET /devices", list_devices)
}

pub data DeviceRow { name: DeviceName, progress: Progress }
pub DeviceRow is Row { keyed_by = ["name"] }

pub data Status is Json { name: DeviceName, progress: Flat<Progress>, missing: List<Gap> }

fn own_row(edit tx: Tx, device: Device) -> DeviceRow {
  row.required(tx.one<DeviceRow>("select * from {access.own_device(device)}"))
}

pub fn all_devices(edit tx: Tx, office: Office) -> List<DeviceRow> {
  tx.all<DeviceRow>("select * from {access.devices(office)} order by name")
}

// The numbers beyond the device's complete run that have been stored, or are about to be.
fn arrivals(edit tx: Tx, device: DeviceRow, new: [Number] = []) -> Set<Number> {
  var arrived = Set.of(tx.all<Number>("""
    select number from {access.documents()}
    where device = {device.name} and number > {device.progress.complete_through}
    """))
  arrived.extend(new)
  arrived
}

pub fn status(edit tx: Tx, device: DeviceRow) -> Status { device.status(arrivals(edit tx, device)) }

fn DeviceRow.status(self, arrived: Set<Number>) -> Status {
  Status { name: @name, progress: Flat(@progress), missing: @progress.gaps(arrived) }
}

fn save(edit tx: Tx, device: Device, before: DeviceRow, after: DeviceRow, arrived: Set<Number>) {
  // Only a request that raises the highest number is refused, and only if it's over the limit.
  claim fails
    == (after.progress.last_number > before.progress.last_number
      and after.progress.last_number - before.progress.complete_through - arrived.size > 100_000)

  number = after.progress.last_number
  if not before.progress.allows_highest(number, arrived) { fail Refusal.too_many_missing(number) }

  tx.save(access.own_device(device), before, after)
}

// Call this before the documents with the `new` numbers are stored, since it may refuse them.
pub fn note_upload(edit tx: Tx, device: Device, new: [Number]) {
  before = own_row(edit tx, device)
  arrived = arrivals(edit tx, before, new)
  var after = copy before
  after.progress.note_arrivals(arrived)
  save(edit tx, device, before, after, arrived)
}

// The reply tells the device which numbers to send again.
fn add_report(device: Device, edit tx: Tx, report: Report) -> http.Response {
  claim before http.json(status, _) { status == 200 or Tx.save never called }

  turns.wait_for_turn(edit tx)
  access.confirm_token(edit tx, device)
  before = own_row(edit tx, device)
  var after = copy before
  if not after.progress.note_report(report, Clock.now()) {
    fail error.conflict("The report is dated in the future. Set the clock.", code: "clock_ahead")
  }

  arrived = arrivals(edit tx, before)
  save(edit tx, device, before, after, arrived) catch Refusal(refusal) { return refusal.reply() }

  http.json(200, json.encode(after.status(arrived)))
}

data Statuses is Json { items: List<Status> }

fn list_devices(office: Office, edit tx: Tx) -> Statuses {
  Statuses { items: all_devices(edit tx, office).map(device => status(edit tx, device)) }
}
