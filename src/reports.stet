// Keeps each device's progress, from its reports and its uploads.
import error
import format { Flat }
import json { Json }
import sql { Row }
import server/db { Tx }
import server/http
import server/row
import server/verbs { Verbs }
import ./access { Device, Office }
import ./ids { DeviceName, Number }
import ./progress { Gap, Progress, Report }
import ./turns

pub fn add_routes(edit router: http.Router<access.Identity>) {
  // A report that's sent again says nothing new, so it needs no key.
  router.change("POST /reports", add_report, key: :ignored)
  router.query("GET /devices", list_devices)
}

pub data DeviceRow { name: DeviceName, progress: Progress }
pub DeviceRow is Row { keyed_by = ["name"] }

pub data Status is Json { name: DeviceName, progress: Flat<Progress>, missing: List<Gap> }

fn own_row(edit tx: Tx, device: Device) -> DeviceRow {
  row.required(tx.one<DeviceRow>("select * from {access.own_device(device)}"))
}

pub fn all_devices(edit tx: Tx, office: Office) -> List<DeviceRow> {
  tx.all<DeviceRow>("select * from {access.devices(office)} order by name")
}

// The numbers that have been uploaded beyond the device's complete run.
fn arrivals(edit tx: Tx, device: DeviceRow) -> Set<Number> {
  Set.of(tx.all<Number>("""
    select number from {access.documents()}
    where device = {device.name} and number > {device.progress.complete_through}
    """))
}

pub fn status(edit tx: Tx, device: DeviceRow) -> Status {
  missing = device.progress.gaps(arrivals(edit tx, device))
  Status { name: device.name, progress: Flat(device.progress), missing }
}

// Call this once the device's new documents are in the register.
pub fn note_upload(edit tx: Tx, device: Device) {
  before = own_row(edit tx, device)
  var after = copy before
  after.progress.note_arrivals(arrivals(edit tx, before))
  tx.save(access.own_device(device), before, after)
}

// The reply tells the device which numbers to send again.
fn add_report(device: Device, edit tx: Tx, report: Report) -> http.Response {
  turns.wait_for_turn(edit tx)
  access.confirm_token(edit tx, device)
  before = own_row(edit tx, device)
  var after = copy before
  if not after.progress.note_report(report, Clock.now()) {
    fail error.conflict("The report is dated in the future. Set the clock.", code: "clock_ahead")
  }

  tx.save(access.own_device(device), before, after)
  http.json(200, json.encode(status(edit tx, after)))
}

data Statuses is Json { items: List<Status> }

fn list_devices(office: Office, edit tx: Tx) -> Statuses {
  Statuses { items: all_devices(edit tx, office).map(device => status(edit tx, device)) }
}
