// Closes periods, and shows what's preventing a close. A period starts where the last one ended.
import error
import format { Flat }
import json { Json }
import sql { Row }
import server/db { Page, Tx }
import server/http
import server/owned
import server/row
import server/verbs { Verbs }
import ./access { Office }
import ./long_work
import ./reports { DeviceRow, Status }
import ./stating { Cutoff }
import ./turns

pub fn add_routes(edit router: http.Router<access.Identity>) {
  router.query("GET /blockers", list_blockers)
  router.read("GET /periods", list_periods)

  // A period can't be closed twice, so this needs no key.
  router.with(long_work.options, group => group.change("POST /periods", close, key: :ignored))
}

// The first period has no start.
pub data Period is Json, Row { id: Int, starts_at: Moment?, ends_at: Moment, closed_at: Moment }

fn list_periods(_: Office, paging: owned.Wanted<100>) -> Page<Period> {
  db.page<Period>(access.periods(), "id", paging.page())
}

// What a device has to have done for a period to close.
spec fn is_ready(device: DeviceRow, end: Moment) -> Bool {
  progress = device.progress
  progress.complete_through >= progress.last_number
    and (progress.is_retired or (progress.reported_at is some(at) and end <= at))
}

fn blocking(devices: [DeviceRow], end: Moment) -> List<DeviceRow> {
  claim every device in devices { result.has(device) != is_ready(device, end) }
  claim every device in result { devices.has(device) }

  devices.filter(device => device.progress.blocks_close(end))
}

data Blocker is Json { device: Flat<Status>, needs_report: Bool }

fn describe(edit tx: Tx, devices: [DeviceRow], end: Moment) -> List<Blocker> {
  devices.map(device => Blocker {
    device: Flat(reports.status(edit tx, device)),
    needs_report: not device.progress.has_reported_past(end),
  })
}

pub data WantedEnd is http.Query { ends_at: Moment }
data Blockers is Json { blockers: List<Blocker> }

fn list_blockers(office: Office, edit tx: Tx, wanted: WantedEnd) -> Blockers {
  devices = blocking(reports.all_devices(edit tx, office), wanted.ends_at)
  Blockers { blockers: describe(edit tx, devices, wanted.ends_at) }
}

// Returns the last period that closed, and fails if another can't follow it up to `end`.
pub fn period_before(edit tx: Tx, end: Moment) -> Period? {
  previous = tx.one<Period>("select * from {access.periods()} order by id desc limit 1")
  if previous is some(period) and end <= period.ends_at {
    fail error.conflict("That time is in a closed period.", code: "already_closed")
  }

  previous
}

data NewPeriod is Json { ends_at: Moment }
data Blocked is Json { error: Text, code: Text, blockers: List<Blocker> }

fn close(office: Office, edit tx: Tx, new: NewPeriod) -> http.Response {
  claim before add_period(_, _, end, _) {
    any reports.all_devices(_, _) returned all {
      every device in all { is_ready(device, end) }
    }
  }

  turns.wait_for_turn(edit tx)
  previous = period_before(edit tx, new.ends_at)
  if new.ends_at > Clock.now() {
    fail error.conflict("That time is still to come.", code: "not_ended")
  }

  devices = blocking(reports.all_devices(edit tx, office), new.ends_at)
  if not devices.is_empty() {
    return http.json(409, json.encode(Blocked {
      error: "Some devices have yet to report, or have numbers missing.",
      code: "blocked",
      blockers: describe(edit tx, devices, new.ends_at),
    }))
  }

  period = add_period(edit tx, office, new.ends_at, previous)
  stating.write(edit tx, period.id, Cutoff { ends_at: period.ends_at })
  http.json(201, json.encode(period))
}

fn add_period(edit tx: Tx, office: Office, end: Moment, previous: Period?) -> Period {
  row.required(tx.execute_one<Period>("""
    insert into {access.periods_to_close(office)} (id, starts_at, ends_at)
    values ({(previous?.id else 0) + 1}, {previous?.ends_at}, {end}) returning *
    """))
}
