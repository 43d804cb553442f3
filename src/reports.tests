import codec
import keys
import random
import sha256
import tasks
import server/db { Db }
import server/scenarios { Reply, TestClient, set_peer, wait }
import server/test_db
import ./samples { on_day, void }
import ./scenes {
  add_device, close_on, office, outcome, report, test_keys, upload, with_server, with_token,
}

with scenarios
with Keys, keys.KeyChecks = test_keys()
with Db = test_db.of_scene()

test "a report is answered with the numbers that are missing, including the last ones" {
  with_server(() => {
    van = add_device("van1")
    _ = upload(van, [void("van1-4", 1), void("van1-1", 1)])
    expect report(van, on_day(2), 6).json_at("missing") == `[{"from":2,"to":3},{"from":5,"to":6}]`

    _ = upload(van, [void("van1-3", 1), void("van1-2", 1), void("van1-5", 1)])
    listed = office().get("/devices")
    expect listed.int_at("items.0.complete_through") == 5
    expect listed.json_at("items.0.missing") == `[{"from":6,"to":6}]`
    expect van.get("/devices").status() == 403
  })
}

test "a report from a clock that's far ahead is refused" {
  with_server(() => {
    van = add_device("van1")
    expect report(van, Clock.now() + 1h, 3).text_at("code") == "clock_ahead"
    expect office().get("/devices").int_at("items.0.last_number") == 0
  })
}

test "a delayed copy of a final report doesn't retire a device that has reported since" {
  with_server(() => {
    (van, fast_clock) = (add_device("van1"), Clock.now() + 4m)
    expect report(van, fast_clock, 0, is_final: true).json_at("is_retired") == "true"
    expect report(van, fast_clock + 1s, 0).json_at("is_retired") == "false"

    wait(1h)
    expect report(van, fast_clock, 0, is_final: true).json_at("is_retired") == "false"
  })
}

test "a new token ends the last one, and carries on the device's series" {
  with_server(() => {
    lost = add_device("van1")
    _ = upload(lost, [void("van1-1", 1)])
    expect lost.post("/devices/van1/token", "").status() == 403
    expect office().post("/devices/van2/token", "").status() == 404

    spare = with_token("spare", office().post("/devices/van1/token", "").text_at("token"))
    expect report(lost, on_day(2), 1).status() == 401
    expect report(spare, on_day(2), 2).json_at("missing") == `[{"from":2,"to":2}]`
  })
}

test "a token is shown once, and the database doesn't have it" {
  with_server(() => {
    token = office().post("/devices", `{"name":"van1"}`).text_at("token")
    status = `{"name":"van1","is_retired":false,"last_number":0,"complete_through":0,"missing":[]}`
    expect office().get("/devices").json_at("items") == "[{status}]"
    expect test_db.rows("select encode(token_hash, 'hex') from device")
      == [[codec.hex(sha256.sha256(token.bytes))]]
    expect test_db.rows("select device::text from device")[0][0] is some(row)
      and not row.contains(token)
  })
}

test "an upload that's still on its way when the token is replaced is refused" {
  with_server(() => {
    lost = add_device("van1").with_slow_body(3m).with_timeout(10m)
    statuses = tasks.map_index(2, i => {
      if i == 0 { return upload(lost, [void("van1-1", 1)]).status() }
      wait(1m)
      office().post("/devices/van1/token", "").status()
    })

    expect statuses == [401, 201] and office().get("/documents").int_at("items.size") == 0
  })
}

test "a write that's under way when its token is replaced comes first, or is refused" {
  (is_upload, head_start) = (each(true, false), 50ms * each(-6..=6))
  with_server(() => {
    lost = add_device("van1")
    set_peer("sql", :slow(100ms))
    _ = tasks.map_index(8, _ => office().get("/devices").status())  // This opens spare connections.
    [(replaced, replaced_at), (written, written_at)] = tasks.map_index(2, i => {
      wait(1s + if i == 0 { head_start } else { 0s })
      reply = match i {
        0 => office().post("/devices/van1/token", "")
        _ if is_upload => upload(lost, [void("van1-9", 1)])
        else => report(lost, on_day(2), 9)
      }

      (reply.status(), Clock.now())
    }) else panic("there are two")

    expect replaced == 201
    expect written == if written_at < replaced_at { 200 } else { 401 }
    expect office().get("/devices").int_at("items.0.last_number")
      == if written == 200 { 9 } else { 0 }
  })
}

// ## Too many missing numbers

fn upload_voids(device: TestClient, numbers: [Int]) -> Text {
  outcome(upload(device, numbers.map(number => void("van1-{number}", 1))))
}

test "a wild number is refused, and stops no close" {
  with_server(() => {
    van = add_device("van1")
    untouched = office().get("/devices").body
    expect upload_voids(van, [1, 1_000_000_000]) == "409 too_many_missing 1000000000"
    expect office().get("/documents").int_at("items.size") == 0
    expect office().get("/devices").body == untouched

    expect upload_voids(van, [1]) == "200"
    expect outcome(report(van, on_day(20), 1_000_000_000)) == "409 too_many_missing 1000000000"
    expect not office().get("/devices").contains("reported_at")
    expect outcome(report(van, on_day(20), 1)) == "200"
    expect close_on(15).status() == 201
  })
}

test "a device may have 100,000 numbers missing, and a batch's own documents count as arrived" {
  with_server(() => {
    van = add_device("van1")
    expect outcome(report(van, on_day(20), 100_001)) == "409 too_many_missing 100001"
    expect outcome(report(van, on_day(20), 100_000)) == "200"
    expect upload_voids(van, [1, 100_001]) == "200"
    expect upload_voids(van, [100_003]) == "200"
    expect upload_voids(van, [100_005]) == "409 too_many_missing 100005"
  })
}

test "a reused number and a fast clock are refused before a wild number is" {
  with_server(() => {
    van = add_device("van1")
    _ = upload_voids(van, [1])
    expect upload(van, [void("van1-999999", 1), void("van1-1", 2)]).text_at("code")
      == "number_reused"
    expect report(van, Clock.now() + 1h, 999_999).text_at("code") == "clock_ahead"
  })
}

// Sets the device's highest number, as a version that had no limit could.
fn set_highest(number: Int) { _ = db.execute("update device set last_number = {number}") }

test "a device that's already over the limit can still upload and report, and blocks a close" {
  with_server(() => {
    van = add_device("van1")
    _ = upload_voids(van, [1])
    set_highest(1_000_000_000)
    expect upload_voids(van, [2]) == "200"
    expect outcome(report(van, on_day(20), each(2, 1_000_000_000))) == "200"
    expect close_on(15).text_at("code") == "blocked"
  })
}

// Most are close to the highest so far, or to the limit.
fn random_number(edit rng: random.Rng, highest: Int) -> Int {
  match rng.below(10) {
    0 => 1 + rng.below(ids.max_number)
    1..=2 => 1 + rng.below(6)
    3..=4 => 99_998 + rng.below(8)
    else => max(highest - 2 + rng.below(7), 1)
  }
}

// How many numbers the office is told are missing from the only device.
fn shown_missing() -> Int {
  listed = json.parse(office().get("/devices").body)
  listed.at("items")
    .item(0)
    .at("missing")
    .items()
    .map(gap => gap.at("to").int() - gap.at("from").int() + 1)
    .sum()
}

test "no request takes the missing numbers further over the limit, and no other is refused" (
  seed: u64,
) {
  set_time_limit(120s)
  with_server(() => {
    var rng = random.new(seed), stored = Set<Int>()
    var highest = [0, 100_000, 100_002, 500_000][rng.below(4)]
    van = add_device("van1")
    set_highest(highest)
    for day in 1..=15 {
      is_report = rng.below(3) == 0
      count = if is_report { 1 } else { 1 + rng.below(4) }
      numbers = List.filled_by(count, _ => random_number(edit rng, highest))
      top = numbers.max() else panic("there's at least one")
      arrived = if is_report { copy stored } else { stored.union(Set.of(numbers)) }

      (missing, rows) = (shown_missing(), test_db.rows("select device::text from device"))
      answer = if is_report {
        outcome(report(van, on_day(day), top, is_final: rng.below(2) == 0))
      } else {
        upload_voids(van, numbers)
      }

      expect shown_missing() <= max(missing, 100_000)
      if top > highest and top - arrived.size > 100_000 {
        expect answer == "409 too_many_missing {top}"
        expect test_db.rows("select device::text from device") == rows
      } else {
        expect answer == "200"
        stored = arrived
        highest = max(highest, top)
      }

      expect office().get("/documents").int_at("items.size") == stored.size
      expect shown_missing() == highest - stored.size
    }
  })
}
