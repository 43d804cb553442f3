import codec
import keys
import sha256
import tasks
import server/scenarios { set_peer, wait }
import server/test_db
import ./main { with_server }
import ./samples { on_day, void }
import ./scenes { add_device, office, report, test_keys, upload, with_token }

with scenarios
with Keys, keys.KeyChecks = test_keys()

test "a report is answered with the numbers that are missing, including the last ones" {
  with_server(() => {
    van = add_device("van1")
    _ = upload(van, [void("van1-4", 1), void("van1-1", 1)])
    expect report(van, on_day(2), 6).json_at("missing") == `[{"from":2,"to":3},{"from":5,"to":6}]`

    _ = upload(van, [void("van1-3", 1), void("van1-2", 1), void("van1-5", 1)])
    listed = office().get("/devices")
    expect listed.int_at("items.0.complete_through") == 5
    expect listed.json_at("items.0.missing") == `[{"from":6,"to":6}]`
    expect van.get("/devices").status() == 403
  })
}

test "a report from a clock that's far ahead is refused" {
  with_server(() => {
    van = add_device("van1")
    expect report(van, Clock.now() + 1h, 3).text_at("code") == "clock_ahead"
    expect office().get("/devices").int_at("items.0.last_number") == 0
  })
}

test "a delayed copy of a final report doesn't retire a device that has reported since" {
  with_server(() => {
    (van, fast_clock) = (add_device("van1"), Clock.now() + 4m)
    expect report(van, fast_clock, 0, is_final: true).json_at("is_retired") == "true"
    expect report(van, fast_clock + 1s, 0).json_at("is_retired") == "false"

    wait(1h)
    expect report(van, fast_clock, 0, is_final: true).json_at("is_retired") == "false"
  })
}

test "a new token ends the last one, and carries on the device's series" {
  with_server(() => {
    lost = add_device("van1")
    _ = upload(lost, [void("van1-1", 1)])
    expect lost.post("/devices/van1/token", "").status() == 403
    expect office().post("/devices/van2/token", "").status() == 404

    spare = with_token("spare", office().post("/devices/van1/token", "").text_at("token"))
    expect report(lost, on_day(2), 1).status() == 401
    expect report(spare, on_day(2), 2).json_at("missing") == `[{"from":2,"to":2}]`
  })
}

test "a token is shown once, and the database doesn't have it" {
  with_server(() => {
    token = office().post("/devices", `{"name":"van1"}`).text_at("token")
    status = `{"name":"van1","is_retired":false,"last_number":0,"complete_through":0,"missing":[]}`
    expect office().get("/devices").json_at("items") == "[{status}]"
    expect test_db.rows("select encode(token_hash, 'hex') from device")
      == [[codec.hex(sha256.sha256(token.bytes))]]
    expect test_db.rows("select device::text from device")[0][0] is some(row)
      and not row.contains(token)
  })
}

test "an upload that's still on its way when the token is replaced is refused" {
  with_server(() => {
    lost = add_device("van1").with_slow_body(3m).with_timeout(10m)
    statuses = tasks.map_index(2, i => {
      if i == 0 { return upload(lost, [void("van1-1", 1)]).status() }
      wait(1m)
      office().post("/devices/van1/token", "").status()
    })

    expect statuses == [401, 201] and office().get("/documents").int_at("items.size") == 0
  })
}

test "a write that's under way when its token is replaced comes first, or is refused" {
  (is_upload, head_start) = (each(true, false), 50ms * each(-6..=6))
  with_server(() => {
    lost = add_device("van1")
    set_peer("sql", :slow(100ms))
    _ = tasks.map_index(8, _ => office().get("/devices").status())  // This opens spare connections.
    [(replaced, replaced_at), (written, written_at)] = tasks.map_index(2, i => {
      wait(1s + if i == 0 { head_start } else { 0s })
      reply = match i {
        0 => office().post("/devices/van1/token", "")
        _ if is_upload => upload(lost, [void("van1-9", 1)])
        else => report(lost, on_day(2), 9)
      }

      (reply.status(), Clock.now())
    }) else panic("there are two")

    expect replaced == 201
    expect written == if written_at < replaced_at { 200 } else { 401 }
    expect office().get("/devices").int_at("items.0.last_number")
      == if written == 200 { 9 } else { 0 }
  })
}
