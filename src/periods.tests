import keys
import tasks
import server/db { Db }
import server/scenarios
import server/test_db
import ./documents
import ./samples { delivery, on_day, order, rice, void }
import ./scenes {
  add_device, close_on, document_ids, must_close_on, must_hand_in, office, report, test_keys,
  upload, with_server,
}

with scenarios
with Keys, keys.KeyChecks = test_keys()
with Db = test_db.of_scene()

test "a period closes only when every device has reported past its end with nothing missing" {
  with_server(() => {
    (van1, van2) = (add_device("van1"), add_device("van2"))
    _ = upload(van1, [void("van1-2", 3)])
    _ = report(van1, on_day(11), 3)
    _ = report(van2, on_day(10) - 1us, 0)

    shown = office().get("/blockers?ends_at={on_day(10)}")
    expect shown.json_at("blockers.0.missing") == `[{"from":1,"to":1},{"from":3,"to":3}]`
    expect shown.json_at("blockers.0.needs_report") == "false"
    expect shown.text_at("blockers.1.name") == "van2"
      and shown.json_at("blockers.1.needs_report") == "true"
    expect close_on(10).json_at("blockers") == shown.json_at("blockers")

    _ = report(van2, on_day(10), 0)
    _ = upload(van1, [void("van1-1", 3)])
    refused = close_on(10)
    expect refused.status() == 409 and refused.int_at("blockers.size") == 1

    // A document that's held has still arrived.
    _ = upload(van1, [delivery("van1-3", 4, "van9-1", rice(1))])
    expect van1.post("/periods", json.encode(NewPeriod { ends_at: on_day(10) })).status() == 403
    expect close_on(10).status() == 201
  })
}

test "a retired device needs no more reports, but its numbers have to be there" {
  with_server(() => {
    van = add_device("van1")
    expect close_on(10).text_at("code") == "blocked"
    _ = report(van, on_day(2), 1, is_final: true)
    expect close_on(10).text_at("code") == "blocked"
    _ = upload(van, [void("van1-1", 1)])
    expect close_on(10).status() == 201
    expect close_on(40).text_at("code") == "not_ended"
  })
}

test "periods follow one another, and each closes once" {
  with_server(() => {
    _ = report(add_device("van1"), on_day(25), 0)
    expect tasks.map_index(2, _ => close_on(10).status()).sorted() == [201, 409]
    expect close_on(9).text_at("code") == "already_closed"
    expect close_on(20).int_at("id") == 2

    listed = office().get("/periods")
    expect listed.text_at("items.1.starts_at") == listed.text_at("items.0.ends_at")
  })
}

test "the database refuses a close by its own count, whatever a device's row says" {
  with_server(() => {
    (van, end) = (add_device("van1"), on_day(10))
    expect insert_period(end) fails error.Error { .. }

    _ = report(van, end, 1)
    _ = db.execute("update device set complete_through = 1")
    expect close_on(10).status() == 500

    _ = upload(van, [void("van1-1", 1)])
    expect insert_period(end) succeeds
  })
}

fn insert_period(end: Moment, has_statement: Bool = true) {
  db.transaction(tx => {
    tx.execute("insert into period (id, ends_at) values (1, {end})")
    if has_statement { tx.execute("insert into statement (period_id) values (1)") }
  })
}

test "the database refuses a close by a copy that writes no statement" {
  with_server(() => {
    expect insert_period(on_day(10), has_statement: false) fails error.Error { status: 500, .. }
    expect insert_period(on_day(10)) succeeds
  })
}

test "a delivery that's dated in a closed period counts, but goes in the next period" {
  with_server(() => {
    van = add_device("van1")
    _ = upload(van, [order("van1-1", 9, rice(5)), void("van1-2", 10)])
    _ = report(van, on_day(11), 2)
    expect close_on(10).status() == 201

    expect upload(van, [delivery("van1-3", 9, "van1-1", rice(2))]).status() == 200
    expect van.get("/orders/van1-1").int_at("lines.0.open") == 3
    expect document_ids("period=1") == ["van1-1"] and document_ids("late=true") == ["van1-3"]
    expect office().get("/documents/van1-3").json_at("is_late") == "true"
    expect office().get("/documents?period=2").status() == 404

    _ = report(van, on_day(20), 3)
    expect close_on(20).status() == 201
    expect document_ids("period=1") == ["van1-1"]
      and document_ids("period=2") == ["van1-2", "van1-3"]
  })
}

test "the filters on documents combine, and `late=false` leaves none out" {
  with_server(() => {
    (van1, van2) = (add_device("van1"), add_device("van2"))
    must_hand_in(van1, [void("van1-1", 5)])
    must_hand_in(van2, [void("van2-1", 5)])
    must_close_on(10)
    must_hand_in(van1, [void("van1-2", 6), void("van1-3", 12)])
    must_hand_in(van2, [void("van2-2", 6)])
    must_close_on(20)

    expect document_ids("device=van1&period=2") == ["van1-2", "van1-3"]
    expect document_ids("device=van1&period=2&late=true") == ["van1-2"]
    expect document_ids("period=1&late=true") == []
    expect document_ids("late=false") == ["van1-1", "van1-2", "van1-3", "van2-1", "van2-2"]
  })
}

test "an upload that races a close either blocks it or is late" {
  with_server(() => {
    van = add_device("van1")
    _ = report(van, on_day(11), 0)
    statuses = simulate(only: [], () => {
      tasks.map_index(2, i => {
        reply = if i == 0 { close_on(10) } else { upload(van, [void("van1-2", 5)]) }
        reply.status()
      })
    })

    // Number 1 never arrives, so a close that came after the upload would have been wrong.
    expect statuses[1] == 200
    expect statuses[0] == if document_ids("late=true").is_empty() { 409 } else { 201 }
  })
}

test "whatever fails, a close that was confirmed stands, and its documents stay as they were" {
  set_time_limit(120s)
  with_server(() => {
    van = add_device("van1")
    _ = upload(van, [void("van1-1", 5)])
    _ = report(van, on_day(11), 1)
    is_confirmed = simulate(() => close_on(10).end is :status(201))

    again = close_on(10)
    expect if again.status() == 201 {
      not is_confirmed
    } else {
      again.text_at("code") == "already_closed"
    }

    expect upload(van, [void("van1-2", 5)]).status() == 200
    expect document_ids("period=1") == ["van1-1"] and document_ids("late=true") == ["van1-2"]
  })
}

test "the database refuses to change a document or a closed period" {
  with_server(() => {
    van = add_device("van1")
    _ = upload(van, [void("van1-1", 5)])
    _ = report(van, on_day(11), 1)
    _ = close_on(10)
    expect db.execute("update document set kind = 'order'") fails error.Error { .. }
    expect db.execute("delete from document") fails error.Error { .. }
    expect db.execute("update period set ends_at = {on_day(9)}") fails error.Error { .. }
    expect db.execute("delete from period") fails error.Error { .. }
    expect insert_void_on(9) fails error.Error { .. }
    expect insert_void_on(10) == 1
  })
}

fn insert_void_on(day: Int) -> Int {
  db.execute("""
    insert into document (id, device, number, kind, written_at, booked_at, content)
    values ('van1-2', 'van1', 2, 'void', {on_day(day)}, {on_day(day)}, {json.AsText(documents.Content.void)})
    """)
}
