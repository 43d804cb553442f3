import keys
import tasks
import server/db { Db }
import server/scenarios
import server/test_db
import ./main { with_server }
import ./samples { delivery, on_day, rice, void }
import ./scenes { add_device, close_on, office, report, test_keys, upload }

with scenarios
with Keys, keys.KeyChecks = test_keys()

test "a period closes only when every device has reported past its end with nothing missing" {
  with_server(() => {
    (van1, van2) = (add_device("van1"), add_device("van2"))
    _ = upload(van1, [void("van1-2", 3)])
    _ = report(van1, on_day(11), 3)
    _ = report(van2, on_day(10) - 1us, 0)

    shown = office().get("/blockers?ends_at={on_day(10)}")
    expect shown.json_at("blockers.0.missing") == `[{"from":1,"to":1},{"from":3,"to":3}]`
    expect shown.json_at("blockers.0.needs_report") == "false"
    expect shown.text_at("blockers.1.name") == "van2"
      and shown.json_at("blockers.1.needs_report") == "true"
    expect close_on(10).json_at("blockers") == shown.json_at("blockers")

    _ = report(van2, on_day(10), 0)
    _ = upload(van1, [void("van1-1", 3)])
    refused = close_on(10)
    expect refused.status() == 409 and refused.int_at("blockers.size") == 1

    // A document that's held has still arrived.
    _ = upload(van1, [delivery("van1-3", 4, "van9-1", rice(1))])
    expect van1.post("/periods", json.encode(NewPeriod { ends_at: on_day(10) })).status() == 403
    expect close_on(10).status() == 201
  })
}

test "a retired device needs no more reports, but its numbers have to be there" {
  with_server(() => {
    van = add_device("van1")
    expect close_on(10).text_at("code") == "blocked"
    _ = report(van, on_day(2), 1, is_final: true)
    expect close_on(10).text_at("code") == "blocked"
    _ = upload(van, [void("van1-1", 1)])
    expect close_on(10).status() == 201
    expect close_on(40).text_at("code") == "not_ended"
  })
}

test "periods follow one another, and each closes once" {
  with_server(() => {
    _ = report(add_device("van1"), on_day(25), 0)
    expect tasks.map_index(2, _ => close_on(10).status()).sorted() == [201, 409]
    expect close_on(9).text_at("code") == "already_closed"
    expect close_on(20).int_at("id") == 2

    listed = office().get("/periods")
    expect listed.text_at("items.1.starts_at") == listed.text_at("items.0.ends_at")
  })
}

test "the database refuses a close by its own count, whatever a device's row says" {
  with_server(() => {
    (van, end) = (add_device("van1"), on_day(10))
    with db.Pool = db.new_pool(), Db = test_db.of_scene() {
      expect db.execute("insert into period (id, ends_at) values (1, {end})") fails error.Error {
        ..,
      }

      _ = report(van, end, 1)
      _ = db.execute("update device set complete_through = 1")
      expect close_on(10).status() == 500

      _ = upload(van, [void("van1-1", 1)])
      expect db.execute("insert into period (id, ends_at) values (1, {end})") == 1
    }
  })
}
