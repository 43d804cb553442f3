// These tests run the real server beside an empty database, on a simulated network and clock.
import server/db { Schema }
import server/scenarios { anonymous }
import server/test_db
import ./scenes { add_device, office, test_keys }

with scenarios
with Keys, KeyChecks = test_keys()

pub fn with_server(scene: fn()) { test_db.run(main, database.Migrations.steps, scene) }

test "only the office registers a device, and each name only once" {
  with_server(() => {
    van = add_device("van1")
    expect van.post("/devices", `{"name":"van2"}`).status() == 403
    expect anonymous().post("/devices", `{"name":"van2"}`).status() == 401
    expect office().post("/devices", `{"name":"van1"}`).text_at("code") == "name_taken"
    expect office().post("/devices", `{"name":"@office"}`).status() == 400
  })
}
