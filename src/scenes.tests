// Helpers for the tests that run the real server beside an empty database.
import format { Flat }
import json
import keys { FakeKeys }
import server/scenarios { Reply, TestClient, as_user }
import ./documents { Document, Upload }
import ./progress { Report }
import ./samples { on_day }

const office_token: Str = "the office's token for tests"

// The test database accepts any client, so its password is empty.
pub fn test_keys() -> FakeKeys {
  FakeKeys.with_keys([("DATABASE_URL", "".bytes), ("OFFICE_TOKEN", office_token.bytes)])
}

pub fn with_token(name: Str, token: Str) -> TestClient {
  as_user(name).with_header("authorization", "Bearer {token}")
}

pub fn office() -> TestClient { with_token("office", office_token) }

pub fn add_device(name: Str) -> TestClient {
  reply = office().post("/devices", json.object().put("name", name).finish())
  with_token(name, reply.text_at("token"))
}

// Sends the documents in one batch, under the numbers in their ids.
pub fn upload(device: TestClient, batch: [Document]) -> Reply {
  uploads =
    batch.map(sent => Upload { number: sent.id.number, at: sent.at, content: Flat(sent.content) })
  device.post("/documents", json.object().put("documents", uploads).finish())
}

pub fn report(device: TestClient, at: Moment, last_number: Int, is_final: Bool = false) -> Reply {
  device.post("/reports", json.encode(Report { at, last_number, is_final }))
}

pub fn spell(spelling: Str, customer: Str) -> Reply {
  body = json.object().put("spelling", spelling).put("customer", customer)
  office().post("/spellings", body.finish())
}

// Closes the period that ends as this day begins.
pub fn close_on(day: Int) -> Reply {
  office().post("/periods", json.object().put("ends_at", on_day(day)).finish())
}
