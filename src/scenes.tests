// Helpers for the tests that run the real server beside an empty database.
//
// One that sends a request returns its reply. One whose name begins with `must_` expects that to
// succeed. Days are those of samples.tests.
import error
import format { Flat }
import json { Node }
import keys { FakeKeys }
import server/db { Schema, Tx }
import server/scenarios { Reply, TestClient, anonymous, as_user, becomes_true, start }
import server/test_db
import ./database
import ./documents { Document, Upload }
import ./main
import ./progress { Report }
import ./samples { on_day }

// ## The server and its callers

const office_token: Str = "the office's token for tests"

// The test database accepts any client, so its password is empty.
pub fn test_keys() -> FakeKeys {
  FakeKeys.with_keys([("DATABASE_URL", "".bytes), ("OFFICE_TOKEN", office_token.bytes)])
}

pub fn with_server(scene: fn()) { test_db.run(main.main, database.Migrations.steps, scene) }

// Starts the server, and waits for any upgrade to end.
pub fn start_serving() {
  start([])
  expect becomes_true(1m, () => anonymous().get("/healthz").end is :status(200))
}

pub fn with_token(name: Str, token: Str) -> TestClient {
  as_user(name).with_header("authorization", "Bearer {token}")
}

pub fn office() -> TestClient { with_token("office", office_token) }

pub fn add_device(name: Str) -> TestClient {
  reply = office().post("/devices", json.object().put("name", name).finish())
  with_token(name, reply.text_at("token"))
}

// ## Requests

// Sends the documents in one batch, under the numbers in their ids.
pub fn upload(device: TestClient, batch: [Document]) -> Reply {
  uploads =
    batch.map(sent => Upload { number: sent.id.number, at: sent.at, content: Flat(sent.content) })
  device.post("/documents", json.object().put("documents", uploads).finish())
}

pub fn report(device: TestClient, at: Moment, last_number: Int, is_final: Bool = false) -> Reply {
  device.post("/reports", json.encode(Report { at, last_number, is_final }))
}

pub fn must_retire(device: TestClient, last_number: Int) {
  expect report(device, on_day(29), last_number, is_final: true).status() == 200
}

// Uploads the documents, and reports that the last of them is the device's last.
pub fn must_hand_in(device: TestClient, batch: [Document]) {
  expect upload(device, batch).status() == 200
  must_retire(device, batch[batch.size - 1].id.number)
}

// `key` is the request's idempotency key.
pub fn decide(
  client: TestClient,
  key: Str,
  action: Str,
  quantity: Int,
  order: Str = "van1-1",
  product: Str = "rice",
) -> Reply {
  body = json.object().put("order", order).put("product", product).put("action", action)
  client.with_header("idempotency-key", key)
    .post("/decisions", body.put("quantity", quantity).finish())
}

// The office decides about the order's rice.
pub fn must_decide(order: Str, action: Str, quantity: Int) {
  expect decide(office(), "{order} {action} {quantity}", action, quantity, order).status() == 201
}

pub fn spell(spelling: Str, customer: Str) -> Reply {
  body = json.object().put("spelling", spelling).put("customer", customer)
  office().post("/spellings", body.finish())
}

pub fn must_spell(spelling: Str, customer: Str) { expect spell(spelling, customer).status() == 200 }

// Closes the period that ends as this day begins.
pub fn close_on(day: Int) -> Reply {
  office().post("/periods", json.object().put("ends_at", on_day(day)).finish())
}

pub fn must_close_on(day: Int) { expect close_on(day).status() == 201 }

// The reply's status. For a 409, that's followed by the code and by whatever the refusal names.
pub fn outcome(reply: Reply) -> Text {
  if reply.status() != 409 { return "{reply.status()}" }

  (code, body) = (reply.text_at("code"), json.parse(reply.body))
  if body.at("numbers").has_value() {
    return "409 {code} {body.at("numbers").items().map(number => number.int())}"
  }

  match code[..] {
    "too_many_missing" => "409 {code} {body.at("number").int()}"
    "blocked" =>
      "409 {code} {body.at("blockers").items().map(each => each.at("name").text()).join(" ")}"
    else => "409 {code}"
  }
}

// ## What the office sees

// Follows `next` to the end, and describes each item.
pub fn read_pages(path: Str, describe: fn(Node) -> Text fails json.Error) -> List<Text> {
  separator = if path.has('?') { "&" } else { "?" }
  var described = List<Text>(), after = ""
  loop {
    page = json.parse(office().get("{path}{separator}after={after}").body)
    described.append(page.at("items").items().map(describe))
    after = page.at("next").opt_text() else return described
  }
}

pub fn document_ids(query: Str) -> List<Text> {
  read_pages("/documents?{query}", item => item.at("id").text())
}

pub fn held_documents() -> List<Text> {
  read_pages("/held", item => "{item.at("id").text()} {item.at("reason").text()}")
}

pub fn pair_in(node: Node) -> Text {
  "{node.at("spelling").text()} to {node.at("customer").text()}"
}

pub fn pairs(query: Str = "") -> List<Text> { read_pages("/spellings?{query}", pair_in) }

const figure_names: List<Text> = [
  "delivered", "returned", "matched", "billed", "to_invoice", "unsettled",
]

// Leaves out those that are 0.
fn figures_in(node: Node) -> Text {
  var shown = List<Text>()
  for name in figure_names {
    if node.at(name).int() != 0 { shown.push("{name} {node.at(name).int()}") }
  }

  shown.join(", ")
}

pub fn summary(item: Node) -> Text {
  "{item.at("customer").text()} {item.at("product").text()}: {figures_in(item)}"
}

pub fn orders_in(item: Node) -> Text {
  item.at("orders").items().map(each => "{each.at("order").text()} {figures_in(each)}").join("; ")
}

pub fn statement(period: Int, query: Str = "") -> List<Text> {
  read_pages("/periods/{period}/statement?{query}", summary)
}

pub fn draft(day: Int, query: Str = "") -> List<Text> {
  read_pages("/statement?ends_at={on_day(day)}&{query}", summary)
}

pub fn waiting(period: Int, query: Str = "") -> List<Text> {
  read_pages("/periods/{period}/waiting?{query}", item => item.at("id").text())
}

// ## The database
//
// A file whose tests send statements of their own says `with Db = test_db.of_scene()` at its top.
// That can't be done here for them, since a scene only has the providers of where it's written.

fn rows_read_so_far(edit tx: Tx) -> Int {
  tx.one<Int>("""
    select sum(pg_stat_get_xact_tuples_returned(oid))::bigint from pg_class
    where relnamespace = 'public'::regnamespace
    """)
    else panic("a sum has a row")
}

// This includes the rules that the database checks at the commit.
pub fn rows_read_by(work: fn(edit Tx) fails error.Error) -> Int {
  db.transaction(tx => {
    before = rows_read_so_far(edit tx)
    work(edit tx)
    tx.execute("set constraints all immediate")
    rows_read_so_far(edit tx) - before
  })
}
