// These tests run the real server beside an empty database, on a simulated network and clock.
import json
import random
import tasks
import server/db { Schema }
import server/scenarios { Reply, anonymous, kill, start }
import server/test_db
import ./documents { Document, Line }
import ./model { Paper, id_at }
import ./samples { cancellation, delivery, goods_return, on_day, order, rice }
import ./scenes { add_device, close_on, office, report, test_keys, upload }

with scenarios
with Keys, KeyChecks = test_keys()

pub fn with_server(scene: fn()) { test_db.run(main, database.Migrations.steps, scene) }

test "only the office registers a device, and each name only once" {
  with_server(() => {
    van = add_device("van1")
    expect van.post("/devices", `{"name":"van2"}`).status() == 403
    expect anonymous().post("/devices", `{"name":"van2"}`).status() == 401
    expect office().post("/devices", `{"name":"van1"}`).text_at("code") == "name_taken"
    expect office().post("/devices", `{"name":"@office"}`).status() == 400
  })
}

// ## The server against the model

fn document_for(paper: Paper, position: Int) -> Document {
  (own, source) = (id_at(position), id_at(paper.source))
  var lines = List<Line>()
  for index, product in model.products {
    if paper.units[index] > 0 { lines.push(Line { product, quantity: paper.units[index] }) }
  }

  match paper.kind {
    :order => order(own, paper.day, lines)
    :cancellation => cancellation(own, paper.day, source)
    :delivery => delivery(own, paper.day, source, lines)
    :goods_return => goods_return(own, paper.day, source, lines)
  }
}

// Each of these describes the open lines, the excess and the held documents, as sorted sentences.
fn expected(arrived: Map<Int, Paper>) -> List<Text> {
  var facts = List<Text>()
  for position, paper in arrived {
    if model.order_for(arrived, position) is none { facts.push("{id_at(position)} is held") }
    if paper.kind != :order { continue }

    for index, product in model.products {
      (line, outcome) = ("{id_at(position)} {product}", model.outcome(arrived, position, index))
      if outcome.open > 0 { facts.push("{line}: {outcome.open} open") }
      if outcome.excess + outcome.over_returned > 0 {
        facts.push("{line}: {outcome.excess} excess, {outcome.over_returned} over-returned")
      }
    }
  }

  facts.sorted()
}

fn shown() -> List<Text> {
  var facts = List<Text>()
  (held, orders) =
    (json.parse(office().get("/held").body), json.parse(office().get("/orders").body))
  for item in held.at("items").items() { facts.push("{item.at("id").text()} is held") }
  for item in orders.at("items").items() {
    for line in item.at("lines").items() {
      open = line.at("open").int()
      if open > 0 {
        facts.push("{item.at("id").text()} {line.at("product").text()}: {open} open")
      }
    }
  }

  excesses = json.parse(office().get("/excess").body)
  for item in excesses.at("items").items() {
    (excess, over_returned) = (item.at("excess").int(), item.at("over_returned").int())
    line = "{item.at("order").text()} {item.at("product").text()}"
    facts.push("{line}: {excess} excess, {over_returned} over-returned")

    var on_notes = 0
    for share in item.at("deliveries").items() { on_notes += share.at("excess").int() }
    expect on_notes == excess
  }

  facts.sorted()
}

test "the server agrees with the model after each upload, in any order" (seed: u64) {
  set_time_limit(120s)
  with_server(() => {
    var rng = random.new(seed)
    clients = model.devices.map(name => add_device(name))
    papers = model.random_papers(edit rng, 18)
    var arrived = Map<Int, Paper>()
    while arrived.size < papers.size {
      // A batch has up to three of one device's papers, some of which it may have sent before.
      device = rng.below(3)
      batch = List.filled_by(1 + rng.below(3), _ => device + 3 * rng.below(6))
      if batch.all(position => arrived.has(position)) { continue }

      sent = batch.map(position => document_for(papers[position], position))
      expect upload(clients[device], sent).status() == 200
      for position in batch { arrived[position] = papers[position] }
      expect shown() == expected(arrived)
    }
  })
}
