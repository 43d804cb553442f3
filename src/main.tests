// These tests run the real server beside an empty database, on a simulated network and clock.
import json
import random
import tasks
import server/access_test { Customer }
import server/db { Schema }
import server/scenarios { Reply, anonymous, kill, start }
import server/test_db
import ./documents { Document, Line }
import ./model { Paper, id_at }
import ./samples { cancellation, delivery, goods_return, oil, on_day, order, rice }
import ./scenes { add_device, close_on, office, report, test_keys, upload }

with scenarios
with Keys, KeyChecks = test_keys()

pub fn with_server(scene: fn()) { test_db.run(main, database.Migrations.steps, scene) }

test "only the office registers a device, and each name only once" {
  with_server(() => {
    van = add_device("van1")
    expect van.post("/devices", `{"name":"van2"}`).status() == 403
    expect anonymous().post("/devices", `{"name":"van2"}`).status() == 401
    expect office().post("/devices", `{"name":"van1"}`).text_at("code") == "name_taken"
    expect office().post("/devices", `{"name":"@office"}`).status() == 400
  })
}

// ## The server against the model

fn document_for(paper: Paper, position: Int) -> Document {
  (own, source) = (id_at(position), id_at(paper.source))
  var lines = List<Line>()
  for index, product in model.products {
    if paper.units[index] > 0 { lines.push(Line { product, quantity: paper.units[index] }) }
  }

  match paper.kind {
    :order => order(own, paper.day, lines)
    :cancellation => cancellation(own, paper.day, source)
    :delivery => delivery(own, paper.day, source, lines)
    :goods_return => goods_return(own, paper.day, source, lines)
  }
}

// Each of these describes the open lines, the excess and the held documents, as sorted sentences.
fn expected(arrived: Map<Int, Paper>) -> List<Text> {
  var facts = List<Text>()
  for position, paper in arrived {
    if model.order_for(arrived, position) is none {
      facts.push("{id_at(position)} is held: {model.reason(arrived, position)}")
    }

    if paper.kind != :order { continue }

    for index, product in model.products {
      (line, outcome) = ("{id_at(position)} {product}", model.outcome(arrived, position, index))
      if outcome.open > 0 { facts.push("{line}: {outcome.open} open") }
      if outcome.excess + outcome.over_returned > 0 {
        facts.push("{line}: {outcome.excess} excess, {outcome.over_returned} over-returned")
        notes = model.notes(arrived, position, index).map(note => {
          "{id_at(note.position)} {note.delivered}-{note.returned} carries {note.excess}"
        })

        facts.push("{line}: cause {model.cause(arrived, position, index)}; {notes.join(", ")}")
      }
    }
  }

  facts.sorted()
}

fn shown() -> List<Text> {
  var facts = List<Text>()
  (held, orders) =
    (json.parse(office().get("/held").body), json.parse(office().get("/orders").body))
  for item in held.at("items").items() {
    facts.push("{item.at("id").text()} is held: {item.at("reason").text()}")
  }

  for item in orders.at("items").items() {
    for line in item.at("lines").items() {
      open = line.at("open").int()
      if open > 0 {
        facts.push("{item.at("id").text()} {line.at("product").text()}: {open} open")
      }
    }
  }

  excesses = json.parse(office().get("/excess").body)
  for item in excesses.at("items").items() {
    (excess, over_returned) = (item.at("excess").int(), item.at("over_returned").int())
    line = "{item.at("order").text()} {item.at("product").text()}"
    facts.push("{line}: {excess} excess, {over_returned} over-returned")

    var notes = List<Text>(), on_notes = 0
    for share in item.at("deliveries").items() {
      (delivered, returned) = (share.at("delivered").int(), share.at("returned").int())
      carried = share.at("excess").int()
      notes.push("{share.at("delivery").text()} {delivered}-{returned} carries {carried}")
      on_notes += carried
    }

    expect on_notes == excess
    facts.push("{line}: cause {item.at("cause").opt_text() else "none"}; {notes.join(", ")}")
  }

  facts.sorted()
}

test "the server agrees with the model after each upload, in any order" (seed: u64) {
  set_time_limit(120s)
  with_server(() => {
    var rng = random.new(seed)
    clients = model.devices.map(name => add_device(name))
    papers = model.random_papers(edit rng, 18)
    var arrived = Map<Int, Paper>()
    while arrived.size < papers.size {
      // A batch has up to three of one device's papers, some of which it may have sent before.
      device = rng.below(3)
      batch = List.filled_by(1 + rng.below(3), _ => device + 3 * rng.below(6))
      if batch.all(position => arrived.has(position)) { continue }

      sent = batch.map(position => document_for(papers[position], position))
      expect upload(clients[device], sent).status() == 200
      for position in batch { arrived[position] = papers[position] }
      expect shown() == expected(arrived)
    }
  })
}

// ## Failures

test "whatever fails, an accepted upload is kept, and a repeated one counts once" {
  set_time_limit(120s)
  with_server(() => {
    vans = [add_device("van1"), add_device("van2")]
    batches: List<List<Document>> = [
      [order("van1-1", 1, rice(10)), delivery("van1-2", 2, "van1-1", rice(10))],
      [delivery("van2-1", 3, "van1-1", rice(6)), goods_return("van2-2", 4, "van1-2", rice(1))],
    ]
    accepted =
      simulate(() => tasks.map_index(2, i => upload(vans[i], batches[i]).end is :status(200)))

    for i, van in vans {
      repeated = upload(van, batches[i]).int_at("repeated")
      expect repeated == 2 or (repeated == 0 and not accepted[i])
      expect report(van, on_day(10), 2).json_at("missing") == "[]"
    }

    expect shown() == [
      "van1-1 rice: 5 excess, 0 over-returned",
      "van1-1 rice: cause double_filled; van1-2 10-1 carries 0, van2-1 6-0 carries 5",
    ]
    expect close_on(10).status() == 201
  })
}

// ## Who may call what

fn with_closed_period(scene: fn()) {
  with_server(() => {
    _ = close_on(1)
    scene()
  })
}

fn set_up_device(name: Str) -> Customer {
  (van, staff) = (add_device(name), office())
  _ = upload(van, [
    order("{name}-1", 1, rice(5) + oil(5)),
    order("{name}-2", 0, rice(5)),
    delivery("{name}-3", 2, "{name}-1", rice(90)),
    delivery("{name}-4", 2, "{name}-99", rice(1)),
    delivery("{name}-5", 2, "{name}-2", rice(1)),
    goods_return("{name}-6", 3, "{name}-5", rice(9)),
    cancellation("{name}-7", 4, "{name}-2"),
    samples.void("{name}-8", 4),
  ])
  _ = report(van, on_day(20), 8)
  _ = staff.get("/documents?period=1")
  for (number, action) in [(1, "bill"), (1, "collect"), (2, "credit")] {
    body =
      json.object().put("order", "{name}-{number}").put("product", "rice").put("action", action)
    _ = staff.with_header("idempotency-key", "{name} {action}")
      .post("/decisions", body.put("quantity", 1).finish())
  }

  _ = staff.get("/decisions?order={name}-1")
  _ = van.get("/orders/{name}-1")
  Customer {
    people: [van],
    staff: [staff],
    staff_only: [
      "/devices/*", "/held", "/excess", "/decisions", "/blockers", "/periods", "GET /documents/*",
    ],
  }
}

// This finds each route by itself, including any that's added later.
test "each route keeps devices apart, and out of the office's work" {
  set_time_limit(5m)
  access_test.run(with_closed_period, set_up_device, [
    // Any device may read, deliver or cancel any order, and so release another's held document.
    :shared("/orders/*"),
    :shared_input("POST /documents", "order"),
    :shared_input("POST /documents", "delivery"),
    :shared_table("sales_order"),
    :shared_table("order_line"),
    :shared_table("held"),
  ])
}
