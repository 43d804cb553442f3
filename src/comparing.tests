// Takes drawn steps on both the real server and the model, and compares all that they show.
import json { Node }
import keys
import random
import tasks
import time
import server/db { Db }
import server/scenarios { TestClient, anonymous, becomes_true, kill, start, wait }
import server/test_db
import ./books_model { Books, Line, Standing, Step }
import ./documents { Document }
import ./drawing
import ./statements_model
import ./model { Paper, id_at }
import ./samples { cancellation, delivery, goods_return, on_day, order_by }
import ./scenes {
  add_device, close_on, decide, document_ids, office, orders_in, outcome, pair_in, pairs,
  read_pages, report, spell, start_serving, summary, test_keys, upload, waiting, with_server,
}

with scenarios
with Keys, keys.KeyChecks = test_keys()
with Db = test_db.of_scene()

// ## Taking a step

pub fn document_for(paper: Paper, position: Int) -> Document {
  (own, source) = (id_at(position), id_at(paper.source))
  var lines = List<documents.Line>()
  for index, product in model.products {
    if paper.units[index] > 0 {
      lines.push(documents.Line { product, quantity: paper.units[index] })
    }
  }

  match paper.kind {
    :order => order_by(model.customers[position % 2], own, paper.day, lines)
    :cancellation => cancellation(own, paper.day, source)
    :delivery => delivery(own, paper.day, source, lines)
    :goods_return => goods_return(own, paper.day, source, lines)
  }
}

// Sends the step, and describes its reply as the model does. A decision's `key` has to be new.
fn take_step(clients: [TestClient], step: Step, key: Int) -> Text {
  reply = match step {
    :upload(batch) => upload(
      clients[batch.device],
      batch.papers.map(((position, paper)) => document_for(paper, position)),
    )
    :decide(decision) => {
      (order, product) = (id_at(decision.line.order), model.products[decision.line.product])
      decide(office(), "key{key}", decision.action.name, decision.quantity, order, product)
    }
    :report(sent) => report(clients[sent.device], on_day(sent.day), sent.last_number, sent.is_final)
    :close(day) => close_on(day)
    :spell(pair) => spell(pair.spelling, pair.customer)
  }

  if reply.status() >= 300 { return outcome(reply) }

  (status, document) = (reply.status(), json.parse(reply.body))
  body = document.root()
  match step {
    :upload(_) => {
      (stored, repeated) = (body.at("stored").int(), body.at("repeated").int())
      "{status} stored {stored}, repeated {repeated}, held {body.at("held").int()}"
    }
    :decide(_) => "{status} {standing_in(body)}"
    :report(_) => "{status} missing {missing_in(body)}"
    :close(_) => "{status} period {body.at("id").int()}"
    :spell(_) => "{status} {pair_in(body)}"
  }
}

fn standing_in(line: Node) -> Text {
  Standing {
    billed: line.at("billed").int(),
    to_collect: line.at("to_collect").int(),
    undecided: line.at("undecided").int(),
    to_credit: line.at("to_credit").int(),
  }.text()
}

fn missing_in(device: Node) -> List<Int> {
  var numbers = List<Int>()
  for gap in device.at("missing").items() {
    for number in gap.at("from").int()..=gap.at("to").int() { numbers.push(number) }
  }

  numbers
}

// ## What each of them shows

// Each of these describes the open lines, the excess and the held documents, as sorted sentences.
pub fn expected_orders(books: Books) -> List<Text> {
  arrived = books.arrived
  var facts = List<Text>()
  for position, paper in arrived {
    if model.order_for(arrived, position) is none {
      facts.push("{id_at(position)} is held: {model.reason(arrived, position)}")
    }

    if paper.kind != :order { continue }

    for index, product in model.products {
      (line, outcome) = ("{id_at(position)} {product}", model.outcome(arrived, position, index))
      if outcome.open > 0 { facts.push("{line}: {outcome.open} open") }
      standing = books.standing(Line { order: position, product: index })
      if not standing.is_settled() {
        facts.push("{line}: {standing.text()}")
        facts.push("{line}: {outcome.excess} excess, {outcome.over_returned} over-returned")
        notes = model.notes(arrived, position, index).map(note => {
          "{id_at(note.position)} {note.delivered}-{note.returned} carries {note.excess}"
        })

        facts.push("{line}: cause {model.cause(arrived, position, index)}; {notes.join(", ")}")
      }
    }
  }

  facts.sorted()
}

pub fn shown_orders() -> List<Text> {
  var facts = List<Text>()
  (held, orders) =
    (json.parse(office().get("/held").body), json.parse(office().get("/orders").body))
  for item in held.at("items").items() {
    facts.push("{item.at("id").text()} is held: {item.at("reason").text()}")
  }

  for item in orders.at("items").items() {
    for line in item.at("lines").items() {
      open = line.at("open").int()
      if open > 0 {
        facts.push("{item.at("id").text()} {line.at("product").text()}: {open} open")
      }
    }
  }

  excesses = json.parse(office().get("/excess").body)
  for item in excesses.at("items").items() {
    (excess, over_returned) = (item.at("excess").int(), item.at("over_returned").int())
    line = "{item.at("order").text()} {item.at("product").text()}"
    facts.push("{line}: {excess} excess, {over_returned} over-returned")
    facts.push("{line}: {standing_in(item)}")

    var notes = List<Text>(), on_notes = 0
    for share in item.at("deliveries").items() {
      (delivered, returned) = (share.at("delivered").int(), share.at("returned").int())
      carried = share.at("excess").int()
      notes.push("{share.at("delivery").text()} {delivered}-{returned} carries {carried}")
      on_notes += carried
    }

    expect on_notes == excess
    facts.push("{line}: cause {item.at("cause").opt_text() else "none"}; {notes.join(", ")}")
  }

  facts.sorted()
}

// Each of these describes the decisions, the devices, the periods with their statements, a draft,
// the names and the late documents.
fn expected_accounts(books: Books) -> List<Text> {
  var facts = books.decisions.map(each => {
    "{id_at(each.line.order)} {model.products[each.line.product]}: {each.action.name} {each.quantity}"
  })

  for device, name in model.devices {
    facts.push(
      "{name}: up to {books.highest(device)}, missing {books.missing(device)}, retired {books.is_retired(device)}"
    )
  }

  next_end = (books.periods.last()?.end_day else 1) + 1
  for device in books.blockers(next_end) {
    facts.push(
      "{model.devices[device]} blocks, needing a report: {books.needs_report(device, next_end)}"
    )
  }

  for i, period in books.periods {
    facts.push("until {on_day(period.end_day)}: {period.positions.map(id_at).sorted()}")
    facts += statements_model.statement(books, books.periods[..i + 1])
    facts.push("waiting: {statements_model.waiting(books, books.periods[..i + 1])}")
  }

  with_draft = books.periods + [books.period_until(next_end + 1)]
  facts += statements_model.statement(books, with_draft)
  facts += statements_model.filtered(books, with_draft, "Sol")
  if not books.periods.is_empty() {
    facts += statements_model.filtered(books, books.periods, "bodega")
  }

  facts + expected_names(books) + ["late: {books.late.keys().map(id_at).sorted()}"]
}

fn expected_names(books: Books) -> List<Text> {
  listed_lines = books.lines().filter(line => {
    model.outcome(books.arrived, line.order, line.product).open > 0
      or not books.standing(line).is_settled()
  })

  owners = listed_lines.map(line => "{id_at(line.order)} is {books.customer_of(line.order)}'s")
  books.pairs.map(pair => "{pair.spelling} to {pair.customer}") + Set.of(owners).keys().sorted()
}

fn shown_names() -> List<Text> {
  var owners = Set<Text>()
  for (path, id) in [("/orders", "id"), ("/excess", "order")] {
    owners.extend(
      read_pages(path, each => "{each.at(id).text()} is {each.at("customer").text()}'s")
    )
  }

  pairs() + owners.keys().sorted()
}

fn shown_accounts() -> List<Text> {
  var facts = read_pages("/decisions", each => {
    (line, action) =
      ("{each.at("order").text()} {each.at("product").text()}", each.at("action").text())
    "{line}: {action} {each.at("quantity").int()}"
  })

  facts += read_pages("/devices", device => {
    (name, highest) = (device.at("name").text(), device.at("last_number").int())
    "{name}: up to {highest}, missing {missing_in(device)}, retired {device.at("is_retired").bool()}"
  })

  ends = read_pages("/periods", period => period.at("ends_at").text())
    .map(text => time.parse(text) else panic("it's a time"))
  blocked = json.parse(office().get("/blockers?ends_at={(ends.last() else on_day(1)) + 24h}").body)
  facts += blocked.at("blockers").items().map(device => {
    "{device.at("name").text()} blocks, needing a report: {device.at("needs_report").bool()}"
  })

  for i, end in ends {
    facts.push("until {end}: {document_ids("period={i + 1}").sorted()}")
    facts += items_in("/periods/{i + 1}/statement")
    facts.push("waiting: {waiting(i + 1)}")
  }

  draft = "/statement?ends_at={(ends.last() else on_day(1)) + 48h}"
  facts += items_in("{draft}&limit=3") + items_in("{draft}&customer=Sol")
  if not ends.is_empty() {
    facts += items_in("/periods/{ends.size}/statement?customer=bodega")
  }

  facts + shown_names() + ["late: {document_ids("late=true").sorted()}"]
}

fn items_in(path: Str) -> List<Text> {
  read_pages(path, item => "{summary(item)} ({orders_in(item)})")
}

// ## The tests

test "the server agrees with the model after each upload, in any order" (seed: u64) {
  set_time_limit(120s)
  with_server(() => {
    var rng = random.new(seed)
    clients = model.devices.map(name => add_device(name))
    papers = model.random_papers(edit rng, 18)
    var books = Books {}
    while books.arrived.size < papers.size {
      // A batch has up to three of one device's papers, some of which it may have sent before.
      device = rng.below(3)
      batch = List.filled_by(1 + rng.below(3), _ => device + 3 * rng.below(6))
      if batch.all(position => books.arrived.has(position)) { continue }

      sent = batch.map(position => document_for(papers[position], position))
      expect upload(clients[device], sent).status() == 200
      for position in batch { books.arrived[position] = papers[position] }
      expect shown_orders() == expected_orders(books)
    }
  })
}

test "the server agrees with the model through decisions, reports, closes and late papers" (
  seed: u64,
) {
  set_time_limit(120s)
  with_server(() => {
    clients = model.devices.map(name => add_device(name))
    var books = Books {}
    for i, step in drawing.random_steps(seed, 45) {
      expect take_step(clients, step, i) == books.apply(step)
      expect shown_orders() == expected_orders(books)
      expect shown_accounts() == expected_accounts(books)
    }
  })
}

test "statements agree with the model, whether closes stored them or a start works them out" (
  seed: u64,
) {
  set_time_limit(120s)
  with_server(() => {
    clients = model.devices.map(name => add_device(name))
    var books = Books {}
    for i, step in drawing.steps_with_many_closes(seed) {
      expect take_step(clients, step, i) == books.apply(step)
      wait(1ms)
    }

    expect shown_accounts() == expected_accounts(books)

    // This is how the migrations leave an earlier version's database, which has no pairs.
    books.pairs.clear()
    for edit period in books.periods { period.pairs.clear() }
    kill()
    _ = db.execute("alter table statement disable trigger user")
    _ = db.execute("alter table statement_line disable trigger user")
    _ = db.execute("alter table waiting disable trigger user")
    _ = db.execute("alter table statement_pair disable trigger user")
    _ = db.execute("truncate statement, statement_line, waiting, statement_pair")
    _ = db.execute("delete from pair")
    _ = db.execute("update sales_order set needs_statement = true")

    start_serving()
    expect shown_accounts() == expected_accounts(books)
  })
}

// Whether taking the steps one at a time, in some order, gives their replies and what's shown.
fn is_explained(books: Books, calls: [(Step, Text)], shown: [Text]) -> Bool {
  if calls.is_empty() {
    return shown == expected_orders(books) + expected_accounts(books)
  }

  for i, (step, reply) in calls {
    var after = copy books
    if after.apply(step) == reply and is_explained(after, calls[..i] + calls[i + 1..], shown) {
      return true
    }
  }

  false
}

test "steps that are sent at once behave as if they took turns" (seed: u64) {
  set_time_limit(120s)
  with_server(() => {
    clients = model.devices.map(name => add_device(name))
    first = 4 + Int(seed % 23)
    steps = drawing.random_steps(seed, first + 5)
    var books = Books {}
    for i, step in steps[..first] { expect take_step(clients, step, i) == books.apply(step) }

    racing = steps[first..]
    calls = tasks.map_index(racing.size, i => (racing[i], take_step(clients, racing[i], first + i)))
    expect is_explained(books, calls, shown_orders() + shown_accounts())
  })
}
