// These tests start the server on a database that an earlier version wrote.
import error
import json
import keys
import random { Rng }
import tasks
import server/db { Db, Schema }
import server/scenarios { TestClient, anonymous, becomes_true, kill, set_peer, start, wait }
import server/test_db
import ./books_model { Batch, Books, Decision, Line }
import ./comparing { document_for }
import ./documents { Document }
import ./main
import ./matching { Figures }
import ./model { id_at }
import ./samples {
  cancellation, delivery, goods_return, on_day, order, order_by, redated, rice, void,
}
import ./scenes {
  add_device, must_close_on, office, rows_read_by, start_serving, statement, test_keys, upload,
  with_server, with_token,
}
import ./settling { Action, Decided }
import ./database

with scenarios
with Keys, keys.KeyChecks = test_keys()
with Db = test_db.of_scene()

// The migrations of the last version that didn't record its rules. A step doesn't give its name, so
// add_order_rules_version is found by its statement.
fn steps_before_rules_version() -> List<db.Step> {
  steps = database.Migrations.steps
  end = steps.find_where(step => step.statement().with_placeholders().contains("add rules_version"))
    else panic("a step adds that column")
  copy steps[..end]
}

// The scene has that version's tables, and has to start the server itself.
fn before_upgrade(scene: fn()) {
  test_db.run(main.main, steps_before_rules_version(), autostart: false, scene)
}

fn store_documents(stored: [Document]) {
  for document in stored {
    (id, at, content) = (document.id, document.at, document.content)
    _ = db.execute("""
      insert into device (name, token_hash, last_number)
      values ({id.device}, {id.device.bytes}, {id.number})
      on conflict (name) do update set last_number = greatest(device.last_number, {id.number})
      """)
    _ = db.execute("""
      insert into document (id, device, number, kind, source, written_at, booked_at, content)
      values ({id}, {id.device}, {id.number}, {content.kind()}, {content.source()}, {at}, {at},
        {json.AsText(content)})
      """)
    if content is :order(placed) {
      _ = db.execute("""
        insert into sales_order (id, customer, written_at, is_open)
        values ({id}, {placed.customer}, {at}, false)
        """)
    }
  }
}

// The line has no cause and no notes.
fn store_line(order_id: Str, product: Str, figures: Figures, decided: Decided) {
  _ = db.execute("""
    insert into order_line (order_id, product, ordered, delivered, returned, matched, excess, open,
      canceled, over_returned, shares, billed, collect_until)
    values ({order_id}, {product}, {figures.ordered}, {figures.delivered}, {figures.returned},
      {figures.matched}, {figures.excess}, {figures.open}, {figures.canceled},
      {figures.over_returned}, '[]', {decided.billed}, {decided.collect_until})
    """)
  if decided.billed > 0 {
    _ = db.execute("""
      insert into decision (order_id, product, action, quantity, decided_at)
      values ({order_id}, {product}, 'bill', {decided.billed}, {on_day(6)})
      """)
  }
}

// The figures of a canceled order, with `matched` of what was kept in it.
fn split(ordered: Int, delivered: Int, returned: Int, matched: Int) -> Figures {
  Figures {
    ordered,
    delivered,
    returned,
    matched,
    excess: max(delivered - returned, 0) - matched,
    open: 0,
    canceled: ordered - matched,
    over_returned: max(returned - delivered, 0),
  }
}

fn signed_in(name: Str) -> TestClient {
  with_token(name, office().post("/devices/{name}/token", "").text_at("token"))
}

fn order_with_slow_return() -> List<Document> {
  [
    order("desk-1", 1, rice(10)),
    delivery("desk-2", 2, "desk-1", rice(6)),
    cancellation("desk-3", 4, "desk-1"),
    delivery("desk-4", 5, "desk-1", rice(4)),
    goods_return("desk-5", 3, "desk-4", rice(4)),
  ]
}

// It has 4 of false excess, of which 3 were billed and 1 is to collect.
fn store_order_with_slow_return() {
  store_documents(order_with_slow_return())
  store_line("desk-1", "rice", split(10, 10, 4, matched: 2), Decided {
    billed: 3,
    collect_until: 5,
  })
}

// It has 10 of excess that isn't shown.
fn store_order_filled_again(collect_until: Int, billed: Int = 0) {
  store_documents([
    order("van1-1", 1, rice(10)),
    delivery("van1-2", 2, "van1-1", rice(10)),
    cancellation("van1-3", 3, "van1-1"),
    goods_return("van1-4", 4, "van1-2", rice(10)),
    delivery("van2-1", 5, "van1-1", rice(10)),
  ])
  store_line("van1-1", "rice", split(10, 20, 10, matched: 10), Decided { billed, collect_until })
}

test "orders that an earlier version stored have today's figures, with no upload" {
  before_upgrade(() => {
    store_order_with_slow_return()
    store_order_filled_again(collect_until: 0)
    start_serving()

    shown = office().get("/orders/desk-1")
    expect shown.int_at("lines.0.matched") == 6 and shown.int_at("lines.0.canceled") == 4
    expect office().get("/orders/van1-1").int_at("lines.0.canceled") == 10
    expect comparing.shown_orders() == [
      "desk-1 rice: 0 excess, 0 over-returned",
      "desk-1 rice: 3 billed, 0 to collect, 0 undecided, 3 to credit",
      "desk-1 rice: cause none; desk-2 6-0 carries 0, desk-4 4-4 carries 0",
      "van1-1 rice: 0 billed, 0 to collect, 10 undecided, 0 to credit",
      "van1-1 rice: 10 excess, 0 over-returned",
      "van1-1 rice: cause after_cancellation; van1-2 10-10 carries 0, van2-1 10-0 carries 10",
    ]
    expect office().get("/decisions").int_at("items.0.quantity") == 3

    // The collection was called off, so it doesn't pass to the next excess.
    expect upload(signed_in("desk"), [delivery("desk-6", 7, "desk-1", rice(5))]).status() == 200
    expect comparing.shown_orders()
      .has("desk-1 rice: 3 billed, 0 to collect, 2 undecided, 0 to credit")
  })
}

test "a collection that had outlived its excess doesn't pass to one that today's rules find" {
  before_upgrade(() => {
    store_order_filled_again(collect_until: 15)
    start_serving()
    expect office().get("/excess").int_at("items.0.undecided") == 10
  })
}

test "more orders than fit in a batch are all worked out, and a later start leaves them alone" {
  before_upgrade(() => {
    store_documents(List.filled_by(101, i => order("desk-{i + 1}", 1, rice(10))))
    start_serving()
    expect test_db.rows("select count(*) from order_line where open = 10") == [["101"]]

    written = test_db.rows("select xmin from sales_order order by id")
    start_serving()
    expect test_db.rows("select xmin from sales_order order by id") == written
  })
}

test "an upgrade reads each document a few times, even if they're all on one order" {
  with_server(() => {
    deliveries = List.filled_by(400, i => delivery("desk-{i + 2}", 2, "desk-1", rice(1)))
    expect upload(add_device("desk"), [order("desk-1", 1, rice(10))] + deliveries).status() == 200
    _ = db.execute("update sales_order set rules_version = 0")
    _ = db.execute("analyze")
    expect rows_read_by(tx => { expect rematch_batch(edit tx) }) <= 20 * deliveries.size
  })
}

// Puts the order with the slow return back as it was stored.
fn make_stale() {
  _ = db.execute("update sales_order set rules_version = 0")
  _ = db.execute("update order_line set matched = 2, excess = 4, canceled = 8, collect_until = 5")
}

fn stored_line() -> Text? {
  test_db.rows("""
    select format('%s matched, %s excess, %s billed, collect until %s', matched, excess, billed, collect_until)
    from order_line
    """)[0][0]
}

test "a start that's killed partway is finished by the next" {
  delay = 20ms * each(0..20)
  before_upgrade(() => {
    store_order_with_slow_return()
    start_serving()
    kill()
    make_stale()
    set_peer("sql", :slow(10ms))
    start([])
    wait(delay)
    kill()

    set_peer("sql", :ok)
    start_serving()
    expect stored_line() == "6 matched, 0 excess, 3 billed, collect until 4"
  })
}

// The longer a run is, the fewer orders of its tasks are tried. So this starts with today's tables,
// and doesn't run the migrations each time.
test "two copies may catch up at once, while a third takes an upload" {
  set_time_limit(120s)
  with_server(() => {
    desk = add_device("desk")
    expect upload(desk, order_with_slow_return()).status() == 200
    make_stale()
    store_decision("desk-1", :bill, 3, day: 6)
    _ = simulate(only: [], () => tasks.map_index(3, i => {
      if i > 0 { return catch_up() }
      expect upload(desk, [delivery("desk-6", 1, "desk-1", rice(2))]).status() == 200
    }))

    expect stored_line() == "8 matched, 0 excess, 3 billed, collect until 4"
  })
}

// Writes the order desk-1 as an upload does, by that version of the rules.
fn store_order_by(version: Int) {
  _ = db.execute("""
    insert into sales_order (id, customer, written_at, is_open, rules_version)
    values ('desk-1', 'Bodega Sol', now(), false, {version})
    on conflict (id) do update set is_open = excluded.is_open
    """)
}

test "the database refuses an order from a copy that still has earlier rules" {
  before_upgrade(() => {
    store_order_with_slow_return()
    start_serving()
    expect store_order_by(orders.rules_version - 1) fails error.Error { status: 500, .. }
    expect store_order_by(orders.rules_version) succeeds
  })
}

// ## Dates

test "a document that was stored with a wild date still counts, and may be sent again" {
  before_upgrade(() => {
    stored = [
      order("van1-1", 1, rice(10)),
      redated(delivery("van1-2", 2, "van1-1", rice(6)), "2062-12-02T12:00:00Z"),
      redated(delivery("van1-3", 3, "van1-1", rice(3)), "2000-01-01T12:00:00Z"),
    ]
    store_documents(stored)
    start_serving()
    expect upload(signed_in("van1"), stored + [void("van1-4", 4)]).body
      == `{"stored":1,"repeated":3,"held":0}`

    shown = office().get("/orders/van1-1")
    expect shown.int_at("lines.0.matched") == 9 and shown.int_at("lines.0.open") == 1
  })
}

test "a repeat of a stored document is recognized whatever its clock said" {
  times = ["1970-01-01T00:00:00Z", "0000-01-01T00:00:00+14:00", "9999-12-31T23:59:59.999999-12:00"]
  stored = List.filled_by(times.size, i => redated(void("van1-{i + 1}", 1), times[i]))
  before_upgrade(() => {
    store_documents(stored)
    start_serving()
    expect upload(signed_in("van1"), stored).body == `{"stored":0,"repeated":3,"held":0}`
    expect office().get("/documents").int_at("items.size") == 3
  })
}

// ## Statements

// The devices have all retired, and the close is made a day after the period's end.
fn store_period(id: Int, start_day: Int?, end_day: Int) {
  _ = db.execute("update device set is_retired = true, complete_through = last_number")
  _ = db.execute("""
    insert into period (id, starts_at, ends_at, closed_at)
    values ({id}, {start_day.map(on_day)}, {on_day(end_day)}, {on_day(end_day + 1)})
    """)
}

fn store_decision(order_id: Str, action: Action, quantity: Int, day: Int) {
  db.transaction(tx => {
    tx.execute("""
      insert into decision (order_id, product, action, quantity, decided_at)
      values ({order_id}, 'rice', {action}, {quantity}, {on_day(day)})
      """)
    change = if action == :credit { -quantity } else { quantity }
    tx.execute("update order_line set billed = billed + {change} where order_id = {order_id}")
  })
}

const billed_4: Str = "Sol rice: delivered 16, matched 10, billed 4, to_invoice 14, unsettled 2"

fn store_two_bills_and_two_periods() {
  store_documents([
    order_by("Sol", "van1-1", 1, rice(10)),
    delivery("van1-2", 2, "van1-1", rice(10)),
    delivery("van2-1", 3, "van1-1", rice(6)),
  ])
  store_line("van1-1", "rice", split(10, 16, 0, matched: 10), Decided {
    billed: 0,
    collect_until: 0,
  })

  store_decision("van1-1", :bill, 4, day: 10)
  store_period(1, none, 10)
  store_decision("van1-1", :bill, 2, day: 12)
  store_period(2, 10, 20)
}

test "periods that an earlier version closed get statements, with the decisions before each close" {
  before_upgrade(() => {
    store_two_bills_and_two_periods()
    start_serving()
    must_close_on(28)
    expect statement(1) == [billed_4]
    expect statement(2) == ["Sol rice: billed 2, to_invoice 2"]
    expect statement(3) == []
  })
}

test "a start that's killed among the statements is finished by the next" {
  saved = each(0, 1)
  before_upgrade(() => {
    store_two_bills_and_two_periods()
    set_peer("sql", :slow(10ms))
    start([])
    while test_db.rows("select 1 from pg_tables where tablename = 'waiting'").is_empty()
        or test_db.rows("select 1 from statement").size < saved {
      wait(20ms)
    }

    wait(50ms)
    kill()
    expect test_db.rows("select 1 from statement").size == saved

    set_peer("sql", :ok)
    start_serving()
    expect statement(1) == [billed_4] and statement(2) == ["Sol rice: billed 2, to_invoice 2"]
  })
}

test "a credit that earlier rules allowed counts after the close that it followed" {
  before_upgrade(() => {
    // The bill was made before the return was uploaded, which those rules took to end the excess.
    store_order_filled_again(collect_until: 0, billed: 10)
    store_period(1, none, 10)
    store_decision("van1-1", :credit, 10, day: 12)
    start_serving()
    must_close_on(20)
    expect statement(1) == ["Bodega Sol rice: delivered 20, returned 10, billed 10, to_invoice 10"]
    expect statement(2) == ["Bodega Sol rice: billed -10, to_invoice -10, unsettled 10"]
  })
}

test "a statement outlasts a change of rules, and the next one has the difference" {
  before_upgrade(() => {
    store_order_filled_again(collect_until: 0)
    start_serving()
    kill()

    // This is how rules that matched all 10 would have closed period 1.
    db.transaction(tx => {
      tx.execute("update device set is_retired = true, complete_through = last_number")
      tx.execute("update sales_order set rules_version = 0, needs_statement = false")
      tx.execute("insert into period (id, ends_at) values (1, {on_day(10)})")
      tx.execute("""
        insert into statement_line
        values (1, 'Bodega Sol', 'rice', 'van1-1', {on_day(1)}, 20, 10, 10, 0, 10, 0)
        """)
      tx.execute("insert into statement (period_id) values (1)")
    })

    start_serving()
    must_close_on(20)
    expect statement(1) == ["Bodega Sol rice: delivered 20, returned 10, matched 10, to_invoice 10"]
    expect statement(2) == ["Bodega Sol rice: matched -10, to_invoice -10, unsettled 10"]
  })
}

// ## Any earlier rules

// Stores the line with any part of it matched, and any bill and collection, which go in the books.
fn store_random_line(edit rng: Rng, edit books: Books, line: Line) {
  ordered = books.units(line, :order)
  (delivered, returned) = (books.units(line, :delivery), books.units(line, :goods_return))
  matched = rng.below((delivered - returned).clamp(0, ordered) + 1)
  figures = split(ordered, delivered, returned, matched)
  (billed, wanted) = (rng.below(figures.excess / 2 + 1), rng.below(8))
  decided = Decided { billed, collect_until: if wanted == 0 { 0 } else { returned + wanted } }
  store_line(id_at(line.order), model.products[line.product], figures, decided)

  // What's left of the collection has to fit both the excess that was stored and today's.
  if billed > 0 {
    books.decisions.push(Decision { line, action: :bill, quantity: billed })
  }

  books.awaited[line] = min(wanted, figures.excess - billed)
  books.awaited[line] = books.standing(line).to_collect
}

fn store_held(id: Str) { _ = db.execute("insert into held (id) values ({id})") }

test "whatever figures were stored, the server agrees with the model from its start on" (
  seed: u64,
) {
  set_time_limit(120s)
  var rng = random.new(seed), books = Books {}
  papers = model.random_papers(edit rng, 21)
  for position in 0..15 { books.arrived[position] = papers[position] }

  before_upgrade(() => {
    store_documents(books.arrived.map((position, paper) => document_for(paper, position)))
    for position, _ in books.arrived {
      if model.order_for(books.arrived, position) is none { store_held(id_at(position)) }
    }

    for line in books.lines() { store_random_line(edit rng, edit books, line) }
    start_serving()
    expect comparing.shown_orders() == comparing.expected_orders(books)

    clients = model.devices.map(name => signed_in(name))
    for position in 15..papers.size {
      (device, paper) = (position % 3, papers[position])
      expect upload(clients[device], [document_for(paper, position)]).status() == 200
      _ = books.apply(:upload(Batch { device, papers: [(position, paper)] }))
      expect comparing.shown_orders() == comparing.expected_orders(books)
    }
  })
}
