// Closed statements, their waiting lists, and drafts. Days are in February 2027, and in most tests
// periods 1, 2 and 3 end on the 10th, the 20th and the 28th.
import keys
import server/db { Db }
import server/scenarios { Reply, TestClient }
import server/test_db
import ./documents { Delivery, Document }
import ./samples { cancellation, delivery, goods_return, oil, on_day, order_by, rice }
import ./scenes {
  add_device, close_on, draft, must_close_on, must_decide, must_hand_in, must_retire, office,
  orders_in, read_pages, statement, test_keys, upload, waiting, with_server,
}

with scenarios
with Keys, keys.KeyChecks = test_keys()
with Db = test_db.of_scene()

// ## Closed periods

test "each delivery is in the statement of its own period" {
  with_server(() => {
    must_hand_in(add_device("van1"), [
      order_by("Sol", "van1-1", 1, rice(10)),
      delivery("van1-2", 5, "van1-1", rice(6)),
      delivery("van1-3", 10, "van1-1", rice(4)),
    ])
    expect office().get("/periods/1/statement").status() == 404

    for day in [10, 20, 28] { must_close_on(day) }
    figures = `"delivered":6,"returned":0,"matched":6,"billed":0,"to_invoice":6,"unsettled":0`
    expect office().get("/periods/1/statement").body
      == `{"items":[{"customer":"Sol","product":"rice",`
        + figures
        + `,"orders":[{"order":"van1-1",`
        + figures
        + `}]}]}`
    expect statement(2) == ["Sol rice: delivered 4, matched 4, to_invoice 4"]
    expect statement(3) == []
  })
}

// Returns van1 and van2, which haven't reported.
fn fill_twice_and_bill_4() -> (TestClient, TestClient) {
  (van1, van2) = (add_device("van1"), add_device("van2"))
  _ = upload(van1, [
    order_by("Sol", "van1-1", 1, rice(10)),
    delivery("van1-2", 2, "van1-1", rice(10)),
  ])
  _ = upload(van2, [delivery("van2-1", 3, "van1-1", rice(6))])
  must_decide("van1-1", "bill", 4)
  (van1, van2)
}

const billed_4: Str = "Sol rice: delivered 16, matched 10, billed 4, to_invoice 14, unsettled 2"

test "excess shows until it's settled, and a bill is taken off once its goods are back" {
  with_server(() => {
    (van1, van2) = fill_twice_and_bill_4()
    must_retire(van1, 2)
    must_retire(van2, 1)
    must_close_on(10)
    must_close_on(20)
    must_hand_in(van2, [goods_return("van2-2", 22, "van2-1", rice(5))])
    must_close_on(28)
    must_decide("van1-1", "credit", 3)
    must_close_on(29)
    expect statement(1) == [billed_4]
    expect statement(2) == ["Sol rice: unsettled 2"]
    expect statement(3) == ["Sol rice: returned 5, billed -3, to_invoice -3"]
    expect statement(4) == []
  })
}

test "a bill for the next period's excess waits for that period" {
  with_server(() => {
    must_hand_in(add_device("van1"), [
      order_by("Sol", "van1-1", 1, rice(10)),
      delivery("van1-2", 2, "van1-1", rice(10)),
      delivery("van1-3", 12, "van1-1", rice(6)),
    ])
    must_decide("van1-1", "bill", 6)
    must_close_on(10)
    must_close_on(20)
    expect statement(1) == ["Sol rice: delivered 10, matched 10, to_invoice 10"]
    expect statement(2) == ["Sol rice: delivered 6, billed 6, to_invoice 6"]
  })
}

test "a late cancellation is put right in the next statement" {
  with_server(() => {
    van = add_device("van1")
    must_hand_in(van, [
      order_by("Sol", "van1-1", 1, rice(10)),
      delivery("van1-2", 5, "van1-1", rice(10)),
    ])
    must_close_on(10)
    must_hand_in(van, [cancellation("van1-3", 3, "van1-1")])
    must_close_on(20)
    must_decide("van1-1", "bill", 10)
    must_close_on(28)
    expect statement(1) == ["Sol rice: delivered 10, matched 10, to_invoice 10"]
    expect statement(2) == ["Sol rice: matched -10, to_invoice -10, unsettled 10"]
    expect statement(3) == ["Sol rice: billed 10, to_invoice 10"]
  })
}

test "a document waits for the first period that has its whole chain" {
  with_server(() => {
    must_hand_in(add_device("van1"), [order_by("Sol", "van1-1", 11, rice(7))])
    must_hand_in(add_device("van2"), [
      delivery("van2-1", 8, "van1-1", rice(7)),
      goods_return("van2-2", 9, "van2-1", rice(2)),
      delivery("van2-3", 9, "ghost-1", rice(3)),
    ])
    expect office().get("/periods/1/waiting").status() == 404

    must_close_on(10)
    must_close_on(20)
    expect statement(1) == []
    expect statement(2) == ["Sol rice: delivered 7, returned 2, matched 5, to_invoice 5"]
    expect waiting(2) == ["van2-3"]
    expect waiting(1, "limit=2") == ["van2-1", "van2-2", "van2-3"]
    expect office().get("/periods/1/waiting").body == office().get("/documents?device=van2").body

    // The missing order is late, so it's in period 3.
    must_hand_in(add_device("ghost"), [order_by("Luna", "ghost-1", 1, rice(3))])
    must_close_on(28)
    expect statement(3) == ["Luna rice: delivered 3, matched 3, to_invoice 3"]
    expect waiting(3) == [] and waiting(2) == ["van2-3"]
  })
}

test "items go by customer, each with its orders, and can be filtered" {
  with_server(() => {
    must_hand_in(add_device("van1"), [
      order_by("Sol", "van1-1", 2, rice(5)),
      order_by("Sol", "van1-2", 1, rice(5)),
      delivery("van1-3", 3, "van1-1", rice(5)),
      delivery("van1-4", 3, "van1-2", rice(2)),
      order_by("bodega", "van1-5", 1, rice(3)),
      order_by("Luna", "van1-6", 1, rice(9)),
      delivery("van1-7", 2, "van1-5", rice(3)),
      goods_return("van1-8", 3, "van1-7", rice(4)),
    ])
    must_close_on(10)
    bodega = "bodega rice: delivered 3, returned 4, unsettled -1"
    expect statement(1) == ["Sol rice: delivered 7, matched 7, to_invoice 7", bodega]
    expect read_pages("/periods/1/statement", orders_in)[0]
      == "van1-2 delivered 2, matched 2, to_invoice 2; van1-1 delivered 5, matched 5, to_invoice 5"
    expect statement(1, "customer=bodega") == [bodega] and statement(1, "customer=sol") == []

    must_decide("van1-5", "credit", 1)
    must_close_on(20)
    expect statement(2) == ["bodega rice: billed -1, to_invoice -1"]
  })
}

fn signed_by(name: Str, number: Int, order_id: Str, quantity: Int) -> Document {
  content = Delivery { order: samples.id(order_id), signed_by: name, lines: rice(quantity) }
  Document { id: samples.id("van1-{number}"), at: on_day(2), content: :delivery(content) }
}

test "a blank is a name, and a name keeps its outer spaces" {
  with_server(() => {
    van = add_device("van1")
    must_hand_in(van, [
      order_by(" ", "van1-1", 1, rice(1)),
      order_by("Sol", "van1-2", 1, rice(2)),
      order_by("Sol ", "van1-3", 1, rice(3)),
      signed_by(" ", 4, "van1-1", 1),
      signed_by(" ", 5, "van1-2", 2),
      signed_by(" ", 6, "van1-3", 3),
    ])
    must_close_on(10)
    all: List<Text> = [
      "  rice: delivered 1, matched 1, to_invoice 1",
      "Sol rice: delivered 2, matched 2, to_invoice 2",
      "Sol  rice: delivered 3, matched 3, to_invoice 3",
    ]
    expect statement(1) == all
    for i, name in ["%20", "Sol", "Sol%20"] { expect statement(1, "customer={name}") == [all[i]] }

    unsigned = `{"number":7,"at":"2027-02-02T00:00:00Z","kind":"delivery","order":"van1-1","signed_by":"","lines":[{"product":"rice","quantity":1}]}`
    reply = van.post("/documents", `{"documents":[` + unsigned + "]}")
    expect reply.status() == 400 and reply.text_at("field") == "documents[0].signed_by"
  })
}

test "a close leaves a settled order alone, until it gets another document" {
  with_server(() => {
    van = add_device("van1")
    must_hand_in(van, [
      order_by("Sol", "van1-1", 1, rice(10)),
      delivery("van1-2", 2, "van1-1", rice(16)),
    ])
    must_decide("van1-1", "bill", 6)
    must_close_on(10)
    expect test_db.rows("select count(*) from sales_order where needs_statement") == [["0"]]

    // The credit counts at once, though its return is only in period 3.
    must_hand_in(van, [goods_return("van1-3", 22, "van1-2", rice(6))])
    must_decide("van1-1", "credit", 6)
    must_close_on(20)
    must_close_on(28)
    expect statement(2) == ["Sol rice: billed -6, to_invoice -6, unsettled 6"]
    expect statement(3) == ["Sol rice: returned 6"]
  })
}

// In code point order, which isn't UTF-16's for the last two.
const customers: List<Text> = ["Sol", "Sol Norte", "Z", "a&b=c", "Ñico", "Ｓol", "🌞"]

// Each customer gets oil and rice.
fn serve_every_customer() {
  var batch = List<Document>()
  for customer in customers.reversed() {
    own = "van1-{batch.size + 1}"
    batch.push(order_by(customer, own, 1, rice(1) + oil(1)))
    batch.push(delivery("van1-{batch.size + 1}", 2, own, rice(1) + oil(1)))
  }

  must_hand_in(add_device("van1"), batch)
}

test "pages of any size have every item once, in code point order" {
  with_server(() => {
    serve_every_customer()
    all = customers.flat_map(customer => {
      ["oil", "rice"].map(product => "{customer} {product}: delivered 1, matched 1, to_invoice 1")
    })

    filtered = "limit=1&customer={"a&b=c".percent_encode()}"
    for limit in [1, 3, 14, 100] { expect draft(10, "limit={limit}") == all }
    expect draft(10, filtered) == all[6..8]

    must_close_on(10)
    for limit in [1, 3, 14, 100] { expect statement(1, "limit={limit}") == all }
    expect statement(1, filtered) == all[6..8]
    expect not office().get("/periods/1/statement?limit=14").contains("next")
    expect office().get("/periods/1/statement?after=nonsense").status() == 400
  })
}

test "whatever fails, a period that closed has its whole statement, and the next doesn't repeat it" {
  set_time_limit(120s)
  with_server(() => {
    van = add_device("van1")
    must_hand_in(van, [
      order_by("Sol", "van1-1", 1, rice(10)),
      delivery("van1-2", 2, "van1-1", rice(6)),
      delivery("van1-3", 2, "ghost-1", rice(1)),
    ])
    is_confirmed = simulate(() => close_on(10).end is :status(201))
    if not is_confirmed and office().get("/periods").int_at("items.size") == 0 { must_close_on(10) }

    must_close_on(20)
    expect statement(1) == ["Sol rice: delivered 6, matched 6, to_invoice 6"]
    expect waiting(1) == ["van1-3"] and statement(2) == []
  })
}

test "the database refuses to change a statement or a waiting list" {
  with_server(() => {
    serve_every_customer()
    must_hand_in(add_device("van2"), [delivery("van2-1", 2, "ghost-1", rice(1))])
    must_close_on(10)
    expect db.execute("update statement_line set unsettled = 1") fails error.Error { .. }
    expect db.execute("delete from statement_line") fails error.Error { .. }
    expect db.execute("delete from statement") fails error.Error { .. }
    expect db.execute("update waiting set number = 2") fails error.Error { .. }
    expect db.execute("delete from waiting") fails error.Error { .. }
    expect db.execute("insert into waiting values (1, 'van1', 2)") fails error.Error { .. }
    expect copy_lines_to(period: 1) fails error.Error { status: 500, .. }
    expect copy_lines_to(period: 2) succeeds
  })
}

fn copy_lines_to(period: Int) {
  _ = db.execute("""
    insert into statement_line
    select {period}, customer, 'salt', order_id, ordered_at, 0, 0, 0, 0, 0, 1
    from statement_line where product = 'oil'
    """)
}

// ## Drafts

test "a draft is the statement that a close would give, even while that's blocked" {
  with_server(() => {
    (van1, van2) = fill_twice_and_bill_4()
    must_retire(van1, 2)
    expect close_on(10).text_at("code") == "blocked"
    expect office().get("/periods/1/statement").status() == 404
    expect draft(10) == [billed_4]
    expect draft(3) == ["Sol rice: delivered 10, matched 10, to_invoice 10"]
    expect draft(400) == [billed_4]

    path = "/statement?ends_at={on_day(10)}"
    drafted = office().get(path).body
    must_retire(van2, 1)
    must_close_on(10)
    expect office().get("/periods/1/statement").body == drafted
    expect office().get(path).status() == 409
      and office().get(path).text_at("code") == "already_closed"
    expect draft(11) == ["Sol rice: unsettled 2"]
    expect office().get("/statement").status() == 400

    for own in [path, "/periods/1/statement", "/periods/1/waiting", "/periods/9/waiting"] {
      expect van1.get(own).body == van1.get("/excess").body and van1.get(own).status() == 403
    }
  })
}

test "a draft's pages are the statement's, however many lines in between have nothing to show" {
  with_server(() => {
    var batch = List<Document>()
    for i in 0..30 {
      own = "van1-{batch.size + 1}"
      batch.push(order_by("c{i.zero_pad(2)}", own, 1, rice(1) + oil(1)))
      batch.push(delivery("van1-{batch.size + 1}", if i % 12 == 3 { 2 } else { 12 }, own, rice(1)))
    }

    must_hand_in(add_device("van1"), batch)
    path = "/statement?ends_at={on_day(10)}"
    after = office().get("{path}&limit=2").text_at("next")
    queries: List<Text> = ["limit=1", "limit=2", "limit=3", "limit=1&after={after}", "customer=c04"]
    drafted = queries.map(query => office().get("{path}&{query}").body)
    must_close_on(10)
    expect queries.map(query => office().get("/periods/1/statement?{query}").body) == drafted
    expect statement(1).size == 3
  })
}
