// The list of spellings, and what a pair does to orders, drafts and closed statements.
import keys
import tasks
import server/db { Db }
import server/scenarios { TestClient }
import server/test_db
import ./documents { Document }
import ./samples { delivery, goods_return, oil, on_day, order_by, rice }
import ./scenes {
  add_device, close_on, draft, must_close_on, must_decide, must_hand_in, must_spell, office,
  orders_in, pairs, read_pages, spell, statement, test_keys, upload, with_server,
}

with scenarios
with Keys, keys.KeyChecks = test_keys()
with Db = test_db.of_scene()

// ## The list

test "a pair is recorded once, and can be replaced or removed" {
  with_server(() => {
    for _ in 0..2 {
      reply = spell("sol", "Sol")
      expect reply.status() == 200 and reply.body == `{"spelling":"sol","customer":"Sol"}`
    }

    expect office().get("/spellings").body == `{"items":[{"spelling":"sol","customer":"Sol"}]}`
    must_spell("sol", "Luna")
    expect pairs() == ["sol to Luna"]

    reply = spell("sol", "sol")
    expect reply.status() == 200 and reply.body == `{"spelling":"sol","customer":"sol"}`
    expect pairs() == []
  })
}

test "a pair that would make a chain is refused" {
  with_server(() => {
    must_spell("sol", "Sol")
    for (spelling, customer) in [("SOL", "sol"), ("Sol", "Bodega Sol"), ("Sol", "sol")] {
      reply = spell(spelling, customer)
      expect reply.status() == 409 and reply.text_at("code") == "chained"
    }

    must_spell("Sol", "Sol")
    expect pairs() == ["sol to Sol"]
    must_spell("SOL", "Sol")
    expect spell("sol", "SOL").text_at("code") == "chained"
    expect pairs() == ["SOL to Sol", "sol to Sol"]
  })
}

test "of two pairs that would make a chain and are sent at once, one is refused" {
  with_server(() => {
    sent = [("SOL", "sol"), ("sol", "Sol")]
    statuses =
      simulate(only: [], () => tasks.map_index(2, i => spell(sent[i].0, sent[i].1).status()))
    expect statuses.sorted() == [200, 409]
    expect pairs() == [if statuses[0] == 200 { "SOL to sol" } else { "sol to Sol" }]
  })
}

test "the database refuses a name that's both a spelling and a customer" {
  with_server(() => {
    must_spell("sol", "Sol")
    must_spell("luna", "Luna")
    expect db.execute("insert into pair values ('SOL', 'sol')") fails error.Error { .. }
    expect db.execute("insert into pair values ('Sol', 'Bodega')") fails error.Error { .. }
    expect db.execute("insert into pair values ('Mar', 'Mar')") fails error.Error { .. }
    expect db.execute(
      "update pair set customer = 'sol' where spelling = 'luna'"
    ) fails error.Error { .. }
    expect db.execute("insert into pair values ('SOL', 'Sol')") succeeds
  })
}

test "a pair needs two valid names, and the office's token" {
  with_server(() => {
    invalid: List<Text> = ["", "a".repeat(201), "S\0l"]
    for name in invalid {
      expect spell(name, "Sol").status() == 400 and spell("sol", name).status() == 400
      expect spell(name, name).status() == 400
    }

    van = add_device("van1")
    expect van.post("/spellings", `{"spelling":"sol","customer":"Sol"}`).status() == 403
    expect van.get("/spellings").status() == 403
    expect pairs() == []
  })
}

test "pages of any size have every pair once, in code point order" {
  with_server(() => {
    names: List<Text> = [
      " sol",
      "NULL",
      "Z",
      "a\"\\,",
      "sol",
      "sol ",
      "Ｓol",
      "🌞".repeat(200),
      "🌟",
    ]
    for name in names.reversed() { must_spell(name, "Sol") }
    for limit in [1, 4, 100] {
      expect pairs("limit={limit}") == names.map(name => "{name} to Sol")
    }
  })
}

// ## Orders

// Returns van2, whose order has the spelling `sol`. Both vans have reported.
fn serve_both_spellings() -> TestClient {
  (van1, van2) = (add_device("van1"), add_device("van2"))
  must_hand_in(van1, [
    order_by("Sol", "van1-1", 1, rice(10)),
    delivery("van1-2", 3, "van1-1", rice(10)),
  ])
  must_hand_in(van2, [
    order_by("sol", "van2-1", 2, rice(5)),
    delivery("van2-2", 3, "van2-1", rice(7)),
  ])
  van2
}

test "an order and its excess have the right name while the pair stands, and the same figures" {
  with_server(() => {
    _ = serve_both_spellings()
    paths: List<Text> = ["/orders/van2-1", "/excess"]
    before = paths.map(path => office().get(path).body)
    expect before.all(body => body.contains(`"customer":"sol"`))

    must_spell("sol", "Sol")
    expect paths.map(path => office().get(path).body)
      == before.map(body => body.replace(`"sol"`, `"Sol"`))

    must_spell("sol", "sol")
    expect paths.map(path => office().get(path).body) == before
  })
}

test "an order that's uploaded after its pair has the right name" {
  with_server(() => {
    must_spell("sol", "Sol")
    van = add_device("van1")
    _ = upload(van, [order_by("sol", "van1-1", 1, rice(4)), order_by("SOL", "van1-2", 2, rice(1))])
    shown = van.get("/orders")
    expect shown.text_at("items.0.customer") == "Sol" and shown.int_at("items.0.lines.0.open") == 4
    expect shown.text_at("items.1.customer") == "SOL"
  })
}

test "a document stays as its driver wrote it, and can be sent again" {
  with_server(() => {
    van2 = serve_both_spellings()
    must_spell("sol", "Sol")
    expect office().get("/documents/van2-1").text_at("customer") == "sol"
    reply = upload(van2, [order_by("sol", "van2-1", 2, rice(5))])
    expect reply.status() == 200 and reply.int_at("repeated") == 1
  })
}

// ## Drafts and statements

const apart: List<Text> = [
  "Sol rice: delivered 10, matched 10, to_invoice 10",
  "sol rice: delivered 7, matched 5, to_invoice 5, unsettled 2",
]

const together: List<Text> = ["Sol rice: delivered 17, matched 15, to_invoice 15, unsettled 2"]

test "a customer has one item for the orders of all its spellings, in a draft and at the close" {
  with_server(() => {
    _ = serve_both_spellings()
    expect draft(10) == apart

    must_spell("sol", "Sol")
    path = "/statement?ends_at={on_day(10)}"
    expect draft(10) == together
    expect read_pages(path, orders_in) == [
      "van1-1 delivered 10, matched 10, to_invoice 10; van2-1 delivered 7, matched 5, to_invoice 5, unsettled 2",
    ]
    expect draft(10, "customer=sol") == together and draft(10, "customer=Sol") == together
    expect draft(10, "customer=SOL") == []

    drafted = office().get(path).body
    must_close_on(10)
    expect office().get("/periods/1/statement").body == drafted
  })
}

test "a draft follows a pair that's replaced or removed" {
  with_server(() => {
    _ = serve_both_spellings()
    must_spell("sol", "Sol")
    must_spell("sol", "Luna")
    luna = "Luna rice: delivered 7, matched 5, to_invoice 5, unsettled 2"
    expect draft(10) == [luna, apart[0]]
    expect draft(10, "customer=sol") == [luna] and draft(10, "customer=Sol") == [apart[0]]

    must_spell("sol", "sol")
    expect pairs() == [] and draft(10) == apart
  })
}

test "pages of any size have each item once, wherever its spellings sort" {
  with_server(() => {
    var batch = List<Document>()
    for customer in ["A", "B", "C", "D", "E", "F"] {
      own = "van1-{batch.size + 1}"
      batch.push(order_by(customer, own, 1, rice(1) + oil(1)))
      batch.push(delivery("van1-{batch.size + 1}", 2, own, rice(1) + oil(1)))
    }

    must_hand_in(add_device("van1"), batch)
    for (spelling, customer) in [("A", "D"), ("F", "D"), ("E", "AA"), ("B", "Z"), ("G", "BB")] {
      must_spell(spelling, customer)
    }

    all = [("AA", 1), ("C", 1), ("D", 3), ("Z", 1)].flat_map(((customer, n)) => {
      ["oil", "rice"].map(
        product => "{customer} {product}: delivered {n}, matched {n}, to_invoice {n}"
      )
    })

    for limit in [1, 3, 100] { expect draft(10, "limit={limit}") == all }
    expect draft(10, "limit=1&customer=F") == all[4..6]
    must_close_on(10)
    for limit in [1, 3, 100] { expect statement(1, "limit={limit}") == all }
  })
}

test "a pair leaves closed statements alone, and nothing is invoiced again under another name" {
  with_server(() => {
    van2 = serve_both_spellings()
    must_close_on(10)
    must_spell("sol", "Sol")
    expect statement(1) == apart

    must_decide("van2-1", "bill", 2)
    must_close_on(20)
    must_spell("sol", "Luna")
    must_close_on(22)
    must_hand_in(van2, [goods_return("van2-3", 23, "van2-2", rice(3))])
    must_spell("sol", "sol")
    must_close_on(28)
    expect statement(1) == apart
    expect statement(2) == ["Sol rice: billed 2, to_invoice 2"]
    expect statement(3) == []
    expect statement(4) == ["sol rice: returned 3, matched -1, billed -2, to_invoice -3"]
  })
}

fn filtered(period: Int) -> List<List<Text>> {
  ["Sol", "sol", "Luna"].map(name => statement(period, "customer={name}"))
}

test "a closed statement's filter takes the spellings that stood at its close, for good" {
  with_server(() => {
    _ = serve_both_spellings()
    must_spell("sol", "Sol")
    must_close_on(10)
    must_spell("sol", "sol")
    must_close_on(20)
    for (spelling, customer) in [("sol", "Sol"), ("sol", "Luna"), ("Sol", "Luna"), ("sol", "sol")] {
      must_spell(spelling, customer)
      expect statement(1) == together and filtered(1) == [together, together, []]
      expect filtered(2) == [[], ["sol rice: unsettled 2"], []]
    }
  })
}

test "a pair that races a close is in all of its statement, or in none of it" {
  with_server(() => {
    _ = serve_both_spellings()
    statuses = simulate(only: [], () => {
      tasks.map_index(2, i => (if i == 0 { close_on(10) } else { spell("sol", "Sol") }).status())
    })

    expect statuses == [201, 200]
    expect filtered(1) == [together, together, []] or filtered(1) == [[apart[0]], [apart[1]], []]
  })
}

// As a copy of the version before spellings does.
fn close_without_pairs() {
  db.transaction(tx => {
    tx.execute("""
      insert into period (id, starts_at, ends_at) values (2, {on_day(10)}, {on_day(20)})
      """)
    tx.execute("insert into statement (period_id) values (2)")
  })
}

test "the database refuses to change a statement's pairs, or to close without them" {
  with_server(() => {
    must_spell("sol", "Sol")
    must_close_on(10)
    expect db.execute("update statement_pair set customer = 'Luna'") fails error.Error { .. }
    expect db.execute("delete from statement_pair") fails error.Error { .. }
    expect db.execute("insert into statement_pair values (1, 'a', 'A')") fails error.Error { .. }
    expect close_without_pairs() fails error.Error { status: 500, .. }
    _ = db.execute("delete from pair")
    expect close_without_pairs() succeeds
  })
}
